// A row of places that each hold one numbered thing or nothing, such as the pads and their
// machines.

pub type Slots { pub readonly held: List<Size?> }
  // Nothing is in two places at once.
  claim every a in 0..@held.size {
    every b in 0..@held.size {
      if a != b and @held[a] is not none { @held[a] != @held[b] }
    }
  }

pub fn Slots.empty(count: Size) -> Slots { Slots { held: List.filled(count, none) } }

// This is none if something is in two slots, or isn't one of the first `things`.
pub fn Slots.of(held: [Size?], things: Size) -> Slots? {
  claim if result is some(slots) { slots.held == held and holds_only(held, things) }
  claim every slots: Slots {
    if slots.held == held and holds_only(held, things) { result == slots }
  }

  for slot, content in held {
    if content is some(thing) and (thing >= things or held[..slot].has(thing)) { return none }
  }

  Slots { held: copy held }
}

spec fn holds_only(held: [Size?], things: Int) -> Bool {
  every content in held {
    if content is some(thing) { thing < things }
  }
}

pub fn Slots.find(self, thing: Size) -> Size? { @held.find(thing) }

// The lowest number of a thing that suits, and that isn't in any slot.
pub fn Slots.first_spare<T>(self, things: [T], suits: fn(T) -> Bool) -> Size? {
  for number, thing in things {
    if suits(thing) and not @held.has(number) { return number }
  }

  none
}

// Either an earlier slot has the thing, or this slot has it or one with a lower number.
pub spec fn Slots.did_not_pass_over(self, thing: Int, slot: Int) -> Bool {
  0 <= slot < @held.size
    and ((@held[slot] is some(chosen) and chosen <= thing)
      or any earlier in 0..slot { @held[earlier] == thing })
}

// If the thing was in another slot, it trades places with whatever is in this one.
pub fn Slots.put(edit self, slot: Size, thing: Size) {
  require slot < @held.size
  claim @held.size == old @held.size and @held[slot] == thing
  claim every other, was in old @held {
    other == slot or @held[other] == if was == thing { (old @held)[slot] } else { was }
  }

  if @find(thing) is some(other) { @held.swap(slot, other) } else { @held[slot] = thing }
}

pub fn Slots.clear(edit self, slot: Size) {
  require slot < @held.size
  claim @held.size == old @held.size
  claim every other, was in old @held {
    @held[other] == if other == slot { none } else { was }
  }

  @held[slot] = none
}

test "a thing that's moved trades places, and a new one takes the slot" {
  var slots = Slots.empty(3)
  slots.put(0, 7)
  slots.put(1, 8)
  slots.put(0, 8)
  expect slots.held == [8, 7, none]
  slots.put(2, 8)
  expect slots.held == [none, 7, 8]
  slots.put(1, 9)
  slots.clear(2)
  expect slots.held == [none, 9, none] and slots.find(7) is none
}
