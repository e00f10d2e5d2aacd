// Runs a morning's rubbish down a line, a step at a time, and keeps each piece's trail.
import ./belt { Place, counted_once }
import ./line { Line }
import ./rubbish { Material, Piece }

// Where a piece was at one step, and in what condition. `fragment` tells apart the pieces that have
// just come out of a crusher together.
pub data Stop { place: Place, piece: Piece, fragment: Size = 0 }

// A piece that has left the cart. It's all or part of `delivery[item]`.
pub data Load { item: Size, past: List<Stop>, now: Stop }

pub type Morning {
  pub readonly line: Line,
  pub readonly delivery: List<Piece>,
  pub readonly delivered: Size = 0,  // how many items have left the cart
  pub readonly steps: Size = 0,
  pub readonly loads: List<Load> = [],
}
  claim @delivered == min(@steps, @delivery.size)
  claim @steps <= @delivery.size + @line.belt.pads.size

  // What's on the belts and in the bins weighs what was delivered, and so does each material.
  claim total_grams(@loads) == @delivery[..@delivered].sum(item => item.grams())
  claim every material: Material {
    material_grams(@loads, material) == @delivery[..@delivered].sum(item => item.grams_of(material))
  }

  // Every piece came from the cart, and got where it is by the machines' tests alone.
  claim every load in @loads { has_true_trail(@line, @delivery, load) }

  // Nothing falls off the belts, and nothing waits on them.
  claim every load in @loads { @line.belt.has(load.now.place) and is_on_time(load, @steps) }

  // The line, the cartload and the step decide where everything is.
  claim @loads.map(load => load.now) == stops_after(@line, @delivery, @steps)

spec fn stops_after(line: Line, delivery: [Piece], steps: Int) -> [Stop] {
  if steps <= 0 { return [] }
  moved = stops_after(line, delivery, steps - 1).flat_map(stop => a_step_later(line, stop))
  if steps > delivery.size {
    moved
  } else {
    moved + [Stop { place: :pad(0), piece: delivery[steps - 1] }]
  }
}

spec fn a_step_later(line: Line, stop: Stop) -> [Stop] {
  if stop.place is :pad(index) and index < line.belt.pads.size {
    next_stops(line, index, stop.piece)
  } else {
    [stop]
  }
}

// Item 0 reaches the first pad at step 1, and then gets at least one pad further at each step.
spec fn is_on_time(load: Load, steps: Int) -> Bool {
  arrival = load.item + 1 + load.past.size
  match load.now.place {
    :pad(pad) => arrival == steps and pad >= load.past.size
    :bin(_) => arrival <= steps
  }
}

spec fn total_grams(loads: [Load]) -> Int { loads.sum(load => load.now.piece.grams()) }

spec fn material_grams(loads: [Load], material: Material) -> Int {
  loads.sum(load => load.now.piece.grams_of(material))
}

pub spec fn has_true_trail(line: Line, delivery: [Piece], load: Load) -> Bool {
  load.item < delivery.size
    and stop_at(load, 0).place == :pad(0)
    and stop_at(load, 0).piece == delivery[load.item]
    and every at in 0..load.past.size { leads_to(line, load.past[at], stop_at(load, at + 1)) }
}

spec fn stop_at(load: Load, at: Int) -> Stop {
  if 0 <= at < load.past.size { load.past[at] } else { load.now }
}

spec fn leads_to(line: Line, from: Stop, to: Stop) -> Bool {
  :pad(index) = from.place else return false
  pad = line.belt.pads.get(index) else return false
  match line.machine_at(index) {
    some(:crusher(gap)) if from.piece.length() >= gap => {
      to.place == pad.onward and from.piece.crushed().get(to.fragment) == to.piece
    }
    some(machine) if machine.takes(from.piece) => to.place == pad.chute and to.piece == from.piece
    else => to.place == pad.onward and to.piece == from.piece
  }
}

pub fn Morning.new(take line: Line, take delivery: List<Piece>) -> Morning {
  Morning { line, delivery }
}

pub fn Morning.is_over(self) -> Bool {
  @delivered == @delivery.size and @loads.all(load => load.now.place is :bin(_))
}

// Every piece on a pad goes through it, and then the cart tips its next item onto the first pad.
pub fn Morning.step(edit self) {
  claim @line == old @line and @delivery == old @delivery
  claim if (old self).is_over() { self == old self } else { @steps == old @steps + 1 }

  if @is_over() { return }

  var moved = List<Load>()
  for at, load in @loads {
    invariant total_grams(moved) == total_grams(@loads[..at])
    invariant every material: Material {
      material_grams(moved, material) == material_grams(@loads[..at], material)
    }

    invariant every next in moved { has_true_trail(@line, @delivery, next) }
    invariant every next in moved {
      @line.belt.has(next.now.place) and is_on_time(next, @steps + 1)
    }

    invariant moved.map(next => next.now)
      == @loads[..at].map(done => done.now).flat_map(stop => a_step_later(@line, stop))

    moved.append(load.advanced(@line))
  }

  if @delivered < @delivery.size {
    now = Stop { place: :pad(0), piece: @delivery[@delivered] }
    moved.push(Load { item: @delivered, past: [], now })
    @delivered += 1
  }

  @loads = moved
  @steps += 1
}

pub spec fn Morning.most_steps_left(self) -> Int { @delivery.size + @line.belt.pads.size - @steps }

pub fn Morning.finish(edit self) {
  // Every morning ends, and then the whole cartload is in the bins.
  claim terminates
  claim @is_over() and @line == old @line and @delivery == old @delivery
  claim every load in @loads { load.now.place is :bin(bin) and bin < @line.belt.bin_count() }
  claim total_grams(@loads) == @delivery.sum(item => item.grams())

  while not @is_over() {
    decreases @most_steps_left()

    @step()
  }
}

// Nothing is random, so the way back to an earlier step is to run the morning again.
pub fn Morning.at_step(self, steps: Size) -> Morning {
  claim result.line == @line and result.delivery == @delivery
  claim result.steps == steps or (result.steps < steps and result.is_over())

  var again = Morning.new(@line, @delivery)
  for _ in 0..steps { again.step() }
  again
}

pub fn Morning.pieces_at(self, place: Place) -> List<Piece> {
  claim result.sum(piece => piece.grams()) == @grams_at(place)
  claim every material: Material {
    result.sum(piece => piece.grams_of(material)) == @material_at(place, material)
  }

  @loads.filter(load => load.now.place == place).map(load => load.now.piece)
}

// Every piece that reaches this pad in a whole morning, as it is when it gets there. Nothing waits
// on a pad, so each is seen there at just one step.
pub fn arrivals(line: Line, delivery: [Piece], pad: Size) -> List<Piece> {
  claim terminates
  claim every piece in result { can_reach(line, delivery, pad, piece) }

  var morning = Morning.new(line, copy delivery), pieces = List<Piece>()
  while not morning.is_over() {
    decreases morning.most_steps_left()
    invariant every piece in pieces { can_reach(line, delivery, pad, piece) }

    morning.step()
    pieces.append(morning.pieces_at(:pad(pad)))
  }

  pieces
}

// Whether the machines bring this piece from the cart to this pad, in just this condition.
pub spec fn can_reach(line: Line, delivery: [Piece], pad: Size, piece: Piece) -> Bool {
  any load: Load {
    has_true_trail(line, delivery, load) and load.now.place == :pad(pad) and load.now.piece == piece
  }
}

pub spec fn Morning.grams_at(self, place: Place) -> Int {
  @loads.sum(load => if load.now.place == place { load.now.piece.grams() } else { 0 })
}

pub spec fn Morning.material_at(self, place: Place, material: Material) -> Int {
  @loads.sum(load => if load.now.place == place { load.now.piece.grams_of(material) } else { 0 })
}

// Weigh each pad and each bin by itself, and together they hold all that was delivered.
pub proof fn places_add_up(morning: Morning) {
  claim morning.line.belt.places().sum(place => morning.grams_at(place))
    == morning.delivery[..morning.delivered].sum(item => item.grams())

  spec belt = morning.line.belt
  prove every load in morning.loads {
    belt.places().sum(place => if load.now.place == place { load.now.piece.grams() } else { 0 })
      == load.now.piece.grams()
  } by {
    counted_once(belt, load.now.place, load.now.piece.grams())
  }

  sum_by_rows_or_columns(
    morning.loads,
    belt.places(),
    (load, place) => if load.now.place == place { load.now.piece.grams() } else { 0 },
    load => load.now.piece.grams(),
    place => morning.grams_at(place),
  )
}

// What a bin's own contents earn.
pub spec fn Morning.worth(self, bin: Int) -> Int {
  index = Size.of(bin) else return 0
  buyer = @line.buyer_at(index) else return 0
  wanted = @material_at(:bin(index), buyer.material)
  is_pure_enough = wanted * 100 >= @grams_at(:bin(index)) * buyer.purity
  if is_pure_enough { wanted * buyer.coins_per_kg / 1000 } else { 0 }
}

pub spec fn Morning.total_worth(self) -> Int {
  range_list(0, @line.belt.bin_count()).sum(bin => @worth(bin))
}

// Every morning that runs this cartload down this line to its end earns just `coins`.
pub spec fn always_earns(line: Line, delivery: [Piece], coins: Int) -> Bool {
  opaque

  every morning: Morning {
    if morning.line == line and morning.delivery == delivery and morning.is_over() {
      morning.total_worth() == coins
    }
  }
}

pub proof fn earns_the_same_again(morning: Morning, coins: Int) {
  require morning.is_over(), coins == morning.total_worth()
  claim always_earns(morning.line, morning.delivery, coins)

  prove every other: Morning {
    if other.line == morning.line and other.delivery == morning.delivery and other.is_over() {
      other.total_worth() == coins
    }
  } by {
    end_alike(morning, other)
  }
}

proof fn end_alike(one: Morning, other: Morning) {
  require one.line == other.line, one.delivery == other.delivery, one.is_over(), other.is_over()
  claim one.total_worth() == other.total_worth()

  stays_over(one, max(one.steps, other.steps))
  stays_over(other, max(one.steps, other.steps))
  prove one.loads.map(load => load.now) == other.loads.map(load => load.now)
  prove every place: Place { one.grams_at(place) == other.grams_at(place) }
  prove every place: Place {
    every material: Material {
      one.material_at(place, material) == other.material_at(place, material)
    }
  }
}

proof fn stays_over(morning: Morning, steps: Int) {
  require morning.is_over(), steps >= morning.steps
  claim stops_after(morning.line, morning.delivery, steps) == morning.loads.map(load => load.now)

  if steps > morning.steps { stays_over(morning, steps - 1) }
}

pub fn Morning.earnings(self) -> Int {
  claim result == @total_worth()

  var coins = 0
  for bin in 0..@line.belt.bin_count() {
    invariant coins == range_list(0, bin).sum(done => @worth(done))

    if @line.buyer_at(bin) is some(buyer) { coins += buyer.payment(@pieces_at(:bin(bin))) }
  }

  coins
}

// Returns what the load has become one step later.
fn Load.advanced(self, line: Line) -> List<Load> {
  claim total_grams(result) == @now.piece.grams()
  claim every material: Material {
    material_grams(result, material) == @now.piece.grams_of(material)
  }

  claim every next in result {
    if @now.place is :bin(_) {
      next == self
    } else {
      next.item == @item and next.past == @past + [@now] and leads_to(line, @now, next.now)
    }
  }

  claim result.map(next => next.now) == a_step_later(line, @now)

  :pad(index) = @now.place else return [self]
  past = @past + [@now]
  next_stops(line, index, @now.piece).map(now => Load { item: @item, past, now })
}

// This isn't given the load, so a machine can't go by a piece's past.
fn next_stops(line: Line, index: Size, piece: Piece) -> List<Stop> {
  require index < line.belt.pads.size
  claim never panics
  claim result.sum(stop => stop.piece.grams()) == piece.grams()
  claim every material: Material {
    result.sum(stop => stop.piece.grams_of(material)) == piece.grams_of(material)
  }

  pad = line.belt.pads[index]
  match line.verdict(index, piece) {
    :rides_on => [Stop { place: pad.onward, piece }]
    :dropped => [Stop { place: pad.chute, piece }]
    :crushed => {
      fragments = piece.crushed()
      List.filled_by(fragments.size, fragment => {
        Stop { place: pad.onward, piece: fragments[fragment], fragment }
      })
    }
  }
}
