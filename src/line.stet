// The player's arrangement: which machine stands on each pad, and whose bin is below each chute.
import ./belt { Belt, Place }
import ./buyer { Buyer }
import ./machine { Machine, Turn, Verdict, reaches_the_same }
import ./rubbish { Material, Piece }
import ./slots { Slots }

pub type Line {
  pub readonly belt: Belt,
  pub readonly machines: List<Machine>,
  pub readonly buyers: List<Buyer>,

  // Positions in `machines` and in `buyers`. A bin that has no buyer goes to the tip.
  pub readonly pads: Slots,
  pub readonly bins: Slots,
}
  // There's a slot for each pad and each bin, and it holds nothing that the day doesn't have.
  claim @pads.held.size == @belt.pads.size and @bins.held.size == @belt.bin_count()
  claim every held in @pads.held {
    if held is some(machine) { machine < @machines.size }
  }
  claim every held in @bins.held {
    if held is some(buyer) { buyer < @buyers.size }
  }

// The machines fill the pads in order, and any that are left over wait in the shed.
pub fn Line.new(take belt: Belt, take machines: List<Machine>, bins: [Buyer?]) -> Line {
  require bins.size == belt.bin_count()

  pads = Slots.empty(belt.pads.size)
  var line = Line { belt, machines, buyers: [], pads, bins: Slots.empty(bins.size) }
  for pad in 0..min(line.belt.pads.size, line.machines.size) { line.pads.put(pad, pad) }
  for bin, buyer in bins {
    if buyer is some(present) {
      line.bins.put(bin, line.buyers.size)
      line.buyers.push(present)
    }
  }

  line
}

// All that the player can change of a line. Nothing has checked it, since it may come from a file.
pub data Layout { machines: List<Machine>, pads: List<Size?>, bins: List<Size?> }

pub fn Line.layout(self) -> Layout {
  Layout { machines: @machines, pads: @pads.held, bins: @bins.held }
}

// Whether the other has this line's belt, buyers and machines, with each dial on a notch.
pub fn Line.can_become(self, other: Line) -> Bool {
  other.belt == @belt
    and other.buyers == @buyers
    and other.machines.size == @machines.size
    and every at, machine in @machines { machine.can_turn_to(other.machines[at]) }
}

// This is none unless a player could get there from this line.
pub fn Line.rearranged(self, layout: Layout) -> Line? {
  claim if result is some(line) { @can_become(line) and line.layout() == layout }
  claim every line: Line {
    if @can_become(line) and line.layout() == layout { result == line }
  }

  if layout.pads.size != @pads.held.size or layout.bins.size != @bins.held.size { return none }
  if layout.machines.size != @machines.size { return none }
  for at, machine in @machines {
    if not machine.can_turn_to(layout.machines[at]) { return none }
  }

  pads = try Slots.of(layout.pads, @machines.size)
  bins = try Slots.of(layout.bins, @buyers.size)
  Line { ..self, machines: layout.machines, pads, bins }
}

pub fn Line.machine_at(self, pad: Size) -> Machine? { @machines.get(try try @pads.held.get(pad)) }

pub fn Line.verdict(self, pad: Size, piece: Piece) -> Verdict {
  if @machine_at(pad) is some(machine) { machine.verdict(piece) } else { :rides_on }
}

pub fn Line.buyer_at(self, bin: Size) -> Buyer? { @buyers.get(try try @bins.held.get(bin)) }

// How many machines there are to choose from for a pad, or how many buyers for a bin.
pub fn Line.choice_count(self, place: Place) -> Size {
  match place {
    :pad(_) => @machines.size
    :bin(_) => @buyers.size
  }
}

pub fn Line.put(edit self, place: Place, choice: Size) {
  require choice < @choice_count(place)
  claim @belt == old @belt and @machines == old @machines and @buyers == old @buyers
  claim match place {
    :pad(pad) => @machine_at(pad) == @machines[choice] and @bins == old @bins
    :bin(bin) => @buyer_at(bin) == @buyers[choice] and @pads == old @pads
  }

  match place {
    :pad(pad) => @pads.put(pad, choice)
    :bin(bin) => @bins.put(bin, choice)
  }
}

pub fn Line.clear(edit self, place: Place) {
  claim @belt == old @belt and @machines == old @machines and @buyers == old @buyers
  claim match place {
    :pad(pad) => @machine_at(pad) is none and @bins == old @bins
    :bin(bin) => @buyer_at(bin) is none and @pads == old @pads
  }

  match place {
    :pad(pad) => @pads.clear(pad)
    :bin(bin) => @bins.clear(bin)
  }
}

// An empty pad has no dial to turn.
pub fn Line.turn_dial(edit self, pad: Size, turn: Turn) {
  claim every start: Line {
    if start.can_become(old self) { start.can_become(self) }
  }

  if @pads.held[pad] is some(index) { @machines[index] = @machines[index].turned(turn) }
}

// The pad has the other's machine and dial, or is empty. A machine that could be set that way is
// only passed over, for one with a higher number or for none, if it's on an earlier pad.
spec fn Line.has_pad_like(self, other: Line, pad: Size) -> Bool {
  wanted = other.machine_at(pad) else return @machine_at(pad) is none
  (@machine_at(pad) is none or @machine_at(pad) == wanted) and every number, machine in @machines {
    if machine.can_turn_to(wanted) { @pads.did_not_pass_over(number, pad) }
  }
}

// The same, for the bin and a buyer of what its match is sold as.
spec fn Line.has_bin_like(self, other: Line, bin: Size) -> Bool {
  (last, other_last) = (@belt.pads.size, other.belt.pads.size)
  if other_last <= bin < last { return @buyer_at(bin) is none }
  theirs =
    other.buyer_at(if bin == last { other_last } else { bin }) else return @buyer_at(bin) is none
  (if @buyer_at(bin) is some(ours) { ours.material == theirs.material })
    and every number, buyer in @buyers {
      if buyer.material == theirs.material { @bins.did_not_pass_over(number, bin) }
    }
}

pub spec fn Line.is_set_out_like(self, other: Line) -> Bool {
  opaque
  (every pad in 0..@belt.pads.size { @has_pad_like(other, pad) })
    and every bin in 0..@belt.bin_count() { @has_bin_like(other, bin) }
}

// Each machine that's off the belt has the dial that it had.
pub spec fn Line.keeps_spare_dials(self, earlier: Line) -> Bool {
  @machines.size == earlier.machines.size and every number, machine in @machines {
    @pads.held.has(number) or machine == earlier.machines[number]
  }
}

// Copies another day's line, as far as this one's pads, machines and buyers allow.
pub fn Line.set_out_like(edit self, other: Line) {
  claim @is_set_out_like(other) and @keeps_spare_dials(old self)
  claim every start: Line {
    if start.can_become(old self) { start.can_become(self) }
  }

  @set_pads_like(other)
  @set_bins_like(other)
}

// The pads choose in order, so if there are too few of a kind, it's a later pad that goes without.
fn Line.set_pads_like(edit self, other: Line) {
  claim @belt == old @belt and @buyers == old @buyers and @keeps_spare_dials(old self)
  claim every pad in 0..@belt.pads.size { @has_pad_like(other, pad) }
  claim every start: Line {
    if start.can_become(old self) { start.can_become(self) }
  }

  @pads = Slots.empty(@belt.pads.size)
  for pad in 0..@belt.pads.size {
    invariant every done in 0..pad { @has_pad_like(other, done) }
    invariant every later in pad..@pads.held.size { @pads.held[later] is none }
    invariant @keeps_spare_dials(old self)
    invariant every start: Line {
      if start.can_become(old self) { start.can_become(self) }
    }

    wanted = other.machine_at(pad) else continue
    choice = @pads.first_spare(@machines, machine => machine.can_turn_to(wanted)) else continue
    proof reaches_the_same(@machines[choice], wanted)
    spec before = self
    @machines[choice] = wanted
    @pads.put(pad, choice)
    prove every done in 0..pad { @pads.held[done] == before.pads.held[done] }
    prove every done in 0..pad { @machine_at(done) == before.machine_at(done) }
    prove @has_pad_like(other, pad)
  }
}

fn Line.set_bins_like(edit self, other: Line) {
  claim identical(self, Line { ..old self, bins: @bins })
  claim every bin in 0..@belt.bin_count() { @has_bin_like(other, bin) }

  @bins = Slots.empty(@belt.bin_count())
  for bin in 0..@belt.bin_count() {
    // The bins to the left are settled, and the rest still go to the tip.
    invariant every done in 0..bin { @has_bin_like(other, done) }
    invariant every later in bin..@bins.held.size { @bins.held[later] is none }

    material = @match_sold_as(bin, other) else continue
    choice = @bins.first_spare(@buyers, buyer => buyer.material == material) else continue
    @bins.put(bin, choice)
  }
}

// What this bin's match on the other line is sold as. The last bins, at the ends of the main belts,
// match each other, and the rest match from the left.
fn Line.match_sold_as(self, bin: Size, other: Line) -> Material? {
  (last, other_last) = (@belt.bin_count() - 1, other.belt.bin_count() - 1)
  if bin == last { return other.buyer_at(other_last)?.material }
  if bin < other_last { other.buyer_at(bin)?.material } else { none }
}
