import ./belt { Belt }
import ./buyer { Buyer }
import ./catalogue { grit, jam_jar }
import ./machine { Machine }

const glassworks = Buyer { material: :glass, purity: 98, coins_per_kg: 30 }

// The glass bin is at the end of a straight belt.
fn jar_and_grit(machines: [Machine; 3]) -> Morning {
  line = Line.new(Belt.new([0, 0, 0]), copy machines[..], [none, none, none, glassworks])
  Morning.new(line, [jam_jar, grit])
}

fn Morning.grams_by_bin(self) -> List<Int> {
  List.filled_by(@line.belt.bin_count(), bin => @pieces_at(:bin(bin)).sum(piece => piece.grams()))
}

test "one item leaves the cart at each step, and the others move one pad" {
  var morning = jar_and_grit([:sieve(3), :crusher(5), :magnet(5)])
  expect morning.loads.is_empty() and not morning.is_over()
  morning.step()
  morning.step()
  expect morning.pieces_at(:pad(0)) == [grit] and morning.pieces_at(:pad(1)) == [jam_jar]
  morning.step()
  expect morning.pieces_at(:bin(0)) == [grit] and morning.pieces_at(:pad(2)).size == 4
  morning.step()
  expect morning.is_over() and morning.steps == 4
  morning.step()
  expect morning.steps == 4
}

test "sieving before crushing keeps the glass" {
  var morning = jar_and_grit([:sieve(3), :crusher(5), :magnet(5)])
  morning.finish()
  expect morning.grams_by_bin() == [120, 0, 20, 200] and morning.earnings() == 6
}

test "shards fool a sieve that comes after the crusher" {
  var morning = jar_and_grit([:crusher(5), :magnet(5), :sieve(3)])
  morning.finish()
  expect morning.grams_by_bin() == [0, 20, 320, 0] and morning.earnings() == 0
}

test "an empty cart is a morning that's already over" {
  expect Morning.new(jar_and_grit([:sieve(3), :sieve(3), :sieve(3)]).line, []).is_over()
}

test "going back gives the very morning that there was" {
  var morning = jar_and_grit([:crusher(5), :magnet(5), :sieve(3)])
  var seen: List<Morning> = [morning]
  while not morning.is_over() {
    morning.step()
    seen.push(morning)
  }

  for steps, earlier in seen { expect morning.at_step(steps) == earlier }
}

type SidePads = List<Size> where 1 <= it.size <= 3 and it.all(count => count <= 2)
type Delivery = List<Piece> where it.size <= 6

// A model with no steps, places or trails: a whole heap goes through one machine after another.
// Returns what the machine drops, and what rides on.
fn split(machine: Machine?, heap: [Piece]) -> (List<Piece>, List<Piece>) {
  present = machine else return ([], copy heap)
  if present is :crusher(_) {
    return (
      [],
      heap.flat_map(piece => if present.takes(piece) { piece.crushed() } else { [piece] }),
    )
  }

  (heap.filter(piece => present.takes(piece)), heap.filter(piece => not present.takes(piece)))
}

fn model_bins(side_pads: [Size], machines: [Machine], delivery: [Piece]) -> List<List<Piece>> {
  var bins = List<List<Piece>>(), main = copy delivery
  for count in side_pads {
    (dropped, rest) = split(machines.get(bins.size), main)
    main = rest
    var side = dropped
    for _ in 0..count {
      (fallen, riding) = split(machines.get(bins.size + 1), side)
      bins.push(fallen)
      side = riding
    }

    bins.push(side)
  }

  bins + [main]
}

test "the bins end up as in the model" (sides: SidePads, machines: List<Machine>, cart: Delivery) {
  belt = Belt.new(sides)
  var morning = Morning.new(Line.new(belt, machines, List.filled(belt.bin_count(), none)), cart)
  morning.finish()
  expect List.filled_by(belt.bin_count(), bin => morning.pieces_at(:bin(bin)))
    == model_bins(sides, machines, cart)
}

// The heap that meets each pad, in the same model.
fn model_pads(side_pads: [Size], machines: [Machine], delivery: [Piece]) -> List<List<Piece>> {
  var pads = List<List<Piece>>(), main = copy delivery
  for count in side_pads {
    (dropped, rest) = split(machines.get(pads.size), main)
    pads.push(replace(edit main, rest))
    var side = dropped
    for _ in 0..count {
      riding = split(machines.get(pads.size), side).1
      pads.push(replace(edit side, riding))
    }
  }

  pads
}

test "each pad gets the model's heap" (sides: SidePads, machines: List<Machine>, cart: Delivery) {
  belt = Belt.new(sides)
  line = Line.new(belt, machines, List.filled(belt.bin_count(), none))
  expect List.filled_by(belt.pads.size, pad => arrivals(line, cart, pad))
    == model_pads(sides, machines, cart)
}
