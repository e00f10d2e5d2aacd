const foundry = Buyer { material: :steel, purity: 90, coins_per_kg: 50 }

fn two_pads() -> Line {
  Line.new(Belt.new([0, 0]), [:sieve(5), :magnet(5), :blower(20)], [none, foundry, none])
}

fn standing(line: Line) -> List<Machine?> { [line.machine_at(0), line.machine_at(1)] }

test "the machines fill the pads in order, and the last waits in the shed" {
  line = two_pads()
  expect standing(line) == [:sieve(5), :magnet(5)] and line.pads.find(2) is none
  expect line.buyer_at(0) is none and line.buyer_at(1) == foundry
}

test "a machine keeps its setting when it's moved or put away" {
  var line = two_pads()
  line.turn_dial(0, :up)
  line.put(:pad(1), 0)
  expect standing(line) == [:magnet(5), :sieve(10)]
  line.clear(:pad(1))
  line.turn_dial(1, :up)
  expect standing(line) == [:magnet(5), none]
  line.put(:pad(0), 0)
  expect standing(line) == [:sieve(10), none]
}

test "a buyer's bin leaves its old chute when it's moved" {
  var line = two_pads()
  line.put(:bin(2), 0)
  expect line.buyer_at(1) is none and line.buyer_at(2) == foundry
  line.clear(:bin(2))
  expect line.buyer_at(2) is none
}

test "a line is rearranged to any layout that a player could set out" {
  var line = two_pads()
  line.turn_dial(0, :down)
  line.put(:pad(0), 2)
  line.clear(:pad(1))
  line.put(:bin(0), 0)
  expect two_pads().rearranged(line.layout()) == line
}

test "a line isn't rearranged to a layout that no player could set out" {
  real = two_pads().layout()
  layout = each(
    Layout { ..real, pads: [0, 0] },
    Layout { ..real, pads: [0, 3] },
    Layout { ..real, pads: [0] },
    Layout { ..real, pads: [0, 1, 2] },
    Layout { ..real, bins: [0, none, 0] },
    Layout { ..real, bins: [1, none, none] },
    Layout { ..real, bins: [none, 0] },
    Layout { ..real, machines: [:sieve(7), :magnet(5), :blower(20)] },
    Layout { ..real, machines: [:sieve(5), :magnet(5), :blower(25)] },
    Layout { ..real, machines: [:magnet(5), :sieve(5), :blower(20)] },
    Layout { ..real, machines: [:sieve(5), :magnet(5)] },
    Layout { ..real, machines: real.machines + [Machine.crusher(5)] },
  )

  expect two_pads().rearranged(layout) is none
}

fn two_pads_with(take machines: List<Machine>) -> Line {
  Line.new(Belt.new([0, 0]), machines, [none, none, none])
}

test "a copied line takes the other's order and dials, and what's left over keeps its dial" {
  var line = two_pads()
  line.turn_dial(0, :up)
  line.set_out_like(two_pads_with([:blower(100), :magnet(50), :sieve(3)]))
  expect standing(line) == [:blower(100), :magnet(50)]
  expect line.machines == [:sieve(10), :magnet(50), :blower(100)]
}

test "a pad is left empty if the other's is empty or missing, or has a kind that this line lacks" {
  var line = two_pads()
  line.set_out_like(
    each(
      two_pads_with([:sieve(3)]),
      two_pads_with([:sieve(3), :crusher(5)]),
      Line.new(Belt.new([0]), [:sieve(3), :magnet(5)], [none, none]),
    )
  )

  expect standing(line) == [:sieve(3), none]
}

test "of two machines of a kind, the lower number is used first, wherever they stood" {
  var line = two_pads_with([:sieve(5), :sieve(10)])
  line.set_out_like(two_pads_with([:crusher(5), :sieve(25)]))
  expect line.pads.held == [none, 0] and line.machines == [:sieve(25), :sieve(10)]
  line.set_out_like(two_pads_with([:sieve(3), :sieve(15)]))
  expect line.pads.held == [0, 1] and line.machines == [:sieve(3), :sieve(15)]
}

test "if two pads want the only machine of a kind, the first has it, with its own dial" {
  var line = two_pads()
  line.set_out_like(two_pads_with([:magnet(50), :magnet(25)]))
  expect standing(line) == [:magnet(50), none]
}

fn selling(materials: [Material?], coins_per_kg: buyer.Price) -> Line {
  bins = materials.map(sold => sold.map(material => Buyer { ..foundry, material, coins_per_kg }))
  Line.new(Belt.new(List.filled(materials.size - 1, 0)), [], bins)
}

test "the last bins match, the others match from the left, and the buyers are this line's own" {
  (theirs, ours): (List<Material?>, List<Material?>) = each(
    ([:paper, :glass, none, :steel], [:paper, :glass, none, :steel]),
    ([:glass, :steel], [:glass, none, none, :steel]),
    ([none, :glass, :plastic, :steel, :paper], [none, :glass, none, :paper]),
    ([:steel, :glass, none], [:steel, :glass, none, none]),
    ([none, none], [none, none, none, none]),
  )

  var line = selling([:steel, :paper, :glass, none], 10)
  line.set_out_like(selling(theirs, 99))
  expect List.filled_by(4, bin => line.buyer_at(bin)?.material) == ours
  expect line.buyers.all(buyer => buyer.coins_per_kg == 10)
}
