const foundry = Buyer { material: :steel, purity: 90, coins_per_kg: 50 }

fn two_pads() -> Line {
  Line.new(Belt.new([0, 0]), [:sieve(5), :magnet(5), :blower(20)], [none, foundry, none])
}

fn standing(line: Line) -> List<Machine?> { [line.machine_at(0), line.machine_at(1)] }

test "the machines fill the pads in order, and the last waits in the shed" {
  line = two_pads()
  expect standing(line) == [:sieve(5), :magnet(5)] and line.pads.find(2) is none
  expect line.buyer_at(0) is none and line.buyer_at(1) == foundry
}

test "a machine keeps its setting when it's moved or put away" {
  var line = two_pads()
  line.turn_dial(0, :up)
  line.put(:pad(1), 0)
  expect standing(line) == [:magnet(5), :sieve(10)]
  line.clear(:pad(1))
  line.turn_dial(1, :up)
  expect standing(line) == [:magnet(5), none]
  line.put(:pad(0), 0)
  expect standing(line) == [:sieve(10), none]
}

test "a buyer's bin leaves its old chute when it's moved" {
  var line = two_pads()
  line.put(:bin(2), 0)
  expect line.buyer_at(1) is none and line.buyer_at(2) == foundry
  line.clear(:bin(2))
  expect line.buyer_at(2) is none
}

test "a line is rearranged to any layout that a player could set out" {
  var line = two_pads()
  line.turn_dial(0, :down)
  line.put(:pad(0), 2)
  line.clear(:pad(1))
  line.put(:bin(0), 0)
  expect two_pads().rearranged(line.layout()) == line
}

test "a line isn't rearranged to a layout that no player could set out" {
  real = two_pads().layout()
  layout = each(
    Layout { ..real, pads: [0, 0] },
    Layout { ..real, pads: [0, 3] },
    Layout { ..real, pads: [0] },
    Layout { ..real, pads: [0, 1, 2] },
    Layout { ..real, bins: [0, none, 0] },
    Layout { ..real, bins: [1, none, none] },
    Layout { ..real, bins: [none, 0] },
    Layout { ..real, machines: [:sieve(7), :magnet(5), :blower(20)] },
    Layout { ..real, machines: [:sieve(5), :magnet(5), :blower(25)] },
    Layout { ..real, machines: [:magnet(5), :sieve(5), :blower(20)] },
    Layout { ..real, machines: [:sieve(5), :magnet(5)] },
    Layout { ..real, machines: real.machines + [Machine.crusher(5)] },
  )

  expect two_pads().rearranged(layout) is none
}
