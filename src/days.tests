import ./belt { Pad, Place }
import ./helpers/sorting { finished }
import ./machine { Machine }
import ./rubbish { Material }

data Solution { pads: List<Machine>, bins: List<Material?> }

const solutions: List<Solution> = [
  Solution { pads: [:magnet(5), :sieve(5)], bins: [:steel, none, :glass] },
  Solution { pads: [:sieve(10), :magnet(5), :blower(200)], bins: [none, :steel, :paper, :glass] },
  Solution { pads: [:sieve(5), :crusher(5), :magnet(5)], bins: [none, none, :steel, :glass] },
  Solution {
    pads: [:crusher(15), :picker(:plastic), :magnet(5), :sieve(3)],
    bins: [none, :plastic, :steel, :glass, none],
  },
  Solution {
    pads: [:blower(50), :sieve(15), :picker(:muck), :magnet(5)],
    bins: [:aluminium, :plastic, none, :steel, :glass],
  },
  Solution {
    pads: [:magnet(5), :crusher(5), :magnet(5), :picker(:plastic), :sieve(3)],
    bins: [none, :steel, :paper, :plastic, none, :glass],
  },
  Solution {
    pads: [:sieve(5), :crusher(5), :picker(:aluminium), :sieve(3), :magnet(5)],
    bins: [none, none, :aluminium, :glass, :steel, :plastic],
  },
]

// Uses only the moves that a player has, so a solution can't bring in a machine or a setting.
fn arranged(day: Day, solution: Solution) -> Line {
  var line = day.line, used = List<Size>()
  for pad, wanted in solution.pads {
    indexes = List.filled_by(line.machines.size, index => index)
    choice = indexes.find_where(index => {
      line.machines[index].title() == wanted.title() and not used.has(index)
    }) else panic("{day.name} has no spare {wanted.title()}")

    used.push(choice)
    line.put(:pad(pad), choice)
    while line.machine_at(pad) != wanted { line.turn_dial(pad, :up) }
  }

  for bin, material in solution.bins {
    if line.buyers.find_where(buyer => material == buyer.material) is some(choice) {
      line.put(:bin(bin), choice)
    }
  }

  line
}

test "every day's record can be reached, and wins the day" {
  index = each(0..week.size)
  day = week[index]
  expect finished(arranged(day, solutions[index]), day.delivery).earnings() == day.record
  expect day.record >= day.goal
}

test "no day is won by the line that it starts with" {
  for day in week {
    expect finished(day.line, day.delivery).earnings() < day.goal
  }
}

test "every machine starts on a notch of its dial" {
  for day in week {
    for machine in day.line.machines { expect machine.turned(:up).turned(:down) == machine }
  }
}

// Every setting of this machine's dial.
fn notches(machine: Machine) -> List<Machine> {
  var all: List<Machine> = [machine], next = machine.turned(:up)
  while next != machine {
    all.push(next)
    next = next.turned(:up)
  }

  all
}

fn without<T: Copy>(items: [T], at: Size) -> List<T> { items[..at] + items[at + 1..] }

// Everything that reaches one place during a morning.
data Pile { place: Place, pieces: List<Piece> }

// No line can earn more from these piles than if each buyer had the richest, and found it pure.
fn ceiling(piles: [Pile], buyers: [Buyer]) -> Int {
  buyers.sum(buyer => {
    richest = piles.map(pile => buyer.weigh(pile.pieces).wanted).max() else 0
    richest * buyer.coins_per_kg / 1000
  })
}

// Whether any way to set out the spare machines and buyers earns `coins` from these piles. It
// tries each choice for the first pile's place, including nothing, and then goes on to the rest.
fn can_earn(coins: Int, belt: Belt, piles: [Pile], machines: [Machine], buyers: [Buyer]) -> Bool {
  if coins <= 0 { return true }
  if ceiling(piles, buyers) < coins { return false }

  (pieces, rest) = (piles[0].pieces, piles[1..])
  match piles[0].place {
    :bin(_) => {
      for at, buyer in buyers {
        owed = coins - buyer.payment(pieces)
        if owed < coins and can_earn(owed, belt, rest, machines, without(buyers, at)) {
          return true
        }
      }

      can_earn(coins, belt, rest, machines, buyers)
    }
    :pad(index) => {
      pad = belt.pads[index]
      for at, spare in machines {
        for machine in notches(spare) {
          next = sorted_at(pad, machine, pieces) + rest
          if can_earn(coins, belt, next, without(machines, at), buyers) { return true }
        }
      }

      can_earn(coins, belt, [Pile { place: pad.onward, pieces }] + rest, machines, buyers)
    }
  }
}

fn sorted_at(pad: Pad, machine: Machine, pieces: [Piece]) -> List<Pile> {
  var dropped = List<Piece>(), riding = List<Piece>()
  for piece in pieces {
    match machine.verdict(piece) {
      :dropped => dropped.push(piece)
      :rides_on => riding.push(piece)
      :crushed => riding.append(piece.crushed())
    }
  }

  [Pile { place: pad.chute, pieces: dropped }, Pile { place: pad.onward, pieces: riding }]
}

fn Day.allows(self, coins: Int) -> Bool {
  cart = Pile { place: :pad(0), pieces: @delivery }
  can_earn(coins, @line.belt, [cart], @line.machines, @line.buyers)
}

test "no line beats a day's record" {
  day = week[each(0..week.size)]
  expect day.allows(day.record) and not day.allows(day.record + 1)
}

type Move = put_machine(u8, u8) | turn_dial(u8) | clear_pad(u8)
type Moves = List<Move> where it.size <= 12

// Gives each buyer in turn the bin that pays most. Nothing is ever pure enough for two of them.
fn well_sold(line: Line, day: Day) -> Line {
  morning = finished(line, day.delivery)
  var sold = line
  bins = List.filled_by(line.belt.bin_count(), bin => morning.pieces_at(:bin(bin)))
  for choice, buyer in line.buyers {
    best = bins.find_max_by(contents => buyer.payment(contents)) else panic("a belt has bins")
    if buyer.payment(bins[best]) > 0 { sold.put(:bin(best), choice) }
  }

  sold
}

// The search is only worth something if it misses no line. With a cart this small, a line that's
// thrown together is often the best there is.
test "the search finds what any line really earns" (index: u8, items: [u8; 4], moves: Moves) {
  whole = week[index % week.size]
  day = Day { ..whole, delivery: items.map(item => whole.delivery[item % whole.delivery.size]) }
  var line = copy day.line
  pads = line.belt.pads.size
  for move in moves {
    match move {
      :put_machine(pad, choice) => line.put(:pad(pad % pads), choice % line.machines.size)
      :turn_dial(pad) => line.turn_dial(pad % pads, :up)
      :clear_pad(pad) => line.clear(:pad(pad % pads))
    }
  }

  expect day.allows(finished(well_sold(line, day), day.delivery).earnings())
}
