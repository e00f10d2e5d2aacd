import ./machine { Machine }
import ./morning { Morning }
import ./rubbish { Material }

data Solution { pads: List<Machine>, bins: List<Material?> }

const solutions: List<Solution> = [
  Solution { pads: [:magnet(5), :sieve(5)], bins: [:steel, none, :glass] },
  Solution { pads: [:sieve(10), :magnet(5), :blower(200)], bins: [none, :steel, :paper, :glass] },
  Solution { pads: [:sieve(5), :crusher(5), :magnet(5)], bins: [none, none, :steel, :glass] },
  Solution {
    pads: [:crusher(15), :picker(:plastic), :magnet(5), :sieve(3)],
    bins: [none, :plastic, :steel, :glass, none],
  },
  Solution {
    pads: [:blower(50), :sieve(15), :picker(:muck), :magnet(5)],
    bins: [:aluminium, :plastic, none, :steel, :glass],
  },
  Solution {
    pads: [:magnet(5), :crusher(5), :magnet(5), :picker(:plastic), :sieve(3)],
    bins: [none, :steel, :paper, :plastic, none, :glass],
  },
  Solution {
    pads: [:sieve(5), :crusher(5), :picker(:aluminium), :sieve(3), :magnet(5)],
    bins: [none, none, :aluminium, :glass, :steel, :plastic],
  },
]

// Uses only the moves that a player has, so a solution can't bring in a machine or a setting.
fn arranged(day: Day, solution: Solution) -> Line {
  var line = day.line, used = List<Size>()
  for pad, wanted in solution.pads {
    indexes = List.filled_by(line.machines.size, index => index)
    choice = indexes.find_where(index => {
      line.machines[index].title() == wanted.title() and not used.has(index)
    }) else panic("{day.name} has no spare {wanted.title()}")

    used.push(choice)
    line.put(:pad(pad), choice)
    while line.machine_at(pad) != wanted { line.turn_dial(pad, :up) }
  }

  for bin, material in solution.bins {
    if line.buyers.find_where(buyer => material == buyer.material) is some(choice) {
      line.put(:bin(bin), choice)
    }
  }

  line
}

fn earnings(line: Line, day: Day) -> Int {
  var morning = Morning.new(line, day.delivery)
  morning.finish()
  morning.earnings()
}

test "every day's record can be reached, and wins the day" {
  index = each(0..week.size)
  day = week[index]
  expect earnings(arranged(day, solutions[index]), day) == day.record
  expect day.record >= day.goal
}

test "no day is won by the line that it starts with" {
  for day in week { expect earnings(day.line, day) < day.goal }
}

test "every machine starts on a notch of its dial" {
  for day in week {
    for machine in day.line.machines { expect machine.turned(:up).turned(:down) == machine }
  }
}
