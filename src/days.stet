// The week's puzzles. Each day starts with the line that last night's shift left, which falls
// short.
import random
import ./belt { Belt }
import ./buyer { Buyer }
import ./catalogue
import ./line { Line }
import ./machine { Percent }
import ./rubbish { Piece }

pub data Day {
  name: Text,
  title: Text,
  brief: Text,
  line: Line,
  delivery: List<Piece>,
  goal: Int,    // the coins that win the day
  record: Int,  // the most that any line can earn
}

pub const week: List<Day> = [
  monday(),
  tuesday(),
  wednesday(),
  thursday(),
  friday(),
  saturday(),
  sunday(),
]

fn steel(purity: Percent) -> Buyer { Buyer { material: :steel, purity, coins_per_kg: 50 } }
fn glass(purity: Percent) -> Buyer { Buyer { material: :glass, purity, coins_per_kg: 20 } }
fn paper(purity: Percent) -> Buyer { Buyer { material: :paper, purity, coins_per_kg: 80 } }
fn plastic(purity: Percent) -> Buyer { Buyer { material: :plastic, purity, coins_per_kg: 100 } }
fn aluminium(purity: Percent) -> Buyer { Buyer { material: :aluminium, purity, coins_per_kg: 300 } }

const fine_glass = Buyer { material: :glass, purity: 98, coins_per_kg: 30 }

// Jumbles the items, in the same way every time.
fn cartload(counts: [(Size, Piece)]) -> List<Piece> {
  var items = counts.flat_map(((count, item)) => List.filled(count, item)), rng = random.new(7)
  rng.shuffle(edit items)
  items
}

fn monday() -> Day {
  Day {
    name: "Monday",
    title: "Tins and bottles",
    brief: "What meets a machine's test drops down its chute, and the rest rides on. Press Enter to run last night's line, or Space to step it.",
    line: Line.new(Belt.new([0, 0]), [:sieve(5), :magnet(5)], [none, steel(90), glass(95)]),
    delivery: cartload([
      (2, catalogue.food_tin),
      (3, catalogue.bolt),
      (1, catalogue.wine_bottle),
      (2, catalogue.beer_bottle),
      (2, catalogue.grit),
    ]),
    goal: 30,
    record: 30,
  }
}

fn tuesday() -> Day {
  Day {
    name: "Tuesday",
    title: "A stiff breeze",
    brief: "The blower lifts anything light, paper or not. Turn a machine's dial with + and -. A little good rubbish in the tip may save a whole bin.",
    line: Line.new(
      Belt.new([0, 0, 0]),
      [:blower(200), :magnet(5), :sieve(5)],
      [paper(95), steel(90), none, glass(95)],
    ),
    delivery: cartload([
      (2, catalogue.food_tin),
      (2, catalogue.crown_cap),
      (2, catalogue.newspaper),
      (2, catalogue.leaflet),
      (2, catalogue.tea_bag),
      (2, catalogue.beer_bottle),
      (1, catalogue.scent_bottle),
      (1, catalogue.grit),
    ]),
    goal: 35,
    record: 39,
  }
}

fn wednesday() -> Day {
  Day {
    name: "Wednesday",
    title: "Jam season",
    brief: "Every jar has its steel cap on. The crusher frees joined parts, but it breaks glass into 2 cm shards and squashes all else to half its length.",
    line: Line.new(
      Belt.new([0, 0, 0]),
      [:crusher(5), :magnet(5), :sieve(5)],
      [none, steel(90), none, fine_glass],
    ),
    delivery: cartload([
      (4, catalogue.jam_jar),
      (2, catalogue.food_tin),
      (1, catalogue.beer_bottle),
      (2, catalogue.crown_cap),
      (2, catalogue.grit),
      (1, catalogue.stone),
    ]),
    goal: 41,
    record: 41,
  }
}

fn thursday() -> Day {
  Day {
    name: "Thursday",
    title: "A pair of hands",
    brief: "A neighbour has come to pick by hand. She knows every material by sight, but takes only one, and nothing under 8 cm stays in her gloves.",
    line: Line.new(
      Belt.new([0, 0, 0, 0]),
      [:crusher(5), :sieve(5), :picker(:glass), :magnet(5)],
      [none, none, glass(95), steel(90), plastic(95)],
    ),
    delivery: cartload([
      (2, catalogue.toy_truck),
      (2, catalogue.yoghurt_pot),
      (2, catalogue.pop_bottle),
      (1, catalogue.wine_bottle),
      (2, catalogue.beer_bottle),
      (1, catalogue.food_tin),
      (2, catalogue.stone),
      (1, catalogue.cabbage),
    ]),
    goal: 60,
    record: 66,
  }
}

fn friday() -> Day {
  Day {
    name: "Friday",
    title: "The side belt",
    brief: "What the first machine drops now gets a second test. Aluminium pays well, but no magnet will touch it.",
    line: Line.new(
      Belt.new([1, 0, 0]),
      [:magnet(5), :picker(:steel), :blower(50), :sieve(5)],
      [steel(90), none, aluminium(95), glass(95), plastic(90)],
    ),
    delivery: cartload([
      (3, catalogue.drink_can),
      (2, catalogue.foil_tray),
      (3, catalogue.pop_bottle),
      (1, catalogue.food_tin),
      (1, catalogue.frying_pan),
      (2, catalogue.beer_bottle),
      (1, catalogue.scent_bottle),
      (2, catalogue.glass_stopper),
      (1, catalogue.cabbage),
      (1, catalogue.brick),
    ]),
    goal: 70,
    record: 76,
  }
}

fn saturday() -> Day {
  Day {
    name: "Saturday",
    title: "The office clear-out",
    brief: "All of today's paper has steel in it. There are six machines for five pads, and not everything needs to be crushed.",
    line: Line.new(
      Belt.new([2, 0, 0]),
      [:blower(100), :magnet(50), :sieve(5), :crusher(5), :magnet(5), :picker(:glass)],
      [steel(95), none, plastic(90), none, paper(95), glass(95)],
    ),
    delivery: cartload([
      (2, catalogue.binder),
      (2, catalogue.crisp_tube),
      (2, catalogue.food_tin),
      (1, catalogue.bolt),
      (2, catalogue.beer_bottle),
      (2, catalogue.glass_stopper),
      (3, catalogue.pop_bottle),
      (1, catalogue.bucket),
      (2, catalogue.grit),
    ]),
    goal: 100,
    record: 110,
  }
}

fn sunday() -> Day {
  Day {
    name: "Sunday",
    title: "After the fair",
    brief: "A bit of everything, and no line can save it all. Shards have fooled your sieves all week. Today you have two sieves.",
    line: Line.new(
      Belt.new([0, 0, 0, 0, 0]),
      [:magnet(5), :blower(20), :crusher(15), :sieve(10), :sieve(15), :picker(:plastic)],
      [
        steel(90),
        Buyer { ..aluminium(95), coins_per_kg: 150 },
        none,
        fine_glass,
        none,
        plastic(90),
      ],
    ),
    delivery: cartload([
      (3, catalogue.jam_jar),
      (1, catalogue.wine_bottle),
      (1, catalogue.kettle),
      (3, catalogue.drink_can),
      (2, catalogue.toy_truck),
      (2, catalogue.yoghurt_pot),
      (1, catalogue.food_tin),
      (2, catalogue.stone),
      (1, catalogue.tea_bag),
      (1, catalogue.grit),
    ]),
    goal: 120,
    record: 131,
  }
}

// The build works this out, so that proofs can rely on it.
const starts_on_notches: Bool = week.all(day => day.line.can_become(day.line))

pub proof fn every_dial_starts_on_a_notch() {
  claim every day in week { day.line.can_become(day.line) }

  prove starts_on_notches
}
