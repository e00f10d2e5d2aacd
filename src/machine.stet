// The machines. Each is no more than a test with one setting, so it has nothing to remember.
import ./rubbish { Centimetres, Grams, Material, Piece }

pub type Percent = Int where 1 <= it <= 100

pub type Machine =
  | magnet(min_steel: Percent)
  | sieve(hole: Centimetres)
  | blower(lift: Grams)
  | picker(Material)
  | crusher(gap: Centimetres)

// Anything shorter slips through a picker's gloves.
const picker_reach = 8

// The notches on each machine's dial.
const magnet_dial = [5, 25, 50]
const sieve_dial = [3, 5, 10, 15, 25]
const blower_dial = [10, 20, 50, 100, 200]
const crusher_dial = [5, 15, 25]

pub table Turn | notches: Int {
  up           | 1
  down         | -1
}

pub table Verdict | past: Str | arrow: Str {
  rides_on        | "rode on" | "→"
  dropped         | "dropped" | "↓"
  crushed         | "crushed" | "✕"
}

// Whether the piece meets the machine's test.
pub fn Machine.takes(self, piece: Piece) -> Bool {
  match self {
    :magnet(min_steel) => piece.grams_of(:steel) * 100 >= piece.grams() * min_steel
    :sieve(hole) => piece.length() < hole
    :blower(lift) => piece.grams() < lift
    :picker(material) => {
      piece.grams_of(material) * 2 > piece.grams() and piece.length() >= picker_reach
    }
    :crusher(gap) => piece.length() >= gap
  }
}

pub fn Machine.verdict(self, piece: Piece) -> Verdict {
  if not @takes(piece) { :rides_on } else if self is :crusher(_) { :crushed } else { :dropped }
}

// A machine can't tell two pieces apart if they have the same length, weight and materials.
pub proof fn decides_by_condition(machine: Machine, one: Piece, other: Piece) {
  require one.length() == other.length(), one.grams() == other.grams()
  require every material: Material { one.grams_of(material) == other.grams_of(material) }
  claim machine.takes(one) == machine.takes(other)
}

pub fn Machine.title(self) -> Str {
  match self {
    :magnet(_) => "Magnet"
    :sieve(_) => "Sieve"
    :blower(_) => "Blower"
    :picker(_) => "Picker"
    :crusher(_) => "Crusher"
  }
}

// The test, short enough to be painted on the machine.
pub fn Machine.label(self) -> Text {
  match self {
    :magnet(min_steel) => "{Material.steel.symbol} ≥ {min_steel}%"
    :sieve(hole) => "< {hole} cm"
    :blower(lift) => "< {lift} g"
    :picker(material) => "{material.symbol} ≥ {picker_reach} cm"
    :crusher(gap) => "≥ {gap} cm"
  }
}

// The test in full.
pub fn Machine.rule(self) -> Text {
  match self {
    :magnet(min_steel) => "drops what is at least {min_steel}% steel by weight"
    :sieve(hole) => "drops what is under {hole} cm"
    :blower(lift) => "drops what is under {lift} g"
    :picker(material) => "drops what is over half {material.name} and at least {picker_reach} cm"
    :crusher(gap) => "crushes what is at least {gap} cm"
  }
}

// What the test finds in this piece, in a few words.
pub fn Machine.finding(self, piece: Piece) -> Text {
  under = if @takes(piece) { "under" } else { "not under" }
  match self {
    :magnet(_) => "{piece.grams_of(:steel) * 100 / piece.grams()}% steel"
    :sieve(hole) => "{under} {hole} cm"
    :blower(lift) => "{under} {lift} g"
    :picker(material) if @takes(piece) => "is {material.name}"
    :picker(_) if piece.length() < picker_reach => "too small to grab"
    :picker(material) => "isn't {material.name}"
    :crusher(gap) => if @takes(piece) { "at least {gap} cm" } else { "under {gap} cm" }
  }
}

// Returns the machine with its dial moved one notch. The dial goes all the way round.
pub fn Machine.turned(self, turn: Turn) -> Machine {
  claim every start: Machine {
    if start.can_turn_to(self) { start.can_turn_to(result) }
  }

  match self {
    :magnet(min_steel) => :magnet(next_notch(magnet_dial, min_steel, turn))
    :sieve(hole) => :sieve(next_notch(sieve_dial, hole, turn))
    :blower(lift) => :blower(next_notch(blower_dial, lift, turn))
    :picker(material) => :picker(next_notch(Material.all, material, turn))
    :crusher(gap) => :crusher(next_notch(crusher_dial, gap, turn))
  }
}

// Whether turning this machine's dial can make it into the other.
pub fn Machine.can_turn_to(self, other: Machine) -> Bool {
  match (self, other) {
    (:magnet(_), :magnet(min_steel)) => magnet_dial.has(min_steel)
    (:sieve(_), :sieve(hole)) => sieve_dial.has(hole)
    (:blower(_), :blower(lift)) => blower_dial.has(lift)
    (:picker(_), :picker(_)) => true
    (:crusher(_), :crusher(gap)) => crusher_dial.has(gap)
    else => false
  }
}

// Turning a dial doesn't change which settings it can reach.
pub proof fn reaches_the_same(machine: Machine, turned: Machine) {
  require machine.can_turn_to(turned)
  claim every other: Machine { machine.can_turn_to(other) == turned.can_turn_to(other) }
}

fn next_notch<T: Equal + Copy>(dial: [T], setting: T, turn: Turn) -> T {
  at = dial.find(setting) else panic("a machine's setting is always a notch on its dial")
  dial[(at + turn.notches).floor_mod(dial.size)]
}
