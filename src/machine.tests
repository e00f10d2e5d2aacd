import ./helpers/sorting { lump }

fn capped_jar(glass: Grams, steel: Grams) -> Piece {
  Piece { name: "jar", parts: lump(:glass, glass, 12).parts + lump(:steel, steel, 7).parts }
}

test "a magnet goes by the share of steel, and takes the jar along with its cap" {
  expect Machine.magnet(5).takes(capped_jar(95, 5))
  expect not Machine.magnet(5).takes(capped_jar(96, 5))
  expect not Machine.magnet(5).takes(lump(:aluminium, 15, 12))
}

test "a sieve and a blower leave what's exactly at their setting, and a crusher takes it" {
  expect Machine.sieve(5).takes(lump(:muck, 900, 4))
  expect not Machine.sieve(5).takes(lump(:muck, 1, 5))
  expect Machine.blower(20).takes(lump(:paper, 19, 90))
  expect not Machine.blower(20).takes(lump(:paper, 20, 1))
  expect Machine.crusher(15).takes(lump(:glass, 1, 15))
  expect not Machine.crusher(15).takes(lump(:glass, 900, 14))
}

test "a picker needs a piece that's mostly her material, and long enough to grab" {
  picker = Machine.picker(:glass)
  expect picker.takes(lump(:glass, 50, 8)) and not picker.takes(lump(:glass, 50, 7))
  expect picker.takes(capped_jar(51, 50)) and not picker.takes(capped_jar(50, 50))
}

test "a dial goes round in both directions" {
  expect Machine.sieve(5).turned(:up) == :sieve(10)
  expect Machine.sieve(25).turned(:up) == :sieve(3)
  expect Machine.picker(:steel).turned(:down) == :picker(:muck)
}

// Decides from the words that the player is shown, and from nothing else about the machine.
fn follows_words(rule: Str, piece: Piece) -> Bool {
  grams = piece.parts.sum(part => part.grams)
  length = piece.parts.map(part => part.length).max() else panic("a piece has a part")
  match rule.words().list()[3..] {
    ["under", n, "cm"] => length < number(n)
    ["under", n, "g"] => grams < number(n)
    ["at", "least", n, "cm"] => length >= number(n)
    ["at", "least", n, name, "by", "weight"] => named_grams(piece, name) * 100 >= number(n) * grams
    ["over", "half", name, "and", "at", "least", n, "cm"] => {
      named_grams(piece, name) > grams - named_grams(piece, name) and length >= number(n)
    }
    else => panic("can't read {rule}")
  }
}

fn number(word: Str) -> Int {
  word.trim_suffix("%").to_int() else panic("{word} isn't a number")
}

fn named_grams(piece: Piece, name: Str) -> Int {
  piece.parts.filter(part => part.material.name == name).sum(part => part.grams)
}

test "a machine does what its displayed rule says" (machine: Machine, piece: Piece) {
  expect machine.takes(piece) == follows_words(machine.rule(), piece)
}

// The same, from what's painted on the machine.
fn follows_label(label: Str, piece: Piece) -> Bool {
  rule = match label.words().list() {
    ["<", n, unit] => "under {n} {unit}"
    ["≥", n, "cm"] => "at least {n} cm"
    [symbol, "≥", n] if n.ends_with("%") => "at least {n} {symbol_name(symbol)} by weight"
    [symbol, "≥", n, "cm"] => "over half {symbol_name(symbol)} and at least {n} cm"
    else => panic("can't read {label}")
  }

  follows_words("takes what is {rule}", piece)
}

fn symbol_name(symbol: Str) -> Text {
  Material.all.first_where(material => material.symbol == symbol)?.name
    else panic("{symbol} isn't a material")
}

test "a machine does what its label says" (machine: Machine, piece: Piece) {
  expect machine.takes(piece) == follows_label(machine.label(), piece)
}

// Every machine that a player can have, in the order of its dial.
const dials: List<List<Machine>> = [
  [:magnet(5), :magnet(25), :magnet(50)],
  [:sieve(3), :sieve(5), :sieve(10), :sieve(15), :sieve(25)],
  [:blower(10), :blower(20), :blower(50), :blower(100), :blower(200)],
  Material.all.map(material => Machine.picker(material)),
  [:crusher(5), :crusher(15), :crusher(25)],
]

test "a dial visits each of its notches in turn, and no others" {
  for dial in dials {
    for at, machine in dial {
      next = dial[(at + 1) % dial.size]
      expect machine.turned(:up) == next and next.turned(:down) == machine
    }
  }
}

// Generated pieces seldom fall at a machine's limit. These lie on and beside every notch.
fn gauges() -> List<Piece> {
  var pieces = List<Piece>()
  for grams in 1..=201 { pieces.push(lump(:paper, grams, 10)) }
  for material in Material.all {
    for length in 1..=26 { pieces.push(lump(material, 30, length)) }
    filler: Material = if material == :muck { :paper } else { :muck }
    for grams in [49, 50, 51, 249, 250, 251, 499, 500, 501] {
      parts = lump(filler, 1000 - grams, 2).parts + lump(material, grams, 8).parts
      pieces.push(Piece { name: "joint", parts })
    }
  }

  pieces
}

test "at every notch, the label and the rule draw the line just where the machine does" {
  pieces = gauges()
  for machine in dials.flat_map(dial => dial) {
    (label, rule) = (machine.label(), machine.rule())
    action: Verdict = if rule.starts_with("crushes ") { :crushed } else { :dropped }
    for piece in pieces {
      expect machine.verdict(piece) == if follows_words(rule, piece) { action } else { :rides_on }
      expect follows_label(label, piece) == follows_words(rule, piece)
    }
  }
}

fn is_true_of(finding: Str, piece: Piece) -> Bool {
  grams = piece.parts.sum(part => part.grams)
  match finding.words().list() {
    ["is", name] => named_grams(piece, name) * 2 > grams
    ["isn't", name] => named_grams(piece, name) * 2 <= grams
    [share, "steel"] => number(share) == named_grams(piece, "steel") * 100 / grams
    ["too", "small", "to", "grab"] => follows_words("takes what is under 8 cm", piece)
    ["not", ..] => not is_true_of(finding.trim_prefix("not "), piece)
    else => follows_words("takes what is {finding}", piece)
  }
}

test "at every notch, a finding is true of the piece, and is enough to settle the verdict" {
  pieces = gauges()
  for machine in dials.flat_map(dial => dial) {
    var verdicts = Map<Text, Verdict>()
    for piece in pieces {
      (finding, verdict) = (machine.finding(piece), machine.verdict(piece))
      expect is_true_of(finding, piece)
      expect verdicts.get_or_insert(finding, verdict) == verdict
    }
  }
}

test "a label shows the same test as the rule" {
  machines = [Machine.magnet(25), :sieve(5), :blower(50), :picker(:plastic), :crusher(15)]
  expect machines.map(machine => machine.label())
    == ["■ ≥ 25%", "< 5 cm", "< 50 g", "● ≥ 8 cm", "≥ 15 cm"]
}

test "a finding gives the reason for the verdict" {
  jar = capped_jar(200, 20)
  machines = [Machine.magnet(25), :sieve(15), :blower(200), :crusher(5), :crusher(15)]
  expect machines.map(machine => "{machine.finding(jar)}: {machine.verdict(jar).past}") == [
    "9% steel: rode on",
    "under 15 cm: dropped",
    "not under 200 g: rode on",
    "at least 5 cm: crushed",
    "under 15 cm: rode on",
  ]
  expect Machine.picker(:glass).finding(jar) == "is glass"
  expect Machine.picker(:steel).finding(jar) == "isn't steel"
  expect Machine.picker(:glass).finding(lump(:glass, 66, 2)) == "too small to grab"
}

test "a machine can be turned to just the settings that its dial goes through" {
  start: Machine = each(:magnet(5), :sieve(5), :blower(20), :picker(:glass), :crusher(5))
  var reached: List<Machine> = [start]
  var others = Material.all.map(material => Machine.picker(material))
  for at in 0..6 { reached.push(reached[at].turned(:up)) }
  for setting in 1..=100 { others.push(:magnet(setting)) }
  for setting in 1..=1000 {
    others.extend([:sieve(setting), :blower(setting), :crusher(setting)])
  }

  for other in others { expect start.can_turn_to(other) == reached.has(other) }
}
