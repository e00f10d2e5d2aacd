import ./rubbish { Part }

fn lump(material: Material, grams: Grams, length: Centimetres) -> Piece {
  Piece.single(Part { name: "lump", material, grams, length })
}

fn capped_jar(glass: Grams, steel: Grams) -> Piece {
  Piece { name: "jar", parts: lump(:glass, glass, 12).parts + lump(:steel, steel, 7).parts }
}

test "a magnet goes by the share of steel, and takes the jar along with its cap" {
  expect Machine.magnet(5).takes(capped_jar(95, 5))
  expect not Machine.magnet(5).takes(capped_jar(96, 5))
  expect not Machine.magnet(5).takes(lump(:aluminium, 15, 12))
}

test "a sieve and a blower leave what's exactly at their setting, and a crusher takes it" {
  expect Machine.sieve(5).takes(lump(:muck, 900, 4))
  expect not Machine.sieve(5).takes(lump(:muck, 1, 5))
  expect Machine.blower(20).takes(lump(:paper, 19, 90))
  expect not Machine.blower(20).takes(lump(:paper, 20, 1))
  expect Machine.crusher(15).takes(lump(:glass, 1, 15))
  expect not Machine.crusher(15).takes(lump(:glass, 900, 14))
}

test "a picker needs a piece that's mostly her material, and long enough to grab" {
  picker = Machine.picker(:glass)
  expect picker.takes(lump(:glass, 50, 8)) and not picker.takes(lump(:glass, 50, 7))
  expect picker.takes(capped_jar(51, 50)) and not picker.takes(capped_jar(50, 50))
}

test "a dial goes round in both directions" {
  expect Machine.sieve(5).turned(:up) == :sieve(10)
  expect Machine.sieve(25).turned(:up) == :sieve(3)
  expect Machine.picker(:steel).turned(:down) == :picker(:muck)
}

// Decides from the words that the player is shown, and from nothing else about the machine.
fn follows_words(rule: Str, piece: Piece) -> Bool {
  grams = piece.parts.sum(part => part.grams)
  length = piece.parts.map(part => part.length).max() else panic("a piece has a part")
  match rule.words().list()[3..] {
    ["under", n, "cm"] => length < number(n)
    ["under", n, "g"] => grams < number(n)
    ["at", "least", n, "cm"] => length >= number(n)
    ["at", "least", n, name, "by", "weight"] => named_grams(piece, name) * 100 >= number(n) * grams
    ["over", "half", name, "and", "at", "least", n, "cm"] => {
      named_grams(piece, name) > grams - named_grams(piece, name) and length >= number(n)
    }
    else => panic("can't read {rule}")
  }
}

fn number(word: Str) -> Int {
  word.trim_suffix("%").to_int() else panic("{word} isn't a number")
}

fn named_grams(piece: Piece, name: Str) -> Int {
  piece.parts.filter(part => part.material.name == name).sum(part => part.grams)
}

test "a machine does what its displayed rule says" (machine: Machine, piece: Piece) {
  expect machine.takes(piece) == follows_words(machine.rule(), piece)
}

test "a label shows the same test as the rule" {
  machines = [Machine.magnet(25), :sieve(5), :blower(50), :picker(:plastic), :crusher(15)]
  expect machines.map(machine => machine.label())
    == ["■ ≥ 25%", "< 5 cm", "< 50 g", "● ≥ 8 cm", "≥ 15 cm"]
}

test "a finding gives the reason for the verdict" {
  jar = capped_jar(200, 20)
  machines = [Machine.magnet(25), :sieve(15), :blower(200), :crusher(5), :crusher(15)]
  expect machines.map(machine => "{machine.finding(jar)}: {machine.verdict(jar).past}") == [
    "9% steel: rode on",
    "under 15 cm: dropped",
    "not under 200 g: rode on",
    "at least 5 cm: crushed",
    "under 15 cm: rode on",
  ]
  expect Machine.picker(:glass).finding(jar) == "is glass"
  expect Machine.picker(:steel).finding(jar) == "isn't steel"
  expect Machine.picker(:glass).finding(lump(:glass, 66, 2)) == "too small to grab"
}
