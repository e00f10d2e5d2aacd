// What the tests type.

pub const up = "\x1b[A"
pub const down = "\x1b[B"
pub const right = "\x1b[C"
pub const left = "\x1b[D"
pub const delete = "\x1b[3~"
pub const escape = "\x1b"
pub const ctrl_c = "\x03"

// The keys that set out a line by hand.
pub const change_keys: List<Text> = [
  left,
  right,
  up,
  down,
  "1",
  "2",
  "3",
  "4",
  "5",
  "6",
  "x",
  "+",
  "-",
]

// Every key that does something, except those that end the game. Tests draw from this, so add a new
// key here. Backspace is either the byte 127 or the byte 8.
pub const game_keys: List<Text> =
  change_keys + "=utsy b\x7f\x08\rerfmnp?".char_list().map(key => "{key}") + [delete, escape]

// Swaps the two machines, and then the two bins below them.
pub const monday_solution = "2{down}1"

// Reaches Thursday's goal, but not its record.
pub const thursday_win = "{right}3++{right}4{right}2-{down}1{left}2{left}3"

// Earns Thursday's goal of 60¢, and not a coin more.
pub const thursday_tie = "4+{right}1{right}++{right}-{down}1{left}3{left}{left}2"

// Goes from Monday to Sunday. Then it sets out Sieve < 5 cm, Crusher ≥ 5 cm, Picker of aluminium,
// Sieve < 3 cm and Magnet ≥ 5%, over the bins tip, tip, aluminium, glass, steel and plastic.
pub const sunday_solution = "p4-{right}3-{right}6+{right}5---{right}1{down}1{left}3{left}2"
