// The styles and the small drawing jobs that every part of the screen shares.
import extra/tui { Color, Frame, Run, Style }
import ./rubbish { Material, Piece }

pub const page_width = 80
pub const page_height = 24

// A message has two rows, above the keys on the last.
pub const message_row = page_height - 3

pub const plain = Style {}
pub const faint = Style { dim: true }
pub const strong = Style { bold: true }
pub const good = Style { color: :green, bold: true }
pub const bad = Style { color: :red, bold: true }
pub const chosen = Style { color: :yellow, bold: true }

// Red is for strays, so none of these may come out red on a terminal that has only 16 colours.
table material_color(material: Material) -> Color {
  :steel     => :numbered(75)
  :glass     => :numbered(42)
  :paper     => :numbered(144)
  :plastic   => :numbered(206)
  :aluminium => :numbered(44)
  :muck      => :numbered(130)
}

pub fn material_style(material: Material) -> Style { Style { color: material_color(material) } }

pub fn run(text: Str, style: Style = plain) -> Run { Run { text, style } }

pub fn symbol(material: Material) -> Run { run(material.symbol, material_style(material)) }

// A symbol for each part, as in ◆+■ for a glass jar with a steel cap.
pub fn symbols(piece: Piece) -> List<Run> {
  piece.parts.flat_map(part => [run("+"), symbol(part.material)]).split_off(1)
}

// The one symbol that stands for a piece in a heap. It's underlined if something is joined to it.
pub fn heap_symbol(piece: Piece) -> Run {
  material = piece.parts[0].material
  run(material.symbol, Style { ..material_style(material), underline: piece.is_joined() })
}

pub fn pad_letter(pad: Size) -> Text { "{Char(u8('A' + pad))}" }

pub fn grams(weight: Int) -> Text { "{weight.with_commas()} g" }

pub fn centred(edit frame: Frame, middle: Int, row: Int, runs: [Run]) {
  frame.put_row(middle - tui.row_width(runs) / 2, row, runs)
}

pub fn right_aligned(edit frame: Frame, end: Int, row: Int, runs: [Run]) {
  frame.put_row(end - tui.row_width(runs), row, runs)
}

pub fn heading(edit frame: Frame, row: Int, text: Str) {
  frame.put(0, row, "─".repeat(page_width), faint)
  frame.put(2, row, " {text} ", strong)
}

pub fn paragraph(edit frame: Frame, top: Int, runs: [Run]) {
  for at, row in tui.wrap(runs, page_width - 2) { frame.put_row(1, top + at, row) }
}

pub fn measurements(piece: Piece) -> Text {
  "{piece.length()} cm".pad_start(5) + grams(piece.grams()).pad_start(6)
}

// A joined piece also shows how much of its weight is in the parts after the first.
pub fn described(piece: Piece) -> List<Run> {
  var runs = symbols(piece) + [run(" {piece.title()}")]
  for part in piece.parts[1..] {
    runs.extend([run(" {part.grams * 100 / piece.grams()}%", faint), symbol(part.material)])
  }

  runs
}
