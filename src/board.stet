// Draws the station: the cart, the belts with their machines, and the bins.
import extra/tui { Frame, Run, Style }
import ./belt { Belt, Place }
import ./buyer { Buyer }
import ./inquiry
import ./morning { Load, Morning }
import ./paint { bad, chosen, faint, good, pad_letter, page_width, plain, run, strong }
import ./rubbish { Piece }

const cart_row = 1
const main_belt_row = 3
const side_belt_row = 7

// Where a bin's walls begin. A short bin leaves room for a side belt's pads and a row of chute, and
// a tall one reaches up to where that belt would be.
const short_bin_mouth_row = 10
const tall_bin_mouth_row = 7

// A bin's heap fills the rows from its mouth down to these.
const purity_row = 11
const scales_row = 12
const floor_row = 13

// The bins stand wall to wall, and each pad is above the middle of one.
const bin_width = 13

// `followed` is picked out, along with the way that it has come.
pub fn draw(edit frame: Frame, morning: Morning, cursor: Place, followed: Load?) {
  belt = morning.line.belt
  draw_cart(edit frame, morning)
  draw_belts(edit frame, belt)
  if followed is some(load) { draw_route(edit frame, belt, load) }
  for pad in 0..belt.pads.size {
    draw_pad(edit frame, morning, pad, cursor == :pad(pad), followed)
  }

  for bin in 0..belt.bin_count() {
    draw_bin(edit frame, morning, bin, cursor == :bin(bin), followed)
  }
}

// Returns the middle of a pad, or the middle of a bin's mouth.
fn position(belt: Belt, place: Place) -> (Int, Int) {
  (column, row) = match place {
    :pad(index) => {
      pad = belt.pads[index]
      (pad.column, if pad.is_on_side_belt { side_belt_row } else { main_belt_row })
    }

    :bin(bin) => (bin, mouth_row(belt))
  }

  margin = (page_width - belt.bin_count() * bin_width) / 2
  (margin + column * bin_width + bin_width / 2, row)
}

// Bins are taller when there's no side belt above them.
fn mouth_row(belt: Belt) -> Int {
  has_side_belt = belt.pads.any(pad => pad.is_on_side_belt)
  if has_side_belt { short_bin_mouth_row } else { tall_bin_mouth_row }
}

fn draw_cart(edit frame: Frame, morning: Morning) {
  waiting = morning.delivery[morning.delivered..].map(item => paint.heap_symbol(item))
  frame.put_row(
    1,
    cart_row,
    [run(if waiting.is_empty() { "Cart empty" } else { "Cart " }, faint)] + waiting,
  )

  // Each of the three is weighed by itself, so that the player can see that they agree.
  delivered = morning.delivery[..morning.delivered].sum(item => item.grams())
  on_belts =
    morning.loads.filter(load => load.now.place is :pad(_)).sum(load => load.now.piece.grams())
  in_bins =
    morning.loads.filter(load => load.now.place is :bin(_)).sum(load => load.now.piece.grams())
  ledger = "delivered {paint.grams(delivered)} = belts {paint.grams(on_belts)} + bins {paint.grams(in_bins)}"
  paint.right_aligned(edit frame, page_width - 1, cart_row, [run(ledger, faint)])
}

// Belts run from middle to middle, and the pads are drawn over their ends.
fn draw_belts(edit frame: Frame, belt: Belt) {
  draw_link(edit frame, (0, main_belt_row), position(belt, :pad(0)), faint)
  for index, pad in belt.pads {
    for exit in [pad.chute, pad.onward] {
      draw_link(edit frame, position(belt, :pad(index)), position(belt, exit), faint)
    }
  }
}

fn draw_route(edit frame: Frame, belt: Belt, load: Load) {
  var from = (0, main_belt_row)
  for stop in load.past + [load.now] {
    to = position(belt, stop.place)
    draw_link(edit frame, from, to, chosen)
    from = to
  }
}

// Goes right, and then down.
fn draw_link(edit frame: Frame, from: (Int, Int), to: (Int, Int), style: Style) {
  for column in from.0..to.0 { frame.put(column, from.1, "═", style) }
  for row in from.1..to.1 {
    frame.put(to.0, row, if row == from.1 { "╗" } else { "║" }, style)
  }
}

fn draw_pad(edit frame: Frame, morning: Morning, pad: Size, is_chosen: Bool, followed: Load?) {
  (middle, row) = position(morning.line.belt, :pad(pad))
  machine = morning.line.machine_at(pad)
  border = if is_chosen { chosen } else if machine is none { faint } else { plain }
  frame.put(middle - 5, row - 1, "╭─────────╮", border)
  is_fed_from_above = morning.line.belt.pads.any(other => other.chute == :pad(pad))
  frame.put(middle - 5, row, if is_fed_from_above { "│         ╞" } else { "╡         ╞" }, border)
  frame.put(middle - 5, row + 1, "╰─────────╯", border)

  title = if machine is some(present) { present.title() } else { "empty" }
  frame.put(middle - 4, row - 1, "{pad_letter(pad)} {title}", Style {
    ..border,
    bold: machine is not none,
    reverse: is_chosen,
  })

  if machine is some(present) {
    paint.centred(edit frame, middle, row + 1, [run(present.label(), strong)])
  }

  riding = loads_at(morning, :pad(pad)).flat_map(load => {
    [run(" ")] + paint.symbols(load.now.piece).map(symbol => marked(symbol, followed == load))
  })

  if not riding.is_empty() { paint.centred(edit frame, middle, row, riding[1..]) }
}

fn draw_bin(edit frame: Frame, morning: Morning, bin: Size, is_chosen: Bool, followed: Load?) {
  (middle, mouth) = position(morning.line.belt, :bin(bin))
  left_wall = middle - bin_width / 2
  buyer = morning.line.buyer_at(bin)
  border = bin_border(buyer, is_chosen)
  contents = morning.pieces_at(:bin(bin))

  draw_walls(edit frame, left_wall, mouth, border)
  draw_heap(edit frame, left_wall + 1, mouth, purity_row, heap_symbols(morning, bin, followed))
  frame.put(left_wall + 1, scales_row, paint.grams(contents.sum(piece => piece.grams())), faint)
  paint.centred(edit frame, middle, floor_row, [bin_label(buyer, border, is_chosen)])
  if buyer is some(present) { draw_sale(edit frame, middle, present, contents) }
}

fn bin_border(buyer: Buyer?, is_chosen: Bool) -> Style {
  if is_chosen { return chosen }
  if buyer is some(present) { paint.material_style(present.material) } else { faint }
}

fn draw_walls(edit frame: Frame, left: Int, mouth: Int, border: Style) {
  for row in mouth..floor_row { frame.put(left, row, "│           │", border) }
  frame.put(left, floor_row, "╰───────────╯", border)
}

fn bin_label(buyer: Buyer?, border: Style, is_chosen: Bool) -> Run {
  style = Style { ..border, bold: buyer is not none, reverse: is_chosen }
  match buyer?.material {
    some(material) => run("{material.symbol} {material.title}", style)
    none => run("Tip", style)
  }
}

// Draws how pure the bin is, beside what its buyer asks, and what that earns.
fn draw_sale(edit frame: Frame, middle: Int, buyer: Buyer, contents: [Piece]) {
  is_clean = buyer.accepts(contents)
  purity = match buyer.weigh(contents).purity() {
    none => run("needs {buyer.purity}%", faint)
    some(percent) if is_clean => run("{percent}% ≥ {buyer.purity}%", good)
    some(percent) => run("{percent}% < {buyer.purity}%", bad)
  }

  paint.centred(edit frame, middle, purity_row, [purity])

  payment = run("{buyer.payment(contents)}¢", if is_clean { good } else { faint })
  paint.right_aligned(edit frame, middle + bin_width / 2, scales_row, [payment])
}

// One for each piece in the bin, in the order that they landed.
fn heap_symbols(morning: Morning, bin: Size, followed: Load?) -> List<Run> {
  loads_at(morning, :bin(bin)).map(load => {
    var symbol = paint.heap_symbol(load.now.piece)
    if inquiry.is_stray(morning.line, bin, load.now.piece) { symbol.style.color = :red }
    marked(symbol, followed == load)
  })
}

// Fills the rows from the bottom, spread out if there's room. A heap that overflows shows its top.
fn draw_heap(edit frame: Frame, left: Int, top: Int, end: Int, heap: [Run]) {
  (per_row, stride) = if heap.size <= 6 * (end - top) { (6, 2) } else { (11, 1) }
  room = per_row * (end - top)
  shown = if heap.size <= room { copy heap } else { [run("…")] + heap.last_items(room - 1) }
  for at, symbol in shown {
    frame.put(left + at % per_row * stride, end - 1 - at / per_row, symbol.text, symbol.style)
  }
}

fn marked(symbol: Run, is_followed: Bool) -> Run {
  if is_followed { run(symbol.text, Style { ..chosen, reverse: true }) } else { symbol }
}

fn loads_at(morning: Morning, place: Place) -> List<Load> {
  morning.loads.filter(load => load.now.place == place)
}
