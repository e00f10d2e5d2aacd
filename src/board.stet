// Draws the station: the cart, the belts with their machines, and the bins.
import extra/tui { Frame, Run, Style }
import ./belt { Belt, Place }
import ./inquiry
import ./morning { Load, Morning }
import ./paint { bad, chosen, faint, good, page_width, plain, run, strong }

const cart_row = 1
const main_belt_row = 3
const side_belt_row = 7
const floor_row = 13
const column_width = 13

// `followed` is picked out, along with the way that it has come.
pub fn draw(edit frame: Frame, morning: Morning, cursor: Place, followed: Load?) {
  belt = morning.line.belt
  draw_cart(edit frame, morning)
  draw_belts(edit frame, belt)
  if followed is some(load) { draw_route(edit frame, belt, load) }
  for pad in 0..belt.pads.size {
    draw_pad(edit frame, morning, pad, cursor == :pad(pad), followed)
  }

  for bin in 0..belt.bin_count() {
    draw_bin(edit frame, morning, bin, cursor == :bin(bin), followed)
  }
}

pub fn pad_letter(pad: Size) -> Text { "{Char(u8('A' + pad))}" }

// Returns the middle of a pad, or the middle of a bin's mouth.
fn position(belt: Belt, place: Place) -> (Int, Int) {
  (column, row) = match place {
    :pad(index) => {
      pad = belt.pads[index]
      (pad.column, if pad.is_on_side_belt { side_belt_row } else { main_belt_row })
    }

    // Bins are taller when there's no side belt above them.
    :bin(bin) => (bin, if belt.pads.any(pad => pad.is_on_side_belt) { 10 } else { 7 })
  }

  margin = (page_width - belt.bin_count() * column_width) / 2
  (margin + column * column_width + column_width / 2, row)
}

fn draw_cart(edit frame: Frame, morning: Morning) {
  waiting = morning.delivery[morning.delivered..].map(item => paint.heap_symbol(item))
  frame.put_row(
    1,
    cart_row,
    [run(if waiting.is_empty() { "Cart empty" } else { "Cart " }, faint)] + waiting,
  )

  // Each of the three is weighed by itself, so that the player can see that they agree.
  delivered = morning.delivery[..morning.delivered].sum(item => item.grams())
  on_belts =
    morning.loads.filter(load => load.now.place is :pad(_)).sum(load => load.now.piece.grams())
  in_bins =
    morning.loads.filter(load => load.now.place is :bin(_)).sum(load => load.now.piece.grams())
  ledger = "delivered {paint.grams(delivered)} = belts {paint.grams(on_belts)} + bins {paint.grams(in_bins)}"
  paint.right_aligned(edit frame, page_width - 1, cart_row, [run(ledger, faint)])
}

// Belts run from middle to middle, and the pads are drawn over their ends.
fn draw_belts(edit frame: Frame, belt: Belt) {
  draw_link(edit frame, (0, main_belt_row), position(belt, :pad(0)), faint)
  for index, pad in belt.pads {
    for exit in [pad.chute, pad.onward] {
      draw_link(edit frame, position(belt, :pad(index)), position(belt, exit), faint)
    }
  }
}

fn draw_route(edit frame: Frame, belt: Belt, load: Load) {
  var from = (0, main_belt_row)
  for stop in load.past + [load.now] {
    to = position(belt, stop.place)
    draw_link(edit frame, from, to, chosen)
    from = to
  }
}

// Goes right, and then down.
fn draw_link(edit frame: Frame, from: (Int, Int), to: (Int, Int), style: Style) {
  for column in from.0..to.0 { frame.put(column, from.1, "═", style) }
  for row in from.1..to.1 {
    frame.put(to.0, row, if row == from.1 { "╗" } else { "║" }, style)
  }
}

fn draw_pad(edit frame: Frame, morning: Morning, pad: Size, is_chosen: Bool, followed: Load?) {
  (middle, row) = position(morning.line.belt, :pad(pad))
  machine = morning.line.machine_at(pad)
  border = if is_chosen { chosen } else if machine is none { faint } else { plain }
  frame.put(middle - 5, row - 1, "╭─────────╮", border)
  is_fed_from_above = morning.line.belt.pads.any(other => other.chute == :pad(pad))
  frame.put(middle - 5, row, if is_fed_from_above { "│         ╞" } else { "╡         ╞" }, border)
  frame.put(middle - 5, row + 1, "╰─────────╯", border)

  title = if machine is some(present) { present.title() } else { "empty" }
  frame.put(middle - 4, row - 1, "{pad_letter(pad)} {title}", Style {
    ..border,
    bold: machine is not none,
    reverse: is_chosen,
  })

  if machine is some(present) {
    paint.centred(edit frame, middle, row + 1, [run(present.label(), strong)])
  }

  riding = loads_at(morning, :pad(pad)).flat_map(load => {
    [run(" ")] + paint.symbols(load.now.piece).map(symbol => marked(symbol, followed == load))
  })

  if not riding.is_empty() { paint.centred(edit frame, middle, row, riding[1..]) }
}

fn draw_bin(edit frame: Frame, morning: Morning, bin: Size, is_chosen: Bool, followed: Load?) {
  (middle, mouth) = position(morning.line.belt, :bin(bin))
  buyer = morning.line.buyer_at(bin)
  border = if is_chosen {
    chosen
  } else if buyer is some(present) {
    paint.material_style(present.material)
  } else {
    faint
  }

  for row in mouth..floor_row { frame.put(middle - 6, row, "│           │", border) }
  frame.put(middle - 6, floor_row, "╰───────────╯", border)

  heap = loads_at(morning, :bin(bin)).map(load => {
    var symbol = paint.heap_symbol(load.now.piece)
    if inquiry.is_stray(morning.line, bin, load.now.piece) { symbol.style.color = :red }
    marked(symbol, followed == load)
  })

  draw_heap(edit frame, middle - 5, mouth, floor_row - 2, heap)

  contents = morning.pieces_at(:bin(bin))
  frame.put(middle - 5, floor_row - 1, paint.grams(contents.sum(piece => piece.grams())), faint)
  label = Style { ..border, bold: buyer is not none, reverse: is_chosen }
  present = buyer else return paint.centred(edit frame, middle, floor_row, [run("Tip", label)])

  material = present.material
  name = run("{material.symbol} {material.title}", label)
  paint.centred(edit frame, middle, floor_row, [name])

  is_clean = present.accepts(contents)
  purity = match present.weigh(contents).purity() {
    none => run("needs {present.purity}%", faint)
    some(percent) if is_clean => run("{percent}% ≥ {present.purity}%", good)
    some(percent) => run("{percent}% < {present.purity}%", bad)
  }

  paint.centred(edit frame, middle, floor_row - 2, [purity])

  payment = run("{present.payment(contents)}¢", if is_clean { good } else { faint })
  paint.right_aligned(edit frame, middle + 6, floor_row - 1, [payment])
}

// Fills the rows from the bottom, spread out if there's room. A heap that overflows shows its top.
fn draw_heap(edit frame: Frame, left: Int, top: Int, end: Int, heap: [Run]) {
  (per_row, stride) = if heap.size <= 6 * (end - top) { (6, 2) } else { (11, 1) }
  room = per_row * (end - top)
  shown = if heap.size <= room { copy heap } else { [run("…")] + heap.last_items(room - 1) }
  for at, symbol in shown {
    frame.put(left + at % per_row * stride, end - 1 - at / per_row, symbol.text, symbol.style)
  }
}

fn marked(symbol: Run, is_followed: Bool) -> Run {
  if is_followed { run(symbol.text, Style { ..chosen, reverse: true }) } else { symbol }
}

fn loads_at(morning: Morning, place: Place) -> List<Load> {
  morning.loads.filter(load => load.now.place == place)
}
