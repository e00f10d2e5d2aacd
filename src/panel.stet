// Draws what's below the station: what the number keys would put at the cursor, and what's there.
import extra/tui { Frame, Run, Style }
import ./belt { Place }
import ./board { pad_letter }
import ./line { Line }
import ./morning { Morning }
import ./paint { chosen, faint, page_width, plain, run, strong }

const choices_row = 14
const heading_row = 15

pub fn draw(edit frame: Frame, morning: Morning, cursor: Place) {
  line = morning.line
  frame.put_row(1, choices_row, choices(line, cursor))
  paint.heading(edit frame, heading_row, match cursor {
    :pad(pad) => pad_heading(line, pad)
    :bin(bin) => bin_heading(line, bin)
  })
}

fn choices(line: Line, cursor: Place) -> List<Run> {
  (names, slots, slot) = match cursor {
    :pad(pad) => (line.machines.map(machine => "{machine.title()}"), line.pads, pad)
    :bin(bin) => {
      names = line.buyers.map(buyer => "{buyer.material.title} {buyer.coins_per_kg}¢/kg")
      (names, line.bins, bin)
    }
  }

  var runs = List<Run>()
  for index, name in names {
    // What isn't in use is underlined, since it can't be seen anywhere else.
    style = match slots.find(index) {
      none => Style { underline: true }
      some(found) => if found == slot { chosen } else { plain }
    }

    runs.extend([run("{index + 1} ", strong), run(name, style), run("  ")])
  }

  runs + [run("x ", strong), run(if cursor is :pad(_) { "none" } else { "tip" })]
}

fn pad_heading(line: Line, pad: Size) -> Text {
  machine =
    line.machine_at(pad) else return "Pad {pad_letter(pad)} is empty, so everything rides on"
  "{pad_letter(pad)} {machine.title()} {machine.rule()}"
}

fn bin_heading(line: Line, bin: Size) -> Text {
  buyer = line.buyer_at(bin) else return "This bin goes to the tip, and earns nothing"
  "This bin earns {buyer.coins_per_kg}¢ a kg of {buyer.material.name}, if it's at least {buyer.purity}% pure by weight"
}
