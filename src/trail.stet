// Draws an inquiry below the station: each stop that a stray made, and why it went on as it did.
import extra/tui { Frame, Run }
import ./inquiry { Inquiry }
import ./line { Line }
import ./morning { Stop }
import ./paint { bad, chosen, faint, pad_letter, plain, run, strong }

const heading_row = 14

// Where each part of a stop's row begins. The first column is for the ▸.
//
//     ▸A Crusher ≥ 5 cm   ◆+■ jam jar 9%■      12 cm 220 g  at least 5 cm: crushed
const station_column = 1
const piece_column = 20
const measurements_column = 41
const reason_column = 54

pub fn draw(edit frame: Frame, following: Inquiry) {
  stray = following.stray()
  line = following.morning.line
  number = "{following.chosen + 1} of {following.strays.size}"
  what = "{stray.count}× {stray.load.now.piece.title()} in {bin_name(line, stray.bin)}"
  paint.heading(edit frame, heading_row, "Stray {number}: {what}")

  for at, stop in following.trail() {
    row = heading_row + 1 + at
    style = if at == following.stop { chosen } else { plain }
    (station, reason) = explain(line, stop)
    frame.put(0, row, if at == following.stop { "▸" } else { "" }, chosen)
    frame.put(station_column, row, station, style)
    frame.put_row(piece_column, row, paint.described(stop.piece))
    frame.put(measurements_column, row, paint.measurements(stop.piece), plain)
    frame.put(reason_column, row, reason, style)
  }

  paint.paragraph(edit frame, paint.message_row, bin_report(following))
}

fn bin_name(line: Line, bin: Size) -> Text {
  if line.buyer_at(bin) is some(buyer) { "the {buyer.material.name} bin" } else { "the tip" }
}

// Returns where the piece was, and what happened to it there.
fn explain(line: Line, stop: Stop) -> (Text, Text) {
  match stop.place {
    :bin(bin) => ("In {bin_name(line, bin).trim_prefix("the ")}", "")
    :pad(pad) => {
      machine = line.machine_at(pad) else return ("{pad_letter(pad)} empty", "rode on")
      station = "{pad_letter(pad)} {machine.title()} {machine.label()}"
      (station, "{machine.finding(stop.piece)}: {machine.verdict(stop.piece).past}")
    }
  }
}

// Judges the bin as it stood when the inquiry began. The station above may be drawn at an earlier
// step, so this says when that was.
fn bin_report(following: Inquiry) -> List<Run> {
  stray = following.stray()
  morning = following.morning
  buyer = morning.line.buyer_at(stray.bin)
    else return [run("A buyer wanted this, but nothing in the tip is paid for.")]

  contents = morning.pieces_at(:bin(stray.bin))
  purity = buyer.weigh(contents).purity() else panic("the stray is in the bin")
  moment = if morning.is_over() { "the end of the morning" } else { "step {morning.steps}" }
  judgement = match following.standing() else panic("the bin has a buyer") {
    :pure_enough => run("pure enough:")
    :not_pure_enough => run("not pure enough:")
    :spoiled => run("spoiled:", bad)
  }

  state = "{purity}% {buyer.material.name}, and the buyer asks for {buyer.purity}%."
  [run("By {moment} this bin is "), judgement, run(" {state}")]
}
