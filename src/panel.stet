// Draws what's below the station: what the number keys would put at the cursor, and what's there.
import extra/tui { Frame, Run, Style }
import ./belt { Place }
import ./days { Day }
import ./line { Line }
import ./listing { Entry, Mark }
import ./machine { Verdict }
import ./morning { Morning }
import ./paint { bad, chosen, faint, good, pad_letter, page_width, plain, run, strong }

const choices_row = 14
const heading_row = 15
const list_row = 16
const list_rows = listing.places_on_page / 2

pub fn draw(edit frame: Frame, day: Day, morning: Morning, best: Int, cursor: Place, page: Size) {
  line = morning.line
  frame.put_row(1, choices_row, choices(line, cursor))
  paint.heading(edit frame, heading_row, match cursor {
    :pad(pad) => pad_heading(line, pad)
    :bin(bin) => bin_heading(line, bin)
  })

  draw_list(edit frame, listing.entries(morning, cursor), page, match cursor {
    :pad(_) => "Nothing reaches this pad."
    :bin(_) => "Nothing has landed here."
  })

  paint.paragraph(edit frame, paint.message_row, message(day, morning) + reminder(morning, best))
}

fn entry_mark(mark: Mark) -> Run {
  match mark {
    :verdict(verdict) => verdict_mark(verdict)
    :stray => run("!", bad)
    :in_its_place => run(" ", bad)
  }
}

fn verdict_mark(verdict: Verdict) -> Run {
  run(verdict.arrow, if verdict is :rides_on { faint } else { chosen })
}

fn draw_list(edit frame: Frame, entries: [Entry], page: Size, if_empty: Str) {
  if entries.is_empty() { return frame.put(3, list_row, if_empty, faint) }

  shown = listing.page(entries, page)
  for at, entry in shown.entries {
    (left, row) = (1 + at / list_rows * page_width / 2, list_row + at % list_rows)
    count = run("{entry.count}× ".pad_start(4), faint)
    frame.put_row(left, row, [entry_mark(entry.mark), count] + paint.described(entry.piece))
    paint.right_aligned(edit frame, left + 38, row, [run(paint.measurements(entry.piece))])
  }

  if shown.entries.size < entries.size {
    more = shown.kinds_after.with_noun("more kind", "more kinds")
    hint = if shown.kinds_after > 0 { "m: {more}" } else { "m: back to the top" }
    frame.put(page_width / 2 + 3, list_row + list_rows - 1, hint, faint)
  }
}

fn message(day: Day, morning: Morning) -> List<Run> {
  if morning.steps == 0 { return [run(day.brief, Style { italic: true })] }
  if not morning.is_over() { return next_step(morning) }

  earned = morning.earnings()
  if earned >= day.record {
    [
      run("{earned}¢! Nobody in the village has done better.", good),
      run(" Press n for another day."),
    ]
  } else if earned >= day.goal {
    [
      run("{earned}¢ wins the day.", good),
      run(" Press n for another, or try for the record of {day.record}¢."),
    ]
  } else {
    [
      run("{earned}¢ is {day.goal - earned}¢ short of the goal.", bad),
      run(" Press f to follow a stray piece backward."),
    ]
  }
}

fn reminder(morning: Morning, best: Int) -> List<Run> {
  if not morning.is_over() or morning.earnings() >= best { return [] }
  [run(" Your best is {best}¢: press t for that line.")]
}

// Says what each pad is about to do.
fn next_step(morning: Morning) -> List<Run> {
  var runs: List<Run> = [run("Next:", faint)]
  for pad in 0..morning.line.belt.pads.size {
    var fates =
      morning.pieces_at(:pad(pad)).map(piece => (piece.title(), morning.line.verdict(pad, piece)))
    fates.dedup()
    if not fates.is_empty() { runs.push(run("  {pad_letter(pad)}", strong)) }
    for (title, verdict) in fates { runs.extend([run(" {title} "), verdict_mark(verdict)]) }
  }

  runs
}

fn choices(line: Line, cursor: Place) -> List<Run> {
  (names, slots, slot) = match cursor {
    :pad(pad) => (line.machines.map(machine => "{machine.title()}"), line.pads, pad)
    :bin(bin) => {
      names = line.buyers.map(buyer => "{buyer.material.title} {buyer.coins_per_kg}¢/kg")
      (names, line.bins, bin)
    }
  }

  var runs = List<Run>()
  for index, name in names {
    // What isn't in use is underlined, since it can't be seen anywhere else.
    style = match slots.find(index) {
      none => Style { underline: true }
      some(found) => if found == slot { chosen } else { plain }
    }

    runs.extend([run("{index + 1} ", strong), run(name, style), run("  ")])
  }

  runs + [run("x ", strong), run(if cursor is :pad(_) { "none" } else { "tip" })]
}

fn pad_heading(line: Line, pad: Size) -> Text {
  machine =
    line.machine_at(pad) else return "Pad {pad_letter(pad)} is empty, so everything rides on"
  aside = if machine is :crusher(_) { ", and drops nothing" } else { "" }
  "{pad_letter(pad)} {machine.title()} {machine.rule()}{aside}"
}

fn bin_heading(line: Line, bin: Size) -> Text {
  buyer = line.buyer_at(bin) else return "This bin goes to the tip, and earns nothing"
  "This bin earns {buyer.coins_per_kg}¢ a kg of {buyer.material.name}, if it's at least {buyer.purity}% pure by weight"
}
