// Reads an inquiry off the screen, and checks it against the way that the pieces went.
import ./helpers/keys { down, left }
import ./helpers/playing { Player, description, letters }
import ./helpers/sorting { fate }
import ./inquiry { is_stray }
import ./morning { Load }

fn owner(line: Line, bin: Size) -> Text {
  if line.buyer_at(bin) is some(buyer) { "{buyer.material.name} bin" } else { "tip" }
}

fn expected_rows(line: Line, load: Load) -> List<Text> {
  stops = load.past + [load.now]
  List.filled_by(stops.size, at => {
    piece = stops[at].piece
    pad = match stops[at].place {
      :bin(bin) => return "In {owner(line, bin)} {description(piece)}"
      :pad(index) => index
    }

    outcome = fate(line.belt.pads[pad], stops[at], stops[at + 1]).words
    machine = line.machine_at(pad) else return "{letters[pad]} empty {description(piece)} {outcome}"
    "{letters[pad]} {machine.title()} {machine.label()} {description(piece)} "
      + "{machine.finding(piece)}: {outcome}"
  })
}

test "each stray's trail names the pads that it met, and what they did to it" (seed: u64) {
  var player = Player.with_any_line(seed)
  _ = player.press("ef")
  morning = copy player.app.morning()
  line = morning.line
  var unseen = morning.loads.filter(load => {
    load.now.place is :bin(bin) and is_stray(line, bin, load.now.piece)
  })

  stray_count = player.app.inquiry?.strays.size else 0
  for _ in 0..stray_count {
    following = copy player.app.inquiry else panic("the arrows don't end an inquiry")
    (load, bin) = (following.stray().load, following.stray().bin)
    title = load.now.piece.title()

    // One trail stands for all of these, so they have to have come the same way.
    alike =
      unseen.filter(other => other.now.place == :bin(bin) and other.now.piece.title() == title)
    unseen.retain(other => not alike.has(other))
    for other in alike {
      expect other.past.map(stop => (stop.place, stop.piece.title()))
        == load.past.map(stop => (stop.place, stop.piece.title()))
    }

    expect player.screen().heading(14)
      == "Stray {following.chosen + 1} of {stray_count}: "
        + "{alike.size}× {title} in the {owner(line, bin)}"

    rows = expected_rows(line, load)
    for looking_at in reverse 0..rows.size {
      screen = player.screen()
      for at in 0..6 {
        expect screen.words(15 + at, 1) == (rows.get(at) else "")
        expect (screen.cells[15 + at][0].text == "▸") == (at == looking_at)
      }

      _ = player.press(left)
    }

    _ = player.press(down)
  }

  expect unseen.is_empty()
}

fn red_words_after(keys: Str) -> Text {
  var player = Player.new()
  _ = player.press(keys)
  player.screen().cells[21].filter(cell => cell.style.color == :red).map(cell => cell.text).join("")
}

test "only a spoiled bin's sentence has any red in it" {
  expect red_words_after("nef") == "spoiled:" and red_words_after("nebf") == ""
}
