// Two games play and end at random while their save is meddled with. A model of each says what its
// screen, its last words and the file should be.
import io
import server/scenarios { main_host }
import ../app { App }
import ../helpers/games {
  Game, OrderlyEnding, changed_by_another, on_a_machine, point, remove, restore_d_from_a_copy,
  starred_save,
}
import ../helpers/playing { Player }
import ../progress

// What may happen to d while games are open. `copy_in` picks one of the things that the save has
// held so far, or a stranger's save, or junk.
type Meddling =
  | remove_save
  | remove_lock
  | remove_folder
  | restore_folder
  | swap_folder
  | make_save_a_link
  | copy_in(u8)

fn meddle(meddling: Meddling, copies: [Text]) {
  match meddling {
    :remove_save => remove("d/save")
    :remove_lock => remove("d/save.lock")
    :remove_folder => remove("d")
    :restore_folder => restore_d_from_a_copy()
    :swap_folder => main_host().run_function(() => {
      for folder in ["d", "other"] { io.make_folders("./{folder}") }
      _ = io.swap("d", "other")
    })
    :make_save_a_link => if has_folder() { point("d/save", "../elsewhere") }
    :copy_in(choice) => if has_folder() {
      main_host().run_function(() => io.save("d/save", copies[choice % copies.size]))
    }
  }
}

// Unlike `read_file`, this follows a link.
fn read_save() -> Text? {
  main_host()
    .run_function(() => io.read_text("d/save") catch io.Error { reason: :missing, .. } { none })
}

fn has_folder() -> Bool { main_host().run_function(() => io.exists("d")) }

// An open game, beside the same game with no disk. `own` is what it last read or wrote.
type Watched { game: Game, player: Player, own: Text?, is_changed: Bool = false }

// Returns none if the game is refused.
fn Watched.start() -> Watched? {
  found = read_save()
  game = Game.start()
  expect read_save() == found
  if game.process.exit_code() is not none { return none }

  var player = Player.new()
  if found is some(text) {
    player.app = App.resume(progress.decode(text))
  } else {
    _ = game.press("\r")
  }

  Watched { game, player, own: found }
}

fn Watched.latest(self) -> Text { progress.encode(@player.app.progress()) }

// Nothing of anyone else's would be lost.
fn Watched.may_save_over(self, found: Text?) -> Bool {
  has_folder() and (found is none or found == @own or found == @latest())
}

fn Watched.change(edit self, key: Str) {
  found = read_save()
  _ = @player.press(key)
  @is_changed = true
  @player.is_saved = @may_save_over(found)
  if @player.is_saved { @own = @latest() }

  expect @game.press(key) == @player.look().text()
  expect read_save() == if @player.is_saved { @own } else { found }
}

// The next start finds all that this game had, unless it says otherwise or had nothing.
fn Watched.end(self, ending: OrderlyEnding) {
  found = read_save()
  has_progress = @is_changed or @own is not none
  is_saved = has_progress and @may_save_over(found)
  reason: Text = if has_folder() { changed_by_another } else { "no such file or folder" }
  @game.end(ending, if has_progress and not is_saved { reason } else { none })
  expect read_save() == if is_saved { @latest() } else { found }
}

type Seat = Size where it < 2

type Step =
  | open(Seat)
  | turn_dial(Seat)
  | turn_day(Seat)
  | end(Seat, OrderlyEnding)
  | kill(Seat)
  | meddle(Meddling)

type Steps = List<Step> where it.size <= 12

// Takes the steps with a game open, and then quits any that still are.
fn watch(steps: [Step]) {
  on_a_machine(() => {
    var seats: List<Watched?> = [Watched.start(), none]
    var copies: List<Text> = [starred_save(), "", "junk"]
    for step in steps + [Step.end(0, :q), Step.end(1, :q)] {
      match step {
        :open(seat) => if seats[seat] is none { seats[seat] = Watched.start() }
        :turn_dial(seat) => if edit seats[seat] is some(watched) { watched.change("+") }
        :turn_day(seat) => if edit seats[seat] is some(watched) { watched.change("n") }
        :end(seat, ending) => if seats[seat].take() is some(watched) { watched.end(ending) }
        :kill(seat) => if seats[seat].take() is some(watched) { watched.game.end(:kill) }
        :meddle(meddling) => meddle(meddling, copies)
      }

      if read_save() is some(text) { copies.push_unique(text) }
    }
  })
}

test "whatever happens to the save, two games write over only their own" (steps: Steps)
    with scenarios {
  watch(steps + [Step.turn_dial(0), Step.turn_dial(1)])
}

test "whatever has happened to the save, a game that ends is in it or says so" (steps: Steps)
    with scenarios {
  watch([Step.turn_dial(0)] + steps)
}
