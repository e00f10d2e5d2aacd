// The state of the game, and what the player can do to it. This knows nothing about the screen.
import ./belt { Place }
import ./cursor { Direction }
import ./days { Day, every_dial_starts_on_a_notch, week }
import ./inquiry { Inquiry }
import ./line { Line }
import ./listing { Entry }
import ./machine { Turn }
import ./morning { Morning, always_earns, earns_the_same_again }
import ./progress { DayProgress, Flaw, Progress }

part resuming

// How one day stands.
type DayState {
  morning: Morning,
  best: Int = 0,            // the most that a morning has earned, of those that ran to their end
  best_line: Line? = none,  // the first to earn `best`, unless that's 0

  // The line that stood before each change, oldest first. The game is copied at every key, so these
  // are shared.
  earlier_lines: List<Frozen<Line>> = [],
}

pub type App {
  days: List<DayState>,
  pub readonly day: Size = 0,
  pub readonly cursor: Place = :pad(0),
  pub readonly page: Size = 0,  // of the list at the cursor
  pub readonly is_running: Bool = false,
  pub is_showing_help: Bool = true,
  pub inquiry: Inquiry? = none,
}
  claim @day < week.size and @days.size == week.size

  // The page is one that the list has, and only the first is shown of a list that has just changed.
  claim @page == 0 or @page < listing.page_count(listing.entries(@days[@day].morning, @cursor).size)
  claim every method {
    @page == 0
      or (@day == old @day
        and @cursor == old @cursor
        and listing.entries(@days[@day].morning, @cursor)
          == listing.entries((old @days)[@day].morning, @cursor))
  }

  // Every line that's kept is one of its own day's, so the game never saves what it would refuse.
  claim every day in 0..week.size {
    start = week[day].line
    start.can_become(@days[day].morning.line)
      and (if @days[day].best_line is some(line) { start.can_become(line) })
      and every line in @days[day].earlier_lines { start.can_become(line.value) }
  }

  // A day's best is what its best line earns from that day's cartload, and without one it's 0.
  claim every day in 0..week.size {
    @days[day].morning.delivery == week[day].delivery
      and is_earned(@days[day].best, @days[day].best_line, day)
  }

  // Whatever the player does, a day's best can only rise, to what its finished morning has earned.
  claim every method {
    every day, was in old @days {
      now = @days[day]
      now.best == was.best or (now.best > was.best and has_earned(now.morning, now.best))
    }
  }

  // A day's best line only changes with its best, to the line that has just earned that.
  claim every method {
    every day, was in old @days {
      now = @days[day]
      now.best_line == if now.best == was.best { was.best_line } else { now.morning.line }
    }
  }

  // No line is forgotten, except by going back from it to the one before.
  claim every pub method {
    every day, was in old @days {
      now = @days[day]
      now.history() == was.history()
        or now.history() == was.history() + [now.morning.line]
        or now.history() + [was.morning.line] == was.history()
    }
  }

// Each line that the day has had in this sitting and that hasn't been undone. The last is on the
// belt.
spec fn DayState.history(self) -> [Line] {
  @earlier_lines.map(line => line.value) + [@morning.line]
}

spec fn is_earned(best: Int, best_line: Line?, day: Int) -> Bool {
  line = best_line else return best == 0
  best > 0 and 0 <= day < week.size and always_earns(line, week[day].delivery, best)
}

spec fn has_earned(morning: Morning, coins: Int) -> Bool {
  morning.is_over() and coins == morning.total_worth()
}

pub fn App.new() -> App {
  // This is why each starting line counts as one of its own day's.
  proof every_dial_starts_on_a_notch()
  App { days: week.map(day => DayState { morning: Morning.new(day.line, day.delivery) }) }
}

pub fn App.today(self) -> read Day { week[@day] }

pub fn App.morning(self) -> read Morning { @days[@day].morning }

pub fn App.best(self, day: Size) -> Int { @days[day].best }

pub fn App.listed(self) -> List<Entry> { listing.entries(@morning(), @cursor) }

// After the last page comes the first.
pub fn App.turn_page(edit self) {
  claim identical(self, App { ..old self, page: @page })
  claim @page == if old @page + 1 < listing.page_count(@listed().size) { old @page + 1 } else { 0 }

  @page = (@page + 1) % listing.page_count(@listed().size)
}

fn App.set_cursor(edit self, place: Place) {
  if place != @cursor { @page = 0 }
  @cursor = place
}

// The list keeps its page unless this changes what's in it.
fn App.set_morning(edit self, take morning: Morning) {
  proved require morning.delivery == week[@day].delivery
  proved require @today().line.can_become(morning.line)

  if @page > 0 and listing.entries(morning, @cursor) != @listed() { @page = 0 }
  @days[@day].morning = morning
}

// The week goes round, and each day stays as it was left.
pub fn App.change_day(edit self, offset: Int) {
  claim @days == old @days

  // The days' belts differ, and the cursor is never left on a place that the new one lacks.
  claim @days[@day].morning.line.belt.has(@cursor)

  @day = (@day + offset).floor_mod(week.size)
  @cursor = :pad(0)
  @page = 0
  @is_running = false
}

// Only a finished morning counts, and a worse one takes nothing away.
spec fn App.has_kept_score(self, earlier: App) -> Bool {
  every day, was in earlier.days {
    now = @days[day]
    is_scored = day == @day and now.morning.is_over()
    now.best == if is_scored { max(was.best, now.morning.total_worth()) } else { was.best }
  }
}

// Every step forward comes through here, whether it's a key's or a running belt's.
pub fn App.advance(edit self) {
  claim @has_kept_score(old self)
  claim if @morning().is_over() { not @is_running }

  var next = copy @morning()
  next.step()
  @set_morning(next)
  if @morning().is_over() {
    @is_running = false
    @record_best()
  }
}

// A tie keeps the earlier line.
fn App.record_best(edit self) {
  proved require @morning().is_over()
  claim @has_kept_score(old self)

  earned = @morning().earnings()
  if earned > @days[@day].best {
    proof earns_the_same_again(@morning(), earned)
    (@days[@day].best, @days[@day].best_line) = (earned, @morning().line)
  }
}

// A step by hand stops a running belt.
pub fn App.step(edit self) {
  claim @has_kept_score(old self)

  // This is why skipping to the end gets there.
  spec earlier = (old @days)[old @day].morning
  claim earlier.is_over() or @days[@day].morning.most_steps_left() < earlier.most_steps_left()

  @is_running = false
  @advance()
}

pub fn App.step_back(edit self) {
  if @morning().steps > 0 { @rewind_to(@morning().steps - 1) }
}

pub fn App.skip_to_end(edit self) {
  claim terminates
  claim @morning().is_over()
  claim if not (old self).morning().is_over() { @has_kept_score(old self) }

  while not @morning().is_over() {
    decreases @morning().most_steps_left()
    invariant if (old self).morning().is_over() {
      self == old self
    } else {
      @has_kept_score(old self)
    }

    spec before = self
    @step()
    prove if @page != 0 { before.page != 0 }
  }
}

pub fn App.rewind_to(edit self, steps: Size) {
  @is_running = false
  @set_morning(@morning().at_step(steps))
}

// A morning that's over runs again from its start.
pub fn App.run_or_pause(edit self) {
  if @morning().is_over() { @rewind_to(0) }
  @is_running = not @is_running
}

pub fn App.move_cursor(edit self, direction: Direction) {
  @set_cursor(cursor.moved(@morning().line.belt, @cursor, direction))
}

// Either nothing at all has happened, or today has a new line, with the old one kept for undoing.
spec fn App.has_at_most_changed_line(self, earlier: App) -> Bool {
  if @days[@day].morning.line == earlier.days[@day].morning.line { return self == earlier }
  @days[@day].history() == earlier.days[@day].history() + [@days[@day].morning.line]
    and @has_only_rebuilt(earlier)
}

// The belt has stopped with the rubbish in the cart. The cursor, the bests and the other days stay.
spec fn App.has_only_rebuilt(self, earlier: App) -> Bool {
  not @is_running
    and @days[@day].morning.steps == 0
    and @day == earlier.day
    and @cursor == earlier.cursor
    and every day, was in earlier.days {
      now = @days[day]
      now.best == was.best and now.best_line == was.best_line and (day == @day or now == was)
    }
}

// Puts a machine on the cursor's pad, or gives its bin to a buyer.
pub fn App.put(edit self, choice: Size) {
  claim @has_at_most_changed_line(old self)

  var line = @morning().line
  if choice < line.choice_count(@cursor) { line.put(@cursor, choice) }
  @change_line(line)
}

pub fn App.clear(edit self) {
  claim @has_at_most_changed_line(old self)

  var line = @morning().line
  line.clear(@cursor)
  @change_line(line)
}

pub fn App.turn_dial(edit self, turn: Turn) {
  claim @has_at_most_changed_line(old self)

  var line = @morning().line
  if @cursor is :pad(pad) { line.turn_dial(pad, turn) }
  @change_line(line)
}

pub fn App.bring_back_best_line(edit self) {
  claim @has_at_most_changed_line(old self)
  claim if @days[@day].best_line is some(line) { @morning().line == line } else { self == old self }

  if @days[@day].best_line is some(line) { @change_line(line) }
}

pub fn App.bring_back_starting_line(edit self) {
  claim @has_at_most_changed_line(old self) and @morning().line == week[@day].line

  @change_line(@today().line)
}

pub fn App.copy_yesterdays_line(edit self) {
  claim @has_at_most_changed_line(old self)
  claim @morning().line.is_set_out_like(@days[if @day == 0 { 6 } else { @day - 1 }].morning.line)
  claim @morning().line.keeps_spare_dials((old self).morning().line)

  var line = @morning().line
  line.set_out_like(@days[(@day - 1).floor_mod(week.size)].morning.line)
  @change_line(line)
}

pub fn App.undo(edit self) {
  claim if (old self).days[@day].history().size == 1 {
    self == old self
  } else {
    @days[@day].history() + [(old @days)[@day].morning.line] == (old self).days[@day].history()
      and @has_only_rebuilt(old self)
  }

  if @days[@day].earlier_lines.pop() is some(line) { @rebuild(line.value) }
}

fn App.change_line(edit self, take line: Line) {
  proved require @today().line.can_become(line)
  claim @has_at_most_changed_line(old self) and @days[@day].morning.line == line

  if line == @morning().line { return }
  @days[@day].earlier_lines.push(Frozen.of(@morning().line))
  @rebuild(line)
}

// A whole morning goes down one line, so a change puts the rubbish back in the cart.
fn App.rebuild(edit self, take line: Line) {
  proved require @today().line.can_become(line)

  @is_running = false
  @set_morning(Morning.new(line, @today().delivery))
}

// This does nothing unless something has strayed.
pub fn App.open_inquiry(edit self) {
  @inquiry = Inquiry.open(@morning(), @cursor)
  if @inquiry is not none { @is_running = false }
}

// Leaves the cursor where the player was looking, ready for her to mend it.
pub fn App.close_inquiry(edit self) {
  if @inquiry.take() is some(closed) { @set_cursor(closed.followed().now.place) }
}
