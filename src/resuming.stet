// Turns a game into the progress that's saved, and that back into a game.
part of app

pub fn App.progress(self) -> Progress {
  claim @is_described_by(result)

  days = List.filled_by(week.size, day => {
    best_line = @days[day].best_line.map(line => line.layout())
    DayProgress { line: @days[day].morning.line.layout(), best_line }
  })

  Progress { day: @day, days }
}

spec fn App.is_described_by(self, saved: Progress) -> Bool {
  saved.day == @day
    and saved.days.size == week.size
    and every day in 0..week.size { @agrees_with(saved.days[day], day) }
}

spec fn App.agrees_with(self, saved: DayProgress, day: Int) -> Bool {
  0 <= day < week.size
    and saved.line == @days[day].morning.line.layout()
    and saved.best_line == @days[day].best_line.map(line => line.layout())
}

spec fn App.has_same_lines_and_best(self, other: App, day: Int) -> Bool {
  0 <= day < week.size
    and @days[day].morning.line == other.days[day].morning.line
    and @days[day].best_line == other.days[day].best_line
    and @days[day].best == other.days[day].best
}

// Any game is resumed from its progress, with its day, its lines and its bests. That the progress
// survives being written down is `progress.reads_back`.
pub proof fn resumes_exactly(app: App) {
  claim App.resume(app.progress()).day == app.day
  claim every day in 0..week.size { App.resume(app.progress()).has_same_lines_and_best(app, day) }
}

// Fails with a Flaw unless a player could have made this progress.
pub fn App.resume(saved: Progress) -> App {
  claim every earlier: App {
    if earlier.is_described_by(saved) {
      succeeds
        and result.day == earlier.day
        and every day in 0..week.size { result.has_same_lines_and_best(earlier, day) }
    }
  }

  if saved.day >= week.size or saved.days.size != week.size { fail Flaw.impossible_day }

  var app = App { ..App.new(), day: saved.day, is_showing_help: false }
  for index, day in week {
    invariant every later in index..week.size {
      app.days[later].best == 0 and app.days[later].best_line is none
    }

    invariant every earlier: App {
      if earlier.is_described_by(saved) {
        every done in 0..index { app.has_same_lines_and_best(earlier, done) }
      }
    }

    line = day.line.rearranged(saved.days[index].line) else fail Flaw.impossible_line
    app.days[index].morning = Morning.new(line, day.delivery)

    if saved.days[index].best_line is some(layout) {
      best_line = day.line.rearranged(layout) else fail Flaw.impossible_line
      var morning = Morning.new(best_line, day.delivery)
      morning.finish()
      earned = morning.earnings()
      if earned <= 0 { fail Flaw.worthless_best }
      proof earns_the_same_again(morning, earned)
      (app.days[index].best, app.days[index].best_line) = (earned, best_line)
    }
  }

  app
}
