// getting-up [--week N] [--day DAY] [--diary FILE | --no-diary] [--lie-in]
//
// The Getting Up Machine, a contraption card puzzle for the terminal.
import cli
import io
import screen_io { ScreenIo }
import settings
import system
import terminal
import extra/term_ui as ui
import ./app { App }
import ./autosave { Desk, Saving }
import ./dealer { Date, Day, Week }
import ./diary_file { DiaryFile, Unusable }
import ./view

// Lay gadgets that get an inventor from his bed to the street without waking him.
data Options {
  week: Week?,       // start in week N, and not on the hand last in play
  day: Day?,         // the day to start on
  diary: cli.File?,  // keep the diary in FILE, and not in ~/.getting-up-diary
  no_diary: Bool,    // keep the diary only until you quit
  lie_in: Bool,      // let him sleep ten minutes longer on every hand
} where diary is none or not no_diary, "--diary and --no-diary can't both be given"

Options is cli.Cli { week as "--week N", day as "--day", diary as "--diary FILE" }

// A random week's number is kept short enough to remember.
const random_weeks = 9999

// How long the program has to finish after a signal such as SIGTERM.
const time_to_stop = 5s

// Takes over the terminal, runs the view until it ends, and then puts the terminal back. If it was
// the player who left, it warns of an unsaved diary, and says how to get the hand back.
fn run_on_screen(edit app: App, diary_path: Path?) -> ui.Ending {
  (ending, received) = terminal.full_screen(time_to_stop, screen => with ScreenIo = screen.io() {
    // Without Alt, Esc and a quick second key count as two keys.
    options = ui.Options { uses_mouse: false, uses_alt: false }
    ui.run(edit app, options, (edit draft, edit provider) => with ui.View = edit provider {
      // The view runs again after each key, so a change is saved before it's seen.
      if diary_path is some(path) { autosave.save_if_changed(edit draft, path) }
      view.show(edit draft)
    })
  })

  if diary_path is some(path) { autosave.save_before_leaving(edit app, path) }

  // If a signal stopped the program, it exits by that signal once main has returned.
  if received is some(signal) {
    Signals.exit_with_signal(signal)
  } else {
    if app.why_unsaved is some(reason) { warn_unsaved(diary_path, reason) }
    date = app.deal.date
    Console.print("To deal this hand again, run with: --week {date.week} --day {date.day.name}")
  }

  ending
}

fn warn_unsaved(diary_path: Path?, reason: Str) {
  why = system.unquoted_line(reason)
  match diary_path {
    some(path) => Log.line("getting-up: the diary {path} wasn't saved: {why}")
    none => Log.line("getting-up: the diary wasn't saved: {why}")
  }
}

fn opening_date(options: Options, last_played: Date?) -> Date {
  if options.week is none and last_played is some(last) {
    return Date { week: last.week, day: options.day else last.day }
  }

  Date {
    week: options.week else u32(1 + Random.below(random_weeks)),
    day: options.day else :monday,
  }
}

pub fn main() -> u8 {
  options = cli.read<Options>("getting-up") catch e { return cli.report(e) }
  diary_path = if options.no_diary {
    none
  } else {
    options.diary?.path() else settings.path("HOME/.getting-up-diary")
  }

  var file = DiaryFile.unopened()
  if diary_path is some(path) {
    file = DiaryFile.open(path) catch e {
      return match e {
        Unusable(problem) =>
          io.report(1, "getting-up: can't open the diary {path}: {problem.reason}")
        io.Error(failure) => io.report(1, "getting-up: can't open the diary {failure}")
      }
    }
  }

  date = opening_date(options, file.saved.last_played)
  var app = App.new(date, file.saved, is_lie_in: options.lie_in)
  if diary_path is none and not options.no_diary { app.set_why_unsaved("there's no home folder") }
  app.open_rules()
  ending = with Saving = Desk.new(file) {
    run_on_screen(edit app, diary_path) catch e {
      return io.report(1, "getting-up: can't use the terminal: {e}")
    }
  }

  match ending {
    :quit => 0
    :interrupted => 130  // as a shell reports Ctrl-C
  }
}
