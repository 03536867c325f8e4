// getting-up [--week N] [--day DAY] [--diary FILE | --no-diary] [--lie-in]
//
// The Getting Up Machine, a contraption card puzzle for the terminal.
import cli
import io
import screen_io { ScreenIo }
import terminal
import extra/term_ui as ui
import ./app { App }
import ./autosave { Desk, Saving }
import ./dealer { Date, Day, Week }
import ./storage { CantOpen, Storage }
import ./view

// Lay gadgets that get an inventor from his bed to the street without waking him.
data Options {
  week: Week?,       // start in week N, and not on the hand last in play
  day: Day?,         // the day to start on
  diary: cli.File?,  // keep the diary in FILE, and not in ~/.getting-up-diary
  no_diary: Bool,    // keep the diary only until you quit
  lie_in: Bool,      // let him sleep ten minutes longer on every hand
} where diary is none or not no_diary, "--diary and --no-diary can't both be given"

Options is cli.Cli { week as "--week N", day as "--day", diary as "--diary FILE" }

// A random week's number is kept short enough to remember.
const random_weeks = 9999

// How long the program has to finish after a signal such as SIGTERM.
const time_to_stop = 5s

// Takes over the terminal, runs the view until it ends, and then puts the terminal back. If it was
// the player who left, it warns of an unsaved diary, and says how to get the hand back.
fn run_on_screen(edit app: App) -> ui.Ending {
  (ending, received) = terminal.full_screen(time_to_stop, screen => with ScreenIo = screen.io() {
    // Without Alt, Esc and a quick second key count as two keys.
    options = ui.Options { uses_mouse: false, uses_alt: false }
    ui.run(edit app, options, (edit draft, edit provider) => with ui.View = edit provider {
      // The view runs again after each key, so a change is saved before it's seen.
      autosave.save_if_changed(edit draft)
      view.show(edit draft)
    })
  })

  unsaved_warning = autosave.save_before_leaving(edit app)

  // If a signal stopped the program, it exits by that signal once main has returned.
  if received is some(signal) {
    Signals.exit_with_signal(signal)
  } else {
    if unsaved_warning is some(warning) { Log.line(warning) }
    date = app.deal.date
    Console.print("To deal this hand again, run with: --week {date.week} --day {date.day.name}")
  }

  ending
}

fn open_storage(options: Options) -> Storage {
  if options.no_diary { :not_wanted } else { Storage.open(options.diary?.path()) }
}

fn opening_date(options: Options, last_played: Date?) -> Date {
  if options.week is none and last_played is some(last) {
    return Date { week: last.week, day: options.day else last.day }
  }

  Date {
    week: options.week else u32(1 + Random.below(random_weeks)),
    day: options.day else :monday,
  }
}

pub fn main() -> u8 {
  options = cli.read<Options>("getting-up") catch e { return cli.report(e) }
  storage = open_storage(options) catch CantOpen(e) { return io.report(1, e.message) }
  kept = storage.saved()
  var app = App.new(opening_date(options, kept.last_played), kept, is_lie_in: options.lie_in)
  app.open_rules()
  ending = with Saving = Desk.new(storage) {
    run_on_screen(edit app) catch e {
      return io.report(1, "getting-up: can't use the terminal: {e}")
    }
  }

  match ending {
    :quit => 0
    :interrupted => 130  // as a shell reports Ctrl-C
  }
}
