// getting-up [--week N] [--day DAY]
//
// The Getting Up Machine, a contraption card puzzle for the terminal.
import cli
import io
import screen_io { ScreenIo }
import terminal
import extra/term_ui as ui
import ./app { App }
import ./dealer { Day, Week }
import ./view

// Lay gadgets that get an inventor from his bed to the street without waking him.
data Options {
  week: Week?,         // deal the hands of week N, and not of a random one
  day: Day = :monday,  // the day to start on
}

Options is cli.Cli { week as "--week N", day as "--day" }

// A random week's number is kept short enough to remember.
const random_weeks = 9999

// How long the program has to finish after a signal such as SIGTERM.
const time_to_stop = 5s

// Takes over the terminal, runs the view until it ends, and then puts the terminal back. If it was
// the player who left, it says how to get the hand back.
fn run_on_screen(edit app: App) -> ui.Ending {
  (ending, received) = terminal.full_screen(time_to_stop, screen => with ScreenIo = screen.io() {
    // Without Alt, Esc and a quick second key count as two keys.
    options = ui.Options { uses_mouse: false, uses_alt: false }
    ui.run(edit app, options, (edit draft, edit provider) => with ui.View = edit provider {
      view.show(edit draft)
    })
  })

  // If a signal stopped the program, it exits by that signal once main has returned.
  if received is some(signal) {
    Signals.exit_with_signal(signal)
  } else {
    deal = app.deal
    Console.print("To deal this hand again, run with: --week {deal.week} --day {deal.day.name}")
  }

  ending
}

fn main() -> u8 {
  options = cli.read<Options>("getting-up") catch e { return cli.report(e) }
  var app = App.new(options.week else u32(1 + Random.below(random_weeks)), options.day)
  app.open_rules()
  ending = run_on_screen(edit app) catch e {
    return io.report(1, "getting-up: can't use the terminal: {e}")
  }

  match ending {
    :quit => 0
    :interrupted => 130  // as a shell reports Ctrl-C
  }
}
