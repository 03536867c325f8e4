// These tests run the real main on a fake terminal. Time is simulated, so waiting takes no time.
import sockets { FakeSignals }
import system { FakeEnv, FakeLog, FakeStdin, FakeStdout }
import unix { FakeTerminal }
import ./commands { advice, last_screen, parting_words }
import ./keys { ctrl_c }
import ./player { Screen }

with Env = FakeEnv.new(),
  Log = FakeLog.new(),
  Signals = FakeSignals.new(),
  Stdin = FakeStdin { input: [], stays_open: true },
  Stdout, Console = FakeStdout.new(),
  Terminal = FakeTerminal.new()

// Runs the game, types the keys and quits. Returns its last screen, and the options that it prints.
fn play_and_quit(arguments: Str, keys: Str) -> (Screen, Text) {
  Env.arguments = arguments.words().map(word => copy word)
  Stdout.out.clear()
  Stdin.after(1s, keys)
  Stdin.after(2s, "q")
  expect main() == 0

  output = Stdout.out.utf8_lossy()
  parting = parting_words(output)
  options = parting.strip_prefix(advice) else panic("it gave no options")
  (last_screen(output), copy options.trim())
}

test "q quits, and the terminal is put back" {
  // If the q were lost, the program would rightly keep running.
  run_as_written()
  Stdin.after(1s, "a")
  Stdin.after(2s, "q")
  expect main() == 0 and Terminal.mode is :normal
  expect Stdout.out.contains("Getting Up Machine")
}

test "Ctrl-C isn't a success" {
  run_as_written()
  Stdin.after(1s, ctrl_c)
  expect main() == 130
}

test "the terminal is put back after SIGTERM" {
  run_as_written()  // If the signal were lost, the program would rightly keep running.
  Signals.after(1s, :term)
  _ = main()
  expect Terminal.mode is :normal and Signals.exit_signal == :term
  expect not Stdout.out.contains(advice)
}

test "it says so if there's no terminal" {
  Terminal.attached = false
  expect main() == 1 and Log.lines.any(line => line.contains("can't use the terminal"))
  expect not Stdout.out.contains(advice)
}

test "quitting says how to deal the hand that was in play" {
  run_as_written()
  (key, code) = each(("q", 0), (ctrl_c, 130))
  Env.arguments = ["--week", "7", "--day", "friday"]
  if each(true, false) {
    Stdin.after(1s, "\rsru{key}r")
  } else {
    for at, typed in ["\r", "s", "r", "u", key] { Stdin.after(1s * (at + 1), typed) }
  }

  expect main() == code
  expect parting_words(Stdout.out.utf8_lossy()) == "{advice}--week 8 --day monday\n"
}

test "the options that it prints deal the same hand again" {
  run_as_written()
  arguments = each("", "--week 4294967295 --day {each(Day.all).name}")
  (shown, options) = play_and_quit(arguments, "\r")
  expect shown.contains(", week ") and play_and_quit(options, "\r") == (shown, options)
}

test "quitting on the opening page names the week that was drawn" {
  run_as_written()
  Random.below.answer_next(41)
  (opening, options) = play_and_quit("", "")
  expect opening.contains("To begin") and options == "--week 42 --day monday"

  Random.below.answer_next(41)
  expect play_and_quit("", "\r") == play_and_quit(options, "\r")
}

test "with no home folder, quitting says on standard error that the diary wasn't saved" {
  run_as_written()
  expect play_and_quit("--week 1", "\ra10").1 == "--week 1 --day monday"
  expect Log.lines == ["getting-up: the diary wasn't saved: there's no home folder"]
}

test "a bad option prints nothing on standard output" {
  run_as_written()
  Env.arguments = if each(true, false) {
    ["--day", "sunday"]
  } else {
    ["--diary", "a", "--no-diary"]
  }

  expect main() == 2 and Stdout.out.is_empty()
}

test "--lie-in goes with the other options, and isn't in the line at quitting" {
  run_as_written()
  (shown, options) = play_and_quit("--lie-in --no-diary --week 1 --day friday", "\r")
  expect shown.contains("(lie-in)") and shown.contains("Out by 7:25")
  expect options == "--week 1 --day friday"
}

test "--lie-in takes no value" {
  run_as_written()
  Env.arguments = each("--lie-in=5", "--lie-in=false", "--lie-in 5").words().map(word => copy word)
  expect main() == 2 and Stdout.out.is_empty()
}
