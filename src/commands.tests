// Runs the whole game as a command, on a terminal and a disk of a simulated machine.
import extra/tui
import server/scenarios { HostProcess, becomes_true, read_file, start_command, wait }
import ./keys { quick }
import ./main
import ./player { Screen }

pub const home_diary = "/home/me/.getting-up-diary"
pub const warning = "The diary isn't being saved"

// What quitting prints, before a hand's options and with those of Monday of week 1.
pub const advice = "To deal this hand again, run with: "
pub const monday_advice = "{advice}--week 1 --day monday"

// That Monday's shelves, after a10 and after b10.
pub const bed = "a Tipping Bed     ←0"
pub const rug = "b Roller Rug      ←0"

const leave_screen = "\x1b[?1049l"

// What the game's output has drawn by now, or had drawn when it put the terminal back.
pub fn last_screen(output: Str) -> Screen {
  var pane = tui.Pane.new(80, 24, 0)
  _ = pane.push(output.cut_text(leave_screen).0.bytes)
  Screen(pane.frame(0))
}

// All that was printed once the terminal had been put back.
pub fn parting_words(output: Str) -> Text {
  output.cut_text(leave_screen).1 else panic("it never left the screen")
}

pub fn at_home(scene: fn()) {
  run_as_written()
  scenarios.run(
    main.main,
    autostart: false,
    settings: ["HOME=/home/me"],
    files: [("/home/me/.profile", "")],
    scene,
  )
}

// Starts a game, closes the rules and types the keys.
pub fn play(arguments: Str, keys: Str = "") -> HostProcess {
  game = start_command(arguments, has_terminal: true)
  expect becomes_true(1s, () => screen(game).contains("To begin"))
  _ = press(game, "\r{keys}")
  game
}

// What a game shows while it's still on the screen.
pub fn screen(game: HostProcess) -> Screen {
  output = game.terminal_output()
  expect not output.contains(leave_screen)
  last_screen(output)
}

pub fn press(game: HostProcess, keys: Str) -> Screen {
  game.type_text(keys)
  wait(2s)
  screen(game)
}

pub fn quit(game: HostProcess) { _ = parting_lines(game) }

// Ends the game by q or Ctrl-C, and returns what it printed once the terminal was put back.
pub fn parting_lines(game: HostProcess, key: Str = "q") -> List<Text> {
  game.type_text(key)
  expect game.wait_for_exit(1s) == if key == "q" { 0 } else { 130 }
  parting_words(game.terminal_output()).lines().map(line => copy line)
}

// Checks that a game won't open the diary at home, says why, and leaves it alone.
pub fn check_refused(reason: Str) {
  before = read_file(home_diary)
  game = start_command("--week 5", has_terminal: true)
  expect game.wait_for_exit(1s) == 1
  expect game.terminal_output().trim() == "getting-up: can't open the diary {home_diary}: {reason}"
  expect read_file(home_diary) == before
}

// Makes the file A, a diary with three stars on Monday of week 1, and returns what's in it.
pub fn diary_a() -> Text {
  quit(play("--week 1 --diary A", "{quick} \r"))
  read_file("A") else panic("it was saved")
}
