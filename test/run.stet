// Types into the built program, PROGRAM, on a terminal of its own, and checks what it draws.
//
// It plays on a diary that's a link into a missing folder. It plays a Friday, which has the largest
// hand, and wins it by hints. Then it plays on a diary of 1,000 hands, beside a second game, and is
// killed.
import exec
import settings
import tasks
import extra/tui
import /src/dealer { Date, Day, Deal }
import /src/diary { Diary }
import /src/diary_file { DiaryFile }

// A running game. Its output is played on `screen`, which is a terminal emulator.
type Game { child: exec.Child, screen: tui.Pane }

// The screen can be made wider than the game's terminal, so that a long message isn't wrapped.
fn Game.start(screen_columns: Int = 80) -> Game {
  program = settings.program("PROGRAM") else panic("PROGRAM isn't set")
  options = exec.Start {
    input: :terminal,
    output: :terminal,
    error: :terminal,
    rows: 24,
    columns: 80,
    settings: [exec.EnvVar { name: "HOME", value: "." }],
    input_permit: exec.any_input(),
  }

  :started(child) = exec.start(program, options) else panic("it didn't start")
  Game { child, screen: tui.Pane.new(screen_columns, 24, 0) }
}

fn Game.shown(self) -> Text { @screen.frame(0).text() }

fn Game.type_keys(self, keys: Str) {
  terminal = Exec.stream(@child, :input) else panic("it has no terminal")
  terminal.add(keys.bytes)
}

// Plays the next piece of its output on the screen. Returns false if there's no more.
fn Game.read_output(edit self) -> Bool {
  terminal = Exec.stream(@child, :input) else panic("it has no terminal")
  output = tasks.limit_waits(10s, () => terminal.next()) else return false
  _ = @screen.push(output)
  true
}

fn Game.wait_for(edit self, text: Str) {
  while not @shown().contains(text) {
    has_more = @read_output() catch _ { false }
    if not has_more { panic("it didn't show {text}, but {@shown()}") }
  }
}

// Types the keys, and waits until the screen shows `text`.
fn Game.press(edit self, keys: Str, text: Str) {
  @type_keys(keys)
  @wait_for(text)
}

// Returns the lines that the game leaves on the screen.
fn Game.quit(edit self) -> List<Text> {
  @press("q", "To deal this hand again, run with: --week ")

  // Read to the end, since it can't end while the terminal's buffer is full.
  while @read_output() {}
  if not exec.wait_for_end(@child) is :exited(0) { panic("it didn't end cleanly") }
  @shown().trim().lines().map(line => copy line)
}

// Only the built program's runtime has advice of its own to give about a link.
fn play_on_link_to_nowhere() {
  _ = exec.output("ln -s drive/diary .getting-up-diary", timeout: 10s)
  var game = Game.start()
  game.wait_for("To begin")
  game.press("\r", "isn't being saved: no such file or folder.")
  parting = game.quit()
  if parting.size != 2 or not parting[0].ends_with("wasn't saved: no such file or folder") {
    panic("it left with {parting}")
  }

  _ = exec.output("rm .getting-up-diary", timeout: 10s)
}

fn win_a_friday() {
  var game = Game.start()
  game.wait_for("Getting Up Machine")
  game.press("\ra10", "a Tipping Bed     ←0 7:02")
  game.press("ssss", "Friday, week")
  game.press("{"w".repeat(16)} \r", "It works!")
  game.press("\r", "Monday, week")
  _ = game.quit()
}

fn write_large_diary() {
  var kept = Diary.new()
  for week in 0..200 {
    for day in Day.all {
      deal = Deal.new(Date(u32(week), day))
      kept.come_to(deal.date)
      kept.keep_machine(deal.date, deal.solution)
      _ = kept.record_win(deal, deal.solution)
    }
  }

  var file = DiaryFile.open(".getting-up-diary")
  file.save(kept)
}

fn play_on_large_diary() {
  began = Clock.monotonic()
  var game = Game.start()
  game.wait_for("To begin")
  opened = Clock.monotonic()
  if opened - began > 1s { panic("it took {opened - began} to open") }

  // Each of these 50 keys is a change to save.
  game.press("\r{"xu".repeat(25)}y", "15 of 15 stars")
  Console.print("opened in {opened - began}, and took {(Clock.monotonic() - opened) / 50} a key")

  // It's still saving these keys while a second game starts, and when it's killed.
  game.press("ys", "Monday, week 200")
  game.type_keys("b10{"xu".repeat(500)}")
  var second = Game.start(screen_columns: 120)
  second.wait_for("another running game has it")
  _ = Exec.signal(game.child, :kill, false)
  _ = exec.wait_for_end(game.child)

  var next = Game.start()
  next.wait_for("To begin")
  next.press("\r", "Monday, week 200")
}

fn main() {
  play_on_link_to_nowhere()
  win_a_friday()
  write_large_diary()
  play_on_large_diary()
}
