// Types into the built program, PROGRAM, on a terminal of its own, and checks what it draws.
//
// It plays on a diary that's a link into a missing folder. It plays a Friday, which has the largest
// hand, and wins it by hints. Then it plays on a diary of 1,000 hands, beside a second game, and is
// killed.
import exec
import net
import settings
import tasks
import extra/tui
import /src/dealer { Day, Deal }
import /src/diary { Diary }
import /src/diary_file { DiaryFile }

// Plays the program's output on `screen`, which is a terminal emulator, until that shows `text`.
fn wait_for(terminal: net.Conn, edit screen: tui.Pane, text: Str) {
  while not screen.frame(0).text().contains(text) {
    output = tasks.limit_waits(10s, () => terminal.next()) catch _ { none }
    _ = screen.push(output else panic("it didn't show {text}, but {screen.frame(0).text()}"))
  }
}

fn start_game() -> exec.Child {
  program = settings.program("PROGRAM") else panic("PROGRAM isn't set")
  options = exec.Start {
    input: :terminal,
    output: :terminal,
    error: :terminal,
    rows: 24,
    columns: 80,
    settings: [exec.EnvVar { name: "HOME", value: "." }],
    input_permit: exec.any_input(),
  }

  :started(child) = exec.start(program, options) else panic("it didn't start")
  child
}

// Only the built program's runtime has advice of its own to give about a link.
fn play_on_link_to_nowhere() {
  _ = exec.output("ln -s drive/diary .getting-up-diary", timeout: 10s)
  child = start_game()
  terminal = Exec.stream(child, :input) else panic("it has no terminal")
  var screen = tui.Pane.new(80, 24, 0)
  wait_for(terminal, edit screen, "To begin")
  terminal.add("\r".bytes)
  wait_for(terminal, edit screen, "isn't being saved: no such file or folder.")
  terminal.add("q".bytes)
  while tasks.limit_waits(10s, () => terminal.next()) is some(output) { _ = screen.push(output) }
  parting = screen.frame(0).text().trim().lines().map(line => copy line)
  if parting.size != 2 or not parting[0].ends_with("wasn't saved: no such file or folder") {
    panic("it left with {parting}")
  }

  if not exec.wait_for_end(child) is :exited(0) { panic("it didn't end cleanly") }
  _ = exec.output("rm .getting-up-diary", timeout: 10s)
}

fn win_a_friday() {
  child = start_game()
  terminal = Exec.stream(child, :input) else panic("it has no terminal")
  var screen = tui.Pane.new(80, 24, 0)
  wait_for(terminal, edit screen, "Getting Up Machine")
  terminal.add("\ra10".bytes)
  wait_for(terminal, edit screen, "a Tipping Bed     ←0 7:02")
  terminal.add("ssss".bytes)
  wait_for(terminal, edit screen, "Friday, week")
  terminal.add("{"w".repeat(16)} \r".bytes)
  wait_for(terminal, edit screen, "It works!")
  terminal.add("\r".bytes)
  wait_for(terminal, edit screen, "Monday, week")
  terminal.add("q".bytes)
  wait_for(terminal, edit screen, "To deal this hand again, run with: --week ")

  // Read to the end, since it can't end while the terminal's buffer is full.
  while tasks.limit_waits(10s, () => terminal.next()) is not none {}
  if not exec.wait_for_end(child) is :exited(0) { panic("it didn't end cleanly") }
}

fn write_large_diary() {
  var kept = Diary.new()
  for week in 0..200 {
    for day in Day.all {
      deal = Deal.new(u32(week), day)
      kept.come_to(deal.date())
      kept.keep_machine(deal.date(), deal.solution)
      _ = kept.record_win(deal, deal.solution)
    }
  }

  var file = DiaryFile.open(".getting-up-diary")
  file.save(".getting-up-diary", kept)
}

fn play_on_large_diary() {
  began = Clock.monotonic()
  child = start_game()
  terminal = Exec.stream(child, :input) else panic("it has no terminal")
  var screen = tui.Pane.new(80, 24, 0)
  wait_for(terminal, edit screen, "To begin")
  opened = Clock.monotonic()
  if opened - began > 1s { panic("it took {opened - began} to open") }

  // Each of these 50 keys is a change to save.
  terminal.add("\r{"xu".repeat(25)}y".bytes)
  wait_for(terminal, edit screen, "15 of 15 stars")
  Console.print("opened in {opened - began}, and took {(Clock.monotonic() - opened) / 50} a key")

  terminal.add("ys".bytes)
  wait_for(terminal, edit screen, "Monday, week 200")
  terminal.add("b10{"xu".repeat(500)}".bytes)
  check_next_game_shows(["another running game has it"])
  _ = Exec.signal(child, :kill, false)
  _ = exec.wait_for_end(child)
  check_next_game_shows(["To begin", "Monday, week 200"])
}

// Starts another game, and presses Enter to get from each text to the next.
fn check_next_game_shows(texts: [Str]) {
  child = start_game()
  terminal = Exec.stream(child, :input) else panic("it has no terminal")
  var screen = tui.Pane.new(120, 24, 0)
  for at, text in texts {
    if at > 0 { terminal.add("\r".bytes) }
    wait_for(terminal, edit screen, text)
  }

  _ = take child
}

fn main() {
  play_on_link_to_nowhere()
  win_a_friday()
  write_large_diary()
  play_on_large_diary()
}
