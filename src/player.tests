// Types keys into a game and reads its screen, with no terminal and no diary's file.
import extra/term_ui as ui
import extra/tui
import ./app { App }
import ./dealer { Date }
import ./keys { down, escape, first_monday }
import ./view

pub const goal_row = 12
pub const order_row = 13
pub const key_row = 23
const report_rows = 8

pub const smile = "He smiles in his sleep. Press Space to run it."

pub data Player { game: App, session: ui.Session }

pub fn Player.new(take game: App, size: (Int, Int) = (80, 24)) -> Player {
  Player { game, session: ui.Session.new(size) }
}

pub fn Player.on(date: Date, is_lie_in: Bool = false) -> Player {
  Player(App.new(date, is_lie_in: is_lie_in))
}

// Returns the screen after these keys are typed.
pub fn Player.press(edit self, keys: Str) -> Screen {
  @session.send_keys(keys, uses_alt: false)
  Screen(@session.render((edit provider) => with ui.View = edit provider { view.show(edit @game) }))
}

pub fn Player.screen(edit self) -> Screen { @press("") }

// Types the keys, runs the morning and returns to the workshop. Returns the line below the last
// page's headline.
pub fn Player.verdict_after(edit self, keys: Str) -> Text {
  ending = @press("{keys} \r")
  _ = @press(escape)
  ending.rows[16].trim()
}

// Scrolls down the report that's on the screen, and returns all of its words.
pub fn Player.read_report(edit self, width: Int) -> Text {
  var screen = @screen()
  var words = screen.words(0, width)
  loop {
    scrolled = @press(down)
    if scrolled == screen { return words }
    words.add(" {scrolled.at(0, key_row - 1, width)}")
    screen = scrolled
  }
}

// The screen after these keys are typed in a new game, on Monday of week 1.
pub fn screen_after(keys: Str) -> Screen {
  var player = Player.on(first_monday)
  player.press(keys)
}

pub data Screen { rows: List<Text> }

pub fn Screen.new(frame: tui.Frame) -> Screen {
  Screen { rows: frame.text().lines().map(line => copy line) }
}

pub fn Screen.contains(self, text: Str) -> Bool { @rows.any(row => row.contains(text)) }

pub fn Screen.count(self, text: Str) -> Int { @rows.sum(row => row.count(text)) }

// All of its words, however they were wrapped.
pub fn Screen.prose(self) -> Text { squeezed(@rows.join(" ")) }

pub fn Screen.at(self, column: Int, row: Int, width: Int) -> Text {
  var text = ""
  for position, char in @rows[row].char_list() {
    if column <= position < column + width { text.push_char(char) }
  }

  text.trim()
}

// The words in the panel below the heading, however they were wrapped.
pub fn Screen.words(self, column: Int, width: Int) -> Text {
  squeezed(
    List.filled_by(report_rows, row => @at(column, key_row - report_rows + row, width)).join(" ")
  )
}

pub fn squeezed(text: Str) -> Text { text.words().list().join(" ") }
