// The screen on which the machine is built, and its keys.
import extra/term_ui as ui
import extra/tui { Frame, Style }
import ./app { App }
import ./cards { Card, any_room }
import ./house { Scene }
import ./panels
import ./styles { letter_at, run, time_of_day }
import ./world { house_rooms }

// The hand is laid out in two columns.
const hand_rows = 8
const hand_column_width = 20

pub fn show(edit state: App) {
  card = state.card()
  is_tying = state.mode is :tying
  dimmed =
    state.deal.hand.filter(other => is_tying and other != card and not can_pull(state, other))
  panels.stage(state, Scene { spotlight: card, dimmed })

  ui.row(height: :fill, () => {
    ui.column(width: :fixed(2 * hand_column_width), () => {
      panels.heading("Cards ─ {par_and_best(state)}")
      ui.canvas((edit frame) => draw_hand(edit frame, state))
    })

    ui.column(width: :fill, () => card_face(card))
  })

  if is_tying { tying_keys(edit state) } else { building_keys(edit state) }
}

fn par_and_best(state: App) -> Text {
  best = if state.entry().best is some(win) { "best {styles.score(win)}" } else { "no best yet" }
  "Par {time_of_day(state.deal.par())}, {best}"
}

fn can_pull(state: App, puller: Card) -> Bool {
  state.built.tie_refusal(state.card(), :gadget(puller)) is none
}

fn draw_hand(edit frame: Frame, state: App) {
  for position, card in state.deal.hand {
    is_laid = state.built.shelf_of(card) is not none
    frame.put(
      position / hand_rows * hand_column_width,
      position % hand_rows,
      " {letter_at(position)} ",
      styles.key,
    )
    frame.append(card.title(), Style { reverse: position == state.selected, dim: is_laid })
    if is_laid { frame.append(" ⌂", styles.faint) }
  }
}

fn card_face(card: Card) {
  face = card.face()
  panels.heading(face.title)
  field("Delay", "{face.delay.with_noun("minute", "minutes")} after its trigger")
  field("Goes in", if face.rooms == any_room { "any room" } else { card.rooms_text() })
  field("Needs", card.needs_text())
  field("Changes", card.changes_text())
  if face.mishap is some(mishap) { field("Misfire", mishap.story, styles.bad) }
}

fn field(name: Str, value: Str, style: Style = styles.plain) {
  ui.row(() => {
    ui.label("  {name}", style: styles.faint, width: :fixed(10))
    ui.text(value, style: style, width: :fill)
  })
}

fn building_keys(edit state: App) {
  last = letter_at(state.deal.hand.size - 1)
  panels.key_line(state, [
    ("a-{last}", "pick"),
    ("1-4", "lay"),
    ("t", "tie"),
    ("x", "remove"),
    ("Tab", "cards"),
    ("Space", "run"),
    ("?", "more"),
    ("q", "quit"),
  ])

  if pressed_letter(state) is some(position) { state.select(position) }
  if ui.is_pressed(:up) { state.select(state.selected - 1) }
  if ui.is_pressed(:down) { state.select(state.selected + 1) }
  if ui.is_pressed(:left) { state.select(state.selected - hand_rows) }
  if ui.is_pressed(:right) {
    state.select(min(state.selected + hand_rows, state.deal.hand.size - 1))
  }

  for position, room in house_rooms {
    if ui.is_pressed(:char(Char(u8('1' + position)))) { state.lay(room) }
  }

  if ui.is_pressed(:char(' ')) { state.start_morning() }
  if ui.is_pressed(:char('t')) { state.start_tying() }
  if ui.is_pressed(:char('x')) { state.take_back() }
  if ui.is_pressed(:tab) { state.spread_cards() }
  if ui.is_pressed(:char('?')) { state.open_rules() }
  if ui.is_pressed(:char('u')) { state.undo() }
  if ui.is_pressed(:char('w')) { state.take_hint() }
  if ui.is_pressed(:char('v')) { state.bring_back_best() }
  if ui.is_pressed(:char('y')) { state.open_diary(state.deal.date) }
  if ui.is_pressed(:char('r')) { state.redeal() }
  if ui.is_pressed(:char('s')) { state.next_day() }
  if ui.is_pressed(:char('-')) { state.shift(:up) }
  if ui.is_pressed(:char('+')) or ui.is_pressed(:char('=')) { state.shift(:down) }
}

fn tying_keys(edit state: App) {
  var choices = ""
  if state.built.tie_refusal(state.card(), :clock) is none { choices.add("0 ") }
  for position, card in state.deal.hand {
    if can_pull(state, card) { choices.add("{letter_at(position)} ") }
  }

  question = if choices.is_empty() {
    "Nothing is in reach to set it off."
  } else {
    "What sets it off?"
  }

  if state.notice.is_empty() {
    ui.styled_text(
      [run(" {question} ", styles.chosen), run(" {choices} Esc", styles.key), run(" later")],
      wraps: false,
    )
  } else {
    ui.label(" {state.notice} Try another, or Esc.", style: styles.warm)
  }

  if ui.is_pressed(:char('0')) { state.tie(:clock) }
  if pressed_letter(state) is some(position) { state.tie(:gadget(state.deal.hand[position])) }
  if ui.is_pressed(:escape) or ui.is_pressed(:enter) { state.back_to_building() }
}

// The position in the hand of the card whose letter was pressed.
fn pressed_letter(state: App) -> Size? {
  for position in 0..state.deal.hand.size {
    if ui.is_pressed(:char(letter_at(position))) { return position }
  }

  none
}
