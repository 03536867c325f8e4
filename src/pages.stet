// Two pages to read: the rules, and the whole hand spread out.
import extra/term_ui as ui
import ./app { App }
import ./cards { Card }
import ./panels
import ./styles { letter_at }

const rules = [
  "The inventor means to get from his bed to the street without waking. Lay gadgets in his four rooms, and tie each to the clock or to another gadget. A string goes through one wall or floor, so the Kitchen is too far from the Bedroom.",
  "A gadget fires once, some minutes after its trigger. It works only if its needs are met at that moment. Otherwise it misfires, which may go badly if he's in the room. Either way, it sets off whatever is tied to it.",
  "Gadgets that fire in the same minute go by room number, and then from the top shelf down. One trigger can set off several, and he won't sleep for ever.",
]

const keys: [(Str, Str, Str, Str)] = [
  ("letters, arrows", "pick a card", "Space", "run the morning"),
  ("1 2 3 4", "lay it in a room", "Tab", "see all your cards"),
  ("t, then a letter", "tie it (0 is the clock)", "w", "hear him whisper a hint"),
  ("- +", "move it up or down", "r  s", "redeal, or skip a day"),
  ("x", "take it back", "u  q", "undo, or quit"),
]

pub fn show_rules(edit state: App) {
  panels.heading("The Getting Up Machine")
  ui.column(height: :fill, gap: 1, padding: (2, 1), () => {
    for paragraph in rules { ui.text(paragraph) }
    ui.column(() => {
      for (key, use, other_key, other_use) in keys {
        ui.row(() => {
          ui.label(key, style: styles.key, width: :fixed(18))
          ui.label(use, width: :fixed(26))
          ui.label(other_key, style: styles.key, width: :fixed(7))
          ui.label(other_use)
        })
      }
    })

    ui.text(
      "To begin, try Enter, a, 1, 0. That ties card a to the clock, in the Bedroom.",
      style: styles.good,
    )
  })

  panels.key_line(state, [("Enter", "play"), ("q", "quit")])
  if is_dismissed() or ui.is_pressed(:char('?')) { state.back_to_building() }
}

pub fn show_spread(edit state: App) {
  panels.heading("Your cards")
  panels.goal_line(state)
  ui.label("   Gadget       Delay Rooms Needs                     Changes", style: styles.faint)
  ui.intercept_keys(event => {
    if event is not :key(:tab, _) { return false }
    state.back_to_building()
    true
  })

  ui.scroll("spread", () => {
    for position, card in state.deal.hand { spread_row(position, card) }
  })

  panels.key_line(state, [("Tab", "workshop"), ("↑↓", "scroll"), ("q", "quit")])
  if is_dismissed() { state.back_to_building() }
}

fn spread_row(position: Size, card: Card) {
  face = card.face()
  rooms = face.rooms.map(room => "{Int(room) + 1}").join("")
  ui.row(gap: 1, () => {
    ui.label(" {letter_at(position)}", style: styles.key, width: :fixed(2))
    ui.label(face.title, style: styles.strong, width: :fixed(16))
    ui.label("{face.delay}", style: styles.warm, width: :fixed(1))
    ui.label(rooms, width: :fixed(5))
    ui.text(card.needs_text(), width: :fixed(25))
    ui.text(card.changes_text(), style: styles.good, width: :fill)
  })
}

fn is_dismissed() -> Bool {
  ui.is_pressed(:enter) or ui.is_pressed(:escape) or ui.is_pressed(:char(' '))
}
