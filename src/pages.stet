// Three pages to read: the rules, the whole hand spread out, and a week of the diary.
import extra/term_ui as ui
import ./app { App, DiaryPage }
import ./cards { Card }
import ./diary { Entry, max_stars }
import ./panels
import ./styles { letter_at, time_of_day }

const rules = [
  "The inventor means to get from his bed to the street without waking. Lay gadgets in his four rooms, and tie each to the clock or to another gadget. A string goes through one wall or floor, so the Kitchen is too far from the Bedroom.",
  "A gadget fires once, some minutes after its trigger. It works only if its needs are met at that moment. Otherwise it misfires, which may go badly if he's in the room. Either way, it sets off whatever is tied to it. Gadgets that fire in the same minute go by room number, and then from the top shelf down. One trigger can set off several, and he won't sleep for ever.",
]

const star_rules = "A win earns three stars at par, the dealer's time, or sooner, and two if later. Take one hint, and that hand's wins earn one star ever after."

const lie_in_star_rules = "A win earns three stars at par, the dealer's time, or sooner, and two within the usual time limit. Take one hint, and that hand's wins earn one star ever after. Either way, a win that needs the lie-in earns no stars."

const keys: [(Str, Str, Str, Str)] = [
  ("letters, arrows", "pick a card", "Space", "run the morning"),
  ("1 2 3 4", "lay it in a room", "Tab", "see all your cards"),
  ("t, then a letter", "tie it (0 is the clock)", "w", "hear him whisper a hint"),
  ("- +", "move it up or down", "r  s", "redeal, or skip a day"),
  ("x", "take it back", "u  q", "undo, or quit"),
  ("v", "bring back your best", "y", "open the diary"),
]

pub fn show_rules(edit state: App) {
  panels.heading("The Getting Up Machine")
  ui.column(height: :fill, gap: 1, padding: (2, 0), () => {
    for paragraph in rules { ui.text(paragraph) }
    ui.text(if state.is_lie_in { lie_in_star_rules } else { star_rules })

    // The page is full, so a lie-in's extra line takes the place of this gap.
    ui.column(gap: if state.is_lie_in { 0 } else { 1 }, () => {
      ui.column(() => {
        for (key, use, other_key, other_use) in keys {
          ui.row(() => {
            ui.label(key, style: styles.key, width: :fixed(18))
            ui.label(use, width: :fixed(26))
            ui.label(other_key, style: styles.key, width: :fixed(7))
            ui.label(other_use)
          })
        }
      })

      ui.text(
        "To begin, try Enter, a, 1, 0. That ties card a to the clock, in the Bedroom.",
        style: styles.good,
      )
    })
  })

  panels.key_line(state, [("Enter", "play"), ("q", "quit")])
  if is_dismissed() or ui.is_pressed(:char('?')) { state.back_to_building() }
}

pub fn show_spread(edit state: App) {
  panels.heading("Your cards")
  panels.goal_line(state)
  ui.label("   Gadget       Delay Rooms Needs                     Changes", style: styles.faint)
  ui.intercept_keys(event => {
    if event is not :key(:tab, _) { return false }
    state.back_to_building()
    true
  })

  ui.scroll("spread", () => {
    for position, card in state.deal.hand { spread_row(position, card) }
  })

  panels.key_line(state, [("Tab", "workshop"), ("↑↓", "scroll"), ("q", "quit")])
  if is_dismissed() { state.back_to_building() }
}

fn spread_row(position: Size, card: Card) {
  face = card.face()
  rooms = face.rooms.map(room => "{Int(room) + 1}").join("")
  ui.row(gap: 1, () => {
    ui.label(" {letter_at(position)}", style: styles.key, width: :fixed(2))
    ui.label(face.title, style: styles.strong, width: :fixed(16))
    ui.label("{face.delay}", style: styles.warm, width: :fixed(1))
    ui.label(rooms, width: :fixed(5))
    ui.text(card.needs_text(), width: :fixed(25))
    ui.text(card.changes_text(), style: styles.good, width: :fill)
  })
}

pub fn show_diary(edit state: App, page: DiaryPage) {
  panels.heading("Your diary, week {page.picked.week}")
  ui.column(height: :fill, gap: 1, padding: (2, 1), () => {
    ui.label(diary_row("  Day", "Par", "Hints", "Best"), style: styles.faint)
    var total = 0
    for deal in page.deals {
      entry = state.diary.entry(deal)
      if entry.best is some(win) { total += win.stars }
      is_picked = deal.date == page.picked
      day = "{if is_picked { "›" } else { " " }} {deal.date.day.title}"
      hints = entry.hints.with_noun("hint", "hints")
      row = diary_row(day, time_of_day(deal.par()), hints, progress(entry))
      ui.label(row, style: if is_picked { styles.chosen } else { styles.plain })
    }

    ui.label("  {total} of {max_stars * page.deals.size} stars", style: styles.strong)
  })

  panels.key_line(state, [
    ("↑↓", "day"),
    ("←→", "week"),
    ("Enter", "play"),
    ("Esc", "workshop"),
    ("q", "quit"),
  ])
  if ui.is_pressed(:up) { state.pick_day(Int(page.picked.day) - 1) }
  if ui.is_pressed(:down) { state.pick_day(Int(page.picked.day) + 1) }
  if ui.is_pressed(:left) { state.open_diary(page.picked.week_earlier()) }
  if ui.is_pressed(:right) { state.open_diary(page.picked.week_later()) }
  if ui.is_pressed(:enter) { state.play(page.picked) }
  if ui.is_pressed(:escape) or ui.is_pressed(:char('y')) { state.back_to_building() }
}

fn diary_row(day: Str, par: Str, hints: Str, best: Str) -> Text {
  "{day.pad_end(15)}{par.pad_end(8)}{hints.pad_end(13)} {best}"
}

fn progress(entry: Entry) -> Text {
  if entry.best is some(win) { return styles.score(win) }
  if entry.built.shelves.any(slot => slot is not none) { "begun" } else { "not begun" }
}

fn is_dismissed() -> Bool {
  ui.is_pressed(:enter) or ui.is_pressed(:escape) or ui.is_pressed(:char(' '))
}
