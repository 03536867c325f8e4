// Chooses what the screen shows.
import extra/term_ui as ui
import ./app { App }
import ./house
import ./pages
import ./playback
import ./workshop

const min_rows = 24

// This runs again after every key, so the state is changed only inside a handler.
pub fn show(edit state: App) {
  ui.intercept_keys(_ => {
    state.clear_notice()
    false
  })

  ui.with_size((columns, rows) => {
    if columns < house.columns or rows < min_rows {
      ui.text(
        "The house needs a terminal of {house.columns} by {min_rows}. Enlarge it, or press q to quit."
      )
    } else {
      ui.column(
        height: :fill,
        padding: ((columns - house.columns) / 2, 0),
        () => screen(edit state),
      )
    }
  })

  if ui.is_pressed(:char('q')) { ui.quit() }
}

fn screen(edit state: App) {
  match state.mode {
    :building | :tying => workshop.show(edit state)
    :watching(replay) => playback.show(edit state, replay)
    :reading_rules => pages.show_rules(edit state)
    :reading_cards => pages.show_spread(edit state)
    :reading_diary(page) => pages.show_diary(edit state, page)
  }
}
