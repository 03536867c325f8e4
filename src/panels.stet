// The parts that several screens have in common.
import extra/term_ui as ui
import extra/tui { Run, Style }
import ./app { App, Mode }
import ./house { Scene }
import ./styles { letter_of, run, time_of_day }
import ./timetable { cues_of }

// The house, with any warning along the ground, and below it the day's goals and the order of
// firing.
pub fn stage(state: App, scene: Scene) {
  deal = state.deal
  var title = "The Getting Up Machine - {deal.date.day.title}, week {deal.date.week}"
  if state.is_lie_in { title.add(" (lie-in)") }
  ui.canvas(height: :fixed(house.rows), (edit frame) => {
    house.draw(edit frame, title, deal.hand, state.built, scene)
    if state.why_unsaved is some(reason) and warns_if_unsaved(state.mode) {
      frame.put(1, house.rows - 1, " The diary isn't being saved: {reason}. ", styles.bad)
    }
  })

  goal_line(state)
  order_line(state, scene)
}

// The workshop warns, and so does a win's last page.
fn warns_if_unsaved(mode: Mode) -> Bool {
  match mode {
    :building | :tying => true
    :watching(replay) => replay.page() is :ending(:won(_) | :won_by_lie_in)
    :reading_rules | :reading_cards | :reading_diary(_) => false
  }
}

pub fn goal_line(state: App) {
  job = state.job
  ui.styled_text(
    [
      run(" Out by {time_of_day(job.last_minute)}", styles.strong),
      run("  {styles.labels(job.looks())}"),
    ],
    wraps: false,
  )
}

// Such as "a › c,d › b", where c and d fire in the same minute.
fn order_line(state: App, scene: Scene) {
  var runs: List<Run> = [run(" Order        ", styles.strong)]
  cues = cues_of(state.built)
  if cues.is_empty() {
    runs.push(run("nothing is tied to the clock yet", styles.faint))
  }

  for step, cue in cues {
    if step > 0 {
      runs.push(run(if cues[step - 1].minute == cue.minute { "," } else { " › " }, styles.faint))
    }

    style: Style = if scene.spotlight == cue.card { styles.chosen } else { styles.key }
    runs.push(run("{letter_of(state.deal.hand, cue.card)}", style))
  }

  ui.styled_text(runs, wraps: false)
}

// A rule across the width that it's given, with a title in it.
pub fn heading(title: Str) {
  ui.canvas(height: :fixed(1), (edit frame) => {
    frame.put(0, 0, "─".repeat(frame.columns), styles.faint)
    frame.put(1, 0, " {title} ", styles.strong)
  })
}

// The bottom line: a notice if there is one, and otherwise what each key does.
pub fn key_line(state: App, keys: [(Str, Str)]) {
  if not state.notice.is_empty() { return ui.label(" {state.notice}", style: styles.warm) }
  runs = keys.flat_map(((key, use)) => [run(" {key}", styles.key), run(" {use} ")])
  ui.styled_text(runs, wraps: false)
}
