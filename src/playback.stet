// The screen on which the player steps through the morning, and its keys.
import extra/term_ui as ui
import ./app { App, Outcome, Replay }
import ./diary { Verdict }
import ./house { Scene }
import ./morning { Job, Morning }
import ./panels
import ./report { Report }
import ./styles
import ./world { Condition, Fact, World }

// Causes that are deeper than this aren't indented any further, so there's room to read them.
const max_indent = 8

const dawn_report = Report {
  headline: "7:00 The inventor snores. The clock tugs its strings.",
  is_good: true,
}

pub fn show(edit state: App, replay: Replay) {
  proved require state.mode == :watching(replay)

  (morning, built, hand) = (replay.morning, state.built, state.deal.hand)
  match replay.page() {
    :dawn => show_step(edit state, replay, Scene {}, dawn_report)
    :step(step) => {
      told = report.of_step(morning, built, hand, step)
      show_step(edit state, replay, scene_after(morning, step), told)
    }
    :ending(outcome) => {
      told = report.of_ending(morning, built, hand, state.job)
      show_ending(edit state, replay, outcome, told)
    }
  }

  if ui.is_pressed(:char(' ')) or ui.is_pressed(:right) { state.turn_to(replay.page_number + 1) }
  if ui.is_pressed(:left) or ui.is_pressed(:backspace) { state.turn_to(replay.page_number - 1) }
  if ui.is_pressed(:escape) { state.back_to_building() }
}

fn show_step(edit state: App, replay: Replay, scene: Scene, told: Report) {
  panels.stage(state, scene)
  ui.row(height: :fill, () => {
    title = "Step {replay.page_number} of {replay.morning.fired_count()}"
    report_panel(replay, title, () => show_report(told))
    ui.column(width: :fixed(26), () => show_facts(scene.now))
  })

  panels.key_line(state, [
    ("Space", "step"),
    ("←", "back"),
    ("Enter", "to the end"),
    ("↑↓", "scroll"),
    ("Esc", "workshop"),
    ("q", "quit"),
  ])
  if ui.is_pressed(:enter) { state.turn_to(replay.last_page_number()) }
}

fn show_ending(edit state: App, replay: Replay, outcome: Outcome, told: Report) {
  panels.stage(state, last_scene(replay.morning, state.job))
  ui.row(height: :fill, () => report_panel(replay, "The end", () => {
    show_report(told)
    match outcome {
      :lost => {}
      :won(verdict) => show_verdict(verdict, state.deal.par())
      :won_by_lie_in => show_why_no_stars(state.deal.usual_job.last_minute)
    }
  }))

  if outcome is :lost { loss_keys(edit state) } else { win_keys(edit state) }
}

fn loss_keys(edit state: App) {
  panels.key_line(state, [("Enter", "workshop"), ("←", "back"), ("↑↓", "scroll"), ("q", "quit")])
  if ui.is_pressed(:enter) { state.back_to_building() }
}

fn win_keys(edit state: App) {
  panels.key_line(state, [("Enter", "next day"), ("←", "back"), ("Esc", "workshop"), ("q", "quit")])
  if ui.is_pressed(:enter) { state.next_day() }
}

fn scene_after(morning: Morning, step: Size) -> Scene {
  cue = morning.cues[step]
  Scene {
    now: morning.worlds[step + 1],
    minute: cue.minute,
    results: first_results(morning, step + 1),
    spotlight: cue.card,
  }
}

fn last_scene(morning: Morning, job: Job) -> Scene {
  var now = morning.last_world()
  if morning.ending(job) is :overslept { now.bring_about(:yes(:awake)) }
  results = first_results(morning, morning.fired_count())
  Scene { now, minute: morning.end_minute(job), results }
}

fn first_results(morning: Morning, count: Size) -> List<Bool> {
  List.filled_by(count, step => morning.worked(step))
}

fn report_panel(replay: Replay, title: Str, contents: fn()) {
  ui.column(width: :fill, () => {
    panels.heading(title)

    // Each page has a name of its own, so that it opens at the top.
    ui.scroll("page {replay.page_number}", contents)
  })
}

fn show_report(told: Report) {
  ui.column(padding: (1, 0), () => {
    ui.text(told.headline, style: if told.is_good { styles.good } else { styles.bad })
    for (depth, text) in told.causes {
      ui.row(() => {
        bullet = if depth == 0 { "• " } else { "└ " }
        ui.label(" ".repeat(2 * min(depth, max_indent)) + bullet, style: styles.warm, width: :fit)
        ui.text(text, width: :fill)
      })
    }
  })
}

fn show_verdict(verdict: Verdict, par: Int) {
  win = verdict.win
  stars = "{styles.star_row(win.stars)} {win.stars.with_noun("star", "stars")}"
  gap = (win.minute - par).abs().with_noun("minute", "minutes")
  pace = if win.minute == par {
    "at par"
  } else if win.minute < par {
    "{gap} under par"
  } else {
    "{gap} over par"
  }

  news = if verdict.is_new_best { "A new best!" } else { "Your best still stands." }
  ui.label(" {stars}, {pace}. {news}", style: styles.warm)
}

fn show_why_no_stars(usual_limit: Int) {
  time = styles.time_of_day(usual_limit)
  ui.label(
    " No stars, since he needed the lie-in. For stars, get him out by {time}.",
    style: styles.warm,
  )
}

fn show_facts(now: World) {
  panels.heading("Now")
  var facts = Fact.all.filter(fact => now.has(fact)).map(fact => Condition.yes(fact))
  if not now.has(:up) { facts.insert(0, :no(:up)) }
  ui.column(padding: (2, 0), () => ui.text(styles.labels(facts)))
}
