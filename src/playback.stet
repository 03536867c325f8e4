// The screen on which the player steps through the morning, and its keys.
import extra/term_ui as ui
import ./app { App, Replay }
import ./diary { Verdict }
import ./house { Scene }
import ./panels
import ./report { Report }
import ./styles
import ./world { Condition, Fact, World }

// Causes that are deeper than this aren't indented any further, so there's room to read them.
const max_indent = 8

pub fn show(edit state: App, replay: Replay) {
  proved require state.mode == :watching(replay)

  scene = scene_of(state, replay)
  panels.stage(state, scene)

  is_over = replay.page == replay.last_page()
  ui.row(height: :fill, () => {
    ui.column(width: :fill, () => {
      panels.heading(
        if is_over { "The end" } else { "Step {replay.page} of {replay.morning.fired_count()}" }
      )

      // Each page has a name of its own, so that it opens at the top.
      ui.scroll("page {replay.page}", () => {
        show_report(report_of(state, replay))
        if is_over and replay.morning.ending(state.job) is :success {
          match replay.verdict {
            some(verdict) => show_verdict(verdict, state.deal.par())
            none => show_why_no_stars(state.deal.usual_job.last_minute)
          }
        }
      })
    })

    if not is_over { ui.column(width: :fixed(26), () => show_facts(scene.now)) }
  })

  keys(edit state, replay)
}

fn scene_of(state: App, replay: Replay) -> Scene {
  morning = replay.morning
  if replay.page == 0 { return Scene {} }

  fired = min(replay.page, morning.fired_count())
  results = List.filled_by(fired, step => morning.worked(step))
  var now = morning.worlds[fired]
  if replay.page < replay.last_page() {
    cue = morning.cues[fired - 1]
    return Scene { now, minute: cue.minute, results, spotlight: cue.card }
  }

  ending = morning.ending(state.job)
  if ending is :overslept { now.bring_about(:yes(:awake)) }
  warning = if ending is :success { panels.diary_warning(state) } else { none }
  Scene { now, minute: morning.end_minute(state.job), results, warning }
}

fn report_of(state: App, replay: Replay) -> Report {
  proved require state.mode == :watching(replay)

  if replay.page == 0 {
    Report { headline: "7:00 The inventor snores. The clock tugs its strings.", is_good: true }
  } else if replay.page < replay.last_page() {
    report.of_step(replay.morning, state.built, state.deal.hand, replay.page - 1)
  } else {
    report.of_ending(replay.morning, state.built, state.deal.hand, state.job)
  }
}

fn show_report(told: Report) {
  ui.column(padding: (1, 0), () => {
    ui.text(told.headline, style: if told.is_good { styles.good } else { styles.bad })
    for (depth, text) in told.causes {
      ui.row(() => {
        bullet = if depth == 0 { "• " } else { "└ " }
        ui.label(" ".repeat(2 * min(depth, max_indent)) + bullet, style: styles.warm, width: :fit)
        ui.text(text, width: :fill)
      })
    }
  })
}

fn show_verdict(verdict: Verdict, par: Int) {
  win = verdict.win
  stars = "{styles.star_row(win.stars)} {win.stars.with_noun("star", "stars")}"
  gap = (win.minute - par).abs().with_noun("minute", "minutes")
  pace = if win.minute == par {
    "at par"
  } else if win.minute < par {
    "{gap} under par"
  } else {
    "{gap} over par"
  }

  news = if verdict.is_new_best { "A new best!" } else { "Your best still stands." }
  ui.label(" {stars}, {pace}. {news}", style: styles.warm)
}

fn show_why_no_stars(usual_limit: Int) {
  time = styles.time_of_day(usual_limit)
  ui.label(
    " No stars, since he needed the lie-in. For stars, get him out by {time}.",
    style: styles.warm,
  )
}

fn show_facts(now: World) {
  panels.heading("Now")
  var facts = Fact.all.filter(fact => now.has(fact)).map(fact => Condition.yes(fact))
  if not now.has(:up) { facts.insert(0, :no(:up)) }
  ui.column(padding: (2, 0), () => ui.text(styles.labels(facts)))
}

fn keys(edit state: App, replay: Replay) {
  is_over = replay.page == replay.last_page()
  if is_over and replay.morning.ending(state.job) is :success {
    panels.key_line(state, [
      ("Enter", "next day"),
      ("←", "back"),
      ("Esc", "workshop"),
      ("q", "quit"),
    ])
    if ui.is_pressed(:enter) { state.next_day() }
  } else if is_over {
    panels.key_line(state, [("Enter", "workshop"), ("←", "back"), ("↑↓", "scroll"), ("q", "quit")])
    if ui.is_pressed(:enter) { state.back_to_building() }
  } else {
    panels.key_line(state, [
      ("Space", "step"),
      ("←", "back"),
      ("Enter", "to the end"),
      ("↑↓", "scroll"),
      ("Esc", "workshop"),
      ("q", "quit"),
    ])
    if ui.is_pressed(:enter) { state.turn_to(replay.last_page()) }
  }

  if ui.is_pressed(:char(' ')) or ui.is_pressed(:right) { state.turn_to(replay.page + 1) }
  if ui.is_pressed(:left) or ui.is_pressed(:backspace) { state.turn_to(replay.page - 1) }
  if ui.is_pressed(:escape) { state.back_to_building() }
}
