import system { FsError }
import extra/term_ui as ui
import ./view

test "the workshop and a win's last page have room for any reason why the diary isn't being saved" {
  reasons = Unusable.all.map(problem => "{problem.reason}")
    + FsError.all.map(reason => short_reason(io.error("diary", reason)))
  (keys, beside) = each(("", "Par 7:08"), ("{"w".repeat(9)} \r", "★☆☆ 1 star, at par. A new best!"))
  for reason in reasons {
    var state = App.new(1, :monday), session = ui.Session.new((80, 24))
    state.set_why_unsaved(reason)
    session.send_keys(keys, uses_alt: false)
    frame =
      session.render((edit provider) => with ui.View = edit provider { view.show(edit state) })
    expect frame.text().contains("The diary isn't being saved: {reason}.")
    expect frame.text().contains(beside)
  }
}
