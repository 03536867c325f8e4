import system { FsError }
import extra/term_ui as ui
import ./view

test "the workshop has room for any reason why the diary isn't being saved" {
  reasons = Unusable.all.map(problem => "{problem.reason}")
    + FsError.all.map(reason => short_reason(io.error("diary", reason)))
  for reason in reasons {
    var state = App.new(1, :monday), session = ui.Session.new((80, 24))
    state.set_why_unsaved(reason)
    frame =
      session.render((edit provider) => with ui.View = edit provider { view.show(edit state) })
    expect frame.text().contains("The diary isn't being saved: {reason}.")
  }
}
