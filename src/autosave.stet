// Saves the diary whenever it has changed.
import io
import ./app { App }
import ./diary { Diary }
import ./diary_file { DiaryFile, Unusable }

// The view runs in a task of its own, on copies of the game's state. An open file can't be copied,
// so it stays here and is lent out for each save.
pub shared port Saving = Desk { has_tried, lend, put_back }

pub type Desk { file: DiaryFile?, tried: Diary }

pub fn Desk.new(take file: DiaryFile) -> Desk { Desk { tried: file.saved, file } }

fn Desk.has_tried(self, kept: Diary) -> Bool { @tried == kept }

fn Desk.lend(edit self) -> DiaryFile? { @file.take() }

fn Desk.put_back(edit self, take file: DiaryFile, take tried: Diary) { self = Desk { file, tried } }

// After a save has failed, the next change brings the next try.
pub fn save_if_changed(edit state: App, path: Path) {
  if not Saving.has_tried(state.diary) { save(edit state, path) }
}

pub fn save_before_leaving(edit state: App, path: Path) {
  if state.why_unsaved is none { save_if_changed(edit state, path) } else { save(edit state, path) }
}

fn save(edit state: App, path: Path) {
  var file = Saving.lend() else panic("one save runs at a time")
  state.set_why_unsaved(none)
  file.save(path, state.diary) catch e {
    state.set_why_unsaved(match e {
      Unusable(problem) => "{problem.reason}"
      io.Error(failure) => short_reason(failure)
    })
  }

  Saving.put_back(file, state.diary)
}

// The screen has half a line for this, which leaves no room for the path.
fn short_reason(failure: io.Error) -> Text {
  if failure.reason is :not_file { return "it isn't a plain file" }
  io.Error { ..failure, path: "" }.unquoted().trim_prefix(": ")
}
