// Saves the diary whenever it has changed.
import ./app { App }
import ./diary { Diary }
import ./storage { Storage }

// The view runs in a task of its own, on copies of the game's state. An open file can't be copied,
// so the storage stays here and is lent out for each save.
pub shared port Saving = Desk { needs_saving, lend, put_back, parting_warning }

pub type Desk { storage: Storage?, tried: Diary }

pub fn Desk.new(take storage: Storage) -> Desk { Desk { tried: storage.saved(), storage } }

// This runs for every frame, so with --no-diary it doesn't even compare the diaries.
fn Desk.needs_saving(self, kept: Diary) -> Bool {
  @storage is not some(:not_wanted) and kept != @tried
}

fn Desk.lend(edit self) -> Storage? { @storage.take() }

fn Desk.put_back(edit self, take storage: Storage, take tried: Diary) {
  self = Desk { storage, tried }
}

fn Desk.parting_warning(self, reason: Str) -> LogLine {
  storage = @storage else panic("the last save is over")
  storage.parting_warning(reason)
}

// After a save has failed, the next change brings the next try.
pub fn save_if_changed(edit state: App) {
  if Saving.needs_saving(state.diary) { save(edit state) }
}

// Tries once more, even if nothing has changed since a save failed. Returns a warning if the diary
// is still unsaved.
pub fn save_before_leaving(edit state: App) -> LogLine? {
  if state.why_unsaved is none { save_if_changed(edit state) } else { save(edit state) }
  Saving.parting_warning(try state.why_unsaved)
}

fn save(edit state: App) {
  var storage = Saving.lend() else panic("one save runs at a time")
  state.set_why_unsaved(storage.try_to_save(state.diary))
  Saving.put_back(storage, state.diary)
}
