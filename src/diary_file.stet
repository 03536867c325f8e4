// Settles who has the diary's file. One game at a time may, and it never saves over what something
// else has put there.
//
// The lock is on the file itself, so it holds under any name for the file, and the game needs no
// access to the folder.
part overwrite

import io
import ./diary { Diary }
import ./diary_format { begins_as_diary, decode, encode, first_copy, spare_copy }

pub table Unusable | reason: LogLine {
  not_a_diary      | "it isn't a diary"
  damaged          | "it's damaged"
  in_use           | "another running game has it"
  replaced         | "another diary has taken its place"
}

pub type DiaryFile {
  pub readonly path: Path,
  // The diary that it opened with, or last saved.
  pub readonly saved: Diary,
  // If a save has failed since, the diaries that it may have left in the file.
  left_behind: List<Diary> = [],
  // None unless a file could be written, and was last seen to be this game's. It may have moved.
  lock: io.File? = none,
}

// Reads the diary, and keeps other games out until the result is dropped.
pub fn DiaryFile.open(path: Path) -> DiaryFile {
  {
    file = open_locked(path)
    DiaryFile { path, saved: diary_from(file.read_all()), lock: file }
  } catch io.Error(_) {
    // If it can't be made or written, the first save will say why.
    DiaryFile { path, saved: read_only(path) }
  }
}

pub fn DiaryFile.save(edit self, kept: Diary) {
  @left_behind = [@take_over(), kept]
  overwrite(@path, encode(kept))
  @saved = kept
  @left_behind.clear()
}

// Locks the file and returns its diary, or fails if a save would erase what something else put
// there.
fn DiaryFile.take_over(edit self) -> Diary {
  new_lock: io.File? = if @has_lock() { none } else { open_locked(@path) }
  found = @read_own_diary() catch Unusable(problem) {
    // Give up whichever lock is on this file, so that another game may open it.
    if new_lock is none { @lock = none }
    fail problem
  }

  if new_lock is not none { @lock = new_lock }
  found
}

// The lock keeps out only other games, so the file is read before every save.
fn DiaryFile.read_own_diary(self) -> Diary {
  found = diary_from(io.read(@path))
  if not (found.is_blank() or found == @saved or @left_behind.has(found)) { fail Unusable.replaced }
  found
}

fn DiaryFile.has_lock(self) -> Bool {
  @lock is some(held) and io.stat(@path) is some(named) and named.is_same_file(held.stat())
}

// Opens the file to write, and makes it first if it's missing.
fn open_locked(path: Path) -> io.File {
  match io.stat(path) {
    none => create(path)
    some(found) => if found.kind is not :file { fail Unusable.not_a_diary }
  }

  file = io.open_to_write(path, create: false)
  lock_at_once(file, is_shared: false)
  file
}

fn create(path: Path) {
  // A save can't follow a link into a missing folder. io.update would call that denied, and tell
  // the player to remove the link.
  if io.stat_no_follow(path)?.kind == :link and Disk.save_target(path) is :same {
    fail io.error(path, :missing)
  }

  // Another game may be making it too.
  io.update(path, had => if had is some(made) { copy made } else { encode(Diary.new()) })
}

fn read_only(path: Path) -> Diary {
  file = io.open(path) catch io.Error { reason: :missing | :not_folder, .. } { return Diary.new() }
  lock_at_once(file, is_shared: true)
  diary_from(file.read_all())
}

fn lock_at_once(file: io.File, is_shared: Bool) {
  file.lock(wait: 0s, shared: is_shared) catch io.Error { reason: :busy, .. } {
    fail Unusable.in_use
  }
}

fn diary_from(contents: [u8]) -> Diary {
  if decode(contents) is some(kept) { return kept }
  fail if begins_as_diary(contents) { Unusable.damaged } else { Unusable.not_a_diary }
}
