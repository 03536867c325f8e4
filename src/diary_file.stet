// Keeps the diary in a file, which one game at a time may have.
//
// The lock is on the file itself, so it holds under any name for the file, and the game needs no
// access to the folder. But io.save would put a new, unlocked file in its place. So a save writes
// in place, in an order that always leaves a whole copy of the diary: see `overwrite`.
import bytes
import codec
import crc
import io
import ./diary { Diary }

const mark = "getting-up-diary "

pub table Unusable | reason: LogLine {
  not_a_diary      | "it isn't a diary"
  damaged          | "it's damaged"
  in_use           | "another running game has it"
  replaced         | "another diary has taken its place"
}

pub type DiaryFile {
  // The diary that it opened with, or last saved.
  pub readonly saved: Diary = Diary.new(),
  // If a save has failed since, the diaries that it may have left in the file.
  left_behind: List<Diary> = [],
  // None unless the file can be written, and was last seen to be this game's.
  lock: io.File? = none,
}

pub fn DiaryFile.unopened() -> DiaryFile { DiaryFile {} }

// Reads the diary, and keeps other games out until the result is dropped.
pub fn DiaryFile.open(path: Path) -> DiaryFile {
  // If it can't be made or written, the first save will say why.
  open_locked(path) catch io.Error(_) { DiaryFile { saved: read_only(path) } }
}

pub fn DiaryFile.save(edit self, path: Path, kept: Diary) {
  @left_behind = [@take_over(path), kept]
  overwrite(path, encode(kept))
  @saved = kept
  @left_behind.clear()
}

// Locks the file and returns its diary, or fails if a save would erase what something else put
// there. The lock keeps out only other games, so the file is read every time.
fn DiaryFile.take_over(edit self, path: Path) -> Diary {
  if not @has_lock_on(path) {
    opened = open_locked(path)
    @refuse_if_foreign(opened.saved)
    DiaryFile { saved, lock, .. } = take opened
    @lock = lock
    return saved
  }

  {
    found = decode(io.read(path))
    @refuse_if_foreign(found)
    found
  } catch Unusable(problem) {
    // Another game may open it, as it could a file that had been moved here.
    @lock = none
    fail problem
  }
}

fn DiaryFile.refuse_if_foreign(self, found: Diary) {
  if not (found.is_blank() or found == @saved or @left_behind.has(found)) { fail Unusable.replaced }
}

fn DiaryFile.has_lock_on(self, path: Path) -> Bool {
  @lock is some(held) and io.stat(path) is some(named) and named.is_same_file(held.stat())
}

fn open_locked(path: Path) -> DiaryFile {
  match io.stat(path) {
    // Another game may be making it too.
    none => io.update(path, had => if had is some(made) { copy made } else { encode(Diary.new()) })
    some(found) => if found.kind is not :file { fail Unusable.not_a_diary }
  }

  file = io.open_to_write(path, create: false)
  DiaryFile { saved: lock_and_read(file, is_shared: false), lock: file }
}

fn read_only(path: Path) -> Diary {
  file = io.open(path) catch io.Error { reason: :missing | :not_folder, .. } { return Diary.new() }
  lock_and_read(file, is_shared: true)
}

fn lock_and_read(file: io.File, is_shared: Bool) -> Diary {
  file.lock(wait: 0s, shared: is_shared) catch io.Error { reason: :busy, .. } {
    fail Unusable.in_use
  }

  decode(file.read_all())
}

// Adds a spare copy of the line at the end of the file, out of the way of the one that's then
// written at the start. Between saves, the file is just that one line.
fn overwrite(path: Path, line: [u8]) {
  file = io.open_to_write(path, create: false)
  size = file.size()
  gap = "\n".repeat(max(line.size - size, 0) + 1)
  spare = concat([gap, line])
  {
    file.write_at(size, spare)
    file.sync()
  } catch e {
    // A handle whose sync has failed can't resize its file.
    reopened = io.open_to_write(path, create: false)
    reopened.resize(size)
    reopened.sync()
    fail e
  }

  fail_unless_sized(file, size + spare.size)

  // The blank line sets it apart from the rest, in case a power cut undoes the resize.
  file.write_at(0, concat([line, "\n"]))
  file.sync()
  fail_unless_sized(file, size + spare.size)
  file.resize(line.size)
}

// A sync can take long enough for something else to write the file meanwhile.
fn fail_unless_sized(file: io.File, size: Int) {
  if file.size() != size { fail file.error(:changed) }
}

fn encode(kept: Diary) -> List<u8> {
  body = codec.base64(bytes.encode(kept))
  concat([mark, checksum(body), " ", body, "\n"])
}

// Reads the last whole copy. All that may follow it is what an unfinished save left, which begins
// with a blank line, or after a power cut with zeros.
fn decode(contents: [u8]) -> Diary {
  lines = contents.split('\n').list()
  for at in reverse 1..lines.size {
    if lines[at].first() is none | some(0) and decode_line(lines[at - 1]) is some(kept) {
      return kept
    }
  }

  fail if contents.starts_with(mark) { Unusable.damaged } else { Unusable.not_a_diary }
}

fn decode_line(line: [u8]) -> Diary? {
  (sum, some(body)) = (try line.strip_prefix(mark)).cut(' ') else return none
  if sum != checksum(body).bytes { return none }
  bytes.try_decode<Diary>(try codec.from_base64(body))
}

fn checksum(body: [u8]) -> Text { crc.crc32(0, body).hex(8) }
