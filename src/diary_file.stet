// Keeps the diary in a file, which one game at a time may have.
//
// The lock is on the file itself, so it holds under any name for the file, and the game needs no
// access to the folder. But io.save would put a new, unlocked file in its place. So a save writes
// in place, in an order that always leaves a whole copy of the diary: see `overwrite`.
import bytes
import codec
import crc
import io
import ./diary { Diary }

const mark = "getting-up-diary "

// A line is the mark, a checksum and a body in base64.
const header_shape = "{mark}######## "
const base64_digits = ascii_set_where(c => c is 'A'..='Z' | 'a'..='z' | '0'..='9' | '+' | '/' | '=')

const sector_size = 512

pub table Unusable | reason: LogLine {
  not_a_diary      | "it isn't a diary"
  damaged          | "it's damaged"
  in_use           | "another running game has it"
  replaced         | "another diary has taken its place"
}

pub type DiaryFile {
  // The diary that it opened with, or last saved.
  pub readonly saved: Diary = Diary.new(),
  // If a save has failed since, the diaries that it may have left in the file.
  left_behind: List<Diary> = [],
  // None unless the file can be written, and was last seen to be this game's.
  lock: io.File? = none,
}

pub fn DiaryFile.unopened() -> DiaryFile { DiaryFile {} }

// Reads the diary, and keeps other games out until the result is dropped.
pub fn DiaryFile.open(path: Path) -> DiaryFile {
  // If it can't be made or written, the first save will say why.
  open_locked(path) catch io.Error(_) { DiaryFile { saved: read_only(path) } }
}

pub fn DiaryFile.save(edit self, path: Path, kept: Diary) {
  @left_behind = [@take_over(path), kept]
  overwrite(path, encode(kept))
  @saved = kept
  @left_behind.clear()
}

// Locks the file and returns its diary, or fails if a save would erase what something else put
// there. The lock keeps out only other games, so the file is read every time.
fn DiaryFile.take_over(edit self, path: Path) -> Diary {
  if not @has_lock_on(path) {
    opened = open_locked(path)
    @refuse_if_foreign(opened.saved)
    DiaryFile { saved, lock, .. } = take opened
    @lock = lock
    return saved
  }

  {
    found = decode(io.read(path))
    @refuse_if_foreign(found)
    found
  } catch Unusable(problem) {
    // Another game may open it, as it could a file that had been moved here.
    @lock = none
    fail problem
  }
}

fn DiaryFile.refuse_if_foreign(self, found: Diary) {
  if not (found.is_blank() or found == @saved or @left_behind.has(found)) { fail Unusable.replaced }
}

fn DiaryFile.has_lock_on(self, path: Path) -> Bool {
  @lock is some(held) and io.stat(path) is some(named) and named.is_same_file(held.stat())
}

fn open_locked(path: Path) -> DiaryFile {
  match io.stat(path) {
    none => create(path)
    some(found) => if found.kind is not :file { fail Unusable.not_a_diary }
  }

  file = io.open_to_write(path, create: false)
  DiaryFile { saved: lock_and_read(file, is_shared: false), lock: file }
}

fn create(path: Path) {
  // A save can't follow a link into a missing folder. io.update would call that denied, and tell
  // the player to remove the link.
  if io.stat_no_follow(path)?.kind == :link and Disk.save_target(path) is :same {
    fail io.error(path, :missing)
  }

  // Another game may be making it too.
  io.update(path, had => if had is some(made) { copy made } else { encode(Diary.new()) })
}

fn read_only(path: Path) -> Diary {
  file = io.open(path) catch io.Error { reason: :missing | :not_folder, .. } { return Diary.new() }
  lock_and_read(file, is_shared: true)
}

fn lock_and_read(file: io.File, is_shared: Bool) -> Diary {
  file.lock(wait: 0s, shared: is_shared) catch io.Error { reason: :busy, .. } {
    fail Unusable.in_use
  }

  decode(file.read_all())
}

// Adds a spare copy of the line at the end of the file, out of the way of the one that's then
// written at the start. Between saves, the file is just that one line. Until then, zeros set it
// apart from the rest, which tells what a save left from a player's text.
fn overwrite(path: Path, line: [u8]) {
  file = io.open_to_write(path, create: false)
  size = file.size()
  gap = "\x00".repeat(max(line.size - size, 0) + 1)
  spare = concat([gap, "\n", line])
  {
    file.write_at(size, spare)
    file.sync()
  } catch e {
    // A handle whose sync has failed can't resize its file.
    reopened = io.open_to_write(path, create: false)
    reopened.resize(size)
    reopened.sync()
    fail e
  }

  fail_unless_sized(file, size + spare.size)

  // The zero is needed if a power cut undoes the resize.
  file.write_at(0, concat([line, "\x00"]))
  file.sync()
  fail_unless_sized(file, size + spare.size)
  file.resize(line.size)
}

// A sync can take long enough for something else to write the file meanwhile.
fn fail_unless_sized(file: io.File, size: Int) {
  if file.size() != size { fail file.error(:changed) }
}

fn encode(kept: Diary) -> List<u8> {
  body = codec.base64(bytes.encode(kept))
  concat([mark, checksum(body), " ", body, "\n"])
}

// Reads the last whole copy, if there's nothing else but what unfinished saves may have left.
fn decode(contents: [u8]) -> Diary {
  lines = contents.split('\n').list()
  for at in reverse 0..lines.size - 1 {
    if is_gap(lines[at + 1]) and decode_line(lines[at]) is some(kept) {
      if not has_only_leftovers(contents, lines, at) { break }
      return kept
    }
  }

  fail if contents.starts_with(mark) { Unusable.damaged } else { Unusable.not_a_diary }
}

// Older builds set the copies apart with blank lines.
fn is_gap(line: [u8]) -> Bool { line.first() is none | some(0) }

// Whether unfinished saves could have left all that's around the whole copy in `lines[at]`.
fn has_only_leftovers(contents: [u8], lines: [[u8]], at: Size) -> Bool {
  start = lines[..at].sum(line => line.size + 1)
  size = lines[at].size + 1
  if size == contents.size { return true }

  // A spare copy lies beyond the room that the first needs. The first may be torn, but if it's
  // whole then so is its gap, since no line's size is a multiple of a sector's.
  may_be_spare = start > size
    and (contents.starts_with(mark) or contents.first() == 0)
    and (is_gap(lines[1]) or decode_line(lines[0]) is none)

  // After it come a gap's zeros, or else the beginning or the end of a spare copy.
  rest = contents[start + size..].trim_chars("\n")
  has_own_rest =
    rest.has(0) or rest.contains(mark) or mark.bytes.starts_with(rest) or lines[at].ends_with(rest)

  (start == 0 or may_be_spare) and has_own_rest and has_only_scraps(contents)
}

// A power cut keeps or loses each sector by itself, so any of them may begin in mid-line.
fn has_only_scraps(contents: [u8]) -> Bool {
  contents.chunks(sector_size)
    .all(sector => sector.split('\n').all(line => line.split(0).all(piece => is_scrap(piece))))
}

fn is_scrap(piece: [u8]) -> Bool {
  any from in 0..=header_shape.size { fits_shape(piece, header_shape.bytes[from..]) }
}

fn fits_shape(piece: [u8], header: [u8]) -> Bool {
  for at, byte in piece {
    fits = match header.get(at) {
      some('#') => byte is '0'..='9' | 'a'..='f'
      some(expected) => byte == expected
      none => base64_digits.has(byte)
    }

    if not fits { return false }
  }

  true
}

fn decode_line(line: [u8]) -> Diary? {
  (sum, some(body)) = (try line.strip_prefix(mark)).cut(' ') else return none
  if sum != checksum(body).bytes { return none }
  bytes.try_decode<Diary>(try codec.from_base64(body))
}

fn checksum(body: [u8]) -> Text { crc.crc32(0, body).hex(8) }
