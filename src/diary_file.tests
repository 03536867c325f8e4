import file_details
import system { FakeDisk }
import ./dealer { Date, Deal }

with Fs, Disk, FileInfo, FileControl = FakeDisk.new()

const deal = Deal.new(1, :monday)

// A diary with a best, and a hint on each of so many other hands.
fn sample(hands: Size) -> Diary {
  var kept = Diary.new()
  kept.come_to(deal.date())
  kept.keep_machine(deal.date(), deal.solution)
  _ = kept.record_win(deal, deal.solution)
  for week in 0..hands { kept.count_hint(Date { week: u32(week), day: :friday }) }
  kept
}

const small = sample(1)

// This one takes several of the disk's blocks.
const large = sample(300)

fn write(kept: Diary) {
  var file = DiaryFile.open("diary")
  file.save("diary", kept)
}

test "a missing file is a new diary, and what's saved reads back as it grows and shrinks" {
  expect DiaryFile.open("diary").saved == Diary.new()
  for kept in [small, large, small] {
    write(kept)
    expect DiaryFile.open("diary").saved == kept and io.read("diary") == encode(kept)
  }
}

test "a file that isn't a diary is refused, and left alone" {
  text = each("hello", "hello\n", "", "\n\n")
  io.save("diary", text)
  expect DiaryFile.open("diary") fails Unusable(:not_a_diary)
  expect io.read_text("diary") == text
}

test "a diary is refused if it's cut anywhere, has any bit changed, or has text added" {
  whole = encode(small)
  for at in 0..whole.size {
    expect decode(whole[..at]) fails _
    for bit in 0..8 {
      var changed = copy whole
      changed[at] ^= u8(1 << bit)
      expect decode(changed) fails _
    }
  }

  expect decode(concat([whole, each("hello", "hello\n")])) fails :damaged
}

test "a second game is kept out, before and after a save, under any name" {
  var first = DiaryFile.open("diary")
  file_details.make_symlink("diary", "alias")
  expect DiaryFile.open("diary") fails Unusable(:in_use)
  first.save("diary", small)
  expect DiaryFile.open("diary") fails Unusable(:in_use)
  expect DiaryFile.open("alias") fails Unusable(:in_use)
  expect DiaryFile.open("other") succeeds
  _ = take first
  expect DiaryFile.open("alias").saved == small
}

test "a full disk leaves the old diary, until there's room" {
  var file = DiaryFile.open("diary")
  file.save("diary", small)
  Fs.free_bytes = each(0, 100)
  expect file.save("diary", large) fails io.Error { reason: :full, .. }
  expect io.read("diary") == encode(small)
  Fs.free_bytes = 1_000_000
  file.save("diary", large)
  expect io.read("diary") == encode(large)
}

// `power_cut` is the seed for what the disk loses. With none, that step only fails.
fn check_broken_save(after: Diary, step: Int, power_cut: Int?) {
  var file = DiaryFile.open("diary")
  before = file.saved
  if power_cut is none { Fs.failing_changes = [step] } else { Disk.power_loss_after = step }
  file.save("diary", after) catch _ {}
  is_saved = file.saved == after
  _ = take file
  if power_cut is some(seed) { Disk.restart(seed) } else { Fs.failing_changes = [] }
  found = DiaryFile.open("diary")
  expect found.saved == after or (found.saved == before and not is_saved)

  // Without a zero, a scrap could look just like a word of the player's.
  contents = io.read("diary")
  expect contents == encode(found.saved) or contents.has(0)
}

test "a save that fails or loses power at any step leaves the old diary or the new" {
  (before, after) = each((small, large), (large, small))
  write(before)
  check_broken_save(after, each(0..6), if each(true, false) { each(0..20) } else { none })
}

test "so does each of several such saves in a row" (saves: List<(u8, u8, Int?)>) {
  write(small)
  for (hands, step, power_cut) in saves { check_broken_save(sample(hands), step % 6, power_cut) }
}

test "a folder, or a diary that can't be read, is refused" {
  io.make_folders("folder")
  expect DiaryFile.open("folder") fails Unusable(:not_a_diary)
  write(small)
  file_details.chmod("diary", 0o200)
  expect DiaryFile.open("diary") fails io.Error { reason: :denied, .. }
}

test "a read-only diary opens, but isn't saved" {
  write(small)
  file_details.chmod("diary", 0o444)
  var file = DiaryFile.open("diary")
  expect file.saved == small
  expect file.save("diary", large) fails io.Error { reason: :denied, .. }
}

test "a diary that's deleted during play is made and locked again" {
  var file = DiaryFile.open("diary")
  file.save("diary", small)
  io.remove("diary")
  file.save("diary", large)
  expect io.read("diary") == encode(large)
  expect DiaryFile.open("diary") fails Unusable(:in_use)
}

test "a diary that turns up during play isn't written over" {
  var file = DiaryFile.open("disk/diary")
  expect file.save("disk/diary", small) fails io.Error { reason: :missing, .. }
  io.make_folders("disk")
  io.save("disk/diary", encode(large))
  expect file.save("disk/diary", small) fails Unusable(:replaced)
  expect DiaryFile.open("disk/diary").saved == large
}

test "a diary that's moved aside stays locked, while another that's in its place is refused" {
  var file = DiaryFile.open("diary")
  file.save("diary", small)
  io.rename("diary", "aside")
  io.save("diary", encode(large))
  expect file.save("diary", small) fails Unusable(:replaced)
  expect DiaryFile.open("diary") succeeds
  expect DiaryFile.open("aside") fails Unusable(:in_use)
}

test "a diary that can't be read for a while stays locked" {
  var file = DiaryFile.open("diary")
  file_details.chmod("diary", 0o200)
  expect file.save("diary", small) fails io.Error { reason: :denied, .. }
  file_details.chmod("diary", 0o644)
  expect DiaryFile.open("diary") fails Unusable(:in_use)
}

test "a power cut after a failed write or sync leaves the diary as it read" {
  write(small)
  check_broken_save(each(sample(0), sample(72)), each(0, 1), none)
  check_broken_save(sample(0), 0, each(0..10))
}

// What something else may put in the file. A backup is a diary that this game may once have saved.
type Intruder =
  | backup(Version)
  | last_saved
  | blank_diary
  | words
  | nothing
  | half_a_diary
  | last_saved_and_words

type Version = Int where 0 <= it <= 2

type Event =
  | save(Version)
  | failing_save(Version, step: u8)
  | copied(Intruder)
  | moved(Intruder)
  | removed

const versions = [small, sample(2), large]

fn contents_of(intruder: Intruder, last_saved: Diary) -> List<u8> {
  match intruder {
    :backup(version) => encode(versions[version])
    :last_saved => encode(last_saved)
    :blank_diary => encode(Diary.new())
    :words => concat(["hello\n"])
    :nothing => []
    :half_a_diary => copy encode(small)[..100]
    :last_saved_and_words => concat([encode(last_saved), "hello\n"])
  }
}

test "a save erases nothing that it didn't write, and is refused for nothing else" (
  events: List<Event>,
) {
  set_time_limit(120s)
  var file = DiaryFile.open("diary"), last_saved = Diary.new()
  var theirs: List<u8>? = none
  for event in events + [Event.save(0)] {
    match event {
      :save(version) if theirs is not none =>
        expect file.save("diary", versions[version]) fails Unusable(_)
      :save(version) => {
        last_saved = versions[version]
        file.save("diary", last_saved)
        expect io.read("diary") == encode(last_saved)
      }
      :failing_save(version, step) => {
        var kept = versions[version]
        kept.count_hint(deal.date())
        Fs.failing_changes = [step % 6]
        file.save("diary", kept) catch _ {}
        Fs.failing_changes = []
        if file.saved == kept { last_saved = kept }
      }
      :copied(intruder) | :moved(intruder) => {
        contents = contents_of(intruder, last_saved)
        if event is :moved(_) { io.save("diary", contents) } else { Fs.files["diary"] = contents }
        is_harmless = contents == encode(last_saved) or contents == encode(Diary.new())
        theirs = if is_harmless { none } else { contents }
      }
      :removed => {
        io.remove("diary")
        theirs = none
      }
    }

    if theirs is some(contents) { expect io.read("diary") == contents }
  }
}

// The lines that a player might join into one file.
type Line = diary(Version) | blank | word(Word) | prose(Prose) | binary

type Word = Int where 0 <= it <= 2
type Prose = Int where 0 <= it <= 4
type Lines = List<Line> where it.size <= 5

fn bytes_of(line: Line) -> List<u8> {
  match line {
    :diary(version) => encode(versions[version])
    :blank => concat(["\n"])
    :word(at) => concat([["hello", "2027", "x".repeat(5000)][at], "\n"])
    :prose(at) => concat([
      ["Some more notes", "Don't!", "café", "getting-up-diary is my file", "\x00All my notes"][at],
      "\n",
    ])
    :binary => [0, 1, 2, 255]
  }
}

// The limit that README.md gives.
fn may_pass_for_unfinished_save(lines: [Line]) -> Bool {
  lines is [:diary(_), :blank, ..]
    and lines.count(line => line is :diary(_)) > 1
    and not lines.any(line => line is :prose(_) | :binary)
}

test "a file opens only if all that it holds is one diary, within README.md's limit" (
  before: Lines,
  version: Version,
  after: Lines,
) {
  set_time_limit(120s)
  for lines in [before + [Line.diary(version)] + after, [Line.diary(version)] + before + after] {
    contents = lines.flat_map(line => bytes_of(line))
    Fs.files["diary"] = contents
    if lines[0] is :diary(only) and lines[1..].all(line => line is :blank) {
      expect DiaryFile.open("diary").saved == versions[only]
    } else if not may_pass_for_unfinished_save(lines) {
      expect DiaryFile.open("diary") fails Unusable(_)
    }

    expect io.read("diary") == contents
  }
}

// How a save was made before it marked its leftovers with zeros.
fn save_as_older_builds_did(kept: Diary) {
  (file, line) = (io.open_to_write("diary"), encode(kept))
  size = file.size()
  file.write_at(size, concat(["\n".repeat(max(line.size - size, 0) + 1), line]))
  file.sync()
  file.write_at(0, concat([line, "\n"]))
  file.sync()
  file.resize(line.size)
}

test "what a power cut left of an older build's save still opens" (
  hands_before: u8,
  hands_after: u8,
  seed: Int,
) {
  set_time_limit(120s)
  (before, after) = (sample(hands_before), sample(hands_after))
  for step in 0..6 {
    io.save("diary", encode(before))
    Disk.power_loss_after = step
    save_as_older_builds_did(after) catch _ {}
    Disk.restart(seed)
    expect [before, after].has(DiaryFile.open("diary").saved)
  }
}

test "so does what it left where a resize was undone, or a sector ends in a spare's header" {
  (line, next) = (encode(small), encode(sample(0)))
  to_sector_end = "\n".repeat(512 - line.size % 512)
  for rest in [
    concat(["\n", next[..each(0, 5, 20, 30)]]),
    concat(["\n", next, line[next.size..]]),
    concat([to_sector_end, line[100..]]),
    concat([to_sector_end, "\n".repeat(490), next[..22], line[100..]]),
  ] {
    expect decode(concat([line, rest])) == small
  }
}

test "two diaries with a blank line between pass for an unfinished save only if one looks so" {
  expect decode(concat([encode(large), "\n", encode(small)])) == small
  expect decode(concat([encode(small), "\n", encode(large)])) fails :damaged
}

type Trouble =
  | no_trouble
  | file_is_gone
  | folder_is_gone
  | drive_is_gone
  | folder_is_a_file
  | file_is_read_only
  | folder_is_read_only
  | disk_is_full

// Returns why the diary at drive/folder/diary can't be saved by that name, once the trouble is on.
fn reason_by(name: Path, trouble: Trouble, is_from_start: Bool) -> system.FsError? {
  io.remove_tree("drive")
  io.make_folders("drive/folder")
  io.save("drive/folder/diary", encode(small))
  var file = if is_from_start { DiaryFile.unopened() } else { DiaryFile.open(name) }
  match trouble {
    :no_trouble => {}
    :file_is_gone => io.remove("drive/folder/diary")
    :folder_is_gone => io.remove_tree("drive/folder")
    :drive_is_gone => io.remove_tree("drive")
    :folder_is_a_file => {
      io.remove_tree("drive/folder")
      io.save("drive/folder", "")
    }
    :file_is_read_only => file_details.chmod("drive/folder/diary", 0o444)
    :folder_is_read_only => {
      io.remove("drive/folder/diary")
      file_details.chmod("drive/folder", 0o555)
    }
    :disk_is_full => Fs.free_bytes = 0
  }

  if is_from_start { file = DiaryFile.open(name) }
  var reason: system.FsError? = none
  file.save(name, large) catch io.Error(failure) { reason = failure.reason }
  Fs.free_bytes = 1_000_000
  reason
}

test "a save through a link ends just as it does without the link" {
  (trouble, is_from_start) = (each(Trouble.all), each(false, true))
  file_details.make_symlink("drive/folder/diary", "link")
  file_details.make_symlink("link", "link_to_link")
  file_details.make_symlink("drive/folder", "link_to_folder")
  expected = reason_by("drive/folder/diary", trouble, is_from_start)
  expect (expected is none) == (trouble is :no_trouble | :file_is_gone)
  expect reason_by("link", trouble, is_from_start) == expected
  expect reason_by("link_to_link", trouble, is_from_start) == expected
  expect reason_by("link_to_folder/diary", trouble, is_from_start) == expected
}
