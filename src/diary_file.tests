// Opening and locking the file, and leaving alone what something else has put there.
import file_details
import system { FakeDisk }
import ./diaries { Version, deal, large, small, versions, write }

with Fs, Disk, FileInfo, FileControl = FakeDisk.new()

// What something else may put in the file. A backup is a diary that this game may once have saved.
type Intruder =
  | backup(Version)
  | last_saved
  | blank_diary
  | words
  | nothing
  | half_a_diary
  | last_saved_and_words

type Event =
  | save(Version)
  | failing_save(Version, step: u8)
  | copied(Intruder)
  | moved(Intruder)
  | removed

fn contents_of(intruder: Intruder, last_saved: Diary) -> List<u8> {
  match intruder {
    :backup(version) => encode(versions[version])
    :last_saved => encode(last_saved)
    :blank_diary => encode(Diary.new())
    :words => concat(["hello\n"])
    :nothing => []
    :half_a_diary => copy encode(small)[..100]
    :last_saved_and_words => concat([encode(last_saved), "hello\n"])
  }
}

type Trouble =
  | no_trouble
  | file_is_gone
  | folder_is_gone
  | drive_is_gone
  | folder_is_a_file
  | file_is_read_only
  | folder_is_read_only
  | disk_is_full

// Returns why the diary at drive/folder/diary can't be saved by that name, once the trouble is on.
fn reason_by(name: Path, trouble: Trouble, is_from_start: Bool) -> system.FsError? {
  io.remove_tree("drive")
  io.make_folders("drive/folder")
  io.save("drive/folder/diary", encode(small))
  opened_earlier: DiaryFile? = if is_from_start { none } else { DiaryFile.open(name) }
  match trouble {
    :no_trouble => {}
    :file_is_gone => io.remove("drive/folder/diary")
    :folder_is_gone => io.remove_tree("drive/folder")
    :drive_is_gone => io.remove_tree("drive")
    :folder_is_a_file => {
      io.remove_tree("drive/folder")
      io.save("drive/folder", "")
    }
    :file_is_read_only => file_details.chmod("drive/folder/diary", 0o444)
    :folder_is_read_only => {
      io.remove("drive/folder/diary")
      file_details.chmod("drive/folder", 0o555)
    }
    :disk_is_full => Fs.free_bytes = 0
  }

  var file = opened_earlier else DiaryFile.open(name)
  var reason: system.FsError? = none
  file.save(large) catch io.Error(failure) { reason = failure.reason }
  Fs.free_bytes = 1_000_000
  reason
}

test "a missing file is a new diary, and what's saved reads back as it grows and shrinks" {
  expect DiaryFile.open("diary").saved == Diary.new()
  for kept in [small, large, small] {
    write(kept)
    expect DiaryFile.open("diary").saved == kept and io.read("diary") == encode(kept)
  }
}

test "a folder, or a diary that can't be read, is refused" {
  io.make_folders("folder")
  expect DiaryFile.open("folder") fails Unusable(:not_a_diary)
  write(small)
  file_details.chmod("diary", 0o200)
  expect DiaryFile.open("diary") fails io.Error { reason: :denied, .. }
}

test "a read-only diary opens, but isn't saved" {
  write(small)
  file_details.chmod("diary", 0o444)
  var file = DiaryFile.open("diary")
  expect file.saved == small
  expect file.save(large) fails io.Error { reason: :denied, .. }
}

test "a save through a link ends just as it does without the link" {
  (trouble, is_from_start) = (each(Trouble.all), each(false, true))
  file_details.make_symlink("drive/folder/diary", "link")
  file_details.make_symlink("link", "link_to_link")
  file_details.make_symlink("drive/folder", "link_to_folder")
  expected = reason_by("drive/folder/diary", trouble, is_from_start)
  expect (expected is none) == (trouble is :no_trouble | :file_is_gone)
  expect reason_by("link", trouble, is_from_start) == expected
  expect reason_by("link_to_link", trouble, is_from_start) == expected
  expect reason_by("link_to_folder/diary", trouble, is_from_start) == expected
}

test "a second game is kept out, before and after a save, under any name" {
  var first = DiaryFile.open("diary")
  file_details.make_symlink("diary", "alias")
  expect DiaryFile.open("diary") fails Unusable(:in_use)
  first.save(small)
  expect DiaryFile.open("diary") fails Unusable(:in_use)
  expect DiaryFile.open("alias") fails Unusable(:in_use)
  expect DiaryFile.open("other") succeeds
  _ = take first
  expect DiaryFile.open("alias").saved == small
}

test "a diary that can't be read for a while stays locked" {
  var file = DiaryFile.open("diary")
  file_details.chmod("diary", 0o200)
  expect file.save(small) fails io.Error { reason: :denied, .. }
  file_details.chmod("diary", 0o644)
  expect DiaryFile.open("diary") fails Unusable(:in_use)
}

test "a diary that's deleted during play is made and locked again" {
  var file = DiaryFile.open("diary")
  file.save(small)
  io.remove("diary")
  file.save(large)
  expect io.read("diary") == encode(large)
  expect DiaryFile.open("diary") fails Unusable(:in_use)
}

test "a diary that's moved aside stays locked, while another that's in its place is refused" {
  var file = DiaryFile.open("diary")
  file.save(small)
  io.rename("diary", "aside")
  io.save("diary", encode(large))
  expect file.save(small) fails Unusable(:replaced)
  expect DiaryFile.open("diary") succeeds
  expect DiaryFile.open("aside") fails Unusable(:in_use)
}

test "a diary that turns up during play isn't written over" {
  var file = DiaryFile.open("disk/diary")
  expect file.save(small) fails io.Error { reason: :missing, .. }
  io.make_folders("disk")
  io.save("disk/diary", encode(large))
  expect file.save(small) fails Unusable(:replaced)
  expect DiaryFile.open("disk/diary").saved == large
}

test "a save erases nothing that it didn't write, and is refused for nothing else" (
  events: List<Event>,
) {
  set_time_limit(120s)
  var file = DiaryFile.open("diary"), last_saved = Diary.new()
  var theirs: List<u8>? = none
  for event in events + [Event.save(0)] {
    match event {
      :save(version) if theirs is not none => expect file.save(versions[version]) fails Unusable(_)
      :save(version) => {
        last_saved = versions[version]
        file.save(last_saved)
        expect io.read("diary") == encode(last_saved)
      }
      :failing_save(version, step) => {
        var kept = versions[version]
        kept.count_hint(deal.date)
        Fs.failing_changes = [step % 6]
        file.save(kept) catch _ {}
        Fs.failing_changes = []
        if file.saved == kept { last_saved = kept }
      }
      :copied(intruder) | :moved(intruder) => {
        contents = contents_of(intruder, last_saved)
        if event is :moved(_) { io.save("diary", contents) } else { Fs.files["diary"] = contents }
        is_harmless = contents == encode(last_saved) or contents == encode(Diary.new())
        theirs = if is_harmless { none } else { contents }
      }
      :removed => {
        io.remove("diary")
        theirs = none
      }
    }

    if theirs is some(contents) { expect io.read("diary") == contents }
  }
}
