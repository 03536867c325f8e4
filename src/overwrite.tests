// Saves that fail, or lose power, partway.
import io
import system { FakeDisk }
import ./diaries { large, sample, small, write }
import ./diary { Diary }
import ./diary_file { DiaryFile }
import ./diary_format { encode }

with Fs, Disk, FileInfo, FileControl = FakeDisk.new()

// `power_cut` is the seed for what the disk loses. With none, that step only fails.
fn check_broken_save(after: Diary, step: Int, power_cut: Int?) {
  var file = DiaryFile.open("diary")
  before = file.saved
  if power_cut is none { Fs.failing_changes = [step] } else { Disk.power_loss_after = step }
  file.save(after) catch _ {}
  is_saved = file.saved == after
  _ = take file
  if power_cut is some(seed) { Disk.restart(seed) } else { Fs.failing_changes = [] }
  found = DiaryFile.open("diary")
  expect found.saved == after or (found.saved == before and not is_saved)

  // Without a zero, a scrap could look just like a word of the player's.
  contents = io.read("diary")
  expect contents == encode(found.saved) or contents.has(0)
}

test "a full disk leaves the old diary, until there's room" {
  var file = DiaryFile.open("diary")
  file.save(small)
  Fs.free_bytes = each(0, 100)
  expect file.save(large) fails io.Error { reason: :full, .. }
  expect io.read("diary") == encode(small)
  Fs.free_bytes = 1_000_000
  file.save(large)
  expect io.read("diary") == encode(large)
}

test "a save that fails or loses power at any step leaves the old diary or the new" {
  (before, after) = each((small, large), (large, small))
  write(before)
  check_broken_save(after, each(0..6), if each(true, false) { each(0..20) } else { none })
}

test "each of several broken saves in a row leaves the diary before it or its own" (
  saves: List<(u8, u8, Int?)>,
) {
  write(small)
  for (hands, step, power_cut) in saves { check_broken_save(sample(hands), step % 6, power_cut) }
}

test "a power cut after a failed write or sync leaves the diary as it read" {
  write(small)
  check_broken_save(each(sample(0), sample(72)), each(0, 1), none)
  check_broken_save(sample(0), 0, each(0..10))
}
