// Which files open as a diary. overwrite.tests opens what this build's broken saves leave.
import io
import system { FakeDisk }
import ./diaries { Version, large, sample, small, versions }
import ./diary_file { DiaryFile, Unusable }

with Fs, Disk, FileInfo, FileControl = FakeDisk.new()

// The lines that a player might join into one file.
type Line = diary(Version) | blank | word(Word) | prose(Prose) | binary

type Word = Int where 0 <= it <= 2
type Prose = Int where 0 <= it <= 4
type Lines = List<Line> where it.size <= 5

fn bytes_of(line: Line) -> List<u8> {
  match line {
    :diary(version) => encode(versions[version])
    :blank => concat(["\n"])
    :word(at) => concat([["hello", "2027", "x".repeat(5000)][at], "\n"])
    :prose(at) => concat([
      ["Some more notes", "Don't!", "café", "getting-up-diary is my file", "\x00All my notes"][at],
      "\n",
    ])
    :binary => [0, 1, 2, 255]
  }
}

// The limit that README.md gives.
fn may_pass_for_unfinished_save(lines: [Line]) -> Bool {
  lines is [:diary(_), :blank, ..]
    and lines.count(line => line is :diary(_)) > 1
    and not lines.any(line => line is :prose(_) | :binary)
}

// How a save was made before it marked its leftovers with zeros.
fn save_as_older_builds_did(kept: Diary) {
  (file, line) = (io.open_to_write("diary"), encode(kept))
  size = file.size()
  file.write_at(size, concat(["\n".repeat(max(line.size - size, 0) + 1), line]))
  file.sync()
  file.write_at(0, concat([line, "\n"]))
  file.sync()
  file.resize(line.size)
}

test "a file that isn't a diary is refused, and left alone" {
  text = each("hello", "hello\n", "", "\n\n")
  io.save("diary", text)
  expect DiaryFile.open("diary") fails Unusable(:not_a_diary)
  expect io.read_text("diary") == text
}

test "a diary is refused if it's cut anywhere, has any bit changed, or has text added" {
  whole = encode(small)
  for at in 0..whole.size {
    expect decode(whole[..at]) is none
    for bit in 0..8 {
      var changed = copy whole
      changed[at] ^= u8(1 << bit)
      expect decode(changed) is none
    }
  }

  io.save("diary", concat([whole, each("hello", "hello\n")]))
  expect DiaryFile.open("diary") fails Unusable(:damaged)
}

test "a file opens only if all that it holds is one diary, within README.md's limit" (
  before: Lines,
  version: Version,
  after: Lines,
) {
  set_time_limit(120s)
  for lines in [before + [Line.diary(version)] + after, [Line.diary(version)] + before + after] {
    contents = lines.flat_map(line => bytes_of(line))
    Fs.files["diary"] = contents
    if lines[0] is :diary(only) and lines[1..].all(line => line is :blank) {
      expect DiaryFile.open("diary").saved == versions[only]
    } else if not may_pass_for_unfinished_save(lines) {
      expect DiaryFile.open("diary") fails Unusable(_)
    }

    expect io.read("diary") == contents
  }
}

test "two diaries with a blank line between pass for an unfinished save only if one looks so" {
  expect decode(concat([encode(large), "\n", encode(small)])) == small
  io.save("diary", concat([encode(small), "\n", encode(large)]))
  expect DiaryFile.open("diary") fails Unusable(:damaged)
}

test "what a power cut left of an older build's save still opens" (
  hands_before: u8,
  hands_after: u8,
  seed: Int,
) {
  set_time_limit(120s)
  (before, after) = (sample(hands_before), sample(hands_after))
  for step in 0..6 {
    io.save("diary", encode(before))
    Disk.power_loss_after = step
    save_as_older_builds_did(after) catch _ {}
    Disk.restart(seed)
    expect [before, after].has(DiaryFile.open("diary").saved)
  }
}

test "an older build's save opens if its resize was undone, or a sector ends in its spare's header" {
  (line, next) = (encode(small), encode(sample(0)))
  to_sector_end = "\n".repeat(512 - line.size % 512)
  for rest in [
    concat(["\n", next[..each(0, 5, 20, 30)]]),
    concat(["\n", next, line[next.size..]]),
    concat([to_sector_end, line[100..]]),
    concat([to_sector_end, "\n".repeat(490), next[..22], line[100..]]),
  ] {
    expect decode(concat([line, rest])) == small
  }
}
