// What's in a diary's file. This takes and returns bytes, and knows nothing about the disk.
//
// Between saves the file is one line. A save, which overwrite.stet makes, has three steps. Here
// OLD and NEW are lines with their newlines, and 0 is a zero byte:
//
//     before it                     OLD
//     1. add a spare copy           OLD 0 0 0 0 \n NEW
//     2. write the first copy       NEW 0 ...   \n NEW
//     3. cut off the rest           NEW
//
// A save can stop partway through any step, and the next begins from what it left. So there's
// always a whole copy, with a gap or the end of the file after it, and the last such is the diary.
// The zeros tell what a save left from a player's text.
import bytes
import codec
import crc
import ./diary { Diary }

const mark = "getting-up-diary "

// A line is the mark, a checksum and a body in base64.
const header_shape = "{mark}######## "
const base64_digits = ascii_set_where(c => c is 'A'..='Z' | 'a'..='z' | '0'..='9' | '+' | '/' | '=')

const sector_size = 512

pub fn encode(kept: Diary) -> List<u8> {
  body = codec.base64(bytes.encode(kept))
  concat([mark, checksum(body), " ", body, "\n"])
}

fn decode_line(line: [u8]) -> Diary? {
  (sum, some(body)) = (try line.strip_prefix(mark)).cut(' ') else return none
  if sum != checksum(body).bytes { return none }
  bytes.try_decode<Diary>(try codec.from_base64(body))
}

fn checksum(body: [u8]) -> Text { crc.crc32(0, body).hex(8) }

// What step 1 adds to a file of that size. The gap keeps the spare out of step 2's way.
pub fn spare_copy(line: [u8], file_size: Size) -> List<u8> {
  gap = "\x00".repeat(max(line.size - file_size, 0) + 1)
  concat([gap, "\n", line])
}

// What step 2 writes at the start. The zero is its gap, in case a power cut undoes step 3.
pub fn first_copy(line: [u8]) -> List<u8> { concat([line, "\x00"]) }

pub fn begins_as_diary(contents: [u8]) -> Bool { contents.starts_with(mark) }

// Reads the last whole copy, if there's nothing else but what unfinished saves may have left.
pub fn decode(contents: [u8]) -> Diary? {
  WholeCopy { kept, before, line, after } = try last_whole_copy(contents)
  if before.is_empty() and after.is_empty() { return kept }

  has_only_leftovers = (before.is_empty() or may_precede_spare(before, line))
    and may_follow_copy(after, line)
    and has_only_scraps(contents)
  if has_only_leftovers { kept } else { none }
}

// A diary's line, without its newline, and all that's on either side of it in the file.
data WholeCopy { kept: Diary, before: [u8], line: [u8], after: [u8] }

fn last_whole_copy(contents: [u8]) -> WholeCopy? {
  var end = try contents.find_last('\n')
  loop {
    previous_end = contents[..end].find_last('\n')
    start = previous_end.map(at => at + 1) else 0
    (before, line, after) = (contents[..start], contents[start..end], contents[end + 1..])
    if (after.is_empty() or begins_with_gap(after)) and decode_line(line) is some(kept) {
      return WholeCopy { kept, before, line, after }
    }

    end = try previous_end
  }
}

fn begins_with_gap(rest: [u8]) -> Bool { rest.first() == 0 or begins_with_blank_line(rest) }

// Whether a save that finished step 1, but not step 3, could have left this in front of its spare.
fn may_precede_spare(before: [u8], spare: [u8]) -> Bool {
  // Step 1 leaves more room than the first copy and its newline need.
  if before.size <= spare.size + 1 { return false }

  // The file begins as a diary does, unless a power cut during step 2 left zeros there.
  if not (begins_as_diary(before) or before.first() == 0) { return false }

  // Step 2 may have torn the first copy. But if that's whole then so is its gap, since no line's
  // size is a multiple of a sector's.
  (first, some(rest)) = before.cut('\n') else panic("the spare begins a line")
  begins_with_gap(rest) or decode_line(first) is none
}

// Steps 1 and 2 both put a zero after a copy. Blank lines by themselves do no harm.
fn may_follow_copy(after: [u8], line: [u8]) -> Bool {
  rest = after.trim_chars("\n")
  rest.is_empty() or rest.has(0) or is_piece_of_older_spare(rest, line)
}

// A power cut keeps or loses each sector by itself, so any of them may begin in mid-line.
fn has_only_scraps(contents: [u8]) -> Bool {
  contents.chunks(sector_size)
    .all(sector => sector.split('\n').all(line => line.split(0).all(piece => is_scrap(piece))))
}

fn is_scrap(piece: [u8]) -> Bool {
  any from in 0..=header_shape.size { fits_shape(piece, header_shape.bytes[from..]) }
}

fn fits_shape(piece: [u8], header: [u8]) -> Bool {
  for at, byte in piece {
    fits = match header.get(at) {
      some('#') => byte is '0'..='9' | 'a'..='f'
      some(expected) => byte == expected
      none => base64_digits.has(byte)
    }

    if not fits { return false }
  }

  true
}

// Older builds took the same three steps, but wrote blank lines where this one writes zeros:
//
//     1. add a spare copy           OLD \n \n \n \n NEW
//     2. write the first copy       NEW \n ...      NEW
//
// What they left still has to open, and the two functions below are all that allow for it. The
// first also lets a player's blank lines follow a diary.

fn begins_with_blank_line(rest: [u8]) -> Bool { rest.first() == '\n' }

// With no zero to vouch for it, what follows the blank lines has to look like a spare: its
// beginning, if step 1 was cut short, or the end of `line`, if a power cut undid part of step 3.
fn is_piece_of_older_spare(rest: [u8], line: [u8]) -> Bool {
  rest.contains(mark) or mark.bytes.starts_with(rest) or line.ends_with(rest)
}
