// What's in a diary's file: one line between saves, and more if a save was cut short. This takes
// and returns bytes, and knows nothing about the disk.
import bytes
import codec
import crc
import ./diary { Diary }

const mark = "getting-up-diary "

// A line is the mark, a checksum and a body in base64.
const header_shape = "{mark}######## "
const base64_digits = ascii_set_where(c => c is 'A'..='Z' | 'a'..='z' | '0'..='9' | '+' | '/' | '=')

const sector_size = 512

pub fn encode(kept: Diary) -> List<u8> {
  body = codec.base64(bytes.encode(kept))
  concat([mark, checksum(body), " ", body, "\n"])
}

// Reads the last whole copy, if there's nothing else but what unfinished saves may have left.
pub fn decode(contents: [u8]) -> Diary? {
  lines = contents.split('\n').list()
  for at in reverse 0..lines.size - 1 {
    if is_gap(lines[at + 1]) and decode_line(lines[at]) is some(kept) {
      if not has_only_leftovers(contents, lines, at) { break }
      return kept
    }
  }

  none
}

pub fn begins_as_diary(contents: [u8]) -> Bool { contents.starts_with(mark) }

// Older builds set the copies apart with blank lines.
fn is_gap(line: [u8]) -> Bool { line.first() is none | some(0) }

// Whether unfinished saves could have left all that's around the whole copy in `lines[at]`.
fn has_only_leftovers(contents: [u8], lines: [[u8]], at: Size) -> Bool {
  start = lines[..at].sum(line => line.size + 1)
  size = lines[at].size + 1
  if size == contents.size { return true }

  // A spare copy lies beyond the room that the first needs. The first may be torn, but if it's
  // whole then so is its gap, since no line's size is a multiple of a sector's.
  may_be_spare = start > size
    and (contents.starts_with(mark) or contents.first() == 0)
    and (is_gap(lines[1]) or decode_line(lines[0]) is none)

  // After it come a gap's zeros, or else the beginning or the end of a spare copy.
  rest = contents[start + size..].trim_chars("\n")
  has_own_rest =
    rest.has(0) or rest.contains(mark) or mark.bytes.starts_with(rest) or lines[at].ends_with(rest)

  (start == 0 or may_be_spare) and has_own_rest and has_only_scraps(contents)
}

// A power cut keeps or loses each sector by itself, so any of them may begin in mid-line.
fn has_only_scraps(contents: [u8]) -> Bool {
  contents.chunks(sector_size)
    .all(sector => sector.split('\n').all(line => line.split(0).all(piece => is_scrap(piece))))
}

fn is_scrap(piece: [u8]) -> Bool {
  any from in 0..=header_shape.size { fits_shape(piece, header_shape.bytes[from..]) }
}

fn fits_shape(piece: [u8], header: [u8]) -> Bool {
  for at, byte in piece {
    fits = match header.get(at) {
      some('#') => byte is '0'..='9' | 'a'..='f'
      some(expected) => byte == expected
      none => base64_digits.has(byte)
    }

    if not fits { return false }
  }

  true
}

fn decode_line(line: [u8]) -> Diary? {
  (sum, some(body)) = (try line.strip_prefix(mark)).cut(' ') else return none
  if sum != checksum(body).bytes { return none }
  bytes.try_decode<Diary>(try codec.from_base64(body))
}

fn checksum(body: [u8]) -> Text { crc.crc32(0, body).hex(8) }
