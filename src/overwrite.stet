// Writes a diary over the one that's in its file.
//
// io.save would put a new, unlocked file in its place. So a save writes in place, in an order that
// always leaves a whole copy of the diary.
part of diary_file

// Adds a spare copy of the line at the end of the file, out of the way of the one that's then
// written at the start. Between saves, the file is just that one line. Until then, zeros set it
// apart from the rest, which tells what a save left from a player's text.
fn overwrite(path: Path, line: [u8]) {
  file = io.open_to_write(path, create: false)
  size = file.size()
  gap = "\x00".repeat(max(line.size - size, 0) + 1)
  spare = concat([gap, "\n", line])
  {
    file.write_at(size, spare)
    file.sync()
  } catch e {
    // A handle whose sync has failed can't resize its file.
    reopened = io.open_to_write(path, create: false)
    reopened.resize(size)
    reopened.sync()
    fail e
  }

  fail_unless_sized(file, size + spare.size)

  // The zero is needed if a power cut undoes the resize.
  file.write_at(0, concat([line, "\x00"]))
  file.sync()
  fail_unless_sized(file, size + spare.size)
  file.resize(line.size)
}

// A sync can take long enough for something else to write the file meanwhile.
fn fail_unless_sized(file: io.File, size: Int) {
  if file.size() != size { fail file.error(:changed) }
}
