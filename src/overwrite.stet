// Writes a diary over the one that's in its file.
//
// io.save would put a new, unlocked file in its place. So a save writes in place, in an order that
// always leaves a whole copy of the diary. diary_format.stet shows what each step leaves.
part of diary_file

fn overwrite(path: Path, line: [u8]) {
  file = io.open_to_write(path, create: false)
  size = file.size()

  // Step 1: add a spare copy.
  spare = spare_copy(line, size)
  {
    file.write_at(size, spare)
    file.sync()
  } catch e {
    take_back_spare(path, size)
    fail e
  }

  fail_unless_sized(file, size + spare.size)

  // Step 2: write the first copy.
  file.write_at(0, first_copy(line))
  file.sync()
  fail_unless_sized(file, size + spare.size)

  // Step 3: cut off the rest.
  file.resize(line.size)
}

// This opens the file again, since a handle whose sync has failed can't resize it.
fn take_back_spare(path: Path, size: Size) {
  file = io.open_to_write(path, create: false)
  file.resize(size)
  file.sync()
}

// A sync can take long enough for something else to write the file meanwhile.
fn fail_unless_sized(file: io.File, size: Int) {
  if file.size() != size { fail file.error(:changed) }
}
