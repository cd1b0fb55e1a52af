// Keeps a job's record in a file.

import io
import peg_gantry { Entry, Reading }

// Returns none if there's no such file.
pub fn read(path: Path) -> Reading? {
  bytes = io.read(path) catch io.Error { reason: :missing, .. } { return none }
  peg_gantry.read_record(bytes)
}

// Once this returns, the entry survives a power cut.
pub fn store(path: Path, entry: Entry) {
  if entry.event is :job(_) { return io.save(path, entry.line) }

  // A power cut can keep the end of a write and lose its start. That would leave a whole line
  // that's damaged, so the newline is written only once the rest is on the disk.
  file = io.open_to_write(path, create: false)
  file.add(entry.line.trim_suffix("\n"))
  file.sync()
  file.add("\n")
  file.sync()
}
