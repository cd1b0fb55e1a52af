// Keeps a job's record in a file, which only one run at a time may use.

import codec
import error
import file_details
import io
import peg_gantry { Entry, Reading }
import sha256

// It keeps other runs out until it's dropped, or the program dies.
pub type RecordFile { path: Path, hold: Hold }

// A record that can't be locked, such as one in a read-only folder, can still be read.
type Hold = locked(io.Lock) | read_only(io.Error)

// Fails at once if another run is using the record. The file needn't exist.
pub fn RecordFile.open(given: Path) -> RecordFile {
  {
    // All the links to a record have to share one lock.
    path = file_details.resolve_link(given)
    RecordFile { path, hold: :locked(lock_beside(path)) }
  } catch e {
    if e.reason is :busy {
      fail error.other("the record {given} is in use by another run")
    }

    RecordFile { path: given, hold: :read_only(e) }
  }
}

// The record can't be its own lock, since each job replaces that file. The lock is a folder, as any
// user can lock one of those. It's never removed, or two runs could each lock their own.
fn lock_beside(record: Path) -> io.Lock {
  if io.stat(record) is some(found) and found.kind is not :file { fail io.error(record, :not_file) }

  name = record.name() else fail io.error(record, :invalid)
  short_name = if name.bytes.size <= max_name_size { "{name}" } else { hash_of(name.bytes) }
  parent: Path = record.parent() else "."
  folder: Path = "{parent}/.{short_name}.ring-lock"
  file_details.make_folder(folder, 0o755, durable: false) catch io.Error { reason: :exists, .. } {}
  io.lock(folder, 0s)
}

// Most disks allow 255 bytes in a name, and a lock's has 11 more than its record's.
const max_name_size = 244

fn hash_of(name: [u8]) -> Text { codec.hex(sha256.sha256(name)) }

// Returns none if there's no such file.
pub fn RecordFile.read(self) -> Reading? {
  bytes = io.read(@path) catch io.Error { reason: :missing, .. } { return none }
  peg_gantry.read_record(bytes)
}

// Once this returns, the entry survives a power cut.
pub fn RecordFile.store(self, entry: Entry) {
  if @hold is :read_only(why) { fail why }
  if entry.event is :job(_) { return io.save(@path, entry.line) }

  // A power cut can keep the end of a write and lose its start. That would leave a whole line
  // that's damaged, so the newline is written only once the rest is on the disk.
  file = io.open_to_write(@path, create: false)
  file.add(entry.line.trim_suffix("\n"))
  file.sync()
  file.add("\n")
  file.sync()
}
