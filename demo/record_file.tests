import peg_gantry { FakeGantry, FakeKeeper, Gantry, Job, Point }
import system { FakeDisk }

with Fs, Disk, FileInfo, FileControl = FakeDisk.new()

// The standing pegs make the first line so long that the second lies across two of the disk's
// blocks.
fn entries() -> List<Entry> {
  standing = List.filled_by(44, i => Point { x: u16(2000 + 100 * i), y: 1000 })
  job = Job { pegs: [Point { x: 1000, y: 1000 }], peg_radius: 15, standing }
  var keeper = FakeKeeper.new()
  with Gantry = FakeGantry.new(15) {
    peg_gantry.set_pegs(job, keeper: entry => keeper.store(entry))
  }

  keeper.entries
}

// Each of these is a run of its own.
fn read(path: Path) -> Reading? { RecordFile.open(path).read() }

fn store(path: Path, entry: Entry) { RecordFile.open(path).store(entry) }

// What the record says once the first `count` entries are stored.
fn reading_after(all: [Entry], count: Size) -> Reading? {
  if count == 0 { return none }
  peg_gantry.read_record(all[..count].map(entry => entry.line).join(""))
}

test "a job's first entry replaces the file, and the others are appended" {
  Fs.files["record"] = copy "an earlier record\n".bytes
  all = entries()
  for entry in all { store("record", entry) }

  expect io.read_text("record") == all.map(entry => entry.line).join("")
  expect read("record") == :finished
}

test "only a missing file is no record" {
  expect read("record") is none

  Fs.files["record"] = []
  expect read("record") == :damaged(1)

  Fs.denied = ["record"]
  expect read("record") fails io.Error { reason: :denied, .. }
}

test "an entry isn't stored if the record has gone" {
  expect store("record", entries()[1]) fails io.Error { reason: :missing, .. }
}

test "a power cut loses no entry that was stored, and never damages the record" {
  all = entries()
  expect all[0].line.size < 512 < all[0].line.size + all[1].line.size

  record = RecordFile.open("record")
  Disk.power_loss_after = each(0..4 * all.size + 4)
  var stored = 0
  for entry in all {
    record.store(entry) catch _ { break }
    stored += 1
  }

  _ = take record
  Disk.restart(each(0..80))
  found = read("record")
  expect found == reading_after(all, stored)
    or found == reading_after(all, min(stored + 1, all.size))
}

test "a record is in use until its run ends, and no other is" {
  name = "r".repeat(each(1, max_name_size - 1, max_name_size, 254))
  (path, neighbor) = (system.any_path("{name}a"), system.any_path("{name}b"))
  record = RecordFile.open(path)
  for entry in entries() {
    expect RecordFile.open(path) fails error.Error { .. }
    record.store(entry)
    store(neighbor, entry)
  }

  _ = take record
  expect read(path) == :finished and read(neighbor) == :finished
}

test "a record that can't be locked is read, but never written" {
  all = entries()
  Fs.files["record"] = copy all[0].line.bytes
  Disk.has_flock = false
  expect store("record", each(all)) fails io.Error { reason: :unsupported, .. }
  expect read("record") == reading_after(all, 1)
}

test "a finished record is read in a folder that's read-only" {
  Fs.files["kept/record"] = copy entries().map(entry => entry.line).join("").bytes
  file_details.chmod("kept", 0o555)
  expect read("kept/record") == :finished
}

test "no lock is left beside something that isn't a file" {
  io.make_folders("boards/record")
  expect read("boards/record") fails io.Error { reason: :is_folder, .. }
  expect io.list_names("boards") == ["record"]
}
