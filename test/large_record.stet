// Times the reading of a large job's record, which a test can't do on its simulated clock.

import error
import peg_gantry { Brush, Frame, Gantry, Job, Point }

// It acknowledges every request at once.
type ReadyGantry { unread: List<u8> = [] }

ReadyGantry is Gantry {
  fn write(edit self, bytes: [u8]) -> Gantry.write {
    request = Frame.decode(bytes) else panic("it's one whole frame")
    @unread = Frame { ..request, kind: :acknowledged }.encode()
    :sent
  }

  fn read(edit self) -> Gantry.read { :received(replace(edit @unread, [])) }
}

fn main() {
  time_reading(none)
  time_reading(Brush { place: Point { x: 0, y: 20_000 }, holes_per_visit: 1 })
}

fn time_reading(brush: Brush?) {
  pegs = List.filled_by(10_000, i => Point { x: u16(i % 100 * 100), y: u16(i / 100 * 100) })
  var lines = List<Text>()
  with Gantry = ReadyGantry {} {
    peg_gantry.set_pegs(Job { pegs, peg_radius: 15, brush }, keeper: entry => {
      lines.push(entry.line)
      true
    })
  }

  if lines.size != 30_002 { fail error.other("the job made {lines.size} entries") }

  record = lines[..30_001].join("")
  start = Clock.monotonic()
  :interrupted(stopped) =
    peg_gantry.read_record(record) else fail error.other("the record didn't read as interrupted")

  took = Clock.monotonic() - start
  Console.print("{stopped}: read in {took}")
  if "{stopped}" != "the job was interrupted, with 10,000 of 10,000 pegs set" or took > 2s {
    fail error.other("that's the wrong report, or it took over two seconds")
  }
}
