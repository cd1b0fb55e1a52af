// Sets a ring of pegs for string art.

import cli
import error
import exec
import io
import math { tau }
import peg_gantry { Entry, Gantry, Job, Patience, Point, SerialLine, Stopped }
import system
import ./record_file { RecordFile }

// Sets a ring of pegs that's 400 mm across. With no device, it only prints the commands.
data Options {
  pegs: PegCount = 12,           // how many pegs the ring has
  device: cli.File?,             // the gantry's serial device, which has to be in raw mode
  reply_timeout: Duration = 2s,  // how long to wait before a resend
  record: cli.File?,             // where to keep the job's record. An unfinished one is finished
}

Options is cli.Cli

type PegCount = u16 where it >= 1

const center = Point { x: 2500, y: 2500 }
const ring_radius = 2000.0

fn ring(count: PegCount) -> Job {
  pegs = List.filled_by(count, i => {
    angle = tau * F64(i) / F64(count)
    Point {
      x: coordinate(F64(center.x) + ring_radius * angle.cos()),
      y: coordinate(F64(center.y) + ring_radius * angle.sin()),
    }
  })

  Job { pegs, peg_radius: 15 }
}

fn coordinate(exact: F64) -> u16 {
  u16(exact.round().to_int(0, 65535) else panic("the ring is on the board"))
}

fn main() -> u8 {
  options = cli.read<Options>("ring") catch e { return cli.report(e) }
  file = options.device else {
    if options.record is not none {
      return cli.report(cli.invalid("ring", "--record needs --device"))
    }

    for command in ring(options.pegs).plan() { Console.print("{command}") }
    return 0
  }

  // This comes before the device is opened, so that a board that needs no work leaves it alone.
  record = if options.record is some(named) { RecordFile.open(named.path()) } else { none }
  var unfinished: Stopped? = none
  if record?.read() is some(reading) {
    match take reading {
      :finished => {
        Console.print("the board is finished")
        return 0
      }
      :damaged(line) => fail error.other("the record is damaged at line {line}")
      :interrupted(stopped) => unfinished = stopped
    }
  }

  _device_lock = lock_device(file.path())
  device = match Exec.open_stream(file.path(), :both) {
    :ok(opened) => opened
    :failed(reason) => fail io.error(file.path(), reason)
  }

  patience = Patience { reply_timeout: options.reply_timeout }
  with Gantry = SerialLine.new(device) {
    job = if unfinished is some(stopped) {
      // The report isn't printed, since it's too early to look at a peg that's in doubt.
      Console.print("going on with the board in the record")
      stopped.rest_of_job(ask_if_standing, patience)
    } else {
      ring(options.pegs)
    }

    peg_gantry.set_pegs(job, patience, entry => {
      kept = record else return true
      keep(kept, entry)
    })

    Console.print("set {job.pegs.size.with_noun("peg", "pegs")}")
  }

  0
}

// Keeps other runs off the device until the result is dropped, or the program dies. `io.lock` won't
// do, since it makes a file in place of a device that's unplugged.
fn lock_device(path: Path) -> io.File {
  device = io.open_to_write(path, create: false)
  device.lock(0s) catch io.Error { reason: :busy, .. } {
    fail error.other("the device {path} is in use by another run")
  }

  device
}

fn keep(record: RecordFile, entry: Entry) -> Bool {
  record.store(entry) catch e {
    Log.line("{e}")
    return false
  }

  if entry.event is :drilled(_) | :set(_) { Console.print("{entry.progress}") }
  true
}

fn ask_if_standing(peg: Point) -> Bool {
  Console.print("is the peg at {peg} standing? (y/n)")
  match io.read_stdin_line(system.no_limit)?.utf8_lossy() else "" {
    "y" => true
    "n" => false
    else => fail error.other("the answer has to be y or n")
  }
}
