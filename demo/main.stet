// Sets a ring of pegs for string art.

import cli
import error
import io
import math { tau }
import peg_gantry { Entry, Gantry, Job, Patience, Point, Stopped }
import system
import ./device { lock_device, open_line }
import ./record_file { RecordFile }

// Sets a ring of pegs that's 400 mm across. With no device, it only prints the commands.
data Options {
  pegs: PegCount = 12,           // how many pegs the ring has
  device: cli.File?,             // the gantry's serial device, which has to be in raw mode
  reply_timeout: Duration = 2s,  // how long to wait before a resend
  record: cli.File?,             // where to keep the job's record. An unfinished one is finished
}

Options is cli.Cli

type PegCount = u16 where it >= 1

const center = Point { x: 2500, y: 2500 }
const ring_radius = 2000.0

fn ring(count: PegCount) -> Job {
  pegs = List.filled_by(count, i => {
    angle = tau * F64(i) / F64(count)
    Point {
      x: coordinate(F64(center.x) + ring_radius * angle.cos()),
      y: coordinate(F64(center.y) + ring_radius * angle.sin()),
    }
  })

  Job { pegs, peg_radius: 15 }
}

fn coordinate(exact: F64) -> u16 {
  u16(exact.round().to_int(0, 65535) else panic("the ring is on the board"))
}

fn main() -> u8 {
  options = cli.read<Options>("ring") catch e { return cli.report(e) }
  if options.device is some(device) {
    work_on_board(device.path(), options)
  } else if options.record is none {
    print_plan(ring(options.pegs))
  } else {
    return cli.report(cli.invalid("ring", "--record needs --device"))
  }

  0
}

fn print_plan(job: Job) {
  for command in job.plan() { Console.print("{command}") }
}

// The record is read before the device is opened, so that a board that needs no work leaves it
// alone.
fn work_on_board(device: Path, options: Options) {
  record = if options.record is some(named) { RecordFile.open(named.path()) } else { none }
  match record?.read() {
    none => drive_gantry(device, options, record, unfinished: none)
    some(:interrupted(stopped)) => drive_gantry(device, options, record, unfinished: stopped)
    some(:finished) => Console.print("the board is finished")
    some(:damaged(line)) => fail error.other("the record is damaged at line {line}")
  }
}

// Finishes the unfinished board if there is one, and otherwise sets a new ring.
fn drive_gantry(device: Path, options: Options, record: RecordFile?, unfinished: Stopped?) {
  _device_lock = lock_device(device)
  patience = Patience { reply_timeout: options.reply_timeout }
  with Gantry = open_line(device) {
    job = if unfinished is some(stopped) { resume(stopped, patience) } else { ring(options.pegs) }
    peg_gantry.set_pegs(job, patience, entry => keep(record, entry))
    Console.print("set {job.pegs.size.with_noun("peg", "pegs")}")
  }
}

fn resume(stopped: Stopped, patience: Patience) -> Job {
  // The report isn't printed, since it's too early to look at a peg that's in doubt.
  Console.print("going on with the board in the record")
  stopped.rest_of_job(ask_if_standing, patience)
}

// With no record, it stores nothing and prints no progress.
fn keep(record: RecordFile?, entry: Entry) -> Bool {
  file = record else return true
  file.store(entry) catch e {
    Log.line("{e}")
    return false
  }

  if entry.event is :drilled(_) | :set(_) { Console.print("{entry.progress}") }
  true
}

fn ask_if_standing(peg: Point) -> Bool {
  Console.print("is the peg at {peg} standing? (y/n)")
  match io.read_stdin_line(system.no_limit)?.utf8_lossy() else "" {
    "y" => true
    "n" => false
    else => fail error.other("the answer has to be y or n")
  }
}
