// Sets a ring of pegs for string art.

import cli
import exec
import io
import math { tau }
import peg_gantry { Gantry, Job, Point, SerialLine }

// Sets a ring of pegs that's 400 mm across. With no device, it only prints the commands.
data Options {
  pegs: PegCount = 12,           // how many pegs the ring has
  device: cli.File?,             // the gantry's serial device, which has to be in raw mode
  reply_timeout: Duration = 2s,  // how long to wait before a resend
}

Options is cli.Cli

type PegCount = u16 where it >= 1

const center = Point { x: 2500, y: 2500 }
const ring_radius = 2000.0

fn ring(count: PegCount) -> Job {
  pegs = List.filled_by(count, i => {
    angle = tau * F64(i) / F64(count)
    Point {
      x: coordinate(F64(center.x) + ring_radius * angle.cos()),
      y: coordinate(F64(center.y) + ring_radius * angle.sin()),
    }
  })

  Job { pegs, peg_radius: 15 }
}

fn coordinate(exact: F64) -> u16 {
  u16(exact.round().to_int(0, 65535) else panic("the ring is on the board"))
}

fn main() -> u8 {
  options = cli.read<Options>("ring") catch e { return cli.report(e) }
  job = ring(options.pegs)
  file = options.device else {
    for command in job.plan() { Console.print("{command}") }
    return 0
  }

  device = match Exec.open_stream(file.path(), :both) {
    :ok(opened) => opened
    :failed(reason) => fail io.error(file.path(), reason)
  }

  with Gantry = SerialLine.new(device) {
    peg_gantry.set_pegs(job, peg_gantry.Patience { reply_timeout: options.reply_timeout })
  }

  Console.print("set {job.pegs.size.with_noun("peg", "pegs")}")
  0
}
