// A client for a gantry that drills a board and sets wooden pegs in it. The rest of its interface
// is in its parts: SerialLine, Stopped with its `rest_of_job`, and `read_record`.

pub module

part core/reading, core/rest_of_job, core/running, core/sending, core/serial_line
part core/stopping, core/proofs/stopping

import ./core/frames
import ./core/geometry
import ./core/machine { pegs_set_by }
import ./core/planning { has_room, is_brush_blocked }
import ./core/record { RecordWriter }

must only panic explicitly

pub type Point = geometry.Point
pub type Radius = geometry.Radius
pub type Job = planning.Job
pub type Brush = planning.Brush
pub type HolesPerVisit = planning.HolesPerVisit
pub type Overlap = planning.Overlap
pub type BlockedBrush = planning.BlockedBrush

pub type Command = frames.Command
pub type Refusal = frames.Refusal
pub type Kind = frames.Kind
pub type Frame = frames.Frame
pub type FrameReader = frames.FrameReader

pub type Entry = record.Entry
pub type Event = record.Event
pub type Progress = record.Progress

// The serial line to one gantry, which carries one job at a time.
pub port Gantry {
  write(bytes: [u8]) within forever -> sent | closed

  // Waits for the next bytes, which needn't be a whole frame. One that times out takes none.
  read() within forever -> received(List<u8>) | closed
}

pub type Tries = Int where it >= 1

// The gantry replies once it has finished a command, so `reply_timeout * max_tries` has to be
// longer than its slowest one. `reply_timeout` also has to be longer than one frame's time on the
// line, or the resends pile up, and can stop the job.
pub data Patience { reply_timeout: Duration = 2s, max_tries: Tries = 10 }

// Drills the job's holes and sets its pegs. Nothing is sent if it fails with an Overlap or a
// BlockedBrush.
//
// `keeper` stores each entry of the job's record, and returns whether it did. An entry for `:job`
// has to replace any earlier record all at once, and the others are appended.
pub fn set_pegs(
  job: Job,
  patience: Patience = Patience {},
  keeper: fn(Entry) -> Bool = keep_nothing,
) fails Overlap | BlockedBrush | Stopped uses Gantry, Random, tasks {
  // All that's sent or recorded is one run of this job's plan.
  claim before run_job(given_job, commands, given_patience, _) {
    given_job == job
      and given_patience == patience
      and job.plan() returns planned
      and commands == planned
  }

  claim run_job.calls.size <= 1
  claim if succeeds { run_job returned _ }
  claim never uses Gantry except [run_job]
  claim never uses keep except [run_job]
  claim fails Overlap { .. } == not has_room(job)
  claim fails BlockedBrush { .. } == (has_room(job) and is_brush_blocked(job))
  claim if fails Overlap { .. } or fails BlockedBrush { .. } {
    run_job never called and keep never called
  }

  // A stop is about this job, and gives the cause that ended it.
  claim if fails Stopped(stopped) {
    stopped.is_about(job)
      and if stopped.cause is :not_recorded {
        keep returned false
      } else {
        Sender.send failed stopped.cause
      }
  }

  // A peg is placed exactly when the command to set it was acknowledged, and in doubt exactly when
  // that's the command that wasn't. The gantry was never told to set one that remains.
  claim if fails Stopped(stopped) {
    every peg: Point {
      stopped.placed.has(peg) == Sender.send(command: :set_peg(peg)) returned _
    }
  }

  claim if fails Stopped(stopped) {
    every peg: Point {
      (stopped.in_doubt == peg) == Sender.send(command: :set_peg(peg)) failed _
    }
  }

  claim if fails Stopped(stopped) {
    every peg in stopped.remaining { Sender.send(command: :set_peg(peg)) never called }
  }

  // A hole counts as drilled exactly when the command to drill it was acknowledged.
  claim if fails Stopped(stopped) {
    every hole: Point {
      stopped.has_drilled(hole) == Sender.send(command: :drill(hole)) returned _
    }
  }

  // The gantry is never told to drill a hole that's there already.
  claim before Sender.send(_, command) { not (command is :drill(hole) and job.drilled.has(hole)) }

  // A keeper that fails is the reason that's given.
  claim fails Stopped { cause: :not_recorded, .. } == keep returned false

  plan = job.plan()
  var writer = RecordWriter.new()
  run_job(job, plan, patience, event => keeper(writer.entry_for(event))) catch halt {
    fail report(job, plan, halt)
  }
}

// The keeper of a job that needs no record.
pub fn keep_nothing(_entry: Entry) -> Bool { true }
