// A client for a gantry that drills a board and sets wooden pegs in it.

pub module

part core/reading, core/stopping, core/proofs/stopping

import clock { random_id }
import net
import tasks
import ./core/frames
import ./core/geometry
import ./core/machine { pegs_set_by }
import ./core/planning { has_room, is_brush_blocked }
import ./core/record { RecordWriter }

must only panic explicitly

pub type Point = geometry.Point
pub type Radius = geometry.Radius
pub type Job = planning.Job
pub type Brush = planning.Brush
pub type HolesPerVisit = planning.HolesPerVisit
pub type Overlap = planning.Overlap
pub type BlockedBrush = planning.BlockedBrush

pub type Command = frames.Command
pub type Refusal = frames.Refusal
pub type Kind = frames.Kind
pub type Frame = frames.Frame
pub type FrameReader = frames.FrameReader

pub type Entry = record.Entry
pub type Event = record.Event
pub type Progress = record.Progress

// The serial line to one gantry, which carries one job at a time.
pub port Gantry {
  write(bytes: [u8]) within forever -> sent | closed

  // Waits for the next bytes, which needn't be a whole frame. One that times out takes none.
  read() within forever -> received(List<u8>) | closed
}

// Provides Gantry over a serial device that the caller has opened in raw mode, or over a TCP bridge
// to one.
pub type SerialLine { device: net.Conn }

pub fn SerialLine.new(take device: net.Conn) -> SerialLine { SerialLine { device } }

// These take `edit self` so that two tasks can't share a line, and mix up their jobs' frames.
pub SerialLine is Gantry {
  fn write(edit self, bytes: [u8]) -> Gantry.write uses network.io {
    claim before Net.write(_, written) { written == bytes }
    claim Net.write.calls.size == 1

    match Net.write(@device, bytes) {
      :sent => :sent
      :closed | :malformed => :closed
      :timed_out | :canceled => :canceled
    }
  }

  fn read(edit self) -> Gantry.read uses network.io {
    var bytes = List<u8>()
    match Net.read(@device, edit bytes, 4096) {
      :ok(_) => :received(bytes)
      :closed | :malformed => :closed
      :timed_out | :canceled => :canceled
    }
  }
}

pub type Tries = Int where it >= 1

// The gantry replies once it has finished a command, so `reply_timeout * max_tries` has to be
// longer than its slowest one. A resend that comes too early does no harm.
pub data Patience { reply_timeout: Duration = 2s, max_tries: Tries = 10 }

// Drills the job's holes and sets its pegs. Nothing is sent if it fails with an Overlap or a
// BlockedBrush.
//
// `keeper` stores each entry of the job's record, and returns whether it did. An entry for `:job`
// has to replace any earlier record all at once, and the others are appended.
pub fn set_pegs(
  job: Job,
  patience: Patience = Patience {},
  keeper: fn(Entry) -> Bool = keep_nothing,
) fails Overlap | BlockedBrush | Stopped uses Gantry, Random, tasks {
  // All that's sent or recorded is one run of this job's plan.
  claim before run_job(given_job, commands, given_patience, _) {
    given_job == job
      and given_patience == patience
      and job.plan() returns planned
      and commands == planned
  }

  claim run_job.calls.size <= 1
  claim if succeeds { run_job returned _ }
  claim never uses Gantry except [run_job]
  claim never uses keep except [run_job]
  claim fails Overlap { .. } == not has_room(job)
  claim fails BlockedBrush { .. } == (has_room(job) and is_brush_blocked(job))
  claim if fails Overlap { .. } or fails BlockedBrush { .. } {
    run_job never called and keep never called
  }

  // A stop is about this job, and gives the cause that ended it.
  claim if fails Stopped(stopped) {
    stopped.is_about(job)
      and if stopped.cause is :not_recorded {
        keep returned false
      } else {
        Sender.send failed stopped.cause
      }
  }

  // A peg is placed exactly when the command to set it was acknowledged, and in doubt exactly when
  // that's the command that wasn't. The gantry was never told to set one that remains.
  claim if fails Stopped(stopped) {
    every peg: Point {
      stopped.placed.has(peg) == Sender.send(command: :set_peg(peg)) returned _
    }
  }

  claim if fails Stopped(stopped) {
    every peg: Point {
      (stopped.in_doubt == peg) == Sender.send(command: :set_peg(peg)) failed _
    }
  }

  claim if fails Stopped(stopped) {
    every peg in stopped.remaining { Sender.send(command: :set_peg(peg)) never called }
  }

  // A hole counts as drilled exactly when the command to drill it was acknowledged.
  claim if fails Stopped(stopped) {
    every hole: Point {
      stopped.has_drilled(hole) == Sender.send(command: :drill(hole)) returned _
    }
  }

  // The gantry is never told to drill a hole that's there already.
  claim before Sender.send(_, command) { not (command is :drill(hole) and job.drilled.has(hole)) }

  // A keeper that fails is the reason that's given.
  claim fails Stopped { cause: :not_recorded, .. } == keep returned false

  plan = job.plan()
  var writer = RecordWriter.new()
  run_job(job, plan, patience, event => keeper(writer.entry_for(event))) catch halt {
    fail report(job, plan, halt)
  }
}

// The keeper of a job that needs no record.
pub fn keep_nothing(_entry: Entry) -> Bool { true }

// Where a job stopped, as counts of its commands, and why.
type Halt { acknowledged: Size, tried: Int, cause: Cause }
  claim @acknowledged <= @tried <= @acknowledged + 1
  claim @cause is not :not_recorded or @tried == @acknowledged

// The command at this position was tried, and wasn't acknowledged.
fn Halt.at_command(at: Size, cause: Cause) -> Halt {
  proved require cause is not :not_recorded

  Halt { acknowledged: at, tried: at + 1, cause }
}

// A keeper stops a job between two commands.
fn Halt.by_keeper(acknowledged: Size) -> Halt {
  Halt { acknowledged, tried: acknowledged, cause: :not_recorded }
}

// A claim can't speak of a parameter's calls, so this gives them a name.
fn keep(event: Event, store: fn(Event) -> Bool) -> Bool { store(event) }

spec fn was_kept(event: Event) -> Bool { keep(event: event) returned true }

// Sends a job's commands, and keeps its record. `store` adds an event to that, and returns whether
// it did.
fn run_job(job: Job, commands: [Command], patience: Patience, store: fn(Event) -> Bool) fails Halt {
  // The commands go out in order, each only after all the earlier ones were acknowledged.
  claim before Sender.send(sender, command) {
    sender.next_number == Sender.send.calls.size
      and commands.get(sender.next_number) == command
      and Sender.send never failed
  }

  claim before Sender.send(sender, _) { sender.patience == patience }
  claim succeeds == (Sender.send never failed and keep never returned false)
  claim if succeeds { Sender.send.calls.size == commands.size }
  claim if fails Halt { acknowledged, tried, .. } {
    tried <= commands.size
      and tried == Sender.send.calls.size
      and (tried > acknowledged) == Sender.send failed _
  }

  claim if succeeds {
    every command: Command {
      Sender.send(command: command) returned _ == commands.has(command)
    }
  }

  claim fails Halt { cause: :not_recorded, .. } == keep returned false
  claim if fails Halt { cause, .. } { cause is :not_recorded or Sender.send failed cause }

  claim if fails Halt { acknowledged, tried, .. } {
    every command: Command {
      Sender.send(command: command) returned _ == commands[..acknowledged].has(command)
        and Sender.send(command: command) failed _ == commands[acknowledged..tried].has(command)
        and Sender.send(command: command) called == commands[..tried].has(command)
    }
  }

  claim never uses Gantry except [Sender.send]

  // The record starts with this job, before anything is sent, and ends once all was acknowledged.
  claim before keep(event, _) { (event is :job(_)) == keep never called }
  claim before Sender.send(_, _) { was_kept(:job(job)) }
  claim if succeeds { was_kept(:finished) }

  // A keeper that fails stops the job.
  claim before Sender.send(_, _) { keep never returned false }

  // A peg that may be standing is always in the record.
  claim before Sender.send(_, command) { command is not :set_peg(peg) or was_kept(:setting(peg)) }

  // The record is never behind when a command goes out, or when they've all been acknowledged.
  claim before Sender.send(_, _) { is_record_up_to_date() }
  claim if succeeds { is_record_up_to_date() }

  // It never lists work that the gantry hasn't acknowledged.
  claim before keep(event, _) {
    match event {
      :drilled(hole) => Sender.send(command: :drill(hole)) returned _
      :set(peg) => Sender.send(command: :set_peg(peg)) returned _
      :setting(peg) => commands.get(Sender.send.calls.size) == :set_peg(peg)
      :job(_) => event == :job(job)
      :finished => Sender.send.calls.size == commands.size
        and Sender.send never failed
        and is_record_up_to_date()
    }
  }

  if not keep(:job(job), store) { fail Halt.by_keeper(0) }

  var sender = Sender.start(patience)
  for at, command in commands {
    if command is :set_peg(peg) and not keep(:setting(peg), store) { fail Halt.by_keeper(at) }

    sender.send(command) catch cause { fail Halt.at_command(at, cause) }

    if event_after(command) is some(event) and not keep(event, store) {
      fail Halt.by_keeper(at + 1)
    }
  }

  if not keep(:finished, store) { fail Halt.by_keeper(commands.size) }
}

spec fn is_record_up_to_date() -> Bool {
  every place: Point {
    Sender.send(command: :drill(place)) returned _ == was_kept(:drilled(place))
      and Sender.send(command: :set_peg(place)) returned _ == was_kept(:set(place))
  }
}

// What goes in the record once this command is acknowledged.
fn event_after(command: Command) -> Event? {
  match command {
    :drill(hole) => :drilled(hole)
    :set_peg(peg) => :set(peg)
    :begin | :raise | :lower | :travel(_) => none
  }
}

// Sends one job's commands, and numbers them from 0.
type Sender { patience: Patience, reader: FrameReader, next_number: Size }

fn Sender.start(patience: Patience) -> Sender {
  // This keeps a caller's `backoff.retry` from starting the job again on a half-finished board.
  tasks.mark_side_effect()
  Sender { patience, reader: FrameReader.new(), next_number: 0 }
}

// Fails unless the gantry acknowledges the command.
fn Sender.send(edit self, command: Command) fails Cause {
  // It makes one request, for this command, and its outcome is that request's.
  claim before deliver(request, _, patience) {
    request.kind is :request
      and request.sequence == old @next_number
      and request.command == command
      and patience == old @patience
  }

  claim deliver.calls.size == 1
  claim succeeds == deliver returned _
  claim if fails Cause(cause) { deliver failed cause }
  claim never uses Gantry except [deliver]

  // A `:begin` has an id that was drawn just now, so no earlier job's reply can pass for its own.
  // Replies keep their order, so once it has that, the earlier jobs' are all behind it.
  claim before deliver(request, _, _) {
    command is not :begin or any new_job_id() returned drawn { request.job_id == drawn }
  }

  sequence = u32.of(@next_number) else panic("a plan has fewer than 2^32 commands")
  job_id = if command is :begin { new_job_id() } else { 0 }
  @next_number += 1
  deliver(Frame { kind: :request, sequence, command, job_id }, edit @reader, @patience)
}

// It's never 0, which is what a gantry that doesn't repeat the id would reply with.
fn new_job_id() -> u32 {
  claim any random_id(limit) returned drawn { limit == 0xffff_ffff and result == drawn + 1 }

  u32(1 + random_id(u32.max_value()))
}

// Sends a request until the gantry replies, and fails unless that's an acknowledgment.
fn deliver(request: Frame, edit reader: FrameReader, patience: Patience) fails Cause {
  // A resend is the same frame again, which is how the gantry knows not to repeat the work.
  claim before Gantry.write(bytes) { bytes == request.encode() }
  claim Gantry.write.calls.size <= patience.max_tries

  // It succeeds exactly on an acknowledgment of this very command.
  claim succeeds == has_heard(:acknowledged, request)

  // A refusal is always passed on, and never made up.
  claim every refusal: Refusal {
    fails Cause.refused(refusal) == has_heard(:refused(refusal), request)
  }

  // Any other failure is about the line or the task.
  claim never fails Cause.not_recorded
  claim never fails Cause.interrupted

  // It gives up on a silent gantry only after the last try.
  claim if fails Cause.no_reply { Gantry.write.calls.size == patience.max_tries }

  // It blames the line only if that closed or broke.
  claim if fails Cause.disconnected {
    Gantry.write returned :closed | :malformed or Gantry.read returned :closed | :malformed
  }

  // Once the gantry has replied, nothing more is sent.
  claim before Gantry.write(_) {
    every kind: Kind { kind is :request or not has_heard(kind, request) }
  }

  // The replies are looked for in all that came from the gantry, and in nothing else.
  claim before FrameReader.push(_, bytes) { last Gantry.read returned :received(bytes) }
  claim after Gantry.read returned :received(bytes) { FrameReader.push(bytes: bytes) called }

  for _ in 0..patience.max_tries {
    is_acknowledged =
      tasks.limit_waits(patience.reply_timeout, () => try_once(request, edit reader))
    if is_acknowledged { return }
    if tasks.is_canceled() { fail :canceled }
  }

  fail :no_reply
}

spec fn has_heard(kind: Kind, request: Frame) -> Bool {
  any FrameReader.next(_) returned found {
    found is some(frame)
      and (frame.kind, frame.sequence, frame.command, frame.job_id)
        == (kind, request.sequence, request.command, request.job_id)
  }
}

// Returns true if the request is acknowledged, and false if the time runs out first.
fn try_once(request: Frame, edit reader: FrameReader) -> Bool fails Cause {
  match Gantry.write(request.encode()) {
    :sent => {}
    :timed_out | :canceled => return false
    :closed | :malformed => fail :disconnected
  }

  loop {
    while reader.next() is some(frame) {
      // Anything else is a late reply to an earlier command or job, or the line's echo of a
      // request.
      if not is_reply_to(frame, request) { continue }
      if frame.kind is :refused(refusal) { fail :refused(refusal) }
      return true
    }

    match Gantry.read() {
      :received(bytes) => reader.push(bytes)
      :timed_out | :canceled => return false
      :closed | :malformed => fail :disconnected
    }
  }
}

fn is_reply_to(frame: Frame, request: Frame) -> Bool {
  frame.kind != :request and frame == Frame { ..request, kind: frame.kind }
}
