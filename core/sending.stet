// Gets each command to the gantry, by resending it until the reply that matches it arrives.

part of peg_gantry

import clock { random_id }
import tasks

// Sends one job's commands, and numbers them from 0.
type Sender { patience: Patience, reader: FrameReader, next_number: Size }

fn Sender.start(patience: Patience) -> Sender {
  // This keeps a caller's `backoff.retry` from starting the job again on a half-finished board.
  tasks.mark_side_effect()
  Sender { patience, reader: FrameReader.new(), next_number: 0 }
}

// Fails unless the gantry acknowledges the command.
fn Sender.send(edit self, command: Command) fails Cause {
  // It makes one request, for this command, and its outcome is that request's.
  claim before deliver(request, _, patience) {
    request.kind is :request
      and request.sequence == old @next_number
      and request.command == command
      and patience == old @patience
  }

  claim deliver.calls.size == 1
  claim succeeds == deliver returned _
  claim if fails Cause(cause) { deliver failed cause }
  claim never uses Gantry except [deliver]

  // A `:begin` has an id that was drawn just now, so no earlier job's reply can pass for its own.
  // Replies keep their order, so once it has that, the earlier jobs' are all behind it.
  claim before deliver(request, _, _) {
    command is not :begin or any new_job_id() returned drawn { request.job_id == drawn }
  }

  sequence = u32.of(@next_number) else panic("a plan has fewer than 2^32 commands")
  job_id = if command is :begin { new_job_id() } else { 0 }
  @next_number += 1
  deliver(Frame { kind: :request, sequence, command, job_id }, edit @reader, @patience)
}

// It's never 0, which is what a gantry that doesn't repeat the id would reply with.
fn new_job_id() -> u32 {
  claim any random_id(limit) returned drawn { limit == 0xffff_ffff and result == drawn + 1 }

  u32(1 + random_id(u32.max_value()))
}

// Sends a request until the gantry replies, and fails unless that's an acknowledgment.
fn deliver(request: Frame, edit reader: FrameReader, patience: Patience) fails Cause {
  // A resend is the same frame again, which is how the gantry knows not to repeat the work.
  claim before Gantry.write(bytes) { bytes == request.encode() }
  claim Gantry.write.calls.size <= patience.max_tries

  // It succeeds exactly on an acknowledgment of this very command.
  claim succeeds == has_heard(:acknowledged, request)

  // A refusal is always passed on, and never made up.
  claim every refusal: Refusal {
    fails Cause.refused(refusal) == has_heard(:refused(refusal), request)
  }

  // Any other failure is about the line or the task.
  claim never fails Cause.not_recorded
  claim never fails Cause.interrupted

  // It gives up on a silent gantry only after the last try.
  claim if fails Cause.no_reply { Gantry.write.calls.size == patience.max_tries }

  // It blames the line only if that closed or broke.
  claim if fails Cause.disconnected {
    Gantry.write returned :closed | :malformed or Gantry.read returned :closed | :malformed
  }

  // Once the gantry has replied, nothing more is sent.
  claim before Gantry.write(_) {
    every kind: Kind { kind is :request or not has_heard(kind, request) }
  }

  // The replies are looked for in all that came from the gantry, and in nothing else.
  claim before FrameReader.push(_, bytes) { last Gantry.read returned :received(bytes) }
  claim after Gantry.read returned :received(bytes) { FrameReader.push(bytes: bytes) called }

  for _ in 0..patience.max_tries {
    is_acknowledged =
      tasks.limit_waits(patience.reply_timeout, () => try_once(request, edit reader))
    if is_acknowledged { return }
    if tasks.is_canceled() { fail :canceled }
  }

  fail :no_reply
}

spec fn has_heard(kind: Kind, request: Frame) -> Bool {
  any FrameReader.next(_) returned found {
    found is some(frame)
      and (frame.kind, frame.sequence, frame.command, frame.job_id)
        == (kind, request.sequence, request.command, request.job_id)
  }
}

// Returns true if the request is acknowledged, and false if the time runs out first.
fn try_once(request: Frame, edit reader: FrameReader) -> Bool fails Cause {
  match Gantry.write(request.encode()) {
    :sent => {}
    :timed_out | :canceled => return false
    :closed | :malformed => fail :disconnected
  }

  loop {
    while reader.next() is some(frame) {
      // Anything else is a late reply to an earlier command or job, or the line's echo of a
      // request.
      if not is_reply_to(frame, request) { continue }
      if frame.kind is :refused(refusal) { fail :refused(refusal) }
      return true
    }

    match Gantry.read() {
      :received(bytes) => reader.push(bytes)
      :timed_out | :canceled => return false
      :closed | :malformed => fail :disconnected
    }
  }
}

fn is_reply_to(frame: Frame, request: Frame) -> Bool {
  frame.kind != :request and frame == Frame { ..request, kind: frame.kind }
}
