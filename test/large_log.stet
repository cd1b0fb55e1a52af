// Times the frame reader on a long log, which a test can't do on its simulated clock.

import error
import peg_gantry { Frame, FrameReader }

const frame_count = 120_000

fn request(number: Size) -> Frame {
  Frame { kind: :request, sequence: u32(number), command: :raise }
}

fn main() {
  log = List.filled_by(frame_count, number => request(number).encode()).join([])
  var reader = FrameReader.new(), found = List<Frame>()
  start = Clock.monotonic()
  for piece in log.chunks(1) { reader.push(piece) }
  while reader.next() is some(frame) { found.push(frame) }

  took = Clock.monotonic() - start
  Console.print("found {found.size.with_commas()} frames in {took}")
  if found != List.filled_by(frame_count, request) or took >= 1s {
    fail error.other("those are the wrong frames, or it took a second or more")
  }
}
