// Times the frame reader on a long log, which a test can't do on its simulated clock.

import error
import peg_gantry { Frame, FrameReader }

const frame_count = 120_000

fn request(number: Size) -> Frame {
  Frame { kind: :request, sequence: u32(number), command: :raise }
}

fn main() {
  frames = List.filled_by(frame_count, request)
  log = frames.flat_map(frame => frame.encode())
  for piece_size in [log.size, 4096, 31, 16, 15, 14, 1] {
    // Taking too few leaves the reader with used bytes and a backlog at once.
    for pushes_per_take in [log.size + 1, 1000, 30, 2, 1] {
      start = Clock.monotonic()
      found = read_log(log, piece_size, pushes_per_take)
      took = Clock.monotonic() - start
      Console.print("pieces of {piece_size}, taking a frame after every {pushes_per_take}: {took}")
      if found != frames or took >= 1s {
        fail error.other("those are the wrong frames, or it took a second or more")
      }
    }
  }
}

// The frames that aren't taken on the way are taken at the end.
fn read_log(log: [u8], piece_size: Int, pushes_per_take: Int) -> List<Frame> {
  var reader = FrameReader.new(), found = List<Frame>(), pushes = 0
  for piece in log.chunks(piece_size) {
    reader.push(piece)
    pushes += 1
    if pushes % pushes_per_take == 0 and reader.next() is some(frame) { found.push(frame) }
  }

  while reader.next() is some(frame) { found.push(frame) }
  found
}
