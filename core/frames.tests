import codec

fn bytes_of(hex: Str) -> List<u8> { codec.from_hex(hex) else panic("the test's hex is wrong") }

fn read_all(edit reader: FrameReader) -> List<Frame> {
  var frames = List<Frame>()
  while reader.next() is some(frame) { frames.push(frame) }
  frames
}

const sample = Frame {
  kind: :request,
  sequence: 258,
  command: :travel(Point { x: 1000, y: 65535 }),
}

// These bytes were made with Python's struct and zlib.
test "frames have the documented layout" {
  (frame, hex) = each(
    (Frame { kind: :request, sequence: 0, command: :begin }, "a500000000004200000000c99eaccf"),
    (
      Frame { kind: :acknowledged, sequence: 0, command: :begin, job_id: 0x1234_5678 },
      "a5010000000042123456784d111675",
    ),
    (sample, "a500000001025403e8ffffc6e3585b"),
    (
      Frame { kind: :acknowledged, sequence: 7, command: :set_peg(Point { x: 1, y: 2 }) },
      "a50100000007530001000289154260",
    ),
    (
      Frame {
        kind: :refused(:jammed),
        sequence: 0xffff_ffff,
        command: :drill(Point { x: 3, y: 4 }),
      },
      "a510ffffffff44000300047dad4996",
    ),
  )

  expect codec.hex(frame.encode()) == hex
  expect Frame.decode(bytes_of(hex)) == frame
}

test "an unknown kind or command isn't a frame, even with a good checksum" {
  expect Frame.decode(bytes_of("a502000000004200000000cd6b7cf2")) is none
  expect Frame.decode(bytes_of("a500000000005a00000000990e708c")) is none
}

test "the bytes that hold a job's id aren't read from a raise" {
  expect Frame.decode(bytes_of("a501000000015212345678e6ad5252"))
    == Frame { kind: :acknowledged, sequence: 1, command: :raise }
}

test "a change to any one byte is caught" (frame: Frame, flips: u8) {
  for at in 0..frame_size {
    var bytes = frame.encode()
    bytes[at] ^= flips
    expect Frame.decode(bytes) == if flips == 0 { some(frame) } else { none }
  }
}

test "too few or too many bytes aren't a frame" {
  expect Frame.decode(sample.encode()[..each(0..frame_size)]) is none
  expect Frame.decode(sample.encode() + [0]) is none
}

type PieceSize = Int where 1 <= it <= 40

test "frames are found among noise, in pieces of any size" (
  sent: List<(List<u8>, Frame)>,
  piece_size: PieceSize,
) {
  stream = sent.flat_map(((noise, frame)) => noise + frame.encode())
  var reader = FrameReader.new(), found = List<Frame>()
  for piece in stream.chunks(piece_size) {
    reader.push(piece)
    found.append(read_all(edit reader))
  }

  expect found == sent.map(((_, frame)) => frame)
}

test "a frame that was cut short doesn't hide the next one" {
  var reader = FrameReader.new()
  reader.push(sample.encode()[..each(0..frame_size)])
  reader.push(sample.encode())
  expect read_all(edit reader) == [sample]
}
