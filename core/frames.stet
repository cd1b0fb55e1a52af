// The frames that the client and the gantry send each other. README.md has their layout.

import crc
import ./geometry { Point }

must not panic

pub type Command =
  | begin           // Starts a job, whose next command is number 1.
  | raise           // Lifts the head above the tops of the pegs.
  | lower           // Brings the head down to drilling height.
  | travel(Point)   // Moves the head in a straight line, at the height that it has.
  | drill(Point)    // Drills a hole. The head has to be there, and lowered.
  | set_peg(Point)  // Sets a peg. The head has to be there, and lowered.

pub type Refusal = jammed | out_of_reach | out_of_position | out_of_sequence

// The client sends requests. The gantry's reply repeats the rest of the request's frame.
pub type Kind = request | acknowledged | refused(Refusal)

pub data Frame {
  kind: Kind,
  sequence: u32,
  command: Command,
  job_id: u32 = 0,  // Tells one job's `:begin` from another's. No other command has room for it.
} where command is :begin or job_id == 0

pub const frame_size = 15

const start_byte: u8 = 0xa5
const checksum_at = 11

pub fn Frame.encode(self) -> List<u8> {
  claim result.size == frame_size

  var bytes: List<u8> = [start_byte, kind_code(@kind)]
  bytes.put_be32(@sequence)
  bytes.push(opcode_of(@command))
  match @command {
    :begin => bytes.put_be32(@job_id)
    :raise | :lower => bytes.put_be32(0)
    :travel(place) | :drill(place) | :set_peg(place) => {
      bytes.put_be16(place.x)
      bytes.put_be16(place.y)
    }
  }

  bytes.put_be32(crc.crc32(0, bytes))
  bytes
}

// Returns none unless the bytes are exactly one undamaged frame.
pub fn Frame.decode(bytes: [u8]) -> Frame? {
  // A frame is accepted only when its checksum matches.
  claim if result is not none {
    bytes.size == 15 and bytes.be32(11) == crc.crc32(0, bytes[..11])
  }

  if bytes.size != frame_size or bytes[0] != start_byte { return none }
  if bytes.be32(checksum_at) != crc.crc32(0, bytes[..checksum_at]) { return none }

  place = Point { x: try bytes.be16(7), y: try bytes.be16(9) }
  command = try command_of(bytes[6], place)
  Frame {
    kind: try kind_of(bytes[1]),
    sequence: try bytes.be32(2),
    command,
    job_id: if command is :begin { try bytes.be32(7) } else { 0 },
  }
}

pub proof fn decoding_undoes_encoding(frame: Frame) { claim Frame.decode(frame.encode()) == frame }

table kind_code(kind: Kind) -> u8 {
  :request                   => 0x00
  :acknowledged              => 0x01
  :refused(:jammed)          => 0x10
  :refused(:out_of_reach)    => 0x11
  :refused(:out_of_position) => 0x12
  :refused(:out_of_sequence) => 0x13
}

table kind_of(code: u8) -> Kind? {
  0x00 => :request
  0x01 => :acknowledged
  0x10 => :refused(:jammed)
  0x11 => :refused(:out_of_reach)
  0x12 => :refused(:out_of_position)
  0x13 => :refused(:out_of_sequence)
  else => none
}

table opcode_of(command: Command) -> u8 {
  :begin      => 'B'
  :raise      => 'R'
  :lower      => 'L'
  :travel(_)  => 'T'
  :drill(_)   => 'D'
  :set_peg(_) => 'S'
}

fn command_of(opcode: u8, place: Point) -> Command? {
  match opcode {
    'B' => :begin
    'R' => :raise
    'L' => :lower
    'T' => :travel(place)
    'D' => :drill(place)
    'S' => :set_peg(place)
    else => none
  }
}

// Finds the frames in a stream of bytes, which may arrive in any pieces and with noise between
// them.
pub type FrameReader { pending: List<u8> = [], at: Size = 0 } where at <= pending.size

pub fn FrameReader.new() -> FrameReader { FrameReader {} }

pub fn FrameReader.push(edit self, bytes: [u8]) {
  claim @pending[@at..] == (old @pending)[old @at..] + bytes

  // It keeps no more used bytes than unused ones.
  claim @at <= @pending.size - @at

  // Dropping the used bytes copies the others, so that waits until they're at least half.
  if @at >= @pending.size - @at {
    self = FrameReader { pending: concat([@pending[@at..], bytes]) }
  } else {
    @pending.extend(bytes)
  }
}

// Returns the next undamaged frame, or none if that takes more bytes.
pub fn FrameReader.next(edit self) -> Frame? {
  claim if result is some(frame) {
    @at >= frame_size and Frame.decode(@pending[@at - frame_size..@at]) == frame
  }

  // It reads no byte twice, and passes over no frame.
  claim @pending == old @pending and @at - bytes_in(result) >= old @at
  claim every start in old @at..@at - bytes_in(result) {
    start + frame_size <= @pending.size
      and Frame.decode(@pending[start..start + frame_size]) is none
  }

  claim if result is none { @pending.size - @at < frame_size }

  while @pending.size - @at >= frame_size {
    if Frame.decode(@pending[@at..@at + frame_size]) is some(frame) {
      @at += frame_size
      return frame
    }

    // Only one byte is skipped, since a good frame may start inside one that was cut short.
    @at += 1
  }

  none
}

spec fn bytes_in(found: Frame?) -> Int {
  if found is none { 0 } else { frame_size }
}
