// Makes frames, and reads those that a test has sent.

import ../../peg_gantry { Command, Frame, Gantry, Kind }

pub fn request(sequence: u32, command: Command, job_id: u32 = 0) -> List<u8> {
  Frame { kind: :request, sequence, command, job_id }.encode()
}

pub fn reply(kind: Kind, sequence: u32, command: Command, job_id: u32 = 0) -> List<u8> {
  Frame { kind, sequence, command, job_id }.encode()
}

pub fn frame_in(bytes: [u8]) -> Frame { Frame.decode(bytes) else panic("it's one whole frame") }

pub fn sent_frames() -> List<Frame> { Gantry.write.calls.map(call => frame_in(call.args.bytes)) }

pub fn sent_commands() -> List<Command> { sent_frames().map(frame => frame.command) }

// A fault that hits every second frame at the most, so that a job can get through.
pub type FaultPeriod = Int where 2 <= it <= 6
