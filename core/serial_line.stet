// The real line to a gantry.

part of peg_gantry

import net

// Provides Gantry over a serial device that the caller has opened in raw mode, or over a TCP bridge
// to one.
pub type SerialLine { device: net.Conn }

pub fn SerialLine.new(take device: net.Conn) -> SerialLine { SerialLine { device } }

// These take `edit self` so that two tasks can't share a line, and mix up their jobs' frames.
pub SerialLine is Gantry {
  fn write(edit self, bytes: [u8]) -> Gantry.write uses network.io {
    claim before Net.write(_, written) { written == bytes }
    claim Net.write.calls.size == 1

    match Net.write(@device, bytes) {
      :sent => :sent
      :closed | :malformed => :closed
      :timed_out | :canceled => :canceled
    }
  }

  fn read(edit self) -> Gantry.read uses network.io {
    var bytes = List<u8>()
    match Net.read(@device, edit bytes, 4096) {
      :ok(_) => :received(bytes)
      :closed | :malformed => :closed
      :timed_out | :canceled => :canceled
    }
  }
}
