// The gantry's serial device, which only one run at a time may use.

import error
import exec
import io
import peg_gantry { SerialLine }

// Keeps other runs off the device until the result is dropped, or the program dies. `io.lock` won't
// do, since it makes a file in place of a device that's unplugged.
pub fn lock_device(path: Path) -> io.File {
  device = io.open_to_write(path, create: false)
  device.lock(0s) catch io.Error { reason: :busy, .. } {
    fail error.other("the device {path} is in use by another run")
  }

  device
}

pub fn open_line(path: Path) -> SerialLine {
  match Exec.open_stream(path, :both) {
    :ok(device) => SerialLine.new(device)
    :failed(reason) => fail io.error(path, reason)
  }
}
