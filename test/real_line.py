#!/usr/bin/env python3
"""Runs the demo over a pseudo-terminal, against a gantry written from README.md's protocol."""

import os
import select
import struct
import subprocess
import tempfile
import tty
import zlib

BODY = struct.Struct(">BBIcHH")
ACKNOWLEDGED, JAMMED = 0x01, 0x10


def encode(kind, sequence, opcode, x, y):
    body = BODY.pack(0xA5, kind, sequence, opcode, x, y)
    return body + struct.pack(">I", zlib.crc32(body))


class Gantry:
    """It keeps its line, its board and its last request from one job to the next."""

    def __init__(self, jam_after=None, unplug_after=None):
        self.jam_after, self.unplug_after = jam_after, unplug_after
        self.line, self.device = os.openpty()
        tty.setraw(self.device)
        self.last_request = self.last_reply = self.next_sequence = self.head = None
        self.is_raised, self.holes, self.standing = False, [], []
        self.job_ids = set()
        self.late_replies = b""  # These go out just before the next reply.

    def reply_to(self, frame):
        _, _, sequence, opcode, x, y = BODY.unpack(frame[:11])
        assert frame == encode(0, sequence, opcode, x, y)
        if frame == self.last_request and opcode != b"B":
            return self.last_reply

        assert sequence == (0 if opcode == b"B" else self.next_sequence)
        if opcode == b"B":
            self.job_ids.add(frame[7:11])

        kind = JAMMED if len(self.standing) == self.jam_after else ACKNOWLEDGED
        if kind == ACKNOWLEDGED:
            self.carry_out(opcode, (x, y))

        self.last_request, self.last_reply = frame, encode(kind, sequence, opcode, x, y)
        self.next_sequence = sequence + 1

        # Some replies are cut short, so that the command has to be resent.
        return self.last_reply[:9] if sequence % 101 == 5 else self.last_reply

    def carry_out(self, opcode, place):
        if opcode in b"RL":
            self.is_raised = opcode == b"R"
        elif opcode == b"T":
            assert self.is_raised or not self.standing
            self.head = place
        elif opcode in b"DS":
            assert self.head == place and not self.is_raised
            assert (place in self.holes) == (opcode == b"S")
            (self.holes if opcode == b"D" else self.standing).append(place)


def run(demo, gantry, pegs):
    """Returns the demo's exit code, and what it printed."""
    device = os.ttyname(gantry.device)
    command = [demo, "--pegs", str(pegs), "--device", device, "--reply-timeout", "200ms"]
    client = subprocess.Popen(command, stdout=subprocess.PIPE, stderr=subprocess.STDOUT, text=True)
    pending = b""
    try:
        while client.poll() is None:
            if select.select([gantry.line], [], [], 0.05)[0]:
                pending += os.read(gantry.line, 4096)
            if len(pending) < 15:
                continue

            frame, pending = pending[:15], pending[15:]
            if len(gantry.standing) == gantry.unplug_after and frame != gantry.last_request:
                os.close(gantry.line)
                break

            os.write(gantry.line, gantry.late_replies + gantry.reply_to(frame))
            gantry.late_replies = b""

        output = client.communicate(timeout=30)[0]
    finally:
        client.kill()

    return client.returncode, output


with tempfile.TemporaryDirectory() as folder:
    demo = os.path.join(folder, "ring")
    subprocess.run(["stet", "build", "demo/main.stet", "--dev", "-o", demo], check=True)

    gantry = Gantry()
    code, output = run(demo, gantry, 300)
    assert (code, output) == (0, "set 300 pegs\n"), output
    assert len(gantry.standing) == len(set(gantry.standing)) == 300

    code, output = run(demo, Gantry(jam_after=5), 12)
    assert code == 1 and "the gantry jammed, with 5 of 12 pegs set" in output, output

    code, output = run(demo, Gantry(unplug_after=3), 12)
    assert code == 1 and "the line to the gantry closed, with 3 of 12 pegs set" in output, output

    # A job that jams at B can be started again, though its first command is the same as the last.
    gantry = Gantry(jam_after=0)
    code, output = run(demo, gantry, 12)
    assert code == 1 and "the gantry jammed, with 0 of 12 pegs set" in output, output
    assert gantry.last_request[:7] == encode(0, 0, b"B", 0, 0)[:7]

    # The line also holds a second refusal, as it would if B had been resent, and a third arrives
    # once the next job has sent its own B.
    os.write(gantry.line, gantry.last_reply)
    gantry.late_replies = gantry.last_reply
    gantry.jam_after = None
    code, output = run(demo, gantry, 12)
    assert (code, output) == (0, "set 12 pegs\n"), output
    assert len(gantry.standing) == len(set(gantry.standing)) == 12

    # Each run of the program drew its own id.
    assert len(gantry.job_ids) == 2 and bytes(4) not in gantry.job_ids
