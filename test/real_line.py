#!/usr/bin/env python3
"""Runs the demo over a pseudo-terminal, against a gantry written from README.md's protocol."""

import os
import select
import struct
import subprocess
import tempfile
import tty
import zlib

BODY = struct.Struct(">BBIcHH")
ACKNOWLEDGED, JAMMED = 0x01, 0x10


def encode(kind, sequence, opcode, x, y):
    body = BODY.pack(0xA5, kind, sequence, opcode, x, y)
    return body + struct.pack(">I", zlib.crc32(body))


def run(demo, pegs, jam_after=None, unplug_after=None):
    """Returns the demo's exit code, what it printed, and the pegs that the gantry set."""
    line, device = os.openpty()
    tty.setraw(device)
    command = [demo, "--pegs", str(pegs), "--device", os.ttyname(device), "--reply-timeout", "200ms"]
    client = subprocess.Popen(command, stdout=subprocess.PIPE, stderr=subprocess.STDOUT, text=True)
    pending, last, head, is_raised, holes, standing = b"", None, None, False, [], []
    try:
        while client.poll() is None:
            if select.select([line], [], [], 0.05)[0]:
                pending += os.read(line, 4096)
            if len(pending) < 15:
                continue

            frame, pending = pending[:15], pending[15:]
            _, _, sequence, opcode, x, y = BODY.unpack(frame[:11])
            assert frame == encode(0, sequence, opcode, x, y)
            if last is not None and frame == last[0]:
                os.write(line, last[1])
                continue

            assert sequence == (0 if last is None else BODY.unpack(last[0][:11])[2] + 1)
            if len(standing) == unplug_after:
                os.close(line)
                break

            kind = JAMMED if len(standing) == jam_after else ACKNOWLEDGED
            if kind == ACKNOWLEDGED and opcode in b"RL":
                is_raised = opcode == b"R"
            elif kind == ACKNOWLEDGED and opcode == b"T":
                assert is_raised or not standing
                head = (x, y)
            elif kind == ACKNOWLEDGED and opcode in b"DS":
                assert head == (x, y) and not is_raised and (head in holes) == (opcode == b"S")
                (holes if opcode == b"D" else standing).append(head)

            reply = encode(kind, sequence, opcode, x, y)
            last = (frame, reply)

            # Some replies are cut short, so that the command has to be resent.
            os.write(line, reply[:9] if sequence % 101 == 5 else reply)

        output = client.communicate(timeout=30)[0]
    finally:
        client.kill()

    return client.returncode, output, standing


with tempfile.TemporaryDirectory() as folder:
    demo = os.path.join(folder, "ring")
    subprocess.run(["stet", "build", "demo/main.stet", "--dev", "-o", demo], check=True)

    code, output, standing = run(demo, 300)
    assert (code, output) == (0, "set 300 pegs\n"), output
    assert len(standing) == len(set(standing)) == 300

    code, output, standing = run(demo, 12, jam_after=5)
    assert code == 1 and "the gantry jammed, with 5 of 12 pegs set" in output, output

    code, output, standing = run(demo, 12, unplug_after=3)
    assert code == 1 and "the line to the gantry closed, with 3 of 12 pegs set" in output, output
