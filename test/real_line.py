#!/usr/bin/env python3
"""Runs the demo over a pseudo-terminal, against a gantry written from README.md's protocol."""

import os
import pathlib
import select
import struct
import subprocess
import tempfile
import time
import tty
import zlib

BODY = struct.Struct(">BBIcHH")
ACKNOWLEDGED, JAMMED = 0x01, 0x10

# Reply timeouts. A run that never resends needs a gantry that cuts no replies short.
RESEND_SOON, NEVER_RESEND = "200ms", "10m"


def encode(kind, sequence, opcode, x, y):
    body = BODY.pack(0xA5, kind, sequence, opcode, x, y)
    return body + struct.pack(">I", zlib.crc32(body))


class Gantry:
    """It keeps its line, its board and its last request from one job to the next."""

    def __init__(self, jam_after=None, unplug_after=None, kill_after=None, cuts_replies=True):
        self.jam_after, self.unplug_after, self.kill_after = jam_after, unplug_after, kill_after
        self.cuts_replies = cuts_replies
        self.line, self.device = os.openpty()
        self.path = os.ttyname(self.device)
        tty.setraw(self.device)
        self.last_request = self.last_reply = self.next_sequence = self.head = None
        self.is_raised, self.holes, self.standing = False, [], []
        self.job_ids, self.frame_count = set(), 0
        self.late_replies = b""  # These go out just before the next reply.

    def reply_to(self, frame):
        self.frame_count += 1
        _, _, sequence, opcode, x, y = BODY.unpack(frame[:11])
        assert frame == encode(0, sequence, opcode, x, y)
        if frame == self.last_request and opcode != b"B":
            return self.last_reply

        assert sequence == (0 if opcode == b"B" else self.next_sequence)
        if opcode == b"B":
            self.job_ids.add(frame[7:11])

        kind = JAMMED if len(self.standing) == self.jam_after else ACKNOWLEDGED
        if kind == ACKNOWLEDGED:
            self.carry_out(opcode, (x, y))

        self.last_request, self.last_reply = frame, encode(kind, sequence, opcode, x, y)
        self.next_sequence = sequence + 1

        # Some replies are cut short, so that the command has to be resent.
        is_cut = self.cuts_replies and sequence % 101 == 5
        return self.last_reply[:9] if is_cut else self.last_reply

    def carry_out(self, opcode, place):
        if opcode in b"RL":
            self.is_raised = opcode == b"R"
        elif opcode == b"T":
            assert self.is_raised or not self.standing
            self.head = place
        elif opcode in b"DS":
            assert self.head == place and not self.is_raised
            assert (place in self.holes) == (opcode == b"S")
            (self.holes if opcode == b"D" else self.standing).append(place)


def command_for(demo, device, pegs, record, reply_timeout=RESEND_SOON):
    command = [demo, "--pegs", str(pegs), "--device", device, "--reply-timeout", reply_timeout]
    return command + (["--record", record] if record else [])


def run(demo, gantry, pegs, record=None, answer="", reply_timeout=RESEND_SOON, before_reply=None):
    """Returns the demo's exit code, and what it printed.

    Each reply is held back while `before_reply` runs.
    """
    command = command_for(demo, gantry.path, pegs, record, reply_timeout)
    typed, keyboard = os.pipe()
    os.write(keyboard, answer.encode())
    os.close(keyboard)
    client = subprocess.Popen(
        command, stdin=typed, stdout=subprocess.PIPE, stderr=subprocess.STDOUT, text=True
    )
    os.close(typed)
    pending = b""
    try:
        while client.poll() is None:
            if select.select([gantry.line], [], [], 0.05)[0]:
                pending += os.read(gantry.line, 4096)
            if len(pending) < 15:
                continue

            frame, pending = pending[:15], pending[15:]
            if len(gantry.standing) == gantry.unplug_after and frame != gantry.last_request:
                os.close(gantry.line)
                break

            reply = gantry.reply_to(frame)
            if len(gantry.standing) == gantry.kill_after:
                gantry.kill_after = None
                client.kill()
                break

            if before_reply:
                before_reply()

            os.write(gantry.line, gantry.late_replies + reply)
            gantry.late_replies = b""

        output = client.communicate(timeout=30)[0]
    finally:
        client.kill()

    return client.returncode, output


def kill_at_fifth_peg(demo, record):
    """Returns a gantry that has set five of twelve pegs, and hasn't acknowledged the last."""
    gantry = Gantry(kill_after=5)
    code, output = run(demo, gantry, 12, record)
    assert code == -9 and len(gantry.standing) == 5, output
    assert output.splitlines() == (
        [f"{holes} of 12 holes and 0 of 12 pegs" for holes in range(1, 13)]
        + [f"12 of 12 holes and {pegs} of 12 pegs" for pegs in range(1, 5)]
    ), output
    return gantry


def run_in_vain(demo, gantry, record):
    """The same as `run`, for a run that has to send nothing and leave the record alone."""
    before = gantry.frame_count, record.read_bytes()
    result = run(demo, gantry, 12, record)
    assert not select.select([gantry.line], [], [], 0)[0]
    assert (gantry.frame_count, record.read_bytes()) == before
    return result


def bytes_in(record):
    return record.read_bytes() if record and record.exists() else None


def expect_refusal(demo, device, record, in_use, gantries):
    """The run has to say what's in use, send nothing and leave the record alone."""
    before = bytes_in(record)
    command = command_for(demo, device, 12, record)
    second = subprocess.run(command, input="y\n", capture_output=True, text=True, timeout=30)
    assert (second.returncode, second.stdout) == (1, ""), second
    path = device if in_use == "device" else record
    assert f"the {in_use} {path} is in use by another run" in second.stderr, second
    assert not select.select([gantry.line for gantry in gantries], [], [], 0)[0]
    assert bytes_in(record) == before


def names_of(path, folder):
    """Returns four names for one file, which needn't exist yet."""
    links = pathlib.Path(tempfile.mkdtemp(dir=folder))
    path = pathlib.Path(path)
    (links / "folder").symlink_to(path.parent)
    (links / "near").symlink_to(pathlib.Path("folder", path.name))
    (links / "far").symlink_to("near")
    return [path, pathlib.Path(os.path.relpath(path)), links / "folder" / path.name, links / "far"]


def expect_finished(gantry, pegs):
    """Each peg stands once, in a hole of its own."""
    assert len(gantry.holes) == len(set(gantry.holes)) == pegs
    assert sorted(gantry.standing) == sorted(gantry.holes)


def question_about(peg):
    return "is the peg at (%d, %d) standing? (y/n)" % peg


# Runs with no record


def check_plan_is_printed(demo, _folder):
    printed = subprocess.run([demo, "--pegs", "2"], capture_output=True, text=True)
    assert printed.returncode == 0 and printed.stdout.splitlines() == [
        "begin",
        "raise",
        "travel((500, 2500))",
        "lower",
        "drill((500, 2500))",
        "travel((4500, 2500))",
        "drill((4500, 2500))",
        "set_peg((4500, 2500))",
        "raise",
        "travel((500, 2500))",
        "lower",
        "set_peg((500, 2500))",
        "raise",
    ], printed


def check_large_ring(demo, _folder):
    gantry = Gantry()
    code, output = run(demo, gantry, 300)
    assert (code, output) == (0, "set 300 pegs\n"), output
    expect_finished(gantry, 300)


def check_jam(demo, _folder):
    code, output = run(demo, Gantry(jam_after=5), 12)
    assert code == 1 and "the gantry jammed, with 5 of 12 pegs set" in output, output


def check_unplugged_line(demo, _folder):
    code, output = run(demo, Gantry(unplug_after=3), 12)
    assert code == 1 and "the line to the gantry closed, with 3 of 12 pegs set" in output, output


def check_restart_after_jam_at_begin(demo, _folder):
    """The job can be started again, though its first command is the same as the last."""
    gantry = Gantry(jam_after=0)
    code, output = run(demo, gantry, 12)
    assert code == 1 and "the gantry jammed, with 0 of 12 pegs set" in output, output
    assert gantry.last_request[:7] == encode(0, 0, b"B", 0, 0)[:7]

    # The line also holds a second refusal, as it would if B had been resent, and a third arrives
    # once the next job has sent its own B.
    os.write(gantry.line, gantry.last_reply)
    gantry.late_replies = gantry.last_reply
    gantry.jam_after = None
    code, output = run(demo, gantry, 12)
    assert (code, output) == (0, "set 12 pegs\n"), output
    expect_finished(gantry, 12)

    # Each run of the program drew its own id.
    assert len(gantry.job_ids) == 2 and bytes(4) not in gantry.job_ids


# Runs that keep a record


def check_record_needs_device(demo, folder):
    lone = subprocess.run([demo, "--record", folder / "record"], capture_output=True, text=True)
    assert (lone.returncode, lone.stdout) == (2, "") and "needs --device" in lone.stderr, lone


def check_record_that_cannot_be_kept(demo, folder):
    gantry = Gantry()
    code, output = run(demo, gantry, 12, folder / "missing" / "record")
    assert code == 1 and "the record couldn't be kept, with 0 of 12 pegs set" in output, output
    assert gantry.frame_count == 0


def check_peg_in_doubt_that_stands(demo, folder):
    record = folder / "record"
    gantry = kill_at_fifth_peg(demo, record)
    question = question_about(gantry.standing[4])

    # Any answer but y or n stops it, with only B sent.
    for answer in ["", "\n", "yes\n", "Y\n"]:
        before = record.read_bytes()
        code, output = run(demo, gantry, 12, record, answer)
        assert code == 1 and question in output and "has to be y or n" in output, output
        assert gantry.last_request[6:7] == b"B" and record.read_bytes() == before

    code, output = run(demo, gantry, 12, record, "y\n")
    assert code == 0 and output.splitlines()[1:] == (
        [question] + [f"0 of 0 holes and {pegs} of 7 pegs" for pegs in range(1, 8)] + ["set 7 pegs"]
    ), output
    expect_finished(gantry, 12)
    assert run_in_vain(demo, gantry, record) == (0, "the board is finished\n")


def check_peg_in_doubt_that_fell_out(demo, folder):
    """The second run's --pegs names a ring that's too crowded to set, and has to be ignored."""
    record = folder / "record"
    gantry = kill_at_fifth_peg(demo, record)
    gantry.standing.pop()
    code, output = run(demo, gantry, 500, record, "n\n")
    assert code == 0 and output.endswith("set 8 pegs\n"), output
    expect_finished(gantry, 12)


def check_record_without_last_newline(demo, folder):
    record = folder / "record"
    gantry = kill_at_fifth_peg(demo, record)
    question = question_about(gantry.standing[4])
    record.write_bytes(record.read_bytes().rstrip())
    code, output = run(demo, gantry, 12, record, "y\n")
    assert code == 0 and question in output and output.endswith("set 7 pegs\n"), output
    expect_finished(gantry, 12)


def check_damaged_records(demo, folder):
    gantry, record = Gantry(), folder / "record"
    assert run(demo, gantry, 12, record)[0] == 0
    lines = record.read_bytes().splitlines(keepends=True)
    for damaged, number in [(lines[:2] + lines[3:], 3), ([], 1)]:
        record.write_bytes(b"".join(damaged))
        code, output = run_in_vain(demo, gantry, record)
        assert code == 1 and f"the record is damaged at line {number}" in output, output


# Runs at the same time


def check_second_run_at_fifth_peg(demo, folder):
    gantry, other, record = Gantry(cuts_replies=False), Gantry(), folder / "record"
    refused = []

    def try_second_runs():
        if len(gantry.standing) == 5 and gantry.last_request[6:7] == b"S":
            for second in [
                (gantry.path, record, "record"),
                (gantry.path, None, "device"),
                (other.path, record, "record"),
            ]:
                expect_refusal(demo, *second, [gantry, other])
                refused.append(second)

    code, output = run(demo, gantry, 12, record, "", NEVER_RESEND, try_second_runs)
    assert code == 0 and output.endswith("set 12 pegs\n") and len(refused) == 3, output
    expect_finished(gantry, 12)
    assert run_in_vain(demo, gantry, record) == (0, "the board is finished\n")


def check_records_while_device_is_in_use(demo, folder):
    """A second run reads its record before it asks for the device."""
    finished, empty, missing = folder / "finished", folder / "empty", folder / "missing"
    assert run(demo, Gantry(), 3, finished)[0] == 0
    empty.touch()
    gantry = Gantry(cuts_replies=False)

    def try_second_runs():
        assert run_in_vain(demo, gantry, finished) == (0, "the board is finished\n")
        code, output = run_in_vain(demo, gantry, empty)
        assert code == 1 and "the record is damaged at line 1" in output, output
        expect_refusal(demo, gantry.path, missing, "device", [gantry])
        assert not missing.exists()

    code, output = run(demo, gantry, 1, reply_timeout=NEVER_RESEND, before_reply=try_second_runs)
    assert (code, output) == (0, "set 1 peg\n"), output


def check_second_runs_at_every_frame(demo, folder):
    """The first run starts a board or finishes one, and each run may use any name."""
    for case in range(8):
        other, record = Gantry(), folder / f"shared{case}"
        gantry = Gantry() if case < 4 else kill_at_fifth_peg(demo, record)
        devices, records = names_of(gantry.path, folder), names_of(record, folder)
        gantry.path, unused = devices[case % 4], folder / "unused"
        gantry.cuts_replies = False

        def try_second_runs():
            name = gantry.frame_count % 4
            expect_refusal(demo, devices[name], None, "device", [gantry])
            expect_refusal(demo, devices[name], unused, "device", [gantry])
            expect_refusal(demo, other.path, records[name], "record", [gantry, other])

        code, output = run(demo, gantry, 3, records[case % 4], "y\n", NEVER_RESEND, try_second_runs)
        assert code == 0, output
        expect_finished(gantry, 3 if case < 4 else 12)


def check_second_run_during_question(demo, folder):
    other, record = Gantry(), folder / "record"
    gantry = kill_at_fifth_peg(demo, record)
    command = command_for(demo, gantry.path, 12, record, NEVER_RESEND)
    with subprocess.Popen(command, stdin=subprocess.PIPE, stdout=subprocess.PIPE) as first:
        try:
            assert select.select([gantry.line], [], [], 30)[0]
            os.write(gantry.line, gantry.reply_to(os.read(gantry.line, 15)))
            assert any(b"standing?" in line for line in first.stdout)
            expect_refusal(demo, gantry.path, None, "device", [gantry])
            expect_refusal(demo, other.path, record, "record", [gantry, other])
        finally:
            first.kill()


def check_runs_that_start_together(demo, folder):
    """Just one gets as far as its B, which has no reply. Killing it lets the next round in."""
    gantries = [Gantry() for _ in range(6)]
    lines = [gantry.line for gantry in gantries]
    for turn in range(30):
        record = folder / f"together{turn // 4}"
        runs = []
        for gantry in gantries:
            device, kept = (gantry.path, record) if turn % 2 else (gantries[0].path, None)
            command = command_for(demo, device, 12, kept, NEVER_RESEND)
            runs.append(subprocess.Popen(command, stdout=subprocess.PIPE, stderr=subprocess.PIPE))

        try:
            deadline = time.monotonic() + 30
            while sum(each.poll() is None for each in runs) > 1 and time.monotonic() < deadline:
                time.sleep(0.01)

            refused = sum(each.poll() == 1 and b"in use" in each.stderr.read() for each in runs)
            assert refused == len(runs) - 1, f"{refused} of {len(runs)} were refused"
            sent = [os.read(line, 4096) for line in select.select(lines, [], [], 30)[0]]
            assert [len(frames) for frames in sent] == [15], sent
        finally:
            for each in runs:
                each.kill()
                each.communicate()


def check_runs_side_by_side(demo, folder):
    first, second, results = Gantry(cuts_replies=False), Gantry(), []

    def run_second():
        if len(first.standing) == 5 and not results:
            results.append(run(demo, second, 12, folder / "beside.lock"))

    results.append(run(demo, first, 12, folder / "beside", "", NEVER_RESEND, run_second))
    assert [code for code, _ in results] == [0, 0], results
    assert len(first.standing) == len(second.standing) == 12


def main():
    """Runs each function whose name starts with check_, in a folder of its own."""
    checks = [function for name, function in globals().items() if name.startswith("check_")]
    with tempfile.TemporaryDirectory() as top:
        demo = os.path.join(top, "ring")
        subprocess.run(["stet", "build", "demo/main.stet", "--dev", "-o", demo], check=True)
        for check in checks:
            check(demo, pathlib.Path(tempfile.mkdtemp(dir=top)))
            print(f"{check.__name__} passed")


if __name__ == "__main__":
    main()
