# Reviews

## 2027-01-07, at 12b915b
One bug, which costs only time. This review looked where the one below didn't.

Since then, that bug and hazards 2 and 5 have been fixed.

### Bug: `FrameReader` takes minutes over a log that's pushed in small pieces
- **Input.** A tool of your own has a log of the line. It pushes each piece that was read, and then
  calls `next` until that gives none. With `stet build`:
  ```stet
  var bytes = List<u8>(), reader = FrameReader.new(), count = 0
  for i in 0..frame_count {
    bytes.append(Frame { kind: :request, sequence: u32(i), command: :raise }.encode())
  }

  for piece in bytes.chunks(piece_size) { reader.push(piece) }
  while reader.next() is some(_) { count += 1 }
  ```
- **Right answer.** Every frame, in well under a second, whatever the pieces. README.md offers
  `FrameReader` for tools of your own, and its comment says that the bytes may arrive in any pieces.
  Neither says to call `next` between pushes. A job has about 12 frames for each peg, counting replies.
- **What it did.** The runs that ended found every frame, but took this long:

  | Frames | Bytes in a piece | Time | With the same bytes in one piece |
  |-|-|-|-|
  | 60,000 | 1 | 19 s | |
  | 120,000 (1.8 MB) | 15 | 15 s | 0.02 s |
  | 120,000 | 1 | 2 min 16 s | 0.02 s |
  | 600,000 (9 MB) | 15 | stopped after 7 min 30 s | 0.05 s |

  A caller that takes the frames after each push gets through the last two in under 0.1 s. `set_pegs`
  and the fake aren't affected.

### For the owner to decide
Each of these was seen. The worst is first.

1. **A frame that's held up on an old line can strike a peg after the board is finished on a new one.**
   README.md suggests "a new line if need be", but two lines to one gantry don't keep their order, and
   only `B` has the job's id. Run `ring --pegs 4 --record R`, and hold its frames from number 14 on,
   which is an `L`. Finish the board on a second line, which ends at number 13 and exits with 0. Then
   deliver the held frames, and the gantry lowers the head onto the last peg. A user's test meets the
   same thing with `FakeGantry` under `simulate`, as the fault `late_request`. It isn't counted as a
   bug, since the protocol takes the line to keep its order.
2. **`rest_of_job` doesn't always make it safe to change the board.** README.md says to call it first,
   but it waits for the gantry only if a peg is in doubt. With a `D` held up, it returned at once and
   sent nothing, and the `D` then drilled the next board. NOTES.md does say that a sent frame may still
   move the gantry.
3. **A `Stopped` can be used twice.** Jam at the second of three pegs, and finish the board with
   `rest_of_job`. A second `rest_of_job` on that report gives a job that strikes the third peg, sets it
   again and succeeds. README.md warns only against running the first job again.
4. **An early resend can do harm,** though the comment on `Patience` says that it does none. If
   `reply_timeout` is less than the time that one frame takes on the line, the resends pile up. At
   125 ms a frame (1,200 baud) and 20 ms a command, `--reply-timeout 100ms` stopped with `no_reply`
   after eight commands, on a line that lost nothing.
5. **A second `jamming_at` replaces the first without a word,** though README.md says that the fake's
   faults can be combined. A test that names two jams gets only the last.

### What was tried
- **Before and after the brush.** 300 boards were killed at a random command and finished, with each
  pairing of today's demo and that of fa83f91. The commands, records and output were the same.
- **A TCP bridge.** 300 boards from a separate project, with replies in pieces and a caller's deadline
  that canceled 625 jobs. Each peg was set once, in a hole.
- **`simulate`.** About 800,000 runs of a board with a brush, standing pegs and a failing keeper,
  finished from its reports or its record. With `late_request` left out (see 1), each report was true,
  and no peg was struck, forced or set twice.
- **The terminal.** Paused output, a suspended client, and a line with echo, XON/XOFF, CR translation
  or no raw mode. Each job finished, or stopped with `no_reply`.
- **The demo's streams and paths.** Closed or full standard streams, output sent to the record or the
  device, a device that's a file or a pipe, odd names, odd answers, and a file size limit reached
  within an entry. A `--record` that names a pipe or the device itself waits, and sends nothing.
- **Size.** 100,000 pegs were sent over a pseudo-terminal and their record read back, in 53 s and
  48 MB. A user's test with both fakes takes 4 s for 10,000 pegs, and 24 s for 30,000.
- **Shipping.** `stet release` and `stet add` accept the package.

## 2027-01-07, at 8f1ac36
No bug found.

Since then, hazard 1 has been fixed, and so has 2 where only the newline is lost. The owner has settled
5 as it's built.

### For the owner to decide
Each of these was seen, and could hurt a board. The worst is first.

1. **Nothing stops a second run while the first is still going.** Start `ring --pegs 100 --device D
   --record R`, and run the demo again with the same D and R while it's setting pegs. The second
   run takes the record for a crashed job's, and goes on with it. With a gantry that replies at once,
   60 of 100 tries struck a peg and set it twice, and the second run still exited with 0. Half of
   those left the record damaged too. With 20 ms for each command and six pegs, none of 20 tries
   struck a peg, and 2 left the record damaged. It isn't counted as a bug, since the comment on
   `Gantry` says that a line carries one job at a time. Should the demo refuse a device or a record
   that's in use?
2. **A record that has lost its end strikes pegs without warning,** as README.md says. Kill a job of
   12 pegs at its fifth `S`, and remove just the record's last newline. The next run asks nothing,
   strikes that peg, sets it again and exits with 0. With the last four lines removed, it does that to
   two pegs.
3. **Nothing ties a record to its board.** With that job's whole record and a blank board, the demo
   forces 8 pegs in where there are no holes, and exits with 0. The same command without `--record`,
   on the first board, drills into the five standing pegs.
4. **Stops can keep the drill from ever being wiped,** since each job counts afresh, as the ticket
   asks. Eight holes with N = 3, and a jam at the third, fifth and seventh, make no visit at all.
5. **A visit may only lower the drill onto the brush.** With the ticket's case 1 and a peg standing at
   (50,300), the first visit is `R`, `T` (0,500), `L`. With one at (0,490), the job is refused. Both are
   open questions in NOTES.md.
6. **A stop can leave the head lowered,** as after a jam at `D`, and the report doesn't say so.
7. **A peg that's in `drilled` and out of reach stops the job only after others are set.** On a bed that
   reaches to (600,600), one at (100,610) stopped a job with 1 of 4 pegs set.

### What was tried
- **Plans.** 40,000 jobs from a separate project, against a Python model with exact fractions. They had
  many ties, touching pegs, the bed's far edge, radii up to 65,535, brushes on and near pegs, and N up
  to 2^63 - 1. Every plan and refusal agreed.
- **A bad line.** 6,057 boards on a pseudo-terminal, against a new Python gantry that cut frames short,
  stalled, repeated and delayed replies, restarted, and jammed before or after setting a peg. They
  went through 3,488 stops and 1,473 kills. Each peg was set once, and none was struck or forced.
- **Records.** 11,035 one-byte changes to a record with a brush. Each was reported at the right line,
  or read as cut short if it spoiled the last newline. A record that's doubled, inside another, or has
  CR LF or a byte order mark reads as damaged.
- **The demo.** SIGINT, SIGTERM and SIGHUP during an `S`, a record that's a link, a folder or /dev/null,
  a line that floods, echoes or is silent, and timeouts from 0 to 99,999,999 hours. Removing the
  record stops the job. Swapping in an older copy doesn't, and the record then reads as damaged.
- **The fakes.** README.md's examples in a new project, each pair of fault periods from 2 to 7, and a
  caller's deadline.
- **Size.** 100,000 pegs plan in under 10 s, with or without a brush or `drilled`. The slowest job
  took 75 s, with 100,000 more standing and a visit after every hole.
