# Reviews

## 2027-01-07, at 8f1ac36
No bug found.

### For the owner to decide
Each of these was seen, and could hurt a board. The worst is first.

1. **Nothing stops a second run while the first is still going.** Start `ring --pegs 100 --device D
   --record R`, and run the demo again with the same D and R while it's setting pegs. The second
   run takes the record for a crashed job's, and goes on with it. With a gantry that replies at once,
   60 of 100 tries struck a peg and set it twice, and the second run still exited with 0. Half of
   those left the record damaged too. With 20 ms for each command and six pegs, none of 20 tries
   struck a peg, and 2 left the record damaged. It isn't counted as a bug, since the comment on
   `Gantry` says that a line carries one job at a time. Should the demo refuse a device or a record
   that's in use?
2. **A record that has lost its end strikes pegs without warning,** as README.md says. Kill a job of
   12 pegs at its fifth `S`, and remove just the record's last newline. The next run asks nothing,
   strikes that peg, sets it again and exits with 0. With the last four lines removed, it does that to
   two pegs.
3. **Nothing ties a record to its board.** With that job's whole record and a blank board, the demo
   forces 8 pegs in where there are no holes, and exits with 0. The same command without `--record`,
   on the first board, drills into the five standing pegs.
4. **Stops can keep the drill from ever being wiped,** since each job counts afresh, as the ticket
   asks. Eight holes with N = 3, and a jam at the third, fifth and seventh, make no visit at all.
5. **A visit may only lower the drill onto the brush.** With the ticket's case 1 and a peg standing at
   (50,300), the first visit is `R`, `T` (0,500), `L`. With one at (0,490), the job is refused. Both are
   open questions in NOTES.md.
6. **A stop can leave the head lowered,** as after a jam at `D`, and the report doesn't say so.
7. **A peg that's in `drilled` and out of reach stops the job only after others are set.** On a bed that
   reaches to (600,600), one at (100,610) stopped a job with 1 of 4 pegs set.

### What was tried
- **Plans.** 40,000 jobs from a separate project, against a Python model with exact fractions. They had
  many ties, touching pegs, the bed's far edge, radii up to 65,535, brushes on and near pegs, and N up
  to 2^63 - 1. Every plan and refusal agreed.
- **A bad line.** 6,057 boards on a pseudo-terminal, against a new Python gantry that cut frames short,
  stalled, repeated and delayed replies, restarted, and jammed before or after setting a peg. They
  went through 3,488 stops and 1,473 kills. Each peg was set once, and none was struck or forced.
- **Records.** 11,035 one-byte changes to a record with a brush. Each was reported at the right line,
  or read as cut short if it spoiled the last newline. A record that's doubled, inside another, or has
  CR LF or a byte order mark reads as damaged.
- **The demo.** SIGINT, SIGTERM and SIGHUP during an `S`, a record that's a link, a folder or /dev/null,
  a line that floods, echoes or is silent, and timeouts from 0 to 99,999,999 hours. Removing the
  record stops the job. Swapping in an older copy doesn't, and the record then reads as damaged.
- **The fakes.** README.md's examples in a new project, each pair of fault periods from 2 to 7, and a
  caller's deadline.
- **Size.** 100,000 pegs plan in under 10 s, with or without a brush or `drilled`. The slowest job
  took 75 s, with 100,000 more standing and a visit after every hole.
