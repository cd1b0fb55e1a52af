# Notes

## Open questions
None.

## Rules that must always hold
1. A frame is accepted only when its checksum matches.
2. Encoding and then decoding any frame gives it back unchanged.
3. A travel at drilling height never passes within a peg's radius of a standing peg.
4. Each peg is set exactly once, even after resends, in a hole that was drilled or given as drilled.
   Finishing a board from its record keeps to that and strikes no peg, wherever and however often the
   program died, even within an entry.
5. No command is sent before the previous one is acknowledged.
6. A refusal or a keeper's failure stops the job. Nothing more is sent, and the caller is told truly
   which pegs were set.
7. On a line that keeps its order, a reply to an earlier job, however late, never makes a job send a
   command, stop, or misreport a peg. The only exception is two jobs that draw the same id.
8. However often a board is stopped and finished by `rest_of_job`, no hole that the report knows of is
   drilled again. A job's report knows every hole whose drilling was acknowledged, and a record's knows
   those that it lists, so each death costs at most one hole drilled again, and one question.
9. Each entry is stored before another frame is sent, and a keeper that works changes none of the
   commands that a job sends.
10. A job with a brush never drills more than N holes without a visit. Each job counts its own holes.
11. A brush changes neither the holes and pegs that a job makes, nor their order.
12. Two runs of the demo never use one device or one record at once.
13. On a line that keeps its order, once `rest_of_job` has returned the job that finishes a board,
    nothing that the stopped job sent can still move the gantry.
14. Losing only its last newline never changes what a record says. The exception is a last line whose
    checksum is wrong: with its newline it's damage, and without it, it counts as cut short.

## Other rules
- A peg that's listed twice, or that's listed and already standing, is an overlap, and isn't skipped.
- Pegs may touch. A travel that's exactly a radius from a peg's center is lifted.
- A job raises the head before its first travel, after every peg, and at its end, even if it has no
  pegs. After a peg, a low travel would start right on it.
- A `reply_timeout` of 0 sends nothing, and stops the job with `no_reply`.
- A job that has both an overlap and a blocked brush is refused for the overlap.
- A keeper that fails at `finished` stops the job too, with every peg placed.
- A keeper that gives up because its task was canceled has failed, so the cause is `not_recorded`.
- A line with a good checksum is still damaged if it contradicts those before it, such as a `set` with
  no `setting`, or any whole line after `finished`. So is a `job` whose pegs overlap.
- Reading a record doesn't depend on the order in which a plan visits the pegs. The report's
  `remaining` is in the order of the job's list.
- The demo exits with 0 for a finished record, and with 2 for `--record` without `--device`. It exits
  with 1 for a record that's damaged or can't be read, and for an answer other than `y` or `n`.
- The demo locks the record first, so it names the record if both are in use. A finished or damaged
  record needs no device, and is reported as such even if the device is in use.
- A record that the demo can't lock, as in a read-only folder or on a disk without locks, is read but
  never written, so its job stops with `not_recorded`. So does a job whose record is removed.
