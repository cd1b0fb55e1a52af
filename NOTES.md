# Notes

## Open questions
None.

## Rules that must always hold
1. A frame is accepted only when its checksum matches.
2. Encoding and then decoding any frame gives it back unchanged.
3. A travel at drilling height never passes within a peg's radius of a standing peg.
4. Each peg is set exactly once, even after resends, in a hole that was drilled or given as drilled.
5. No command is sent before the previous one is acknowledged.
6. A refusal stops the job, and the caller is told truly which pegs were set.
7. On a line that keeps its order, a reply to an earlier job, however late, never makes a job send a
   command, stop, or misreport a peg. The only exception is two jobs that draw the same id.
8. However often a board is stopped and finished by `rest_of_job`, no hole is drilled again once its
   drilling was acknowledged.

## Other rules
- A peg that's listed twice, or that's listed and already standing, is an overlap, and isn't skipped.
- Pegs may touch. A travel that's exactly a radius from a peg's center is lifted.
- The head rises after every peg, since a low travel would start right on that peg.
- The head is a point, and its clearance is measured from the peg's center. If it has a width that
  matters, the caller has to add that to `peg_radius`, which also keeps the pegs further apart.
- A job raises the head before its first travel, and again when it's done, even if it has no pegs.
- After a stop, `set_pegs` sends nothing more, so the head may be left lowered. A frame that it had
  already sent may still reach the gantry, and move it.
- A `reply_timeout` of 0 sends nothing, and stops the job with `no_reply`.
- The client doesn't know the size of the bed. A peg that's out of reach stops the job when the
  gantry refuses the travel. That's before any peg is set if the job drills that peg's hole, but
  may be later for one that's in `drilled`.
