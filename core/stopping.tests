test "a stop's message gives its cause" {
  (cause, words) = each(
    (Cause.refused(:jammed), "the gantry jammed"),
    (Cause.refused(:out_of_reach), "the gantry couldn't reach a place in the job"),
    (Cause.refused(:out_of_position), "the gantry's head wasn't where it should be"),
    (Cause.refused(:out_of_sequence), "the gantry lost its place in the job"),
    (Cause.no_reply, "the gantry stopped replying"),
    (Cause.disconnected, "the line to the gantry closed"),
    (Cause.canceled, "the job was canceled"),
    (Cause.not_recorded, "the record couldn't be kept"),
    (Cause.interrupted, "the job was interrupted"),
  )

  job = Job { pegs: [Point { x: 100, y: 100 }], peg_radius: 20 }
  halt = Halt { acknowledged: 0, tried: 0, cause }
  expect "{report(job, job.plan(), halt)}" == "{words}, with 0 of 1 peg set"
}
