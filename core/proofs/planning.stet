// Why a job that has room for its pegs has room for them in whatever order they're set.

part of planning

proof fn room_in_any_order(job: Job, order: [Point]) {
  require has_room(job), is_permutation(order, job.pegs)
  claim every i, peg in order { is_vacant(peg, job.standing + order[..i], job.peg_radius) }
}
