// What follows when a job has room for its pegs.

part of planning

proof fn room_in_any_order(job: Job, order: [Point]) {
  require has_room(job), is_permutation(order, job.pegs)
  claim every i, peg in order { fits_a_peg(peg, job.standing + order[..i], job.peg_radius) }
}

pub proof fn no_peg_is_listed_twice(job: Job) {
  require has_room(job)
  claim every peg: Point { job.pegs.count_of(peg) <= 1 }
}
