import ./record { record_of }

const one_peg = Job { pegs: [left], peg_radius: radius, standing: [middle] }

// These records have good checksums, so only their meaning gives them away.
test "an entry that contradicts those before it is damage" {
  start = Event.job(one_peg)
  events: List<Event> = each(
    [:drilled(left)],
    [:finished],
    [:job(Job { ..one_peg, pegs: [left, left] })],
    [:job(Job { ..one_peg, pegs: [middle] })],
    [start, start],
    [start, :drilled(middle)],
    [start, :drilled(left), :drilled(left)],
    [:job(Job { ..one_peg, drilled: [left] }), :drilled(left)],
    [start, :setting(left)],
    [start, :drilled(left), :set(left)],
    [start, :drilled(left), :finished],
    [start, :drilled(left), :setting(left), :set(right)],
    [start, :drilled(left), :setting(left), :finished],
    [start, :drilled(left), :setting(left), :set(left), :setting(left)],
    [start, :drilled(left), :setting(left), :set(left), :finished, :finished],
  )

  expect read_record(record_of(events)) == :damaged(events.size)
}

test "a record is read whatever order its pegs were set in" {
  (first, second) = each((left, right), (right, left))
  events: List<Event> = [
    :job(small_job),
    :drilled(first),
    :setting(first),
    :set(first),
    :drilled(second),
  ]

  :interrupted(stopped) = read_record(record_of(events)) else panic("it's unfinished")
  expect stopped.placed == [first] and stopped.remaining == [second]
  expect stopped.drilled == [first, second]
}
