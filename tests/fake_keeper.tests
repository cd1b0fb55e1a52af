// The fake keeper itself.

import ../peg_gantry { FakeGantry, FakeKeeper, Gantry }
import ./helpers/jobs { radius, three_pegs }
import ./helpers/outcomes { stop_of }

with Gantry = FakeGantry.new(radius)

test "the fake keeper stores part of the entry that it fails at" {
  var keeper = FakeKeeper.new().failing_at(2, after_bytes: 5)
  _ = stop_of(three_pegs, keeper: entry => keeper.store(entry))
  expect keeper.record == "{keeper.entries[0].line}drill".bytes
}

test "the fake keeper stores a job entry whole or not at all" {
  var keeper = FakeKeeper.new()
  _ = stop_of(three_pegs, keeper: entry => keeper.store(entry))
  (earlier, line) = (keeper.record, keeper.entries[0].line)

  after_bytes = each(0, line.size - 1, line.size, line.size + 1)
  keeper = keeper.failing_at(1, after_bytes)
  expect stop_of(three_pegs, keeper: entry => keeper.store(entry))?.cause == :not_recorded
  expect keeper.record == if after_bytes < line.size { earlier[..] } else { line.bytes }
}

type EarlyEntry = Int where 1 <= it <= 12

test "the fake keeper fails at each entry that's named, and at no other" (named: List<EarlyEntry>) {
  var keeper = FakeKeeper.new(), failed_at = List<Int>()
  for number in named { keeper = keeper.failing_at(number) }

  while keeper.entries.size < 12 {
    stop = with Gantry = FakeGantry.new(radius) {
      stop_of(three_pegs, keeper: entry => keeper.store(entry))
    }

    if stop is not none { failed_at.push(keeper.entries.size) }
  }

  expect failed_at == Set.of(named).keys().sorted()
}
