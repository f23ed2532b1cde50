// What a history really costs, as the test runner counts it.

import random
import runtime
import staircase { History, Round, Vote }
import tasks

// A list of pages grows by 16 at a time.
const spare_bytes = 16 * 72

data Memory { held: Int, reported: Int }

// Returns the memory that the votes' history holds beyond an empty one's, and its `heap_size`.
fn memory_of(votes: [Vote]) -> Memory {
  tasks.isolated(limits: tasks.Limits { memory: 1 << 30 }, () => {
    var history = History.new()
    before = memory_left()
    for vote in votes { history.record(vote) }
    Memory { held: before - memory_left(), reported: history.heap_size() }
  })
}

fn memory_left() -> Int {
  runtime.read(:memory_left) else panic("the work has a limit")
}

test "a shuffled import gives back the memory that it needed halfway" {
  var rng = random.new(1)
  var votes =
    List.filled_by(20_000, index => Vote { start: Round(index), target: Round(index + 2) })
  votes.retain(vote => vote.start % 100 != 0)
  rng.shuffle(edit votes)
  memory = memory_of(votes)
  expect memory.held <= 2 * memory.reported + spare_bytes
}
