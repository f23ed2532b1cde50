import random
import staircase { History, Round, Vote }

const page_size = 72

fn history_of(starts: [Int]) -> History {
  var history = History.new()
  for start in starts {
    history.record(Vote { start: Round(start), target: Round(start + 1) })
  }

  history
}

test "regular voting takes no heap, at any pace" {
  stride = each(1, 2, 1000)
  votes_per_start = each(1, 2, 40)
  var history = History.new()
  for index in 0..500 {
    start = index * stride * votes_per_start
    for extra in 0..votes_per_start {
      history.record(Vote { start: Round(start), target: Round(start + 5 + extra) })
    }
  }

  expect history.heap_size() == 0
}

test "regular votes that come newest first take no heap" {
  expect history_of(List.filled_by(2000, index => 2000 - index)).heap_size() == 0
}

test "regular votes that come in any order end up in a page at most" (seed: u64) {
  var rng = random.new(seed), starts = List.filled_by(600, index => index)
  rng.shuffle(edit starts)
  expect history_of(starts).heap_size() <= page_size
}

test "so do thousands of them, at any pace" {
  stride = each(1, 2, 3, 10)
  var rng = random.new(stride), starts = List.filled_by(5000, index => index * stride)
  rng.shuffle(edit starts)
  expect history_of(starts).heap_size() <= page_size
}

test "a missed vote costs little more than a byte, even if the votes come newest first" {
  starts = List.filled_by(20_000, index => index).filter(start => start % 20 != 0)
  expect history_of(starts).heap_size() < 1200
  expect history_of(starts.reversed()).heap_size() < 1300
}

test "repeats take no memory" {
  starts = List.filled_by(2000, index => index).filter(start => start % 7 != 0)
  expect history_of(starts + starts + starts).heap_size()
    <= history_of(starts).heap_size() + page_size
}
