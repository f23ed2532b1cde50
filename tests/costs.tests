// What a history really costs, as the test runner counts it.

import random
import staircase { History, Round, Vote }

import ./helpers { counting_memory, memory_left, page_size, regular_votes, steps_so_far }
import ./orders { Order, arranged }

// A list of pages grows by 16 at a time.
const spare_bytes = 16 * page_size

const import_orders: List<Order> = [
  :oldest_first,
  :newest_first,
  :shuffled,
  :gaps_filled_forward,
  :gaps_filled_backward,
]

// The bytes that a history holds beyond an empty one's, and its `heap_size`.
data Memory { held: Int, reported: Int }

// Records the votes, and measures the history after each.
fn memory_after_each(votes: [Vote]) -> List<Memory> {
  counting_memory(() => {
    var history = History.new(), all = List.filled(votes.size, Memory { held: 0, reported: 0 })
    before = memory_left()
    for index, vote in votes {
      history.record(vote)
      all[index] = Memory { held: before - memory_left(), reported: history.heap_size() }
    }

    all
  })
}

// It took 208 bytes before a vote could be taken back, which was allowed to add 64.
test "a history of regular votes takes at most 272 bytes in all" {
  held = counting_memory(() => {
    before = memory_left()
    var histories = List.filled(100, History.new())
    for edit history in histories {
      for vote in regular_votes(50) { history.record(vote) }
    }

    (before - memory_left()) / histories.size
  })

  expect held <= 272
}

test "a shuffled import gives back the memory that it needed halfway" {
  var rng = random.new(1)
  votes = regular_votes(20_000, spans: [2]).filter(vote => vote.start % 100 != 0)
  memory = memory_after_each(arranged(edit rng, votes, :shuffled))[votes.size - 1]
  expect memory.held <= 2 * memory.reported + spare_bytes
}

type Stride = Int where 1 <= it <= 3
type Span = Int where 0 <= it <= 3
type MissesIn1000 = Int where 0 <= it <= 100

// There's a list for every 128 pages that a history has had, and each may have its spare bytes.
test "a history holds little more memory than it reports" (
  seed: u64,
  stride: Stride,
  span: Span,
  misses: MissesIn1000,
) {
  set_time_limit(120s)
  var rng = random.new(seed)
  votes = regular_votes(8000, stride: stride, spans: [span]).filter(_ => rng.below(1000) >= misses)
  for order in import_orders {
    var most_reported = 0
    for Memory { held, reported } in memory_after_each(arranged(edit rng, votes, order)) {
      most_reported = max(most_reported, reported)
      expect reported <= held <= reported + most_reported / 7 + 2 * spare_bytes
    }
  }
}

// Returns the steps that the test runner counts while the vote is recorded.
fn work_to_record(edit history: History, vote: Vote) -> Int {
  before = steps_so_far()
  history.record(vote)
  steps_so_far() - before
}

test "in a shuffled import, a vote from late in a stall takes no more work than an early one" {
  var rng = random.new(1), history = History.new()
  after_stall = arranged(edit rng, regular_votes(300_000)[100_000..], :shuffled)
  history.record(Vote { start: 0, target: 1 })
  for vote in after_stall[..100_000] { history.record(vote) }

  early = work_to_record(edit history, Vote { start: 0, target: 200 })
  expect work_to_record(edit history, Vote { start: 0, target: 100_000 }) <= 2 * early
}

// What a validator does for the first third of the rounds, before it votes regularly.
type Opening = regular | stall | lag | slower_pace

fn opening_vote(opening: Opening, index: Round, third: Round) -> Vote {
  match opening {
    :regular => Vote { start: index, target: index + 1 }
    :stall => Vote { start: 0, target: index + 1 }
    :lag => Vote { start: index / 4, target: third / 2 + index / 4 }
    :slower_pace => Vote { start: index / 3 * 3, target: index / 3 * 3 + 2 }
  }
}

// Imports half of the regular votes, and returns the median work to record one of the opening's.
fn work_halfway(rounds: Int, opening: Opening, order: Order) -> Int {
  var rng = random.new(1), history = History.new()
  third = rounds / 3
  history.record(opening_vote(opening, 0, Round(third)))
  later = arranged(edit rng, regular_votes(rounds)[third..], order)
  for vote in later[..third] { history.record(vote) }

  works = List.filled_by(101, _ => {
    work_to_record(edit history, opening_vote(opening, Round(rng.below(third)), Round(third)))
  })

  works.sorted()[50]
}

test "a vote takes little more work in a history that's a hundred times as long" {
  set_time_limit(120s)
  (opening, order) = (each(Opening.all), each(import_orders))
  expect work_halfway(600_000, opening, order) <= 2 * work_halfway(6000, opening, order)
}

// The two runs take few bytes, but their votes can only be compared one by one.
fn work_for_nested_votes(rounds: Int) -> Int {
  var history = History.new()
  for vote in regular_votes(rounds) + regular_votes(rounds, stride: 2, spans: [5]) {
    _ = history.take_in(vote)
  }

  _ = history.take_in(Vote { start: 0, target: 0 })

  before = steps_so_far()
  for index in Round(0)..200 {
    _ = history.take_in(Vote { start: 1_000_000 + index, target: 2_000_000 - index })
  }

  steps_so_far() - before
}

test "so does one that's taken in among conflicts" {
  set_time_limit(120s)
  expect work_for_nested_votes(10_000) <= 2 * work_for_nested_votes(100)
}

test "a history of one long vote around regular ones really holds under 2 KB" {
  var rng = random.new(1), votes = arranged(edit rng, regular_votes(20_000), each(import_orders))
  votes.insert(each(0, votes.size), Vote { start: 0, target: 20_001 })
  held = counting_memory(() => {
    before = memory_left()
    var history = History.new()
    for vote in votes { _ = history.take_in(vote) }
    held = before - memory_left()
    expect history.heap_size() <= held
    held
  })

  expect held < 2000
}
