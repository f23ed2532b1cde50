// The work that one vote takes in a long history, as the test runner counts it.

import random
import staircase { History, Round, Vote }

import ./helpers { regular_votes, steps_so_far }
import ./orders { Order, arranged, import_orders }

// Returns the steps that the test runner counts while the vote is recorded.
fn work_to_record(edit history: History, vote: Vote) -> Int {
  before = steps_so_far()
  history.record(vote)
  steps_so_far() - before
}

test "in a shuffled import, a vote from late in a stall takes no more work than an early one" {
  var rng = random.new(1), history = History.new()
  after_stall = arranged(edit rng, regular_votes(300_000)[100_000..], :shuffled)
  history.record(Vote { start: 0, target: 1 })
  for vote in after_stall[..100_000] { history.record(vote) }

  early = work_to_record(edit history, Vote { start: 0, target: 200 })
  expect work_to_record(edit history, Vote { start: 0, target: 100_000 }) <= 2 * early
}

// What a validator does for the first third of the rounds, before it votes regularly.
type Opening = regular | stall | lag | slower_pace

fn opening_vote(opening: Opening, index: Round, third: Round) -> Vote {
  match opening {
    :regular => Vote { start: index, target: index + 1 }
    :stall => Vote { start: 0, target: index + 1 }
    :lag => Vote { start: index / 4, target: third / 2 + index / 4 }
    :slower_pace => Vote { start: index / 3 * 3, target: index / 3 * 3 + 2 }
  }
}

// Imports half of the regular votes, and returns the median work to record one of the opening's.
fn work_halfway(rounds: Int, opening: Opening, order: Order) -> Int {
  var rng = random.new(1), history = History.new()
  third = rounds / 3
  history.record(opening_vote(opening, 0, Round(third)))
  later = arranged(edit rng, regular_votes(rounds)[third..], order)
  for vote in later[..third] { history.record(vote) }

  works = List.filled_by(101, _ => {
    work_to_record(edit history, opening_vote(opening, Round(rng.below(third)), Round(third)))
  })

  works.sorted()[50]
}

test "a vote takes little more work in a history that's a hundred times as long" {
  set_time_limit(120s)
  (opening, order) = (each(Opening.all), each(import_orders))
  expect work_halfway(600_000, opening, order) <= 2 * work_halfway(6000, opening, order)
}

// The two runs take few bytes, but their votes can only be compared one by one.
fn work_for_nested_votes(rounds: Int) -> Int {
  var history = History.new()
  for vote in regular_votes(rounds) + regular_votes(rounds, stride: 2, spans: [5]) {
    _ = history.take_in(vote)
  }

  _ = history.take_in(Vote { start: 0, target: 0 })

  before = steps_so_far()
  for index in Round(0)..200 {
    _ = history.take_in(Vote { start: 1_000_000 + index, target: 2_000_000 - index })
  }

  steps_so_far() - before
}

test "a vote that's taken in among conflicts takes little more work in a longer history" {
  set_time_limit(120s)
  expect work_for_nested_votes(10_000) <= 2 * work_for_nested_votes(100)
}
