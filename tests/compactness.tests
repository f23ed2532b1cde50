// The memory that a history takes as a validator votes. Imports are in import_memory.tests.

import random
import staircase { Conflict, History, Round, Vote }

import ./helpers {
  Small, counting_memory, history_of, memory_left, page_size, regular_votes, reloaded, take_in_all,
}

test "regular voting takes no heap, at any pace" {
  stride = each(1, 2, 1000)
  votes_per_start = each(1, 2, 40)
  var history = History.new()
  for index in 0..500 {
    start = index * stride * votes_per_start
    for extra in 0..votes_per_start {
      history.record(Vote { start: Round(start), target: Round(start + 5 + extra) })
    }
  }

  expect history.heap_size() == 0
}

// This counts the history and its boxed body, which `heap_size` leaves out.
test "a history of regular votes takes at most 272 bytes in all" {
  held = counting_memory(() => {
    before = memory_left()
    var histories = List.filled(100, History.new())
    for edit history in histories {
      for vote in regular_votes(50) { history.record(vote) }
    }

    (before - memory_left()) / histories.size
  })

  expect held <= 272
}

test "a missed vote costs little more than a byte, even if the votes come newest first" {
  votes = regular_votes(20_000).filter(vote => vote.start % 20 != 0)
  expect history_of(votes).heap_size() < 1200
  expect history_of(votes.reversed()).heap_size() < 1300
}

test "repeats take no memory" {
  votes = regular_votes(2000).filter(vote => vote.start % 7 != 0)
  expect history_of(votes + votes + votes).heap_size() <= history_of(votes).heap_size() + page_size
}

type Past = empty | with_gaps | half_imported | loaded

fn history_after(past: Past) -> History {
  var rng = random.new(1), votes = regular_votes(6000)
  rng.shuffle(edit votes)
  match past {
    :empty => History.new()
    :with_gaps => history_of(votes[..5000].sorted_by(vote => vote.start))
    :half_imported => history_of(votes[..3000])
    :loaded => reloaded(history_of(votes[..3000]))
  }
}

test "regular voting doesn't make a history grow, whatever came before" {
  var history = history_after(each(Past.all)), heap_size = 0, saved_size = 0
  (stride, span, votes_per_start) = each((1, 1, 1), (1, 3, 1), (2, 1, 2), (7, 0, 1), (300, 2, 3))
  for index in 0..2000 {
    // By now the run has begun, and its count takes two bytes.
    if index == 200 {
      (heap_size, saved_size) = (history.heap_size(), history.to_bytes().size)
    }

    start = Round(10_000 + index * stride)
    for extra in 0..votes_per_start {
      vote = Vote { start, target: start + Round(span + extra) }
      history.record(vote)
      if index % 10 == 0 { history.record(vote) }
    }
  }

  expect history.heap_size() == heap_size and history.to_bytes().size == saved_size
}

// The regular votes begin at round 10,000, so they may conflict with this one for a while, or for
// good.
table Blunder | start: Round | target: Round {
  long_ago    | 100          | 200
  ends_midway | 100          | 10_500
  never_ends  | 100          | 1 << 62
}

test "past its first 20 starts, regular voting adds no memory" (
  seed: u64,
  past: Past,
  blunders: List<Blunder>,
  span: Small,
  width: Small,
  gap: Small,
) {
  set_time_limit(120s)
  var rng = random.new(seed), history = history_after(past), heap_size = 0

  // The other votes leave the last page more or less full.
  var votes = regular_votes(rng.below(400), from: 7000).filter(_ => rng.chance(0.7))
  for blunder in blunders.first_items(2) {
    votes.insert(rng.below(votes.size + 1), Vote { start: blunder.start, target: blunder.target })
  }

  take_in_all(edit history, votes)
  if history.find_clash() is not none and rng.chance(0.5) {
    _ = history.take_in(Vote { start: 1 << 40, target: 1 << 40 })
  }

  if rng.chance(0.3) { history = reloaded(history) }
  for index in 0..1000 {
    start = Round(10_000 + index * (width + 1 + gap))
    for extra in 0..=width {
      for _ in 0..rng.between(1, 2) {
        _ = history.take_in(Vote { start, target: start + Round(span + extra) })
      }

      if index < 20 { heap_size = history.heap_size() }
      expect history.heap_size() <= heap_size
    }
  }
}

test "regular voting adds no memory if some of its votes are taken back and recorded again" (
  seed: u64,
  past: Past,
  is_in_conflict: Bool,
  span: Small,
  width: Small,
  gap: Small,
) {
  set_time_limit(120s)
  var rng = random.new(seed), history = history_after(past), heap_size = 0
  if is_in_conflict { _ = history.take_in(Vote { start: 100, target: 200 }) }
  take_in_all(edit history, regular_votes(rng.below(400), from: 7000).filter(_ => rng.chance(0.7)))

  for index in 0..200 {
    start = Round(10_000 + index * (width + 1 + gap))
    for extra in 0..=width {
      vote = Vote { start, target: start + Round(span + extra) }
      history.record(vote)
      if rng.chance(0.1) {
        expect history.take_back() == vote
        history.record(vote)
      }

      if index < 20 { heap_size = history.heap_size() }
      expect history.heap_size() <= heap_size
    }
  }
}

test "one long vote around 250,000 regular ones takes under 2 KB" {
  set_time_limit(120s)
  var history = History.new()
  long = Vote { start: 0, target: 250_001 }
  votes = regular_votes(250_000)
  if each("first", "last") == "first" {
    history.record(long)
    take_in_all(edit history, votes)
  } else {
    history = history_of(votes)
    expect history.take_in(long) is :refused(conflict)
      and conflict.reason == :encloses
      and conflict.recorded != votes[0]
  }

  expect history.heap_size() < 1000 and history.to_bytes().size < 100
  expect history.check(votes[0]) == :clear
  expect history.check(Vote { start: 250_000, target: 250_002 }) == :clear
  expect history.check(votes[7])
    == :refused(Conflict { refused: votes[7], reason: :lies_inside, recorded: long })
}

test "merging the same history again doesn't make mine grow, even after more votes" {
  var history = History.new(), other = history_after(:with_gaps)
  if each(false, true) { _ = other.take_in(Vote { start: 100, target: 200 }) }
  _ = history.merge(other)

  // Shuffled, these start a backlog.
  var rng = random.new(1), later = regular_votes(14_000, from: 6000)
  rng.shuffle(edit later)
  take_in_all(edit history, later[..each(0, 10, 7000)])

  (heap_size, saved) = (history.heap_size(), history.to_bytes())
  _ = history.merge(other)
  expect history.heap_size() == heap_size and history.to_bytes() == saved
}
