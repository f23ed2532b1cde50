// Histories like an operator's, in which most votes start one round before their target.

import random
import staircase { Conflict, History, Round, Vote }

import ./helpers { history_of, reloaded }
import ./orders { Order, arranged }
import ./plain { Pair }

// How often a validator strays from voting regularly, for how long at a time, and how oddly.
table Temper | chance: F64 | longest: Int | oddness: F64 {
  steady     | 0.002       | 2            | 0.0
  usual      | 0.03        | 2            | 0.0
  erratic    | 0.3         | 3            | 0.0
  absent     | 0.01        | 300          | 0.0
  odd        | 0.1         | 2            | 0.1
}

// The validator misses votes, keeps a start for several, or does both at once.
fn usual_votes(edit rng: random.Rng, temper: Temper, first: Round, rounds: Int) -> List<Vote> {
  var votes = List<Vote>(), round = first
  while round < first + Round(rounds) {
    length = Round(rng.between(1, temper.longest))
    if not rng.chance(temper.chance) {
      votes.push(Vote { start: round, target: round + 1 })
      round += 1
    } else if rng.chance(temper.oddness) {
      // These votes take long entries, since they have no length or overlap the next.
      start = round + 1
      shortest = Round(rng.below(2))
      for extra in shortest..shortest + Round(rng.between(1, 3)) {
        votes.push(Vote { start, target: start + extra })
      }

      round = votes[votes.size - 1].target + Round(rng.below(2))
      if round > start + 1 and rng.chance(0.5) {
        round += 1
        votes.push(Vote { start: start + 1, target: round })
      }
    } else {
      kept_from = if rng.chance(0.6) { Round(rng.between(1, 2)) } else { length + 2 }
      for extra in kept_from..length + 2 {
        votes.push(Vote { start: round, target: round + extra })
      }

      round += length + Round(kept_from <= 2)
    }
  }

  votes
}

type UsualOrder = Order where it is :oldest_first | :newest_first | :some_late | :shuffled

test "usual votes agree with the plain version" (seed: u64, temper: Temper, order: UsualOrder) {
  var rng = random.new(seed), pair = Pair {}
  first = rng.choice([0, 1000, u64.max_value() - 1000]) else return
  sorted = usual_votes(edit rng, temper, first, 150)
  for vote in arranged(edit rng, sorted, order) {
    pair.offer(vote)
    if rng.chance(0.01) { pair.save_and_load() }
    if rng.chance(0.1) and rng.choice(pair.recorded) is some(near) {
      start = near.start + Round(rng.below(2))
      pair.offer(Vote { start, target: max(start, near.target) + Round(rng.below(2)) })
    }
  }

  pair.expect_agreement()
}

// The plain version is too slow for this many votes, so they're compared with a sorted list.
fn expect_staircases(history: History, sorted: [Vote], round: Round) {
  expect history.latest_earlier(round)
    == sorted.get(sorted.partition_point(vote => vote.start < round) - 1)
  expect history.earliest_later(round)
    == sorted.get(sorted.partition_point(vote => vote.start <= round))
}

test "a long history is the same in whatever order it came" (
  seed: u64,
  temper: Temper,
  order: UsualOrder,
) {
  var rng = random.new(seed)
  sorted = usual_votes(edit rng, temper, 5, 3000)
  votes = arranged(edit rng, sorted, order)

  // Halfway through, there are holes everywhere.
  part = votes[..rng.below(votes.size + 1)]
  var history = history_of(part)
  sorted_part = part.sorted_by(vote => vote.target)
  expect history.to_bytes() == history_of(sorted_part).to_bytes()
  for round in Round(0)..3010 { expect_staircases(history, sorted_part, round) }

  if rng.chance(0.5) { history = reloaded(history) }
  for vote in votes[part.size / 2..] { history.record(vote) }
  expect history.to_bytes() == history_of(sorted).to_bytes()
  for round in Round(0)..3010 { expect_staircases(history, sorted, round) }
  for vote in sorted {
    expect history.check(vote) == :clear
    expect history.check(Vote { ..vote, start: vote.start - 1 }) is :refused(_)
  }
}

// Here the votes conflict, so which ones are recorded depends on what came before.
test "a crowded, shuffled import refuses just the votes that conflict" (seed: u64) {
  var rng = random.new(seed), history = History.new(), sorted = List<Vote>()
  rarity = rng.between(5, 50)
  for _ in 0..2500 {
    start = Round(rng.below(2000))
    span = if rng.below(rarity) > 0 {
      1
    } else {
      rng.below(if rng.chance(0.1) { 80 } else { 4 })
    }

    vote = Vote { start, target: start + Round(span) }

    // In order of target, the starts have to be in order too.
    at = sorted.partition_point(other => other.target < vote.target)
    is_repeat = sorted.get(at) == vote
    fits = sorted[..at].last_items(1).all(earlier => earlier.start <= start)
      and sorted[at..].first_items(1)
        .all(later => later.start >= start and later.target > vote.target)
    if is_repeat or fits {
      history.record(vote)
    } else {
      expect history.record(vote) fails Conflict { .. }
    }

    if fits { sorted.insert(at, vote) }
  }

  expect history.to_bytes() == history_of(sorted).to_bytes()
}
