// Large histories of odd shapes, at both ends of the rounds and at the edges of shelves. The proofs
// cover the answers, and that no call panics or hangs. These tests also compare the saved bytes,
// which no claim does.

import random
import staircase { History, Round, Vote }

import ./helpers { history_of, page_size }
import ./orders { Order, arranged }

fn expect_all_held(history: History, sorted: [Vote]) {
  for vote in sorted {
    expect history.check(vote) == :clear
    expect history.latest_earlier(vote.start)
      == sorted.get(sorted.partition_point(other => other.start < vote.start) - 1)
    expect history.earliest_later(vote.start)
      == sorted.get(sorted.partition_point(other => other.start <= vote.start))
  }

  saved = history.to_bytes()
  expect saved == history_of(sorted).to_bytes() and History.from_bytes(saved).to_bytes() == saved
}

fn any_size(edit rng: random.Rng) -> Round {
  Round(rng.below(1 << (rng.choice([1, 1, 2, 8, 48]) else 1)))
}

// Runs whose entries take from one byte to most of a page, and whose votes may overlap the next.
fn odd_votes(edit rng: random.Rng, count: Int) -> List<Vote> {
  var votes = List<Vote>(), start: Round = 0, target: Round = 0
  while votes.size < count {
    width = any_size(edit rng)
    stride = width + 1 + any_size(edit rng)
    start += 1 + any_size(edit rng)
    target = max(start, target + 1 + any_size(edit rng))
    if rng.chance(0.5) {
      start = max(start, target - min(target, Round(rng.below(3))))
    }

    for repeat in 0..if rng.chance(0.3) { rng.between(2, 15) } else { 1 } {
      if repeat > 0 { (start, target) = (start + stride, target + stride) }
      votes.push(Vote { start, target })
      if width > 0 { votes.push(Vote { start, target: target + width }) }
    }

    target += width
  }

  votes
}

// Moves the votes so that the last of them ends at the last round.
fn at_the_end(votes: [Vote]) -> List<Vote> {
  shift = u64.max_value() - votes[votes.size - 1].target
  votes.map(vote => Vote { start: vote.start + shift, target: vote.target + shift })
}

type OddOrder = Order where it is :oldest_first | :newest_first | :shuffled | :every_other_first

test "odd votes over several shelves are all held" (seed: u64, order: OddOrder, is_late: Bool) {
  set_time_limit(120s)
  var rng = random.new(seed)
  early = odd_votes(edit rng, 5000)
  sorted = if is_late { at_the_end(early) } else { early }
  expect_all_held(history_of(arranged(edit rng, sorted, order)), sorted)
}

// Stretches at a slower pace and kept starts give the backlog runs to split, and steps to widen.
test "a backlog among slower runs is held, wherever it's left" (seed: u64, is_late: Bool) {
  set_time_limit(120s)
  var rng = random.new(seed), first = List<Vote>(), fills = List<Vote>(), start: Round = 0
  while start < 4000 {
    stride = Round(rng.between(2, 6))
    span = Round(rng.between(1, 2))
    for _ in 0..if rng.chance(0.05) { 20 } else { 1 } {
      for missed in start..start + stride - span {
        fills.push(Vote { start: missed, target: missed + 1 })
      }

      start += stride
      first.push(Vote { start: start - span, target: start })
      if span == 2 { fills.push(Vote { start: start - 2, target: start - 1 }) }
    }
  }

  rng.shuffle(edit fills)
  early = first + fills[..rng.below(fills.size + 1)]
  shift = if is_late { u64.max_value() - start } else { 0 }
  votes = early.map(vote => Vote { start: vote.start + shift, target: vote.target + shift })
  expect_all_held(history_of(votes), votes.sorted_by(vote => vote.target))
}

// A shelf has 256 pages, so these votes come late to the first few pages of a second one.
fn expect_held_at_a_new_shelf(seed: u64) {
  var rng = random.new(seed), history = History.new(), late = List<Vote>(), sorted = List<Vote>()
  pages = rng.between(257, 260)
  for vote in odd_votes(edit rng, 20_000) {
    if history.heap_size() >= pages * page_size { break }
    sorted.push(vote)
    is_near = history.heap_size() >= 252 * page_size
    if is_near and rng.chance(0.5) { late.push(vote) } else { history.record(vote) }
  }

  rng.shuffle(edit late)
  for vote in late { history.record(vote) }
  expect history.to_bytes() == history_of(sorted).to_bytes()
}

test "late votes are held at the edge of a shelf" (seed: u64) {
  set_time_limit(120s)
  expect_held_at_a_new_shelf(seed)
}

// Here a vote's pages shrink, so that the shelf's new first page begins after its old last one.
test "a vote that draws a short shelf's pages together is recorded" {
  expect_held_at_a_new_shelf(4111)
}
