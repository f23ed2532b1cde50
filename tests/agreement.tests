import random
import staircase { History, Round, Vote }

import ./helpers { reloaded }
import ./orders { Order, arranged }
import ./plain { Pair }

test "every sequence of three votes within five rounds agrees with the plain version" {
  is_reloaded = each(false, true)
  var votes = List<Vote>()
  for target in 0..5 {
    for start in 0..=target {
      votes.push(Vote { start: Round(start), target: Round(target) })
    }
  }

  for first in votes {
    for second in votes {
      var pair = Pair {}
      pair.offer(first)
      pair.offer(second)
      if is_reloaded { pair.save_and_load() }
      for third in votes {
        var longer = copy pair
        longer.offer(third)
        for vote in votes { longer.expect_same_verdict(vote) }
      }
    }
  }
}

test "four votes within six rounds are saved alike, whether or not they were loaded on the way" {
  loaded_after = each(1..4)
  var votes = List<Vote>()
  for start in Round(0)..5 {
    for target in start..min(start + 3, 6) { votes.push(Vote { start, target }) }
  }

  for number in 0..votes.size.pow(4) {
    var history = History.new(), recorded = List<Vote>(), sorted = History.new()
    for index in 0..4 {
      if index == loaded_after { history = reloaded(history) }
      vote = votes[number / votes.size.pow(index) % votes.size]
      history.record(vote) catch _ { continue }
      recorded.push(vote)
    }

    for vote in recorded.sorted_by(vote => vote.target) { sorted.record(vote) }
    expect history.to_bytes() == sorted.to_bytes()
  }
}

// Some of these fall at the edge of a page, where the two votes are on different sides of it.
test "a vote of one round can share its start with a vote of none" {
  before = each(50..64)
  var votes = List<Vote>()
  for index in Round(0)..150 {
    start = 10 * index
    votes.extend([Vote { start, target: start + 1 }, Vote { start: start + 1, target: start + 2 }])
  }

  // Each pair takes two bytes, and a wider vote at the front moves them all along.
  start = votes[2 * (before / 2)].start + 4
  votes.push(Vote { start, target: start })
  if before % 2 == 1 { votes.push(Vote { start: 1, target: 9 }) }
  var history = History.new(), sorted = History.new()
  for vote in votes.sorted_by(vote => vote.target) { history.record(vote) }
  votes.push(Vote { start, target: start + 1 })
  history.record(Vote { start, target: start + 1 })
  for vote in votes.sorted_by(vote => vote.target) { sorted.record(vote) }
  expect history.to_bytes() == sorted.to_bytes()
}

type Start = u64 where it < 60
type Span = u64 where it < 4

test "crowded votes agree with the plain version" (votes: List<(Start, Span)>) {
  var pair = Pair {}
  for (start, span) in votes { pair.offer(Vote { start, target: start + span }) }
  pair.expect_agreement()
}

test "votes at any rounds agree with the plain version" (votes: List<Vote>) {
  var pair = Pair {}
  for vote in votes { pair.offer(vote) }
  pair.expect_agreement()
  pair.save_and_load()
  pair.expect_agreement()
}

// Stretches of regular voting, with gaps, changes of pace and stalls in which the start stays put.
fn career(edit rng: random.Rng, size: Int, longest_gap: Int) -> List<Vote> {
  var votes = List<Vote>(), start: Round = 0, target: Round = 0
  while votes.size < size {
    gap = Round(rng.between(1, longest_gap))
    start += gap
    target = max(start, target + gap) + Round(rng.below(2))
    stride = Round(rng.between(1, 3))
    votes_per_start = if rng.chance(0.25) { stride } else { 1 }
    for _ in 0..rng.between(1, 4) {
      start += stride
      target += stride
      for extra in 0..votes_per_start { votes.push(Vote { start, target: target + extra }) }
    }

    target += votes_per_start
    if rng.chance(0.5) { start = target }
  }

  votes
}

type CareerOrder = Order where it is :oldest_first | :newest_first | :a_little_late | :shuffled
type Gaps = short | long | huge

test "a long career agrees with the plain version" (seed: u64, order: CareerOrder, gaps: Gaps) {
  var rng = random.new(seed)
  sorted = career(edit rng, 150, match gaps {
    :short => 2
    :long => 500
    :huge => 1 << 55
  })

  var pair = Pair {}
  for vote in arranged(edit rng, sorted, order) {
    pair.offer(vote)
    if rng.chance(0.005) { pair.save_and_load() }

    // Now and then, try a vote near an earlier one. It may be a repeat, a conflict or a new one.
    if rng.chance(0.2) and rng.choice(pair.recorded) is some(near) {
      start = near.start - Round(rng.below(2))
      pair.offer(Vote { start, target: near.target + Round(rng.below(3)) })
    }
  }

  pair.expect_agreement()
}

// The search for a page starts from a guess, which is far off when the votes are unevenly spread.
test "every vote is found among hundreds of pages, however they're spread" {
  dense_part = each(0..4)
  is_newest_first = each(false, true)
  var rng = random.new(dense_part), votes = List<Vote>(), start: Round = 1000
  for index in 0..6000 {
    start += Round(rng.between(3, if index / 2000 == dense_part { 9 } else { 9000 }))
    votes.push(Vote { start, target: start + Round(rng.below(3)) })
  }

  var history = History.new()
  for vote in if is_newest_first { votes.reversed() } else { votes } { history.record(vote) }
  for index, vote in votes {
    expect history.latest_earlier(vote.start) == votes.get(index - 1)
    expect history.earliest_later(vote.start) == votes.get(index + 1)
    expect history.latest_earlier(vote.start + 1) == vote
    expect history.earliest_later(vote.start - 1) == vote
  }

  // A repeat that went to the wrong page would be stored twice.
  saved = history.to_bytes()
  for vote in votes { history.record(vote) }
  expect history.to_bytes() == saved
}
