// Taking back a vote that was recorded and never signed.

import random
import staircase { Clash, Conflict, History, Round, Vote }

import ./helpers { history_of, refusal, regular_votes, taken_in, vote }
import ./plain { Pair }

test "a vote that's taken back no longer refuses another, and the earlier ones still do" {
  var history = history_of([vote(10, 11), vote(11, 12)])
  expect refusal(history, 10, 12) == (:same_target, vote(11, 12))
  expect history.take_back() == vote(11, 12)
  expect history.earliest_later(10) is none
  expect history.to_bytes() == history_of([vote(10, 11)]).to_bytes()
  expect refusal(history, 9, 12) == (:encloses, vote(10, 11))
  expect history.record(vote(10, 12)) succeeds
}

test "taking back goes one step only, until another vote is recorded" {
  var history = history_of([vote(1, 2), vote(2, 3)])
  expect history.take_back() == vote(2, 3)
  expect history.take_back() is none
  expect refusal(history, 0, 2) == (:same_target, vote(1, 2))
  history.record(vote(5, 9))
  expect history.take_back() == vote(5, 9)
  expect refusal(history, 6, 7) is none
}

test "a new history has nothing to take back, and is new again without its only vote" {
  last = u64.max_value()
  only = each(vote(0, last), vote(0, 0), vote(last, last))
  var history = History.new()
  expect history.take_back() is none
  history.record(only)
  expect history.take_back() == only
  expect history.to_bytes() == History.new().to_bytes()
  expect refusal(history, 1, 1) is none
}

test "saving and asking leave the chance to take back, and a loaded history has none" {
  var history = history_of([vote(10, 11), vote(11, 12)])
  saved = history.to_bytes()
  expect refusal(history, 9, 13) is not none and history.earliest_later(10) == vote(11, 12)
  expect history.take_back() == vote(11, 12)

  var loaded = History.from_bytes(saved)
  expect loaded.take_back() is none
  expect refusal(loaded, 10, 12) == (:same_target, vote(11, 12))
}

test "a refused recording ends the chance to take back, and changes nothing else" {
  var history = history_of([vote(10, 11), vote(11, 12)])
  saved = history.to_bytes()
  expect history.record(vote(9, 13)) fails Conflict { .. }
  expect history.to_bytes() == saved
  expect history.take_back() is none
  expect refusal(history, 10, 12) == (:same_target, vote(11, 12))

  history.record(vote(12, 13))
  expect refusal(history, 9, 13) is not none
  expect history.take_back() == vote(12, 13)
}

test "taking in or merging ends the chance to take back" {
  var history = history_of([vote(10, 11)])
  if each("take in", "merge") == "merge" {
    _ = history.merge(History.new())
  } else {
    _ = history.take_in(vote(11, 12))
  }

  expect history.take_back() is none
  expect refusal(history, 9, 11) == (:same_target, vote(10, 11))
}

test "a late vote ends the chance to take back, and can't be taken back" {
  var history = history_of([vote(10, 11), vote(12, 13), vote(11, 12)])
  expect history.take_back() is none
  expect refusal(history, 10, 12) == (:same_target, vote(11, 12))
  expect refusal(history, 11, 13) == (:same_target, vote(12, 13))
}

// The vote may have been signed after it was first recorded.
test "a repeat ends the chance to take back, and can't be taken back" {
  var history = history_of([vote(10, 11), vote(11, 12), vote(11, 12)])
  expect history.take_back() is none
  expect refusal(history, 10, 12) == (:same_target, vote(11, 12))
}

test "taking back the last vote of a stall leaves the one before it" {
  var history = history_of([vote(10, 11), vote(10, 14), vote(10, 20)])
  expect history.take_back() == vote(10, 20)
  expect history.latest_earlier(11) == vote(10, 14)
  expect refusal(history, 12, 14) == (:same_target, vote(10, 14))
  expect refusal(history, 12, 15) is none
}

test "a vote from the middle of a loaded stall is a repeat, and can't be taken back" {
  saved = history_of([vote(5, 6), vote(5, 7), vote(5, 8)]).to_bytes()
  var history = History.from_bytes(saved)
  expect refusal(history, 4, 7) == (:encloses, vote(5, 6))
  expect refusal(history, 6, 7) == (:lies_inside, vote(5, 8))
  expect refusal(history, 6, 8) == (:same_target, vote(5, 8))
  history.record(vote(5, 7))
  expect history.take_back() is none
  expect history.to_bytes() == saved
}

test "taking back a vote that widened a loaded stall leaves the bytes that were loaded" {
  saved = history_of([vote(10, 11), vote(10, 14)]).to_bytes()
  var history = History.from_bytes(saved)
  history.record(vote(10, 20))
  expect history.take_back() == vote(10, 20)
  expect history.latest_earlier(11) == vote(10, 14)
  expect history.to_bytes() == saved
}

test "the last of 250,000 regular votes can be taken back, and recorded again" {
  votes = regular_votes(250_001)
  var history = history_of(votes[..250_000])
  expect history.take_back() == vote(249_999, 250_000)
  expect history.latest_earlier(250_000) == vote(249_998, 249_999)
  history.record(vote(249_999, 250_000))
  history.record(vote(250_000, 250_001))
  expect history.to_bytes() == history_of(votes).to_bytes()
}

test "a vote can be taken back from a history that's in conflict" {
  var history = taken_in([vote(1, 4), vote(2, 3)])
  history.record(vote(4, 5))
  expect refusal(history, 3, 5) == (:same_target, vote(4, 5))
  expect history.take_back() == vote(4, 5)
  expect refusal(history, 3, 5) is none
  expect history.find_clash() == Clash { first: vote(1, 4), reason: :encloses, second: vote(2, 3) }
}

test "in conflict, a refused recording ends the chance to take back" {
  var history = taken_in([vote(1, 4), vote(2, 3)])
  history.record(vote(4, 5))
  expect history.record(vote(3, 5)) fails Conflict {
    reason: :same_target,
    recorded: Vote { start: 4, target: 5 },
    ..,
  }

  expect history.take_back() is none
  expect refusal(history, 3, 5) == (:same_target, vote(4, 5))
}

test "a loaded history in conflict gives a vote back, until another is taken in" {
  saved = taken_in([vote(1, 4), vote(2, 3)]).to_bytes()
  var history = History.from_bytes(saved)
  history.record(vote(4, 5))
  expect history.take_back() == vote(4, 5)
  expect history.to_bytes() == saved

  history.record(vote(4, 5))
  expect history.take_in(vote(0, 9))
    == :refused(Conflict { refused: vote(0, 9), reason: :encloses, recorded: vote(2, 3) })
  expect history.take_back() is none
  expect refusal(history, 5, 6) == (:lies_inside, vote(0, 9))
  expect refusal(history, 9, 10) is none
}

test "in conflict, taking a vote back leaves those that shared its start as they were" {
  signed = [vote(5, 20), vote(10, 11), vote(10, 13)]
  var history = taken_in(signed)
  history.record(vote(10, 21))
  expect history.take_back() == vote(10, 21)
  expect history.latest_earlier(11) == vote(5, 20)
  expect history.to_bytes() == taken_in(signed).to_bytes()
}

test "in conflict, a vote that ends before any held one can't be taken back" {
  var history = taken_in([vote(10, 30), vote(20, 21), vote(1, 2)])
  history.record(vote(2, 3))
  expect history.take_back() is none
  expect refusal(history, 1, 3) == (:same_target, vote(2, 3))
}

// The bytes of a history that was given just these votes, and took nothing back.
fn saved_form(votes: [Vote]) -> List<u8> { taken_in(votes).to_bytes() }

test "after any three votes within five rounds, taking back agrees with the plain version" {
  set_time_limit(120s)
  first_round = each(0, u64.max_value() - 4)
  var votes = List<Vote>()
  for target in Round(0)..5 {
    for start in 0..=target { votes.push(vote(first_round + start, first_round + target)) }
  }

  for number in 0..votes.size.pow(2) {
    var pair = Pair {}
    pair.take_in(votes[number % votes.size])
    pair.take_in(votes[number / votes.size])
    for third in votes {
      var longer = copy pair
      longer.offer(third)
      longer.take_back()
      longer.expect_agreement()
      expect longer.history.to_bytes() == saved_form(longer.recorded)
    }
  }
}

// A validator's next vote. It's usually a round on from the last, and now and then it changes pace.
fn next_vote(edit rng: random.Rng, last: Vote, edit pace: (Round, Round)) -> Vote {
  if rng.chance(0.2) {
    pace = if rng.chance(0.5) { (1, 1) } else { (Round(rng.between(1, 40)), Round(rng.below(3))) }
  }

  target = last.target + pace.0
  if rng.chance(0.1) { return vote(last.start, target) }
  vote(max(last.start, target.saturating_sub(pace.1)), target)
}

type Past = empty | half_imported | in_conflict

// Half an import leaves a backlog.
fn pair_after(edit rng: random.Rng, past: Past) -> Pair {
  var votes = regular_votes(2000)
  rng.shuffle(edit votes)
  votes.truncate(match past {
    :empty => 0
    :half_imported => 1000
    :in_conflict => 100
  })

  if past is :in_conflict { votes.push(vote(5, 1990)) }
  Pair { history: taken_in(votes), recorded: votes }
}

// There are enough votes for several pages, so some are taken back at the edge of one.
test "a long career with failed stores agrees with the plain version" (seed: u64, past: Past) {
  set_time_limit(120s)
  var rng = random.new(seed), pair = pair_after(edit rng, past)
  var last = vote(1999, 2000), pace: (Round, Round) = (1, 1)
  for _ in 0..200 {
    next = next_vote(edit rng, last, edit pace)
    (saved, count) = (pair.history.to_bytes(), pair.recorded.size)
    pair.offer(next)
    if rng.chance(0.05) {
      pair.offer(vote(last.start - Round(rng.below(2)), last.target))
    }

    if rng.chance(0.01) { pair.save_and_load() }
    if rng.chance(0.4) { pair.take_back() }
    pair.expect_same_staircases(next.start + 1)
    if pair.recorded.size == count { expect pair.history.to_bytes() == saved }
    if pair.recorded.has(next) { last = next }
  }

  expect pair.history.to_bytes() == saved_form(pair.recorded)
}
