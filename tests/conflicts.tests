// Histories that hold votes which conflict.

import random
import staircase { Clash, Conflict, History, Reason, Round, Vote }

import ./plain { Pair }

fn vote(start: Round, target: Round) -> Vote { Vote { start, target } }

fn reloaded(history: History) -> History { History.from_bytes(history.to_bytes()) }

// How the vote conflicts, and with which.
fn refusal(history: History, start: Round, target: Round) -> (Reason, Vote)? {
  :refused(conflict) = history.check(vote(start, target)) else return none
  (conflict.reason, conflict.recorded)
}

test "a vote that's taken in is held, though it conflicts" {
  var history = History.new()
  history.record(vote(10, 11))
  history.record(vote(11, 12))
  expect history.take_in(vote(10, 13))
    == :refused(Conflict { refused: vote(10, 13), reason: :encloses, recorded: vote(11, 12) })
  history.record(vote(13, 14))
  if each(false, true) { history = reloaded(history) }

  expect refusal(history, 12, 13) == (:same_target, vote(10, 13))
  expect refusal(history, 11, 12) == (:lies_inside, vote(10, 13))
  expect refusal(history, 10, 13) == (:encloses, vote(11, 12))
  expect history.find_clash()
    == Clash { first: vote(10, 13), reason: :encloses, second: vote(11, 12) }

  saved = history.to_bytes()
  expect history.record(vote(12, 13)) fails Conflict { .. }
  expect history.record(vote(10, 11)) succeeds
  expect history.to_bytes() == saved
}

test "where targets tie, the later vote starts last and the earlier one starts first" {
  var history = History.new()
  expect history.take_in(vote(6, 9)) == :clear
  expect history.take_in(vote(4, 9)) is :refused(Conflict { reason: :same_target, .. })
  expect history.take_in(vote(8, 9)) is :refused(Conflict { reason: :same_target, .. })
  expect history.earliest_later(3) == vote(8, 9) and history.latest_earlier(9) == vote(4, 9)
  expect history.latest_earlier(4) is none
  expect refusal(history, 8, 10) is none and refusal(history, 4, 8) is none
  expect refusal(history, 6, 9) is not none and refusal(history, 6, 10) == (:encloses, vote(8, 9))
}

test "votes at the first and last rounds can be taken in" {
  last = u64.max_value()
  var history = History.new()
  expect history.take_in(vote(0, last)) == :clear
  expect history.take_in(vote(last, last)) is :refused(Conflict { reason: :same_target, .. })
  expect history.take_in(vote(0, 0)) == :clear
  history.record(vote(0, 0))
  expect refusal(history, 1, 1) == (:lies_inside, vote(0, last))
  expect reloaded(history).earliest_later(0) == vote(last, last)
  expect reloaded(history).latest_earlier(last) == vote(0, last)
}

test "every three votes within five rounds agree with the plain version when they're taken in" {
  var votes = List<Vote>()
  first_round = each(0, u64.max_value() - 4)
  for target in Round(0)..5 {
    for start in 0..=target { votes.push(vote(first_round + start, first_round + target)) }
  }

  for number in 0..votes.size.pow(3) {
    var pair = Pair {}
    for index in 0..3 {
      pair.take_in(votes[number / votes.size.pow(index) % votes.size])
    }

    if number % 2 == 0 { pair.save_and_load() }
    pair.expect_agreement()
  }
}

type Start = u64 where it < 60
type Span = u64 where it < 8
type Call = record(Start, Span) | take_in(Start, Span) | reload

test "any calls agree with the plain version" (calls: List<Call>) {
  var pair = Pair {}
  for call in calls {
    match call {
      :record(start, span) => pair.offer(vote(start, start + span))
      :take_in(start, span) => pair.take_in(vote(start, start + span))
      :reload => pair.save_and_load()
    }
  }

  pair.expect_agreement()
}

test "any votes that are taken in agree with the plain version" (votes: List<Vote>) {
  var pair = Pair {}
  for signed in votes { pair.take_in(signed) }
  pair.expect_agreement()
  pair.save_and_load()
  pair.expect_agreement()
}

fn taken_in(votes: [Vote]) -> History {
  var history = History.new()
  for signed in votes { _ = history.take_in(signed) }
  history
}

// There are enough of them for a backlog, and for layers of many pages.
test "many votes give the same staircases and bytes, in whatever order they came" (seed: u64) {
  set_time_limit(120s)
  var rng = random.new(seed), votes = List<Vote>()
  (rarity, longest) = (rng.choice([1, 10, 1000]) else 1, rng.between(2, 40))
  for _ in 0..2000 {
    start = Round(rng.below(3000))
    span = if rng.below(rarity) == 0 { rng.below(longest) } else { 1 }
    votes.push(vote(start, start + Round(span)))
  }

  pair = Pair { history: taken_in(votes), recorded: votes }
  for _ in 0..20 { pair.expect_same_staircases(Round(rng.below(3000))) }
  expect pair.history.to_bytes() == taken_in(votes.sorted_by(signed => signed.start)).to_bytes()
  expect reloaded(pair.history).to_bytes() == pair.history.to_bytes()
}
