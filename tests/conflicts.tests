// Taking in signed votes and merging histories, which may leave votes that conflict.

import random
import staircase { Clash, Conflict, History, Round, Vote }

import ./helpers { history_of, refusal, reloaded, taken_in, vote }
import ./plain { Pair }

test "a vote that's taken in is held, though it conflicts" {
  var history = History.new()
  history.record(vote(10, 11))
  history.record(vote(11, 12))
  expect history.take_in(vote(10, 13))
    == :refused(Conflict { refused: vote(10, 13), reason: :encloses, recorded: vote(11, 12) })
  history.record(vote(13, 14))
  if each(false, true) { history = reloaded(history) }

  expect refusal(history, 12, 13) == (:same_target, vote(10, 13))
  expect refusal(history, 11, 12) == (:lies_inside, vote(10, 13))
  expect refusal(history, 10, 13) == (:encloses, vote(11, 12))
  expect history.find_clash()
    == Clash { first: vote(10, 13), reason: :encloses, second: vote(11, 12) }

  saved = history.to_bytes()
  expect history.record(vote(12, 13)) fails Conflict { .. }
  expect history.record(vote(10, 11)) succeeds
  expect history.to_bytes() == saved
}

test "where targets tie, the later vote starts last and the earlier one starts first" {
  var history = History.new()
  expect history.take_in(vote(6, 9)) == :clear
  expect history.take_in(vote(4, 9)) is :refused(Conflict { reason: :same_target, .. })
  expect history.take_in(vote(8, 9)) is :refused(Conflict { reason: :same_target, .. })
  expect history.earliest_later(3) == vote(8, 9) and history.latest_earlier(9) == vote(4, 9)
  expect history.latest_earlier(4) is none
  expect refusal(history, 8, 10) is none and refusal(history, 4, 8) is none
  expect refusal(history, 6, 9) is not none and refusal(history, 6, 10) == (:encloses, vote(8, 9))
}

test "votes at the first and last rounds can be taken in" {
  last = u64.max_value()
  var history = History.new()
  expect history.take_in(vote(0, last)) == :clear
  expect history.take_in(vote(last, last)) is :refused(Conflict { reason: :same_target, .. })
  expect history.take_in(vote(0, 0)) == :clear
  history.record(vote(0, 0))
  expect refusal(history, 1, 1) == (:lies_inside, vote(0, last))
  expect reloaded(history).earliest_later(0) == vote(last, last)
  expect reloaded(history).latest_earlier(last) == vote(0, last)
}

test "every three votes within five rounds agree with the plain version when they're taken in" {
  var votes = List<Vote>()
  first_round = each(0, u64.max_value() - 4)
  for target in Round(0)..5 {
    for start in 0..=target { votes.push(vote(first_round + start, first_round + target)) }
  }

  for number in 0..votes.size.pow(3) {
    var pair = Pair {}
    for index in 0..3 {
      pair.take_in(votes[number / votes.size.pow(index) % votes.size])
    }

    if number % 2 == 0 { pair.save_and_load() }
    pair.expect_agreement()
  }
}

type Start = u64 where it < 60
type Span = u64 where it < 8
type Call = record(Start, Span) | take_in(Start, Span) | take_back | reload | merge | swap

test "any calls on two histories agree with the plain version" (calls: List<Call>) {
  var pair = Pair {}, other = Pair {}
  for call in calls {
    match call {
      :record(start, span) => pair.offer(vote(start, start + span))
      :take_in(start, span) => pair.take_in(vote(start, start + span))
      :take_back => pair.take_back()
      :reload => pair.save_and_load()
      :merge => pair.merge(other)
      :swap => swap(edit pair, edit other)
    }

    // Merging back and forth would double the lists each time.
    pair.recorded = Set.of(pair.recorded).keys()
  }

  pair.expect_agreement()
  other.expect_agreement()
}

test "any votes that are taken in agree with the plain version" (votes: List<Vote>) {
  var pair = Pair {}
  for signed in votes { pair.take_in(signed) }
  pair.expect_agreement()
  pair.save_and_load()
  pair.expect_agreement()
}

// There are enough of them for a backlog, and for layers of many pages.
test "many votes give the same staircases and bytes, in whatever order they came" (seed: u64) {
  set_time_limit(120s)
  var rng = random.new(seed), votes = List<Vote>()
  (rarity, longest) = (rng.choice([1, 10, 1000]) else 1, rng.between(2, 40))
  for _ in 0..2000 {
    start = Round(rng.below(3000))
    span = if rng.below(rarity) == 0 { rng.below(longest) } else { 1 }
    votes.push(vote(start, start + Round(span)))
  }

  pair = Pair { history: taken_in(votes), recorded: votes }
  for _ in 0..20 { pair.expect_same_staircases(Round(rng.below(3000))) }
  expect pair.history.to_bytes() == taken_in(votes.sorted_by(signed => signed.start)).to_bytes()
  expect reloaded(pair.history).to_bytes() == pair.history.to_bytes()
}

test "250,000 votes that all conflict with each other can be taken in" {
  set_time_limit(120s)
  var rng = random.new(1), votes = List.filled_by(250_000, i => vote(Round(i), Round(500_000 - i)))
  rng.shuffle(edit votes)
  history = taken_in(votes)
  expect history.earliest_later(1000) == vote(249_999, 250_001)
  expect history.latest_earlier(1000) == vote(0, 500_000)
  expect refusal(history, 0, 250_000) is none and refusal(history, 249_999, 500_001) is none
  expect refusal(history, 1, 250_000) == (:lies_inside, vote(0, 500_000))
}

test "merging histories that don't conflict is like recording all of their votes" {
  var a = history_of([vote(1, 2), vote(2, 3), vote(5, 6)])
  b = history_of([vote(2, 3), vote(3, 4), vote(3, 5)])
  b_saved = b.to_bytes()
  for _ in 0..2 {
    expect a.merge(b) is none and a.find_clash() is none
    expect a.to_bytes()
      == history_of([vote(1, 2), vote(2, 3), vote(3, 4), vote(3, 5), vote(5, 6)]).to_bytes()
    expect b.to_bytes() == b_saved
    expect refusal(a, 4, 5) == (:same_target, vote(3, 5))
  }
}

test "merging says how my vote conflicts with theirs, and holds both" {
  var a = history_of([vote(10, 11)]), b = history_of([vote(5, 20)])
  expect a.merge(b) == Clash { first: vote(10, 11), reason: :lies_inside, second: vote(5, 20) }
  expect b.merge(history_of([vote(10, 11)]))
    == Clash { first: vote(5, 20), reason: :encloses, second: vote(10, 11) }

  for merged in [a, b] {
    expect refusal(merged, 12, 13) == (:lies_inside, vote(5, 20))
    expect refusal(merged, 7, 15) == (:encloses, vote(10, 11))
    for (start, target) in [(4, 5), (5, 10), (10, 21)] {
      expect refusal(merged, Round(start), Round(target)) is none
    }
  }
}

test "merging doesn't report a conflict that's all one history's own" {
  var a = taken_in([vote(1, 4), vote(2, 3)]), empty = History.new()
  b = history_of([vote(4, 5)])
  clash = Clash { first: vote(1, 4), reason: :encloses, second: vote(2, 3) }
  expect a.merge(b) is none
  expect a.find_clash() == clash and b.find_clash() is none
  expect empty.merge(a) is none
  expect empty.find_clash() == clash
}

test "merging in a copy changes no byte, and reports a clash just if the history has one" {
  var nested = taken_in([vote(1, 4), vote(2, 3)]), regular = taken_in([vote(1, 2), vote(2, 3)])
  (nested_saved, regular_saved) = (nested.to_bytes(), regular.to_bytes())
  expect nested.merge(copy nested)
    == Clash { first: vote(1, 4), reason: :encloses, second: vote(2, 3) }
  expect regular.merge(copy regular) is none
  expect nested.to_bytes() == nested_saved and regular.to_bytes() == regular_saved
}

test "every two histories of two votes within four rounds merge as the plain version does" {
  var votes = List<Vote>(), pairs = List<Pair>()
  for target in Round(0)..4 {
    for start in 0..=target { votes.push(vote(start, target)) }
  }

  for index, first in votes {
    for second in votes[index..] {
      pairs.push(Pair { history: taken_in([first, second]), recorded: [first, second] })
    }
  }

  for mine in pairs {
    for theirs in pairs {
      var merged = copy mine
      merged.merge(theirs)
      merged.expect_agreement()
    }
  }
}

// Some of the parts have a backlog, and some have a conflict.
test "parts of a long history merge into the whole, in any order" (seed: u64) {
  set_time_limit(120s)
  var rng = random.new(seed), parts = List.filled(3, List<Vote>())
  for start in Round(0)..3000 {
    for edit part in parts {
      if rng.chance(0.6) { part.push(vote(start, start + 1)) }
    }
  }

  for edit part in parts {
    start = Round(rng.below(3000))
    if rng.chance(0.3) { part.push(vote(start, start + Round(rng.below(4)))) }
    if rng.chance(0.5) { rng.shuffle(edit part) }
  }

  whole = taken_in(parts.flat_map(part => part)).to_bytes()
  var histories = parts.map(part => taken_in(part))
  rng.shuffle(edit histories)
  var merged = histories.remove(0)
  for history in histories { _ = merged.merge(history) }
  expect merged.to_bytes() == whole
}
