// Taking back a vote that was recorded and never signed.

import staircase { Clash, Conflict, History, Reason, Round, Vote }

fn vote(start: Round, target: Round) -> Vote { Vote { start, target } }

fn recorded(rounds: [(Round, Round)]) -> History {
  var history = History.new()
  for (start, target) in rounds { history.record(vote(start, target)) }
  history
}

// How the vote conflicts, and with which.
fn refusal(history: History, start: Round, target: Round) -> (Reason, Vote)? {
  :refused(conflict) = history.check(vote(start, target)) else return none
  (conflict.reason, conflict.recorded)
}

test "a vote that's taken back no longer refuses another, and the earlier ones still do" {
  var history = recorded([(10, 11), (11, 12)])
  expect refusal(history, 10, 12) == (:same_target, vote(11, 12))
  expect history.take_back() == vote(11, 12)
  expect history.earliest_later(10) is none
  expect history.to_bytes() == recorded([(10, 11)]).to_bytes()
  expect refusal(history, 9, 12) == (:encloses, vote(10, 11))
  expect history.record(vote(10, 12)) succeeds
}

test "taking back goes one step only, until another vote is recorded" {
  var history = recorded([(1, 2), (2, 3)])
  expect history.take_back() == vote(2, 3)
  expect history.take_back() is none
  expect refusal(history, 0, 2) == (:same_target, vote(1, 2))
  history.record(vote(5, 9))
  expect history.take_back() == vote(5, 9)
  expect refusal(history, 6, 7) is none
}

test "a new history has nothing to take back, and is new again without its only vote" {
  last = u64.max_value()
  only = each(vote(0, last), vote(0, 0), vote(last, last))
  var history = History.new()
  expect history.take_back() is none
  history.record(only)
  expect history.take_back() == only
  expect history.to_bytes() == History.new().to_bytes()
  expect refusal(history, 1, 1) is none
}

test "saving and a refused recording leave the chance open, and a loaded history has none" {
  var history = recorded([(10, 11), (11, 12)])
  saved = history.to_bytes()
  expect history.record(vote(9, 13)) fails Conflict { .. }
  expect history.take_back() == vote(11, 12)

  var loaded = History.from_bytes(saved)
  expect loaded.take_back() is none
  expect refusal(loaded, 10, 12) == (:same_target, vote(11, 12))
}

test "taking in or merging ends the chance" {
  var history = recorded([(10, 11)])
  if each("take in", "merge") == "merge" {
    _ = history.merge(History.new())
  } else {
    _ = history.take_in(vote(11, 12))
  }

  expect history.take_back() is none
  expect refusal(history, 9, 11) == (:same_target, vote(10, 11))
}

test "a late vote ends the chance, and can't be taken back" {
  var history = recorded([(10, 11), (12, 13), (11, 12)])
  expect history.take_back() is none
  expect refusal(history, 10, 12) == (:same_target, vote(11, 12))
  expect refusal(history, 11, 13) == (:same_target, vote(12, 13))
}

// The vote may have been signed after it was first recorded.
test "so does a repeat" {
  var history = recorded([(10, 11), (11, 12), (11, 12)])
  expect history.take_back() is none
  expect refusal(history, 10, 12) == (:same_target, vote(11, 12))
}

test "taking back the last vote of a stall leaves the one before it" {
  var history = recorded([(10, 11), (10, 14), (10, 20)])
  expect history.take_back() == vote(10, 20)
  expect history.latest_earlier(11) == vote(10, 14)
  expect refusal(history, 12, 14) == (:same_target, vote(10, 14))
  expect refusal(history, 12, 15) is none
}

test "the last of 250,000 regular votes can be taken back, and recorded again" {
  rounds = List.filled_by(250_001, index => (Round(index), Round(index + 1)))
  var history = recorded(rounds[..250_000])
  expect history.take_back() == vote(249_999, 250_000)
  expect history.latest_earlier(250_000) == vote(249_998, 249_999)
  history.record(vote(249_999, 250_000))
  history.record(vote(250_000, 250_001))
  expect history.to_bytes() == recorded(rounds).to_bytes()
}

fn taken_in(rounds: [(Round, Round)]) -> History {
  var history = History.new()
  for (start, target) in rounds { _ = history.take_in(vote(start, target)) }
  history
}

test "a vote can be taken back from a history that's in conflict" {
  var history = taken_in([(1, 4), (2, 3)])
  history.record(vote(4, 5))
  expect refusal(history, 3, 5) == (:same_target, vote(4, 5))
  expect history.take_back() == vote(4, 5)
  expect refusal(history, 3, 5) is none
  expect history.find_clash() == Clash { first: vote(1, 4), reason: :encloses, second: vote(2, 3) }
}

test "there too, the votes that shared its start are as they were" {
  signed: List<(Round, Round)> = [(5, 20), (10, 11), (10, 13)]
  var history = taken_in(signed)
  history.record(vote(10, 21))
  expect history.take_back() == vote(10, 21)
  expect history.latest_earlier(11) == vote(5, 20)
  expect history.to_bytes() == taken_in(signed).to_bytes()
}

test "there too, a vote is late if it ends before any held one" {
  var history = taken_in([(10, 30), (20, 21), (1, 2)])
  history.record(vote(2, 3))
  expect history.take_back() is none
  expect refusal(history, 1, 3) == (:same_target, vote(2, 3))
}
