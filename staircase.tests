fn vote(start: Round, target: Round) -> Vote { Vote { start, target } }

test "each kind of conflict is refused, and names the old vote" {
  var history = History.new()
  recorded = vote(10, 20)
  history.record(recorded)
  expect history.record(vote(9, 21)) fails Conflict { reason: :encloses, .. }
  expect history.record(vote(11, 19)) fails Conflict { reason: :lies_inside, .. }
  expect history.check(vote(9, 20))
    == :refused(Conflict { refused: vote(9, 20), reason: :same_target, recorded })
}

test "a vote can be repeated, and a refused one isn't recorded" {
  var history = History.new()
  history.record(vote(10, 20))
  expect history.record(vote(1, 30)) fails Conflict { .. }
  expect history.record(vote(10, 20)) succeeds
  expect history.record(vote(21, 22)) succeeds
}

test "a vote from the middle of a stall is still protected" {
  var history = History.new()
  for target in 11..50 { history.record(vote(10, Round(target))) }
  expect history.check(vote(10, 30)) == :clear
  expect history.check(vote(9, 30)) is :refused(_) and history.check(vote(11, 30)) is :refused(_)
}

test "the first and last rounds can be voted on" {
  last = u64.max_value()
  var history = History.new()
  history.record(vote(last, last))
  history.record(vote(0, 0))
  expect history.check(vote(0, last - 1)) == :clear
  expect history.check(vote(0, last)) is :refused(_)
  expect history.earliest_later(last) is none and history.latest_earlier(0) is none
}

test "regular voting can go on to the last round" {
  last = u64.max_value()
  var history = History.new()
  for start in last - 9..last {
    if start != last - 5 { history.record(vote(start, start + 1)) }
  }

  history.record(vote(last - 1, last))
  history.record(vote(last - 5, last - 4))
  expect history.record(vote(last, last)) fails Conflict { reason: :same_target, .. }
  expect History.from_bytes(history.to_bytes()).latest_earlier(last) == vote(last - 1, last)
}
