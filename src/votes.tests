fn reason_against_10_to_20(start: Round, target: Round) -> Reason? {
  Vote { start, target }.conflict_with(Vote { start: 10, target: 20 })?.reason
}

test reason_against_10_to_20 {
  9, 21  => :encloses
  11, 19 => :lies_inside
  15, 15 => :lies_inside
  9, 20  => :same_target
  11, 20 => :same_target
  10, 20 => none
  10, 19 => none
  10, 21 => none
  9, 19  => none
  11, 21 => none
  20, 21 => none
}

test "a vote can't end before it starts" {
  expect Vote.of(5, 4) is none
  expect Vote.of(5, 5) == Vote { start: 5, target: 5 }
}

test "a conflict reads as a sentence" {
  conflict = Vote { start: 1, target: 9 }.conflict_with(Vote { start: 2, target: 3 })
  expect conflict.map(found => "{found}") == "vote 1->9 encloses recorded vote 2->3"
}

test "a clash reads as a sentence" {
  clash = Vote { start: 2, target: 3 }.clash_with(Vote { start: 1, target: 9 })
  expect clash.map(found => "{found}") == "vote 2->3 lies inside vote 1->9"
}
