fn neighbors_of(round: Round) -> Neighbors {
  var neighbors = Neighbors {}
  for (start, target) in [(6, 9), (1, 2), (2, 4), (6, 8), (4, 6), (2, 3), (7, 10)] {
    neighbors.include(round, Vote { start: Round(start), target: Round(target) })
  }

  neighbors
}

test "a round's neighbors leave out the votes that start at that round" {
  expect neighbors_of(4).latest_earlier == Vote { start: 2, target: 4 }
  expect neighbors_of(4).earliest_later == Vote { start: 6, target: 8 }
  expect neighbors_of(1).latest_earlier is none and neighbors_of(7).earliest_later is none
}

fn reason_for(start: Round, target: Round) -> Text? {
  neighbors_of(start).conflict_with(Vote { start, target }).map(conflict => conflict.reason.name)
}

test reason_for {
  4, 4  => "same_target"
  4, 5  => none
  4, 7  => none
  4, 8  => "same_target"
  4, 11 => "encloses"
  5, 5  => "lies_inside"
}
