// Each vote's target is the round after its start.
fn runs_for(starts: [Round]) -> List<Run> {
  var runs = List<Run>()
  for start in starts { runs = with_vote(runs, Vote { start, target: start + 1 }) }
  runs
}

fn run_from(start: Round, repeats: u64, stride: u64) -> Run {
  Run { first: Step { start, earliest: start + 1, latest: start + 1 }, repeats, stride }
}

test "evenly spaced votes make one run" {
  expect runs_for([3, 4, 5, 6]) == [run_from(3, 3, 1)]
  expect runs_for([30, 20, 10, 0]) == [run_from(0, 3, 10)]
}

test "a missed vote ends a run, and a late one joins the two again" {
  expect runs_for([1, 2, 4, 5]) == [run_from(1, 1, 1), run_from(4, 1, 1)]
  expect runs_for([1, 2, 4, 5, 3]) == [run_from(1, 4, 1)]
}

test "a vote between two steps splits their run" {
  expect runs_for([0, 10, 20, 30, 40, 23])
    == [run_from(0, 2, 10), run_from(23, 1, 7), run_from(40, 0, 1)]
}

test "a second target widens its step, and a repeat changes nothing" {
  runs = runs_for([0, 10, 20])
  wide = Run { first: Step { start: 10, earliest: 11, latest: 15 } }
  expect with_vote(runs, Vote { start: 10, target: 15 })
    == [run_from(0, 0, 1), wide, run_from(20, 0, 1)]
  expect with_vote(runs, Vote { start: 10, target: 11 }) == runs
}

fn starts_around(round: Round) -> (Round?, Round?) {
  var neighbors = Neighbors {}
  run_from(10, 2, 10).find_neighbors(round, edit neighbors)
  (neighbors.latest_earlier?.start, neighbors.earliest_later?.start)
}

test starts_around {
  9  => (none, 10)
  10 => (none, 20)
  11 => (10, 20)
  20 => (10, 30)
  29 => (20, 30)
  30 => (20, none)
  31 => (30, none)
}
