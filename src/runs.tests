// Each vote's target is the round after its start.
fn run_from(start: Round, repeats: u64, stride: u64) -> Run {
  Run { first: Step { start, earliest: start + 1, latest: start + 1 }, repeats, stride }
}

fn parts_with(run: Run, start: Round, target: Round) -> List<Run> {
  (before, step, after) = run.parts_with(Vote { start, target })
  [before, some(Run { first: step }), after].filter_map(part => part)
}

test "a vote between two steps splits their run" {
  expect parts_with(run_from(0, 4, 10), 23, 24)
    == [run_from(0, 2, 10), run_from(23, 0, 1), run_from(30, 1, 10)]
}

test "a second target widens its step, and a repeat changes no step" {
  wide = Run { first: Step { start: 10, earliest: 11, latest: 15 } }
  expect parts_with(run_from(0, 2, 10), 10, 15) == [run_from(0, 0, 1), wide, run_from(20, 0, 1)]
  expect parts_with(run_from(0, 2, 10), 0, 1) == [run_from(0, 0, 1), run_from(10, 1, 10)]
}

fn starts_around(round: Round) -> (Round?, Round?) {
  var neighbors = Neighbors {}
  run_from(10, 2, 10).find_neighbors(round, edit neighbors)
  (neighbors.latest_earlier?.start, neighbors.earliest_later?.start)
}

test starts_around {
  9  => (none, 10)
  10 => (none, 20)
  11 => (10, 20)
  20 => (10, 30)
  29 => (20, 30)
  30 => (20, none)
  31 => (30, none)
}

test "a step is preceded or followed by just those that are clear of it at both ends" {
  run = Run { first: Step { start: 0, earliest: 2, latest: 4 }, repeats: 4, stride: 10 }
  expect run.preceding(Step { start: 21, earliest: 25, latest: 25 }) == run.part(0, 2)
  expect run.preceding(Step { start: 21, earliest: 24, latest: 25 }) == run.part(0, 1)
  expect run.preceding(Step { start: 0, earliest: 99, latest: 99 }) is none
  expect run.following(Step { start: 19, earliest: 20, latest: 21 }) == run.part(2, 4)
  expect run.following(Step { start: 19, earliest: 20, latest: 22 }) == run.part(3, 4)
  expect run.following(Step { start: 40, earliest: 40, latest: 40 }) is none
}
