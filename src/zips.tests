import random

import ./helpers { saved_form, some_runs, stairs_of }

test "a union has the votes of both, or names one of each that conflict" (seed: u64) {
  var rng = random.new(seed)
  (mine, theirs) = (some_runs(edit rng), some_runs(edit rng))
  joined = union(stairs_of(mine), stairs_of(theirs)) catch clash {
    expect mine.has(clash.first) and theirs.has(clash.second)
    expect clash.first.conflict_with(clash.second)?.reason == clash.reason
    return
  }

  expect mine.all(vote => theirs.all(other => vote.conflict_with(other) is none))
  expect saved_form(joined) == saved_form(stairs_of(mine + theirs))
}

test "two parts of the same votes always join" (seed: u64) {
  var rng = random.new(seed)
  votes = some_runs(edit rng)
  (mine, theirs) = (votes.filter(_ => rng.chance(0.8)), votes.filter(_ => rng.chance(0.8)))
  expect saved_form(union(stairs_of(mine), stairs_of(theirs)))
    == saved_form(stairs_of(mine + theirs))
}

fn plain_stairs(from: Round, to: Round) -> Stairs {
  var stairs = Stairs.new()
  stairs.push(Run {
    first: Step.of(Vote { start: from, target: from + 1 }),
    repeats: to - from - 1,
  })

  stairs
}

test "runs of any length are joined without counting their steps" {
  last = u64.max_value()
  joined = union(plain_stairs(1 << 60, last), plain_stairs(0, 1 << 62))
  expect saved_form(joined) == saved_form(plain_stairs(0, last))
}
