// Why the innermost and outermost votes can stand in for all the others.

part of envelopes

// Of the steps that were taken, `kept` has the earliest votes that end before all that are left.
proof fn inner_goes_on(
  done: [ExactStep],
  before: [ExactStep],
  taken: [ExactStep],
  left: [ExactStep],
  all: [ExactStep],
  kept: [ExactStep],
) {
  require is_taken(before, taken, left),
    is_rising(done),
    leads(done, before),
    keeps_no_other(done, before, all)
  require kept.size <= taken.size,
    every index, step in kept {
      step == ExactStep { ..taken[index], latest: taken[index].earliest }
        and every later in left { step.earliest < later.earliest }
    }

  require every index in kept.size..taken.size {
    any later in left { later.earliest <= taken[index].earliest }
  }

  claim is_rising(done + kept)
    and leads(done + kept, left)
    and keeps_no_other(done + kept, left, all)
  claim every vote: Vote {
    if has_within(done, vote) or has_within(before, vote) {
      has_within(done + kept, vote) or has_within(left, vote)
    }
  }
}

// Here it has the latest votes that end after all that are done.
proof fn outer_goes_on(
  done: [ExactStep],
  before: [ExactStep],
  taken: [ExactStep],
  left: [ExactStep],
  all: [ExactStep],
  kept: [ExactStep],
) {
  spec dropped = taken.size - kept.size

  require is_taken(before, taken, left), is_rising(done), keeps_no_other(done, before, all)
  require every step in before { model.start_before(done, step.start) }
  require dropped >= 0,
    every index, step in kept {
      step == ExactStep { ..taken[dropped + index], earliest: taken[dropped + index].latest }
        and (done.size == 0 or done[done.size - 1].latest < step.latest)
    }

  require every index in 0..dropped {
    done.size > 0 and taken[index].latest <= done[done.size - 1].latest
  }

  claim is_rising(done + kept) and keeps_no_other(done + kept, left, all)
  claim every step in left { model.start_before(done + kept, step.start) }
  claim every vote: Vote {
    if has_around(done, vote) or has_around(before, vote) {
      has_around(done + kept, vote) or has_around(left, vote)
    }
  }
}

// Whether single votes, with some that are left to add, are within all that some others are, and
// keep no other.
spec fn are_inner(done: [ExactStep], left: [ExactStep], all: [ExactStep]) -> Bool {
  are_narrow(done + left) and keeps_no_other(done, left, all) and every vote: Vote {
    if has_within(all, vote) { has_within(done, vote) or has_within(left, vote) }
  }
}

spec fn are_outer(done: [ExactStep], left: [ExactStep], all: [ExactStep]) -> Bool {
  are_narrow(done + left) and keeps_no_other(done, left, all) and every vote: Vote {
    if has_around(all, vote) { has_around(done, vote) or has_around(left, vote) }
  }
}

// If no step is within the run's, then each that it drops is around its first or its last.
proof fn inner_is_spliced(
  before: [ExactStep],
  run: [ExactStep],
  left: [ExactStep],
  after: [ExactStep],
  all: [ExactStep],
) {
  require are_inner(before, run + left, all), model.is_spliced(before, run, after)
  require every step in before {
    step.start < run[0].start or step.earliest > run[run.size - 1].earliest
  }

  claim are_inner(after, left, all)
}

proof fn outer_is_spliced(
  before: [ExactStep],
  run: [ExactStep],
  left: [ExactStep],
  after: [ExactStep],
  all: [ExactStep],
) {
  require are_outer(before, left + run, all), model.is_spliced(before, run, after)
  require every step in before {
    step.start > run[run.size - 1].start or step.latest < run[0].latest
  }

  claim are_outer(after, left, all)
}

// Steps that keep only some others' votes are within or around nothing that those aren't.
proof fn kept_bounds(steps: [ExactStep], a: [ExactStep], b: [ExactStep]) {
  require is_rising(steps), is_rising(a), is_rising(b), keeps_no_other(steps, [], a + b)
  claim every vote: Vote {
    (if has_within(steps, vote) { has_within(a, vote) or has_within(b, vote) })
      and if has_around(steps, vote) { has_around(a, vote) or has_around(b, vote) }
  }

  model.corners_are_kept(steps)
}

spec fn covers_all(joined: [ExactStep], steps: [ExactStep]) -> Bool {
  every vote: Vote {
    if covers(steps, vote) { covers(joined, vote) }
  }
}

proof fn covering_bounds(joined: [ExactStep], steps: [ExactStep]) {
  require is_rising(steps), covers_all(joined, steps)
  claim every vote: Vote {
    (if has_within(steps, vote) { has_within(joined, vote) })
      and if has_around(steps, vote) { has_around(joined, vote) }
  }

  prove every step in steps {
    (any other in joined {
      other.start == step.start and other.earliest <= step.earliest
    }) and any other in joined { other.start == step.start and other.latest >= step.latest }
  } by {
    prove covers(steps, Vote { start: u64(step.start), target: u64(step.earliest) })
    prove covers(steps, Vote { start: u64(step.start), target: u64(step.latest) })
  }
}

// If outer and inner steps can be joined, then a vote that's within the outer ones ends before any
// that starts later and is around the inner ones.
proof fn are_in_order(outer: [ExactStep], inner: [ExactStep], joined: [ExactStep]) {
  require is_rising(outer), is_rising(inner), is_rising(joined)
  require covers_all(joined, outer), covers_all(joined, inner)
  claim every early: Vote {
    every late: Vote {
      if has_around(outer, early) and has_within(inner, late) and early.start < late.start {
        early.target < late.target
      }
    }
  }

  covering_bounds(joined, outer)
  covering_bounds(joined, inner)
}

// And a vote that's between the two is one that they cover.
proof fn bounded_is_covered(outer: [ExactStep], inner: [ExactStep], joined: [ExactStep]) {
  require is_rising(outer), is_rising(inner), is_rising(joined)
  require covers_all(joined, outer), covers_all(joined, inner)
  claim every vote: Vote {
    if has_around(outer, vote) and has_within(inner, vote) { covers(joined, vote) }
  }

  covering_bounds(joined, outer)
  covering_bounds(joined, inner)
}
