// The two staircases of any votes, even those that conflict.
//
// One vote is within another if it starts no earlier and ends no later. Then it's the better answer
// for the earliest later target, and the other is for the latest earlier one. So only the innermost
// and the outermost votes can decide anything, and neither kind conflict among themselves.

part proofs/envelopes

import ./model { ExactStep, are_narrow, covers, has_around, has_within, is_rising, keeps }
import ./runs { Run, steps_of }
import ./stairs { Stairs }
import ./votes { Clash, Round, Vote, is_penalized }
import ./zips { Zip, is_taken, keeps_no_other, leads, union }

pub data Envelope { inner: Stairs, outer: Stairs }

pub fn Envelope.of(take stairs: Stairs) -> Envelope { Envelope { inner: stairs, outer: stairs } }

// Returns the envelope of the votes in any two sets of stairs.
pub fn Envelope.sifted_from(first: Stairs, second: Stairs) -> Envelope {
  proved require first.is_valid() and second.is_valid()

  Envelope { inner: innermost(first, second), outer: outermost(first, second) }
}

// Returns the envelope of both's votes. It depends on nothing but which votes those are.
pub fn Envelope.join(self, other: Envelope) -> Envelope {
  proved require @is_valid() and other.is_valid()
  claim result.is_valid() and result.is_narrow() and every vote: Vote {
    has_within(result.inner.steps(), vote)
        == (has_within(@inner.steps(), vote) or has_within(other.inner.steps(), vote))
      and has_around(result.outer.steps(), vote)
        == (has_around(@outer.steps(), vote) or has_around(other.outer.steps(), vote))
      and if result.keeps(vote) { @keeps(vote) or other.keeps(vote) }
  }

  Envelope { inner: innermost(@inner, other.inner), outer: outermost(@outer, other.outer) }
}

// Adds a run's votes, and drops those that can no longer decide anything.
pub fn Envelope.add(edit self, run: Run) {
  proved require @is_valid() and @is_narrow() and is_rising(run.steps())
  claim @is_valid() and @is_narrow() and every vote: Vote {
    (if has_within(old @inner.steps(), vote) or has_within(run.steps(), vote) {
      has_within(@inner.steps(), vote)
    })
      and (if has_around(old @outer.steps(), vote) or has_around(run.steps(), vote) {
        has_around(@outer.steps(), vote)
      })
      and if @keeps(vote) { (old self).keeps(vote) or keeps(run.steps(), vote) }
  }

  add_inner(edit @inner, run.earliest_votes())
  add_outer(edit @outer, run.latest_votes())
}

// Of the inner votes that start no earlier than a new one, the first is the first to end. If that
// isn't within the new one, none is.
fn add_inner(edit inner: Stairs, run: Run) {
  spec all = (old inner).steps() + run.steps()
  proved require inner.is_valid() and are_narrow(inner.steps())
  proved require is_rising(run.steps()) and are_narrow(run.steps())
  claim inner.is_valid() and are_inner(inner.steps(), [], all)

  var left: Run? = run
  while left is some(rest) {
    decreases steps_of(left).size
    invariant inner.is_valid() and is_rising(steps_of(left))
    invariant are_inner(inner.steps(), steps_of(left), all)

    spec before = inner.steps()
    next = inner.first_from(rest.first.start) else return inner.splice(rest)
    if rest.ending_before(next.target) is some(part) {
      inner.splice(part)
      left = rest.starting_after(part.last_start())
      proof inner_is_spliced(before, part.steps(), steps_of(left), inner.steps(), all)
    } else {
      left = rest.starting_after(next.start)
    }
  }
}

// The same from the other end, by the last outer vote that starts no later.
fn add_outer(edit outer: Stairs, run: Run) {
  spec all = (old outer).steps() + run.steps()
  proved require outer.is_valid() and are_narrow(outer.steps())
  proved require is_rising(run.steps()) and are_narrow(run.steps())
  claim outer.is_valid() and are_outer(outer.steps(), [], all)

  var left: Run? = run
  while left is some(rest) {
    decreases steps_of(left).size
    invariant outer.is_valid() and is_rising(steps_of(left))
    invariant are_outer(outer.steps(), steps_of(left), all)

    spec before = outer.steps()
    previous = outer.last_up_to(rest.last_start()) else return outer.splice(rest)
    if rest.ending_after(previous.target) is some(part) {
      outer.splice(part)
      left = rest.starting_before(part.first.start)
      proof outer_is_spliced(before, part.steps(), steps_of(left), outer.steps(), all)
    } else {
      left = rest.starting_before(previous.start)
    }
  }
}

pub fn Envelope.is_same(self, other: Envelope) -> Bool {
  proved require @is_valid() and other.is_valid()
  claim if result {
    @inner.steps() == other.inner.steps() and @outer.steps() == other.outer.steps()
  }

  @inner.is_same(other.inner) and @outer.is_same(other.outer)
}

// Returns one of my votes and one of the other's that conflict, if there are any.
pub fn Envelope.clash_with(self, other: Envelope) -> Clash? {
  proved require @is_valid() and other.is_valid()
  claim if result is some(clash) {
    clash.is_true() and @keeps(clash.first) and other.keeps(clash.second)
  }

  claim result is not none or every mine: Vote {
    every theirs: Vote {
      if @bounds(mine) and other.bounds(theirs) { not is_penalized(mine, theirs) }
    }
  }

  first = union(@outer, other.inner) catch clash { return clash }
  second = union(@inner, other.outer) catch clash { return clash }
  proof are_in_order(@outer.steps(), other.inner.steps(), first.steps())
  proof are_in_order(other.outer.steps(), @inner.steps(), second.steps())
  none
}

// Returns the votes as one set of stairs, or fails with two of them that conflict.
pub fn Envelope.to_stairs(self) -> Stairs fails Clash {
  proved require @is_valid()
  claim if fails clash {
    clash.is_true() and @keeps(clash.first) and @keeps(clash.second)
  }

  claim if succeeds {
    result.is_valid() and every vote: Vote {
      (if @bounds(vote) { covers(result.steps(), vote) })
        and if keeps(result.steps(), vote) { @keeps(vote) }
    }
  }

  joined = union(@outer, @inner)
  proof bounded_is_covered(@outer.steps(), @inner.steps(), joined.steps())
  joined
}

// Returns the votes of both that have no other within them.
fn innermost(mine: Stairs, theirs: Stairs) -> Stairs {
  spec all = mine.steps() + theirs.steps()
  proved require mine.is_valid() and theirs.is_valid()
  claim result.is_valid() and are_narrow(result.steps()) and every vote: Vote {
    has_within(result.steps(), vote)
        == (has_within(mine.steps(), vote) or has_within(theirs.steps(), vote))
      and if keeps(result.steps(), vote) {
        keeps(mine.steps(), vote) or keeps(theirs.steps(), vote)
      }
  }

  var zip = Zip.of(mine, theirs), inner = Stairs.new()
  loop {
    decreases zip.steps().size
    invariant zip.is_valid() and inner.is_valid() and leads(inner.steps(), zip.steps())
    invariant are_narrow(inner.steps()) and keeps_no_other(inner.steps(), zip.steps(), all)
    invariant every vote: Vote {
      if has_within(all, vote) {
        has_within(inner.steps(), vote) or has_within(zip.steps(), vote)
      }
    }

    spec before = zip.steps()
    taken = zip.next() else break
    narrowed = taken.earliest_votes()
    run: Run? = if zip.earliest_target() is some(limit) {
      narrowed.ending_before(limit)
    } else {
      narrowed
    }

    proof inner_goes_on(inner.steps(), before, taken.steps(), zip.steps(), all, steps_of(run))
    if run is some(kept) { inner.push(kept) }
  }

  proof kept_bounds(inner.steps(), mine.steps(), theirs.steps())
  inner
}

// Returns the votes of both that are within no other.
fn outermost(mine: Stairs, theirs: Stairs) -> Stairs {
  spec all = mine.steps() + theirs.steps()
  proved require mine.is_valid() and theirs.is_valid()
  claim result.is_valid() and are_narrow(result.steps()) and every vote: Vote {
    has_around(result.steps(), vote)
        == (has_around(mine.steps(), vote) or has_around(theirs.steps(), vote))
      and if keeps(result.steps(), vote) {
        keeps(mine.steps(), vote) or keeps(theirs.steps(), vote)
      }
  }

  var zip = Zip.of(mine, theirs), outer = Stairs.new(), reached: Round? = none
  loop {
    decreases zip.steps().size

    // What's kept starts before all that's left, so only its last target can rule a vote out.
    invariant zip.is_valid()
      and outer.is_valid()
      and are_narrow(outer.steps())
      and keeps_no_other(outer.steps(), zip.steps(), all)
    invariant every step in zip.steps() { model.start_before(outer.steps(), step.start) }
    invariant if reached is some(round) {
      outer.steps().size > 0 and model.ends_at(outer.steps(), round)
    } else {
      outer.steps().size == 0
    }

    invariant every vote: Vote {
      if has_around(all, vote) {
        has_around(outer.steps(), vote) or has_around(zip.steps(), vote)
      }
    }

    spec before = zip.steps()
    taken = zip.next() else break
    narrowed = taken.latest_votes()
    run: Run? = if reached is some(limit) { narrowed.ending_after(limit) } else { narrowed }
    proof outer_goes_on(outer.steps(), before, taken.steps(), zip.steps(), all, steps_of(run))
    if run is some(kept) {
      outer.push(kept)
      reached = kept.last().latest
    }
  }

  proof kept_bounds(outer.steps(), mine.steps(), theirs.steps())
  outer
}

pub spec fn Envelope.is_valid(self) -> Bool { @inner.is_valid() and @outer.is_valid() }

pub spec fn Envelope.is_narrow(self) -> Bool {
  are_narrow(@inner.steps()) and are_narrow(@outer.steps())
}

pub spec fn Envelope.stands_for(self, recorded: [Vote]) -> Bool {
  model.bound(@inner.steps(), @outer.steps(), recorded)
}

pub spec fn Envelope.bounds(self, vote: Vote) -> Bool {
  has_within(@inner.steps(), vote) and has_around(@outer.steps(), vote)
}

pub spec fn Envelope.keeps(self, vote: Vote) -> Bool {
  keeps(@inner.steps(), vote) or keeps(@outer.steps(), vote)
}
