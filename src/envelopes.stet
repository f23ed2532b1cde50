// The two staircases of any votes, even those that conflict.
//
// One vote is within another if it starts no earlier and ends no later. Then it's the better answer
// for the earliest later target, and the other is for the latest earlier one. So only the innermost
// and the outermost votes can decide anything, and neither kind conflict among themselves.

import ./model { has_around, has_within, keeps }
import ./runs { Run, Step }
import ./stairs { Stairs }
import ./votes { Clash, Round, Vote, is_penalized }
import ./zips { Zip, union }

pub data Envelope { inner: Stairs, outer: Stairs }

pub fn Envelope.of(take stairs: Stairs) -> Envelope { Envelope { inner: stairs, outer: stairs } }

// Returns the envelope of both's votes. It depends on nothing but which votes those are.
pub fn Envelope.join(self, other: Envelope) -> Envelope {
  Envelope { inner: innermost(@inner, other.inner), outer: outermost(@outer, other.outer) }
}

pub fn Envelope.is_same(self, other: Envelope) -> Bool {
  @inner.is_same(other.inner) and @outer.is_same(other.outer)
}

// Returns one of my votes and one of the other's that conflict, if there are any.
pub fn Envelope.clash_with(self, other: Envelope) -> Clash? {
  _ = union(@outer, other.inner) catch clash { return clash }
  _ = union(@inner, other.outer) catch clash { return clash }
  none
}

// Returns the votes as one set of stairs, or fails with two of them that conflict.
pub fn Envelope.to_stairs(self) -> Stairs fails Clash { union(@outer, @inner) }

// Returns the votes of both that have no other within them.
pub fn innermost(mine: Stairs, theirs: Stairs) -> Stairs {
  var zip = Zip.of(mine, theirs), inner = Stairs.new()
  while zip.next() is some(steps) {
    var run = Run { ..steps, first: Step.of(steps.first.earliest_vote()) }
    if zip.earliest_target() is some(limit) and limit <= run.last().earliest {
      count = run.index_ending_from(limit)
      if count == 0 { continue }
      run = run.part(0, count - 1)
    }

    inner.push(run)
  }

  inner
}

// Returns the votes of both that are within no other.
pub fn outermost(mine: Stairs, theirs: Stairs) -> Stairs {
  var zip = Zip.of(mine, theirs), outer = Stairs.new(), reached: Round? = none
  while zip.next() is some(steps) {
    var run = Run { ..steps, first: Step.of(steps.first.latest_vote()) }
    end = run.last().latest
    if reached is some(limit) and limit >= run.first.latest {
      if limit >= end { continue }
      run = run.part(run.index_ending_from(limit + 1), run.repeats)
    }

    outer.push(run)
    reached = end
  }

  outer
}

pub spec fn Envelope.is_valid(self) -> Bool { @inner.is_valid() and @outer.is_valid() }

pub spec fn Envelope.stands_for(self, recorded: [Vote]) -> Bool {
  model.bound(@inner.steps(), @outer.steps(), recorded)
}
