// Why two recorded votes are enough to judge a new one.
//
// The three ways to conflict come down to two: a recorded vote starts later than the new one and
// doesn't end later, or it starts earlier and doesn't end earlier. So of the votes that start
// later, only the one with the earliest target matters, and of those that start earlier, only the
// one with the latest target.

import ./model { ExactStep, is_rising, keeps }
import ./votes { Conflict, Round, Vote, is_penalized, is_truthful }

// What the two staircases hold for one round.
pub data Neighbors {
  latest_earlier: Vote? = none,  // Of the votes that start before the round, the last to end.
  earliest_later: Vote? = none,  // Of the votes that start after the round, the first to end.
}

// Takes one more recorded vote into account.
pub fn Neighbors.include(edit self, round: Round, vote: Vote) {
  claim every recorded: List<Vote> {
    if (old self).are_right(recorded, round) { @are_right(recorded + [vote], round) }
  }

  if vote.start < round {
    if @latest_earlier is some(best) and best.target >= vote.target { return }
    @latest_earlier = vote
  } else if vote.start > round {
    if @earliest_later is some(best) and best.target <= vote.target { return }
    @earliest_later = vote
  }
}

// Takes into account the same round's neighbors among some other votes, which may conflict with
// these.
pub fn Neighbors.join(edit self, other: Neighbors) {
  if other.latest_earlier is some(vote) and ends_first(@latest_earlier else vote, vote) {
    @latest_earlier = vote
  }

  if other.earliest_later is some(vote) and ends_first(vote, @earliest_later else vote) {
    @earliest_later = vote
  }
}

// Where targets tie, the vote that starts later counts as ending first. So does a vote with itself.
fn ends_first(vote: Vote, other: Vote) -> Bool {
  vote.target < other.target or (vote.target == other.target and vote.start >= other.start)
}

// Judges a vote by the neighbors of its starting round.
pub fn Neighbors.conflict_with(self, vote: Vote) -> Conflict? {
  claim every recorded: List<Vote> {
    if @are_right(recorded, vote.start) {
      match result {
        some(conflict) => recorded.has(conflict.recorded)
        none => every other in recorded { not is_penalized(vote, other) }
      }
    }
  }

  claim if result is some(conflict) { conflict.refused == vote and is_truthful(conflict) }

  if @earliest_later is some(later) and vote.conflict_with(later) is some(conflict) {
    return conflict
  }

  vote.conflict_with(try @latest_earlier)
}

// Whether this is a true conflict of the vote with a recorded one, or none if there's none.
pub spec fn is_right_answer(answer: Conflict?, vote: Vote, recorded: [Vote]) -> Bool {
  match answer {
    some(conflict) => {
      conflict.refused == vote and recorded.has(conflict.recorded) and is_truthful(conflict)
    }
    none => every other in recorded { not is_penalized(vote, other) }
  }
}

// Whether these are the neighbors of a round among the recorded votes.
pub spec fn Neighbors.are_right(self, recorded: [Vote], round: Round) -> Bool {
  earlier_is_right = match @latest_earlier {
    some(best) => best.start < round and recorded.has(best) and every vote in recorded {
      if vote.start < round { vote.target <= best.target }
    }
    none => every vote in recorded { vote.start >= round }
  }

  later_is_right = match @earliest_later {
    some(best) => best.start > round and recorded.has(best) and every vote in recorded {
      if vote.start > round { vote.target >= best.target }
    }
    none => every vote in recorded { vote.start <= round }
  }

  earlier_is_right and later_is_right
}

// Whether no vote with the same target starts after the later one, or before the earlier one.
pub spec fn Neighbors.break_ties(self, recorded: [Vote]) -> Bool {
  every vote in recorded {
    (if @earliest_later is some(best) and best.target == vote.target { vote.start <= best.start })
      and if @latest_earlier is some(best) and best.target == vote.target {
        vote.start >= best.start
      }
  }
}

// Whether these are what some earlier neighbors become when they take the steps into account.
pub spec fn Neighbors.extend(self, before: Neighbors, steps: [ExactStep], round: Round) -> Bool {
  opaque
  earlier_is_right = match @latest_earlier {
    some(best) => (before.latest_earlier == best or (best.start < round and keeps(steps, best)))
      and (if before.latest_earlier is some(was) { was.target <= best.target })
      and every step in steps { step.start >= round or step.latest <= best.target }
    none => before.latest_earlier is none and every step in steps { step.start >= round }
  }

  later_is_right = match @earliest_later {
    some(best) => (before.earliest_later == best or (best.start > round and keeps(steps, best)))
      and (if before.earliest_later is some(was) { was.target >= best.target })
      and every step in steps { step.start <= round or step.earliest >= best.target }
    none => before.earliest_later is none and every step in steps { step.start <= round }
  }

  earlier_is_right and later_is_right
}

// Two lists of steps can be taken into account in either order.
pub proof fn extend_twice(
  first: Neighbors,
  a: [ExactStep],
  second: Neighbors,
  b: [ExactStep],
  third: Neighbors,
  round: Round,
) {
  require second.extend(first, a, round), third.extend(second, b, round)
  claim third.extend(first, a + b, round) and third.extend(first, b + a, round)
}

// Steps can be passed over if one after them starts before the round.
pub proof fn skip_earlier(
  before: Neighbors,
  skipped: [ExactStep],
  steps: [ExactStep],
  found: Neighbors,
  round: Round,
) {
  require is_rising(skipped + steps), found.extend(before, steps, round)
  require skipped.size == 0 or any step in steps { step.start < round }
  claim found.extend(before, skipped + steps, round)
}

// So can steps that come after one that starts after the round.
pub proof fn skip_later(
  before: Neighbors,
  steps: [ExactStep],
  skipped: [ExactStep],
  found: Neighbors,
  round: Round,
) {
  require is_rising(steps + skipped), found.extend(before, steps, round)
  require skipped.size == 0 or any step in steps { step.start > round }
  claim found.extend(before, steps + skipped, round)
}
