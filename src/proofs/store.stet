// Why a store can stand in for the list of every recorded vote.

part of store

// A vote is clear of the store exactly when it conflicts with none of the votes that it stands for.
proof fn clear_of_all(store: Store, streak_end: Round, recorded: [Vote], vote: Vote) {
  require store.is_valid(streak_end), store.stands_for(recorded, streak_end)
  claim store.is_clear(vote, streak_end)
    == every other in recorded { not is_penalized(vote, other) }

  steps = store.stairs.steps_to(streak_end)
  stairs.streak_rises(store.stairs, streak_end)
  model.rising_ends(steps)
  if every other in recorded { not is_penalized(vote, other) } {
    prove every step in steps { model.is_clear([step], vote) } by {
      prove store.keeps(Vote { start: u64(step.start), target: u64(step.earliest) }, streak_end)
      prove store.keeps(Vote { start: u64(step.start), target: u64(step.latest) }, streak_end)
    }

    prove every round: Round {
      if store.is_filled(round) { not backlog.conflicts(round, vote) }
    } by {
      prove store.keeps(Vote { start: round, target: u64(round + 1) }, streak_end)
    }
  }
}

// No two votes that a store covers conflict.
pub proof fn covered_is_clear(store: Store, streak_end: Round, vote: Vote) {
  require store.is_valid(streak_end), store.covers(vote, streak_end)
  claim store.is_clear(vote, streak_end)

  stairs.streak_rises(store.stairs, streak_end)
}

pub proof fn has_no_conflict(store: Store, streak_end: Round, recorded: [Vote]) {
  require store.is_valid(streak_end), store.stands_for(recorded, streak_end)
  claim every vote in recorded {
    every other in recorded { not is_penalized(vote, other) }
  } by {
    covered_is_clear(store, streak_end, vote)
  }
}

pub proof fn neighbors_are_right(
  store: Store,
  streak_end: Round,
  recorded: [Vote],
  found: Neighbors,
  round: Round,
) {
  require store.stands_for(recorded, streak_end), store.has_neighbors(found, round, streak_end)
  claim found.are_right(recorded, round)
}

// A vote that's added to the steps is recorded, whatever the backlog holds.
proof fn steps_took(before: Store, was: Round, vote: Vote, after: Store, streak_end: Round) {
  spec steps = before.stairs.steps_to(was)

  require after.stairs.steps_to(streak_end) == with_vote(steps, vote)
  require every round: Round { after.is_filled(round) == before.is_filled(round) }

  claim after.has_recorded(streak_end, before, was, vote)

  prove every other: Vote {
    (if other == vote or before.covers(other, was) { after.covers(other, streak_end) })
      and if after.keeps(other, streak_end) { other == vote or before.keeps(other, was) }
  } by {
    model.with_vote_holds(steps, vote, other)
  }
}

// The backlog still fits the steps if the vote conflicts with none of its rounds.
proof fn still_fits(held: Backlog, steps: [ExactStep], vote: Vote) {
  require every round: Round {
    if held.is_clear(round) or held.is_filled(round) {
      backlog.has_room(steps, round) and not backlog.conflicts(round, vote)
    }
  }

  claim held.fits(with_vote(steps, vote))

  prove every round: Round {
    if held.is_clear(round) or held.is_filled(round) {
      backlog.has_room(with_vote(steps, vote), round)
    }
  } by {
    backlog.room_stays(steps, vote, round)
  }
}

// A vote that starts where the streak ends, and ends a round later, only has to move that end.
pub proof fn streak_grows(store: Store, streak_end: Round, vote: Vote) {
  require store.is_valid(streak_end), vote.start == streak_end, vote.target == streak_end + 1
  claim store.is_valid(vote.target) and store.is_clear(vote, streak_end)
  claim store.has_recorded(vote.target, store, streak_end, vote)

  stairs.streak_grows(store.stairs, streak_end)
  stairs.streak_rises(store.stairs, streak_end)
}

// A vote that starts no earlier than the streak's end, and ends later, is clear.
proof fn past_streak(store: Store, streak_end: Round, vote: Vote) {
  require store.is_valid(streak_end), vote.start >= streak_end, vote.target > streak_end
  claim store.is_clear(vote, streak_end)

  stairs.streak_rises(store.stairs, streak_end)
}

// The plain step that `find_conflict` looks at was recorded, and the vote is clear of all if it is
// of that one.
proof fn plain_step_decides(store: Store, streak_end: Round, vote: Vote, plain: Vote) {
  require store.is_valid(streak_end), store.stairs.steps().has(model.step_of(plain))
  require plain.target == plain.start + 1, plain.target == min(vote.target, vote.start + 2)
  claim store.keeps(plain, streak_end)
  claim is_penalized(vote, plain) or store.is_clear(vote, streak_end)

  covered_is_clear(store, streak_end, plain)
}

// The last step has the latest start and the latest target of all the votes, even the backlog's.
pub proof fn last_step_leads(store: Store, streak_end: Round, recorded: [Vote], vote: Vote) {
  spec steps = store.stairs.steps_to(streak_end)

  require store.is_valid(streak_end), store.stands_for(recorded, streak_end)

  claim model.are_behind(steps, vote) == model.follows_all(vote, recorded)
  claim every round: Round {
    if model.ends_at(steps, round) { model.is_latest_target(round, recorded) }
  }

  claim streak_end == closed or model.ends_at(steps, streak_end)

  stairs.streak_rises(store.stairs, streak_end)
  model.rising_ends(steps)
  model.corners_are_kept(steps)
  if steps.last() is some(last) {
    prove store.keeps(Vote { start: u64(last.start), target: u64(last.latest) }, streak_end)
  }
}
