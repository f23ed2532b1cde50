// Why layers lose no vote that could decide an answer, and make none up.

part of layers

spec fn are_beside(found: Neighbors, round: Round) -> Bool {
  (if found.latest_earlier is some(vote) { vote.start < round })
    and if found.earliest_later is some(vote) { vote.start > round }
}

// Whether no step has a better neighbor of the round.
spec fn beat(found: Neighbors, steps: [ExactStep], round: Round) -> Bool {
  every step in steps {
    (step.start >= round
        or (found.latest_earlier is some(best)
          and (step.latest < best.target
            or (step.latest == best.target and step.start >= best.start))))
      and (step.start <= round
        or (found.earliest_later is some(best)
          and (step.earliest > best.target
            or (step.earliest == best.target and step.start <= best.start))))
  }
}

proof fn have_no_ties(found: Neighbors, steps: [ExactStep], round: Round) {
  require model.is_rising(steps), found.extend(Neighbors {}, steps, round)
  claim are_beside(found, round) and beat(found, steps, round)
  claim if found.latest_earlier is some(vote) { keeps(steps, vote) }
  claim if found.earliest_later is some(vote) { keeps(steps, vote) }
}

proof fn beat_all(layers: Layers, recorded: [Vote], found: Neighbors, round: Round) {
  require layers.stand_for(recorded),
    are_beside(found, round),
    beat(found, layers.recent.steps(), round)
  require beat(found, layers.settled.first().steps(), round)
  require beat(found, layers.settled.second().steps(), round)
  require if found.latest_earlier is some(vote) { layers.keeps(vote) }
  require if found.earliest_later is some(vote) { layers.keeps(vote) }
  claim found.are_right(recorded, round) and found.break_ties(recorded)
}

// Whether some steps now stand in for what they did before and for some more, and nothing else.
spec fn has_gained(after: [ExactStep], before: [ExactStep], more: [ExactStep]) -> Bool {
  every vote: Vote {
    (if has_within(before, vote) or has_within(more, vote) { has_within(after, vote) })
      and (if has_around(before, vote) or has_around(more, vote) { has_around(after, vote) })
      and if keeps(after, vote) { keeps(before, vote) or keeps(more, vote) }
  }
}

// The same, for layers.
spec fn Layers.has_gained(self, before: Layers, more: [ExactStep]) -> Bool {
  every vote: Vote {
    (if before.has_within(vote) or has_within(more, vote) { @has_within(vote) })
      and (if before.has_around(vote) or has_around(more, vote) { @has_around(vote) })
      and if @keeps(vote) { before.keeps(vote) or keeps(more, vote) }
  }
}

proof fn gains_vote(steps: [ExactStep], vote: Vote) {
  spec after = model.with_vote(steps, vote)
  claim has_gained(after, steps, [step_of(vote)])
}

// A vote that was dropped has a stored one that starts no earlier, and one that ends no earlier.
proof fn stored_votes_lead(layers: Layers, recorded: [Vote], vote: Vote) {
  require layers.is_valid(), layers.stand_for(recorded)
  claim layers.are_behind(vote) == model.follows_all(vote, recorded)

  if model.follows_all(vote, recorded) {
    kept_are_behind(layers.settled.first().steps(), vote)
    kept_are_behind(layers.settled.second().steps(), vote)
  }
}

proof fn kept_are_behind(steps: [ExactStep], vote: Vote) {
  require model.is_rising(steps),
    every other: Vote {
      if keeps(steps, other) { vote.follows(other) }
    }

  claim model.are_behind(steps, vote)

  model.corners_are_kept(steps)
}
