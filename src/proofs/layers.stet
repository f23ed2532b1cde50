// Why layers lose no vote that could decide an answer, and make none up.

part of layers

spec fn are_beside(found: Neighbors, round: Round) -> Bool {
  (if found.latest_earlier is some(vote) { vote.start < round })
    and if found.earliest_later is some(vote) { vote.start > round }
}

// Whether no step has a better neighbor of the round.
spec fn beat(found: Neighbors, steps: [ExactStep], round: Round) -> Bool {
  every step in steps {
    (step.start >= round
        or (found.latest_earlier is some(best)
          and (step.latest < best.target
            or (step.latest == best.target and step.start >= best.start))))
      and (step.start <= round
        or (found.earliest_later is some(best)
          and (step.earliest > best.target
            or (step.earliest == best.target and step.start <= best.start))))
  }
}

proof fn have_no_ties(found: Neighbors, steps: [ExactStep], round: Round) {
  require model.is_rising(steps), found.extend(Neighbors {}, steps, round)
  claim are_beside(found, round) and beat(found, steps, round)
  claim if found.latest_earlier is some(vote) { keeps(steps, vote) }
  claim if found.earliest_later is some(vote) { keeps(steps, vote) }

  unfold model.is_rising(steps)
  unfold found.extend(Neighbors {}, steps, round)
}

proof fn beat_all(layers: Layers, recorded: [Vote], found: Neighbors, round: Round) {
  require layers.stand_for(recorded),
    are_beside(found, round),
    beat(found, layers.recent.steps(), round)
  require every layer in layers.settled { beat(found, layer.steps(), round) }
  require if found.latest_earlier is some(vote) { layers.keeps(vote) }
  require if found.earliest_later is some(vote) { layers.keeps(vote) }
  claim found.are_right(recorded, round) and found.break_ties(recorded)

  prove every vote in recorded { beat(found, [step_of(vote)], round) } by {
    prove layers.bounds(vote)
  }
}

// Whether some steps now stand in for what they did before and for some more, and nothing else.
spec fn has_gained(after: [ExactStep], before: [ExactStep], more: [ExactStep]) -> Bool {
  every vote: Vote {
    (if has_within(before, vote) or has_within(more, vote) { has_within(after, vote) })
      and (if has_around(before, vote) or has_around(more, vote) { has_around(after, vote) })
      and if keeps(after, vote) { keeps(before, vote) or keeps(more, vote) }
  }
}

// The same, for layers.
spec fn have_gained(after: [Stairs], before: [Stairs], more: [ExactStep]) -> Bool {
  every vote: Vote {
    (if have_within(before, vote) or has_within(more, vote) { have_within(after, vote) })
      and (if have_around(before, vote) or has_around(more, vote) { have_around(after, vote) })
      and if keep(after, vote) { keep(before, vote) or keeps(more, vote) }
  }
}

proof fn gains_vote(steps: [ExactStep], vote: Vote) {
  spec after = model.with_vote(steps, vote)
  claim has_gained(after, steps, [step_of(vote)])

  prove every other: Vote {
    (if has_within(steps, other) or has_within([step_of(vote)], other) { has_within(after, other) })
      and (if has_around(steps, other) or has_around([step_of(vote)], other) {
        has_around(after, other)
      })
      and if keeps(after, other) { keeps(steps, other) or other == vote }
  } by {
    model.with_vote_bounds(steps, vote, other)
    model.with_vote_holds(steps, vote, other)
  }
}

proof fn one_gains(after: [Stairs], before: [Stairs], index: Int, more: [ExactStep]) {
  require after.size == before.size, 0 <= index < after.size
  require every other in 0..after.size {
    other == index or after[other].steps() == before[other].steps()
  }

  require has_gained(after[index].steps(), before[index].steps(), more)
  claim have_gained(after, before, more)
}

spec fn is_envelope(envelope: Envelope, layers: [Stairs], last: Stairs) -> Bool {
  envelope.is_valid() and every vote: Vote {
    has_within(envelope.inner.steps(), vote)
        == (have_within(layers, vote) or has_within(last.steps(), vote))
      and has_around(envelope.outer.steps(), vote)
        == (have_around(layers, vote) or has_around(last.steps(), vote))
      and if envelope.keeps(vote) { keep(layers, vote) or keeps(last.steps(), vote) }
  }
}

proof fn first_and_rest(layers: [Stairs]) {
  require layers.size > 0
  claim every vote: Vote {
    have_within(layers, vote)
        == (has_within(layers[0].steps(), vote) or have_within(layers[1..], vote))
      and have_around(layers, vote)
        == (has_around(layers[0].steps(), vote) or have_around(layers[1..], vote))
      and keep(layers, vote) == (keeps(layers[0].steps(), vote) or keep(layers[1..], vote))
  }
}

proof fn last_and_rest(layers: [Stairs]) {
  spec last = layers.size - 1

  require layers.size > 0

  claim every vote: Vote {
    have_within(layers, vote)
        == (has_within(layers[last].steps(), vote) or have_within(layers[..last], vote))
      and have_around(layers, vote)
        == (has_around(layers[last].steps(), vote) or have_around(layers[..last], vote))
      and keep(layers, vote) == (keeps(layers[last].steps(), vote) or keep(layers[..last], vote))
  }
}

proof fn envelope_replaces(layers: [Stairs], from: Int, envelope: Envelope) {
  spec after = layers[..from] + [envelope.inner, envelope.outer]

  require 0 <= from, layers.size == from + 4, are_valid(layers)
  require is_envelope(envelope, layers[from..from + 3], layers[from + 3])

  claim are_valid(after) and have_gained(after, layers, [])
}
