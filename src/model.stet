// What a history means, for proofs: a plain list of all its steps. None of this is compiled.

import ./votes { Vote, is_penalized }

// A Step whose numbers have no limits, so that any bytes have a meaning.
pub spec data ExactStep { start: Int, earliest: Int, latest: Int }

pub spec fn step_of(vote: Vote) -> ExactStep {
  ExactStep { start: vote.start, earliest: vote.target, latest: vote.target }
}

pub spec fn ExactStep.is_sound(self) -> Bool {
  0 <= @start <= @earliest <= @latest <= u64.max_value()
}

pub spec fn ExactStep.precedes(self, later: ExactStep) -> Bool {
  @start < later.start and @latest < later.earliest
}

// Whether all their rounds are in range, so that working them out can't overflow.
pub spec fn are_sound(steps: [ExactStep]) -> Bool {
  every step in steps { step.is_sound() }
}

// Whether the steps are two rising staircases.
pub spec fn is_rising(steps: [ExactStep]) -> Bool {
  opaque
  are_sound(steps) and every j in 0..steps.size {
    every i in 0..j { steps[i].precedes(steps[j]) }
  }
}

// Whether each step is a single vote.
pub spec fn are_narrow(steps: [ExactStep]) -> Bool {
  every step in steps { step.earliest == step.latest }
}

// Whether the vote is one of a step's two corners. Only those are kept.
pub spec fn keeps(steps: [ExactStep], vote: Vote) -> Bool {
  any step in steps {
    step.start == vote.start and (step.earliest == vote.target or step.latest == vote.target)
  }
}

// Whether the vote is at a step's corners, or between them.
pub spec fn covers(steps: [ExactStep], vote: Vote) -> Bool {
  any step in steps {
    step.start == vote.start and step.earliest <= vote.target <= step.latest
  }
}

// Whether a step has a vote that starts no earlier than this one, and ends no later.
pub spec fn has_within(steps: [ExactStep], vote: Vote) -> Bool {
  any step in steps { step.start >= vote.start and step.earliest <= vote.target }
}

// Whether a step has a vote that starts no later than this one, and ends no earlier.
pub spec fn has_around(steps: [ExactStep], vote: Vote) -> Bool {
  any step in steps { step.start <= vote.start and step.latest >= vote.target }
}

// The votes that the steps keep.
pub spec fn corners(steps: [ExactStep]) -> [Vote] {
  opaque

  claim if are_sound(steps) {
    every vote: Vote { result.has(vote) == keeps(steps, vote) }
  }

  first = steps.first() else return []
  if not first.is_sound() { return [] }
  earliest = Vote { start: u64(first.start), target: u64(first.earliest) }
  [earliest, Vote { ..earliest, target: u64(first.latest) }] + corners(steps[1..])
}

// Whether the steps cover each of the votes, and keep no other.
pub spec fn stand_for(steps: [ExactStep], recorded: [Vote]) -> Bool {
  (every vote in recorded { covers(steps, vote) }) and every vote: Vote {
    if keeps(steps, vote) { recorded.has(vote) }
  }
}

// Whether each of the votes has an inner one within it and an outer one around it, and the steps
// keep no other.
pub spec fn bound(inner: [ExactStep], outer: [ExactStep], recorded: [Vote]) -> Bool {
  (every vote in recorded { has_within(inner, vote) and has_around(outer, vote) })
    and every vote: Vote {
      if keeps(inner, vote) or keeps(outer, vote) { recorded.has(vote) }
    }
}

// Whether the vote ends after the steps that start earlier, and before those that start later.
pub spec fn is_clear(steps: [ExactStep], vote: Vote) -> Bool {
  every step in steps {
    (step.start >= vote.start or step.latest < vote.target)
      and (step.start <= vote.start or step.earliest > vote.target)
  }
}

pub spec fn start_before(steps: [ExactStep], round: Int) -> Bool {
  every step in steps { step.start < round }
}

pub spec fn precede(steps: [ExactStep], later: ExactStep) -> Bool {
  every step in steps { step.precedes(later) }
}

pub spec fn ends_at(steps: [ExactStep], round: Int) -> Bool {
  steps.size == 0 or steps[steps.size - 1].latest == round
}

// The steps, once a vote has widened the one at its start, or has been given its own.
pub spec fn with_vote(steps: [ExactStep], vote: Vote) -> [ExactStep] {
  opaque

  claim result.size > 0

  first = steps.first() else return [step_of(vote)]
  if first.start < vote.start { return [first] + with_vote(steps[1..], vote) }
  if first.start > vote.start { return [step_of(vote)] + steps }
  [first.widened_to(vote.target)] + steps[1..]
}

pub spec fn ExactStep.widened_to(self, target: Int) -> ExactStep {
  ExactStep { start: @start, earliest: min(@earliest, target), latest: max(@latest, target) }
}

pub spec fn ExactStep.shifted(self, rounds: Int) -> ExactStep {
  ExactStep { start: @start + rounds, earliest: @earliest + rounds, latest: @latest + rounds }
}

// So many steps of one shape, each `stride` rounds after the one before.
pub spec fn spaced(first: ExactStep, stride: Int, count: Int) -> [ExactStep] {
  opaque

  decreases max(count, 0)
  claim result.size == max(count, 0)
  claim if count > 0 { result[0] == first }
  claim if count == 1 { result == [first] }

  if count <= 0 { [] } else { [first] + spaced(first.shifted(stride), stride, count - 1) }
}

pub spec fn plain_step(start: Int) -> ExactStep {
  ExactStep { start, earliest: start + 1, latest: start + 1 }
}

// A plain step at each round from one up to another.
pub spec fn plain_steps(from: Int, to: Int) -> [ExactStep] {
  opaque

  decreases max(to - from, 0)
  claim result.size == max(to - from, 0)
  claim every i, step in result { step == plain_step(from + i) }

  if to <= from { [] } else { [plain_step(from)] + plain_steps(from + 1, to) }
}

pub proof fn spaced_item(first: ExactStep, stride: Int, count: Int, index: Int) {
  require 0 <= index < count
  decreases index
  claim spaced(first, stride, count)[index] == first.shifted(index * stride)

  if index > 0 {
    spaced_item(first.shifted(stride), stride, count - 1, index - 1)
  }
}

pub proof fn spaced_join(first: ExactStep, stride: Int, a: Int, b: Int) {
  require a >= 0, b >= 0
  decreases a
  claim spaced(first, stride, a + b)
    == spaced(first, stride, a) + spaced(first.shifted(a * stride), stride, b)

  if a > 0 { spaced_join(first.shifted(stride), stride, a - 1, b) }
}

pub proof fn spaced_part(first: ExactStep, stride: Int, count: Int, from: Int, to: Int) {
  spec whole = spaced(first, stride, count)

  require 0 <= from < to <= count

  claim whole[from..to] == spaced(whole[from], stride, to - from)

  spaced_join(first, stride, from, to - from)
}

pub proof fn plain_join(from: Int, middle: Int, to: Int) {
  require from <= middle <= to
  claim plain_steps(from, to) == plain_steps(from, middle) + plain_steps(middle, to)
}

pub proof fn plain_is_spaced(from: Int, count: Int) {
  decreases max(count, 0)
  claim spaced(plain_step(from), 1, count) == plain_steps(from, from + count)

  if count > 0 { plain_is_spaced(from + 1, count - 1) }
}

pub proof fn plain_rises(from: Int, to: Int) {
  require 0 <= from, to <= u64.max_value()
  claim is_rising(plain_steps(from, to))
}

pub proof fn spaced_rises(first: ExactStep, stride: Int, count: Int) {
  require count > 0, first.is_sound(), first.latest + (count - 1) * stride <= u64.max_value()
  require count == 1 or first.precedes(first.shifted(stride))
  decreases count
  claim is_rising(spaced(first, stride, count))

  if count > 1 { spaced_rises(first.shifted(stride), stride, count - 1) }
}

// Rising steps lie between their first and their last.
pub proof fn rising_ends(steps: [ExactStep]) {
  require is_rising(steps)
  claim every step in steps {
    step.is_sound()
      and (step == steps[0] or steps[0].precedes(step))
      and (step == steps[steps.size - 1] or step.precedes(steps[steps.size - 1]))
  }
}

pub proof fn rising_split(a: [ExactStep], b: [ExactStep]) {
  require is_rising(a + b)
  claim is_rising(a) and is_rising(b)
  claim every early in a {
    every late in b { early.precedes(late) }
  }
}

pub proof fn rising_join(a: [ExactStep], b: [ExactStep]) {
  require is_rising(a), is_rising(b), a.size == 0 or b.size == 0 or a[a.size - 1].precedes(b[0])
  claim is_rising(a + b)
}

// What it takes for evenly spaced steps to rise on from some others.
pub proof fn spaced_after(done: [ExactStep], first: ExactStep, stride: Int, count: Int) {
  require count > 0, is_rising(done + spaced(first, stride, count))
  claim first.is_sound() and first.latest + (count - 1) * stride <= u64.max_value()
  claim count == 1
    or (first.precedes(first.shifted(stride)) and first.latest + stride <= u64.max_value())
  claim done.size == 0 or done[done.size - 1].precedes(first)

  spaced_item(first, stride, count, count - 1)
}

// A vote passes over the steps that start before it.
pub proof fn with_vote_after(a: [ExactStep], b: [ExactStep], vote: Vote) {
  require start_before(a, vote.start)
  claim with_vote(a + b, vote) == a + with_vote(b, vote)

  if a.size > 0 { with_vote_after(a[1..], b, vote) }
}

// Nor does it change the steps that come after its place.
pub proof fn with_vote_before(a: [ExactStep], b: [ExactStep], vote: Vote) {
  require b.size == 0 or b[0].start > vote.start or not start_before(a, vote.start)
  claim with_vote(a + b, vote) == with_vote(a, vote) + b

  if a.size > 0 and a[0].start < vote.start { with_vote_before(a[1..], b, vote) }
}

// A vote goes either into the first step that doesn't start before it, or just before that step.
pub proof fn with_vote_at(a: [ExactStep], b: [ExactStep], vote: Vote) {
  require start_before(a, vote.start), b.size == 0 or b[0].start >= vote.start
  claim with_vote(a + b, vote)
    == if b.size > 0 and b[0].start == vote.start {
      a + [b[0].widened_to(vote.target)] + b[1..]
    } else {
      a + [step_of(vote)] + b
    }
}

// The number of steps that come before a vote's place.
spec fn place_of(steps: [ExactStep], vote: Vote) -> Int {
  claim 0 <= result <= steps.size and start_before(steps[..result], vote.start)
  claim result == steps.size or steps[result].start >= vote.start

  steps.find_where(step => step.start >= vote.start) else steps.size
}

// A clear vote keeps the steps rising, and its start is first or last if no step's is beyond it.
pub proof fn with_vote_rises(steps: [ExactStep], vote: Vote) {
  spec after = with_vote(steps, vote)

  require is_rising(steps), is_clear(steps, vote)

  claim is_rising(after)
  claim after[0].start == min(steps.first()?.start else Int(vote.start), vote.start)
  claim after[after.size - 1].start == max(steps.last()?.start else Int(vote.start), vote.start)

  at = place_of(steps, vote)
  prove steps == steps[..at] + steps[at..]
  with_vote_at(steps[..at], steps[at..], vote)
}

// It loses no vote, and makes none up.
pub proof fn with_vote_holds(steps: [ExactStep], vote: Vote, other: Vote) {
  spec after = with_vote(steps, vote)
  claim if other == vote or covers(steps, other) { covers(after, other) }
  claim if keeps(after, other) { other == vote or keeps(steps, other) }

  if steps.size > 0 { with_vote_holds(steps[1..], vote, other) }
}

// No two votes that rising steps cover conflict.
pub proof fn covered_votes_agree(steps: [ExactStep]) {
  require is_rising(steps)
  claim every vote: Vote {
    every other: Vote {
      if covers(steps, vote) and covers(steps, other) { not is_penalized(vote, other) }
    }
  }
}

// Sound steps keep their two corners.
pub proof fn corners_are_kept(steps: [ExactStep]) {
  require are_sound(steps)
  claim every step in steps {
    keeps(steps, Vote { start: u64(step.start), target: u64(step.earliest) })
      and keeps(steps, Vote { start: u64(step.start), target: u64(step.latest) })
  }
}

// Whether a vote was clear of some steps, and has been added to them.
pub spec fn is_added(before: [ExactStep], vote: Vote, after: [ExactStep]) -> Bool {
  is_clear(before, vote) and after == with_vote(before, vote)
}

// Whether some steps have gained a run, and lost just those that neither precede nor follow it.
pub spec fn is_spliced(before: [ExactStep], run: [ExactStep], after: [ExactStep]) -> Bool {
  run.size > 0
    and (every step in run { after.has(step) })
    and (every step in before {
      if is_beside(step, run) { after.has(step) }
    })
    and every step in after { run.has(step) or (before.has(step) and is_beside(step, run)) }
}

pub spec fn is_beside(step: ExactStep, run: [ExactStep]) -> Bool {
  run.size > 0 and (step.precedes(run[0]) or run[run.size - 1].precedes(step))
}

// Whether a clear vote was put among some steps, ahead of at least one.
pub spec fn is_filled(before: [ExactStep], vote: Vote, after: [ExactStep]) -> Bool {
  opaque
  is_clear(before, vote)
    and after == with_vote(before, vote)
    and any step in before { step_of(vote).precedes(step) }
}

pub proof fn fill_between(a: [ExactStep], b: [ExactStep], vote: Vote) {
  require is_rising(a + b), b.size > 0, step_of(vote).precedes(b[0])
  require a.size == 0 or a[a.size - 1].precedes(step_of(vote))
  claim is_filled(a + b, vote, a + [step_of(vote)] + b)

  with_vote_at(a, b, vote)
}

// What's filled in a part of the steps is filled in the whole.
pub proof fn fill_within(
  a: [ExactStep],
  part: [ExactStep],
  b: [ExactStep],
  vote: Vote,
  filled: [ExactStep],
) {
  require is_rising(a + part + b), is_filled(part, vote, filled)
  require a.size == 0 or a[a.size - 1].precedes(step_of(vote))
  claim is_filled(a + part + b, vote, a + filled + b)

  with_vote_after(a, part, vote)
  with_vote_before(a + part, b, vote)
}

// A vote that's covered is clear, and changes nothing.
pub proof fn repeat_is_clear(steps: [ExactStep], vote: Vote) {
  require is_rising(steps), covers(steps, vote)
  claim is_clear(steps, vote) and with_vote(steps, vote) == steps
}

// A vote that starts no earlier than the last step, and ends later, is clear.
pub proof fn add_last(steps: [ExactStep], vote: Vote) {
  spec last = steps[steps.size - 1]

  require is_rising(steps), steps.size > 0, last.start <= vote.start

  claim if last.latest < vote.target { is_clear(steps, vote) }
  claim with_vote(steps, vote)
    == if last.start < vote.start {
      steps + [step_of(vote)]
    } else {
      steps[..steps.size - 1] + [last.widened_to(vote.target)]
    }
}

// Whether the vote is the last step's latest.
pub spec fn is_newest(steps: [ExactStep], vote: Vote) -> Bool {
  steps.last() is some(last) and last.start == vote.start and last.latest == vote.target
}

// Whether that vote has its step to itself, or else `overtaken` could be the step's latest target.
pub spec fn can_give_back(steps: [ExactStep], overtaken: Int) -> Bool {
  steps.last() is some(last)
    and (last.earliest == last.latest or last.earliest <= overtaken < last.latest)
}

// The steps without that vote.
pub spec fn given_back(steps: [ExactStep], overtaken: Int) -> [ExactStep] {
  last = steps.last() else return []
  others = steps[..steps.size - 1]
  if last.earliest < last.latest {
    others + [ExactStep { ..last, latest: overtaken }]
  } else {
    others
  }
}

// Whether the vote starts no earlier than every step, and ends later.
pub spec fn are_behind(steps: [ExactStep], vote: Vote) -> Bool {
  every step in steps { step.start <= vote.start and step.latest < vote.target }
}

// Giving such a vote back undoes adding it.
pub proof fn giving_back_undoes(steps: [ExactStep], vote: Vote, overtaken: Int) {
  require is_rising(steps), are_behind(steps, vote), ends_at(steps, overtaken)
  claim is_newest(with_vote(steps, vote), vote) and can_give_back(with_vote(steps, vote), overtaken)
  claim given_back(with_vote(steps, vote), overtaken) == steps
}

// Whether the vote starts no earlier than each of the others, and ends later.
pub spec fn follows_all(vote: Vote, others: [Vote]) -> Bool {
  every other in others { vote.follows(other) }
}

// Whether the round is the latest of the votes' targets, if there are any.
pub spec fn is_latest_target(round: Int, votes: [Vote]) -> Bool {
  (every vote in votes { vote.target <= round })
    and (votes.size == 0 or any vote in votes { vote.target == round })
}

// However the steps were written, such a vote can be given back, and the others are then left.
pub proof fn earlier_votes_stay(steps: [ExactStep], earlier: [Vote], vote: Vote, overtaken: Int) {
  require is_rising(steps), stand_for(steps, earlier + [vote])
  require follows_all(vote, earlier), is_latest_target(overtaken, earlier)
  claim is_newest(steps, vote) and can_give_back(steps, overtaken)
  claim stand_for(given_back(steps, overtaken), earlier)

  corners_are_kept(steps)
}
