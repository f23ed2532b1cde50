// The steps of the two staircases, and runs of evenly spaced steps.
//
// Among votes that don't conflict, a later start always has a later target. So both staircases
// rise at the same rounds, those at which some vote starts, and one Step holds a corner of each.

import ./model { ExactStep, are_sound, is_rising, spaced, start_before, with_vote }
import ./neighbors { Neighbors }
import ./votes { Round, Vote }

// The earliest and latest targets of the votes that share a start. The votes between those two
// aren't kept, since whatever conflicts with one of them also conflicts with one of the two.
pub data Step { start: Round, earliest: Round, latest: Round } where start <= earliest <= latest

pub fn Step.of(vote: Vote) -> Step {
  Step { start: vote.start, earliest: vote.target, latest: vote.target }
}

pub fn Step.earliest_vote(self) -> Vote { Vote { start: @start, target: @earliest } }
pub fn Step.latest_vote(self) -> Vote { Vote { start: @start, target: @latest } }

pub fn Step.widened_to(self, target: Round) -> Step {
  Step { start: @start, earliest: min(@earliest, target), latest: max(@latest, target) }
}

// A step, and `repeats` more of the same shape, each `stride` rounds after the one before.
pub data Run { first: Step, repeats: u64 = 0, stride: u64 = 1 } where stride >= 1

pub fn Run.step(self, index: u64) -> Step {
  proved require are_sound(@steps())
  require index <= @repeats
  claim never panics
  claim result.exact() == @steps()[index]

  proof model.spaced_item(@first.exact(), @stride, @repeats + 1, index)
  shift = index * @stride
  Step {
    start: @first.start + shift,
    earliest: @first.earliest + shift,
    latest: @first.latest + shift,
  }
}

pub fn Run.last(self) -> Step {
  proved require are_sound(@steps())

  @step(@repeats)
}

pub fn Run.last_start(self) -> Round {
  proved require are_sound(@steps())
  claim never panics
  claim result == @steps()[@repeats].start
  claim every index, step in @steps() { step.start <= result } by {
    model.spaced_item(@first.exact(), @stride, @repeats + 1, index)
  }

  proof model.spaced_item(@first.exact(), @stride, @repeats + 1, @repeats)
  @first.start + @repeats * @stride
}

// Returns the index of the first step that starts at the round or after it.
pub fn Run.index_from(self, round: Round) -> u64 {
  proved require are_sound(@steps()) and round <= @steps()[@repeats].start
  claim never panics
  claim result <= @repeats and @steps()[result].start >= round
  claim start_before(@steps()[..result], round)

  proof model.spaced_item(@first.exact(), @stride, @repeats + 1, @repeats)
  index = if round <= @first.start { 0 } else { (round - @first.start - 1) / @stride + 1 }
  proof model.spaced_item(@first.exact(), @stride, @repeats + 1, index)
  prove every i in 0..Int(index) { @steps()[i].start < round } by {
    model.spaced_item(@first.exact(), @stride, @repeats + 1, i)
  }

  index
}

// Returns the index of the first step whose earliest target is the round or after it.
pub fn Run.index_ending_from(self, round: Round) -> u64 {
  proved require are_sound(@steps()) and round <= @steps()[@repeats].earliest
  claim never panics
  claim result <= @repeats
  claim every index, step in @steps() { (step.earliest < round) == (index < result) } by {
    model.spaced_item(@first.exact(), @stride, @repeats + 1, index)
  }

  proof model.spaced_item(@first.exact(), @stride, @repeats + 1, @repeats)
  if round <= @first.earliest { 0 } else { (round - @first.earliest - 1) / @stride + 1 }
}

// Returns the steps from one index to another, including both.
pub fn Run.part(self, first: u64, last: u64) -> Run {
  proved require are_sound(@steps())
  require first <= last <= @repeats
  claim never panics
  claim result.steps() == @steps()[first..last + 1] by {
    model.spaced_part(@first.exact(), @stride, @repeats + 1, first, last + 1)
  }

  Run { first: @step(first), repeats: last - first, stride: if first < last { @stride } else { 1 } }
}

// Returns the steps that start before the round, if there are any.
pub fn Run.starting_before(self, round: Round) -> Run? {
  proved require is_rising(@steps())
  claim @begins_with(result)
    and every index, step in @steps() { (index < steps_of(result).size) == (step.start < round) }

  if @last_start() < round { return self }
  count = @index_from(round)
  if count > 0 { @part(0, count - 1) } else { none }
}

pub fn Run.starting_after(self, round: Round) -> Run? {
  proved require is_rising(@steps())
  claim @ends_with(result) and every index, step in @steps() {
    (index >= @steps().size - steps_of(result).size) == (step.start > round)
  }

  if @last_start() <= round { return none }
  @part(@index_from(round + 1), @repeats)
}

// The same, by their earliest targets.
pub fn Run.ending_before(self, round: Round) -> Run? {
  proved require is_rising(@steps())
  claim @begins_with(result)
    and every index, step in @steps() { (index < steps_of(result).size) == (step.earliest < round) }

  if @last().earliest < round { return self }
  count = @index_ending_from(round)
  if count > 0 { @part(0, count - 1) } else { none }
}

pub fn Run.ending_after(self, round: Round) -> Run? {
  proved require is_rising(@steps())
  claim @ends_with(result) and every index, step in @steps() {
    (index >= @steps().size - steps_of(result).size) == (step.earliest > round)
  }

  if @last().earliest <= round { return none }
  @part(@index_ending_from(round + 1), @repeats)
}

// Returns the steps that start and end before the other does.
pub fn Run.preceding(self, other: Step) -> Run? {
  proved require is_rising(@steps())
  claim @begins_with(result) and every index, step in @steps() {
    (index < steps_of(result).size) == step.precedes(other.exact())
  }

  proof shifts_alike(self, self)
  limit = try other.earliest.checked_sub(@first.latest - @first.earliest)
  (try @starting_before(other.start)).ending_before(limit)
}

pub fn Run.following(self, other: Step) -> Run? {
  proved require is_rising(@steps())
  claim @ends_with(result) and every index, step in @steps() {
    (index >= @steps().size - steps_of(result).size) == other.exact().precedes(step)
  }

  (try @starting_after(other.start)).ending_after(other.latest)
}

// Returns the run with only the earliest vote of each step.
pub fn Run.earliest_votes(self) -> Run {
  proved require is_rising(@steps())
  claim is_rising(result.steps()) and result.steps().size == @steps().size
  claim every index, step in @steps() {
    result.steps()[index] == ExactStep { ..step, latest: step.earliest }
  }

  narrowed = Run { ..self, first: Step.of(@first.earliest_vote()) }
  proof shifts_alike(self, narrowed)
  narrowed
}

// Returns it with only the latest.
pub fn Run.latest_votes(self) -> Run {
  proved require is_rising(@steps())
  claim is_rising(result.steps()) and result.steps().size == @steps().size
  claim every index, step in @steps() {
    result.steps()[index] == ExactStep { ..step, earliest: step.latest }
  }

  narrowed = Run { ..self, first: Step.of(@first.latest_vote()) }
  proof shifts_alike(self, narrowed)
  narrowed
}

// Adds this run's two steps on either side of the round to the round's neighbors.
pub fn Run.find_neighbors(self, round: Round, edit neighbors: Neighbors) {
  proved require is_rising(@steps())
  claim never panics
  claim neighbors.extend(old neighbors, @steps(), round)

  if round > @last_start() {
    neighbors.include(round, @last().latest_vote())
    return
  }

  index = @index_from(round)
  if index > 0 { neighbors.include(round, @step(index - 1).latest_vote()) }

  step = @step(index)
  if step.start > round {
    neighbors.include(round, step.earliest_vote())
  } else if index < @repeats {
    neighbors.include(round, @step(index + 1).earliest_vote())
  }
}

// Returns the steps that come before a vote, the vote's own step, and the rest. The vote must not
// start after the last step.
pub inline fn Run.parts_with(self, vote: Vote) -> (Run?, Step, Run?) {
  proved require are_sound(@steps()) and vote.start <= @steps()[@repeats].start
  claim never panics
  claim steps_of(result.0) + [result.1.exact()] + steps_of(result.2) == with_vote(@steps(), vote)

  index = @index_from(vote.start)
  before: Run? = if index > 0 { @part(0, index - 1) } else { none }
  proof model.with_vote_at(@steps()[..index], @steps()[index..], vote)

  step = @step(index)
  if step.start > vote.start { return (before, Step.of(vote), @part(index, @repeats)) }
  after: Run? = if index < @repeats { @part(index + 1, @repeats) } else { none }
  (before, step.widened_to(vote.target), after)
}

pub spec fn Step.exact(self) -> ExactStep {
  ExactStep { start: @start, earliest: @earliest, latest: @latest }
}

pub spec fn Run.steps(self) -> [ExactStep] { spaced(@first.exact(), @stride, @repeats + 1) }

pub spec fn steps_of(run: Run?) -> [ExactStep] {
  if run is some(steps) { steps.steps() } else { [] }
}

pub spec fn Run.begins_with(self, part: Run?) -> Bool {
  steps = steps_of(part)
  steps.size <= @steps().size and steps == @steps()[..steps.size] and is_rising(steps)
}

pub spec fn Run.ends_with(self, part: Run?) -> Bool {
  steps = steps_of(part)
  steps.size <= @steps().size
    and steps == @steps()[@steps().size - steps.size..]
    and is_rising(steps)
}

proof fn shifts_alike(a: Run, b: Run) {
  require a.repeats == b.repeats, a.stride == b.stride
  claim every index, step in a.steps() {
    b.steps()[index] == b.first.exact().shifted(step.start - a.first.start)
      and step == a.first.exact().shifted(step.start - a.first.start)
  } by {
    model.spaced_item(a.first.exact(), a.stride, a.repeats + 1, index)
    model.spaced_item(b.first.exact(), b.stride, b.repeats + 1, index)
  }
}
