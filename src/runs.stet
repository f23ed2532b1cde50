// The steps of the two staircases, and runs of evenly spaced steps.
//
// Among votes that don't conflict, a later start always has a later target. So both staircases
// rise at the same rounds, those at which some vote starts, and one Step holds a corner of each.

import ./neighbors { Neighbors }
import ./votes { Round, Vote }

// The earliest and latest targets of the votes that share a start. The votes between those two
// aren't kept, since whatever conflicts with one of them also conflicts with one of the two.
pub data Step { start: Round, earliest: Round, latest: Round } where start <= earliest <= latest

pub fn Step.of(vote: Vote) -> Step {
  Step { start: vote.start, earliest: vote.target, latest: vote.target }
}

pub fn Step.earliest_vote(self) -> Vote { Vote { start: @start, target: @earliest } }
pub fn Step.latest_vote(self) -> Vote { Vote { start: @start, target: @latest } }

pub fn Step.widened_to(self, target: Round) -> Step {
  Step { start: @start, earliest: min(@earliest, target), latest: max(@latest, target) }
}

// A step, and `repeats` more of the same shape, each `stride` rounds after the one before.
pub data Run { first: Step, repeats: u64 = 0, stride: u64 = 1 } where stride >= 1

pub fn Run.step(self, index: u64) -> Step {
  require index <= @repeats

  shift = index * @stride
  Step {
    start: @first.start + shift,
    earliest: @first.earliest + shift,
    latest: @first.latest + shift,
  }
}

pub fn Run.last(self) -> Step { @step(@repeats) }
pub fn Run.last_start(self) -> Round { @first.start + @repeats * @stride }

// Returns the index of the first step that starts at the round or after it.
pub fn Run.index_from(self, round: Round) -> u64 {
  require round <= @last_start()

  if round <= @first.start { 0 } else { (round - @first.start - 1) / @stride + 1 }
}

// Returns the steps from one index to another, including both.
pub fn Run.part(self, first: u64, last: u64) -> Run {
  Run { first: @step(first), repeats: last - first, stride: if first < last { @stride } else { 1 } }
}

// Adds this run's two steps on either side of the round to the round's neighbors.
pub fn Run.find_neighbors(self, round: Round, edit neighbors: Neighbors) {
  if round > @last_start() {
    neighbors.include(round, @last().latest_vote())
    return
  }

  index = @index_from(round)
  if index > 0 { neighbors.include(round, @step(index - 1).latest_vote()) }

  step = @step(index)
  if step.start > round {
    neighbors.include(round, step.earliest_vote())
  } else if index < @repeats {
    neighbors.include(round, @step(index + 1).earliest_vote())
  }
}

// Visits the steps that come before a vote, then the vote's own step, and then the rest. The vote
// must not conflict with the run, or start after its last step.
pub inline fn Run.each_part_with(self, vote: Vote, visit: fn(Run)) {
  index = @index_from(vote.start)
  if index > 0 { visit(@part(0, index - 1)) }

  step = @step(index)
  if step.start == vote.start {
    visit(Run { first: step.widened_to(vote.target) })
    if index < @repeats { visit(@part(index + 1, @repeats)) }
  } else {
    visit(Run { first: Step.of(vote) })
    visit(@part(index, @repeats))
  }
}
