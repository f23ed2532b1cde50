// The two staircases of a set of votes that don't conflict.

import ./neighbors { Neighbors }
import ./runs { Run, Step, push_merged, with_vote }
import ./votes { Round, Vote }

// The top step stays out of the runs until a later one comes, since another vote with the same
// start would change its shape, and with that the run that it belongs to.
pub type Stairs { top: Step? = none, lower: List<Run> = [] }

pub fn Stairs.new() -> Stairs { Stairs {} }

// Adds a vote, which must not conflict with those that are here.
pub fn Stairs.add(edit self, vote: Vote) {
  top = @top else {
    @top = Step.of(vote)
    return
  }

  if vote.start > top.start {
    push_merged(edit @lower, Run { first: top })
    @top = Step.of(vote)
  } else if vote.start == top.start {
    @top = top.widened_to(vote.target)
  } else {
    @lower = with_vote(@lower, vote)
  }
}

pub fn Stairs.find_neighbors(self, round: Round, edit neighbors: Neighbors) {
  top = @top else return
  neighbors.include(round, top.earliest_vote())
  neighbors.include(round, top.latest_vote())
  if round > top.start { return }

  at = @lower.partition_point(run => run.last_start() < round)
  for run in @lower[max(at - 1, 0)..min(at + 2, @lower.size)] {
    run.find_neighbors(round, edit neighbors)
  }
}
