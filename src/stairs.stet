// The two staircases of a set of votes that don't conflict.

import ./neighbors { Neighbors }
import ./packed_runs { PackedRuns }
import ./runs { Run, Step, push_merged }
import ./votes { Round, Vote }

// The top step stays out of the runs until a later one comes, since another vote with the same
// start would change its shape, and with that the run that it belongs to.
pub type Stairs { top: Step? = none, lower: PackedRuns = PackedRuns.new() }

pub fn Stairs.new() -> Stairs { Stairs {} }

pub fn Stairs.heap_size(self) -> Int { @lower.heap_size() }

pub fn Stairs.runs(self) -> List<Run> {
  var runs = @lower.list()
  if @top is some(top) { push_merged(edit runs, Run { first: top }) }
  runs
}

// Appends a run, which has to start and end later than every vote here.
pub fn Stairs.push(edit self, run: Run) {
  if @top is some(top) { @lower.push(Run { first: top }) }
  if run.repeats > 0 { @lower.push(run.part(0, run.repeats - 1)) }
  @top = run.last()
}

// Adds a vote, which must not conflict with those that are here.
pub fn Stairs.add(edit self, vote: Vote) {
  top = @top else {
    @top = Step.of(vote)
    return
  }

  if vote.start > top.start {
    @lower.push(Run { first: top })
    @top = Step.of(vote)
  } else if vote.start == top.start {
    @top = top.widened_to(vote.target)
  } else {
    @lower.insert(vote)
  }
}

// Whether the vote starts no earlier than every vote here, and ends later.
pub fn Stairs.is_behind(self, vote: Vote) -> Bool {
  top = @top else return true
  vote.follows(top.latest_vote())
}

pub fn Stairs.find_neighbors(self, round: Round, edit neighbors: Neighbors) {
  top = @top else return
  neighbors.include(round, top.earliest_vote())
  neighbors.include(round, top.latest_vote())
  if round <= top.start { @lower.find_neighbors(round, edit neighbors) }
}
