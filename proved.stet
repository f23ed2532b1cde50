// Rules about several calls, in a validator's terms. They're proved, and never run.

import ./src/model
import ./src/saving
import ./staircase { History, Vote, conflicts }

// I can always repeat a vote.
pub proof fn repeats_are_clear(history: History, vote: Vote) {
  require history.recorded.has(vote)
  claim history.check(vote) == :clear
}

// What I saved loads, and has no vote that I didn't record. Each one that I did is there, or lies
// between two that are there and share its start. So the same votes conflict as before.
pub proof fn loading_undoes_saving(history: History, saved: [u8], vote: Vote) {
  require history.to_bytes() returns _, saved == history.to_bytes()
  claim History.from_bytes(saved) succeeds
  claim if History.from_bytes(saved) returns loaded {
    (not loaded.recorded.has(vote) or history.recorded.has(vote))
      and (not history.recorded.has(vote) or is_between(vote, loaded.recorded))
      and conflicts(vote, loaded.recorded) == conflicts(vote, history.recorded)
  }

  if saving.saved_steps(saved) is some(steps) { corners_stand_for(steps, history.recorded, vote) }
}

pub spec fn is_between(vote: Vote, votes: [Vote]) -> Bool {
  (any low in votes { low.start == vote.start and low.target <= vote.target })
    and any high in votes { high.start == vote.start and high.target >= vote.target }
}

// If I sign only what `record` accepts, I never sign two votes that would get me penalized, even if
// I restart from my saved history between them.
pub fn signs_safely(take history: History, first: Vote, second: Vote) -> Bool {
  claim result

  history.record(first) catch _ { return true }
  saved = history.to_bytes()
  var restarted = History.from_bytes(saved) catch _ { return false }
  proof if saving.saved_steps(saved) is some(steps) {
    corners_stand_for(steps, history.recorded, second)
  }

  restarted.record(second) catch _ { return true }
  is_nested = (first.start < second.start and second.target < first.target)
    or (second.start < first.start and first.target < second.target)
  not is_nested and (first == second or first.target != second.target)
}

proof fn corners_stand_for(steps: [model.ExactStep], recorded: [Vote], vote: Vote) {
  spec corners = model.corners(steps)

  require model.is_rising(steps), model.stand_for(steps, recorded)

  claim not corners.has(vote) or recorded.has(vote)
  claim not recorded.has(vote) or is_between(vote, corners)
  claim conflicts(vote, corners) == conflicts(vote, recorded)

  prove every step in steps {
    corners.has(Vote { start: u64(step.start), target: u64(step.earliest) })
      and corners.has(Vote { start: u64(step.start), target: u64(step.latest) })
  }
}
