// A compact history of one validator's votes, which catches a new vote that conflicts with an old
// one.
//
//     var history = History.new()
//     history.record(Vote { start: 10, target: 11 })
//     if history.check(Vote { start: 9, target: 12 }) is :refused(conflict) { … }

pub module

import ./src/saving
import ./src/stairs { Stairs }
import ./src/votes { is_truthful }

pub type Round = votes.Round
pub type Vote = votes.Vote
pub type Reason = votes.Reason
pub type Conflict = votes.Conflict
pub type LoadError = saving.LoadError

pub type Verdict = clear | refused(Conflict)

pub type History { stairs: Stairs }

pub fn History.new() -> History { History { stairs: Stairs.new() } }

// Says whether a vote conflicts with a recorded one, and doesn't record it. Before you sign a vote,
// call `record` instead, or two votes that conflict with each other could both be cleared.
pub fn History.check(self, vote: Vote) -> Verdict {
  claim if result is :refused(conflict) { conflict.refused == vote and is_truthful(conflict) }

  if @stairs.is_behind(vote) { return :clear }
  conflict = @stairs.neighbors(vote.start).conflict_with(vote) else return :clear
  :refused(conflict)
}

// Records a vote, unless it conflicts with a recorded one. Votes may come in any order.
pub fn History.record(edit self, vote: Vote) fails Conflict {
  claim fails == ((old self).check(vote) is :refused(_))
  claim if fails { identical(self, old self) }

  if @check(vote) is :refused(conflict) { fail conflict }
  @stairs.add(vote)
}

// Of the recorded votes that start after the round, returns the one with the earliest target. A
// vote that starts at the round has to end before that one does.
pub fn History.earliest_later(self, round: Round) -> Vote? {
  @stairs.neighbors(round).earliest_later
}

// Of the recorded votes that start before the round, returns the one with the latest target. A
// vote that starts at the round has to end after that one does.
pub fn History.latest_earlier(self, round: Round) -> Vote? {
  @stairs.neighbors(round).latest_earlier
}

// The bytes that the history's packed runs take, beyond the fixed size of a History. The lists
// that hold them may have up to as much again in spare capacity.
pub fn History.heap_size(self) -> Int { @stairs.heap_size() }

// Returns the whole history, with a checksum. The same votes always give the same bytes.
pub fn History.to_bytes(self) -> List<u8> { saving.save(@stairs) }

// Reads what `to_bytes` wrote. If it fails, don't carry on with an empty history, which would
// clear any vote.
pub fn History.from_bytes(saved: [u8]) -> History fails LoadError {
  History { stairs: saving.load(saved) }
}
