// A compact history of one validator's votes, which catches a new vote that conflicts with an old
// one.
//
//     var history = History.new()
//     history.record(Vote { start: 10, target: 11 })
//     if history.check(Vote { start: 9, target: 12 }) is :refused(conflict) { … }

pub module

import ./src/saving
import ./src/stairs { Stairs }
import ./src/store { Store }
import ./src/votes { is_truthful }

pub type Round = votes.Round
pub type Vote = votes.Vote
pub type Reason = votes.Reason
pub type Conflict = votes.Conflict
pub type LoadError = saving.LoadError

pub type Verdict = clear | refused(Conflict)

// A vote usually starts where the one before ended, and ends a round later. A streak of those only
// moves `streak_end` on from the stairs' `open_end`, and the stairs hear of it when it's broken.
// The store is boxed so that the streaks of thousands of histories stay in the processor's cache.
pub type History { streak_end: Round, store: Box<Store> }

pub fn History.new() -> History { History.of(Stairs.new()) }

fn History.of(take stairs: Stairs) -> History {
  History { streak_end: stairs.open_end(), store: Box.of(Store.of(stairs)) }
}

// Says whether a vote conflicts with a recorded one, and doesn't record it. Before you sign a vote,
// call `record` instead, or two votes that conflict with each other could both be cleared.
pub fn History.check(self, vote: Vote) -> Verdict {
  claim if result is :refused(conflict) { conflict.refused == vote and is_truthful(conflict) }

  if vote.start >= @streak_end and vote.target > @streak_end { return :clear }

  // Among regular votes, one plain step decides. A vote of one round repeats the step at its start,
  // a longer one conflicts with the step after, and a shorter one with the step before.
  deciding_end = vote.start + min(vote.target - vote.start, 2)
  if deciding_end == 0 or not @store.stairs.has_plain(deciding_end - 1) {
    return @check_fully(vote)
  }

  :refused(
    vote.conflict_with(Vote { start: deciding_end - 1, target: deciding_end }) else return :clear
  )
}

fn History.check_fully(self, vote: Vote) -> Verdict {
  claim if result is :refused(conflict) { conflict.refused == vote and is_truthful(conflict) }

  if @store.is_behind(vote, @streak_end) { return :clear }
  :refused(@store.neighbors(vote.start, @streak_end).conflict_with(vote) else return :clear)
}

// Records a vote, unless it conflicts with a recorded one. Votes may come in any order.
pub fn History.record(edit self, vote: Vote) fails Conflict {
  claim if fails {
    (old self).check(vote) is :refused(_) and identical(self, old self)
  }

  if vote.start == @streak_end and vote.target - vote.start == 1 {
    @streak_end = vote.target
  } else {
    @break_streak(vote)
  }
}

fn History.break_streak(edit self, vote: Vote) fails Conflict {
  claim if fails {
    (old self).check(vote) is :refused(_) and identical(self, old self)
  }

  if @store.try_add_usual(vote, @streak_end) {
    @streak_end = vote.target
  } else {
    @record_unusual(vote)
  }
}

fn History.record_unusual(edit self, vote: Vote) fails Conflict {
  claim if fails {
    (old self).check(vote) is :refused(_) and identical(self, old self)
  }

  if not @store.is_behind(vote, @streak_end) {
    if @store.try_add_old(vote, edit @streak_end) { return }
    if @check(vote) is :refused(conflict) { fail conflict }
  }

  @streak_end = @store.add(vote, @streak_end)
}

// Of the recorded votes that start after the round, returns the one with the earliest target. A
// vote that starts at the round has to end before that one does.
pub fn History.earliest_later(self, round: Round) -> Vote? {
  @store.neighbors(round, @streak_end).earliest_later
}

// Of the recorded votes that start before the round, returns the one with the latest target. A
// vote that starts at the round has to end after that one does.
pub fn History.latest_earlier(self, round: Round) -> Vote? {
  @store.neighbors(round, @streak_end).latest_earlier
}

// The bytes that the history's packed runs take, beyond the fixed size of a History. The lists
// that hold them may also have spare capacity.
pub fn History.heap_size(self) -> Int { @store.heap_size() }

// Returns the whole history, with a checksum. The same votes always give the same bytes.
pub fn History.to_bytes(self) -> List<u8> {
  if @store.merged() is some(merged) { return saving.save(merged, merged.open_end()) }
  saving.save(@store.stairs, @streak_end)
}

// Reads what `to_bytes` wrote. If it fails, don't carry on with an empty history, which would
// clear any vote.
pub fn History.from_bytes(saved: [u8]) -> History fails LoadError { History.of(saving.load(saved)) }
