// A compact history of one validator's votes, which catches a new vote that conflicts with an old
// one.
//
//     var history = History.new()
//     history.record(Vote { start: 10, target: 11 })
//     if history.check(Vote { start: 9, target: 12 }) is :refused(conflict) { … }

pub module

import ./src/counts
import ./src/model
import ./src/neighbors { Neighbors }
import ./src/saving
import ./src/shelves { Shelves }
import ./src/stairs { Stairs }
import ./src/store { Store }
import ./src/votes { is_penalized, is_truthful }

pub type Clash = votes.Clash

pub type Round = votes.Round
pub type Vote = votes.Vote
pub type Reason = votes.Reason
pub type Conflict = votes.Conflict
pub type LoadError = saving.LoadError

pub type Verdict = clear | refused(Conflict)

// A vote usually starts where the one before ended, and ends a round later. A streak of those only
// moves `streak_end` on from the stairs' `open_end`, and the stairs hear of it when it's broken.
// The store is boxed so that the streaks of thousands of histories stay in the processor's cache.
pub type History {
  streak_end: Round,
  store: Box<Store>,
  // Every vote that was loaded or accepted. Only proofs have this list, so it takes no memory.
  pub readonly recorded: ProofOnly<List<Vote>>,
}
  // Each of those is stored, or lies between two stored votes with its start. No other is stored.
  claim @store.is_valid(@streak_end) and @store.stands_for(@recorded, @streak_end)
  // A history never holds two votes that would get its validator penalized.
  claim every vote in @recorded { not conflicts(vote, @recorded) }

// Whether a vote strictly encloses one of these, lies strictly inside one, or differs from one with
// the same target.
pub spec fn conflicts(vote: Vote, recorded: [Vote]) -> Bool {
  any other in recorded { is_penalized(vote, other) }
}

// Whether a refusal is of this vote, names one of these, and says truly how the two conflict.
pub spec fn is_fair(conflict: Conflict, vote: Vote, recorded: [Vote]) -> Bool {
  conflict.refused == vote and recorded.has(conflict.recorded) and is_truthful(conflict)
}

pub fn History.new() -> History {
  claim result.recorded == []

  History.of(Stairs.new())
}

fn History.of(take stairs: Stairs) -> History {
  proved require stairs.is_valid()
  claim result.recorded == model.corners(stairs.steps())

  proof model.rising_ends(stairs.steps())
  proof unfold model.is_rising(stairs.steps())
  recorded: ProofOnly<List<Vote>> = proof_only(model.corners(stairs.steps()))
  History { streak_end: stairs.open_end(), store: Box.of(Store.of(stairs)), recorded }
}

// Says whether a vote conflicts with a recorded one, and doesn't record it. Before you sign a vote,
// call `record` instead, or two votes that conflict with each other could both be cleared.
pub fn History.check(self, vote: Vote) -> Verdict {
  claim never panics
  claim terminates
  claim (result is :refused(_)) == conflicts(vote, @recorded)
  claim if result is :refused(conflict) { is_fair(conflict, vote, @recorded) }

  proof store.clear_of_all(@store, @streak_end, @recorded, vote)
  if vote.start >= @streak_end and vote.target > @streak_end {
    proof store.past_streak(@store, @streak_end, vote)
    return :clear
  }

  // Among regular votes, one plain step decides. A vote of one round repeats the step at its start,
  // a longer one conflicts with the step after, and a shorter one with the step before.
  deciding_end = vote.start + min(vote.target - vote.start, 2)
  if deciding_end == 0 or not @store.stairs.has_plain(deciding_end - 1) {
    return @check_fully(vote)
  }

  plain = Vote { start: deciding_end - 1, target: deciding_end }

  // That vote was recorded, and one that's clear of it is clear of all the others too.
  proof store.plain_step_decides(@store, @streak_end, vote, plain)
  :refused(vote.conflict_with(plain) else return :clear)
}

fn History.check_fully(self, vote: Vote) -> Verdict {
  claim (result is :refused(_)) == conflicts(vote, @recorded)
  claim if result is :refused(conflict) { is_fair(conflict, vote, @recorded) }

  if @store.is_behind(vote, @streak_end) { return :clear }
  :refused(@neighbors(vote.start).conflict_with(vote) else return :clear)
}

inline fn History.neighbors(self, round: Round) -> Neighbors {
  claim result.are_right(@recorded, round)

  found = @store.neighbors(round, @streak_end)

  // The store has only recorded votes, and leaves out only those that can't be a neighbor.
  proof store.neighbors_are_right(@store, @streak_end, @recorded, found, round)
  found
}

// Records a vote, unless it conflicts with a recorded one. Votes may come in any order.
pub inline fn History.record(edit self, vote: Vote) fails Conflict {
  // The exceptions only count pages, bytes and votes.
  claim never panics except [counts.plus, Shelves.heap_size, Store.could_use_backlog]
  claim terminates
  claim fails == conflicts(vote, old @recorded)
  claim fails == ((old self).check(vote) is :refused(_))
  claim if fails conflict {
    is_fair(conflict, vote, @recorded) and identical(self, old self)
  }

  claim if succeeds { @recorded == old @recorded + [vote] }

  if vote.start == @streak_end and vote.target - vote.start == 1 {
    proof store.streak_grows(@store, @streak_end, vote)
    @streak_end = vote.target
    @recorded = proof_only(@recorded + [vote])
  } else {
    @break_streak(vote)
  }
}

fn History.break_streak(edit self, vote: Vote) fails Conflict {
  claim fails == conflicts(vote, old @recorded)
  claim if fails conflict {
    is_fair(conflict, vote, @recorded) and identical(self, old self)
  }

  claim if succeeds { @recorded == old @recorded + [vote] }

  proof store.clear_of_all(@store, @streak_end, @recorded, vote)
  if @store.try_add_usual(vote, @streak_end) {
    @streak_end = vote.target
    @recorded = proof_only(@recorded + [vote])
  } else {
    @record_unusual(vote)
  }
}

fn History.record_unusual(edit self, vote: Vote) fails Conflict {
  claim fails == conflicts(vote, old @recorded)
  claim if fails conflict {
    is_fair(conflict, vote, @recorded) and identical(self, old self)
  }

  claim if succeeds { @recorded == old @recorded + [vote] }

  proof store.clear_of_all(@store, @streak_end, @recorded, vote)
  if not @store.is_behind(vote, @streak_end) {
    if @store.try_add_old(vote, edit @streak_end) {
      @recorded = proof_only(@recorded + [vote])
      return
    }

    if @check(vote) is :refused(conflict) { fail conflict }
  }

  @streak_end = @store.add(vote, @streak_end)
  @recorded = proof_only(@recorded + [vote])
}

// Of the recorded votes that start after the round, returns the one with the earliest target. A
// vote that starts at the round has to end before that one does.
pub fn History.earliest_later(self, round: Round) -> Vote? {
  claim never panics
  claim terminates
  claim if result is some(found) { found.start > round and @recorded.has(found) }
  claim every vote in @recorded {
    if vote.start > round { result is some(found) and found.target <= vote.target }
  }

  @neighbors(round).earliest_later
}

// Of the recorded votes that start before the round, returns the one with the latest target. A
// vote that starts at the round has to end after that one does.
pub fn History.latest_earlier(self, round: Round) -> Vote? {
  claim never panics
  claim terminates
  claim if result is some(found) { found.start < round and @recorded.has(found) }
  claim every vote in @recorded {
    if vote.start < round { result is some(found) and found.target >= vote.target }
  }

  @neighbors(round).latest_earlier
}

// The bytes that the history's packed runs and any backlog take, beyond the fixed size of a
// History. The lists that hold them may also have a little spare capacity.
pub fn History.heap_size(self) -> Int { @store.heap_size() }

// Returns the whole history, with a checksum. The same votes always give the same bytes.
pub fn History.to_bytes(self) -> List<u8> {
  // The exceptions only count pages and bytes.
  claim never panics except [counts.plus, Stairs.most_entry_bytes, saving.most_bytes]
  claim terminates
  claim saving.saved_steps(result) is some(steps) and model.stand_for(steps, @recorded)

  if @store.merged() is some(merged) { return saving.save(merged, merged.open_end()) }
  saving.save(@store.stairs, @streak_end)
}

// Reads what `to_bytes` wrote. If it fails, don't carry on with an empty history, which would
// clear any vote.
pub fn History.from_bytes(saved: [u8]) -> History fails LoadError {
  claim never panics
  claim terminates
  claim if succeeds { saving.is_sealed(saved) }
  claim if saving.saved_steps(saved) is some(steps) {
    succeeds and result.recorded == model.corners(steps)
  }

  History.of(saving.load(saved))
}
