// The body of a history in which no votes conflict: its stairs, and any backlog of votes for them.
// The history keeps the end of its streak, and passes that to each call.

part proofs/store

import ./backlog { Backlog }
import ./counts { plus }
import ./marks
import ./model { ExactStep, with_vote }
import ./neighbors { Neighbors, is_right_answer }
import ./pages { Filling }
import ./stairs { Stairs, closed }
import ./votes { Conflict, Round, Vote, is_penalized }
import ./zips { union }

// Whether a backlog would help is asked after every so many old votes, apart from repeats.
const review_interval = 256

// Starting or ending a backlog reads every page, so this many old votes for each page come first.
const old_votes_per_page = 8

// A backlog makes saving slow, so it ends once this many new votes show that the import is over.
const most_new_votes = 8

// Where the votes that fill missed rounds go.
type Mode =
  | direct(Int)                    // With the old votes since a backlog was last tried or ended.
  | backlogged(Box<Backlog>, Int)  // With the new votes since the backlog was started.

// While there's a backlog the stairs are kept closed, so that no vote gets past this module.
//
// A store is three cache lines, and its fields' order puts what a usual vote changes in two of
// them.
pub type Store { mode: Mode = :direct(0), pub readonly stairs: Stairs }

pub fn Store.of(take stairs: Stairs) -> Store {
  claim identical(result.stairs, stairs) and not result.has_backlog()

  Store { stairs }
}

pub fn Store.heap_size(self) -> Int {
  @stairs.heap_size() + if @mode is :backlogged(held, _) { held.heap_size() } else { 0 }
}

pub fn Store.find_conflict(
  self,
  vote: Vote,
  streak_end: Round,
  recorded: ProofOnly<List<Vote>>,
) -> Conflict? {
  proved require @is_valid(streak_end) and @stands_for(recorded, streak_end)
  claim is_right_answer(result, vote, recorded)

  if vote.start >= streak_end and vote.target > streak_end {
    proof past_streak(self, streak_end, vote)
    return none
  }

  // Among regular votes, one plain step decides. A vote of one round repeats the step at its start,
  // a longer one conflicts with the step after, and a shorter one with the step before.
  deciding_end = vote.start + min(vote.target - vote.start, 2)
  if deciding_end == 0 or not @stairs.has_plain(deciding_end - 1) {
    return @search_for_conflict(vote, streak_end, recorded)
  }

  plain = Vote { start: deciding_end - 1, target: deciding_end }

  // That vote was recorded, and one that's clear of it is clear of all the others too.
  proof plain_step_decides(self, streak_end, vote, plain)
  vote.conflict_with(plain)
}

fn Store.search_for_conflict(
  self,
  vote: Vote,
  streak_end: Round,
  recorded: ProofOnly<List<Vote>>,
) -> Conflict? {
  proved require @is_valid(streak_end) and @stands_for(recorded, streak_end)
  claim is_right_answer(result, vote, recorded)

  if @is_behind(vote, streak_end) { return none }
  found = @neighbors(vote.start, streak_end)
  found.conflict_with(vote)
}

// Adds a vote, or fails and changes nothing. If the store was behind the vote, returns what
// `take_back` would need.
pub fn Store.record(
  edit self,
  vote: Vote,
  edit streak_end: Round,
  earlier: ProofOnly<List<Vote>>,
) -> Round? fails Conflict {
  proved require @is_valid(streak_end) and @stands_for(earlier, streak_end)
  claim if fails conflict {
    identical(self, old self)
      and streak_end == old streak_end
      and (old self).find_conflict(vote, old streak_end, earlier) == conflict
  }

  claim if succeeds {
    @has_added(streak_end, old self, old streak_end, vote) and is_overtaken(result, vote, earlier)
  }

  proof last_step_leads(self, streak_end, earlier, vote)
  if @try_add_usual(vote, streak_end) { return replace(edit streak_end, vote.target) }
  @record_unusual(vote, edit streak_end, earlier)
}

// This is apart from `record`, so that a usual vote doesn't pay for what it sets up.
fn Store.record_unusual(
  edit self,
  vote: Vote,
  edit streak_end: Round,
  earlier: ProofOnly<List<Vote>>,
) -> Round? fails Conflict {
  proved require @is_valid(streak_end) and @stands_for(earlier, streak_end)
  claim if fails conflict {
    identical(self, old self)
      and streak_end == old streak_end
      and (old self).find_conflict(vote, old streak_end, earlier) == conflict
  }

  claim if succeeds {
    @has_added(streak_end, old self, old streak_end, vote) and is_overtaken(result, vote, earlier)
  }

  proof last_step_leads(self, streak_end, earlier, vote)
  proof clear_of_all(self, streak_end, earlier, vote)
  overtaken = @overtaken_by(vote, streak_end)
  if overtaken is none {
    if @try_add_old(vote, edit streak_end) { return none }
    if @find_conflict(vote, streak_end, earlier) is some(conflict) { fail conflict }
  }

  streak_end = @add(vote, streak_end)
  overtaken
}

inline fn Store.try_add_usual(edit self, vote: Vote, streak_end: Round) -> Bool {
  proved require @is_valid(streak_end)
  claim if result {
    @has_added(vote.target, old self, streak_end, vote) and streak_end < vote.target
  } else {
    identical(self, old self)
  }

  is_added = @stairs.try_add_usual(vote, streak_end)
  proof if is_added { steps_took(old self, streak_end, vote, self, vote.target) }
  is_added
}

// Whether the vote starts no earlier than every vote here, and ends later.
inline fn Store.is_behind(self, vote: Vote, streak_end: Round) -> Bool {
  proved require @is_valid(streak_end)
  claim if result { @is_clear(vote, streak_end) }

  @overtaken_by(vote, streak_end) is not none
}

// If the store is behind the vote, returns what `take_back` would need once the vote is added. It's
// the latest target so far, or 0 if there's none.
inline fn Store.overtaken_by(self, vote: Vote, streak_end: Round) -> Round? {
  proved require @is_valid(streak_end)
  claim (result is not none) == model.are_behind(@stairs.steps_to(streak_end), vote)
  claim if result is some(round) {
    @is_clear(vote, streak_end) and model.ends_at(@stairs.steps_to(streak_end), round)
  }

  proof stairs.streak_rises(@stairs, streak_end)
  proof model.rising_ends(@stairs.steps_to(streak_end))

  if vote.target <= streak_end and streak_end != closed { return none }
  newest = @stairs.newest(streak_end) else return 0
  if vote.follows(newest) { newest.target } else { none }
}

// Adds a vote of one round that comes late, is repeated or comes just before the first, if it's
// quick to do and plain that it conflicts with nothing. Otherwise returns false.
inline fn Store.try_add_old(edit self, vote: Vote, edit streak_end: Round) -> Bool {
  proved require @is_valid(streak_end)
  claim result or (identical(self, old self) and streak_end == old streak_end)
  claim if result { @has_added(streak_end, old self, old streak_end, vote) }

  if vote.target - vote.start != 1 { return false }
  old_votes = match edit @mode {
    :direct(count) => count
    :backlogged(held, _) => {
      if not held.try_fill(vote.start) { return @try_fill(vote, streak_end) is not :not_done }
      if not held.is_worth_keeping() { streak_end = @end_backlog() }
      return true
    }
  }

  if @stairs.try_prepend(vote, proof_only(streak_end)) {
    proof steps_took(old self, streak_end, vote, self, streak_end)
    return true
  }

  match @try_fill(vote, streak_end) {
    :not_done => return false
    :repeated => {}
    :done | :freed(_) => {
      counted = plus(old_votes, 1)
      @mode = :direct(counted)
      if counted % review_interval == 0 { streak_end = @review(counted, streak_end) }
    }
  }

  true
}

inline fn Store.try_fill(edit self, vote: Vote, streak_end: Round) -> Filling {
  proved require @is_valid(streak_end) and vote.target == vote.start + 1
  claim if result is :not_done { identical(self, old self) }
  claim result is :not_done or @has_added(streak_end, old self, streak_end, vote)
  claim identical(@mode, old @mode)

  filling = @stairs.try_fill(vote, streak_end)
  proof if filling is not :not_done {
    steps_took(old self, streak_end, vote, self, streak_end)
    if @mode is :backlogged(held, _) { still_fits(held, (old @stairs).steps(), vote) }
  }

  filling
}

// Adds the streak and then a vote, which must not conflict. Returns where the next streak may
// begin.
fn Store.add(edit self, vote: Vote, streak_end: Round) -> Round {
  proved require @is_valid(streak_end) and @is_clear(vote, streak_end)
  claim @has_added(result, old self, streak_end, vote)

  if @mode is :direct(_) {
    @stairs.extend_to(streak_end)
    @stairs.add(vote)
    return @stairs.open_end()
  }

  is_new = @is_behind(vote, streak_end)
  if edit @mode is :backlogged(held, new_votes) {
    new_votes = plus(new_votes, Int(is_new))
    held.exclude(vote, proof_only(@stairs.steps()))
    proof still_fits(held, @stairs.steps(), vote)
  }

  @stairs.add(vote)
  @stairs.close()
  proof steps_took(old self, streak_end, vote, self, closed)

  // The vote may have closed the last gaps.
  is_needed =
    @mode is :backlogged(held, new_votes) and new_votes < most_new_votes and held.is_worth_keeping()
  if is_needed { closed } else { @end_backlog() }
}

// Removes the vote that was just added, which the store had been behind, and returns it.
pub fn Store.take_back(
  edit self,
  overtaken: Round,
  edit streak_end: Round,
  earlier: ProofOnly<List<Vote>>,
  added: ProofOnly<Vote>,
) -> Vote {
  proved require @is_valid(streak_end) and @stands_for(earlier + [added], streak_end)
  proved require model.follows_all(added, earlier) and model.is_latest_target(overtaken, earlier)
  claim result == added and @is_valid(streak_end) and @stands_for(earlier, streak_end)

  // A backlog's rounds each need a later step, which may be the one that's going.
  if @mode is :backlogged(_, _) { streak_end = @end_backlog() }
  @stairs.extend_to(streak_end)
  proof model.earlier_votes_stay(@stairs.steps(), earlier, added, overtaken)
  vote = @stairs.take_back(overtaken)
  streak_end = @stairs.open_end()
  vote
}

// Starts a backlog if many rounds are missed, and it wouldn't take much more than the pages do.
fn Store.review(edit self, old_votes: Int, streak_end: Round) -> Round {
  proved require @is_valid(streak_end) and not @has_backlog()
  claim @is_valid(result) and @is_same_as(result, old self, streak_end)

  first = @stairs.first_start() else return streak_end
  last = @stairs.newest(streak_end)?.start else return streak_end
  proof stairs.streak_rises(@stairs, streak_end)
  proof model.rising_ends(@stairs.steps_to(streak_end))
  if not @could_use_backlog(old_votes, last - first) { return streak_end }

  @mode = :direct(0)
  var started = Backlog.new(first, last)
  cover_pages(edit started, @stairs, proof_only(@stairs.steps_after_pages(streak_end)))
  if not started.is_worth_starting() { return streak_end }

  @mode = :backlogged(Box.of(started), 0)
  @stairs.extend_to(streak_end)
  @stairs.close()
  closed
}

// Whether enough old votes have come, and a backlog of so many rounds would be small enough.
pub fn Store.could_use_backlog(self, old_votes: Int, rounds: u64) -> Bool {
  old_votes >= old_votes_per_page * @stairs.page_count()
    and backlog.size_for(rounds) <= 3 * u64(@stairs.heap_size())
}

// Has the backlog take on the missed rounds of every entry in the pages.
fn cover_pages(edit started: Backlog, stairs: Stairs, later: ProofOnly<List<ExactStep>>) {
  spec steps = stairs.shelves.steps() + later
  proved require stairs.is_valid() and model.is_rising(steps) and started.fits(steps)
  proved require started.origin == stairs.shelves.origin()
  claim started.fits(steps)
    and every round: Round { started.is_filled(round) == (old started).is_filled(round) }

  var mark = stairs.first_mark()
  loop {
    decreases mark.rest(stairs.shelves).size
    invariant started.origin <= mark.position.base

    proof marks.around(mark, stairs.shelves)
    done: ProofOnly<List<ExactStep>> = proof_only(mark.done(stairs.shelves))
    (entry, base) = mark.next(stairs.shelves) else return
    prove steps == done + entry.exact().steps(base) + (mark.rest(stairs.shelves) + later)
    started.cover(entry, base, done, proof_only(mark.rest(stairs.shelves) + later))
  }
}

fn Store.end_backlog(edit self) -> Round {
  proved require @is_valid(closed) and @has_backlog()
  claim @is_valid(result) and @is_same_as(result, old self, closed) and not @has_backlog()

  if @merged() is some(stairs) { self = Store.of(stairs) }
  @stairs.open_end()
}

// Returns the stairs with the backlog's votes in them, or none if there's no backlog.
pub fn Store.merged(self) -> Stairs? {
  proved require not @has_backlog() or @is_valid(closed)
  claim (result is not none) == @has_backlog()
  claim if result is some(stairs) {
    stairs.is_valid() and every vote: Vote {
      (if @covers(vote, closed) { model.covers(stairs.steps(), vote) })
        and if model.keeps(stairs.steps(), vote) { @keeps(vote, closed) }
    }
  }

  :backlogged(held, _) = @mode else return none
  spec steps = held.over(@stairs.steps(), 1 << 64)
  prove every vote: Vote {
    (if @covers(vote, closed) { model.covers(steps, vote) })
      and if model.keeps(steps, vote) { @keeps(vote, closed) }
  } by {
    backlog.over_holds(held, @stairs.steps(), 1 << 64, vote)
  }

  held.merged(@stairs)
}

// Returns all the votes as one set of stairs.
pub fn Store.to_stairs(self, streak_end: Round) -> Stairs {
  proved require @is_valid(streak_end)
  claim result.is_valid() and every vote: Vote {
    (if @covers(vote, streak_end) { model.covers(result.steps(), vote) })
      and if model.keeps(result.steps(), vote) { @keeps(vote, streak_end) }
  }

  @merged() else @with_streak(streak_end)
}

fn Store.with_streak(self, streak_end: Round) -> Stairs {
  proved require @is_valid(streak_end)
  claim result.is_valid() and result.steps() == @stairs.steps_to(streak_end)

  var all = copy @stairs
  all.extend_to(streak_end)
  all
}

// Adds the votes of some other stairs. If one of them conflicts with one here, it returns false,
// and changes nothing.
pub fn Store.try_merge(edit self, theirs: Stairs, edit streak_end: Round) -> Bool {
  spec was = old streak_end
  proved require @is_valid(streak_end) and theirs.is_valid()
  claim result or (identical(self, old self) and streak_end == was)
  claim if result {
    @is_valid(streak_end) and every vote: Vote {
      (if (old self).covers(vote, was) or model.covers(theirs.steps(), vote) {
        @covers(vote, streak_end)
      })
        and if @keeps(vote, streak_end) {
          (old self).keeps(vote, was) or model.keeps(theirs.steps(), vote)
        }
    }
  }

  // It only gives up for a real conflict.
  claim result or any kept: Vote {
    (old self).keeps(kept, was) and any other: Vote {
      model.keeps(theirs.steps(), other) and is_penalized(kept, other)
    }
  }

  mine = @with_streak(streak_end)
  var joined = union(mine, theirs) catch _ { return false }

  // Writing the same votes again might take more room, above all if that ended a backlog.
  if joined.is_same(mine) { return true }
  if @merged() is some(merged) {
    joined = union(merged, theirs) catch _ { return false }
  }

  self = Store.of(joined)
  streak_end = @stairs.open_end()
  true
}

pub fn Store.neighbors(self, round: Round, streak_end: Round) -> Neighbors {
  proved require @is_valid(streak_end)
  claim never panics
  claim @has_neighbors(result, round, streak_end)

  spec steps = @stairs.steps_to(streak_end)
  var found = @stairs.neighbors(round, streak_end)
  :backlogged(held, _) = @mode else return found

  prove steps == @stairs.steps()
  if held.latest_earlier(round) is some(vote) { found.include(round, vote) }
  if found.earliest_later is some(later) and held.earliest_later(round, later.start) is some(vote) {
    found.include(round, vote)
  }

  prove every other: Round {
    if held.is_filled(other) and other < round {
      found.latest_earlier is some(best) and other < best.target
    }
  } by {
    model.rising_ends(steps)
  }

  // No vote in the backlog is a better neighbor on the later side either.
  prove every other: Round {
    if held.is_filled(other) and other > round {
      found.earliest_later is some(best) and best.target <= other + 1
    }
  }

  found
}

pub spec fn Store.has_backlog(self) -> Bool { @mode is :backlogged(_, _) }

pub spec fn Store.is_valid(self, streak_end: Round) -> Bool {
  @stairs.is_valid()
    and @stairs.allows(streak_end)
    and if @mode is :backlogged(held, _) { @stairs.is_closed() and held.fits(@stairs.steps()) }
}

// Whether the backlog has the vote of one round that starts here.
pub spec fn Store.is_filled(self, round: Round) -> Bool {
  @mode is :backlogged(held, _) and held.is_filled(round)
}

// Whether the vote is stored, in the streak, the overlay, the pages or the backlog.
pub spec fn Store.keeps(self, vote: Vote, streak_end: Round) -> Bool {
  model.keeps(@stairs.steps_to(streak_end), vote)
    or (vote.target == vote.start + 1 and @is_filled(vote.start))
}

// Whether it's stored, or lies between two stored votes that share its start.
pub spec fn Store.covers(self, vote: Vote, streak_end: Round) -> Bool {
  model.covers(@stairs.steps_to(streak_end), vote)
    or (vote.target == vote.start + 1 and @is_filled(vote.start))
}

pub spec fn Store.is_clear(self, vote: Vote, streak_end: Round) -> Bool {
  model.is_clear(@stairs.steps_to(streak_end), vote) and every round: Round {
    if @is_filled(round) { not backlog.conflicts(round, vote) }
  }
}

// Whether the store covers each of the votes, and keeps no other.
pub spec fn Store.stands_for(self, recorded: [Vote], streak_end: Round) -> Bool {
  (every vote in recorded { @covers(vote, streak_end) }) and every vote: Vote {
    if @keeps(vote, streak_end) { recorded.has(vote) }
  }
}

// Whether it has lost no vote, and made none up, since it was some other store.
pub spec fn Store.is_same_as(self, streak_end: Round, before: Store, was: Round) -> Bool {
  every other: Vote {
    (if before.covers(other, was) { @covers(other, streak_end) })
      and if @keeps(other, streak_end) { before.keeps(other, was) }
  }
}

// The same, except that it has gained one vote.
pub spec fn Store.has_recorded(
  self,
  streak_end: Round,
  before: Store,
  was: Round,
  vote: Vote,
) -> Bool {
  every other: Vote {
    (if other == vote or before.covers(other, was) { @covers(other, streak_end) })
      and if @keeps(other, streak_end) { other == vote or before.keeps(other, was) }
  }
}

pub spec fn Store.has_added(
  self,
  streak_end: Round,
  before: Store,
  was: Round,
  vote: Vote,
) -> Bool {
  @is_valid(streak_end)
    and before.is_clear(vote, was)
    and @has_recorded(streak_end, before, was, vote)
}

// Whether this is the latest of the earlier targets if the vote follows them all, and otherwise
// none.
pub spec fn is_overtaken(overtaken: Round?, vote: Vote, earlier: [Vote]) -> Bool {
  (overtaken is not none) == model.follows_all(vote, earlier)
    and if overtaken is some(round) { model.is_latest_target(round, earlier) }
}

pub spec fn Store.has_neighbors(self, found: Neighbors, round: Round, streak_end: Round) -> Bool {
  opaque
  (if found.latest_earlier is some(best) { best.start < round and @keeps(best, streak_end) })
    and (if found.earliest_later is some(best) { best.start > round and @keeps(best, streak_end) })
    and every vote: Vote {
      if @covers(vote, streak_end) {
        (vote.start >= round or (found.latest_earlier is some(best) and vote.target <= best.target))
          and (vote.start <= round
            or (found.earliest_later is some(best) and vote.target >= best.target))
      }
    }
}
