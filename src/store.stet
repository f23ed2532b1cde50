// Everything in a history but its streak: the staircases, and any backlog of votes for them.

import ./backlog { Backlog }
import ./neighbors { Neighbors }
import ./runs { Run }
import ./stairs { Stairs, closed }
import ./votes { Round, Vote }

// Whether a backlog would help is asked after every so many old votes, apart from repeats.
const review_interval = 256

// Starting or ending a backlog reads every page, so this many old votes for each page come first.
const old_votes_per_page = 8

// A backlog makes saving slow, so it ends once this many new votes show that the import is over.
const most_new_votes = 8

// While there's a backlog the stairs are kept closed, so that no vote gets past this module.
//
// A store is three cache lines, and its fields' order puts what a usual vote changes in two of
// them.
pub type Store {
  backlog: Box<Backlog>? = none,
  // The new votes since a backlog was started, or else the old ones since one wasn't.
  tally: Int = 0,
  pub readonly stairs: Stairs,
}

pub fn Store.of(take stairs: Stairs) -> Store { Store { stairs } }

pub fn Store.heap_size(self) -> Int { @stairs.heap_size() + (@backlog?.heap_size() else 0) }

pub inline fn Store.try_add_usual(edit self, vote: Vote, streak_end: Round) -> Bool {
  @stairs.try_add_usual(vote, streak_end)
}

// Whether the vote starts no earlier than every vote here, and ends later.
pub inline fn Store.is_behind(self, vote: Vote, streak_end: Round) -> Bool {
  if vote.target <= streak_end and streak_end != closed { return false }
  newest = @stairs.newest(streak_end) else return true
  vote.follows(newest)
}

// Adds a vote of one round that comes late, is repeated or comes just before the first, if it's
// quick to do and plain that it conflicts with nothing. Otherwise returns false.
pub inline fn Store.try_add_old(edit self, vote: Vote, edit streak_end: Round) -> Bool {
  claim result or (identical(self, old self) and streak_end == old streak_end)

  if vote.target - vote.start != 1 { return false }
  if edit @backlog is some(backlog) {
    if not backlog.try_fill(vote.start) {
      return @stairs.try_fill(vote, streak_end) is not :not_done
    }

    if not backlog.is_worth_keeping() { streak_end = @end_backlog() }
    return true
  }

  if @stairs.try_prepend(vote, proof_only(streak_end)) { return true }
  match @stairs.try_fill(vote, streak_end) {
    :not_done => return false
    :repeated => {}
    :done | :freed(_) => {
      @tally += 1
      if @tally % review_interval == 0 { streak_end = @review(streak_end) }
    }
  }

  true
}

// Adds the streak and then a vote, which must not conflict. Returns where the next streak may
// begin.
pub fn Store.add(edit self, vote: Vote, streak_end: Round) -> Round {
  if edit @backlog is some(backlog) {
    backlog.exclude(vote)
    @tally += Int(@is_behind(vote, streak_end))
    @stairs.add(vote)
    @stairs.close()
    return if @tally < most_new_votes { closed } else { @end_backlog() }
  }

  @stairs.extend_to(streak_end)
  @stairs.add(vote)
  @stairs.open_end()
}

// Starts a backlog if many rounds are missed, and it wouldn't take much more than the pages do.
fn Store.review(edit self, streak_end: Round) -> Round {
  first = @stairs.first_start() else return streak_end
  last = @stairs.newest(streak_end)?.start else return streak_end
  if @tally < old_votes_per_page * @stairs.page_count()
      or backlog.size_for(last - first) > 3 * u64(@stairs.heap_size()) {
    return streak_end
  }

  @tally = 0
  var started = Backlog.new(first, last)
  var mark = @stairs.first_mark()
  while mark.next(@stairs.shelves) is some((entry, base)) { started.cover(entry, base) }
  if not started.is_worth_starting() { return streak_end }

  @backlog = Box.of(started)
  @stairs.extend_to(streak_end)
  @stairs.close()
  closed
}

fn Store.end_backlog(edit self) -> Round {
  if @merged() is some(stairs) { self = Store.of(stairs) }
  @stairs.open_end()
}

// Returns the stairs with the backlog's votes in them, or none if there's no backlog.
pub fn Store.merged(self) -> Stairs? {
  backlog = try @backlog
  var merged = Stairs.new(), previous: Run? = none
  var walk = @stairs.walk_from(@stairs.first_mark())
  while walk.next(@stairs.shelves) is some(run) {
    from = previous.map(before => before.last_start() + 1) else 0
    backlog.merge(from, run, part => merged.push(part))
    previous = run
  }

  merged
}

pub fn Store.neighbors(self, round: Round, streak_end: Round) -> Neighbors {
  var found = @stairs.neighbors(round, streak_end)
  backlog = @backlog else return found
  if backlog.latest_earlier(round) is some(vote) { found.include(round, vote) }
  if found.earliest_later is some(later)
      and backlog.earliest_later(round, later.start) is some(vote) {
    found.include(round, vote)
  }

  found
}
