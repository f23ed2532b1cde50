// When a history in conflict settles its recent votes. No answer depends on this, but time and
// memory do.
//
// Regular voting has to stay among the recent votes, where it takes no memory. Other votes have to
// join the settled ones, since they may fill gaps there, and so free pages.

import ./counts { plus }
import ./settled { Settled }
import ./stairs { Stairs }
import ./votes { Round, Vote }

// Regular voting may add memory for its first 20 starts. That's room for one wait for a review, and
// for this many strays.
const review_interval = 16
const most_strays = 4

// A shorter run is just settled, or most votes of a shuffled import would try a join.
const shortest_long_run = 16

// A long run also has this many votes for each shelved page, which pays for a join's reading them.
const long_run_votes_per_page = 256

// Each of the two settled stairs counts a last page, which isn't on a shelf.
const unshelved_pages = 2

// A gap adds up to two entries to each of the two settled stairs, and an entry is under a page.
const most_pages_per_gap = 4

// A review reads every settled page, so it has to stand to free more than one in so many.
const pages_read_per_page_freed = 4

// What to do with a new vote. To *try a join* is to settle the recent votes only if that takes no
// more pages. A *stray* is settled by itself, and any other vote becomes the newest recent one.
pub type Action =
  | append
  | settle_and_append
  | review_and_append  // Try a join, and call `note_failed_review` if it fails.
  | join_or_stray      // Try a join. The vote is a stray if that fails.
  | stray

// What has happened since the recent votes began. Start a new one whenever they're settled.
pub type Schedule {
  strays: u8 = 0,
  // The rest begin again after a review that failed.
  reviewed_to: Round = 0,  // The start that the recent votes had reached at that review.
  appended: Int = 0,
  has_merged: Bool = false,
}

pub fn Schedule.new() -> Schedule { Schedule {} }

// Decides for a vote that can go at the end of the recent ones.
pub inline fn Schedule.for_vote_in_order(
  self,
  vote: Vote,
  recent: Stairs,
  settled: Settled,
) -> Action {
  proved require recent.is_valid() and settled.is_valid()
  claim result is :append | :settle_and_append | :review_and_append

  // Votes that have filled a page aren't regular, and may be those that the others are missing.
  if recent.page_count() > 1 { return :settle_and_append }
  is_due = @appended % review_interval == review_interval - 1
  if is_due and @may_have_filled_gaps(vote, recent, settled) { :review_and_append } else { :append }
}

// Decides for a vote that starts before the newest recent one, or conflicts with any of them. A few
// may go past a long run, since one machine's run would break up another's at a different pace.
pub inline fn Schedule.for_vote_out_of_order(self, settled: Settled) -> Action {
  claim result is :settle_and_append | :join_or_stray | :stray
  claim result is :settle_and_append or @allows_stray()

  if @strays >= most_strays { return :settle_and_append }
  if @strays > 0 { return :stray }
  if @has_long_run(settled) { :join_or_stray } else { :settle_and_append }
}

inline fn Schedule.has_long_run(self, settled: Settled) -> Bool {
  @appended >= shortest_long_run
    and @appended / long_run_votes_per_page >= settled.page_count() - unshelved_pages
}

// Whether enough votes have come to have filled every gap, and they've gone past enough pages.
fn Schedule.may_have_filled_gaps(self, vote: Vote, recent: Stairs, settled: Settled) -> Bool {
  proved require recent.is_valid() and settled.is_valid()

  pages = settled.page_count()
  from = max(@reviewed_to, recent.first_start() else vote.start)
  (@appended >= pages / most_pages_per_gap or @has_merged)
    and settled.pages_between(from, vote.start) > pages / pages_read_per_page_freed
}

pub inline fn Schedule.note_append(edit self) { @appended = plus(@appended, 1) }

pub fn Schedule.note_stray(edit self) {
  proved require @allows_stray()

  @strays += 1
}

// A merge that changed nothing may still have filled any number of gaps, if a recent vote is around
// its votes or within them.
pub fn Schedule.note_merge(edit self) { @has_merged = true }

pub fn Schedule.note_failed_review(edit self, reached: Round) {
  self = Schedule { strays: @strays, reviewed_to: reached }
}

pub spec fn Schedule.allows_stray(self) -> Bool { @strays < most_strays }
