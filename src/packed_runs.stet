// A sorted sequence of runs, held in pages.
//
// A lookup searches the list of page ends and then reads one page, or two at a boundary. A run
// that comes in order is appended. A vote that comes out of order rewrites the page that it's in.

import ./neighbors { Neighbors }
import ./run_pages { Page, capacity, packed_size }
import ./runs { Run, push_merged, with_vote }
import ./votes { Round, Vote }

// How many pages to either side of a guess are searched first.
const guess_margin = 8

pub type PackedRuns {
  open: Run? = none,  // The last run isn't packed, so that it can grow without touching a page.
  pages: List<Page> = [],
  lowest: Round = 0,       // The first start in the first page. It only guides searches.
  ends: List<Round> = [],  // The last start in each page.
}

pub fn PackedRuns.new() -> PackedRuns { PackedRuns {} }

// The bytes that the pages and their ends take.
pub fn PackedRuns.heap_size(self) -> Int { @pages.size * (capacity + 1) + @ends.size * 8 }

// Returns all the runs, merged across the pages' boundaries.
pub fn PackedRuns.list(self) -> List<Run> {
  var runs = List<Run>()
  for page in @pages {
    for run in page.runs() { push_merged(edit runs, run) }
  }

  if @open is some(open) { push_merged(edit runs, open) }
  runs
}

// Appends a run, which has to come after all the others.
pub fn PackedRuns.push(edit self, run: Run) {
  edit open = @open else {
    @open = run
    return
  }

  rest = open.absorb(run) else return
  @pack(replace(edit open, rest))
}

fn PackedRuns.pack(edit self, run: Run) {
  last = @pages.size - 1
  if last >= 0 and @pages[last].try_push(run, @ends[last]) {
    @ends[last] = run.last_start()
  } else {
    @insert_pages(@pages.size, [run])
  }
}

// Adds a vote anywhere. It must not conflict with the runs.
pub fn PackedRuns.insert(edit self, vote: Vote) {
  at = @page_for(vote.start)
  if at < @pages.size - 1 { @insert_in_page(at, vote) } else { @insert_near_end(vote) }
}

// The last page and the open run are rewritten together, since the vote may join them up.
fn PackedRuns.insert_near_end(edit self, vote: Vote) {
  var tail = List<Run>()
  if @pages.pop() is some(page) {
    @ends.pop()
    tail = page.runs().list()
  }

  if @open.take() is some(open) { tail.push(open) }
  for run in with_vote(tail, vote) { @push(run) }
}

// The page takes in any adjacent pages that it has room for, so filling gaps gives memory back.
fn PackedRuns.insert_in_page(edit self, at: Int, vote: Vote) {
  var runs = with_vote(@pages[at].runs().list(), vote), low = at, high = at + 1
  loop {
    decreases low + @pages.size - high

    room = capacity - total_size(runs)
    if high < @pages.size and Int(@pages[high].size) <= room {
      for run in @pages[high].runs() { push_merged(edit runs, run) }
      high += 1
    } else if low > 0 and Int(@pages[low - 1].size) <= room {
      low -= 1
      later = replace(edit runs, @pages[low].runs().list())
      for run in later { push_merged(edit runs, run) }
    } else {
      break
    }
  }

  // Most votes leave the number of pages as it was, and then the later pages needn't move.
  if high == low + 1 and page_of(runs) is some(page) {
    @pages[low] = page
    @ends[low] = runs[runs.size - 1].last_start()
    if low == 0 { @lowest = runs[0].first.start }
  } else {
    @pages.remove_range(low, high)
    @ends.remove_range(low, high)
    @insert_pages(low, runs)
  }
}

// Runs that overflow a page are split in half, which leaves both pages room to grow.
fn PackedRuns.insert_pages(edit self, at: Int, runs: [Run]) {
  decreases runs.size

  if page_of(runs) is some(page) {
    @pages.insert(at, page)
    @ends.insert(at, runs[runs.size - 1].last_start())
    if at == 0 { @lowest = runs[0].first.start }
  } else {
    if runs.size < 2 { panic("any one run fits in a page") }
    @insert_pages(at, runs[runs.size / 2..])
    @insert_pages(at, runs[..runs.size / 2])
  }
}

// Returns none if the runs don't fit in one page.
fn page_of(runs: [Run]) -> Page? {
  var page = Page.new(), base: Round = 0
  for run in runs {
    if not page.try_push(run, base) { return none }
    base = run.last_start()
  }

  page
}

fn total_size(runs: [Run]) -> Int {
  var size = 0, base: Round = 0
  for run in runs {
    size += packed_size(run, base)
    base = run.last_start()
  }

  size
}

// Returns the first page that reaches the round, or the number of pages if none does.
fn PackedRuns.page_for(self, round: Round) -> Int {
  // Among thousands of histories, each probe of a binary search is a cache miss. So it starts where
  // the round would be if the pages were evenly spread, and fetches that page in the meantime.
  var low = 0, high = @ends.size
  if @open is some(open) and @lowest <= round < open.first.start {
    share = F64(round - @lowest) / F64(open.first.start - @lowest)
    guess = (share * F64(@ends.size)).to_int_clamped(0, @ends.size)
    @pages.prefetch(guess)
    below = guess - guess_margin
    above = guess + guess_margin
    if below >= 0 and @ends[below] < round { low = below + 1 }
    if above < high and @ends[above] >= round { high = above }
  }

  at = low + @ends[low..high].partition_point(end => end < round)
  @pages.prefetch(at)
  at
}

pub fn PackedRuns.find_neighbors(self, round: Round, edit neighbors: Neighbors) {
  if @open is some(open) {
    open.find_neighbors(round, edit neighbors)
    if round > open.first.start { return }
  }

  at = @page_for(round)
  if at < @pages.size { @pages[at].find_neighbors(round, edit neighbors) }

  // A round at the edge of its page has a neighbor in the page beside it.
  if at > 0 and (at == @pages.size or @pages[at].first_start() >= round) {
    @pages[at - 1].find_neighbors(round, edit neighbors)
  }

  if at + 1 < @pages.size and @ends[at] == round {
    @pages[at + 1].find_neighbors(round, edit neighbors)
  }
}
