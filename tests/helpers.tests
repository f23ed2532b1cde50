// What the tests in this folder share. The plain version (plain.tests) uses none of it.

import runtime
import staircase { History, Reason, Round, Vote }
import tasks

// What a page adds to `heap_size`, with its key.
pub const page_size = 72

pub fn vote(start: Round, target: Round) -> Vote { Vote { start, target } }

// There are so many starts, `stride` rounds apart, and each has a vote of each span.
pub fn regular_votes(
  starts: Int,
  from: Int = 0,
  stride: Int = 1,
  spans: List<Int> = [1],
) -> List<Vote> {
  var votes = List<Vote>()
  for start in from..from + starts * stride by stride {
    for span in spans { votes.push(vote(Round(start), Round(start + span))) }
  }

  votes
}

// A span, a width or a gap in the shape of some regular votes.
pub type Small = Int where 0 <= it <= 3

// Records the votes, so it fails if two of them conflict.
pub fn history_of(votes: [Vote]) -> History {
  var history = History.new()
  for next in votes { history.record(next) }
  history
}

pub fn taken_in(votes: [Vote]) -> History {
  var history = History.new()
  take_in_all(edit history, votes)
  history
}

pub fn take_in_all(edit history: History, votes: [Vote]) {
  for signed in votes { _ = history.take_in(signed) }
}

pub fn reloaded(history: History) -> History { History.from_bytes(history.to_bytes()) }

// How the vote conflicts, and with which.
pub fn refusal(history: History, start: Round, target: Round) -> (Reason, Vote)? {
  :refused(conflict) = history.check(vote(start, target)) else return none
  (conflict.reason, conflict.recorded)
}

// The work that the test runner has counted.
pub fn steps_so_far() -> Int { runtime.read(:test_steps) else panic("this is a test") }

// Runs some work with a limit on its memory, so that it can call `memory_left`.
pub fn counting_memory<T: Owned + Copy, E: Copy>(work: fn() -> T fails E) -> T {
  tasks.isolated(limits: tasks.Limits { memory: 1 << 30 }, () => work())
}

pub fn memory_left() -> Int {
  runtime.read(:memory_left) else panic("the work has a limit")
}
