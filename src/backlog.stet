// Votes of one round that have filled missed rounds, and are yet to be written in the pages.
//
// Halfway through a shuffled import there's no regularity left to compress, and every vote would
// rewrite an entry. While that lasts, such votes are kept as bits, and then merged all at once.

import ./entries { Entry, longest_short_rise, plain_shape }
import ./runs { Run }
import ./votes { Round, Vote }

// Each bit is for the vote that starts at one round, and ends at the next.
data Word {
  clear: u64 = 0,   // It's known to conflict with nothing.
  filled: u64 = 0,  // It's been recorded.
}

pub type Backlog {
  origin: Round,
  words: List<Word>,
  unfilled: Int = 0,  // How many votes are clear, and not yet recorded.
  pace: u64 = 0,      // The greatest common divisor of the covered steps' rises.
}

// The bytes that a backlog of so many rounds takes.
pub fn size_for(rounds: u64) -> u64 { (rounds / 64 + 1) * 16 }

pub fn Backlog.new(origin: Round, end: Round) -> Backlog {
  Backlog { origin, words: List.filled(Int((end - origin) / 64) + 1, Word {}) }
}

pub fn Backlog.heap_size(self) -> Int { @words.size * 16 }

// A backlog is worth starting if an eighth of its rounds could be filled, and worth keeping until
// only a quarter of that is left. Regular voting at a slower pace would never get that far.
pub fn Backlog.is_worth_starting(self) -> Bool { @pace == 1 and @unfilled >= @words.size * 8 }
pub fn Backlog.is_worth_keeping(self) -> Bool { @unfilled > @words.size * 2 }

// Takes on the missed rounds of an entry, unless it's long. So a vote that's kept here is never far
// before a step in the pages, which bounds the search for it.
pub fn Backlog.cover(edit self, entry: Entry, base: Round) {
  if not entry.is_short() { return }
  if entry.plain > 0 and base > @origin { @pace = 1 }
  if @pace != 1 { @pace = @pace.gcd(entry.shape.rise) }

  first = base + entry.plain
  @edit_bits(first, first + (entry.shape.rise - entry.shape.span), (edit word, bits) => {
    word.clear |= bits
  })
}

// Gives up the rounds whose votes would conflict with one that's going in the pages.
pub fn Backlog.exclude(edit self, vote: Vote) {
  first = if vote.start < vote.target { vote.start + 1 } else { max(vote.start, 1) - 1 }
  @edit_bits(first, vote.target, (edit word, bits) => { word.clear &= ~bits })
}

inline fn Backlog.edit_bits(edit self, first: Round, end: Round, change: fn(edit Word, u64)) {
  var at = max(first, @origin) - @origin
  limit = min(max(end, @origin) - @origin, u64(@words.size) * 64)
  while at < limit {
    count = min(limit - at, 64 - at % 64)
    edit word = @words[Int(at / 64)]
    @unfilled -= (word.clear & ~word.filled).count_ones()
    change(edit word, (u64.max_value() >> (64 - count)) << (at % 64))
    @unfilled += (word.clear & ~word.filled).count_ones()
    at += count
  }
}

// Records the vote of one round that starts here, if it's known to be clear.
pub inline fn Backlog.try_fill(edit self, start: Round) -> Bool {
  if start < @origin { return false }
  at = start - @origin
  edit word = @words.get(Int(at / 64)) else return false
  bit = u64(1) << (at % 64)
  if word.clear & bit == 0 { return false }
  @unfilled -= Int(word.filled & bit == 0)
  word.filled |= bit
  true
}

// Returns the last vote here that starts before the round, unless one in the pages comes between.
pub fn Backlog.latest_earlier(self, round: Round) -> Vote? {
  var end = min(max(round, @origin) - @origin, u64(@words.size) * 64)
  limit = max(end, longest_short_rise) - longest_short_rise
  while end > limit {
    number = (end - 1) / 64
    bits = @words[Int(number)].filled & (u64.max_value() >> (63 - (end - 1) % 64))
    if bits != 0 {
      return vote_at(@origin + number * 64 + u64(bits.bit_width() - 1))
    }

    end = number * 64
  }

  none
}

// Returns the first vote here that starts after the round, and no later than the first in the
// pages.
pub fn Backlog.earliest_later(self, round: Round, next_start: Round) -> Vote? {
  from = max(round + 1, max(next_start, longest_short_rise) - longest_short_rise)
  start = @first_where(true, from, next_start)
  if start <= next_start and @has(start) { vote_at(start) } else { none }
}

fn Backlog.has(self, start: Round) -> Bool {
  if start < @origin { return false }
  word = @words.get(Int((start - @origin) / 64)) else return false
  (word.filled >> ((start - @origin) % 64)) & 1 == 1
}

fn vote_at(start: Round) -> Vote { Vote { start, target: start + 1 } }

// Returns the first round from one on that's filled, or that isn't. If none before the limit is,
// returns the limit.
fn Backlog.first_where(self, is_filled: Bool, from: Round, limit: Round) -> Round {
  if limit <= @origin { return limit }
  var at = max(from, @origin) - @origin
  while at < limit - @origin {
    word = @words.get(Int(at / 64)) else return if is_filled { limit } else { @origin + at }
    bits = (if is_filled { word.filled } else { ~word.filled }) >> (at % 64)
    if bits != 0 {
      return @origin + min(at + u64(bits.trailing_zeros()), limit - @origin)
    }

    at += 64 - at % 64
  }

  limit
}

// Visits a run from the pages, along with the votes here that start from one round up to its last
// step. Every vote here starts no later than some run's last step.
pub fn Backlog.merge(self, from: Round, run: Run, visit: fn(Run)) {
  var rest = run, start = from
  loop {
    start = @first_where(true, start, run.last_start())
    if not @has(start) { return visit(rest) }

    index = rest.index_from(start)
    if index > 0 { visit(rest.part(0, index - 1)) }
    step = rest.step(index)
    if start < step.start {
      end = @first_where(false, start, step.start)
      visit(plain_shape.run(start, end - start))
      (rest, start) = (rest.part(index, rest.repeats), end)
    } else {
      visit(Run { first: step.widened_to(start + 1) })
      if index == rest.repeats { return }
      (rest, start) = (rest.part(index + 1, rest.repeats), start + 1)
    }
  }
}
