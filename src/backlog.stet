// Votes of one round that have filled missed rounds, and are yet to be written in the pages.
//
// Halfway through a shuffled import there's no regularity left to compress, and every vote would
// rewrite an entry. While that lasts, such votes are kept as bits, and then merged all at once.

part proofs/backlog

import ./counts { plus }
import ./entries { Entry, longest_short_rise, plain_shape }
import ./format { ExactEntry }
import ./model { ExactStep, is_rising, start_before, with_vote }
import ./runs { Run }
import ./stairs { Stairs }
import ./votes { Round, Vote }

// Each bit is for the vote that starts at one round, and ends at the next.
data Word {
  clear: u64 = 0,   // It's known to conflict with nothing.
  filled: u64 = 0,  // It's been recorded.
}

pub type Backlog {
  pub readonly origin: Round,
  words: List<Word>,
  unfilled: Int = 0,  // How many votes are clear, and not yet recorded.
  pace: u64 = 0,      // The greatest common divisor of the covered steps' starts, from the origin.
}

// The bytes that a backlog of so many rounds takes.
pub fn size_for(rounds: u64) -> u64 { (rounds / 64 + 1) * 16 }

pub fn Backlog.new(origin: Round, end: Round) -> Backlog {
  proved require origin <= end
  claim never panics
  claim result.origin == origin
  claim every round: Round { not result.is_clear(round) and not result.is_filled(round) }

  Backlog { origin, words: List.filled(Int((end - origin) / 64) + 1, Word {}) }
}

pub fn Backlog.heap_size(self) -> Int { @words.size * 16 }

// A backlog is worth starting if an eighth of its rounds could be filled, and worth keeping until
// only a quarter of that is left. Regular voting at a slower pace would never get that far.
pub fn Backlog.is_worth_starting(self) -> Bool { @pace == 1 and @unfilled >= @words.size * 8 }
pub fn Backlog.is_worth_keeping(self) -> Bool { @unfilled > @words.size * 2 }

// Takes on the missed rounds of an entry, unless it's long. So each round here is never far before
// the end of a later vote in the pages, which bounds the search for it.
pub fn Backlog.cover(
  edit self,
  entry: Entry,
  base: Round,
  done: ProofOnly<List<ExactStep>>,
  rest: ProofOnly<List<ExactStep>>,
) {
  spec steps = done + entry.exact().steps(base) + rest
  proved require @fits(steps) and is_rising(steps) and model.ends_at(done, base) and entry.count > 0
  proved require @origin <= base
  claim @origin == old @origin
  claim @fits(steps) and every round: Round { @is_filled(round) == (old self).is_filled(round) }

  if not entry.is_short() { return }
  first = base + entry.plain
  end = first + (entry.shape.rise - entry.shape.span)

  // Regular votes start at a steady pace, even if they share their starts and so end at another.
  if entry.plain > 1 { @pace = 1 }
  if @pace != 1 { @pace = @pace.gcd(end - @origin) }

  @set_clear(first, end, true)
}

// Gives up the rounds whose votes would conflict with one that's going in the pages.
pub fn Backlog.exclude(edit self, vote: Vote, steps: ProofOnly<List<ExactStep>>) {
  proved require @fits(steps) and model.is_clear(steps, vote)
  claim every round: Round {
    @is_filled(round) == (old self).is_filled(round)
      and @is_clear(round) == ((old self).is_clear(round) and not conflicts(round, vote))
  }

  first = if vote.start < vote.target { vote.start + 1 } else { max(vote.start, 1) - 1 }

  // However long the vote is, only its last rounds can be clear. An earlier one would have a step
  // not far after it, which the vote would enclose.
  @set_clear(max(first, vote.target.saturating_sub(longest_short_rise)), vote.target, false)
}

inline fn Backlog.set_clear(edit self, first: Round, end: Round, is_clear: Bool) {
  claim @has_set(old self, first, end, is_clear)

  var at = max(first, @origin) - @origin
  limit = min(max(end, @origin) - @origin, u64(@words.size) * 64)
  while at < limit {
    invariant @origin + at >= first and (at <= limit or @origin + at == max(first, @origin))
    invariant @has_set(old self, first, @origin + at, is_clear)

    spec before = self
    count = min(limit - at, 64 - at % 64)
    edit word = @words[Int(at / 64)]
    unfilled_before = (word.clear & ~word.filled).count_ones()
    word.clear = with_bits(word.clear, at % 64, count, is_clear)
    @unfilled = plus(@unfilled, (word.clear & ~word.filled).count_ones() - unfilled_before)
    prove @has_set(before, @origin + at, @origin + at + count, is_clear)
    at += count
  }
}

// Returns the word with so many of its bits, from one on, set or cleared.
inline fn with_bits(word: u64, from: u64, count: u64, is_set: Bool) -> u64 {
  proved require count >= 1 and from + count <= 64
  claim every k in 0..64 {
    has_bit(result, k) == if from <= k < from + count { is_set } else { has_bit(word, k) }
  } by bits

  bits = (u64.max_value() >> (64 - count)) << from
  if is_set { word | bits } else { word & ~bits }
}

// Records the vote of one round that starts here, if it's known to be clear.
pub inline fn Backlog.try_fill(edit self, start: Round) -> Bool {
  claim if result { (old self).is_clear(start) } else { identical(self, old self) }
  claim every round: Round {
    @is_clear(round) == (old self).is_clear(round)
      and @is_filled(round) == ((old self).is_filled(round) or (result and round == start))
  }

  if start < @origin { return false }
  at = start - @origin
  edit word = @words.get(Int(at / 64)) else return false
  bit = u64(1) << (at % 64)
  if word.clear & bit == 0 { return false }
  @unfilled = plus(@unfilled, -Int(word.filled & bit == 0))
  word.filled |= bit
  true
}

// Returns the last vote here that starts before the round, unless one in the pages comes between.
pub fn Backlog.latest_earlier(self, round: Round) -> Vote? {
  claim never panics
  claim if result is some(vote) { @holds(vote) and vote.start < round }
  claim every other: Round {
    if @is_filled(other) and other < round {
      if result is some(vote) { other <= vote.start } else { other + longest_short_rise < round }
    }
  }

  var end = min(max(round, @origin) - @origin, u64(@words.size) * 64)
  limit = max(end, longest_short_rise) - longest_short_rise
  while end > limit {
    invariant end == 0 or (@origin + end <= round and end <= @words.size * 64)
    invariant every other: Round {
      if @is_filled(other) and other < round { other < @origin + end }
    }

    number = (end - 1) / 64
    proof highest_up_to(@words[Int(number)].filled, (end - 1) % 64)
    bits = @words[Int(number)].filled & (u64.max_value() >> (63 - (end - 1) % 64))
    if bits != 0 {
      return vote_at(@origin + number * 64 + u64(bits.bit_width() - 1))
    }

    end = number * 64
  }

  none
}

// Returns the first vote here that starts after the round, and no later than the first in the
// pages.
pub fn Backlog.earliest_later(self, round: Round, next_start: Round) -> Vote? {
  proved require round < next_start
  proved require not @is_filled(u64.max_value())
  claim never panics
  claim if result is some(vote) { @holds(vote) and round < vote.start }
  claim every other: Round {
    if @is_filled(other) and round < other <= next_start <= other + longest_short_rise {
      result is some(vote) and vote.start <= other
    }
  }

  from = max(round + 1, max(next_start, longest_short_rise) - longest_short_rise)
  start = @first_where(true, from, next_start)
  if @has(start) { vote_at(start) } else { none }
}

fn Backlog.has(self, start: Round) -> Bool {
  claim result == @is_filled(start)

  if start < @origin { return false }
  word = @words.get(Int((start - @origin) / 64)) else return false
  (word.filled >> ((start - @origin) % 64)) & 1 == 1
}

fn vote_at(start: Round) -> Vote { Vote { start, target: start + 1 } }

// Returns the first round from one on that's filled, or that isn't. If none before the limit is,
// returns the limit.
fn Backlog.first_where(self, is_filled: Bool, from: Round, limit: Round) -> Round {
  proved require from <= limit and (is_filled or from >= @origin)
  claim never panics
  claim from <= result <= limit and (result == limit or @is_filled(result) == is_filled)
  claim every round: Round {
    if from <= round < result { @is_filled(round) != is_filled }
  }

  if limit <= @origin { return limit }
  var at = max(from, @origin) - @origin
  while at < limit - @origin {
    word = @words.get(Int(at / 64)) else return if is_filled { limit } else { @origin + at }
    bits = (if is_filled { word.filled } else { ~word.filled }) >> (at % 64)
    proof lowest_from(word.filled, is_filled, at % 64)
    if bits != 0 {
      return @origin + min(at + u64(bits.trailing_zeros()), limit - @origin)
    }

    at += 64 - at % 64
  }

  limit
}

// Returns the stairs with these votes in them.
pub fn Backlog.merged(self, stairs: Stairs) -> Stairs {
  spec steps = stairs.steps()
  proved require stairs.is_valid() and @fits(steps)
  claim never panics
  claim result.is_valid() and result.steps() == @over(steps, 1 << 64)

  var merged = Stairs.new(), walk = stairs.walk_from(stairs.first_mark()), previous: Round? = none
  spec var passed: List<ExactStep> = []
  proof model.rising_ends(steps)
  loop {
    spec from = if previous is some(start) { Int(start) + 1 } else { 0 }

    decreases walk.rest(stairs.shelves).size
    invariant walk.mark.is_on(stairs.shelves) and steps == passed + walk.rest(stairs.shelves)
    invariant from == (passed.last()?.start else -1) + 1
    invariant merged.is_valid() and start_before(merged.steps(), from)
    invariant @over(steps, from) == merged.steps() + walk.rest(stairs.shelves)

    proof model.rising_split(passed, walk.rest(stairs.shelves))
    run = walk.next(stairs.shelves) else break
    prove steps[passed.size] == run.first.exact()
    later: ProofOnly<List<ExactStep>> = proof_only(walk.rest(stairs.shelves))
    @merge(previous.map(start => start + 1) else 0, run, edit merged, proof_only(steps), later)
    previous = run.last_start()
    spec passed = passed + run.steps()
  }

  // Every vote here starts before the last step.
  prove passed == steps
  spec end = (steps.last()?.start else -1) + 1
  prove every round in end..1 << 64 { not @is_filled(round) } by {
    prove not has_room(steps, u64(round))
  }

  proof over_nothing(self, steps, end, 1 << 64)
  merged
}

// Appends a run from the pages, along with the votes here that start from one round up to its last
// step.
fn Backlog.merge(
  self,
  from: Round,
  run: Run,
  edit merged: Stairs,
  steps: ProofOnly<List<ExactStep>>,
  later: ProofOnly<List<ExactStep>>,
) {
  spec last_start = run.steps()[run.repeats].start
  proved require is_rising(steps) and @fits(steps) and merged.is_valid()
  proved require @over(steps, from) == merged.steps() + run.steps() + later
  proved require start_before(merged.steps(), from) and from <= last_start
  claim never panics
  claim merged.is_valid() and start_before(merged.steps(), last_start + 1)
  claim @over(steps, last_start + 1) == merged.steps() + later

  var rest = run, start = from
  loop {
    invariant merged.is_valid() and @over(steps, start) == merged.steps() + rest.steps() + later
    invariant start_before(merged.steps(), start) and start <= last_start
    invariant rest.steps()[rest.repeats].start == last_start

    spec searched = start
    proof over_rises(self, steps, start)
    proof model.rising_ends(@over(steps, start))
    start = @first_where(true, start, rest.last_start())
    proof over_nothing(self, steps, searched, start)
    if not @has(start) {
      proof over_nothing(self, steps, start, start + 1)
      return push(edit merged, rest, later)
    }

    index = rest.index_from(start)
    spec ahead = rest.steps()[index..] + later
    prove merged.steps() + rest.steps() + later == merged.steps() + rest.steps()[..index] + ahead
    if index > 0 {
      push(edit merged, rest.part(0, index - 1), proof_only(ahead))
    }

    prove @over(steps, start) == merged.steps() + ahead and start_before(merged.steps(), start)

    step = rest.step(index)
    if start < step.start {
      end = @first_where(false, start, step.start)
      proof over_plain(self, steps, merged.steps(), ahead, start, end)
      proof over_rises(self, steps, end)
      proof model.plain_is_spaced(start, end - start)
      proof model.plain_rises(start, end)
      push(edit merged, plain_shape.run(start, end - start), proof_only(ahead))
      (rest, start) = (rest.part(index, rest.repeats), end)
    } else {
      vote = vote_at(start)
      spec beyond = rest.steps()[index + 1..] + later
      prove ahead[1..] == beyond
      proof model.with_vote_at(merged.steps(), ahead, vote)
      proof over_rises(self, steps, vote.target)
      proof model.rising_split(merged.steps(), ahead)
      push(edit merged, Run { first: step.widened_to(vote.target) }, proof_only(beyond))
      if index == rest.repeats { return }
      prove ahead[0].precedes(ahead[rest.repeats - index])
      (rest, start) = (rest.part(index + 1, rest.repeats), vote.target)
    }
  }
}

inline fn push(edit stairs: Stairs, run: Run, later: ProofOnly<List<ExactStep>>) {
  proved require stairs.is_valid() and is_rising(stairs.steps() + run.steps() + later)
  claim stairs.is_valid() and stairs.steps() == (old stairs).steps() + run.steps()

  stairs.push(run)
}

spec fn Backlog.word_at(self, round: Int) -> Word {
  if round < @origin { Word {} } else { @words.get((round - @origin) / 64) else Word {} }
}

pub spec fn Backlog.is_clear(self, round: Int) -> Bool {
  round >= @origin and has_bit(@word_at(round).clear, (round - @origin) % 64)
}

pub spec fn Backlog.is_filled(self, round: Int) -> Bool {
  round >= @origin and has_bit(@word_at(round).filled, (round - @origin) % 64)
}

pub spec fn Backlog.holds(self, vote: Vote) -> Bool {
  vote.target == vote.start + 1 and @is_filled(vote.start)
}

// Whether the rounds from one up to another are now clear, or aren't, as far as the words go.
spec fn Backlog.has_set(self, before: Backlog, first: Int, end: Int, is_clear: Bool) -> Bool {
  @origin == before.origin and @words.size == before.words.size and every round: Round {
    is_set = max(first, @origin) <= round < min(end, @origin + 64 * @words.size)
    @is_filled(round) == before.is_filled(round)
      and @is_clear(round) == if is_set { is_clear } else { before.is_clear(round) }
  }
}

// Whether the vote of one round that starts at the round conflicts with this one.
pub spec fn conflicts(round: Int, vote: Vote) -> Bool {
  (vote.start < round and round + 1 <= vote.target)
    or (round < vote.start and vote.target <= round + 1)
}

spec fn is_clear_at(steps: [ExactStep], round: Int) -> Bool {
  every step in steps {
    (step.start >= round or step.latest <= round)
      and (step.start <= round or step.earliest > round + 1)
  }
}

spec fn is_near(steps: [ExactStep], round: Int) -> Bool {
  any step in steps {
    round < step.start <= step.earliest <= round + longest_short_rise
  }
}

// Whether a vote of one round could start here, with a step not far after it.
pub spec fn has_room(steps: [ExactStep], round: Int) -> Bool {
  round < u64.max_value() and is_clear_at(steps, round) and is_near(steps, round)
}

pub spec fn Backlog.fits(self, steps: [ExactStep]) -> Bool {
  every round: Round {
    if @is_clear(round) or @is_filled(round) { has_room(steps, round) }
  }
}

// The steps, with each vote here that starts before a round added in turn.
pub spec fn Backlog.over(self, steps: [ExactStep], end: Int) -> [ExactStep] {
  opaque

  decreases max(end, 0)

  if end <= 0 { return steps }
  before = @over(steps, end - 1)
  if end > u64.max_value() or not @is_filled(end - 1) { return before }
  with_vote(before, Vote { start: u64(end - 1), target: u64(end) })
}
