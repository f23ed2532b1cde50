// Why the backlog's votes can be merged into the steps.

part of backlog

proof fn one_bit(word: u64, at: u64) {
  require at < 64
  claim (word & (u64(1) << at) != 0) == has_bit(word, at) by bits
  claim every k in 0..64 {
    has_bit(word | (u64(1) << at), k) == (has_bit(word, k) or k == at)
  } by bits
}

proof fn highest_up_to(word: u64, last: u64) {
  spec bits = word & (u64.max_value() >> (63 - last))

  require last < 64

  claim bits == 0 or (bits.bit_width() - 1 <= last and has_bit(word, bits.bit_width() - 1)) by bits
  claim every k in 0..64 { k < bits.bit_width() or k > last or not has_bit(word, k) } by bits
}

proof fn lowest_from(word: u64, is_set: Bool, from: u64) {
  spec bits = (if is_set { word } else { ~word }) >> from
  spec found = from + bits.trailing_zeros()

  require from < 64

  claim bits == 0 or (found < 64 and has_bit(word, found) == is_set) by bits
  claim every k in 0..64 { k < from or k >= found or has_bit(word, k) != is_set } by bits
}

// A round still has room once a vote that doesn't conflict with its own is added.
pub proof fn room_stays(steps: [ExactStep], vote: Vote, round: Int) {
  require has_room(steps, round), not conflicts(round, vote)
  claim has_room(with_vote(steps, vote), round)

  stays_clear(steps, vote, round)
  stays_near(steps, vote, round)
}

proof fn stays_clear(steps: [ExactStep], vote: Vote, round: Int) {
  require is_clear_at(steps, round), not conflicts(round, vote)
  claim is_clear_at(with_vote(steps, vote), round)

  unfold with_vote(steps, vote)
  if steps.size > 0 { stays_clear(steps[1..], vote, round) }
}

proof fn stays_near(steps: [ExactStep], vote: Vote, round: Int) {
  claim if is_near(steps, round) { is_near(with_vote(steps, vote), round) }

  unfold with_vote(steps, vote)
  if steps.size > 0 { stays_near(steps[1..], vote, round) }
}

// So has each missed round of an entry, unless it's far before the entry's step.
proof fn missed_has_room(
  done: [ExactStep],
  entry: ExactEntry,
  base: Int,
  rest: [ExactStep],
  round: Int,
) {
  require is_rising(done + entry.steps(base) + rest),
    done.size == 0 or done[done.size - 1].latest == base
  require entry.count > 0, entry.plain >= 0, entry.span >= 1, entry.rise <= longest_short_rise
  require base + entry.plain <= round < entry.step(base).start
  claim has_room(done + entry.steps(base) + rest, round)

  earlier = done + model.plain_steps(base, base + entry.plain)
  later = model.spaced(entry.step(base), entry.rise + entry.width, entry.count) + rest
  prove done + entry.steps(base) + rest == earlier + later and later[0] == entry.step(base)
  model.rising_split(earlier, later)
  model.rising_ends(earlier)
  model.rising_ends(later)
  prove (earlier + later)[earlier.size] == later[0]
}

proof fn over_rises(backlog: Backlog, steps: [ExactStep], end: Int) {
  require is_rising(steps), backlog.fits(steps)
  decreases max(end, 0)
  claim is_rising(backlog.over(steps, end)) and backlog.fits(backlog.over(steps, end))

  unfold backlog.over(steps, end)
  if end > 0 {
    over_rises(backlog, steps, end - 1)
    if end <= u64.max_value() and backlog.is_filled(end - 1) {
      before = backlog.over(steps, end - 1)
      vote = Vote { start: u64(end - 1), target: u64(end) }
      prove has_room(before, vote.start)
      model.with_vote_rises(before, vote)
      prove every round: Round {
        if has_room(before, round) { has_room(with_vote(before, vote), round) }
      } by {
        room_stays(before, vote, round)
      }
    }
  }
}

// Merging loses no vote, and makes none up.
pub proof fn over_holds(backlog: Backlog, steps: [ExactStep], end: Int, vote: Vote) {
  spec merged = backlog.over(steps, end)

  decreases max(end, 0)

  claim if model.covers(steps, vote) or (backlog.holds(vote) and vote.start < end) {
    model.covers(merged, vote)
  }

  claim if model.keeps(merged, vote) { model.keeps(steps, vote) or backlog.holds(vote) }

  unfold backlog.over(steps, end)
  if end > 0 {
    over_holds(backlog, steps, end - 1, vote)
    if end <= u64.max_value() {
      model.with_vote_holds(
        backlog.over(steps, end - 1),
        Vote { start: u64(end - 1), target: u64(end) },
        vote,
      )
    }
  }
}

proof fn over_nothing(backlog: Backlog, steps: [ExactStep], from: Int, to: Int) {
  require 0 <= from <= to, every round in from..to { not backlog.is_filled(round) }
  decreases to
  claim backlog.over(steps, to) == backlog.over(steps, from)

  if from < to {
    unfold backlog.over(steps, to)
    over_nothing(backlog, steps, from, to - 1)
  }
}

proof fn over_plain(
  backlog: Backlog,
  steps: [ExactStep],
  a: [ExactStep],
  b: [ExactStep],
  from: Int,
  to: Int,
) {
  require 0 <= from <= to <= u64.max_value(), every round in from..to { backlog.is_filled(round) }
  require backlog.over(steps, from) == a + b, start_before(a, from), b.size > 0, to <= b[0].start
  decreases to
  claim backlog.over(steps, to) == a + model.plain_steps(from, to) + b

  if from < to {
    unfold backlog.over(steps, to)
    over_plain(backlog, steps, a, b, from, to - 1)
    model.with_vote_at(a + model.plain_steps(from, to - 1), b, Vote {
      start: u64(to - 1),
      target: u64(to),
    })

    prove model.plain_steps(from, to)
      == model.plain_steps(from, to - 1) + [model.plain_step(to - 1)]
  }
}
