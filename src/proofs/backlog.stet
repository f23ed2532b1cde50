// Why the backlog's votes can be merged into the steps.

part of backlog

proof fn highest_up_to(word: u64, last: u64) {
  spec bits = word & (u64.max_value() >> (63 - last))

  require last < 64

  claim bits == 0 or (bits.bit_width() - 1 <= last and has_bit(word, bits.bit_width() - 1)) by bits
  claim every k in 0..64 { k < bits.bit_width() or k > last or not has_bit(word, k) } by bits
}

proof fn lowest_from(word: u64, is_set: Bool, from: u64) {
  spec bits = (if is_set { word } else { ~word }) >> from
  spec found = from + bits.trailing_zeros()

  require from < 64

  claim bits == 0 or (found < 64 and has_bit(word, found) == is_set) by bits
  claim every k in 0..64 { k < from or k >= found or has_bit(word, k) != is_set } by bits
}

// A round still has room once a vote that doesn't conflict with its own is added.
pub proof fn room_stays(steps: [ExactStep], vote: Vote, round: Int) {
  require has_room(steps, round), not conflicts(round, vote)
  claim has_room(with_vote(steps, vote), round)
}

proof fn over_rises(backlog: Backlog, steps: [ExactStep], end: Int) {
  require is_rising(steps), backlog.fits(steps)
  decreases max(end, 0)
  claim is_rising(backlog.over(steps, end)) and backlog.fits(backlog.over(steps, end))

  if end > 0 {
    over_rises(backlog, steps, end - 1)
    if end <= u64.max_value() and backlog.is_filled(end - 1) {
      before = backlog.over(steps, end - 1)
      vote = Vote { start: u64(end - 1), target: u64(end) }
      model.with_vote_rises(before, vote)
      prove every round: Round {
        if has_room(before, round) { has_room(with_vote(before, vote), round) }
      } by {
        room_stays(before, vote, round)
      }
    }
  }
}

// Merging loses no vote, and makes none up.
pub proof fn over_holds(backlog: Backlog, steps: [ExactStep], end: Int, vote: Vote) {
  spec merged = backlog.over(steps, end)

  decreases max(end, 0)

  claim if model.covers(steps, vote) or (backlog.holds(vote) and vote.start < end) {
    model.covers(merged, vote)
  }

  claim if model.keeps(merged, vote) { model.keeps(steps, vote) or backlog.holds(vote) }

  if end > 0 {
    over_holds(backlog, steps, end - 1, vote)
    if end <= u64.max_value() {
      model.with_vote_holds(
        backlog.over(steps, end - 1),
        Vote { start: u64(end - 1), target: u64(end) },
        vote,
      )
    }
  }
}

proof fn over_nothing(backlog: Backlog, steps: [ExactStep], from: Int, to: Int) {
  require 0 <= from <= to, every round in from..to { not backlog.is_filled(round) }
  decreases to
  claim backlog.over(steps, to) == backlog.over(steps, from)

  if from < to { over_nothing(backlog, steps, from, to - 1) }
}

proof fn over_plain(
  backlog: Backlog,
  steps: [ExactStep],
  a: [ExactStep],
  b: [ExactStep],
  from: Int,
  to: Int,
) {
  require 0 <= from <= to <= u64.max_value(), every round in from..to { backlog.is_filled(round) }
  require backlog.over(steps, from) == a + b, start_before(a, from), b.size > 0, to <= b[0].start
  decreases to
  claim backlog.over(steps, to) == a + model.plain_steps(from, to) + b

  if from < to {
    over_plain(backlog, steps, a, b, from, to - 1)
    model.with_vote_at(a + model.plain_steps(from, to - 1), b, Vote {
      start: u64(to - 1),
      target: u64(to),
    })
  }
}
