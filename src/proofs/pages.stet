// Why a page's vector code finds what reading its entries one by one would.

part of pages

// The unused bytes and the size don't change how the last entry is read.
proof fn ignore_padding(page: Page, at: Int) {
  require is_cut(page.codes(), at), at < page.codes().size
  claim parse(page.bytes[at..]) == parse(page.codes()[at..])

  if parse(page.codes()[at..]) is some(parsed) {
    format.parse_is_local(page.codes()[at..], page.bytes[at..], parsed)
  }
}

// The next entry ends within the rounds that there are.
proof fn first_fits(codes: [u8], position: Position) {
  require is_cut(codes, position.at), position.at < codes.size, are_sound(position.rest(codes))
  claim parse(codes[position.at..]) is some(parsed)
    and parsed.entry.count > 0
    and position.base + parsed.entry.rounds() <= u64.max_value()

  if parse(codes[position.at..]) is some(parsed) { format.entry_ends(parsed.entry, position.base) }
}

proof fn pass_entry(codes: [u8], before: Position, entry: Entry, after: Position) {
  require is_cut(codes, before.at), before.at < codes.size
  require entries.is_read(entry, after.at - before.at, parse(codes[before.at..]))
  require after.base == before.base + entry.exact().rounds()
  claim after.has_passed(before, entry, codes)

  format.first_of_whole(codes[before.at..], before.base)
  format.join(codes[..before.at], codes[before.at..after.at], before.origin(codes))
}

// Whether the vote is the latest one of some steps that all start before the round.
spec fn is_latest_earlier(vote: Vote?, steps: [ExactStep], round: Round) -> Bool {
  latest = vote else return steps.size == 0
  steps.last() is some(last)
    and last.start == latest.start
    and last.latest == latest.target
    and last.start < round
}

// The sum of the first so many numbers.
spec fn sum_to(numbers: [u8; 64], count: Int) -> Int {
  opaque

  decreases max(count, 0)
  claim 0 <= result <= 255 * max(count, 0)

  if count <= 0 or count > 64 { 0 } else { sum_to(numbers, count - 1) + numbers[count - 1] }
}

// The sum of so many pairs, up to and including one.
spec fn window_sum(numbers: [u8; 64], last: Int, pairs: Int) -> Int {
  sum_to(numbers, 2 * last + 2) - sum_to(numbers, 2 * (last - pairs) + 2)
}

spec fn are_sums(sums: [u16; 32], numbers: [u8; 64], pairs: Int) -> Bool {
  opaque
  every k in 0..32 { sums[k] == window_sum(numbers, k, pairs) }
}

proof fn sums_rise(numbers: [u8; 64], count: Int, more: Int) {
  require 0 <= count <= more <= 64
  decreases more
  claim sum_to(numbers, count) <= sum_to(numbers, more)

  if count < more { sums_rise(numbers, count, more - 1) }
}

proof fn sums_by_lane(numbers: [u8; 64], sums: [u16; 32]) {
  require are_sums(sums, numbers, 32)
  claim every k in 0..32 {
    sums[k] == sum_to(numbers, 2 * k + 2)
      and sums[k] - numbers[2 * k + 1] == sum_to(numbers, 2 * k + 1)
      and sums[k] - numbers[2 * k + 1] - numbers[2 * k] == sum_to(numbers, 2 * k)
  }
}

proof fn sums_are_rounds(page: Page, rounds: [u8; 64], count: Int) {
  require is_short(page.codes()), 0 <= count <= page.codes().size
  require every k in 0..64 {
    format.begins_long(page.bytes[k]) or rounds[k] == short.code_rounds(page.bytes[k])
  }

  decreases count
  claim sum_to(rounds, count) == sum_of_rounds(page.codes()[..count])

  if count > 0 { sums_are_rounds(page, rounds, count - 1) }
}

// If no set bit comes after a clear one, counting them gives the place of the first clear one.
proof fn count_leading(mask: u32) {
  require every k in 1..32 { has_bit(mask, k - 1) or not has_bit(mask, k) }
  claim mask.count_ones() <= 32
    and (mask.count_ones() == 0 or has_bit(mask, mask.count_ones() - 1)) by bits
}

proof fn count_passed(numbers: [u8; 64], wanted: Int, firsts: u32, seconds: u32) {
  spec count = firsts.count_ones() + seconds.count_ones()

  require wanted >= 0
  require every k in 0..32 { has_bit(firsts, k) == (sum_to(numbers, 2 * k + 1) <= wanted) }
  require every k in 0..32 {
    has_bit(seconds, k) == (sum_to(numbers, 2 * k + 2) <= wanted)
  }

  claim count <= 64 and sum_to(numbers, count) <= wanted

  count_leading(firsts)
  count_leading(seconds)
}

proof fn first_bits(mask: u64, last: Int) {
  require 0 <= last < 64
  claim every k in 0..64 {
    has_bit(mask & (u64.max_value() >> (63 - last)), k) == (has_bit(mask, k) and k <= last)
  } by bits
}

// Why filling a missed round in place is right.

// Whether the codes between two places are that one short entry.
spec fn has_entry(codes: [u8], from: Int, to: Int, entry: ExactEntry) -> Bool {
  is_cut(codes, from)
    and is_cut(codes, to)
    and from < to
    and format.spells(codes[from..to], entry)
    and entry.count == 1
    and 1 <= entry.span <= entry.rise <= 31 * capacity
    and 0 <= entry.plain <= 94 * capacity
    and 0 <= entry.width <= 31 * capacity
    and (to < codes.size or from == short.last_start(codes))
}

proof fn read_one_short(codes: [u8], from: Int, to: Int, entry: ExactEntry) {
  require is_short(codes), is_cut(codes, from), from < codes.size
  require format.parse_short(codes[from..]) == format.Parsed { entry, size: to - from }
  claim has_entry(codes, from, to, entry)

  format.first_of_whole(codes[from..], 0)
  format.join(codes[..from], codes[from..to], 0)
  if to == codes.size { short.is_last(codes, from, entry) }
}

// The steps of the codes are those before an entry, its own, and those after it.
proof fn around_entry(codes: [u8], from: Int, to: Int, base: Int, entry: ExactEntry) {
  spec entry_base = base + rounds_in(codes[..from])

  require has_entry(codes, from, to, entry)

  claim rounds_in(codes[..to]) == rounds_in(codes[..from]) + entry.rounds()
  claim steps_in(codes[from..], entry_base)
    == entry.steps(entry_base) + steps_after(codes, to, base)
  claim steps_in(codes, base)
    == steps_in(codes[..from], base) + entry.steps(entry_base) + steps_after(codes, to, base)

  format.one_entry(codes[from..to], entry, entry_base)
  format.join(codes[..from], codes[from..to], base)
  format.join(codes[from..to], codes[to..], entry_base)
  format.split(codes, from, base)
}

spec fn steps_after(codes: [u8], at: Int, base: Int) -> [ExactStep] {
  if 0 <= at <= codes.size { steps_in(codes[at..], base + rounds_in(codes[..at])) } else { [] }
}

proof fn repeat_in_entry(
  codes: [u8],
  from: Int,
  to: Int,
  base: Int,
  entry: ExactEntry,
  vote: Vote,
) {
  spec entry_base = base + rounds_in(codes[..from])

  require has_entry(codes, from, to, entry), vote.target == vote.start + 1

  claim if entry_base <= vote.start < entry_base + entry.plain
      or (entry.span == 1 and vote.start == entry.step(entry_base).start) {
    model.covers(steps_in(codes, base), vote)
  }

  around_entry(codes, from, to, base, entry)
  index = min(vote.start - entry_base, entry.plain)
  if index >= 0 {
    prove steps_in(codes, base).has(entry.steps(entry_base)[index])
  }
}

// Whether the vote is filled in by replacing the codes between two places with some others, and
// then one more entry.
spec fn is_patch(
  codes: [u8],
  from: Int,
  to: Int,
  base: Int,
  vote: Vote,
  first: [u8],
  rest: ExactEntry,
) -> Bool {
  opaque
  if not is_cut(codes, from) or not is_cut(codes, to) or not is_whole(first) { return false }
  first_base = base + rounds_in(codes[..from])
  rest_base = first_base + rounds_in(first)
  rest_base + rest.rounds() == base + rounds_in(codes[..to])
    and is_filled(
      steps_in(codes, base),
      vote,
      steps_in(codes[..from], base)
        + steps_in(first, first_base)
        + rest.steps(rest_base)
        + steps_after(codes, to, base),
    )
}

proof fn fill_entry(
  codes: [u8],
  from: Int,
  to: Int,
  base: Int,
  entry: ExactEntry,
  vote: Vote,
  first: [u8],
  rest: ExactEntry,
) {
  spec entry_base = base + rounds_in(codes[..from])
  spec missed = vote.start - entry_base - entry.plain
  spec own = ExactEntry { plain: entry.plain, rise: missed + 1, span: 1, width: 0, count: 1 }

  require is_short(codes), has_entry(codes, from, to, entry), is_rising(steps_in(codes, base))
  require vote.target == vote.start + 1, 0 <= missed < entry.rise - entry.span
  require if missed > 0 { format.spells(first, own) } else { first == [] }
  require rest == ExactEntry {
    ..entry,
    plain: if missed > 0 { 0 } else { entry.plain + 1 },
    rise: entry.rise - missed - 1,
  }

  claim is_patch(codes, from, to, base, vote, first, rest)

  around_entry(codes, from, to, base, entry)
  plain = plain_steps(entry_base, entry_base + entry.plain)
  earlier = steps_in(codes[..from], base)
  later = [entry.step(entry_base)] + steps_after(codes, to, base)
  if from > 0 {
    format.last_ends(codes[..from], base)
    short.last_has_length(codes[..from], base)
  }

  prove steps_in(codes, base) == (earlier + plain) + later
  model.fill_between(earlier + plain, later, vote)
  if missed > 0 { format.one_entry(first, own, entry_base) }

  prove steps_in(first, entry_base) + rest.steps(entry_base + rounds_in(first))
    == plain + [model.step_of(vote)] + [entry.step(entry_base)]
}

spec fn is_all_plain(entry: ExactEntry) -> Bool {
  entry.plain >= 0 and entry.rise == 1 and entry.span == 1 and entry.width == 0 and entry.count == 1
}

proof fn all_plain(entry: ExactEntry, base: Int) {
  require is_all_plain(entry)
  claim entry.steps(base) == plain_steps(base, base + entry.plain + 1)
}

proof fn join_next_entry(
  codes: [u8],
  from: Int,
  middle: Int,
  to: Int,
  base: Int,
  vote: Vote,
  first: [u8],
  rest: ExactEntry,
  next: ExactEntry,
) {
  spec joined = ExactEntry { ..next, plain: rest.plain + 1 + next.plain }

  require is_patch(codes, from, middle, base, vote, first, rest), is_all_plain(rest)
  require has_entry(codes, middle, to, next)

  claim is_patch(codes, from, to, base, vote, first, joined)

  unfold is_patch(codes, from, middle, base, vote, first, rest)
  first_base = base + rounds_in(codes[..from])
  rest_base = first_base + rounds_in(first)
  next_base = base + rounds_in(codes[..middle])
  all_plain(rest, rest_base)
  around_entry(codes, middle, to, base, next)
  model.plain_join(rest_base, next_base, next_base + next.plain)
}

proof fn finish_patch(
  codes: [u8],
  from: Int,
  to: Int,
  base: Int,
  vote: Vote,
  first: [u8],
  rest: ExactEntry,
  last: [u8],
) {
  require 0 <= from <= to <= codes.size
  require is_patch(codes, from, to, base, vote, first, rest), format.spells(last, rest)
  claim is_filled_in(codes, base, vote, codes[..from] + (first + last) + codes[to..], 0)

  unfold is_patch(codes, from, to, base, vote, first, rest)
  format.one_entry(last, rest, base + rounds_in(codes[..from]) + rounds_in(first))
  format.join(codes[..from], first, base)
  format.join(codes[..from] + first, last, base)
  format.join(codes[..from] + first + last, codes[to..], base)
  format.split(codes, to, base)
}
