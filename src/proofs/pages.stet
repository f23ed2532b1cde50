// Why a page's vector code finds what reading its entries one by one would.

part of pages

// The unused bytes and the size don't change how the last entry is read.
proof fn ignore_padding(page: Page, at: Int) {
  require is_cut(page.codes(), at), at < page.codes().size
  claim parse(page.bytes[at..]) == parse(page.codes()[at..])

  format.first_of_whole(page.codes()[at..], 0)
  if parse(page.codes()[at..]) is some(parsed) {
    prove page.bytes[at..][..parsed.size] == page.codes()[at..][..parsed.size]
    prove at + parsed.size == page.codes().size
      or page.bytes[at + parsed.size] == page.codes()[at..][parsed.size..][0]
    format.parse_is_local(page.codes()[at..], page.bytes[at..], parsed)
  }
}

proof fn pass_entry(codes: [u8], before: Position, entry: Entry, after: Position) {
  require is_cut(codes, before.at), before.at < codes.size
  require entries.is_read(entry, after.at - before.at, parse(codes[before.at..]))
  require after.base == before.base + entry.exact().rounds()
  claim after.has_passed(before, entry, codes)

  format.first_of_whole(codes[before.at..], before.base)
  prove codes[before.at..][..after.at - before.at] == codes[before.at..after.at]
  prove codes[before.at..][after.at - before.at..] == codes[after.at..]
  prove codes[..after.at] == codes[..before.at] + codes[before.at..after.at]
  format.join(codes[..before.at], codes[before.at..after.at], before.origin(codes))
}

// Whether the vote is the latest one of some steps that all start before the round.
spec fn is_latest_earlier(vote: Vote?, steps: [ExactStep], round: Round) -> Bool {
  latest = vote else return steps.size == 0
  steps.last() is some(last)
    and last.start == latest.start
    and last.latest == latest.target
    and last.start < round
}

// The sum of the first so many numbers.
spec fn sum_to(numbers: [u8; 64], count: Int) -> Int {
  opaque

  decreases max(count, 0)
  claim 0 <= result <= 255 * max(count, 0)

  if count <= 0 or count > 64 { 0 } else { sum_to(numbers, count - 1) + numbers[count - 1] }
}

// The sum of so many pairs, up to and including one.
spec fn window_sum(numbers: [u8; 64], last: Int, pairs: Int) -> Int {
  sum_to(numbers, 2 * last + 2) - sum_to(numbers, 2 * (last - pairs) + 2)
}

spec fn are_sums(sums: [u16; 32], numbers: [u8; 64], pairs: Int) -> Bool {
  opaque
  every k in 0..32 { sums[k] == window_sum(numbers, k, pairs) }
}

proof fn pair_sum(numbers: [u8; 64], pair: Int) {
  require 0 <= pair < 32
  claim sum_to(numbers, 2 * pair + 1) == sum_to(numbers, 2 * pair) + numbers[2 * pair]
  claim sum_to(numbers, 2 * pair + 2) == sum_to(numbers, 2 * pair + 1) + numbers[2 * pair + 1]

  unfold sum_to(numbers, 2 * pair + 2) 2
}

proof fn sums_rise(numbers: [u8; 64], count: Int, more: Int) {
  require 0 <= count <= more <= 64
  decreases more
  claim sum_to(numbers, count) <= sum_to(numbers, more)

  if count < more {
    unfold sum_to(numbers, more)
    sums_rise(numbers, count, more - 1)
  }
}

proof fn windows_double(numbers: [u8; 64], sums: [u16; 32], wider: [u16; 32], pairs: Int) {
  require 1 <= pairs <= 16, are_sums(sums, numbers, pairs)
  require every k in 0..32 {
    wider[k] == sums[k] +% if k >= pairs { sums[k - pairs] } else { 0 }
  }

  claim are_sums(wider, numbers, 2 * pairs)

  unfold are_sums(sums, numbers, pairs)
  unfold are_sums(wider, numbers, 2 * pairs)
}

proof fn sums_by_lane(numbers: [u8; 64], sums: [u16; 32]) {
  require are_sums(sums, numbers, 32)
  claim every k in 0..32 {
    sums[k] == sum_to(numbers, 2 * k + 2)
      and sums[k] - numbers[2 * k + 1] == sum_to(numbers, 2 * k + 1)
      and sums[k] - numbers[2 * k + 1] - numbers[2 * k] == sum_to(numbers, 2 * k)
  } by {
    unfold are_sums(sums, numbers, 32)
    pair_sum(numbers, k)
  }
}

proof fn sums_are_rounds(page: Page, rounds: [u8; 64], count: Int) {
  require is_short(page.codes()), 0 <= count <= page.codes().size
  require every k in 0..64 {
    format.begins_long(page.bytes[k]) or rounds[k] == short.code_rounds(page.bytes[k])
  }

  decreases count
  claim sum_to(rounds, count) == sum_of_rounds(page.codes()[..count])

  if count > 0 {
    unfold sum_to(rounds, count)
    sums_are_rounds(page, rounds, count - 1)
    prove page.codes()[..count] == page.codes()[..count - 1] + [page.codes()[count - 1]]
  }
}

// If no set bit comes after a clear one, counting them gives the place of the first clear one.
proof fn count_leading(mask: u32) {
  require every k in 1..32 { has_bit(mask, k - 1) or not has_bit(mask, k) }
  claim mask.count_ones() <= 32
    and (mask.count_ones() == 0 or has_bit(mask, mask.count_ones() - 1)) by bits
}

proof fn count_passed(numbers: [u8; 64], wanted: Int, firsts: u32, seconds: u32) {
  spec count = firsts.count_ones() + seconds.count_ones()

  require wanted >= 0
  require every k in 0..32 { has_bit(firsts, k) == (sum_to(numbers, 2 * k + 1) <= wanted) }
  require every k in 0..32 {
    has_bit(seconds, k) == (sum_to(numbers, 2 * k + 2) <= wanted)
  }

  claim count <= 64 and sum_to(numbers, count) <= wanted

  prove every k in 1..32 { has_bit(firsts, k - 1) or not has_bit(firsts, k) } by {
    sums_rise(numbers, 2 * k - 1, 2 * k + 1)
  }

  prove every k in 1..32 { has_bit(seconds, k - 1) or not has_bit(seconds, k) } by {
    sums_rise(numbers, 2 * k, 2 * k + 2)
  }

  count_leading(firsts)
  count_leading(seconds)
  sums_rise(numbers, count, max(2 * firsts.count_ones() - 1, 2 * seconds.count_ones()))
}

proof fn first_bits(mask: u64, last: Int) {
  require 0 <= last < 64
  claim every k in 0..64 {
    has_bit(mask & (u64.max_value() >> (63 - last)), k) == (has_bit(mask, k) and k <= last)
  } by bits
}
