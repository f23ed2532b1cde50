// Why short entries can be searched a code at a time, with no need to read them from the first.
// None of this is compiled.

import ./format {
  ExactEntry, Parsed, extra_in, is_cut, is_whole, overlap_of, parse, parse_short, rounds_in, spells,
  steps_in,
}
import ./model { is_rising, plain_step, plain_steps }

pub spec fn is_short(codes: [u8]) -> Bool {
  every code in codes { not format.begins_long(code) }
}

pub spec fn code_plain_steps(code: u8) -> Int {
  if code == 0x01 { 94 } else if format.heads(code) { Int(code % 0x80) - 2 } else { 0 }
}

pub spec fn code_rounds(code: u8) -> Int {
  if code == 0x01 {
    94
  } else if code % 0x80 >= 0x60 {
    Int(code % 0x80) - 0x60
  } else {
    Int(code % 0x80)
  }
}

pub spec fn sum_of_rounds(codes: [u8]) -> Int { codes.sum(code => code_rounds(code)) }

// Whether a short entry begins here, or they all end here, going by the codes on each side.
pub spec fn begins_entry(codes: [u8], at: Int) -> Bool {
  at == 0
    or at == codes.size
    or (0 < at < codes.size and not format.extends(codes[at]) and codes[at - 1] != 0x01)
}

// The last place at which an entry begins, up to this one.
pub spec fn start_by(codes: [u8], at: Int) -> Int {
  decreases max(at, 0)
  claim 0 <= result <= max(at, 0) and begins_entry(codes, result)
  claim every later in result + 1..at + 1 { not begins_entry(codes, later) }

  if at <= 0 { 0 } else if begins_entry(codes, at) { at } else { start_by(codes, at - 1) }
}

pub spec fn last_start(codes: [u8]) -> Int { start_by(codes, codes.size - 1) }

// Whether the codes are short entries, and that's the last of them.
pub spec fn ends_with(codes: [u8], entry: ExactEntry) -> Bool {
  is_cut(codes, last_start(codes))
    and spells(codes[last_start(codes)..], entry)
    and entry.count == 1
    and entry.span >= 1
}

// Whether an entry begins here, and ends within so many rounds of the first one's base.
pub spec fn has_entry_by(codes: [u8], at: Int, rounds: Int) -> Bool {
  0 <= at < codes.size
    and parse(codes[at..]) is some(parsed)
    and rounds_in(codes[..at]) + parsed.entry.rounds() <= rounds
}

proof fn extensions(codes: [u8]) {
  spec extra = extra_in(codes)
  claim every at in 0..extra.size { format.extends(codes[at]) }
  claim sum_of_rounds(codes[..extra.size]) == extra.rise + extra.width

  if not format.is_unextended(codes) { extensions(codes[1..]) }
}

// What the codes of one short entry are like.
proof fn one_short(codes: [u8], parsed: Parsed) {
  require parse_short(codes) == parsed
  decreases codes.size
  claim every at in 1..parsed.size { format.extends(codes[at]) or codes[at - 1] == 0x01 }
  claim codes[parsed.size - 1] != 0x01
  claim sum_of_rounds(codes[..parsed.size]) == parsed.entry.rounds()

  if codes[0] != 0x01 {
    extensions(codes[1..])
  } else if parse_short(codes[1..]) is some(rest) {
    one_short(codes[1..], rest)
  }
}

proof fn plain_in_one(codes: [u8], parsed: Parsed, at: Int) {
  require parse_short(codes) == parsed, 0 <= at < parsed.size, code_plain_steps(codes[at]) > 0
  decreases codes.size
  claim 0 <= sum_of_rounds(codes[..at]) <= parsed.entry.plain - code_plain_steps(codes[at])

  if codes[0] != 0x01 {
    extensions(codes[1..])
  } else if at > 0 and parse_short(codes[1..]) is some(rest) {
    plain_in_one(codes[1..], rest, at - 1)
  }
}

pub proof fn cut_at(codes: [u8], at: Int) {
  require is_whole(codes), is_short(codes), begins_entry(codes, at)
  decreases codes.size
  claim is_cut(codes, at) and rounds_in(codes[..at]) == sum_of_rounds(codes[..at])

  if at == 0 {} else {
    format.first_of_whole(codes, 0)
    if parse(codes) is some(parsed) {
      one_short(codes, parsed)
      rest = codes[parsed.size..]
      cut_at(rest, at - parsed.size)
      format.join(codes[..parsed.size], rest[..at - parsed.size], 0)
    }
  }
}

// The entry at one such place ends at the next.
proof fn entry_at(codes: [u8], at: Int, base: Int) {
  require is_whole(codes), is_short(codes), begins_entry(codes, at), at < codes.size
  claim is_cut(codes, at)
    and parse_short(codes[at..]) is some(parsed)
    and spells(codes[at..][..parsed.size], parsed.entry)
    and begins_entry(codes, at + parsed.size)
    and (every inside in at + 1..at + parsed.size { not begins_entry(codes, inside) })
    and sum_of_rounds(codes[..at + parsed.size]) == rounds_in(codes[..at]) + parsed.entry.rounds()

  cut_at(codes, at)
  format.first_of_whole(codes[at..], base)
  if parse(codes[at..]) is some(parsed) { one_short(codes[at..], parsed) }
}

pub proof fn entry_between(codes: [u8], at: Int, later: Int) {
  require is_whole(codes), is_short(codes), begins_entry(codes, at), begins_entry(codes, later)
  require at < later
  claim has_entry_by(codes, at, sum_of_rounds(codes[..later]))

  entry_at(codes, at, 0)
}

pub proof fn last_entry(codes: [u8], base: Int) {
  require is_whole(codes), is_short(codes), codes.size > 0
  claim parse_short(codes[last_start(codes)..]) is some(parsed) and ends_with(codes, parsed.entry)

  entry_at(codes, last_start(codes), base)
}

// No two ways of cutting codes give different last entries.
pub proof fn is_last(codes: [u8], at: Int, entry: ExactEntry) {
  require is_short(codes), is_cut(codes, at), at < codes.size
  require parse_short(codes[at..]) == Parsed { entry, size: codes.size - at }
  claim at == last_start(codes)

  format.split(codes, at, 0)
  if at > 0 {
    front = codes[..at]
    last_entry(front, 0)
    if parse_short(front[last_start(front)..]) is some(parsed) {
      one_short(front[last_start(front)..], parsed)
    }
  }

  entry_at(codes, at, 0)
}

// The last of some short entries' steps starts before it ends.
pub proof fn last_has_length(codes: [u8], base: Int) {
  spec steps = steps_in(codes, base)

  require is_whole(codes), is_short(codes), codes.size > 0

  claim steps[steps.size - 1].start < base + rounds_in(codes)
}

// A code's plain steps come first among its rounds.
pub proof fn plain_at(codes: [u8], base: Int, at: Int, offset: Int) {
  require is_whole(codes), is_short(codes), 0 <= at < codes.size
  require 0 <= offset - sum_of_rounds(codes[..at]) < code_plain_steps(codes[at])
  claim steps_in(codes, base).has(plain_step(base + offset))

  from = start_by(codes, at)
  entry_base = base + rounds_in(codes[..from])
  cut_at(codes, from)
  entry_at(codes, from, entry_base)
  format.split(codes, from, base)
  format.first_of_whole(codes[from..], entry_base)
  if parse_short(codes[from..]) is some(parsed) {
    plain_in_one(codes[from..], parsed, at - from)
    prove codes[..at] == codes[..from] + codes[from..][..at - from]
  }
}

proof fn raise_head(before: [u8], after: [u8], at: Int, parsed: Parsed) {
  require 0 <= at < before.size, every k in 0..at { before[k] == 0x01 }
  require format.heads(before[at]), format.heads(u8.wrap(before[at] + 1))
  require after == before.with_item_at(at, u8.wrap(before[at] + 1)), parse_short(before) == parsed
  decreases at
  claim at < parsed.size
  claim parse_short(after)
    == Parsed { ..parsed, entry: ExactEntry { ..parsed.entry, plain: parsed.entry.plain + 1 } }

  if at == 0 {} else if parse_short(before[1..]) is some(rest) {
    raise_head(before[1..], after[1..], at - 1, rest)
  }
}

// Adding one to the first head puts a plain step before all the others.
pub proof fn one_more_plain(before: [u8], after: [u8], at: Int, base: Int) {
  require 0 <= at < before.size, every k in 0..at { before[k] == 0x01 }
  require format.heads(before[at]), format.heads(u8.wrap(before[at] + 1))
  require after == before.with_item_at(at, u8.wrap(before[at] + 1)), is_whole(before)
  claim is_whole(after) and overlap_of(after) == 0 and overlap_of(before) == 0
  claim rounds_in(after) == rounds_in(before) + 1
  claim steps_in(after, base) == [plain_step(base)] + steps_in(before, base + 1)
  claim plain_step(base).precedes(steps_in(before, base + 1)[0])

  format.first_of_whole(before, base + 1)
  if parse_short(before) is some(parsed) {
    raise_head(before, after, at, parsed)
    raised = Parsed {
      ..parsed,
      entry: ExactEntry { ..parsed.entry, plain: parsed.entry.plain + 1 },
    }

    format.step_over(after, raised, base)
  }
}

// Why loading can take usual entries on trust, after a look at each code and the one before it.

pub spec fn is_usual_code(codes: [u8], at: Int) -> Bool {
  code = codes.get(at) else return false
  before = codes.get(at - 1) else 0
  after_missed = 0x02 <= before <= 0x5f
  after_later = 0x61 <= before <= 0x7f
  code == 0x01
    or format.heads(code)
    or (0x61 <= code <= 0x7f and after_missed)
    or (code == 0x80 and (after_missed or after_later))
    or (code >= 0xe1 and (format.heads(before) or after_later or before == 0x80))
}

// Whether an entry that has plain steps begins here.
pub spec fn begins_plain(codes: [u8], at: Int) -> Bool {
  0 <= at < codes.size and code_plain_steps(codes[at]) > 0 and codes.get(at - 1) != 0x01
}

// Whether so many codes are usual, and both they and the rest begin with plain steps.
pub spec fn is_usual(codes: [u8], size: Int) -> Bool {
  begins_plain(codes, 0)
    and begins_plain(codes, size)
    and every at in 0..size { is_usual_code(codes, at) }
}

// The entry at a place among usual codes is whole, and starts no earlier than its base.
proof fn usual_entry(codes: [u8], at: Int) {
  require 0 <= at < codes.size, not format.extends(codes[at]), codes[codes.size - 1] != 0x01
  require every k in at..codes.size { is_usual_code(codes, k) }
  decreases codes.size - at
  claim parse_short(codes[at..]) is some(parsed)
    and parsed.entry.span <= parsed.entry.rise
    and format.is_unextended(codes[at + parsed.size..])

  if codes[at] == 0x01 { usual_entry(codes, at + 1) }
}

proof fn usual_from(codes: [u8], at: Int, base: Int) {
  spec steps = steps_in(codes[at..], base)

  require 0 <= at < codes.size, not format.extends(codes[at]), codes[codes.size - 1] != 0x01
  require base >= 0, codes.size <= 63, every k in at..codes.size { is_usual_code(codes, k) }
  decreases codes.size - at

  claim is_whole(codes[at..]) and steps[0].start >= base and steps[0].earliest > base
  claim if base + rounds_in(codes[at..]) <= u64.max_value() { is_rising(steps) }

  usual_entry(codes, at)
  if parse_short(codes[at..]) is some(parsed) {
    entry = parsed.entry
    next = at + parsed.size
    end = base + entry.rounds()
    if next < codes.size { usual_from(codes, next, end) }
    if base + rounds_in(codes[at..]) <= u64.max_value() {
      model.rising_join(entry.steps(base), steps_in(codes[next..], end))
    }
  }
}

// Usual codes are whole entries, whose votes conflict neither with each other nor with any that
// ended by their base and had some length.
pub proof fn usual_is_sound(codes: [u8], size: Int, base: Int) {
  spec steps = steps_in(codes[..size], base)

  require is_usual(codes, size), 0 < size <= 63, base >= 0

  claim is_whole(codes[..size]) and rounds_in(codes[..size]) == sum_of_rounds(codes[..size])
  claim steps[0].start >= base and steps[0].earliest > base
  claim steps[steps.size - 1].start
    < steps[steps.size - 1].latest
    == base + rounds_in(codes[..size])
  claim if base + rounds_in(codes[..size]) <= u64.max_value() { is_rising(steps) }

  stretch = codes[..size]

  usual_from(stretch, 0, base)
  cut_at(stretch, size)
  last_has_length(stretch, base)
  format.last_ends(stretch, base)
}
