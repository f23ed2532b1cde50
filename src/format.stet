// What any bytes mean as entries, for proofs. It follows the table in entries.stet, a code at a
// time, and shares nothing with the code there. None of this is compiled.

import leb128

import ./model { ExactStep, plain_steps, spaced }

pub spec data ExactEntry { plain: Int, rise: Int, span: Int, width: Int, count: Int }

pub spec fn ExactEntry.rounds(self) -> Int { @plain + (@rise + @width) * @count }

// The first step after the plain ones.
pub spec fn ExactEntry.step(self, base: Int) -> ExactStep {
  earliest = base + @plain + @rise
  ExactStep { start: earliest - @span, earliest, latest: earliest + @width }
}

pub spec fn ExactEntry.steps(self, base: Int) -> [ExactStep] {
  plain_steps(base, base + @plain) + spaced(@step(base), @rise + @width, @count)
}

// An entry, and the number of bytes that it took.
pub spec data Parsed { entry: ExactEntry, size: Int }

pub spec fn extends(code: u8) -> Bool { 0x61 <= code <= 0x80 or code >= 0xe1 }
pub spec fn heads(code: u8) -> Bool { 0x02 <= code <= 0x5f or 0x82 <= code <= 0xdf }
pub spec fn begins_long(code: u8) -> Bool { code == 0x60 or code == 0xe0 }

// What some extensions add to the step of the head before them.
pub spec data Extra { size: Int = 0, rise: Int = 0, span: Int = 0, width: Int = 0 }

pub spec fn Extra.plus(self, more: Extra) -> Extra {
  Extra {
    size: @size + more.size,
    rise: @rise + more.rise,
    span: @span + more.span,
    width: @width + more.width,
  }
}

pub spec fn extra_of(code: u8) -> Extra {
  Extra {
    size: 1,
    rise: if 0x61 <= code <= 0x7f { Int(code) - 0x60 } else { 0 },
    span: Int(code == 0x80),
    width: if code >= 0xe1 { Int(code) - 0xe0 } else { 0 },
  }
}

// The extensions that the codes begin with.
pub spec fn extra_in(codes: [u8]) -> Extra {
  opaque

  claim 0 <= result.size <= codes.size and 0 <= result.span <= result.size
  claim 0 <= result.rise <= 31 * result.size and 0 <= result.width <= 31 * result.size
  claim if is_unextended(codes) { result == Extra {} }

  if is_unextended(codes) { Extra {} } else { extra_of(codes[0]).plus(extra_in(codes[1..])) }
}

// Whether the codes would leave an entry before them as it is.
pub spec fn is_unextended(codes: [u8]) -> Bool { codes.size == 0 or not extends(codes[0]) }

pub spec fn parse_head(code: u8, extra: Extra) -> Parsed {
  kept = Int(code >= 0x80)
  entry = ExactEntry {
    plain: Int(code) - 0x80 * kept - 2,
    rise: 2 - kept + extra.rise,
    span: 1 + extra.span,
    width: kept + extra.width,
    count: 1,
  }

  Parsed { entry, size: 1 + extra.size }
}

pub spec fn Parsed.after_fillers(self, fillers: Int) -> Parsed {
  Parsed {
    entry: ExactEntry { ..@entry, plain: @entry.plain + 94 * fillers },
    size: @size + fillers,
  }
}

pub spec fn parse_short(codes: [u8]) -> Parsed? {
  opaque

  claim if result is some(parsed) {
    0 < parsed.size <= codes.size
      and (codes[0] == 0x01 or heads(codes[0]))
      and parsed.entry.count == 1
      and 0 <= parsed.entry.plain <= 94 * parsed.size
      and 0 <= parsed.entry.width <= 31 * parsed.size
      and 1 <= parsed.entry.rise <= 31 * parsed.size
      and 1 <= parsed.entry.span <= parsed.size
  }

  code = try codes.first()
  if code == 0x01 { return (try parse_short(codes[1..])).after_fillers(1) }
  if heads(code) { parse_head(code, extra_in(codes[1..])) } else { none }
}

// A varint's value, and where it ends.
pub spec data Varint { value: Int, end: Int }

pub spec fn varint_at(codes: [u8], at: Int) -> Varint? {
  opaque

  claim if result is some(varint) {
    0 <= at < varint.end <= codes.size and 0 <= varint.value <= u64.max_value()
  }

  if at < 0 or at > codes.size or leb128.end(codes[at..], 0) == 0 { return none }
  Varint { value: leb128.first(codes[at..]), end: at + leb128.end(codes[at..], 0) }
}

pub spec fn parse_long(codes: [u8]) -> Parsed? {
  opaque

  claim if result is some(parsed) {
    0 < parsed.size <= codes.size
      and parsed.entry.count >= 0
      and parsed.entry.plain >= 0
      and parsed.entry.rise >= 0
      and parsed.entry.span >= 0
      and parsed.entry.width >= 0
  }

  is_lone = try codes.first() == 0x60
  plain = if is_lone { Varint { value: 0, end: 1 } } else { try varint_at(codes, 1) }
  rise = try varint_at(codes, plain.end)
  span = try varint_at(codes, rise.end)
  width = try varint_at(codes, span.end)
  count = if is_lone {
    Varint { value: 1, end: width.end }
  } else {
    try varint_at(codes, width.end)
  }

  entry = ExactEntry {
    plain: plain.value,
    rise: rise.value,
    span: span.value,
    width: width.value,
    count: count.value,
  }

  Parsed { entry, size: count.end }
}

// The entry that the codes begin with.
pub spec fn parse(codes: [u8]) -> Parsed? {
  if codes.size > 0 and begins_long(codes[0]) { parse_long(codes) } else { parse_short(codes) }
}

// A stored entry has a step and fits in a page. Only a long one's step may start before the step
// before it has ended.
pub spec fn may_store(codes: [u8], parsed: Parsed) -> Bool {
  entry = parsed.entry
  entry.count > 0
    and parsed.size <= 63
    and codes.size > 0
    and (begins_long(codes[0]) or entry.span <= entry.rise)
}

// How many of the codes are whole entries that may be stored. The next two functions are about just
// those.
pub spec fn whole_size(codes: [u8]) -> Int {
  opaque

  decreases codes.size
  claim 0 <= result <= codes.size
  claim result == 0 or is_unextended(codes)

  parsed = parse(codes) else return 0
  if not may_store(codes, parsed) { 0 } else { parsed.size + whole_size(codes[parsed.size..]) }
}

pub spec fn rounds_in(codes: [u8]) -> Int {
  opaque

  decreases codes.size
  claim result >= 0 and (codes.size > 0 or result == 0)

  parsed = parse(codes) else return 0
  if not may_store(codes, parsed) {
    0
  } else {
    parsed.entry.rounds() + rounds_in(codes[parsed.size..])
  }
}

pub spec fn steps_in(codes: [u8], base: Int) -> [ExactStep] {
  opaque

  decreases codes.size
  claim (result.size == 0) == (whole_size(codes) == 0)

  parsed = parse(codes) else return []
  if not may_store(codes, parsed) { return [] }
  parsed.entry.steps(base) + steps_in(codes[parsed.size..], base + parsed.entry.rounds())
}

pub spec fn is_whole(codes: [u8]) -> Bool { whole_size(codes) == codes.size }

// The steps of some entries, and then so many plain ones.
pub spec fn steps_and_plain(codes: [u8], base: Int, plain: Int) -> [ExactStep] {
  end = base + rounds_in(codes)
  steps_in(codes, base) + plain_steps(end, end + plain)
}

// Whether the codes are that one entry, and nothing more.
pub spec fn spells(codes: [u8], entry: ExactEntry) -> Bool {
  parsed = Parsed { entry, size: codes.size }
  parse(codes) == parsed and may_store(codes, parsed)
}

// Whether the codes have just the entry's steps, though perhaps as several entries.
pub spec fn stands_for(codes: [u8], entry: ExactEntry, base: Int) -> Bool {
  is_whole(codes)
    and rounds_in(codes) == entry.rounds()
    and steps_in(codes, base) == entry.steps(base)
}

// Whether two lists begin with the same codes.
spec fn agree(a: [u8], b: [u8], size: Int) -> Bool {
  size <= a.size and size <= b.size and every i in 0..size { a[i] == b[i] }
}

proof fn extra_is_local(a: [u8], b: [u8]) {
  require agree(a, b, extra_in(a).size), is_unextended(b[extra_in(a).size..])
  claim extra_in(b) == extra_in(a)

  if not is_unextended(a) { extra_is_local(a[1..], b[1..]) }
}

proof fn short_is_local(a: [u8], b: [u8], parsed: Parsed) {
  require parse_short(a) == parsed, agree(a, b, parsed.size), is_unextended(b[parsed.size..])
  decreases a.size
  claim parse_short(b) == parsed

  if a[0] != 0x01 {
    extra_is_local(a[1..], b[1..])
  } else if parse_short(a[1..]) is some(rest) {
    short_is_local(a[1..], b[1..], rest)
  }
}

proof fn end_is_local(a: [u8], b: [u8], from: Int) {
  require leb128.end(a, from) > 0, agree(a, b, leb128.end(a, from))
  decreases 10 - from
  claim from < leb128.end(a, from) and leb128.end(b, from) == leb128.end(a, from)

  if a[from] >= 128 { end_is_local(a, b, from + 1) }
}

proof fn value_is_local(a: [u8], b: [u8], size: Int) {
  require agree(a, b, size), size >= 0
  decreases size
  claim leb128.value(b, size) == leb128.value(a, size)

  if size > 0 { value_is_local(a, b, size - 1) }
}

proof fn varint_is_local(a: [u8], b: [u8], at: Int) {
  claim if varint_at(a, at) is some(varint) and agree(a, b, varint.end) {
    varint_at(b, at) == varint
  }

  if varint_at(a, at) is some(varint) and agree(a, b, varint.end) {
    end_is_local(a[at..], b[at..], 0)
    value_is_local(a[at..], b[at..], varint.end - at)
  }
}

proof fn long_is_local(a: [u8], b: [u8], parsed: Parsed) {
  require parse_long(a) == parsed, agree(a, b, parsed.size)
  claim parse_long(b) == parsed

  prove every at in 0..parsed.size {
    if varint_at(a, at) is some(varint) and varint.end <= parsed.size { varint_at(b, at) == varint }
  } by {
    varint_is_local(a, b, at)
  }
}

// An entry is read the same whatever follows it, unless that's an extension.
pub proof fn parse_is_local(a: [u8], b: [u8], parsed: Parsed) {
  require parse(a) == parsed, parsed.size <= b.size, a[..parsed.size] == b[..parsed.size]
  require is_unextended(b[parsed.size..])
  claim parse(b) == parsed

  if begins_long(a[0]) { long_is_local(a, b, parsed) } else { short_is_local(a, b, parsed) }
}

// Whole entries mean the same when more follow them.
pub proof fn join(a: [u8], b: [u8], base: Int) {
  require is_whole(a), is_unextended(b)
  decreases a.size
  claim whole_size(a + b) == a.size + whole_size(b)
  claim rounds_in(a + b) == rounds_in(a) + rounds_in(b)
  claim steps_in(a + b, base) == steps_in(a, base) + steps_in(b, base + rounds_in(a))

  if a.size == 0 {} else if parse(a) is some(parsed) {
    parse_is_local(a, a + b, parsed)
    join(a[parsed.size..], b, base + parsed.entry.rounds())
    step_over(a, parsed, base)
  }
}

pub proof fn step_over(codes: [u8], parsed: Parsed, base: Int) {
  require parse(codes) == parsed, may_store(codes, parsed)
  claim whole_size(codes) == parsed.size + whole_size(codes[parsed.size..])
  claim rounds_in(codes) == parsed.entry.rounds() + rounds_in(codes[parsed.size..])
  claim steps_in(codes, base)
    == parsed.entry.steps(base) + steps_in(codes[parsed.size..], base + parsed.entry.rounds())
}

pub proof fn one_entry(codes: [u8], entry: ExactEntry, base: Int) {
  require spells(codes, entry)
  claim stands_for(codes, entry, base)
}

// Whole entries are their first one, and then more whole entries.
pub proof fn first_of_whole(codes: [u8], base: Int) {
  require is_whole(codes), codes.size > 0
  claim parse(codes) is some(parsed)
    and spells(codes[..parsed.size], parsed.entry)
    and stands_for(codes[..parsed.size], parsed.entry, base)
    and is_whole(codes[parsed.size..])
    and rounds_in(codes) == parsed.entry.rounds() + rounds_in(codes[parsed.size..])
    and steps_in(codes, base)
      == parsed.entry.steps(base) + steps_in(codes[parsed.size..], base + parsed.entry.rounds())

  if parse(codes) is some(parsed) { parse_is_local(codes, codes[..parsed.size], parsed) }
}

pub proof fn entry_ends(entry: ExactEntry, base: Int) {
  spec steps = entry.steps(base)

  require entry.count > 0

  claim steps[steps.size - 1].latest == base + entry.rounds()
  claim steps[steps.size - 1].start == base + entry.rounds() - entry.width - entry.span

  model.spaced_item(entry.step(base), entry.rise + entry.width, entry.count, entry.count - 1)
}

// The last step of some entries ends where their rounds do.
pub proof fn last_ends(codes: [u8], base: Int) {
  spec steps = steps_in(codes, base)

  require is_whole(codes), codes.size > 0
  decreases codes.size

  claim steps[steps.size - 1].latest == base + rounds_in(codes)

  if parse(codes) is some(parsed) {
    entry_ends(parsed.entry, base)
    if parsed.size < codes.size {
      last_ends(codes[parsed.size..], base + parsed.entry.rounds())
    }
  }
}

// Whether the codes are whole entries on both sides of a place.
pub spec fn is_cut(codes: [u8], at: Int) -> Bool {
  0 <= at <= codes.size and is_whole(codes[..at]) and is_whole(codes[at..])
}

pub proof fn split(codes: [u8], at: Int, base: Int) {
  require is_cut(codes, at)
  claim is_whole(codes) and rounds_in(codes) == rounds_in(codes[..at]) + rounds_in(codes[at..])
  claim steps_in(codes, base)
    == steps_in(codes[..at], base) + steps_in(codes[at..], base + rounds_in(codes[..at]))

  join(codes[..at], codes[at..], base)
}

// How many rounds before its base the first step starts, if it does.
pub spec fn overlap_of(codes: [u8]) -> Int {
  opaque

  claim result >= 0

  parsed = parse(codes) else return 0
  if parsed.entry.plain > 0 { 0 } else { max(parsed.entry.span - parsed.entry.rise, 0) }
}

pub proof fn first_starts(codes: [u8], base: Int) {
  require is_whole(codes)
  claim codes.size == 0 or base - overlap_of(codes) == min(base, steps_in(codes, base)[0].start)
  claim if codes.size == 0 or not begins_long(codes[0]) { overlap_of(codes) == 0 }
}
