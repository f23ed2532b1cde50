// Why entries are read as format.stet says, and as they were written.

part of entries

spec fn after_fillers(parsed: Parsed?, fillers: Int) -> Parsed? {
  (try parsed).after_fillers(fillers)
}

pub spec fn byte_of(word: u64, index: Int) -> u8 {
  if 0 <= index < 8 { u8.wrap(word >> (8 * index)) } else { 0 }
}

// The sum of a word's bytes from one on.
spec fn sum_from(word: u64, index: Int) -> Int {
  lane(word, index, 0)
    + lane(word, index, 1)
    + lane(word, index, 2)
    + lane(word, index, 3)
    + lane(word, index, 4)
    + lane(word, index, 5)
    + lane(word, index, 6)
    + lane(word, index, 7)
}

spec fn lane(word: u64, from: Int, index: Int) -> Int {
  if index >= from { Int(byte_of(word, index)) } else { 0 }
}

spec fn extra_in_word(word: u64, from: Int) -> Extra {
  opaque

  decreases max(8 - from, 0)

  if from >= 8 or not format.extends(byte_of(word, from)) { return Extra {} }
  format.extra_of(byte_of(word, from)).plus(extra_in_word(word, from + 1))
}

proof fn extra_by_lanes(codes: u64, count: Int, rise: u64, span: u64, width: u64, from: Int) {
  require 0 <= from <= count <= 8
  require every k in 0..8 { k >= count or format.extends(byte_of(codes, k)) }
  require every k in 0..8 { k != count or not format.extends(byte_of(codes, k)) }
  require every k in 0..8 {
    extra = if k < count { format.extra_of(byte_of(codes, k)) } else { Extra {} }
    byte_of(rise, k) == extra.rise
      and byte_of(span, k) == extra.span
      and byte_of(width, k) == extra.width
  }

  decreases 8 - from
  claim extra_in_word(codes, from) == Extra {
    size: count - from,
    rise: sum_from(rise, from),
    span: sum_from(span, from),
    width: sum_from(width, from),
  }

  if from < count {
    extra_by_lanes(codes, count, rise, span, width, from + 1)
    sum_steps(rise, from)
  }
}

proof fn sum_steps(word: u64, from: Int) {
  require 0 <= from < 8
  claim sum_from(word, from) == byte_of(word, from) + sum_from(word, from + 1)
}

// Extensions can be added up eight at a time.
proof fn extra_by_words(codes: [u8], word: u64, from: Int) {
  spec extra = extra_in_word(word, from)

  require 0 <= from <= min(8, codes.size),
    every k in 0..8 { byte_of(word, k) == (codes.get(k) else 0) }
  decreases 8 - from

  claim 0 <= extra.size <= min(8, codes.size) - from
  claim extra_in(codes[from..])
    == if from + extra.size < 8 { extra } else { extra.plus(extra_in(codes[8..])) }

  if from < 8 and format.extends(byte_of(word, from)) { extra_by_words(codes, word, from + 1) }
}

// A bit for each of 64 codes, for each kind that it may be.
spec data Kinds { heads: u64, fillers: u64, kept: u64, extensions: u64, earlier: u64 }

spec fn Kinds.describe(self, codes: [u8], k: Int) -> Bool {
  code = codes.get(k) else return false
  has_bit(@heads, k) == format.heads(code)
    and has_bit(@fillers, k) == (code == 0x01)
    and has_bit(@kept, k) == (code >= 0x80)
    and has_bit(@earlier, k) == (code == 0x80)
    and has_bit(@extensions, k) == (format.extends(code) and code != 0x80)
}

spec fn Kinds.begin_entry(self, k: Int) -> Bool {
  (has_bit(@heads, k) or has_bit(@fillers, k)) and not has_bit(@fillers, k - 1)
}

spec fn Kinds.allow(self, k: Int) -> Bool {
  after_missed = has_bit(@heads, k - 1) and not has_bit(@kept, k - 1)
  after_later = has_bit(@extensions, k - 1) and not has_bit(@kept, k - 1)
  after_step = has_bit(@heads, k - 1) or after_later or has_bit(@earlier, k - 1)
  has_bit(@heads, k)
    or has_bit(@fillers, k)
    or (has_bit(@earlier, k) and (after_missed or after_later))
    or (has_bit(@extensions, k) and if has_bit(@kept, k) { after_step } else { after_missed })
}

proof fn kinds_allow(kinds: Kinds, codes: [u8], k: Int) {
  require kinds.allow(k), kinds.describe(codes, k), k == 0 or kinds.describe(codes, k - 1)
  claim short.is_usual_code(codes, k)
}

// The codes that each way of writing an entry gives.

spec fn extension_codes(kind: u8, rounds: Int) -> [u8] {
  full = if rounds > 31 { rounds / 31 } else { 0 }
  left = max(rounds - 31 * full, 0)
  repeated_byte(kind | 31, full) + repeated_byte(kind | u8.wrap(left), Int(left > 0))
}

pub spec fn short_codes(entry: Entry) -> [u8] {
  kept = Int(entry.shape.rise == 1)
  repeated_byte(0x01, entry.plain / 94)
    + repeated_byte(u8(entry.plain % 94 + 2 + 0x80 * kept), 1)
    + extension_codes(0x60, entry.shape.rise + kept - 2)
    + repeated_byte(0x80, entry.shape.span - 1)
    + extension_codes(0xe0, entry.shape.width - kept)
}

spec fn shape_codes(shape: Shape) -> [u8] {
  leb128.encoding(shape.rise) + leb128.encoding(shape.span) + leb128.encoding(shape.width)
}

spec fn any_codes(entry: Entry) -> [u8] {
  [u8(0xe0)]
    + leb128.encoding(entry.plain)
    + shape_codes(entry.shape)
    + leb128.encoding(entry.count)
}

spec fn once_codes(entry: Entry) -> [u8] {
  if entry.is_short() { return short_codes(entry) }
  if entry.plain == 0 {
    [u8(0x60)] + shape_codes(entry.shape)
  } else {
    any_codes(Entry { ..entry, count: 1 })
  }
}

spec fn repeated_codes(entry: Entry, count: Int) -> [u8] {
  if count <= 0 { [] } else { repeated_codes(entry, count - 1) + once_codes(entry) }
}

proof fn varint_is_short(number: u64) { claim leb128.encoding(number).size <= leb128.max_size }

proof fn sizes_are_bounded(entry: Entry) {
  require entry.shape != plain_shape
  claim any_codes(entry).size <= longest_entry and 1 <= once_codes(entry).size <= longest_entry

  varint_is_short(entry.plain)
}

proof fn copies_add_up(code: u8, copies: Int, rest: [u8]) {
  spec one = format.extra_of(code)

  require copies >= 0, copies == 0 or format.extends(code)
  decreases copies

  claim extra_in(repeated_byte(code, copies) + rest)
    == Extra {
      size: copies,
      rise: copies * one.rise,
      span: copies * one.span,
      width: copies * one.width,
    }.plus(extra_in(rest))

  if copies == 0 {} else { copies_add_up(code, copies - 1, rest) }
}

proof fn extensions_add_up(kind: u8, rounds: Int, rest: [u8]) {
  require kind == 0x60 or kind == 0xe0, rounds >= 0
  claim extra_in(extension_codes(kind, rounds) + rest)
    == Extra {
      size: extension_codes(kind, rounds).size,
      rise: if kind == 0x60 { rounds } else { 0 },
      width: if kind == 0xe0 { rounds } else { 0 },
    }.plus(extra_in(rest))

  full = if rounds > 31 { rounds / 31 } else { 0 }
  left = rounds - 31 * full
  last = repeated_byte(kind | u8.wrap(left), Int(left > 0))
  prove kind | u8.wrap(left) == kind + left and kind | 31 == kind + 31
  copies_add_up(kind | u8.wrap(left), Int(left > 0), rest)
  copies_add_up(kind | 31, full, last + rest)
  prove extension_codes(kind, rounds) + rest == repeated_byte(kind | 31, full) + (last + rest)
}

pub proof fn fillers_add_up(fillers: Int, rest: [u8]) {
  spec codes = repeated_byte(0x01, fillers) + rest

  require fillers >= 0
  decreases fillers

  claim (parse_short(codes) is none) == (parse_short(rest) is none)
  claim if parse_short(rest) is some(parsed) { parse_short(codes) == parsed.after_fillers(fillers) }

  if fillers == 0 {} else { fillers_add_up(fillers - 1, rest) }
}

pub proof fn short_reads_back(entry: Entry) {
  require 1 <= entry.shape.span <= entry.shape.rise, entry.shape != plain_shape
  claim not format.begins_long(short_codes(entry)[0])
  claim if short_codes(entry).size <= 63 {
    spells(short_codes(entry), ExactEntry { ..entry.exact(), count: 1 })
  }

  kept = Int(entry.shape.rise == 1)
  code = u8(entry.plain % 94 + 2 + 0x80 * kept)
  wider = extension_codes(0xe0, entry.shape.width - kept)
  earlier = repeated_byte(0x80, entry.shape.span - 1) + wider
  later = extension_codes(0x60, entry.shape.rise + kept - 2) + earlier
  extensions_add_up(0xe0, entry.shape.width - kept, [])
  copies_add_up(0x80, entry.shape.span - 1, wider)
  extensions_add_up(0x60, entry.shape.rise + kept - 2, earlier)
  unfold parse_short([code] + later)
  prove ([code] + later)[1..] == later
  prove short_codes(entry) == repeated_byte(0x01, entry.plain / 94) + ([code] + later)
  fillers_add_up(entry.plain / 94, [code] + later)
}

pub proof fn varint_reads_back(codes: [u8], before: [u8], number: u64, after: [u8]) {
  require codes == before + leb128.encoding(number) + after
  claim format.varint_at(codes, before.size)
    == format.Varint { value: number, end: before.size + leb128.encoding(number).size }
}

proof fn shape_reads_back(codes: [u8], before: [u8], shape: Shape, after: [u8]) {
  require codes == before + shape_codes(shape) + after
  claim format.varint_at(codes, before.size) is some(rise)
    and rise.value == shape.rise
    and format.varint_at(codes, rise.end) is some(span)
    and span.value == shape.span
    and format.varint_at(codes, span.end) is some(width)
    and width.value == shape.width
    and width.end == before.size + shape_codes(shape).size
}

proof fn any_reads_back(entry: Entry) {
  require entry.count > 0, entry.shape != plain_shape
  claim spells(any_codes(entry), entry.exact())

  codes = any_codes(entry)
  plain = [u8(0xe0)] + leb128.encoding(entry.plain)
  count = leb128.encoding(entry.count)
  varint_reads_back(codes, [0xe0], entry.plain, shape_codes(entry.shape) + count)
  shape_reads_back(codes, plain, entry.shape, count)
}

proof fn once_reads_back(entry: Entry) {
  require entry.shape != plain_shape
  claim spells(once_codes(entry), ExactEntry { ..entry.exact(), count: 1 })

  if entry.is_short() { short_reads_back(entry) }
}

proof fn repeats_read_back(entry: Entry, count: Int, base: Int) {
  require entry.shape != plain_shape, count == 1 or (count > 1 and entry.plain == 0)
  decreases count
  claim stands_for(repeated_codes(entry, count), ExactEntry { ..entry.exact(), count }, base)

  once = ExactEntry { ..entry.exact(), count: 1 }
  stride = once.rise + once.width
  once_reads_back(entry)
  format.one_entry(once_codes(entry), once, base + (count - 1) * stride)
  if count == 1 {
    prove repeated_codes(entry, count) == once_codes(entry)
  } else {
    repeats_read_back(entry, count - 1, base)
    format.join(repeated_codes(entry, count - 1), once_codes(entry), base)
    model.spaced_join(once.step(base), stride, count - 1, 1)
    prove stride * count == stride * (count - 1) + stride
  }
}
