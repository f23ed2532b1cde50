// How the staircases are written as bytes.
//
// A step is plain if it's one vote that starts where the step before ended, and ends a round later.
// An entry is a run of plain steps, and then a step of some other shape, which may repeat.
//
// Most entries are short: they're made of the one-byte codes below. Each code stands for a number
// of rounds by itself, so a round can be found among them by adding them up. Other entries are
// long, and are a code followed by varints.
//
//     0x01          94 plain steps
//     0x02 to 0x5f  0 to 93 plain steps, and then one that comes after a missed round
//     0x82 to 0xdf  0 to 93 plain steps, and then one whose start was kept for a second vote
//     0x61 to 0x7f  That last step ends 1 to 31 rounds later.
//     0x80          It starts a round earlier.
//     0xe1 to 0xff  Its start was kept for 1 to 31 rounds more.
//     0x60          A lone step: its rise, span and width
//     0xe0          Any entry: its plain steps, rise, span, width and count

part proofs/entries

import leb128
import masks

import ./format { ExactEntry, Extra, Parsed, extra_in, parse, parse_short, spells, stands_for }
import ./model { ExactStep, is_rising, plain_steps, spaced }
import ./runs { Run, Step, steps_of }
import ./short
import ./votes { Round }

pub const filler: u8 = 0x01
pub const filler_steps: u8 = 94
pub const kept_bit: u8 = 0x80

// A head is the code that has an entry's last plain steps, and the two rounds of its other step.
pub const head_rounds: u8 = 2

const extension: u8 = 0x60
const longest_extension: u8 = 31
const earlier_start: u8 = 0x80
const lone_step: u8 = 0x60
const any_entry: u8 = 0xe0

pub const each_byte: u64 = 0x0101_0101_0101_0101
const top_bits = each_byte * 0x80

// No code is used more often than this in one entry.
const most_codes: u64 = 8
const longest_short_span: u64 = 4
pub const longest_short_rise = most_codes * longest_extension

// An entry whose step repeats is written out step by step, if that takes no more bytes than this.
pub const most_repeated_bytes: u64 = 12

// The most bytes that an entry takes are a code and five varints.
pub const longest_entry = 1 + 5 * leb128.max_size

// Writing an entry needs this many bytes, since it stores eight at a time.
pub const room_to_write = 64

// How a step stands to the one before.
pub data Shape {
  rise: u64,   // Its earliest target, less the latest target of the step before.
  span: u64,   // Its earliest target, less its start.
  width: u64,  // Its latest target, less its earliest.
}

pub const plain_shape = Shape { rise: 1, span: 1, width: 0 }

// `base` is the latest target of the step before. For the first step of all, it's its own start.
pub fn Shape.of(step: Step, base: Round) -> Shape {
  Shape {
    rise: step.earliest - base,
    span: step.earliest - step.start,
    width: step.latest - step.earliest,
  }
}

pub fn Shape.stride(self) -> u64 { @rise + @width }

// Returns the step of this shape that follows the base.
pub inline fn Shape.first_step(self, base: Round) -> Step {
  proved require @step(base).is_sound()
  claim never panics
  claim result.exact() == @step(base)

  earliest = base + @rise
  Step { start: earliest - @span, earliest, latest: earliest + @width }
}

// Returns the run of one or more steps of this shape that follows the base.
pub inline fn Shape.run(self, base: Round, count: u64) -> Run {
  proved require count > 0 and is_rising(@steps(base, count))
  claim never panics
  claim result.steps() == @steps(base, count) and result.repeats == count - 1
  claim result.first.exact() == @step(base)

  Run {
    first: @first_step(base),
    repeats: count - 1,
    stride: if count > 1 { @stride() } else { 1 },
  }
}

pub data Entry { plain: u64, shape: Shape, count: u64 = 1 }

// The latest target of the entry's last step.
pub fn Entry.end(self, base: Round) -> Round {
  proved require @count > 0 and base + @exact().rounds() <= u64.max_value()
  claim never panics
  claim result == base + @exact().rounds()

  base + @plain + @shape.stride() * @count
}

pub fn Entry.last_start(self, base: Round) -> Round {
  proved require @count > 0 and model.are_sound(@exact().steps(base))
  claim never panics
  claim result == @exact().steps(base).last()?.start

  proof format.entry_ends(@exact(), base)
  @end(base) - @shape.width - @shape.span
}

// Returns the entry's plain steps, and its others.
pub inline fn Entry.runs(self, base: Round) -> (Run?, Run) {
  proved require @count > 0 and is_rising(@exact().steps(base))
  claim never panics
  claim steps_of(result.0) + result.1.steps() == @exact().steps(base)

  proof model.plain_is_spaced(base, @plain)
  plain: Run? = if @plain > 0 { plain_shape.run(base, @plain) } else { none }
  (plain, @shape.run(base + @plain, @count))
}

pub inline fn head(plain: u64, is_kept: Bool) -> u8 {
  require plain < filler_steps

  u8(plain) + head_rounds + kept_bit * u8(is_kept)
}

pub inline fn is_head(code: u8) -> Bool {
  claim result == format.heads(code)

  head_rounds <= code & ~kept_bit < extension
}

// Whether the code begins a long entry. The bytes of short entries never look like that.
pub inline fn is_long(code: u8) -> Bool {
  claim result == format.begins_long(code)

  code & ~kept_bit == lone_step
}

// Whether a short entry's code changes the step of the head before it.
pub inline fn is_extension(code: u8) -> Bool {
  claim result == format.extends(code)

  code & ~kept_bit > extension or code == earlier_start
}

// The rounds that one code of a short entry stands for.
pub inline fn rounds_of(code: u8) -> u8 {
  claim format.begins_long(code) or result == short.code_rounds(code)

  low = code & ~kept_bit
  if code == filler { filler_steps } else { min(low, low -% extension) }
}

// The plain steps that one code of a short entry stands for, which come first among its rounds.
pub inline fn plain_steps_of(code: u8) -> u8 {
  claim result == short.code_plain_steps(code)

  steps = (code & ~kept_bit) -% head_rounds
  if code == filler { filler_steps } else if steps < filler_steps { steps } else { 0 }
}

pub inline fn Entry.is_short(self) -> Bool {
  @plain < most_codes * filler_steps
    and 1 <= @shape.span <= min(@shape.rise, longest_short_span)
    and @shape.rise <= longest_short_rise
    and @shape.width <= most_codes * longest_extension
}

pub fn Entry.append_to(self, edit out: List<u8>) {
  proved require @can_be_written()
  claim never panics
  claim out.size >= old out.size and out[..old out.size] == old out
  claim every base: Round { stands_for(out[old out.size..], @exact(), base) }

  at = out.size
  out.grow_by(room_to_write, 0)
  size = @write(edit out[at..])
  out.truncate(at + size)
}

// Writes the entry at the start of the bytes, and returns its size.
pub inline fn Entry.write(self, edit out: [u8]) -> Int {
  proved require @can_be_written() and out.size == room_to_write
  claim never panics
  claim out.size == old out.size and 0 <= result <= longest_entry
  claim every base: Round { stands_for(out[..result], @exact(), base) }

  proof sizes_are_bounded(self)
  var size = 0
  if @count > 1 and (@count > most_repeated_bytes or @count * @step_size() > most_repeated_bytes) {
    @write_any(edit out, edit size)
    prove every base: Round { stands_for(out[..size], @exact(), base) } by { any_reads_back(self) }
  } else {
    for done in 0..@count {
      invariant out[..size] == repeated_codes(self, done) and size == done * once_codes(self).size

      @write_once(edit out, edit size)
    }

    prove every base: Round { stands_for(out[..size], @exact(), base) } by {
      repeats_read_back(self, @count, base)
    }
  }

  size
}

fn Entry.step_size(self) -> u64 {
  proved require @can_be_written()
  claim never panics
  claim result == once_codes(self).size

  proof sizes_are_bounded(self)
  var scratch = [u8(0); room_to_write], size = 0
  @write_once(edit scratch, edit size)
  u64(size)
}

inline fn Entry.write_once(self, edit out: [u8], edit size: Int) {
  proved require 0 <= size and out.size == room_to_write and @can_be_written()
  proved require size + once_codes(self).size <= longest_entry
  claim never panics
  claim out.size == old out.size and 0 <= size <= out.size
  claim out[..size] == (old out)[..old size] + once_codes(self)

  if @is_short() {
    @write_short((byte, copies) => put_copies(byte, copies, edit out, edit size))
  } else if @plain == 0 {
    put_copies(lone_step, 1, edit out, edit size)
    put_shape(@shape, edit out, edit size)
  } else {
    Entry { ..self, count: 1 }.write_any(edit out, edit size)
  }
}

// `put` is given a byte and from 0 to 8 copies to make of it, which saves a branch on whether each
// kind of code is needed.
pub inline fn Entry.write_short(self, put: fn(u8, Int)) {
  var plain = @plain
  if plain >= filler_steps {
    put(filler, Int(plain / filler_steps))
    plain %= filler_steps
  }

  is_kept = @shape.rise == 1
  put(head(plain, is_kept), 1)
  put_extensions(extension, @shape.rise + u64(is_kept) - 2, put)
  put(earlier_start, Int(@shape.span - 1))
  put_extensions(extension | kept_bit, @shape.width - u64(is_kept), put)
}

inline fn put_extensions(kind: u8, rounds: u64, put: fn(u8, Int)) {
  var left = rounds
  if left > longest_extension {
    put(kind | longest_extension, Int(left / longest_extension))
    left %= longest_extension
  }

  put(kind | u8(left), Int(left > 0))
}

inline fn Entry.write_any(self, edit out: [u8], edit size: Int) {
  proved require 0 <= size and size + any_codes(self).size + 8 <= out.size
  claim never panics
  claim out.size == old out.size and 0 <= size <= out.size
  claim out[..size] == (old out)[..old size] + any_codes(self)

  put_copies(any_entry, 1, edit out, edit size)
  put_varint(@plain, edit out, edit size)
  put_shape(@shape, edit out, edit size)
  put_varint(@count, edit out, edit size)
}

inline fn put_shape(shape: Shape, edit out: [u8], edit size: Int) {
  proved require 0 <= size and size + shape_codes(shape).size + 8 <= out.size
  claim never panics
  claim out.size == old out.size and 0 <= size <= out.size
  claim out[..size] == (old out)[..old size] + shape_codes(shape)

  put_varint(shape.rise, edit out, edit size)
  put_varint(shape.span, edit out, edit size)
  put_varint(shape.width, edit out, edit size)
}

inline fn put_varint(number: u64, edit out: [u8], edit size: Int) {
  proved require 0 <= size and size + leb128.encoding(number).size + 8 <= out.size
  claim never panics
  claim out.size == old out.size and 0 <= size <= out.size
  claim out[..size] == (old out)[..old size] + leb128.encoding(number)

  var rest = number
  while rest >= 0x80 {
    invariant out.size == old out.size and 0 <= size <= out.size
    invariant out[..size] + leb128.encoding(rest) == (old out)[..old size] + leb128.encoding(number)

    prove leb128.encoding(rest) == [u8.wrap(rest) | 0x80] + leb128.encoding(rest >> 7)
    put_copies(u8.wrap(rest) | 0x80, 1, edit out, edit size)
    rest >>= 7
  }

  put_copies(u8(rest), 1, edit out, edit size)
}

inline fn put_copies(byte: u8, copies: Int, edit out: [u8], edit size: Int) {
  proved require 0 <= size <= out.size - 8 and 0 <= copies <= 8
  claim never panics
  claim out.size == old out.size and size == old size + copies and size <= out.size
  claim out[..size] == (old out)[..old size] + repeated_byte(byte, copies)
  claim if copies == 1 { out[..size] == (old out)[..old size] + [byte] }

  out.store_le64(size, each_byte * byte)
  size += copies
}

// Returns none if no whole entry begins there. The bytes may be from outside, but then it's up to
// the caller to check that the entry's steps make sense.
pub inline fn read_entry(bytes: [u8], edit at: Int) -> Entry? {
  proved require 0 <= at <= bytes.size
  claim never panics
  claim terminates
  claim is_read(result, at - old at, parse(bytes[old at..]))
  claim if result is not none { old at < at <= bytes.size }

  code = try bytes.get(at)
  if is_long(code) { read_long(bytes, edit at) } else { read_short(bytes, edit at) }
}

inline fn read_long(bytes: [u8], edit at: Int) -> Entry? {
  proved require 0 <= at < bytes.size and format.begins_long(bytes[at])
  claim is_read(result, at - old at, format.parse_long(bytes[old at..]))

  codes = bytes[at..]
  is_any = codes[0] == any_entry
  var size = 1
  plain = if is_any { try read_varint(codes, edit size) } else { 0 }
  shape = Shape {
    rise: try read_varint(codes, edit size),
    span: try read_varint(codes, edit size),
    width: try read_varint(codes, edit size),
  }

  count = if is_any { try read_varint(codes, edit size) } else { 1 }
  at += size
  Entry { plain, shape, count }
}

pub inline fn read_short(bytes: [u8], edit at: Int) -> Entry? {
  proved require 0 <= at <= bytes.size
  claim never panics
  claim terminates
  claim is_read(result, at - old at, parse_short(bytes[old at..]))

  var plain: u64 = 0
  while bytes.get(at) == filler {
    decreases bytes.size - at
    invariant parse_short(bytes[old at..]) == after_fillers(parse_short(bytes[at..]), at - old at)

    plain += filler_steps
    at += 1
  }

  first = try bytes.get(at)
  if not is_head(first) { return none }
  at += 1
  plain += (first & ~kept_bit) - head_rounds
  width = u64(first >> 7)
  Entry { plain, shape: read_extensions(Shape { rise: 2 - width, span: 1, width }, bytes, edit at) }
}

// Returns a head's shape, as it's changed by the extensions that come next.
inline fn read_extensions(head_shape: Shape, bytes: [u8], edit at: Int) -> Shape {
  spec extra = extra_in(bytes[old at..])
  proved require 0 <= at <= bytes.size
  proved require head_shape.rise <= 2 and head_shape.span <= 1 and head_shape.width <= 1
  claim never panics
  claim terminates
  claim at == old at + extra.size and result.rise == head_shape.rise + extra.rise
  claim result.span == head_shape.span + extra.span
    and result.width == head_shape.width + extra.width

  var shape = head_shape
  loop {
    decreases bytes.size - at
    invariant at + extra_in(bytes[at..]).size == old at + extra.size
    invariant shape.rise + extra_in(bytes[at..]).rise == head_shape.rise + extra.rise
    invariant shape.span + extra_in(bytes[at..]).span == head_shape.span + extra.span
    invariant shape.width + extra_in(bytes[at..]).width == head_shape.width + extra.width

    codes = bytes[at..].load_le64_padded()
    (count, more) = leading_extensions(codes)
    proof extra_by_words(bytes[at..], codes, 0)
    shape.rise += more.rise
    shape.span += more.span
    shape.width += more.width
    at += count
    if count < 8 { return shape }
  }
}

// Returns how many extensions some eight codes begin with, and what they add to a shape.
inline fn leading_extensions(codes: u64) -> (Int, Shape) {
  spec extra = extra_in_word(codes, 0)
  claim never panics
  claim result.0 == extra.size and result.1.rise == extra.rise
  claim result.1.span == extra.span and result.1.width == extra.width

  // The codes are tested at once, with a flag in the top bit of each.
  low = codes & ~top_bits
  earlier = codes & ~(low +% ~top_bits) & top_bits
  extensions = ((low +% each_byte * longest_extension) & top_bits) | earlier
  others = ~extensions & top_bits
  count = others.trailing_zeros() / 8
  leading = ((others & (0 -% others)) >> 7) -% 1

  rounds = codes & leading & (each_byte * longest_extension)
  wider = rounds & (((codes & top_bits) >> 7) *% 0xff)
  later = rounds ^ wider
  span = u64((earlier & leading).count_ones())
  prove 0 <= count <= 8
  prove every k in 0..8 { k >= count or format.extends(byte_of(codes, k)) } by bits
  prove every k in 0..8 {
    byte_of(wider, k) == if k < count { format.extra_of(byte_of(codes, k)).width } else { 0 }
  } by bits

  prove every k in 0..8 {
    byte_of(later, k) == if k < count { format.extra_of(byte_of(codes, k)).rise } else { 0 }
  } by bits

  spec flags = (earlier & leading) >> 7
  prove every k in 0..8 {
    byte_of(flags, k) == if k < count { format.extra_of(byte_of(codes, k)).span } else { 0 }
  } by bits

  prove span == sum_from(flags, 0) by bits
  proof extra_by_lanes(codes, count, later, flags, wider, 0)
  (count, Shape { rise: sum_of_bytes(later), span, width: sum_of_bytes(wider) })
}

inline fn sum_of_bytes(word: u64) -> u64 {
  proved require every k in 0..8 { byte_of(word, k) <= longest_extension }
  claim result == sum_from(word, 0) by bits

  (word *% each_byte) >> 56
}

// Some whole short entries, and the rounds that they stand for.
pub data Stretch { size: Int, rounds: u64 }

// Measures the longest stretch at the start of these bytes that's within a limit, and that a Writer
// would plainly have written as it is. Both it and what follows it begin with plain steps, so
// neither can repeat what came before. Entries that are at all rare end the stretch.
pub simd fn usual_stretch(bytes: [u8], limit: Int) -> Stretch {
  require bytes.size >= 64, 0 <= limit < 64
  claim never panics
  claim 0 <= result.size <= limit
  claim if result.size > 0 { short.is_usual(bytes, result.size) }
  claim result.rounds == short.sum_of_rounds(bytes[..result.size])

  heads = masks.bitmask_x64(k => is_head(bytes[k]))
  fillers = masks.bitmask_x64(k => bytes[k] == filler)
  kept = masks.bitmask_x64(k => bytes[k] >= kept_bit)
  extensions = masks.bitmask_x64(k => bytes[k] & ~kept_bit > extension)
  earlier = masks.bitmask_x64(k => bytes[k] == earlier_start)
  later = extensions & ~kept
  wider = extensions & kept
  missed = heads & ~kept

  after_filler = fillers <<% 1
  no_plain = masks.bitmask_x64(k => bytes[k] & ~kept_bit == head_rounds)
  without_plain = no_plain & ~after_filler
  with_plain = (heads | fillers) & ~after_filler & ~without_plain

  // The sum carries each bit over its entry's extensions, to the first code of the next entry.
  may_repeat = ((without_plain <<% 1) +% (extensions | earlier)) & without_plain
  allowed = (heads & ~may_repeat)
    | (fillers & ~(after_filler & (fillers <<% 2)))
    | (later & (missed <<% 1))
    | (earlier & ((missed | later) <<% 1))
    | (wider & ((heads | later | earlier) <<% 1))

  last = min((~allowed).trailing_zeros(), limit)
  ends = with_plain & (u64.max_value() >> (63 - last))
  if with_plain & 1 == 0 { return Stretch { size: 0, rounds: 0 } }
  size = ends.bit_width() - 1

  prove has_bit(with_plain, size) and size <= last by bits
  prove every k in 0..64 { k >= size or has_bit(allowed, k) } by bits
  spec kinds = Kinds { heads, fillers, kept, extensions, earlier }
  prove every k in 0..64 { not has_bit(allowed, k) or kinds.allow(k) } by bits
  prove every k in 0..64 {
    not has_bit(with_plain, k) or (kinds.begin_entry(k) and not has_bit(no_plain, k))
  } by bits

  prove every k in 0..64 { kinds.describe(bytes, k) }
  prove every k in 0..size { short.is_usual_code(bytes, k) } by { kinds_allow(kinds, bytes, k) }
  prove every k in 0..64 { not has_bit(with_plain, k) or short.begins_plain(bytes, k) }
  prove has_bit(with_plain, 0) by bits
  Stretch { size, rounds: sum_of_rounds(bytes, size) }
}

// Adds up the rounds of so many short codes.
inline fn sum_of_rounds(bytes: [u8], size: Int) -> u16 {
  proved require bytes.size >= 64 and 0 <= size < 64 and short.is_short(bytes[..size])
  claim never panics
  claim result == short.sum_of_rounds(bytes[..size])

  var rounds: u16 = 0, parts = [u8(0); 64]
  for k in 0..64 { parts[k] = rounds_of(bytes[k]) }
  for k in 0..64 {
    parts[k] = if u8(k) < u8(size) { parts[k] } else { 0 }
  }

  for k in 0..64 {
    invariant rounds <= 255 * k and rounds == short.sum_of_rounds(bytes[..min(k, size)])

    rounds = rounds +% u16(parts[k])
  }

  rounds
}

pub inline fn read_varint(bytes: [u8], edit at: Int) -> u64? {
  spec varint = format.varint_at(bytes, old at)
  proved require 0 <= at <= bytes.size
  claim never panics
  claim terminates
  claim (result is none) == (varint is none)
  claim if result is some(value) { varint == format.Varint { value, end: at } }

  first = try bytes.get(at)
  if first >= 0x80 { return leb128.read(bytes, edit at) }
  at += 1
  u64(first)
}

pub spec fn Shape.step(self, base: Int) -> ExactStep {
  ExactStep { start: base + @rise - @span, earliest: base + @rise, latest: base + @rise + @width }
}

pub spec fn Shape.steps(self, base: Int, count: Int) -> [ExactStep] {
  spaced(@step(base), @rise + @width, count)
}

pub spec fn Entry.exact(self) -> ExactEntry {
  ExactEntry {
    plain: @plain,
    rise: @shape.rise,
    span: @shape.span,
    width: @shape.width,
    count: @count,
  }
}

// No code has a plain step for its last, and only a step without plain ones is written repeatedly.
pub spec fn Entry.can_be_written(self) -> Bool {
  @shape != plain_shape and (@count == 1 or (@count > 1 and @plain == 0))
}

// Whether a reader found just the entry that's there, or nothing if there's none.
pub spec fn is_read(entry: Entry?, size: Int, parsed: Parsed?) -> Bool {
  match entry {
    some(found) => parsed == Parsed { entry: found.exact(), size }
    none => parsed is none
  }
}
