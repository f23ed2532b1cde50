// How the staircases are written as bytes.
//
// A step is plain if it's one vote that starts where the step before ended, and ends a round later.
// An entry is a run of plain steps, and then a step of some other shape, which may repeat.
//
// Most entries are short: they're made of the one-byte codes below. Each code stands for a number
// of rounds by itself, so a round can be found among them by adding them up. Other entries are
// long, and are a code followed by varints.
//
//     0x01          94 plain steps
//     0x02 to 0x5f  0 to 93 plain steps, and then one that comes after a missed round
//     0x82 to 0xdf  0 to 93 plain steps, and then one whose start was kept for a second vote
//     0x61 to 0x7f  That last step ends 1 to 31 rounds later.
//     0x80          It starts a round earlier.
//     0xe1 to 0xff  Its start was kept for 1 to 31 rounds more.
//     0x60          A lone step: its rise, span and width
//     0xe0          Any entry: its plain steps, rise, span, width and count

import leb128
import masks

import ./runs { Run, Step }
import ./votes { Round }

pub const filler: u8 = 0x01
pub const filler_steps: u8 = 94
pub const kept_bit: u8 = 0x80

// A head is the code that has an entry's last plain steps, and the two rounds of its other step.
pub const head_rounds: u8 = 2

const extension: u8 = 0x60
const longest_extension: u8 = 31
const earlier_start: u8 = 0x80
const lone_step: u8 = 0x60
const any_entry: u8 = 0xe0

pub const each_byte: u64 = 0x0101_0101_0101_0101
const top_bits = each_byte * 0x80

// No code is used more often than this in one entry.
const most_codes: u64 = 8
const longest_short_span: u64 = 4
pub const longest_short_rise = most_codes * longest_extension

// An entry whose step repeats is written out step by step, if that takes no more bytes than this.
pub const most_repeated_bytes: u64 = 12

// How a step stands to the one before.
pub data Shape {
  rise: u64,   // Its earliest target, less the latest target of the step before.
  span: u64,   // Its earliest target, less its start.
  width: u64,  // Its latest target, less its earliest.
}

pub const plain_shape = Shape { rise: 1, span: 1, width: 0 }

// `base` is the latest target of the step before. For the first step of all, it's its own start.
pub fn Shape.of(step: Step, base: Round) -> Shape {
  Shape {
    rise: step.earliest - base,
    span: step.earliest - step.start,
    width: step.latest - step.earliest,
  }
}

pub fn Shape.stride(self) -> u64 { @rise + @width }

// Returns the run of one or more steps of this shape that follows the base.
pub inline fn Shape.run(self, base: Round, count: u64) -> Run {
  earliest = base + @rise
  first = Step { start: earliest - @span, earliest, latest: earliest + @width }
  Run { first, repeats: count - 1, stride: if count > 1 { @stride() } else { 1 } }
}

pub data Entry { plain: u64, shape: Shape, count: u64 = 1 }

// The latest target of the entry's last step.
pub fn Entry.end(self, base: Round) -> Round { base + @plain + @shape.stride() * @count }

pub fn Entry.last_start(self, base: Round) -> Round { @end(base) - @shape.width - @shape.span }

pub inline fn Entry.each_run(self, base: Round, visit: fn(Run)) {
  if @plain > 0 { visit(plain_shape.run(base, @plain)) }
  visit(@shape.run(base + @plain, @count))
}

pub inline fn head(plain: u64, is_kept: Bool) -> u8 {
  require plain < filler_steps

  u8(plain) + head_rounds + kept_bit * u8(is_kept)
}

pub inline fn is_head(code: u8) -> Bool { head_rounds <= code & ~kept_bit < extension }

// Whether the code begins a long entry. The bytes of short entries never look like that.
pub inline fn is_long(code: u8) -> Bool { code & ~kept_bit == lone_step }

// Whether a short entry's code changes the step of the head before it.
pub inline fn is_extension(code: u8) -> Bool {
  code & ~kept_bit > extension or code == earlier_start
}

// The rounds that one code of a short entry stands for.
pub inline fn rounds_of(code: u8) -> u8 {
  low = code & ~kept_bit
  if code == filler { filler_steps } else { min(low, low -% extension) }
}

// The plain steps that one code of a short entry stands for, which come first among its rounds.
pub inline fn plain_steps_of(code: u8) -> u8 {
  steps = (code & ~kept_bit) -% head_rounds
  if code == filler { filler_steps } else if steps < filler_steps { steps } else { 0 }
}

pub inline fn Entry.is_short(self) -> Bool {
  @plain < most_codes * filler_steps
    and 1 <= @shape.span <= min(@shape.rise, longest_short_span)
    and @shape.rise <= longest_short_rise
    and @shape.width <= most_codes * longest_extension
}

pub fn Entry.size(self) -> Int {
  var size = 0
  @write((_, copies) => { size += copies })
  size
}

pub fn Entry.append_to(self, edit out: List<u8>) {
  @write((byte, copies) => {
    size = out.size + copies
    out.put_le64(each_byte * byte)
    out.truncate(size)
  })
}

// The shape mustn't be the plain one. `put` is given a byte and from 0 to 8 copies to make of it,
// which saves a branch on whether each kind of code is needed.
pub inline fn Entry.write(self, put: fn(u8, Int)) {
  if @count > 1 and (@count > most_repeated_bytes or @count * @step_size() > most_repeated_bytes) {
    @write_any(put)
  } else {
    for _ in 0..@count { @write_once(put) }
  }
}

fn Entry.step_size(self) -> u64 {
  var size = 0
  @write_once((_, copies) => { size += copies })
  u64(size)
}

inline fn Entry.write_once(self, put: fn(u8, Int)) {
  if @is_short() {
    @write_short(put)
  } else if @plain == 0 {
    put(lone_step, 1)
    for number in [@shape.rise, @shape.span, @shape.width] { put_varint(number, put) }
  } else {
    Entry { ..self, count: 1 }.write_any(put)
  }
}

pub inline fn Entry.write_short(self, put: fn(u8, Int)) {
  var plain = @plain
  if plain >= filler_steps {
    put(filler, Int(plain / filler_steps))
    plain %= filler_steps
  }

  is_kept = @shape.rise == 1
  put(head(plain, is_kept), 1)
  put_extensions(extension, @shape.rise + u64(is_kept) - 2, put)
  put(earlier_start, Int(@shape.span - 1))
  put_extensions(extension | kept_bit, @shape.width - u64(is_kept), put)
}

inline fn put_extensions(kind: u8, rounds: u64, put: fn(u8, Int)) {
  var left = rounds
  if left > longest_extension {
    put(kind | longest_extension, Int(left / longest_extension))
    left %= longest_extension
  }

  put(kind | u8(left), Int(left > 0))
}

inline fn Entry.write_any(self, put: fn(u8, Int)) {
  put(any_entry, 1)
  for number in [@plain, @shape.rise, @shape.span, @shape.width, @count] { put_varint(number, put) }
}

inline fn put_varint(number: u64, put: fn(u8, Int)) {
  var rest = number
  while rest >= 0x80 {
    put(u8.wrap(rest) | 0x80, 1)
    rest >>= 7
  }

  put(u8(rest), 1)
}

// Returns none if no whole entry begins there. The bytes may be from outside, but then it's up to
// the caller to check that the entry's steps make sense.
pub inline fn read_entry(bytes: [u8], edit at: Int) -> Entry? {
  code = try bytes.get(at)
  if not is_long(code) { return read_short(bytes, edit at) }

  at += 1
  plain = if code == any_entry { try read_varint(bytes, edit at) } else { 0 }
  shape = Shape {
    rise: try read_varint(bytes, edit at),
    span: try read_varint(bytes, edit at),
    width: try read_varint(bytes, edit at),
  }

  Entry { plain, shape, count: if code == any_entry { try read_varint(bytes, edit at) } else { 1 } }
}

pub inline fn read_short(bytes: [u8], edit at: Int) -> Entry? {
  var plain: u64 = 0
  while bytes.get(at) == filler {
    plain += filler_steps
    at += 1
  }

  first = try bytes.get(at)
  if not is_head(first) { return none }
  at += 1
  plain += (first & ~kept_bit) - head_rounds
  var width = u64(first >> 7), rise = 2 - width, span: u64 = 1
  loop {
    // Eight codes are read at once, with a flag in the top bit of each.
    codes = bytes[at..].load_le64_padded()
    low = codes & ~top_bits
    earlier = codes & ~(low +% ~top_bits) & top_bits
    extensions = ((low +% each_byte * longest_extension) & top_bits) | earlier
    others = ~extensions & top_bits
    count = others.trailing_zeros() / 8
    leading = ((others & (0 -% others)) >> 7) -% 1

    rounds = codes & leading & (each_byte * longest_extension)
    wider = rounds & (((codes & top_bits) >> 7) *% 0xff)
    width += sum_of_bytes(wider)
    rise += sum_of_bytes(rounds ^ wider)
    span += u64((earlier & leading).count_ones())
    at += count
    if count < 8 { break }
  }

  Entry { plain, shape: Shape { rise, span, width } }
}

// The sum has to fit in a byte.
inline fn sum_of_bytes(word: u64) -> u64 { (word *% each_byte) >> 56 }

// Some whole short entries, and the rounds that they stand for.
pub data Stretch { size: Int, rounds: u64 }

// Measures the longest stretch at the start of these bytes that's within a limit, and that a Writer
// would plainly have written as it is. Both it and what follows it begin with plain steps, so
// neither can repeat what came before. Entries that are at all rare end the stretch.
pub simd fn usual_stretch(bytes: [u8], limit: Int) -> Stretch {
  require bytes.size >= 64, 0 <= limit < 64

  heads = masks.bitmask_x64(k => is_head(bytes[k]))
  fillers = masks.bitmask_x64(k => bytes[k] == filler)
  kept = masks.bitmask_x64(k => bytes[k] >= kept_bit)
  extensions = masks.bitmask_x64(k => bytes[k] & ~kept_bit > extension)
  earlier = masks.bitmask_x64(k => bytes[k] == earlier_start)
  later = extensions & ~kept
  wider = extensions & kept
  missed = heads & ~kept

  after_filler = fillers <<% 1
  without_plain = masks.bitmask_x64(k => bytes[k] & ~kept_bit == head_rounds) & ~after_filler
  with_plain = (heads | fillers) & ~after_filler & ~without_plain

  // The sum carries each bit over its entry's extensions, to the first code of the next entry.
  may_repeat = ((without_plain <<% 1) +% (extensions | earlier)) & without_plain
  allowed = (heads & ~may_repeat)
    | (fillers & ~(after_filler & (fillers <<% 2)))
    | (later & (missed <<% 1))
    | (earlier & ((missed | later) <<% 1))
    | (wider & ((heads | later | earlier) <<% 1))

  last = min((~allowed).trailing_zeros(), limit)
  ends = with_plain & (u64.max_value() >> (63 - last))
  if with_plain & 1 == 0 { return Stretch { size: 0, rounds: 0 } }
  size = ends.bit_width() - 1

  var rounds: u16 = 0, parts = [u8(0); 64]
  for k in 0..64 { parts[k] = rounds_of(bytes[k]) }
  for k in 0..64 {
    parts[k] = if u8(k) < u8(size) { parts[k] } else { 0 }
  }

  for k in 0..64 { rounds = rounds +% u16(parts[k]) }
  Stretch { size, rounds }
}

inline fn read_varint(bytes: [u8], edit at: Int) -> u64? {
  first = try bytes.get(at)
  if first >= 0x80 { return leb128.read(bytes, edit at) }
  at += 1
  u64(first)
}
