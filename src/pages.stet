// Whole entries, packed into the size of a cache line.

import masks

import ./entries {
  Entry, Shape, each_byte, filler, is_head, plain_shape, is_extension, is_long, plain_steps_of,
  read_entry, read_short, rounds_of,
}
import ./neighbors { Neighbors }
import ./votes { Round, Vote }

// Even the largest entry, at a code and five varints of ten bytes, fits in an empty page.
pub const capacity = 63

// The last byte is the number that are in use. The unused ones are 0, which stands for no rounds.
pub type Page { bytes: [u8; 64] }

// Where an entry begins, and the latest target before it.
pub data Position { at: Int, base: Round }

pub fn Page.new() -> Page { Page { bytes: [0; 64] } }

pub fn Page.of(entries: [u8]) -> Page {
  var page = Page.new()
  page.extend(entries)
  page
}

pub fn Page.size(self) -> Int { @bytes[capacity] }
pub fn Page.entries(self) -> [u8] { @bytes[..@size()] }

pub fn Page.extend(edit self, entries: [u8]) {
  require @size() + entries.size <= capacity

  size = @size()
  @bytes[size..size + entries.size].copy_from(entries)
  @bytes[capacity] = u8(size + entries.size)
}

// Appends the entries. It's quicker to copy the whole page, and then drop what isn't used.
pub inline fn Page.copy_to(self, edit out: List<u8>) {
  size = out.size + @size()
  out.extend(@bytes)
  out.truncate(size)
}

pub fn Page.put(edit self, byte: u8) {
  require @size() < capacity

  @bytes[@size()] = byte
  @bytes[capacity] += 1
}

inline fn Page.has_long(self) -> Bool { masks.bitmask_x64(k => is_long(@bytes[k])) != 0 }

// Returns none if the page is empty, or has a long entry.
pub simd fn Page.last_entry(self) -> Entry? {
  if @size() == 0 or @has_long() { return none }
  var at = entry_start(@entries(), @size() - 1)
  read_short(@entries(), edit at)
}

// There has to be a `last_entry`.
pub fn Page.pop_entry(edit self) {
  size = entry_start(@entries(), @size() - 1)
  for at in size..@size() { @bytes[at] = 0 }
  @bytes[capacity] = u8(size)
}

// Returns where the short entry that has this code begins.
inline fn entry_start(bytes: [u8], code_at: Int) -> Int {
  var at = code_at
  while is_extension(bytes[at]) { at -= 1 }
  while at > 0 and bytes[at - 1] == filler { at -= 1 }
  at
}

// How many rounds before the page's base its first step starts, if it does.
pub inline fn Page.overlap(self) -> u64 {
  if not is_long(@bytes[0]) { return 0 }
  var at = 0
  first = read_entry(@entries(), edit at) else panic("a page holds only whole entries")
  if first.plain > 0 { 0 } else { first.shape.span - min(first.shape.span, first.shape.rise) }
}

// Returns the entry at a position in bytes that are known to be good, and moves past it.
pub inline fn Position.read(edit self, bytes: [u8]) -> Entry {
  entry = read_entry(bytes, edit @at) else panic("only whole entries are stored")
  @base = entry.end(@base)
  entry
}

// Returns, for each pair of codes, the rounds that it and all the pairs before it stand for.
inline fn running_sums(rounds: [u8; 64]) -> [u16; 32] {
  var sums = [u16(0); 32], wider = [u16(0); 32]
  for k in 0..32 { sums[k] = u16(rounds[2 * k]) +% u16(rounds[2 * k + 1]) }
  for k in 0..32 {
    wider[k] = sums[k] +% if k >= 1 { sums[k - 1] } else { 0 }
  }

  for k in 0..32 {
    sums[k] = wider[k] +% if k >= 2 { wider[k - 2] } else { 0 }
  }

  for k in 0..32 {
    wider[k] = sums[k] +% if k >= 4 { sums[k - 4] } else { 0 }
  }

  for k in 0..32 {
    sums[k] = wider[k] +% if k >= 8 { wider[k - 8] } else { 0 }
  }

  for k in 0..32 {
    wider[k] = sums[k] +% if k >= 16 { sums[k - 16] } else { 0 }
  }

  wider
}

// Finds the short entry that has the round which is this far past the page's base, or the page's
// end if none has, and then goes back by a number of entries if it can. The position's base is
// counted from the page's. Returns none if the page has a long entry.
inline fn Page.locate(self, offset: u64, margin: Int) -> Position? {
  if @has_long() { return none }
  var rounds = [u8(0); 64]
  for k in 0..64 { rounds[k] = rounds_of(@bytes[k]) }
  sums = running_sums(rounds)

  wanted = u16(min(offset, u16.max_value()))
  first_lanes = masks.bitmask_x32(k => sums[k] -% u16(rounds[2 * k + 1]) <= wanted)
  passed = first_lanes.count_ones() + masks.bitmask_x32(k => sums[k] <= wanted).count_ones()

  within = masks.bitmask_x64(k => is_extension(@bytes[k]))
    | (masks.bitmask_x64(k => @bytes[k] == filler) <<% 1)
  var starts = ~within & (u64.max_value() >> (63 - min(passed, @size())))
  for _ in 0..margin { starts = (starts ^ (u64(1) << (starts.bit_width() - 1))) | 1 }

  at = starts.bit_width() - 1
  Position { at, base: u64(sums[at / 2]) - rounds[at | 1] - u64(at % 2 == 0) * rounds[at] }
}

// Whether a plain step starts this far past the page's base. It may be false for one that does, if
// the page has a long entry.
pub inline fn Page.has_plain(self, offset: u64) -> Bool {
  if offset > 64 * u64(u8.max_value()) or @has_long() { return false }
  var rounds = [u8(0); 64], plain = [u8(0); 64]
  for k in 0..64 { rounds[k] = rounds_of(@bytes[k]) }
  for k in 0..64 {
    plain[k] = if k < capacity { plain_steps_of(@bytes[k]) } else { 0 }
  }

  sums = running_sums(rounds)

  // How far the round is into each code. That wraps to a large number for the codes after it.
  var into = [u16(0); 32]
  for k in 0..32 { into[k] = u16(offset) -% sums[k] +% u16(rounds[2 * k + 1]) }
  in_second = masks.bitmask_x32(k => into[k] < u16(plain[2 * k + 1]))
  in_first = masks.bitmask_x32(k => into[k] +% u16(rounds[2 * k]) < u16(plain[2 * k]))
  in_first | in_second != 0
}

// What came of trying to add a vote to a page in place.
pub type Filling =
  | not_done
  | repeated
  | done
  | freed(u64)  // It's done, and the last entry turned into this many plain steps, which it drops.

// Adds a vote of one round that starts this far past the page's base, if it fills a missed round or
// is a repeat, and no other page has to change. Such a vote can't conflict with any other.
pub inline fn Page.try_fill(edit self, offset: u64, may_free: Bool) -> Filling {
  // A vote at the base might share its start with the last step of the page before.
  from = @locate(offset, 0) else return :not_done
  if from.at == @size() or offset == 0 { return :not_done }
  var end = from.at
  entry = read_short(@bytes, edit end) else panic("a page holds only whole entries")

  if offset < from.base + entry.plain { return :repeated }
  missed = entry.shape.rise - entry.shape.span
  missed_before = offset - from.base - entry.plain
  if missed_before >= missed {
    return if missed_before == missed and entry.shape.span == 1 { :repeated } else { :not_done }
  }

  // The vote either gets an entry of its own, or joins the plain steps before it.
  var patch = Patch {}
  var rest = Entry {
    plain: 0,
    shape: Shape { ..entry.shape, rise: entry.shape.rise - missed_before - 1 },
  }

  if missed_before > 0 {
    patch.add(Entry {
      plain: entry.plain,
      shape: Shape { rise: missed_before + 1, span: 1, width: 0 },
    })
  } else {
    rest.plain = entry.plain + 1
  }

  first_size = patch.size

  // The entry's own step may now be plain too, and then it belongs to the next entry.
  if rest.shape == plain_shape {
    if end == @size() {
      if not may_free or missed_before > 0 { return :not_done }
      @pop_entry()
      return :freed(rest.plain + 1)
    }

    next = read_short(@bytes, edit end) else panic("a page holds only whole entries")
    rest = Entry { ..next, plain: rest.plain + 1 + next.plain }
  }

  if not rest.is_short() { return :not_done }
  patch.add(rest)
  if patch.size >= 8 or @size() - (end - from.at) + patch.size > capacity { return :not_done }

  page = @patched(from.at, end, patch)
  if (missed_before > 0) & (entry.plain == 0) & page.may_repeat(from.at, first_size) {
    return :not_done
  }

  if (rest.plain == 0) & page.may_repeat(from.at + first_size, patch.size - first_size) {
    return :not_done
  }

  self = page
  :done
}

// The codes of a few short entries, which are only right if there are fewer than eight.
data Patch { codes: u64 = 0, size: Int = 0 }

inline fn Patch.add(edit self, entry: Entry) {
  entry.write_short((code, copies) => {
    shift = 8 * (@size & 7)
    @codes ^= ((@codes >> shift) ^ (each_byte * code)) <<% shift
    @size += copies
  })
}

inline fn Page.patched(self, from: Int, to: Int, patch: Patch) -> Page {
  size = u8(@size() - (to - from) + patch.size)
  (begin, end, shift) = (u8(from), u8(from + patch.size), u8.wrap(to - from - patch.size))
  codes = patch.codes.le_bytes()
  var bytes = [u8(0); 64]
  for k in 0..64 {
    lane = u8(k)
    moved = @bytes[(lane +% shift) & 63]
    new = codes[(lane -% begin) & 7]
    code = if lane < begin { @bytes[k] } else if lane < end { new } else { moved }
    bytes[k] = if lane < size { code } else if k == capacity { size } else { 0 }
  }

  Page { bytes }
}

// Whether the entry here might repeat often enough to be written with a count. If it did, its
// copies would go on for at least four bytes to one side, or to the edge of the page.
inline fn Page.may_repeat(self, at: Int, size: Int) -> Bool {
  (step, limit) = (u8(size), u8(@size() - size))
  differing = masks.bitmask_x64(k => u8(k) < limit and @bytes[k] != @bytes[(u8(k) +% step) & 63])
  ((differing >> at) & 0xf == 0) | (((differing <<% (63 - at)) >> 59) & 0xf == 0)
}

// Adds a plain step before the first entry, if that only changes its head.
pub fn Page.try_prepend(edit self) -> Bool {
  claim result or identical(self, old self)

  var at = 0
  while @bytes[at] == filler { at += 1 }
  if not is_head(@bytes[at]) or not is_head(@bytes[at] + 1) { return false }
  @bytes[at] += 1
  true
}

// Returns a position that's `margin` entries before the first one that reaches the round, or any
// that's earlier.
simd fn Page.position_before(self, base: Round, round: Round, margin: Int) -> Position {
  found = @locate(round - min(round, base), margin) else return Position { at: 0, base }
  Position { ..found, base: base + found.base }
}

// Adds this page's two steps on either side of the round to the round's neighbors.
pub fn Page.find_neighbors(self, base: Round, round: Round, edit neighbors: Neighbors) {
  var position = @position_before(base, round, 1), earlier: Vote? = none
  while position.at < @size() {
    entry_base = position.base
    entry = position.read(@bytes)
    last_start = entry.last_start(entry_base)
    if last_start < round {
      earlier = Vote { start: last_start, target: position.base }
    } else {
      entry.each_run(entry_base, run => run.find_neighbors(round, edit neighbors))
      if last_start > round { break }
    }
  }

  if earlier is some(vote) { neighbors.include(round, vote) }
}

// Returns the position of a late entry whose steps all start before the round, and which is known
// not to repeat the one before it. A Writer can begin there.
pub fn Page.restart_before(self, base: Round, round: Round) -> Position? {
  near = @position_before(base, round, 2)
  if @restart_after(near, round) is some(position) { return position }
  if near.at > 0 { @restart_after(Position { at: 0, base }, round) } else { none }
}

fn Page.restart_after(self, from: Position, round: Round) -> Position? {
  var position = from, found: Position? = none, previous: Entry? = none
  while position.at < @size() {
    before = position
    entry = position.read(@bytes)
    if entry.last_start(before.base) >= round { break }
    if entry.plain > 0 or (previous is some(other) and other != entry) { found = before }
    previous = entry
  }

  found
}

// Returns the position after as many whole entries as fit in the limit, or after one if none does.
pub fn cut(bytes: [u8], from: Position, limit: Int) -> Position {
  var position = from
  while position.at < bytes.size {
    var next = position
    _ = next.read(bytes)
    if next.at - from.at > limit and position.at > from.at { break }
    position = next
  }

  position
}
