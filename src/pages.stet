// Whole entries, packed into the size of a cache line.

part proofs/pages

import masks

import ./entries {
  Entry, Shape, each_byte, filler, is_head, plain_shape, is_extension, is_long, plain_steps_of,
  byte_of, read_entry, rounds_of,
}
import ./format { ExactEntry, is_cut, is_whole, overlap_of, parse, rounds_in, steps_in }
import ./model { ExactStep, are_sound, is_filled, is_rising, plain_step, plain_steps, step_of }
import ./neighbors { Neighbors }
import ./runs { steps_of }
import ./short { begins_entry, is_short, sum_of_rounds }
import ./votes { Round, Vote }

// Even the largest entry, at a code and five varints of ten bytes, fits in an empty page.
pub const capacity = 63

// The last byte is the number that are in use. The unused ones are 0, which stands for no rounds.
pub type Page { bytes: [u8; 64] }
  claim @bytes[capacity] <= capacity
  claim every at in 0..capacity { at < @bytes[capacity] or @bytes[at] == 0 }

// Where an entry begins, and the latest target before it.
pub data Position { at: Int, base: Round }

pub fn Page.new() -> Page {
  claim result.codes() == []

  Page { bytes: [0; 64] }
}

pub fn Page.of(entries: [u8]) -> Page {
  claim result.codes() == entries

  var page = Page.new()
  page.extend(entries)
  page
}

pub fn Page.size(self) -> Int {
  claim result == @codes().size and result <= capacity

  @bytes[capacity]
}

pub fn Page.entries(self) -> [u8] {
  claim result == @codes()

  @bytes[..@size()]
}

pub fn Page.extend(edit self, entries: [u8]) {
  require @size() + entries.size <= capacity
  claim @codes() == (old self).codes() + entries

  size = @size()
  @bytes[size..size + entries.size].copy_from(entries)
  @bytes[capacity] = u8(size + entries.size)
}

// Appends the entries. It's quicker to copy the whole page, and then drop what isn't used.
pub inline fn Page.copy_to(self, edit out: List<u8>) {
  claim out == old out + @codes()

  size = out.size + @size()
  out.extend(@bytes)
  out.truncate(size)
}

pub fn Page.put(edit self, byte: u8) {
  require @size() < capacity
  claim @codes() == (old self).codes() + [byte]

  @bytes[@size()] = byte
  @bytes[capacity] += 1
}

inline fn Page.has_long(self) -> Bool {
  claim result or is_short(@codes())

  longs = masks.bitmask_x64(k => is_long(@bytes[k]))
  longs != 0
}

// Returns none if the page is empty, or has a long entry.
pub simd fn Page.last_entry(self) -> Entry? {
  proved require is_whole(@codes())
  claim never panics
  claim if result is some(entry) { short.ends_with(@codes(), entry.exact()) }

  if @size() == 0 or @has_long() { return none }
  var at = last_entry_start(@entries())
  proof short.last_entry(@codes(), 0)
  entries.read_short(@entries(), edit at)
}

// There has to be a `last_entry`.
pub fn Page.pop_entry(edit self) {
  proved require @codes().size > 0 and is_whole(@codes())
  claim never panics
  claim @codes() == (old self).codes()[..short.last_start((old self).codes())]

  size = last_entry_start(@entries())
  for at in size..@size() { @bytes[at] = 0 }
  @bytes[capacity] = u8(size)
}

// Returns where the last of some short entries begins.
inline fn last_entry_start(codes: [u8]) -> Int {
  proved require codes.size > 0 and format.is_unextended(codes)
  claim never panics
  claim result == short.last_start(codes)

  var at = codes.size - 1
  while is_extension(codes[at]) { at -= 1 }

  while at > 0 and codes[at - 1] == filler { at -= 1 }

  at
}

// How many rounds before the page's base its first step starts, if it does.
pub inline fn Page.overlap(self) -> u64 {
  proved require is_whole(@codes())
  claim never panics
  claim result == overlap_of(@codes())

  if not is_long(@bytes[0]) { return 0 }
  var at = 0
  first = read_entry(@entries(), edit at) else panic("a page holds only whole entries")
  if first.plain > 0 { 0 } else { first.shape.span - min(first.shape.span, first.shape.rise) }
}

// Returns the entry at a position in bytes that are known to be good, and moves past it.
pub inline fn Position.read(edit self, bytes: [u8]) -> Entry {
  proved require is_cut(bytes, @at) and @at < bytes.size
  proved require are_sound(@rest(bytes))
  claim never panics
  claim @has_passed(old self, result, bytes)

  proof first_fits(bytes, self)
  spec before = self
  entry = read_entry(bytes, edit @at) else panic("only whole entries are stored")
  @base = entry.end(@base)
  proof pass_entry(bytes, before, entry, self)
  entry
}

// Does the same in a page. It's quicker to read from all of its bytes, whose number is fixed.
pub inline fn Page.read(self, edit position: Position) -> Entry {
  proved require is_cut(@codes(), position.at) and position.at < @codes().size
  proved require are_sound(position.rest(@codes()))
  claim never panics
  claim position.has_passed(old position, result, @codes())

  proof first_fits(@codes(), position)
  spec before = position
  proof ignore_padding(self, position.at)
  entry = read_entry(@bytes, edit position.at) else panic("only whole entries are stored")
  position.base = entry.end(position.base)
  proof pass_entry(@codes(), before, entry, position)
  entry
}

// Returns, for each pair of codes, the rounds that it and all the pairs before it stand for.
inline fn running_sums(rounds: [u8; 64]) -> [u16; 32] {
  claim are_sums(result, rounds, 32)

  var sums = [u16(0); 32]
  for k in 0..32 { sums[k] = u16(rounds[2 * k]) +% u16(rounds[2 * k + 1]) }

  widened(widened(widened(widened(widened(sums, 1), 2), 4), 8), 16)
}

// Turns sums of so many pairs each into sums of twice as many.
inline fn widened(sums: [u16; 32], pairs: Int) -> [u16; 32] {
  proved require 1 <= pairs <= 16
  claim every rounds: [u8; 64] {
    if are_sums(sums, rounds, pairs) { are_sums(result, rounds, 2 * pairs) }
  }

  var wider = [u16(0); 32]
  for k in 0..32 {
    wider[k] = sums[k] +% if k >= pairs { sums[k - pairs] } else { 0 }
  }

  wider
}

// Finds the short entry that has the round which is this far past the page's base, or the page's
// end if none has, and then goes back by a number of entries if it can. The position's base is
// counted from the page's. Returns none if the page has a long entry.
inline fn Page.locate(self, offset: u64, margin: Int) -> Position? {
  spec codes = @codes()
  proved require is_whole(codes)
  claim never panics
  claim if result is some(found) {
    is_short(codes)
      and found.is_in(codes, 0)
      and found.base <= min(offset, u16.max_value())
      and (margin <= 0 or found.at == 0 or short.has_entry_by(codes, found.at, offset))
  }

  if @has_long() { return none }
  rounds = @rounds()
  sums = running_sums(rounds)
  proof sums_by_lane(rounds, sums)

  passed = codes_within(rounds, sums, u16(min(offset, u16.max_value())))
  reach = min(passed, @size())
  proof sums_rise(rounds, reach, passed)

  begins = @entry_starts()
  var starts = begins & (u64.max_value() >> (63 - reach))
  proof first_bits(begins, reach)
  spec latest = highest_bit(starts)
  for step in 0..margin {
    invariant has_bit(starts, 0) and every k in 0..64 {
      if has_bit(starts, k) {
        has_bit(begins, k) and k <= latest and (step == 0 or k == 0 or k < latest)
      }
    }

    starts = without_highest_bit(starts)
  }

  at = highest_bit(starts)
  proof short.cut_at(codes, at)
  proof sums_are_rounds(self, rounds, at)
  proof sums_are_rounds(self, rounds, latest)
  proof sums_rise(rounds, at, reach)
  proof sums_rise(rounds, latest, reach)
  proof if at < latest { short.entry_between(codes, at, latest) }
  prove at | 1 == 2 * (at / 2) + 1
  Position { at, base: u64(sums[at / 2]) - rounds[at | 1] - u64(at % 2 == 0) * rounds[at] }
}

// Returns the rounds that each byte stands for, if the page has no long entry.
inline fn Page.rounds(self) -> [u8; 64] {
  claim every k in 0..64 {
    format.begins_long(@bytes[k]) or result[k] == short.code_rounds(@bytes[k])
  }

  var rounds = [u8(0); 64]
  for k in 0..64 { rounds[k] = rounds_of(@bytes[k]) }
  rounds
}

// Returns how many codes stand for no more than the wanted rounds.
inline fn codes_within(rounds: [u8; 64], sums: [u16; 32], wanted: u16) -> Int {
  proved require are_sums(sums, rounds, 32)
  claim 0 <= result <= 64 and sum_to(rounds, result) <= wanted

  firsts = masks.bitmask_x32(k => sums[k] -% u16(rounds[2 * k + 1]) <= wanted)
  seconds = masks.bitmask_x32(k => sums[k] <= wanted)
  proof count_passed(rounds, wanted, firsts, seconds)
  firsts.count_ones() + seconds.count_ones()
}

// Returns a bit for each place at which a short entry could begin.
inline fn Page.entry_starts(self) -> u64 {
  proved require is_whole(@codes())
  claim has_bit(result, 0)
  claim every k in 0..@codes().size + 1 {
    if has_bit(result, k) { begins_entry(@codes(), k) }
  }

  extensions = masks.bitmask_x64(k => is_extension(@bytes[k]))
  fillers = masks.bitmask_x64(k => @bytes[k] == filler)
  starts = ~(extensions | (fillers <<% 1))

  starts
}

inline fn highest_bit(mask: u64) -> Int {
  proved require mask != 0
  claim has_bit(mask, result) and every k in 0..64 { k <= result or not has_bit(mask, k) } by bits

  mask.bit_width() - 1
}

// The lowest bit is always left.
inline fn without_highest_bit(mask: u64) -> u64 {
  proved require has_bit(mask, 0)
  claim every k in 0..64 {
    has_bit(result, k) == (k == 0 or (has_bit(mask, k) and k != highest_bit(mask)))
  } by bits

  (mask ^ (u64(1) << highest_bit(mask))) | 1
}

// Whether a plain step starts this far past the page's base. It may be false for one that does, if
// the page has a long entry.
pub inline fn Page.has_plain(self, offset: u64) -> Bool {
  proved require is_whole(@codes())
  claim never panics
  claim if result { overlap_of(@codes()) == 0 }
  claim every base: Round {
    if result { @steps(base).has(plain_step(base + offset)) }
  }

  if offset > 64 * u64(u8.max_value()) or @has_long() { return false }
  rounds = @rounds()
  var plain = [u8(0); 64]
  for k in 0..64 {
    plain[k] = if k < capacity { plain_steps_of(@bytes[k]) } else { 0 }
  }

  sums = running_sums(rounds)
  proof sums_by_lane(rounds, sums)

  // How far the round is into each code. That wraps to a large number for the codes after it.
  var into = [u16(0); 32]
  for k in 0..32 { into[k] = u16(offset) -% sums[k] +% u16(rounds[2 * k + 1]) }
  in_second = masks.bitmask_x32(k => into[k] < u16(plain[2 * k + 1]))
  in_first = masks.bitmask_x32(k => into[k] +% u16(rounds[2 * k]) < u16(plain[2 * k]))
  spec lane = masks.first_set_bit(u64(in_first | in_second))
  spec at = if has_bit(in_first, lane) { 2 * lane } else { 2 * lane + 1 }
  proof if in_first | in_second != 0 {
    prove lane < 32 and (has_bit(in_first, lane) or has_bit(in_second, lane)) by bits
    prove sum_to(rounds, at) <= offset < sum_to(rounds, at) + plain[at]
    prove at < @codes().size
    sums_are_rounds(self, rounds, at)
    format.first_starts(@codes(), 0)
    prove every base: Round { @steps(base).has(plain_step(base + offset)) } by {
      short.plain_at(@codes(), base, at, offset)
    }
  }

  in_first | in_second != 0
}

// What came of trying to add a vote to a page in place.
pub type Filling =
  | not_done
  | repeated
  | done
  | freed(u64)  // It's done, and the last entry turned into this many plain steps, which it drops.

// Adds a vote of one round, if it fills a missed round or is a repeat, and no other page has to
// change. Such a vote can't conflict with any other.
pub inline fn Page.try_fill(edit self, base: Round, vote: Vote, may_free: Bool) -> Filling {
  spec codes = (old self).codes()
  proved require is_whole(codes) and base <= vote.start and vote.target == vote.start + 1
  proved require overlap_of(codes) > 0 or is_rising(steps_in(codes, base))
  claim never panics
  claim if result is :not_done | :repeated { identical(self, old self) }
  claim if result is not :not_done { overlap_of(codes) == 0 and base < vote.start }
  claim if result is :repeated { model.covers(@steps(base), vote) }
  claim if result is :done { is_filled_in(codes, base, vote, @codes(), 0) }
  claim if result is :done { @codes().size > 0 and overlap_of(@codes()) == 0 }
  claim if result is :freed(steps) {
    may_free and steps > 0 and is_filled_in(codes, base, vote, @codes(), steps)
  }

  // A vote at the base might share its start with the last step of the page before.
  offset = vote.start - base
  from = @locate(offset, 0) else return :not_done
  if from.at == @size() or offset == 0 { return :not_done }
  proof format.first_starts(codes, base)
  var end = from.at
  entry = @read_short(edit end)

  missed = entry.shape.rise - entry.shape.span
  proof repeat_in_entry(codes, from.at, end, base, entry.exact(), vote)
  if offset < from.base + entry.plain { return :repeated }
  missed_before = offset - from.base - entry.plain
  if missed_before >= missed {
    return if missed_before == missed and entry.shape.span == 1 { :repeated } else { :not_done }
  }

  // The vote either gets an entry of its own, or joins the plain steps before it.
  spec entry_base = base + from.base
  var patch = Patch {}
  var rest = Entry {
    plain: 0,
    shape: Shape { ..entry.shape, rise: entry.shape.rise - missed_before - 1 },
  }

  if missed_before > 0 {
    patch.add(Entry {
      plain: entry.plain,
      shape: Shape { rise: missed_before + 1, span: 1, width: 0 },
    })
  } else {
    rest.plain = entry.plain + 1
  }

  first_size = patch.size
  if first_size >= 8 { return :not_done }
  proof fill_entry(codes, from.at, end, base, entry.exact(), vote, patch.all, rest.exact())

  // The entry's own step may now be plain too, and then it belongs to the next entry.
  if rest.shape == plain_shape {
    if end == @size() {
      if not may_free or missed_before > 0 { return :not_done }
      @pop_entry()
      return :freed(rest.plain + 1)
    }

    spec middle = end
    next = @read_short(edit end)
    proof join_next_entry(
      codes,
      from.at,
      middle,
      end,
      base,
      vote,
      patch.all,
      rest.exact(),
      next.exact(),
    )
    rest = Entry { ..next, plain: rest.plain + 1 + next.plain }
  }

  if not rest.is_short() or rest.shape == plain_shape { return :not_done }
  spec first_codes = patch.all
  patch.add(rest)
  if patch.size >= 8 or @size() - (end - from.at) + patch.size > capacity { return :not_done }

  page = @patched(from.at, end, patch)
  if (missed_before > 0) & (entry.plain == 0) & page.may_repeat(from.at, first_size) {
    return :not_done
  }

  if (rest.plain == 0) & page.may_repeat(from.at + first_size, patch.size - first_size) {
    return :not_done
  }

  proof finish_patch(
    codes,
    from.at,
    end,
    base,
    vote,
    first_codes,
    rest.exact(),
    entries.short_codes(rest),
  )
  proof format.first_starts(page.codes(), base)
  self = page
  :done
}

inline fn Page.read_short(self, edit at: Int) -> Entry {
  spec codes = @codes()
  proved require is_short(codes) and is_cut(codes, at) and at < codes.size
  claim never panics
  claim has_entry(codes, old at, at, result.exact()) and result.count == 1

  spec from = at
  proof ignore_padding(self, at)
  entry = entries.read_short(@bytes, edit at) else panic("a page holds only whole entries")
  proof read_one_short(codes, from, at, entry.exact())
  entry
}

// The codes of a few short entries, which are only right if there are fewer than eight.
type Patch { codes: u64 = 0, size: Int = 0, all: ProofOnly<List<u8>> = proof_only([]) }
  claim @size == @all.size
  claim @size >= 8 or every at in 0..@size { byte_of(@codes, at) == @all[at] }

inline fn Patch.add(edit self, entry: Entry) {
  spec codes = entries.short_codes(entry)
  proved require 1 <= entry.shape.span <= entry.shape.rise and entry.shape != plain_shape
  proved require entry.count == 1
  proved require @size < 8
    and max(entry.plain, max(entry.shape.rise, entry.shape.width)) <= u16.max_value()
  claim never panics
  claim @all == old @all + codes
  claim (codes.size >= 8 or format.spells(codes, entry.exact()))
      and not format.begins_long(codes[0]) by {
    entries.short_reads_back(entry)
  }

  entry.write_short((code, copies) => @put(code, copies))
}

inline fn Patch.put(edit self, code: u8, copies: Int) {
  proved require copies >= 0 and @size + copies <= Int.max_value()
  claim @all == old @all + repeated_byte(code, copies)

  @codes = filled_from(@codes, @size & 7, code)
  @size += copies
  @all = proof_only(@all + repeated_byte(code, copies))
}

// Returns the word with its bytes from one on set to the code.
inline fn filled_from(word: u64, at: Int, code: u8) -> u64 {
  proved require 0 <= at < 8
  claim every k in 0..8 {
    byte_of(result, k) == if k < at { byte_of(word, k) } else { code }
  } by bits

  shift = 8 * at
  word ^ (((word >> shift) ^ (each_byte * code)) <<% shift)
}

inline fn Page.patched(self, from: Int, to: Int, patch: Patch) -> Page {
  proved require 0 <= from <= to <= @codes().size and patch.size < 8
  proved require @codes().size - (to - from) + patch.size <= capacity
  claim never panics
  claim result.codes() == @codes()[..from] + patch.all + @codes()[to..]

  size = u8(@size() - (to - from) + patch.size)
  (begin, end, shift) = (u8(from), u8(from + patch.size), u8.wrap(to - from - patch.size))
  codes = patch.codes.le_bytes()
  prove every k in 0..8 { codes[k] == byte_of(patch.codes, k) }
  var bytes = [u8(0); 64]
  for k in 0..64 {
    lane = u8(k)
    moved = @bytes[(lane +% shift) & 63]
    new = codes[(lane -% begin) & 7]
    code = if lane < begin { @bytes[k] } else if lane < end { new } else { moved }
    bytes[k] = if lane < size { code } else if k == capacity { size } else { 0 }
  }

  Page { bytes }
}

// Whether the entry here might repeat often enough to be written with a count. If it did, its
// copies would go on for at least four bytes to one side, or to the edge of the page.
inline fn Page.may_repeat(self, at: Int, size: Int) -> Bool {
  proved require 0 <= at <= capacity and 0 <= size <= @codes().size
  claim never panics

  (step, limit) = (u8(size), u8(@size() - size))
  differing = masks.bitmask_x64(k => u8(k) < limit and @bytes[k] != @bytes[(u8(k) +% step) & 63])
  ((differing >> at) & 0xf == 0) | (((differing <<% (63 - at)) >> 59) & 0xf == 0)
}

// Adds a plain step before the first entry, if that only changes its head.
pub fn Page.try_prepend(edit self) -> Bool {
  proved require is_whole(@codes())
  claim never panics
  claim if result {
    is_whole(@codes()) and overlap_of(@codes()) == 0 and overlap_of((old self).codes()) == 0
  }

  claim if result {
    (old self).codes().size > 0
      and @codes().size > 0
      and rounds_in(@codes()) == rounds_in((old self).codes()) + 1
  }

  claim every base: Round {
    if result {
      @steps(base) == [plain_step(base)] + (old self).steps(base + 1)
        and plain_step(base).precedes((old self).steps(base + 1)[0])
    }
  }

  claim result or identical(self, old self)

  var at = 0
  while @bytes[at] == filler {
    invariant 0 <= at <= capacity and every k in 0..at { @bytes[k] == filler }

    at += 1
  }

  if not is_head(@bytes[at]) or not is_head(@bytes[at] + 1) { return false }
  spec before = @codes()
  prove at < before.size
  @bytes[at] += 1
  proof short.one_more_plain(before, @codes(), at, 0)
  prove every base: Round {
    @steps(base) == [plain_step(base)] + steps_in(before, base + 1)
      and plain_step(base).precedes(steps_in(before, base + 1)[0])
  } by {
    short.one_more_plain(before, @codes(), at, base)
  }

  true
}

// Returns a position that's `margin` entries before the first one that reaches the round, or any
// that's earlier.
simd fn Page.position_before(self, base: Round, round: Round, margin: Int) -> Position {
  proved require is_whole(@codes())
  proved require base + rounds_in(@codes()) <= u64.max_value()
  claim never panics
  claim result.is_in(@codes(), base)
  claim margin <= 0 or result.at == 0 or any step in result.rest(@codes()) { step.start < round }

  found = @locate(round - min(round, base), margin) else return Position { at: 0, base }

  Position { ..found, base: base + found.base }
}

// Adds this page's two steps on either side of the round to the round's neighbors.
pub fn Page.find_neighbors(self, base: Round, round: Round, edit found: Neighbors) {
  spec codes = @codes()
  proved require is_whole(codes) and is_rising(@steps(base))
  claim never panics
  claim found.extend(old found, @steps(base), round)

  proof model.rising_ends(@steps(base))
  proof if codes.size > 0 { format.last_ends(codes, base) }
  var position = @position_before(base, round, 1), earlier: Vote? = none
  spec from = position
  spec var passed: List<ExactStep> = []
  spec var visited: List<ExactStep> = []
  proof format.split(codes, from.at, base)
  proof model.rising_split(from.done(codes), from.rest(codes))
  while position.at < @size() {
    invariant is_cut(codes, position.at) and found.extend(old found, visited, round)
    invariant from.rest(codes) == passed + visited + position.rest(codes)
    invariant is_latest_earlier(earlier, passed, round)
    invariant visited.size == 0 or visited[visited.size - 1].start >= round

    entry_base = position.base
    entry = @read(edit position)
    spec steps = entry.exact().steps(entry_base)
    proof model.rising_split(passed + visited, steps)
    proof format.entry_ends(entry.exact(), entry_base)

    last_start = entry.last_start(entry_base)
    if last_start < round {
      prove visited.size == 0
        or (passed + visited)[passed.size + visited.size - 1].precedes(steps[steps.size - 1])
      earlier = Vote { start: last_start, target: position.base }
      spec passed = passed + steps
    } else {
      spec before = found
      find_in_entry(entry, entry_base, round, edit found)
      proof neighbors.extend_twice(old found, visited, before, steps, found, round)
      spec visited = visited + steps
      if last_start > round { break }
    }
  }

  spec before = found
  prove from.rest(codes) == passed + visited + position.rest(codes)
  prove position.rest(codes).size == 0
    or (visited.size > 0 and visited[visited.size - 1].start > round)
  if earlier is some(vote) { found.include(round, vote) }
  proof {
    model.rising_ends(passed)
    neighbors.extend_twice(old found, visited, before, passed, found, round)
    neighbors.skip_later(old found, passed + visited, position.rest(codes), found, round)
    neighbors.skip_earlier(old found, from.done(codes), from.rest(codes), found, round)
  }
}

inline fn find_in_entry(entry: Entry, base: Round, round: Round, edit found: Neighbors) {
  proved require is_rising(entry.exact().steps(base))
  proved require entry.count > 0
  claim never panics
  claim found.extend(old found, entry.exact().steps(base), round)

  (plain, others) = entry.runs(base)
  if plain is some(run) { run.find_neighbors(round, edit found) }
  others.find_neighbors(round, edit found)
}

// Returns the position of a late entry whose steps all start and end before the vote does, and
// which is known not to repeat the one before it. A Writer can begin there.
pub fn Page.restart_before(self, base: Round, vote: Vote) -> Position? {
  proved require is_whole(@codes())
  proved require are_sound(@steps(base))
  claim never panics
  claim if result is some(found) {
    found.is_in(@codes(), base)
      and any step in found.rest(@codes()) { step.precedes(step_of(vote)) }
  }

  proof if @codes().size > 0 { format.last_ends(@codes(), base) }

  near = @position_before(base, vote.start, 2)
  proof format.split(@codes(), near.at, base)
  if @restart_after(near, vote) is some(position) { return position }
  if near.at > 0 { @restart_after(Position { at: 0, base }, vote) } else { none }
}

fn Page.restart_after(self, from: Position, vote: Vote) -> Position? {
  spec codes = @codes()
  proved require is_cut(codes, from.at)
  proved require are_sound(from.rest(codes))
  claim never panics
  claim if result is some(found) {
    found.is_in(codes, from.origin(codes))
      and any step in found.rest(codes) { step.precedes(step_of(vote)) }
  }

  var position = from, found: Position? = none, previous: Entry? = none
  while position.at < @size() {
    invariant position.is_in(codes, from.origin(codes)) and are_sound(position.rest(codes))

    before = position
    entry = @read(edit position)
    if entry.last_start(before.base) >= vote.start or position.base >= vote.target { break }
    if entry.plain > 0 or (previous is some(other) and other != entry) { found = before }
    previous = entry
  }

  found
}

// Returns the position after as many whole entries as fit in the limit, or after one if none does.
pub fn cut(bytes: [u8], from: Position, limit: Int) -> Position {
  proved require is_cut(bytes, from.at)
  proved require are_sound(from.rest(bytes))
  claim never panics
  claim are_sound(result.rest(bytes)) and result.at - from.at <= max(limit, capacity)
  claim result.is_in(bytes, from.origin(bytes)) and (result.at > from.at or from.at == bytes.size)
  claim result.at >= from.at and is_whole(bytes[from.at..result.at])
  claim result.base == from.base + rounds_in(bytes[from.at..result.at])

  var position = from
  while position.at < bytes.size {
    var next = position
    _ = next.read(bytes)
    proof format.join(bytes[from.at..position.at], bytes[position.at..next.at], 0)
    if next.at - from.at > limit and position.at > from.at { break }
    position = next
  }

  position
}

pub spec fn Page.codes(self) -> [u8] { @bytes[..min(@bytes[capacity], capacity)] }
pub spec fn Page.steps(self, base: Int) -> [ExactStep] { steps_in(@codes(), base) }

// The base of the codes that the position is in.
pub spec fn Position.origin(self, codes: [u8]) -> Int {
  if 0 <= @at <= codes.size { @base - rounds_in(codes[..@at]) } else { 0 }
}

pub spec fn Position.is_in(self, codes: [u8], base: Int) -> Bool {
  is_cut(codes, @at) and @origin(codes) == base
}

// The steps before the position, and those from it on.
pub spec fn Position.done(self, codes: [u8]) -> [ExactStep] {
  if 0 <= @at <= codes.size { steps_in(codes[..@at], @origin(codes)) } else { [] }
}

pub spec fn Position.rest(self, codes: [u8]) -> [ExactStep] {
  if 0 <= @at <= codes.size { steps_in(codes[@at..], @base) } else { [] }
}

// Whether the position has moved on by just that entry.
pub spec fn Position.has_passed(self, before: Position, entry: Entry, codes: [u8]) -> Bool {
  steps = entry.exact().steps(before.base)
  0 <= before.at < @at <= before.at + capacity
    and @is_in(codes, before.origin(codes))
    and entry.count > 0
    and format.stands_for(codes[before.at..@at], entry.exact(), before.base)
    and @base == before.base + entry.exact().rounds()
    and @done(codes) == before.done(codes) + steps
    and before.rest(codes) == steps + @rest(codes)
}

// Whether some codes became others by taking in a vote, and giving up so many plain steps at the
// end.
pub spec fn is_filled_in(before: [u8], base: Int, vote: Vote, after: [u8], freed: Int) -> Bool {
  end = base + rounds_in(before)
  is_whole(after)
    and rounds_in(after) == rounds_in(before) - freed
    and is_filled(
      steps_in(before, base),
      vote,
      steps_in(after, base) + plain_steps(end - freed, end),
    )
}
