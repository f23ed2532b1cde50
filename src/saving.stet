// The saved form of a history, which doesn't depend on where its pages happen to end.
//
// It's the signature, then the votes, and then a little-endian CRC-32 of both. The votes, unless
// there are none, are the first start as a varint, the entries (entries.stet), a zero, and the
// number of plain steps after the last entry as a varint.
//
// Votes that conflict are saved as an envelope (envelopes.stet). It has a signature of its own,
// which earlier versions refuse. Then come the size of the inner votes as a varint, the inner votes
// and the outer ones, each in the form above, and the CRC-32.
//
// The first version of the form is still read. Its votes are a list of runs, each of five varints:
// its start less the previous run's last start (or 0), its earliest target less its start, its
// latest target less its earliest, its repeats and its stride.

part proofs/saving

import crc
import leb128

import ./entries { Entry, Shape, plain_shape, read_entry, read_varint }
import ./envelopes { Envelope }
import ./format { is_whole, rounds_in, steps_in }
import ./model { ExactStep, is_rising, plain_steps }
import ./runs { Run, Step }
import ./short
import ./stairs { Stairs, streak_rises }
import ./votes { Round }

const signature = "stairs2\n"
const first_signature = "stairs1\n"
const envelope_signature = "layers1\n"  // Saves have this word, so it has to stay.
const end_of_entries: u8 = 0
const checksum_size = 4

pub type LoadError = unknown_format | damaged

pub LoadError is Shown {
  fn text(self) -> Text {
    match self {
      :unknown_format => "this isn't a saved vote history in a known format"
      :damaged => "the saved vote history is damaged"
    }
  }
}

pub fn save(stairs: Stairs, streak_end: Round) -> List<u8> {
  proved require stairs.is_valid() and stairs.allows(streak_end)
  claim saved_steps(result) == stairs.steps_to(streak_end)

  var out = List<u8>()
  out.reserve_exact(most_bytes(stairs))
  out.extend(signature)
  write_body(stairs, streak_end, edit out)
  out.put_le32(crc.crc32(0, out))
  out
}

pub fn save_envelope(envelope: Envelope) -> List<u8> {
  proved require envelope.is_valid()
  claim saved_envelope(result) is some((inner, outer))
    and inner == envelope.inner.steps()
    and outer == envelope.outer.steps()

  var inner = List<u8>(), out = copy envelope_signature.bytes
  write_body(envelope.inner, envelope.inner.open_end(), edit inner)
  leb128.put(edit out, u64(inner.size))
  out.extend(inner)
  spec middle = out.size
  write_body(envelope.outer, envelope.outer.open_end(), edit out)
  proof parts_read_back(out[8..], inner, out[middle..])
  spec body = out[8..]
  out.put_le32(crc.crc32(0, out))
  prove out[8..out.size - 4] == body and is_sealed(out)
  out
}

// The most bytes that saving can take.
pub inline fn most_bytes(stairs: Stairs) -> Int {
  signature.size + stairs.most_entry_bytes() + 2 * leb128.max_size + 1 + checksum_size
}

inline fn write_body(stairs: Stairs, streak_end: Round, edit out: List<u8>) {
  proved require stairs.is_valid() and stairs.allows(streak_end)
  claim out.size >= old out.size and out[..old out.size] == old out
  claim steps_of_body(out[old out.size..]) == stairs.steps_to(streak_end)

  proof streak_rises(stairs, streak_end)
  start = stairs.first_start() else return
  leb128.put(edit out, start)
  spec from = out.size
  plain = stairs.write_entries(streak_end, edit out)
  spec codes = out[from..]
  out.push(end_of_entries)
  leb128.put(edit out, plain)
  proof body_reads_back(out[old out.size..], start, codes, plain)
}

pub fn load(saved: [u8]) -> Stairs fails LoadError {
  claim if succeeds { result.is_valid() and is_sealed(saved) }
  claim if saved_steps(saved) is some(steps) { succeeds and result.steps() == steps }

  is_current = saved.starts_with(signature)
  if not is_current and not saved.starts_with(first_signature) { fail :unknown_format }
  body = checked_body(saved) else fail :damaged
  (if is_current { read_entries(body) } else { read_runs(body) }) else fail :damaged
}

pub fn is_envelope(saved: [u8]) -> Bool { saved.starts_with(envelope_signature) }

// Returns the inner and the outer stairs that `save_envelope` wrote, or none if they're damaged.
// Made-up bytes may give any two stairs, so these aren't returned as an Envelope.
pub fn load_envelope(saved: [u8]) -> (Stairs, Stairs)? {
  claim if result is some((inner, outer)) {
    is_sealed(saved) and inner.is_valid() and outer.is_valid()
  }

  claim if saved_envelope(saved) is some(steps) {
    result is some((inner, outer)) and inner.steps() == steps.0 and outer.steps() == steps.1
  }

  body = try checked_body(saved)
  var at = 0
  size = try read_varint(body, edit at)
  if size > body.size - at { return none }
  middle = at + Int(size)
  (try read_entries(body[at..middle]), try read_entries(body[middle..]))
}

// Returns what's between the signature and the checksum, if that's right.
inline fn checked_body(saved: [u8]) -> [u8]? {
  claim (result is not none) == is_sealed(saved)
  claim if result is some(body) { body == saved[8..saved.size - 4] }

  end = saved.size - checksum_size
  if end < signature.size or saved.le32(end) != crc.crc32(0, saved[..end]) { return none }
  saved[signature.size..end]
}

fn read_entries(body: [u8]) -> Stairs? {
  spec is_saved = steps_of_body(body) is not none
  claim never panics
  claim terminates
  claim if result is some(stairs) { stairs.is_valid() }
  claim if steps_of_body(body) is some(steps) { result is some(stairs) and stairs.steps() == steps }

  var stairs = Stairs.new(), previous: Step? = none, at = 0
  if body.is_empty() { return stairs }
  first_start = try read_varint(body, edit at)
  while body.get(at) != end_of_entries {
    decreases body.size - at
    invariant 0 <= at <= body.size and ends_with(stairs, previous, is_plain_at(body, at))
    invariant if is_saved {
      has_steps(body, stairs.steps(), at, previous?.latest else first_start, first_start)
    }

    spec from = at
    base = previous?.latest else first_start
    if previous is some(step)
        and step.start < step.latest
        and stairs.copy_usual(body, edit at) is some(end) {
      // Plain steps come next, so all that matters of the last step is that it starts before it
      // ends.
      proof if is_saved { at_stretch(body, from, at, base) }
      previous = plain_shape.first_step(end - 1)
      continue
    }

    proof if is_saved { at_entry(body, at, base) }
    proof if is_plain_at(body, at) { plain_comes_first(body[at..]) }
    entry = try read_entry(body, edit at)
    proof if is_saved and steps_from(body, at, base + entry.exact().rounds()) is some(rest) {
      model.rising_split(stairs.steps() + entry.exact().steps(base), rest)
    }

    previous = try push_entry(edit stairs, entry, base, previous)
  }

  base = previous?.latest else first_start
  proof at_end(body, at, base)
  at += 1
  plain = try read_varint(body, edit at)
  proof model.plain_is_spaced(base, plain)
  if plain > 0 {
    _ = try push(edit stairs, plain_shape, plain, base, previous)
  }

  if at == body.size and stairs.first_start() == first_start { stairs } else { none }
}

// Returns the entry's last step, or none if its steps can't follow the previous one.
inline fn push_entry(edit stairs: Stairs, entry: Entry, base: Round, previous: Step?) -> Step? {
  spec steps = (old stairs).steps() + entry.exact().steps(base)
  proved require ends_with(stairs, previous, entry.plain > 0)
    and base == (previous?.latest else base)
  claim result is not none or entry.count == 0 or not is_rising(steps)
  claim if result is some(last) {
    stairs.steps() == steps
      and ends_with(stairs, last, false)
      and last.latest == base + entry.exact().rounds()
  }

  spec plain = plain_steps(base, base + entry.plain)
  spec others = entry.shape.steps(base + entry.plain, entry.count)
  proof model.plain_is_spaced(base, entry.plain)
  prove steps == stairs.steps() + plain + others
  proof if is_rising(steps) { model.rising_split(stairs.steps() + plain, others) }
  proof if entry.count > 0 { format.entry_ends(entry.exact(), base) }

  var before = previous
  if entry.plain > 0 {
    before = try push(edit stairs, plain_shape, entry.plain, base, previous)
  }

  prove stairs.steps() == (old stairs).steps() + plain
  push(edit stairs, entry.shape, entry.count, before?.latest else base, before)
}

// Returns the last of the steps, or none if they can't follow the previous one.
fn push(edit stairs: Stairs, shape: Shape, count: u64, base: Round, previous: Step?) -> Step? {
  spec steps = (old stairs).steps() + shape.steps(base, count)
  proved require ends_with(stairs, previous, shape == plain_shape)
    and base == (previous?.latest else base)
  claim result is not none or count == 0 or not is_rising(steps)
  claim if result is some(last) {
    count > 0 and stairs.steps() == steps and ends_with(stairs, last, false)
  }

  proof if count > 0 and is_rising(steps) {
    model.spaced_after(stairs.steps(), shape.step(base), shape.rise + shape.width, count)
  }

  start = try (try base.checked_add(shape.rise)).checked_sub(shape.span)
  stride = if count > 1 { try shape.rise.checked_add(shape.width) } else { 1 }
  run = try checked_run(start, shape.span, shape.width, try count.checked_sub(1), stride, previous)
  prove run.steps() == shape.steps(base, count)
  push_checked(edit stairs, run, proof_only(previous))
}

// Returns the run's last step.
inline fn push_checked(edit stairs: Stairs, run: Run, previous: ProofOnly<Step?>) -> Step {
  proved require ends_with(stairs, previous, true) and may_follow(run, previous)
  claim never panics
  claim stairs.steps() == (old stairs).steps() + run.steps() and ends_with(stairs, result, false)

  proof model.spaced_rises(run.first.exact(), run.stride, run.repeats + 1)
  proof model.rising_join(stairs.steps(), run.steps())
  stairs.push(run)
  run.last()
}

fn read_runs(body: [u8]) -> Stairs? {
  claim never panics
  claim terminates
  claim if result is some(stairs) { stairs.is_valid() }

  var stairs = Stairs.new(), previous: Step? = none, at = 0
  while at < body.size {
    decreases body.size - at

    gap = try leb128.read(body, edit at)
    span = try leb128.read(body, edit at)
    width = try leb128.read(body, edit at)
    repeats = try leb128.read(body, edit at)
    stride = try leb128.read(body, edit at)
    start = try gap.checked_add(previous?.start else 0)
    run = try checked_run(start, span, width, repeats, stride, previous)
    previous = push_checked(edit stairs, run, proof_only(previous))
  }

  stairs
}

// Returns none unless the run's votes are all in range, and conflict neither with each other nor
// with the previous step. A checksum alone wouldn't stop bytes that were made up.
fn checked_run(
  start: Round,
  span: u64,
  width: u64,
  repeats: u64,
  stride: u64,
  previous: Step?,
) -> Run? {
  claim never panics
  claim if result is some(run) { may_follow(run, previous) }

  earliest = try start.checked_add(span)
  latest = try earliest.checked_add(width)
  _ = try latest.checked_add(try repeats.checked_mul(stride))
  if stride == 0 or (repeats > 0 and stride <= width) { return none }
  if previous is some(step) and (start <= step.start or earliest <= step.latest) { return none }

  Run { first: Step { start, earliest, latest }, repeats, stride }
}

spec fn may_follow(run: Run, previous: Step?) -> Bool {
  run.first.latest + run.repeats * run.stride <= u64.max_value()
    and (run.repeats == 0 or run.first.latest < run.first.earliest + run.stride)
    and if previous is some(step) {
      step.start < run.first.start and step.latest < run.first.earliest
    }
}

// Whether the bytes end with the checksum of all that comes before it.
pub spec fn is_sealed(saved: [u8]) -> Bool {
  end = saved.size - 4
  end >= 8 and saved[end..] == little_endian_bytes(crc.crc32_of(0, saved[..end]))
}

spec fn little_endian_bytes(number: u32) -> [u8] {
  [u8.wrap(number), u8.wrap(number >> 8), u8.wrap(number >> 16), u8.wrap(number >> 24)]
}

// The steps that the bytes hold, if they're in the form that `save` writes.
pub spec fn saved_steps(saved: [u8]) -> [ExactStep]? {
  if not is_sealed(saved) or saved[..8] != "stairs2\n".bytes { return none }
  steps_of_body(saved[8..saved.size - 4])
}

// The inner and the outer steps that the bytes hold, if they're in the form that `save_envelope`
// writes.
pub spec fn saved_envelope(saved: [u8]) -> ([ExactStep], [ExactStep])? {
  if not is_sealed(saved) or saved[..8] != "layers1\n".bytes { return none }
  steps_of_parts(saved[8..saved.size - 4])
}

spec fn steps_of_parts(body: [u8]) -> ([ExactStep], [ExactStep])? {
  size = try format.varint_at(body, 0)
  middle = size.end + size.value
  if middle > body.size { return none }
  (try steps_of_body(body[size.end..middle]), try steps_of_body(body[middle..]))
}

spec fn steps_of_body(body: [u8]) -> [ExactStep]? {
  if body.size == 0 { return [] }
  first = try format.varint_at(body, 0)
  steps = try steps_from(body, first.end, first.value)
  if is_rising(steps) and steps.first()?.start == first.value { steps } else { none }
}
