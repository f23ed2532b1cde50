// The saved form of a history, which doesn't depend on where its pages happen to end.
//
// It's the signature, then the votes, and then a little-endian CRC-32 of both. The votes, unless
// there are none, are the first start as a varint, the entries (entries.stet), a zero, and the
// number of plain steps after the last entry as a varint.
//
// The first version of the form is still read. Its votes are a list of runs, each of five varints:
// its start less the previous run's last start (or 0), its earliest target less its start, its
// latest target less its earliest, its repeats and its stride.

import crc
import leb128

import ./entries { Shape, plain_shape, read_entry }
import ./runs { Run, Step }
import ./stairs { Stairs }
import ./votes { Round }

const signature = "stairs2\n"
const first_signature = "stairs1\n"
const end_of_entries: u8 = 0
const checksum_size = 4

pub type LoadError = unknown_format | damaged

pub LoadError is Shown {
  fn text(self) -> Text {
    match self {
      :unknown_format => "this isn't a saved vote history in a known format"
      :damaged => "the saved vote history is damaged"
    }
  }
}

pub fn save(stairs: Stairs, streak_end: Round) -> List<u8> {
  var out = List<u8>()
  out.reserve_exact(
    signature.size + stairs.most_entry_bytes() + 2 * leb128.max_size + 1 + checksum_size
  )
  out.extend(signature)
  if stairs.first_start() is some(start) {
    leb128.put(edit out, start)
    plain = stairs.write_entries(streak_end, edit out)
    out.push(end_of_entries)
    leb128.put(edit out, plain)
  }

  out.put_le32(crc.crc32(0, out))
  out
}

pub fn load(saved: [u8]) -> Stairs fails LoadError {
  is_current = saved.starts_with(signature)
  if not is_current and not saved.starts_with(first_signature) { fail :unknown_format }
  end = saved.size - checksum_size
  if end < signature.size or saved.le32(end) != crc.crc32(0, saved[..end]) { fail :damaged }

  body = saved[signature.size..end]
  (if is_current { read_entries(body) } else { read_runs(body) }) else fail :damaged
}

fn read_entries(body: [u8]) -> Stairs? {
  var stairs = Stairs.new(), previous: Step? = none, at = 0
  if body.is_empty() { return stairs }
  first_start = try leb128.read(body, edit at)
  while body.get(at) != end_of_entries {
    if previous is some(step)
        and step.start < step.latest
        and stairs.copy_usual(body, edit at) is some(end) {
      // Plain steps come next, so all that matters of the last step is that it starts before it
      // ends.
      previous = plain_shape.run(end - 1, 1).first
      continue
    }

    entry = try read_entry(body, edit at)
    base = previous?.latest else first_start
    if entry.plain > 0 {
      previous = try push(edit stairs, plain_shape, entry.plain, base, previous)
    }

    previous = try push(edit stairs, entry.shape, entry.count, previous?.latest else base, previous)
  }

  at += 1
  plain = try leb128.read(body, edit at)
  if plain > 0 {
    _ = try push(edit stairs, plain_shape, plain, previous?.latest else first_start, previous)
  }

  if at == body.size and stairs.first_start() == first_start { stairs } else { none }
}

// Returns the last of the steps, or none if they can't follow the previous one.
fn push(edit stairs: Stairs, shape: Shape, count: u64, base: Round, previous: Step?) -> Step? {
  start = try (try base.checked_add(shape.rise)).checked_sub(shape.span)
  stride = if count > 1 { try shape.rise.checked_add(shape.width) } else { 1 }
  run = try checked_run(start, shape.span, shape.width, try count.checked_sub(1), stride, previous)
  stairs.push(run)
  run.last()
}

fn read_runs(body: [u8]) -> Stairs? {
  var stairs = Stairs.new(), previous: Step? = none, at = 0
  while at < body.size {
    decreases body.size - at

    gap = try leb128.read(body, edit at)
    span = try leb128.read(body, edit at)
    width = try leb128.read(body, edit at)
    repeats = try leb128.read(body, edit at)
    stride = try leb128.read(body, edit at)
    start = try gap.checked_add(previous?.start else 0)
    run = try checked_run(start, span, width, repeats, stride, previous)
    stairs.push(run)
    previous = run.last()
  }

  stairs
}

// Returns none unless the run's votes are all in range, and conflict neither with each other nor
// with the previous step. A checksum alone wouldn't stop bytes that were made up.
fn checked_run(
  start: Round,
  span: u64,
  width: u64,
  repeats: u64,
  stride: u64,
  previous: Step?,
) -> Run? {
  claim never panics
  claim if result is some(run) {
    run.first.latest + run.repeats * run.stride <= u64.max_value()
      and (run.repeats == 0 or run.first.latest < run.first.earliest + run.stride)
      and if previous is some(step) {
        step.start < run.first.start and step.latest < run.first.earliest
      }
  }

  earliest = try start.checked_add(span)
  latest = try earliest.checked_add(width)
  _ = try latest.checked_add(try repeats.checked_mul(stride))
  if stride == 0 or (repeats > 0 and stride <= width) { return none }
  if previous is some(step) and (start <= step.start or earliest <= step.latest) { return none }

  Run { first: Step { start, earliest, latest }, repeats, stride }
}
