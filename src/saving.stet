// The saved form of a history, which doesn't depend on how the history is laid out in memory.
//
// It's the signature, then the runs, and then a little-endian CRC-32 of both. Each run is five
// varints: its start less the previous run's last start (or 0), its earliest target less its start,
// its latest target less its earliest, its repeats and its stride.

import crc
import leb128

import ./runs { Run, Step }
import ./stairs { Stairs }
import ./votes { Round }

const signature = "stairs1\n"
const checksum_size = 4

pub type LoadError = unknown_format | damaged

pub LoadError is Shown {
  fn text(self) -> Text {
    match self {
      :unknown_format => "this isn't a saved vote history in a known format"
      :damaged => "the saved vote history is damaged"
    }
  }
}

pub fn save(runs: [Run]) -> List<u8> {
  var out = copy signature.bytes, base: Round = 0
  for run in runs {
    leb128.put(edit out, run.first.start - base)
    leb128.put(edit out, run.first.earliest - run.first.start)
    leb128.put(edit out, run.first.latest - run.first.earliest)
    leb128.put(edit out, run.repeats)
    leb128.put(edit out, run.stride)
    base = run.last_start()
  }

  out.put_le32(crc.crc32(0, out))
  out
}

pub fn load(saved: [u8]) -> Stairs fails LoadError {
  if not saved.starts_with(signature) { fail :unknown_format }
  end = saved.size - checksum_size
  if end < signature.size or saved.le32(end) != crc.crc32(0, saved[..end]) { fail :damaged }

  var stairs = Stairs.new(), previous: Step? = none, at = signature.size
  while at < end {
    decreases end - at

    run = read_run(saved[..end], edit at, previous) else fail :damaged
    stairs.push(run)
    previous = run.last()
  }

  stairs
}

// Returns none unless the run's votes are all in range, and conflict neither with each other nor
// with the previous step. A checksum alone wouldn't stop bytes that were made up.
fn read_run(saved: [u8], edit at: Int, previous: Step?) -> Run? {
  claim never panics
  claim if result is not none { at > old at }
  claim if result is some(run) {
    run.first.latest + run.repeats * run.stride <= u64.max_value()
      and (run.repeats == 0 or run.first.latest < run.first.earliest + run.stride)
      and if previous is some(step) {
        step.start < run.first.start and step.latest < run.first.earliest
      }
  }

  gap = try leb128.read(saved, edit at)
  span = try leb128.read(saved, edit at)
  width = try leb128.read(saved, edit at)
  repeats = try leb128.read(saved, edit at)
  stride = try leb128.read(saved, edit at)

  start = try gap.checked_add(previous?.start else 0)
  earliest = try start.checked_add(span)
  latest = try earliest.checked_add(width)
  _ = try latest.checked_add(try repeats.checked_mul(stride))
  if stride == 0 or (repeats > 0 and stride <= width) { return none }
  if previous is some(step) and (start <= step.start or earliest <= step.latest) { return none }

  Run { first: Step { start, earliest, latest }, repeats, stride }
}
