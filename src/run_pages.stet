// A few runs, packed into the size of a cache line.
//
// Each run is five varints: its start's distance from the last start of the run before, its first
// step's two targets as distances, its repeats and its stride. The first run of a page counts from
// round 0, so a page can be read and rewritten without the others.

import leb128

import ./neighbors { Neighbors }
import ./runs { Run, Step }
import ./votes { Round }

// Even the largest run, at five varints of ten bytes, fits in an empty page.
pub const capacity = 63

pub type Page { pub readonly size: u8, bytes: [u8; capacity] } where size <= capacity

pub fn Page.new() -> Page { Page { size: 0, bytes: [0; capacity] } }

// Appends a run if there's room. `base` is the last start in this page, or 0 if it's empty.
pub fn Page.try_push(edit self, run: Run, base: Round) -> Bool {
  if Int(@size) + packed_size(run, base) > capacity { return false }
  for number in fields_of(run, base) { @put_varint(number) }
  true
}

fn Page.put_varint(edit self, number: u64) {
  var rest = number
  while rest >= 0x80 {
    @put(u8.wrap(rest) | 0x80)
    rest >>= 7
  }

  @put(u8(rest))
}

fn Page.put(edit self, byte: u8) {
  @bytes[@size] = byte
  @size += 1
}

pub fn packed_size(run: Run, base: Round) -> Int {
  fields_of(run, base).sum(number => Int((number | 1).bit_width() + 6) / 7)
}

fn fields_of(run: Run, base: Round) -> [u64; 5] {
  step = run.first
  [
    step.start - base,
    step.earliest - step.start,
    step.latest - step.earliest,
    run.repeats,
    run.stride,
  ]
}

pub fn Page.first_start(self) -> Round {
  var reader = @runs()
  reader.varint()
}

// Adds this page's two steps on either side of the round to the round's neighbors.
pub fn Page.find_neighbors(self, round: Round, edit neighbors: Neighbors) {
  var before: Run? = none
  for run in @runs() {
    if run.last_start() < round {
      before = run
    } else {
      run.find_neighbors(round, edit neighbors)
      if run.last_start() > round { break }
    }
  }

  if before is some(run) { run.find_neighbors(round, edit neighbors) }
}

// Reads a page's runs in order.
pub type Reader { bytes: [u8], at: Int = 0, base: Round = 0 }

pub fn Page.runs(self) -> Reader { Reader { bytes: @bytes[..@size] } }

pub Reader is Iterator {
  fn next(edit self) -> Run? {
    if @at >= @bytes.size { return none }
    start = @base + @varint()
    earliest = start + @varint()
    latest = earliest + @varint()
    run = Run { first: Step { start, earliest, latest }, repeats: @varint(), stride: @varint() }
    @base = run.last_start()
    run
  }
}

fn Reader.varint(edit self) -> u64 {
  leb128.read(@bytes, edit @at) else panic("a page holds only whole runs")
}
