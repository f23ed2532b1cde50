// Votes that may conflict, kept as several sets of stairs, in each of which none do.
//
// A vote goes in the first layer that it's clear of, or else starts one. Any number of layers can
// be replaced by the two of their envelope, which drops the votes that can't decide anything.

import ./envelopes { Envelope, innermost, outermost }
import ./model
import ./neighbors { Neighbors }
import ./stairs { Stairs }
import ./votes { Round, Vote }
import ./zips { Cursor }

// The bytes that a set of stairs takes apart from its heap, and that a list does.
const stairs_size = 176
const list_size = 24

pub type Layers {
  // The votes since the last one that came out of order. They're only ever added at the end, so
  // regular ones are a run in the overlay, whatever the other layers have around them.
  recent: Stairs,
  // These are taken in pairs, and each pair usually has over twice the steps of the next.
  settled: List<Stairs>,
}

pub fn Layers.of(take settled: List<Stairs>) -> Layers { Layers { recent: Stairs.new(), settled } }

pub fn Layers.heap_size(self) -> Int {
  list_size
    + stairs_size
    + @recent.heap_size()
    + @settled.sum(layer => stairs_size + layer.heap_size())
}

pub fn Layers.neighbors(self, round: Round) -> Neighbors {
  var found = neighbors_in(@recent, round)
  for layer in @settled { found.join(neighbors_in(layer, round)) }
  found
}

fn neighbors_in(layer: Stairs, round: Round) -> Neighbors {
  layer.neighbors(round, layer.open_end())
}

fn is_clear_of(layer: Stairs, vote: Vote) -> Bool {
  neighbors_in(layer, vote.start).conflict_with(vote) is none
}

pub fn Layers.envelope(self) -> Envelope { envelope_of(@settled, @recent) }

// The later layers are smaller, so they're joined first.
fn envelope_of(layers: [Stairs], last: Stairs) -> Envelope {
  var envelope = Envelope.of(last)
  for layer in reverse layers {
    envelope = Envelope {
      inner: innermost(layer, envelope.inner),
      outer: outermost(layer, envelope.outer),
    }
  }

  envelope
}

pub fn Layers.add(edit self, vote: Vote) {
  is_early = @recent.newest(@recent.open_end()) is some(newest) and vote.start < newest.start
  if is_early or not is_clear_of(@recent, vote) {
    settle_all(edit @settled, @recent)
    @recent = Stairs.new()
  }

  @recent.add(vote)
}

// The votes were added one at a time, so this takes a little more work for each of those calls.
fn settle_all(edit layers: List<Stairs>, recent: Stairs) {
  var cursor = Cursor.of(recent)
  while cursor.run is not none {
    step = cursor.take_through(0).first
    settle(edit layers, step.earliest_vote())
    if step.latest > step.earliest { settle(edit layers, step.latest_vote()) }
  }
}

fn settle(edit layers: List<Stairs>, vote: Vote) {
  if layers.find_where(layer => is_clear_of(layer, vote)) is some(index) {
    return layers[index].add(vote)
  }

  var layer = Stairs.new()
  layer.add(vote)
  layers.push(layer)

  // Only pairs of a like size are joined, so a long history isn't rewritten for a few votes.
  while layers.size >= 4 and layers.size % 2 == 0 {
    from = layers.size - 4
    limit = 2 * count_steps(layers[from + 2..], u64.max_value())
    if count_steps(layers[from..from + 2], limit) > limit { return }
    envelope = envelope_of(layers[from..from + 3], layers[from + 3])
    layers.truncate(from)
    layers.push(take envelope.inner)
    layers.push(take envelope.outer)
  }
}

// Counts the layers' steps, and stops once there are more than the limit. Their bytes wouldn't say
// how long joining takes, since runs that conflict may have to be compared a step at a time.
fn count_steps(layers: [Stairs], limit: i128) -> i128 {
  var count: i128 = 0
  for layer in layers {
    var cursor = Cursor.of(layer)
    while count <= limit and cursor.run is some(run) {
      count += i128(cursor.take_through(run.repeats).repeats) + 1
    }
  }

  count
}

spec fn are_valid(layers: [Stairs]) -> Bool {
  every layer in layers { layer.is_valid() }
}

spec fn have_within(layers: [Stairs], vote: Vote) -> Bool {
  any layer in layers { model.has_within(layer.steps(), vote) }
}

spec fn have_around(layers: [Stairs], vote: Vote) -> Bool {
  any layer in layers { model.has_around(layer.steps(), vote) }
}

spec fn keep(layers: [Stairs], vote: Vote) -> Bool {
  any layer in layers { model.keeps(layer.steps(), vote) }
}

pub spec fn Layers.is_valid(self) -> Bool { @recent.is_valid() and are_valid(@settled) }

// Whether some stored vote is within this one, and some is around it.
pub spec fn Layers.bounds(self, vote: Vote) -> Bool {
  (model.has_within(@recent.steps(), vote) or have_within(@settled, vote))
    and (model.has_around(@recent.steps(), vote) or have_around(@settled, vote))
}

pub spec fn Layers.keeps(self, vote: Vote) -> Bool {
  model.keeps(@recent.steps(), vote) or keep(@settled, vote)
}

// Whether the layers bound each of the votes, and keep no other.
pub spec fn Layers.stand_for(self, recorded: [Vote]) -> Bool {
  (every vote in recorded { @bounds(vote) }) and every vote: Vote {
    if @keeps(vote) { recorded.has(vote) }
  }
}
