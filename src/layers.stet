// Votes that may conflict, kept as several sets of stairs, in each of which none do.
//
// A vote goes in the first layer that it's clear of, or else starts one. Any number of layers can
// be replaced by the two of their envelope, which drops the votes that can't decide anything.

part proofs/layers

import ./envelopes { Envelope, innermost, outermost }
import ./model { ExactStep, has_around, has_within, keeps, step_of }
import ./neighbors { Neighbors }
import ./stairs { Stairs }
import ./votes { Round, Vote }
import ./zips { Cursor }

// The bytes that a set of stairs takes apart from its heap, and that a list does.
const stairs_size = 176
const list_size = 24

pub type Layers {
  // The latest votes that came in order. They're only ever added at the end, so regular ones are a
  // run in the overlay, whatever the other layers have around them.
  recent: Stairs,
  // These are taken in pairs, and each pair usually has over twice the steps of the next.
  settled: List<Stairs>,
}

pub fn Layers.of(take settled: List<Stairs>) -> Layers {
  proved require are_valid(settled)
  claim result.is_valid() and every vote: Vote {
    result.bounds(vote) == (have_within(settled, vote) and have_around(settled, vote))
      and result.keeps(vote) == keep(settled, vote)
  }

  Layers { recent: Stairs.new(), settled }
}

pub fn Layers.heap_size(self) -> Int {
  list_size
    + stairs_size
    + @recent.heap_size()
    + @settled.sum(layer => stairs_size + layer.heap_size())
}

pub fn Layers.neighbors(self, round: Round, recorded: ProofOnly<List<Vote>>) -> Neighbors {
  proved require @is_valid() and @stand_for(recorded)
  claim result.are_right(recorded, round) and result.break_ties(recorded)

  var found = neighbors_in(@recent, round)
  for layer in @settled { found.join(neighbors_in(layer, round)) }

  proof beat_all(self, recorded, found, round)
  found
}

fn neighbors_in(layer: Stairs, round: Round) -> Neighbors {
  proved require layer.is_valid()
  claim are_beside(result, round) and beat(result, layer.steps(), round)
  claim if result.latest_earlier is some(vote) { keeps(layer.steps(), vote) }
  claim if result.earliest_later is some(vote) { keeps(layer.steps(), vote) }

  found = layer.neighbors(round, layer.open_end())
  proof have_no_ties(found, layer.steps(), round)
  found
}

fn is_clear_of(layer: Stairs, vote: Vote) -> Bool {
  proved require layer.is_valid()
  claim if result { model.is_clear(layer.steps(), vote) }

  neighbors_in(layer, vote.start).conflict_with(vote) is none
}

pub fn Layers.envelope(self) -> Envelope {
  proved require @is_valid()
  claim result.is_valid() and every vote: Vote {
    result.bounds(vote) == @bounds(vote) and if result.keeps(vote) { @keeps(vote) }
  }

  envelope_of(@settled, @recent)
}

// The later layers are smaller, so they're joined first.
fn envelope_of(layers: [Stairs], last: Stairs) -> Envelope {
  proved require are_valid(layers) and last.is_valid()
  claim is_envelope(result, layers, last)

  var envelope = Envelope.of(last)
  for index, layer in reverse layers {
    proof first_and_rest(layers[index..])
    envelope = Envelope {
      inner: innermost(layer, envelope.inner),
      outer: outermost(layer, envelope.outer),
    }
  }

  envelope
}

// If the vote starts no earlier than every vote here, and ends later, returns what `take_back`
// would need once it's added. That's the latest recent target, or 0 if there's none.
pub fn Layers.overtaken_by(self, vote: Vote) -> Round? {
  proved require @is_valid()
  claim (result is not none) == @are_behind(vote)
  claim if result is some(round) { @recent_ends_at(round) }

  if not is_behind(@recent, vote) or @settled.any(layer => not is_behind(layer, vote)) {
    return none
  }

  @recent.newest(@recent.open_end())?.target else 0
}

fn is_behind(layer: Stairs, vote: Vote) -> Bool {
  proved require layer.is_valid()
  claim result == model.are_behind(layer.steps(), vote)

  vote.follows(layer.newest(layer.open_end()) else return true)
}

// Removes the vote that was just added, which overtook all the others, and returns it. Only the
// next vote could have settled it, so no vote has been dropped for its sake.
pub fn Layers.take_back(
  edit self,
  overtaken: Round,
  earlier: ProofOnly<List<Vote>>,
  added: ProofOnly<Vote>,
) -> Vote {
  proved require @is_valid() and @can_give_back(added, overtaken, earlier)
  claim result == added and @is_valid() and @stand_for(earlier)

  @recent.take_back(overtaken)
}

pub fn Layers.add(edit self, vote: Vote) {
  proved require @is_valid()
  claim @is_valid() and every other: Vote {
    (if other == vote or (old self).bounds(other) { @bounds(other) })
      and if @keeps(other) { other == vote or (old self).keeps(other) }
  }

  claim every overtaken: Round {
    every earlier: List<Vote> {
      if (old self).stand_for(earlier)
          and (old self).are_behind(vote)
          and (old self).recent_ends_at(overtaken) {
        @can_give_back(vote, overtaken, earlier)
      }
    }
  }

  is_early = @recent.newest(@recent.open_end()) is some(newest) and vote.start < newest.start

  // Votes that have filled a page aren't regular, and may be those that a layer is missing.
  if is_early or @recent.page_count() > 1 or not is_clear_of(@recent, vote) {
    settle_all(edit @settled, @recent)
    @recent = Stairs.new()
  }

  spec before = @recent.steps()
  add_to(edit @recent, vote)
  prove every overtaken: Round {
    if model.are_behind(before, vote) and model.ends_at(before, overtaken) {
      model.is_newest(@recent.steps(), vote)
        and model.can_give_back(@recent.steps(), overtaken)
        and model.given_back(@recent.steps(), overtaken) == before
    }
  } by {
    model.giving_back_undoes(before, vote, overtaken)
  }
}

inline fn add_to(edit layer: Stairs, vote: Vote) {
  proved require layer.is_valid() and model.is_clear(layer.steps(), vote)
  claim layer.is_valid() and has_gained(layer.steps(), (old layer).steps(), [step_of(vote)])
  claim layer.steps() == model.with_vote((old layer).steps(), vote)

  proof gains_vote(layer.steps(), vote)
  layer.add(vote)
}

// The votes were added one at a time, so this takes a little more work for each of those calls.
fn settle_all(edit layers: List<Stairs>, recent: Stairs) {
  proved require are_valid(layers) and recent.is_valid()
  claim are_valid(layers) and have_gained(layers, old layers, recent.steps())

  var cursor = Cursor.of(recent)
  spec var done: List<ExactStep> = []
  while cursor.run is not none {
    decreases cursor.steps().size
    invariant cursor.is_valid() and recent.steps() == done + cursor.steps()
    invariant are_valid(layers) and have_gained(layers, old layers, done)

    step = cursor.take_through(0).first
    settle(edit layers, step.earliest_vote())
    if step.latest > step.earliest { settle(edit layers, step.latest_vote()) }
    spec done = done + [step.exact()]
  }
}

fn settle(edit layers: List<Stairs>, vote: Vote) {
  proved require are_valid(layers)
  claim are_valid(layers) and have_gained(layers, old layers, [step_of(vote)])

  for index in 0..layers.size {
    if is_clear_of(layers[index], vote) {
      add_to(edit layers[index], vote)
      return
    }
  }

  var layer = Stairs.new()
  add_to(edit layer, vote)
  layers.push(layer)
  compact(edit layers)
}

// Only pairs of a like size are joined, so a long history isn't rewritten for a few votes.
fn compact(edit layers: List<Stairs>) {
  proved require are_valid(layers)
  claim are_valid(layers) and have_gained(layers, old layers, [])

  while layers.size >= 4 and layers.size % 2 == 0 {
    decreases layers.size
    invariant are_valid(layers) and have_gained(layers, old layers, [])

    from = layers.size - 4
    limit = 2 * count_steps(layers[from + 2..], u64.max_value())
    if count_steps(layers[from..from + 2], limit) > limit { return }

    spec before = layers
    envelope = envelope_of(layers[from..from + 3], layers[from + 3])
    proof envelope_replaces(before, from, envelope)
    layers.truncate(from)
    layers.extend([envelope.inner, envelope.outer])
  }
}

// Counts the layers' steps, and stops once there are more than the limit. Their bytes wouldn't say
// how long joining takes, since runs that conflict may have to be compared a step at a time.
fn count_steps(layers: [Stairs], limit: i128) -> i128 {
  proved require are_valid(layers) and 0 <= limit <= 1 << 100
  claim 0 <= result <= limit + (1 << 64)

  var count: i128 = 0
  for layer in layers {
    var cursor = Cursor.of(layer)
    while count <= limit and cursor.run is some(run) {
      decreases cursor.steps().size

      count += i128(cursor.take_through(run.repeats).repeats) + 1
    }
  }

  count
}

pub spec fn are_valid(layers: [Stairs]) -> Bool {
  every layer in layers { layer.is_valid() }
}

pub spec fn have_within(layers: [Stairs], vote: Vote) -> Bool {
  any layer in layers { has_within(layer.steps(), vote) }
}

pub spec fn have_around(layers: [Stairs], vote: Vote) -> Bool {
  any layer in layers { has_around(layer.steps(), vote) }
}

pub spec fn keep(layers: [Stairs], vote: Vote) -> Bool {
  any layer in layers { keeps(layer.steps(), vote) }
}

pub spec fn Layers.is_valid(self) -> Bool { @recent.is_valid() and are_valid(@settled) }

// Whether some stored vote is within this one, and some is around it.
pub spec fn Layers.bounds(self, vote: Vote) -> Bool {
  (has_within(@recent.steps(), vote) or have_within(@settled, vote))
    and (has_around(@recent.steps(), vote) or have_around(@settled, vote))
}

pub spec fn Layers.keeps(self, vote: Vote) -> Bool {
  keeps(@recent.steps(), vote) or keep(@settled, vote)
}

// Whether the layers bound each of the votes, and keep no other.
pub spec fn Layers.stand_for(self, recorded: [Vote]) -> Bool {
  (every vote in recorded { @bounds(vote) }) and every vote: Vote {
    if @keeps(vote) { recorded.has(vote) }
  }
}

pub spec fn Layers.are_behind(self, vote: Vote) -> Bool {
  model.are_behind(@recent.steps(), vote)
    and every layer in @settled { model.are_behind(layer.steps(), vote) }
}

pub spec fn Layers.recent_ends_at(self, round: Round) -> Bool {
  model.ends_at(@recent.steps(), round)
}

// Whether the vote is the newest recent one, and the layers would stand for the others without it.
pub spec fn Layers.can_give_back(self, vote: Vote, overtaken: Round, earlier: [Vote]) -> Bool {
  left = model.given_back(@recent.steps(), overtaken)
  model.is_newest(@recent.steps(), vote)
    and model.can_give_back(@recent.steps(), overtaken)
    and (every other in earlier {
      (has_within(left, other) or have_within(@settled, other))
        and (has_around(left, other) or have_around(@settled, other))
    })
    and every other: Vote {
      if keeps(left, other) or keep(@settled, other) { earlier.has(other) }
    }
}
