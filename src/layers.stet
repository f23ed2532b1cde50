// Votes that may conflict, kept as three sets of stairs, in each of which none do.
//
// One has the recent votes. The other two have the settled ones, and become an envelope that's
// changed in place. So their size depends on which votes they have, and not on their order.
// schedule.stet decides when the recent votes settle.

part proofs/layers

import ./envelopes { Envelope }
import ./model { ExactStep, has_around, has_within, keeps, step_of }
import ./neighbors { Neighbors, is_right_answer }
import ./runs { Run, Step }
import ./schedule { Schedule }
import ./settled { Settled }
import ./stairs { Stairs }
import ./votes { Conflict, Round, Vote, is_penalized }
import ./zips { Cursor }

// The bytes that `heap_size` counts for layers, apart from their pages. Stairs have an overlay of
// 80 and shelves of 96, and a schedule has three words.
const fixed_size = 3 * (80 + 96) + 3 * 8

pub type Layers {
  // The latest votes that came in order. They're only ever added at the end, so regular ones are a
  // run in the overlay, whatever the other layers have around them.
  recent: Stairs = Stairs.new(),
  settled: Settled,
  schedule: Schedule = Schedule.new(),
}

pub fn Layers.of(take first: Stairs, take second: Stairs) -> Layers {
  proved require first.is_valid() and second.is_valid()
  claim result.is_valid() and every vote: Vote {
    result.bounds(vote)
        == ((has_within(first.steps(), vote) or has_within(second.steps(), vote))
          and (has_around(first.steps(), vote) or has_around(second.steps(), vote)))
      and result.keeps(vote) == (keeps(first.steps(), vote) or keeps(second.steps(), vote))
  }

  Layers { settled: :unsifted(first, second) }
}

pub fn Layers.heap_size(self) -> Int { fixed_size + @recent.heap_size() + @settled.heap_size() }

pub fn Layers.find_conflict(self, vote: Vote, recorded: ProofOnly<List<Vote>>) -> Conflict? {
  proved require @is_valid() and @stand_for(recorded)
  claim is_right_answer(result, vote, recorded)

  @neighbors(vote.start, recorded).conflict_with(vote)
}

pub fn Layers.neighbors(self, round: Round, recorded: ProofOnly<List<Vote>>) -> Neighbors {
  proved require @is_valid() and @stand_for(recorded)
  claim result.are_right(recorded, round) and result.break_ties(recorded)

  var found = neighbors_in(@recent, round)
  found.join(neighbors_in(@settled.first(), round))
  found.join(neighbors_in(@settled.second(), round))

  proof beat_all(self, recorded, found, round)
  found
}

fn neighbors_in(layer: Stairs, round: Round) -> Neighbors {
  proved require layer.is_valid()
  claim are_beside(result, round) and beat(result, layer.steps(), round)
  claim if result.latest_earlier is some(vote) { keeps(layer.steps(), vote) }
  claim if result.earliest_later is some(vote) { keeps(layer.steps(), vote) }

  found = layer.neighbors(round, layer.open_end())
  proof have_no_ties(found, layer.steps(), round)
  found
}

fn is_clear_of(layer: Stairs, vote: Vote) -> Bool {
  proved require layer.is_valid()
  claim if result { model.is_clear(layer.steps(), vote) }

  neighbors_in(layer, vote.start).conflict_with(vote) is none
}

pub fn Layers.envelope(self) -> Envelope {
  proved require @is_valid()
  claim result.is_valid() and result.is_narrow() and every vote: Vote {
    has_within(result.inner.steps(), vote) == @has_within(vote)
      and has_around(result.outer.steps(), vote) == @has_around(vote)
      and if result.keeps(vote) { @keeps(vote) }
  }

  @settled.join(Envelope.of(@recent))
}

// Adds a vote, or fails and changes nothing. If the layers were behind the vote, returns what
// `take_back` would need.
pub fn Layers.record(edit self, vote: Vote, earlier: ProofOnly<List<Vote>>) -> Round?
    fails Conflict {
  proved require @is_valid() and @stand_for(earlier)
  claim if fails conflict {
    identical(self, old self) and (old self).find_conflict(vote, earlier) == conflict
  }

  claim if succeeds {
    @is_valid()
      and @stand_for(earlier + [vote])
      and (every other in earlier { not is_penalized(vote, other) })
      and (result is not none) == model.follows_all(vote, earlier)
      and if result is some(round) { @can_give_back(vote, round, earlier) }
  }

  proof stored_votes_lead(self, earlier, vote)
  overtaken = @overtaken_by(vote)
  if overtaken is none and @find_conflict(vote, earlier) is some(conflict) { fail conflict }
  @add(vote, earlier)
  overtaken
}

// If the vote starts no earlier than every vote here, and ends later, returns what `take_back`
// would need once it's added. That's the latest recent target, or 0 if there's none.
fn Layers.overtaken_by(self, vote: Vote) -> Round? {
  proved require @is_valid()
  claim (result is not none) == @are_behind(vote)
  claim if result is some(round) { @recent_ends_at(round) }

  if not is_behind(@recent, vote) { return none }
  if not is_behind(@settled.first(), vote) or not is_behind(@settled.second(), vote) { return none }
  @recent.newest(@recent.open_end())?.target else 0
}

fn is_behind(layer: Stairs, vote: Vote) -> Bool {
  proved require layer.is_valid()
  claim result == model.are_behind(layer.steps(), vote)

  vote.follows(layer.newest(layer.open_end()) else return true)
}

// Removes the vote that was just added, which overtook all the others, and returns it. Only the
// next vote could have settled it, so no vote has been dropped for its sake.
pub fn Layers.take_back(
  edit self,
  overtaken: Round,
  earlier: ProofOnly<List<Vote>>,
  added: ProofOnly<Vote>,
) -> Vote {
  proved require @is_valid() and @can_give_back(added, overtaken, earlier)
  claim result == added and @is_valid() and @stand_for(earlier)

  @recent.take_back(overtaken)
}

pub fn Layers.add(edit self, vote: Vote, earlier: ProofOnly<List<Vote>>) {
  proved require @is_valid()
  claim @is_valid() and every other: Vote {
    (if other == vote or (old self).bounds(other) { @bounds(other) })
      and if @keeps(other) { other == vote or (old self).keeps(other) }
  }

  claim every overtaken: Round {
    if (old self).stand_for(earlier)
        and (old self).are_behind(vote)
        and (old self).recent_ends_at(overtaken) {
      @can_give_back(vote, overtaken, earlier)
    }
  }

  action = if @is_in_order(vote) {
    @schedule.for_vote_in_order(vote, @recent, @settled)
  } else {
    @schedule.for_vote_out_of_order(@settled)
  }

  match action {
    :append => {}
    :settle_and_append => @settle_recent()
    :review_and_append => if not @try_joining() { @schedule.note_failed_review(vote.start) }
    :join_or_stray => if not @try_joining() { return @add_stray(vote) }
    :stray => return @add_stray(vote)
  }

  prove if (old self).stand_for(earlier) { @stand_for(earlier) }
  @schedule.note_append()

  spec before = @recent.steps()
  add_to(edit @recent, vote)
  prove every overtaken: Round {
    if model.are_behind(before, vote) and model.ends_at(before, overtaken) {
      model.is_newest(@recent.steps(), vote)
        and model.can_give_back(@recent.steps(), overtaken)
        and model.given_back(@recent.steps(), overtaken) == before
    }
  } by {
    model.giving_back_undoes(before, vote, overtaken)
  }
}

// Whether the vote can go at the end of the recent ones.
inline fn Layers.is_in_order(self, vote: Vote) -> Bool {
  proved require @is_valid()
  claim if result { model.is_clear(@recent.steps(), vote) }
  claim if model.are_behind(@recent.steps(), vote) { result }

  is_early = @recent.newest(@recent.open_end()) is some(newest) and vote.start < newest.start
  not is_early and is_clear_of(@recent, vote)
}

inline fn add_to(edit layer: Stairs, vote: Vote) {
  proved require layer.is_valid() and model.is_clear(layer.steps(), vote)
  claim layer.is_valid() and has_gained(layer.steps(), (old layer).steps(), [step_of(vote)])
  claim layer.steps() == model.with_vote((old layer).steps(), vote)

  proof gains_vote(layer.steps(), vote)
  layer.add(vote)
}

// Settles a vote by itself, and leaves the recent ones as they are.
fn Layers.add_stray(edit self, vote: Vote) {
  proved require @is_valid() and @schedule.allows_stray()
  claim @is_valid() and @has_gained(old self, [step_of(vote)])

  @schedule.note_stray()
  @settled.add(Run { first: Step.of(vote) })
}

// Call this after a merge that changed nothing.
pub fn Layers.note_merge(edit self) { @schedule.note_merge() }

// Joins the recent votes to the settled ones, unless that takes more pages. Regular votes might,
// and those mustn't add memory.
fn Layers.try_joining(edit self) -> Bool {
  proved require @is_valid()
  claim @is_valid() and @has_gained(old self, [])
  claim if result { @recent.steps() == [] } else { identical(self, old self) }

  joined = Settled.envelope(@envelope())
  if joined.page_count() > @settled.page_count() { return false }
  self = Layers { settled: joined }
  true
}

// The votes were added one at a time, so this takes a little more work for each of those calls.
fn Layers.settle_recent(edit self) {
  proved require @is_valid()
  claim @is_valid() and @has_gained(old self, []) and @recent.steps() == []

  recent = replace(edit @recent, Stairs.new())
  @schedule = Schedule.new()
  var cursor = Cursor.of(recent)
  spec emptied = self
  spec var done: List<ExactStep> = []
  while cursor.run is some(run) {
    decreases cursor.steps().size
    invariant cursor.is_valid() and recent.steps() == done + cursor.steps()
    invariant @is_valid() and @has_gained(emptied, done) and @recent.steps() == []

    taken = cursor.take_through(run.repeats)
    @settled.add(taken)
    spec done = done + taken.steps()
  }
}

pub spec fn Layers.is_valid(self) -> Bool { @recent.is_valid() and @settled.is_valid() }

pub spec fn Layers.has_within(self, vote: Vote) -> Bool {
  has_within(@recent.steps(), vote) or @settled.has_within(vote)
}

pub spec fn Layers.has_around(self, vote: Vote) -> Bool {
  has_around(@recent.steps(), vote) or @settled.has_around(vote)
}

// Whether some stored vote is within this one, and some is around it.
pub spec fn Layers.bounds(self, vote: Vote) -> Bool { @has_within(vote) and @has_around(vote) }

pub spec fn Layers.keeps(self, vote: Vote) -> Bool {
  keeps(@recent.steps(), vote) or @settled.keeps(vote)
}

// Whether the layers bound each of the votes, and keep no other.
pub spec fn Layers.stand_for(self, recorded: [Vote]) -> Bool {
  (every vote in recorded { @bounds(vote) }) and every vote: Vote {
    if @keeps(vote) { recorded.has(vote) }
  }
}

pub spec fn Layers.are_behind(self, vote: Vote) -> Bool {
  model.are_behind(@recent.steps(), vote)
    and model.are_behind(@settled.first().steps(), vote)
    and model.are_behind(@settled.second().steps(), vote)
}

pub spec fn Layers.recent_ends_at(self, round: Round) -> Bool {
  model.ends_at(@recent.steps(), round)
}

// Whether the vote is the newest recent one, and the layers would stand for the others without it.
pub spec fn Layers.can_give_back(self, vote: Vote, overtaken: Round, earlier: [Vote]) -> Bool {
  left = model.given_back(@recent.steps(), overtaken)
  model.is_newest(@recent.steps(), vote)
    and model.can_give_back(@recent.steps(), overtaken)
    and (every other in earlier {
      (has_within(left, other) or @settled.has_within(other))
        and (has_around(left, other) or @settled.has_around(other))
    })
    and every other: Vote {
      if keeps(left, other) or @settled.keeps(other) { earlier.has(other) }
    }
}
