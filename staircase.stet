// A compact history of one validator's votes, which catches a new vote that conflicts with an old
// one.
//
//     var history = History.new()
//     history.record(Vote { start: 10, target: 11 })
//     if history.check(Vote { start: 9, target: 12 }) is :refused(conflict) { … }

pub module

import ./src/counts
import ./src/envelopes { Envelope }
import ./src/layers { Layers }
import ./src/model
import ./src/neighbors { Neighbors }
import ./src/saving
import ./src/shelves { Shelves }
import ./src/stairs { Stairs, closed }
import ./src/store as stores { Store }
import ./src/votes { is_penalized, is_truthful }

pub type Round = votes.Round
pub type Vote = votes.Vote
pub type Reason = votes.Reason
pub type Conflict = votes.Conflict
pub type Clash = votes.Clash
pub type LoadError = saving.LoadError

pub type Verdict = clear | refused(Conflict)

// A history is one store until it holds two votes that conflict. This takes no more room than the
// store alone.
type Body = single(Store) | layered(Box<Layers>)

// A vote usually starts where the one before ended, and ends a round later. A streak of those only
// moves `streak_end` on from the stairs' `open_end`, and the stairs hear of it when it's broken.
// The body is boxed so that the streaks of thousands of histories stay in the processor's cache.
pub type History {
  streak_end: Round,
  // While the last vote that was recorded can be taken back, this is the target that it overtook.
  // The body may have dropped that one, if the two votes share their start.
  overtaken: Round? = none,
  body: Box<Body>,
  // Every vote that's held: loaded, recorded, taken in or merged in, and not taken back. Only
  // proofs have this list, so it takes no memory.
  pub readonly recorded: ProofOnly<List<Vote>>,
}
  claim @body.stands_for(@recorded, @streak_end)

  // A vote that can be taken back is the last of them, and came after all the others.
  claim if @overtaken is some(round) {
    earlier = but_last(@recorded)
    @recorded.last() is some(vote)
      and model.follows_all(vote, earlier)
      and @body.can_give_back(vote, round, earlier)
  }

// Whether each of the votes is stored, or has one stored vote within it and one around it, and no
// other is stored.
spec fn Body.stands_for(self, recorded: [Vote], streak_end: Round) -> Bool {
  match self {
    :single(store) => store.is_valid(streak_end) and store.stands_for(recorded, streak_end)
    :layered(layers) => streak_end == closed and layers.is_valid() and layers.stand_for(recorded)
  }
}

spec fn Body.can_give_back(self, vote: Vote, overtaken: Round, earlier: [Vote]) -> Bool {
  match self {
    :single(_) => model.is_latest_target(overtaken, earlier)
    :layered(layers) => layers.can_give_back(vote, overtaken, earlier)
  }
}

spec fn but_last(votes: [Vote]) -> [Vote] { votes[..max(votes.size - 1, 0)] }

// Whether `take_back` would return a vote.
pub spec fn History.can_take_back(self) -> Bool { @overtaken is not none }

// Whether two histories differ in nothing but the chance to take back.
pub spec fn History.is_stored_as(self, other: History) -> Bool {
  @recorded == other.recorded and @streak_end == other.streak_end and identical(@body, other.body)
}

// Whether a vote is neither late nor a repeat.
pub spec fn ends_after(vote: Vote, recorded: [Vote]) -> Bool {
  every other in recorded { other.target < vote.target }
}

// Whether a vote strictly encloses one of these, lies strictly inside one, or differs from one with
// the same target.
pub spec fn conflicts(vote: Vote, recorded: [Vote]) -> Bool {
  any other in recorded { is_penalized(vote, other) }
}

// Whether a refusal is of this vote, names one of these, and says truly how the two conflict.
pub spec fn is_fair(conflict: Conflict, vote: Vote, recorded: [Vote]) -> Bool {
  conflict.refused == vote and recorded.has(conflict.recorded) and is_truthful(conflict)
}

// Whether a vote of mine conflicts with one of theirs.
pub spec fn have_conflict(mine: [Vote], theirs: [Vote]) -> Bool {
  any vote in mine { conflicts(vote, theirs) }
}

// Whether a clash names a vote of mine and then one of theirs, and says truly how they conflict.
pub spec fn is_real(clash: Clash, mine: [Vote], theirs: [Vote]) -> Bool {
  mine.has(clash.first) and theirs.has(clash.second) and clash.is_true()
}

pub fn History.new() -> History {
  claim result.recorded == [] and not result.can_take_back()

  History.of(Stairs.new())
}

fn History.of(take stairs: Stairs) -> History {
  proved require stairs.is_valid()
  claim result.recorded == model.corners(stairs.steps()) and not result.can_take_back()
  claim not have_conflict(result.recorded, result.recorded)

  proof model.covered_votes_agree(stairs.steps())
  proof model.rising_ends(stairs.steps())
  recorded: ProofOnly<List<Vote>> = proof_only(model.corners(stairs.steps()))
  History { streak_end: stairs.open_end(), body: Box.of(:single(Store.of(stairs))), recorded }
}

fn History.of_layers(take layers: Layers, recorded: ProofOnly<List<Vote>>) -> History {
  proved require layers.is_valid() and layers.stand_for(recorded)
  claim result.recorded == recorded and not result.can_take_back()

  History { streak_end: closed, body: Box.of(:layered(Box.of(layers))), recorded }
}

// Says whether a vote conflicts with a held one, and doesn't record it. Before you sign a vote,
// call `record` instead, or two votes that conflict with each other could both be cleared.
pub fn History.check(self, vote: Vote) -> Verdict {
  claim never panics
  claim terminates
  claim (result is :refused(_)) == conflicts(vote, @recorded)
  claim if result is :refused(conflict) { is_fair(conflict, vote, @recorded) }

  :refused(@body.find_conflict(vote, @streak_end, @recorded) else return :clear)
}

inline fn Body.find_conflict(
  self,
  vote: Vote,
  streak_end: Round,
  recorded: ProofOnly<List<Vote>>,
) -> Conflict? {
  proved require @stands_for(recorded, streak_end)

  match self {
    :single(store) => store.find_conflict(vote, streak_end, recorded)
    :layered(layers) => layers.find_conflict(vote, recorded)
  }
}

inline fn History.neighbors(self, round: Round) -> Neighbors {
  claim result.are_right(@recorded, round) and result.break_ties(@recorded)

  match @body.value {
    :single(store) => {
      found = store.neighbors(round, @streak_end)

      // The store has only recorded votes, and leaves out only those that can't be a neighbor.
      proof stores.neighbors_are_right(store, @streak_end, @recorded, found, round)
      proof stores.has_no_conflict(store, @streak_end, @recorded)
      found
    }
    :layered(layers) => layers.neighbors(round, @recorded)
  }
}

// Records a vote, unless it conflicts with a held one. Votes may come in any order. A refusal ends
// the chance to take back the vote before, and changes nothing else.
pub inline fn History.record(edit self, vote: Vote) fails Conflict {
  // The exceptions only count pages, bytes and votes.
  claim never panics except [counts.plus, Shelves.heap_size, Store.could_use_backlog]
  claim terminates
  claim fails == conflicts(vote, old @recorded)
  claim fails == ((old self).check(vote) is :refused(_))
  claim if fails conflict {
    is_fair(conflict, vote, @recorded) and @is_stored_as(old self)
  }

  claim if fails conflict { (old self).check(vote) == :refused(conflict) }
  claim if succeeds { @recorded == old @recorded + [vote] }
  claim @can_take_back() == (succeeds and ends_after(vote, old @recorded))

  overtaken = @body.record(vote, edit @streak_end, @recorded) catch conflict {
    @overtaken = none
    fail conflict
  }

  @overtaken = overtaken
  @recorded = proof_only(@recorded + [vote])
}

// Adds a vote, or fails and changes nothing. Returns the target that the vote overtook, if it came
// after all the others. A vote that continues the streak doesn't even read the body.
inline fn Body.record(
  edit self,
  vote: Vote,
  edit streak_end: Round,
  earlier: ProofOnly<List<Vote>>,
) -> Round? fails Conflict {
  proved require @stands_for(earlier, streak_end)
  claim fails == conflicts(vote, earlier)
  claim if fails conflict {
    identical(self, old self)
      and streak_end == old streak_end
      and (old self).find_conflict(vote, old streak_end, earlier) == conflict
  }

  claim if succeeds {
    @stands_for(earlier + [vote], streak_end)
      and (result is not none) == model.follows_all(vote, earlier)
      and if result is some(round) { @can_give_back(vote, round, earlier) }
  }

  if vote.start == streak_end and vote.target - vote.start == 1 {
    proof if self is :single(store) {
      stores.streak_grows(store, streak_end, vote)
      stores.last_step_leads(store, streak_end, earlier, vote)
    }

    return replace(edit streak_end, vote.target)
  }

  match edit self {
    :single(store) => store.record(vote, edit streak_end, earlier)
    :layered(layers) => layers.record(vote, earlier)
  }
}

// Removes the vote that the last `record` added, and returns it. This is for when its save couldn't
// be stored. Never call it once the signer has been given that vote.
//
// Returns none, and changes nothing, if that vote was refused, late or a repeat, if there's been a
// `take_back`, a `take_in` or a `merge` since, or if the history is new or just loaded.
pub fn History.take_back(edit self) -> Vote? {
  claim never panics
  claim terminates
  claim (result is not none) == (old self).can_take_back() and not @can_take_back()
  claim if result is some(vote) {
    old @recorded == @recorded + [vote] and not @recorded.has(vote)
  } else {
    identical(self, old self)
  }

  overtaken = try @overtaken
  earlier: ProofOnly<List<Vote>> = proof_only(but_last(@recorded))
  added: ProofOnly<Vote> = proof_only(@recorded[@recorded.size - 1])
  vote = match edit @body.value {
    :single(store) => store.take_back(overtaken, edit @streak_end, earlier, added)
    :layered(layers) => layers.take_back(overtaken, earlier, added)
  }

  @overtaken = none
  @recorded = earlier
  vote
}

// Holds a vote that's already signed, even if it conflicts, and returns what `check` would have
// just before. Never sign a vote because this took it.
pub fn History.take_in(edit self, vote: Vote) -> Verdict {
  // The exceptions are `record`'s.
  claim never panics except [counts.plus, Shelves.heap_size, Store.could_use_backlog]
  claim terminates
  claim @recorded == old @recorded + [vote] and not @can_take_back()
  claim (result is :refused(_)) == conflicts(vote, old @recorded)
  claim if result is :refused(conflict) { is_fair(conflict, vote, old @recorded) }
  claim result == (old self).check(vote)

  @record(vote) catch conflict {
    @hold_in_layers(vote)
    return :refused(conflict)
  }

  @overtaken = none
  :clear
}

// Holds a vote that was refused. A store can't, so it becomes layers.
inline fn History.hold_in_layers(edit self, vote: Vote) {
  proved require not @can_take_back()
  claim @recorded == old @recorded + [vote] and not @can_take_back()

  recorded: ProofOnly<List<Vote>> = proof_only(@recorded + [vote])
  match edit @body.value {
    :single(store) => {
      var layers = Layers.of(store.to_stairs(@streak_end), Stairs.new())
      layers.add(vote, @recorded)
      self = History.of_layers(layers, recorded)
    }
    :layered(layers) => {
      layers.add(vote, @recorded)
      @recorded = recorded
    }
  }
}

// Holds every vote of another history too, even those that conflict. Returns one of mine and one of
// theirs that do, if there are any. Nothing here can tell if the other is another validator's.
pub fn History.merge(edit self, other: History) -> Clash? {
  claim never panics
  claim terminates
  claim @recorded == old @recorded + other.recorded and not @can_take_back()
  claim (result is not none) == have_conflict(old @recorded, other.recorded)
  claim if result is some(clash) { is_real(clash, old @recorded, other.recorded) }

  @overtaken = none
  if @try_merge_stores(other) { return none }

  (mine, theirs) = (@envelope(), other.envelope())
  both = mine.join(theirs)
  recorded: ProofOnly<List<Vote>> = proof_only(@recorded + other.recorded)

  // An envelope has most votes twice, so it may take more room than the layers that it came from.
  if both.is_same(mine) and edit @body.value is :layered(layers) {
    layers.note_merge()
    @recorded = recorded
  } else {
    self = History.of_layers(Layers.of(take both.inner, take both.outer), recorded)
  }

  clash = mine.clash_with(theirs)
  prove if clash is some(found) {
    is_real(found, old @recorded, other.recorded)
      and is_penalized(found.first, found.second)
      and conflicts(found.first, other.recorded)
  }

  clash
}

// Merges two histories if there's no conflict in either or between them. Otherwise returns false,
// and changes nothing.
fn History.try_merge_stores(edit self, other: History) -> Bool {
  proved require not @can_take_back()
  claim not @can_take_back()
  claim if result {
    @recorded == old @recorded + other.recorded and not have_conflict(old @recorded, other.recorded)
  } else {
    identical(self, old self)
  }

  :single(theirs) = other.body.value else return false
  :single(store) = edit @body.value else return false
  if not store.try_merge(theirs.to_stairs(other.streak_end), edit @streak_end) { return false }

  proof stores.has_no_conflict(store, @streak_end, @recorded + other.recorded)
  @recorded = proof_only(@recorded + other.recorded)
  true
}

fn History.envelope(self) -> Envelope {
  claim result.is_valid() and result.stands_for(@recorded)
  claim if @body.value is :layered(layers) {
    every vote: Vote { result.bounds(vote) == layers.bounds(vote) }
  }

  match @body.value {
    :single(store) => Envelope.of(store.to_stairs(@streak_end))
    :layered(layers) => layers.envelope()
  }
}

// Returns two held votes that conflict, if there are any.
pub fn History.find_clash(self) -> Clash? {
  claim never panics
  claim terminates
  claim (result is not none) == have_conflict(@recorded, @recorded)
  claim if result is some(clash) { is_real(clash, @recorded, @recorded) }

  proof if @body.value is :single(store) { stores.has_no_conflict(store, @streak_end, @recorded) }
  if @body.value is :single(_) { return none }
  all = @envelope().to_stairs() catch clash { return clash }
  proof model.covered_votes_agree(all.steps())
  none
}

// Of the held votes that start after the round, returns the one with the earliest target, or the
// last to start if several share it. A vote that starts at the round has to end before it does.
pub fn History.earliest_later(self, round: Round) -> Vote? {
  claim never panics
  claim terminates
  claim if result is some(found) { found.start > round and @recorded.has(found) }
  claim every vote in @recorded {
    if vote.start > round { result is some(found) and found.target <= vote.target }
  }

  claim every vote in @recorded {
    if result is some(found) and vote.target == found.target { vote.start <= found.start }
  }

  @neighbors(round).earliest_later
}

// Of the held votes that start before the round, returns the one with the latest target, or the
// first to start if several share it. A vote that starts at the round has to end after it does.
pub fn History.latest_earlier(self, round: Round) -> Vote? {
  claim never panics
  claim terminates
  claim if result is some(found) { found.start < round and @recorded.has(found) }
  claim every vote in @recorded {
    if vote.start < round { result is some(found) and found.target >= vote.target }
  }

  claim every vote in @recorded {
    if result is some(found) and vote.target == found.target { vote.start >= found.start }
  }

  @neighbors(round).latest_earlier
}

// The bytes that the history's packed runs and any backlog or layers take, beyond the fixed size
// of a History. The lists that hold them may also have a little spare capacity.
pub fn History.heap_size(self) -> Int {
  match @body.value {
    :single(store) => store.heap_size()
    :layered(layers) => layers.heap_size()
  }
}

// Returns the whole history, with a checksum. The same votes always give the same bytes.
pub fn History.to_bytes(self) -> List<u8> {
  // The exceptions only count pages and bytes.
  claim never panics except [counts.plus, Stairs.most_entry_bytes, saving.most_bytes]
  claim terminates
  claim if have_conflict(@recorded, @recorded) {
    saving.saved_envelope(result) is some((inner, outer)) and model.bound(inner, outer, @recorded)
  } else {
    saving.saved_steps(result) is some(steps) and model.stand_for(steps, @recorded)
  }

  match @body.value {
    :single(store) => {
      proof stores.has_no_conflict(store, @streak_end, @recorded)
      if store.merged() is some(merged) { return saving.save(merged, merged.open_end()) }
      saving.save(store.stairs, @streak_end)
    }
    :layered(layers) => {
      envelope = layers.envelope()

      // Layers only lack a conflict if they were loaded from made-up bytes.
      stairs = envelope.to_stairs() catch _ { return saving.save_envelope(envelope) }
      proof model.covered_votes_agree(stairs.steps())
      saving.save(stairs, stairs.open_end())
    }
  }
}

// Reads what `to_bytes` wrote. If it fails, don't carry on with an empty history, which would
// clear any vote.
pub fn History.from_bytes(saved: [u8]) -> History fails LoadError {
  claim never panics
  claim terminates
  claim if succeeds { saving.is_sealed(saved) and not result.can_take_back() }
  claim if succeeds and not saving.is_envelope(saved) {
    not have_conflict(result.recorded, result.recorded)
  }

  claim if saving.saved_steps(saved) is some(steps) {
    succeeds and result.recorded == model.corners(steps)
  }

  claim if saving.saved_envelope(saved) is some((inner, outer)) {
    succeeds and result.recorded == model.corners(inner) + model.corners(outer)
  }

  if not saving.is_envelope(saved) { return History.of(saving.load(saved)) }
  (inner, outer) = saving.load_envelope(saved) else fail :damaged
  recorded: ProofOnly<List<Vote>> =
    proof_only(model.corners(inner.steps()) + model.corners(outer.steps()))

  // Copies don't have the spare room that the lists of pages gained as they were read.
  History.of_layers(Layers.of(copy inner, copy outer), recorded)
}
