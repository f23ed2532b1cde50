// The two staircases of a set of votes that don't conflict.
//
// However the votes came, the pages hold just the entries that a Writer would give for them.

part proofs/stairs

import ./drafts { Draft, append }
import ./entries { Entry, Shape, plain_shape, usual_stretch }
import ./format { is_whole, rounds_in, steps_in }
import ./marks { Mark, Walk }
import ./model {
  ExactStep, is_added, is_clear, is_filled, is_rising, is_spliced, plain_steps, with_vote,
}
import ./neighbors { Neighbors }
import ./overlay { Overlay }
import ./pages { Filling }
import ./rewrites { Change, Rewrite }
import ./runs { Run, Step, steps_of }
import ./sheets
import ./shelves { Place, Shelves, at_place }
import ./short
import ./votes { Round, Vote }
import ./writer { Finished, Writer }

pub type Stairs { overlay: Overlay, pub readonly shelves: Shelves }

// No plain step can start at the last round.
pub const closed = u64.max_value()

pub fn Stairs.new() -> Stairs {
  claim result.is_valid() and result.steps() == []

  Stairs.starting_at(0)
}

// The first step that's pushed has to start at this round.
fn Stairs.starting_at(round: Round) -> Stairs {
  claim result.is_valid() and result.steps() == [] and result.shelves.origin() == round

  Stairs { overlay: Overlay { writer: Writer.at(round) }, shelves: Shelves.new(round) }
}

inline fn Stairs.is_empty(self) -> Bool {
  proved require @is_joined()
  claim result == (@steps().size == 0)

  @overlay.is_empty() and @shelves.is_empty()
}

pub fn Stairs.heap_size(self) -> Int { @shelves.heap_size() }

pub fn Stairs.first_start(self) -> Round? {
  proved require @is_intact()
  claim if result is some(start) {
    @steps().size > 0 and start == @steps()[0].start
  } else {
    @steps().size == 0
  }

  if @is_empty() { none } else { @shelves.first_base() }
}

pub fn Stairs.page_count(self) -> Int { @shelves.page_count() }

// Counts the pages that end between two rounds.
pub fn Stairs.pages_between(self, from: Round, to: Round) -> Int {
  proved require @is_valid()

  @shelves.pages_before(to) - @shelves.pages_before(from)
}

// The overlay adds at most two entries to those in the pages.
pub fn Stairs.most_entry_bytes(self) -> Int { (@shelves.page_count() + 2) * pages.capacity }

// Appends every entry, and returns the number of plain steps that come after the last.
pub fn Stairs.write_entries(self, streak_end: Round, edit out: List<u8>) -> u64 {
  proved require @is_valid() and @allows(streak_end) and @steps().size > 0
  claim never panics
  claim out.size >= old out.size
    and out[..old out.size] == old out
    and is_whole(out[old out.size..])
  claim format.steps_and_plain(out[old out.size..], @steps()[0].start, result)
    == @steps_to(streak_end)

  proof model.rising_ends(@steps())
  proof sheets.as_codes(@shelves.sheets(), @shelves.origin())
  from: ProofOnly<Int> = proof_only(out.size)
  origin: ProofOnly<Round> = proof_only(u64(@shelves.origin()))
  @shelves.copy_to(edit out)
  prove out[from..] == sheets.codes_on(@shelves.sheets())
  var overlay = @overlay_to(streak_end)
  if overlay.write_top() is some(done) { append(done, edit out, from, origin) }
  prove steps_in(out[from..], origin) + overlay.writer.steps() == @steps_to(streak_end)
  if overlay.writer.flush() is some(done) { append(done, edit out, from, origin) }
  overlay.writer.plain()
}

// Whether the two have the same steps, wherever their pages end.
pub fn Stairs.is_same(self, other: Stairs) -> Bool {
  proved require @is_valid() and other.is_valid()
  claim if result { @steps() == other.steps() }

  if @first_start() != other.first_start() { return false }
  if @is_empty() { return true }
  var mine = List<u8>(), theirs = List<u8>()
  @write_entries(@open_end(), edit mine) == other.write_entries(other.open_end(), edit theirs)
    and mine == theirs
}

// Returns the round from which a caller may count a streak of plain steps by itself. The methods
// that take a `streak_end` treat the steps up to it as if they were here.
pub fn Stairs.open_end(self) -> Round {
  proved require @is_valid()
  claim never panics
  claim @allows(result) and @steps_to(result) == @steps()

  if @overlay.is_open() { @overlay.writer.end } else { closed }
}

pub fn Stairs.extend_to(edit self, streak_end: Round) {
  proved require @is_valid() and @allows(streak_end)
  claim @is_valid() and @steps() == (old self).steps_to(streak_end)

  proof streak_rises(self, streak_end)
  @overlay = @overlay_to(streak_end)
}

// Makes `open_end` return `closed` until the next vote is added. There has to be a vote.
pub fn Stairs.close(edit self) {
  proved require @is_valid() and @steps().size > 0
  claim never panics
  claim @is_valid() and @steps() == (old self).steps() and @is_closed()

  if @overlay.top is none { @overlay.top = @pop() }
}

inline fn Stairs.overlay_to(self, streak_end: Round) -> Overlay {
  spec steps = @steps_to(streak_end)
  proved require @is_valid() and @allows(streak_end)
  claim never panics
  claim result.writer.is_valid() and result.writer.written == @overlay.writer.written
  claim result.top_follows()
    and @shelves.steps() + result.steps() == steps
    and result.knows_newest(steps)
  claim result.top is not none
    or steps.size == 0
    or result.writer.end == steps[steps.size - 1].latest

  proof model.rising_ends(@steps())
  proof parts(self)
  var overlay = @overlay
  if @overlay.is_open() { overlay.writer.end = streak_end }

  overlay
}

// Adds the streak and then the vote, if the vote comes after one missed round or keeps the start of
// the streak's last step. Otherwise returns false, and changes nothing.
pub inline fn Stairs.try_add_usual(edit self, vote: Vote, streak_end: Round) -> Bool {
  proved require @is_valid() and @allows(streak_end)
  claim never panics
  claim result or identical(self, old self)
  claim if result {
    @is_valid()
      and @allows(vote.target)
      and streak_end < vote.target
      and is_added((old self).steps_to(streak_end), vote, @steps_to(vote.target))
  }

  // The two cases come at random, so they're told apart without a branch.
  span = vote.target - vote.start
  if streak_end == closed or vote.target <= streak_end or not (1 <= span <= 2) { return false }
  width = span - 1
  written = @overlay.writer.written
  if vote.target - streak_end != 2 - width or streak_end - written <= width { return false }

  entry = Entry {
    plain: streak_end - written - width,
    shape: Shape { rise: 2 - width, span: 1, width },
  }

  spec steps = @steps_to(streak_end)
  proof {
    parts(self)
    streak_rises(self, streak_end)
    model.plain_join(written, @overlay.writer.end, streak_end)
    model.plain_join(written, streak_end - 1, streak_end)
    prove steps == @shelves.steps() + plain_steps(written, streak_end)
    model.add_last(steps, vote)
    model.with_vote_rises(steps, vote)
    prove with_vote(steps, vote) == @shelves.steps() + entry.exact().steps(written) by {
      cases width
    }
  }

  @shelves.push_usual(entry, written)
  @overlay.writer = Writer { written: vote.target, end: vote.target, last_shape: entry.shape }
  prove @steps() == with_vote(steps, vote) and @steps_to(vote.target) == @steps()
  true
}

// Adds a vote of one round that ends at the first start, if it's quick to do.
pub inline fn Stairs.try_prepend(edit self, vote: Vote, streak_end: ProofOnly<Round>) -> Bool {
  proved require @is_valid() and @allows(streak_end) and vote.target == vote.start + 1
  claim never panics
  claim if result { @has_taken(old self, vote, streak_end) } else { identical(self, old self) }

  spec steps = @steps()
  edit writer = @overlay.writer
  if @shelves.is_empty() and vote.target == writer.written and writer.plain() > 0 {
    proof unfold plain_steps(vote.start, writer.end)
    writer.written = vote.start
    @shelves = Shelves.new(vote.start)
  } else if not @shelves.try_prepend(vote) {
    return false
  }

  proof model.fill_between([], steps, vote)
  proof stay_valid_if_filled(old self, self, vote, streak_end)
  true
}

// Adds a vote of one round that fills a missed round or is a repeat, if it's quick to do.
pub inline fn Stairs.try_fill(edit self, vote: Vote, streak_end: Round) -> Filling {
  proved require @is_valid() and @allows(streak_end) and vote.target == vote.start + 1
  claim if result is :not_done | :repeated { identical(self, old self) }
  claim result is :not_done or @has_taken(old self, vote, streak_end)

  spec steps = @steps_to(streak_end)
  proof parts(self)
  proof streak_rises(self, streak_end)
  if vote.start >= @overlay.writer.written {
    if streak_end == closed or vote.target > streak_end { return :not_done }
    prove steps[@shelves.steps().size + vote.start - @overlay.writer.written] == model.step_of(vote)
    return :repeated
  }

  filling = @shelves.try_fill(vote, @overlay.writer.count == 0)
  if filling is :freed(freed) { @overlay.writer.written -= freed }
  proof if filling is :repeated { model.repeat_is_clear(steps, vote) }
  proof if filling is :done | :freed(_) {
    filled = @shelves.steps() + plain_steps(@shelves.end(), (old @shelves).end())
    model.fill_within([], (old @shelves).steps(), (old @overlay).steps(), vote, filled)
    model.plain_join(@shelves.end(), (old @shelves).end(), @overlay.writer.end)
    stay_valid_if_filled(old self, self, vote, streak_end)
  }

  filling
}

// Appends a run, which has to start and end later than every vote here.
pub fn Stairs.push(edit self, run: Run) {
  proved require @is_intact() and is_rising(@steps() + run.steps())
  claim never panics
  claim @is_valid() and @steps() == (old self).steps() + run.steps()

  if @is_empty() { self = Stairs.starting_at(run.first.start) }
  @write_top()
  proof parts(self)
  proof model.rising_split(@steps(), run.steps())
  (first, repeated) = @overlay.writer.shapes_of(run)
  spec others = repeated.steps(run.first.latest, run.repeats)
  prove @steps() + run.steps() == @steps() + [run.first.exact()] + others
  @push_steps(first, 1)
  if run.repeats > 0 { @push_steps(repeated, run.repeats) }
}

inline fn Stairs.push_steps(edit self, shape: Shape, count: u64) {
  spec pushed = shape.steps(old @overlay.writer.end, count)
  proved require @is_intact()
    and @overlay.top is none
    and count > 0
    and is_rising(@steps() + pushed)
  proved require @steps().size > 0 or pushed[0].start == @shelves.origin()
  claim never panics
  claim @is_valid() and @overlay.top is none and @steps() == (old self).steps() + pushed
  claim @overlay.writer.end == pushed[count - 1].latest

  proof parts(self)
  proof model.spaced_after(@steps(), pushed[0], shape.rise + shape.width, count)
  proof model.rising_ends(pushed)
  if @overlay.writer.push(shape, count) is some(done) { @shelves.push(done.entry, done.base) }
  prove @steps() == (old self).steps() + pushed
}

inline fn Stairs.write_top(edit self) {
  proved require @is_intact()
  claim never panics
  claim @is_intact() and @steps() == (old self).steps() and @overlay.top is none
  claim @shelves.origin() == (old @shelves).origin()

  proof parts(self)
  if @overlay.write_top() is some(done) { @shelves.push(done.entry, done.base) }
}

// Appends some usual entries from outside just as they are, and returns where they end. If it does,
// the next step that's pushed has to be a plain one. The last step mustn't have ended at its start.
pub fn Stairs.copy_usual(edit self, bytes: [u8], edit at: Int) -> Round? {
  spec before = (old self).steps()
  spec base = before[before.size - 1].latest
  proved require @is_intact() and 0 <= at <= bytes.size
  proved require before.size > 0 and before[before.size - 1].start < base
  claim result is not none or (identical(self, old self) and at == old at)
  claim if result is some(end) {
    @is_intact()
      and old at < at < bytes.size
      and short.code_plain_steps(bytes[at]) > 0
      and is_whole(bytes[old at..at])
      and end == base + rounds_in(bytes[old at..at])
      and @steps() == before + steps_in(bytes[old at..at], base)
      and @steps().last() is some(last)
      and last.start < last.latest == end
  }

  if bytes.size - at < 64 or @overlay.top is not none or @overlay.writer.plain() > 0 { return none }
  var stretch = usual_stretch(bytes[at..], @shelves.room())
  if stretch.size == 0 { stretch = usual_stretch(bytes[at..], pages.capacity) }
  if stretch.size == 0 { return none }

  from = @overlay.writer.end
  end = try from.checked_add(stretch.rounds)
  codes = bytes[at..at + stretch.size]
  proof parts(self)
  proof short.usual_is_sound(bytes[at..], stretch.size, from)
  prove bytes[at..][..stretch.size] == codes and from == base
  proof model.rising_join(before, steps_in(codes, from))

  if @overlay.writer.flush() is some(done) { @shelves.push(done.entry, done.base) }
  prove @shelves.steps() == before
  @shelves.push_bytes(codes, from)
  @overlay.writer = Writer.at(end)
  prove @steps() == before + steps_in(codes, from)
  at += stretch.size
  end
}

// Adds a vote, which must not conflict with those that are here.
pub fn Stairs.add(edit self, vote: Vote) {
  spec steps = (old self).steps()
  proved require @is_valid() and is_clear(steps, vote)
  claim @is_valid() and @steps() == with_vote(steps, vote)

  proof model.with_vote_rises(steps, vote)
  if @is_empty() {
    proof unfold with_vote(steps, vote)
    prove steps + Run { first: Step.of(vote) }.steps() == with_vote(steps, vote)
    @push(Run { first: Step.of(vote) })
    return
  }

  proof parts(self)
  proof model.rising_ends(steps)
  newest = @overlay.newest()
  prove newest.start == steps[steps.size - 1].start
    and newest.target == steps[steps.size - 1].latest
  if vote.start < newest.start { return @rewrite(:insert(vote)) }

  proof model.add_last(steps, vote)
  if vote.start > newest.start {
    @write_top()
    proof parts(self)
    if @overlay.push(Step.of(vote)) is some(done) { @shelves.push(done.entry, done.base) }
  } else if vote != newest {
    @overlay.top = (@overlay.top else @pop()).widened_to(vote.target)
  } else {
    proof model.repeat_is_clear(steps, vote)
  }

  prove @steps() == with_vote(steps, vote)
}

// Puts in a run, and drops the steps that would otherwise conflict with it or be among its own.
pub fn Stairs.splice(edit self, run: Run) {
  spec steps = (old self).steps()
  proved require @is_valid() and is_rising(run.steps())
  claim @is_valid() and is_spliced(steps, run.steps(), @steps())

  proof model.rising_ends(steps)
  newest = @newest(@open_end()) else return @push(run)
  if newest.start < run.first.start and newest.target < run.first.earliest { return @push(run) }
  @rewrite(:splice(run))
}

// Removes the vote with the latest target, and returns it. If it shares its start, its step doesn't
// say which vote is then the latest, so that one's target has to be given.
pub fn Stairs.take_back(edit self, overtaken: Round) -> Vote {
  spec steps = (old self).steps()
  proved require @is_valid() and model.can_give_back(steps, overtaken)
  claim never panics
  claim @is_valid() and @steps() == model.given_back(steps, overtaken)
  claim model.is_newest(steps, result)

  proof parts(self)
  proof model.rising_ends(steps)
  newest = @overlay.newest()
  before = @neighbors(newest.start, @open_end()).latest_earlier
  last = @overlay.top.take() else @pop()
  proof model.rising_split(@steps(), [last.exact()])

  // A writer that has given up a step may not know the one before, so that one goes on top.
  if last.earliest < last.latest {
    @overlay.top = Step { ..last, latest: overtaken }
  } else if before is some(vote) {
    @overlay.top = @pop_by_rewriting(vote.start)
  } else {
    self = Stairs.new()
  }

  newest
}

// The vote with the latest target.
pub fn Stairs.newest(self, streak_end: Round) -> Vote? {
  spec steps = @steps_to(streak_end)
  proved require @is_valid() and @allows(streak_end)
  claim never panics
  claim if result is some(vote) {
    steps.last() is some(last) and last.start == vote.start and last.latest == vote.target
  } else {
    steps.size == 0
  }

  proof parts(self)
  proof streak_rises(self, streak_end)
  if @is_empty() { return none }

  // Going through `overlay_to` would copy the stairs, for every vote that isn't a usual one.
  if streak_end > @overlay.writer.end and @overlay.is_open() {
    Vote { start: streak_end - 1, target: streak_end }
  } else {
    @overlay.newest()
  }
}

// Whether a plain step starts at the round. It may be false for one that does.
pub fn Stairs.has_plain(self, round: Round) -> Bool {
  proved require @is_joined()
  claim if result { @steps().has(model.plain_step(round)) }

  @shelves.has_plain(round)
}

pub fn Stairs.neighbors(self, round: Round, streak_end: Round) -> Neighbors {
  spec steps = @steps_to(streak_end)
  spec none_yet = Neighbors {}
  proved require @is_valid() and @allows(streak_end)
  claim never panics
  claim result.extend(none_yet, steps, round)

  spec recent_steps = @overlay_to(streak_end).steps()
  proof streak_rises(self, streak_end)
  proof model.rising_split(@shelves.steps(), recent_steps)
  if round > @shelves.last_base {
    var recent = Neighbors {}
    @overlay_to(streak_end).find_neighbors(round, edit recent)
    if recent.latest_earlier is not none {
      proof neighbors.skip_earlier(none_yet, @shelves.steps(), recent_steps, recent, round)
      return recent
    }
  }

  var found = @shelves.neighbors(round)
  if found.earliest_later is none {
    @overlay_to(streak_end).find_neighbors(round, edit found)
  } else {
    proof neighbors.skip_later(none_yet, @shelves.steps(), recent_steps, found, round)
  }

  found
}

// Of the votes that start at the round or after it, returns the first to end.
pub fn Stairs.first_from(self, round: Round) -> Vote? {
  proved require @is_valid()
  claim if result is some(vote) { vote.start >= round and model.keeps(@steps(), vote) }
  claim every step in @steps() {
    if step.start >= round { result is some(vote) and vote.target <= step.earliest }
  }

  if round > 0 { return @neighbors(round - 1, @open_end()).earliest_later }
  proof model.rising_ends(@steps())
  var walk = @walk_from(@first_mark())
  walk.next(@shelves)?.first.earliest_vote()
}

// Of those that start at the round or before it, returns the last to end.
pub fn Stairs.last_up_to(self, round: Round) -> Vote? {
  proved require @is_valid()
  claim if result is some(vote) { vote.start <= round and model.keeps(@steps(), vote) }
  claim every step in @steps() {
    if step.start <= round { result is some(vote) and vote.target >= step.latest }
  }

  if round < u64.max_value() { return @neighbors(round + 1, @open_end()).latest_earlier }
  @newest(@open_end())
}

// Makes a change among the steps, by writing the entries around it again. A vote that's inserted
// has to start before the newest.
fn Stairs.rewrite(edit self, change: Change) {
  spec steps = (old self).steps()
  proved require @is_valid() and change.fits(steps)
  proved require if change is :insert(vote) { vote.start < steps[steps.size - 1].start }
  claim @is_valid() and change.gives(steps, @steps())

  proof parts(self)
  proof model.rising_ends(steps)
  from = Mark.before(@shelves, change.first_vote())
  var rewrite = @begin_rewrite(from, change)
  spec in_pages = @shelves.steps()
  if rewrite.try_finish_in_pages(edit @shelves, from) {
    proof rewrites.rest_is_kept(change, in_pages, @shelves.steps(), @overlay.steps())
    proof rewrites.starts_right(change, steps, @steps())
    proof if change is :insert(vote) { stay_valid(old self, self, vote) }
    return
  }

  spec var seen = in_pages + @overlay.writer.steps()
  prove steps == seen + @overlay.top_steps()
  if @overlay.writer.held() is some(held) { rewrite.write(held, proof_only(in_pages)) }

  // The top step is the newest, so only a splice can reach it.
  if change is :splice(_) and @overlay.top.take() is some(top) {
    rewrite.write(Run { first: top }, proof_only(seen))
    spec seen = steps
  }

  rewrite.finish(proof_only(seen))
  proof if change is :insert(vote) { model.with_vote_before(seen, @overlay.top_steps(), vote) }
  @end_with(from.place, rewrite.draft)
  prove change.gives(steps, @steps())
  proof if change is :insert(vote) { stay_valid(old self, self, vote) }
  proof rewrites.starts_right(change, steps, @steps())
}

inline fn Stairs.begin_rewrite(self, from: Mark, change: Change) -> Rewrite {
  proved require @is_intact() and change.fits(@steps())
  proved require from.is_on(@shelves) and change.follows(from.done(@shelves))
  claim result.steps == @steps() and result.change == change and result.stage is :before
  claim result.has_copied(from.done(@shelves))
  claim result.draft.earlier == @shelves.steps_before(@shelves.number(from.place))
  claim if @shelves.number(from.place) == 0 {
    result.draft.base == change.first_start(@steps())
  } else {
    result.draft.base == @shelves.sheet(from.place).base
      and @shelves.origin() == change.first_start(@steps())
  }

  proof at_place(@shelves, from.place)
  proof marks.around(from, @shelves)
  proof marks.done_ends(from, @shelves)
  var draft = Draft.up_to(from, @shelves)
  if @would_start_with(from, change) {
    draft.base = change.first_vote().start
    draft.writer = Writer.at(draft.base)
  }

  Rewrite { draft, change, steps: proof_only(@steps()) }
}

// Whether the change would come first, ahead of the oldest step or in its place.
inline fn Stairs.would_start_with(self, from: Mark, change: Change) -> Bool {
  proved require @is_intact() and change.fits(@steps()) and from.is_on(@shelves)
  claim result == (from.is_first() and not change.follows([@steps()[0]]))

  if not from.is_first() { return false }
  proof marks.around(from, @shelves)
  proof marks.done_ends(from, @shelves)
  if change.first_vote().start <= from.position.base { return true }

  // A run that starts later still replaces the oldest step, unless it ends later too.
  :splice(run) = change else return false
  var walk = @walk_from(from)
  oldest = walk.next(@shelves) else panic("there's a step")
  run.first.earliest <= oldest.first.latest
}

// Puts a draft in place of the pages from one on, and of the writer.
inline fn Stairs.end_with(edit self, from: Place, draft: Draft) {
  spec first = (old @shelves).number(from)
  proved require @shelves.is_linked() and @shelves.has(from) and draft.is_valid()
  proved require first == 0 or draft.base == @shelves.sheet(from).base
  claim @is_joined() and @overlay == Overlay { ..old @overlay, writer: draft.writer }
  claim @shelves.origin() == if first == 0 { Int(draft.base) } else { (old @shelves).origin() }
  claim @steps() == (old @shelves).steps_before(first) + draft.steps() + @overlay.top_steps()

  @overlay.writer = draft.writer
  @shelves.replace_end(from, draft.codes, draft.base)
}

// Takes the newest step back from the writer.
fn Stairs.pop(edit self) -> Step {
  proved require @is_valid() and @overlay.top is none and @steps().size > 0
  claim never panics
  claim @is_joined() and @overlay.top is none and @shelves.origin() == (old @shelves).origin()
  claim @steps() + [result.exact()] == (old self).steps()

  // The writer can only go on from a plain step, or from an entry that has one.
  edit writer = @overlay.writer
  if writer.plain() > 1 or (writer.plain() == 1 and (@shelves.last_entry()?.plain else 0) > 0) {
    writer.end -= 1
    return plain_shape.first_step(writer.end)
  }

  if writer.count == 0
      and writer.end == writer.written
      and @shelves.last_entry() is some(entry)
      and entry.plain > 0 {
    @shelves.pop_entry(proof_only(entry))
    writer.end -= entry.shape.stride()
    writer.written = writer.end - entry.plain
    return entry.shape.first_step(writer.end)
  }

  if writer.count > 1 {
    spec shape = writer.last_shape
    proof model.spaced_join(
      shape.step(writer.written),
      shape.rise + shape.width,
      writer.count - 1,
      1,
    )
    writer.count -= 1
    writer.end -= writer.last_shape.stride()
    return writer.last_shape.first_step(writer.end)
  }

  @pop_by_rewriting(@overlay.writer.last_start())
}

fn Stairs.pop_by_rewriting(edit self, last_start: Round) -> Step {
  proved require @is_intact() and @overlay.top is none
  proved require @steps().last() is some(last) and last.start == last_start
  claim never panics
  claim @is_joined() and @overlay.top is none and @shelves.origin() == (old @shelves).origin()
  claim @steps() + [result.exact()] == (old self).steps()

  proof model.rising_ends(@steps())
  from = Mark.before(@shelves, Vote { start: last_start, target: u64.max_value() })
  proof marks.around(from, @shelves)
  proof at_place(@shelves, from.place)
  proof marks.done_ends(from, @shelves)
  var draft = Draft.up_to(from, @shelves), walk = @walk_from(from)
  prove draft.all_steps() + walk.rest(@shelves) == @steps()
  var last = walk.next(@shelves) else panic("the writer has had a step")
  loop {
    decreases walk.rest(@shelves).size
    invariant walk.mark.is_on(@shelves) and draft.is_valid()
    invariant draft.all_steps() + last.steps() + walk.rest(@shelves) == @steps()
    invariant draft.all_steps().size > 0 or draft.writer.end <= last.first.start

    later: ProofOnly<List<ExactStep>> = proof_only(walk.rest(@shelves))
    next = walk.next(@shelves) else break
    draft.write(last, later)
    last = next
  }

  prove draft.all_steps() + last.steps() == @steps()
  prove last.steps() == last.steps()[..last.repeats] + [last.steps()[last.repeats]]
  if last.repeats > 0 {
    draft.write(last.part(0, last.repeats - 1), proof_only([last.steps()[last.repeats]]))
  }

  @end_with(from.place, draft)
  last.last()
}

// Returns a mark before all the entries in the pages.
pub fn Stairs.first_mark(self) -> Mark {
  proved require @is_intact()
  claim result.is_on(@shelves) and result.rest(@shelves) == @shelves.steps()

  Mark.first(@shelves)
}

// Returns a walk through all the steps from a mark on.
pub fn Stairs.walk_from(self, mark: Mark) -> Walk {
  proved require @is_intact()
  claim result.mark == mark and result.rest(@shelves) == mark.rest(@shelves) + @overlay.steps()

  Walk { mark, held: @overlay.writer.held(), top: @overlay.top.map(step => Run { first: step }) }
}

pub spec fn Stairs.steps(self) -> [ExactStep] { @shelves.steps() + @overlay.steps() }

// Whether the overlay goes on from where the pages end.
pub spec fn Stairs.is_joined(self) -> Bool {
  @shelves.is_linked() and @overlay.writer.is_valid() and @shelves.end() == @overlay.writer.written
}

pub spec fn Stairs.is_intact(self) -> Bool {
  @is_joined()
    and is_rising(@steps())
    and (@steps().size == 0 or @steps()[0].start == @shelves.origin())
}

// Only `copy_usual` leaves the stairs intact and not valid.
pub spec fn Stairs.is_valid(self) -> Bool { @is_intact() and @overlay.knows_newest(@steps()) }

pub spec fn Stairs.is_closed(self) -> Bool { @overlay.top is not none }

pub spec fn Stairs.is_open(self) -> Bool {
  @overlay.top is none
    and @overlay.writer.count == 0
    and @overlay.writer.newest_start() < @overlay.writer.end
}

// Whether a streak may end there.
pub spec fn Stairs.allows(self, streak_end: Round) -> Bool {
  if @is_open() { streak_end >= @overlay.writer.end } else { streak_end == closed }
}

pub spec fn Stairs.streak(self, streak_end: Round) -> [ExactStep] {
  if @is_open() { plain_steps(@overlay.writer.end, streak_end) } else { [] }
}

pub spec fn Stairs.steps_to(self, streak_end: Round) -> [ExactStep] {
  @steps() + @streak(streak_end)
}

pub spec fn Stairs.steps_after_pages(self, streak_end: Round) -> [ExactStep] {
  @overlay.steps() + @streak(streak_end)
}

// Whether a clear vote has been added, and the streak left as it was.
pub spec fn Stairs.has_taken(self, before: Stairs, vote: Vote, streak_end: Round) -> Bool {
  @is_valid()
    and @allows(streak_end)
    and @is_closed() == before.is_closed()
    and is_added(before.steps_to(streak_end), vote, @steps_to(streak_end))
}
