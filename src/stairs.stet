// The two staircases of a set of votes that don't conflict.
//
// However the votes came, the pages hold just the entries that a Writer would give for them.

import ./entries { Entry, Shape, plain_shape, usual_stretch }
import ./neighbors { Neighbors }
import ./overlay { Overlay }
import ./pages { Filling, Position }
import ./runs { Run, Step }
import ./shelves { Place, Shelves, first_place }
import ./votes { Round, Vote }
import ./writer { Writer }

pub type Stairs { overlay: Overlay, shelves: Shelves }

// No plain step can start at the last round.
pub const closed = u64.max_value()

// Where an entry begins.
data Mark { place: Place, position: Position }

pub fn Stairs.new() -> Stairs { Stairs.starting_at(0) }

// The first step that's pushed has to start at this round.
fn Stairs.starting_at(round: Round) -> Stairs {
  Stairs { overlay: Overlay { writer: Writer.at(round) }, shelves: Shelves.new(round) }
}

inline fn Stairs.is_empty(self) -> Bool { @overlay.is_empty() and @shelves.is_empty() }

pub fn Stairs.heap_size(self) -> Int { @shelves.heap_size() }

pub fn Stairs.first_start(self) -> Round? {
  if @is_empty() { none } else { @shelves.first_base() }
}

pub fn Stairs.page_count(self) -> Int { @shelves.page_count() }

// The overlay adds at most two entries to those in the pages.
pub fn Stairs.most_entry_bytes(self) -> Int { (@shelves.page_count() + 2) * pages.capacity }

// Appends every entry, and returns the number of plain steps that come after the last.
pub fn Stairs.write_entries(self, streak_end: Round, edit out: List<u8>) -> u64 {
  @shelves.copy_to(edit out)
  var overlay = @overlay_to(streak_end)
  if overlay.write_top() is some(done) { done.entry.append_to(edit out) }
  if overlay.writer.flush() is some(done) { done.entry.append_to(edit out) }
  overlay.writer.plain()
}

// Returns the round from which a caller may count a streak of plain steps by itself. The methods
// that take a `streak_end` treat the steps up to it as if they were here.
pub fn Stairs.open_end(self) -> Round {
  if @overlay.is_open() { @overlay.writer.end } else { closed }
}

pub fn Stairs.extend_to(edit self, streak_end: Round) {
  if @overlay.is_open() { @overlay.writer.end = streak_end }
}

// Makes `open_end` return `closed` until the next vote is added. There has to be a vote.
pub fn Stairs.close(edit self) {
  if @overlay.top is none { @overlay.top = @pop() }
}

inline fn Stairs.overlay_to(self, streak_end: Round) -> Overlay {
  var overlay = @overlay
  if @overlay.is_open() { overlay.writer.end = streak_end }
  overlay
}

// Adds the streak and then the vote, if the vote comes after one missed round or keeps the start of
// the streak's last step. Otherwise returns false, and changes nothing.
pub inline fn Stairs.try_add_usual(edit self, vote: Vote, streak_end: Round) -> Bool {
  // The two cases come at random, so they're told apart without a branch.
  span = vote.target - vote.start
  if streak_end == closed or vote.target <= streak_end or not (1 <= span <= 2) { return false }
  width = span - 1
  edit writer = @overlay.writer
  if vote.target - streak_end != 2 - width or streak_end - writer.written <= width { return false }

  entry = Entry {
    plain: streak_end - writer.written - width,
    shape: Shape { rise: 2 - width, span: 1, width },
  }

  @shelves.push_usual(entry, writer.written)
  writer = Writer { written: vote.target, end: vote.target, last_shape: entry.shape }
  true
}

// Adds a vote of one round that ends at the first start, if it's quick to do.
pub inline fn Stairs.try_prepend(edit self, vote: Vote) -> Bool {
  edit writer = @overlay.writer
  if @shelves.is_empty() and vote.target == writer.written and writer.plain() > 0 {
    writer.written = vote.start
    @shelves = Shelves.new(vote.start)
    return true
  }

  @shelves.try_prepend(vote)
}

// Adds a vote of one round that fills a missed round or is a repeat, if it's quick to do.
pub inline fn Stairs.try_fill(edit self, vote: Vote, streak_end: Round) -> Filling {
  edit writer = @overlay.writer
  if vote.start >= writer.written {
    return if streak_end != closed and vote.target <= streak_end { :repeated } else { :not_done }
  }

  filling = @shelves.try_fill(vote, writer.count == 0)
  if filling is :freed(steps) { writer.written -= steps }
  filling
}

// Appends a run, which has to start and end later than every vote here.
pub fn Stairs.push(edit self, run: Run) {
  if @is_empty() { self = Stairs.starting_at(run.first.start) }
  @write_top()
  @overlay.writer.push_run(run, done => @shelves.push(done.entry, done.base))
}

inline fn Stairs.write_top(edit self) {
  if @overlay.write_top() is some(done) { @shelves.push(done.entry, done.base) }
}

// Appends some usual entries from outside just as they are, and returns where they end. If it does,
// the next step that's pushed has to be a plain one. The last step mustn't have ended at its start.
pub fn Stairs.copy_usual(edit self, bytes: [u8], edit at: Int) -> Round? {
  if bytes.size - at < 64 or @overlay.top is not none or @overlay.writer.plain() > 0 { return none }
  var stretch = usual_stretch(bytes[at..], @shelves.room())
  if stretch.size == 0 { stretch = usual_stretch(bytes[at..], pages.capacity) }
  if stretch.size == 0 { return none }

  base = @overlay.writer.end
  end = try base.checked_add(stretch.rounds)
  if @overlay.writer.flush() is some(done) { @shelves.push(done.entry, done.base) }
  @shelves.push_bytes(bytes[at..at + stretch.size], base)
  @overlay.writer = Writer.at(end)
  at += stretch.size
  end
}

// Adds a vote, which must not conflict with those that are here.
pub fn Stairs.add(edit self, vote: Vote) {
  if @is_empty() {
    @push(Run { first: Step.of(vote) })
    return
  }

  newest = @overlay.newest()
  if vote.start > newest.start {
    @write_top()
    if @overlay.push(Step.of(vote)) is some(done) { @shelves.push(done.entry, done.base) }
  } else if vote.start < newest.start {
    @insert(vote)
  } else if vote != newest {
    @overlay.top = (@overlay.top else @pop()).widened_to(vote.target)
  }
}

// The vote with the latest target.
pub fn Stairs.newest(self, streak_end: Round) -> Vote? {
  if @is_empty() { none } else { @overlay_to(streak_end).newest() }
}

// Whether a plain step starts at the round. It may be false for one that does.
pub fn Stairs.has_plain(self, round: Round) -> Bool { @shelves.has_plain(round) }

pub fn Stairs.neighbors(self, round: Round, streak_end: Round) -> Neighbors {
  if round > @shelves.last_base {
    var recent = Neighbors {}
    @overlay_to(streak_end).find_neighbors(round, edit recent)
    if recent.latest_earlier is not none { return recent }
  }

  var found = Neighbors {}
  place = @shelves.find(round)
  @find_in_page(place, round, edit found)

  // A round at the edge of its page has a neighbor in a page beside it.
  if found.latest_earlier is none and @shelves.before(place) is some(previous) {
    @find_in_page(previous, round, edit found)
  }

  var later = place
  while found.earliest_later is none {
    later = @shelves.after(later) else {
      @overlay_to(streak_end).find_neighbors(round, edit found)
      break
    }

    @find_in_page(later, round, edit found)
  }

  found
}

fn Stairs.find_in_page(self, place: Place, round: Round, edit neighbors: Neighbors) {
  @shelves.page(place).find_neighbors(@shelves.base(place), round, edit neighbors)
}

// Adds a vote that starts before the newest, by writing the entries around it again.
fn Stairs.insert(edit self, vote: Vote) {
  from = @mark_before(vote.start)
  var base = @shelves.base(from.place)
  var position = copy from.position
  var place = from.place
  var page_count = 1
  var writer = Writer.at(position.base), waiting: Vote? = vote, out = List<u8>()
  if from.place == first_place and position.at == 0 and vote.start < base {
    base = vote.start
    writer = Writer.at(base)
  }

  out.reserve(4 * pages.capacity)
  out.extend(@shelves.page(place).entries()[..position.at])
  loop {
    bytes = @shelves.page(place).entries()
    if position.at == bytes.size {
      place = @shelves.after(place) else break
      position.at = 0
      page_count += 1
      continue
    }

    before = position
    entry = position.read(bytes)
    if waiting is none and writer.would_keep(entry, before.base) {
      if writer.flush() is some(done) { done.entry.append_to(edit out) }
      if before.at > 0 { out.extend(bytes[before.at..]) } else { page_count -= 1 }
      @shelves.replace(from.place, page_count, out, base)
      return
    }

    entry.each_run(before.base, run => write_with(run, edit waiting, edit writer, edit out))
  }

  if @overlay.writer.held() is some(run) { write_with(run, edit waiting, edit writer, edit out) }
  if waiting is not none { write(Run { first: Step.of(vote) }, edit writer, edit out) }
  @overlay.writer = writer
  @shelves.replace_end(from.place, out, base)
}

// Writes a run, and the waiting vote too if it belongs before the run's end.
fn write_with(run: Run, edit waiting: Vote?, edit writer: Writer, edit out: List<u8>) {
  if waiting is some(vote) and vote.start <= run.last_start() {
    waiting = none
    (before, step, after) = run.parts_with(vote)
    if before is some(part) { write(part, edit writer, edit out) }
    write(Run { first: step }, edit writer, edit out)
    if after is some(part) { write(part, edit writer, edit out) }
  } else {
    write(run, edit writer, edit out)
  }
}

fn write(run: Run, edit writer: Writer, edit out: List<u8>) {
  writer.push_run(run, done => done.entry.append_to(edit out))
}

// Takes the newest step back from the writer.
fn Stairs.pop(edit self) -> Step {
  // The writer can only go on from a plain step, or from an entry that has one.
  edit writer = @overlay.writer
  if writer.plain() > 1 or (writer.plain() == 1 and (@shelves.last_entry()?.plain else 0) > 0) {
    writer.end -= 1
    return plain_shape.run(writer.end, 1).first
  }

  if writer.end == writer.written and @shelves.last_entry() is some(entry) and entry.plain > 0 {
    @shelves.pop_entry(proof_only(entry))
    writer.end -= entry.shape.stride()
    writer.written = writer.end - entry.plain
    return entry.shape.run(writer.end, 1).first
  }

  if writer.count > 1 {
    writer.count -= 1
    writer.end -= writer.last_shape.stride()
    return writer.last_shape.run(writer.end, 1).first
  }

  from = @mark_before(@overlay.writer.last_start())
  var runs = List<Run>()
  @each_written_run(from, run => runs.push(run))
  last = runs.pop() else panic("the writer has had a step")
  if last.repeats > 0 { runs.push(last.part(0, last.repeats - 1)) }

  var out = copy @shelves.page(from.place).entries()[..from.position.at]
  @overlay.writer = Writer.at(from.position.base)
  for run in runs { write(run, edit @overlay.writer, edit out) }
  @shelves.replace_end(from.place, out, @shelves.base(from.place))
  last.last()
}

// Visits each entry in the pages, along with its base.
pub fn Stairs.each_entry(self, visit: fn(Entry, Round)) { @each_entry_from(@first_mark(), visit) }

// Visits all the steps, in order.
pub fn Stairs.each_run(self, visit: fn(Run)) {
  @each_written_run(@first_mark(), visit)
  if @overlay.top is some(top) { visit(Run { first: top }) }
}

// Visits the steps from a mark on, without the top one.
fn Stairs.each_written_run(self, from: Mark, visit: fn(Run)) {
  @each_entry_from(from, (entry, base) => entry.each_run(base, visit))
  if @overlay.writer.held() is some(run) { visit(run) }
}

fn Stairs.each_entry_from(self, from: Mark, visit: fn(Entry, Round)) {
  var place = from.place, position = copy from.position
  loop {
    bytes = @shelves.page(place).entries()
    while position.at < bytes.size {
      base = position.base
      visit(position.read(bytes), base)
    }

    place = @shelves.after(place) else return
    position.at = 0
  }
}

fn Stairs.first_mark(self) -> Mark {
  Mark { place: first_place, position: Position { at: 0, base: @shelves.first_base() } }
}

// Returns a mark from which the entries can be written again, with a change at the round.
fn Stairs.mark_before(self, round: Round) -> Mark {
  var place = @shelves.find(round)
  loop {
    if @shelves.page(place).restart_before(@shelves.base(place), round) is some(position) {
      return Mark { place, position }
    }

    place = @shelves.before(place) else return @first_mark()
  }
}
