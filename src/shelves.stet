// A sorted sequence of pages.
//
// The pages are kept on shelves, so that adding one in the middle moves no more than a shelf's
// worth. The last page isn't on a shelf, so a small history needs no lists, and appending is quick.

import ./entries { Entry, filler_steps, head, room_to_write }
import ./pages { Filling, Page, Position, capacity }
import ./votes { Round, Vote }

const shelf_capacity = 256

// A shelf's lists grow by this many pages at a time, since doubling would waste too much.
const growth = 16

// How many keys around a guess are searched first.
const window = 8

// Two pages are joined if they then leave this much room, so that the next vote doesn't split them.
const joined_size = capacity - 4

// A page's key is its base, or its first start if that's earlier. So the steps of earlier pages
// start no later than the key, and the others start no earlier.
type Shelf {
  keys: List<Round>,
  pages: List<Page>,
  first_key: Round = 0,
  pages_per_round: u64 = 0,  // In units of 2^-64. It only guides searches.
}

// Only the last page may be empty, and no shelf is.
pub type Shelves { shelves: List<Shelf>, pub readonly last_base: Round, last: Page }

// Which page is meant. The last one counts as the only page of one more shelf.
pub data Place { shelf: Int, index: Int }

pub const first_place = Place { shelf: 0, index: 0 }

pub fn Shelves.new(base: Round) -> Shelves {
  Shelves { last: Page.new(), last_base: base, shelves: [] }
}

pub fn Shelves.is_empty(self) -> Bool { @shelves.is_empty() and @last.size() == 0 }

pub fn Shelves.page_count(self) -> Int { @shelves.sum(shelf => shelf.pages.size) + 1 }

// The bytes that the shelves' pages and their keys take.
pub fn Shelves.heap_size(self) -> Int { (@page_count() - 1) * (64 + 8) }

pub fn Shelves.last_place(self) -> Place { Place { shelf: @shelves.size, index: 0 } }

pub inline fn Shelves.page(self, place: Place) -> read Page {
  if place.shelf == @shelves.size { @last } else { @shelves[place.shelf].pages[place.index] }
}

pub inline fn Shelves.base(self, place: Place) -> Round {
  if place.shelf == @shelves.size { return @last_base }
  shelf = @shelves[place.shelf]
  shelf.keys[place.index] + shelf.pages[place.index].overlap()
}

// The first step of all starts at its base, so that's the first key too.
pub fn Shelves.first_base(self) -> Round { @shelves.first()?.first_key else @last_base }

pub fn Shelves.after(self, place: Place) -> Place? {
  shelf = try @shelves.get(place.shelf)
  if place.index + 1 < shelf.keys.size { return Place { ..place, index: place.index + 1 } }
  Place { shelf: place.shelf + 1, index: 0 }
}

pub fn Shelves.before(self, place: Place) -> Place? {
  if place.index > 0 { return Place { ..place, index: place.index - 1 } }
  shelf = try @shelves.get(place.shelf - 1)
  Place { shelf: place.shelf - 1, index: shelf.keys.size - 1 }
}

// Returns the last page whose key is before the round, or else the first page.
pub simd fn Shelves.find(self, round: Round) -> Place {
  if @shelves.is_empty() or (@last_base - @last.overlap() < round and @last.size() > 0) {
    return @last_place()
  }

  shelf = @shelf_for(round)
  Place { shelf, index: @shelves[shelf].find(round) }
}

// As `Page.has_plain`. It's kept short, so that the processor can wait for several checks' pages
// at once.
pub simd fn Shelves.has_plain(self, round: Round) -> Bool {
  if round >= @last_base { return @last.has_plain(round - @last_base) }
  shelf = @shelves.get(@shelf_for(round + 1)) else return false
  index = shelf.find(round + 1)
  round >= shelf.keys[index] and shelf.pages[index].has_plain(round - shelf.keys[index])
}

inline fn Shelves.shelf_for(self, round: Round) -> Int {
  if @shelves.size <= 1 {
    0
  } else {
    @shelves[1..].partition_point(later => later.first_key < round)
  }
}

// Among thousands of histories, each probe of a binary search is a cache miss. So this starts where
// the round would be if the pages were evenly spread, and fetches the pages there in the meantime.
inline fn Shelf.find(self, round: Round) -> Int {
  guess = Int.wrap((round -% @first_key).mul_high(@pages_per_round))
  for near in -1..=1 { @pages.prefetch(guess +% near) }
  low = max(min(guess -% (window / 2 - 1), @keys.size - window), 0)
  if low + window <= @keys.size {
    keys = @keys[low..low + window]
    var earlier = 0
    for k in 0..window { earlier += Int(keys[k] < round) }
    if 0 < earlier < window { return low + earlier - 1 }
  }

  @keys[1..].partition_point(key => key < round)
}

// Appends every page's entries.
pub simd fn Shelves.copy_to(self, edit out: List<u8>) {
  for shelf in @shelves {
    for index, page in shelf.pages {
      shelf.pages.prefetch(index + 16)
      page.copy_to(edit out)
    }
  }

  @last.copy_to(edit out)
}

pub fn Shelves.push(edit self, entry: Entry, base: Round) {
  var bytes = [u8(0); room_to_write]
  size = entry.write(edit bytes)
  @push_bytes(bytes[..size], base)
}

// The bytes that are free in the last page.
pub fn Shelves.room(self) -> Int { capacity - @last.size() }

// Appends whole entries, which have to fit in one page.
pub fn Shelves.push_bytes(edit self, entries: [u8], base: Round) {
  if entries.size > @room() { @push_page(Page.new(), base) }
  @last.extend(entries)
}

// Appends an entry whose step comes after one missed round, or kept its start for a second vote.
pub inline fn Shelves.push_usual(edit self, entry: Entry, base: Round) {
  if entry.plain < filler_steps and @last.size() < capacity {
    @last.put(head(entry.plain, entry.shape.width > 0))
  } else {
    @push(entry, base)
  }
}

// Returns none if the last page is empty, or has a long entry.
pub fn Shelves.last_entry(self) -> Entry? { @last.last_entry() }

// There has to be a `last_entry`.
pub fn Shelves.pop_entry(edit self) { @last.pop_entry() }

// Adds a vote of one round in place, as `Page.try_fill` does. Only the last page frees steps.
pub simd fn Shelves.try_fill(edit self, vote: Vote, may_free: Bool) -> Filling {
  claim if result is :not_done { identical(self, old self) }

  start = vote.start
  if start >= @last_base { return @last.try_fill(@last_base, vote, may_free) }
  if @shelves.is_empty() { return :not_done }
  number = @shelf_for(start)
  edit shelf = @shelves[number]
  index = shelf.find(start)
  if start < shelf.keys[index] { return :not_done }

  filling = shelf.pages[index].try_fill(shelf.keys[index], vote, false)
  if filling is :done and shelf.pages[index].size() <= joined_size / 2 {
    @join_if_small(Place { shelf: number, index })
  }

  filling
}

fn Shelves.join_if_small(edit self, place: Place) {
  page = copy @page(place)
  if (@joinable(@after(place), page.size()) else @joinable(@before(place), page.size()))
      is not none {
    @replace(place, 1, page.entries(), @base(place))
  }
}

// Adds a plain step that ends at the first page's base, if it can be done in place.
pub inline fn Shelves.try_prepend(edit self, vote: Vote) -> Bool {
  claim result or identical(self, old self)

  if vote.start >= @last_base { return false }
  if @shelves.is_empty() {
    if vote.target != @last_base or not @last.try_prepend() { return false }
    @last_base = vote.start
  } else {
    edit shelf = @shelves[0]
    if vote.target != shelf.first_key or not shelf.pages[0].try_prepend() { return false }
    shelf.keys[0] = vote.start
    shelf.first_key = vote.start
  }

  true
}

// Makes this the last page.
pub fn Shelves.push_page(edit self, page: Page, base: Round) {
  if @last.size() > 0 {
    if @shelves.is_empty() or @shelves[@shelves.size - 1].keys.size == shelf_capacity {
      @shelves.reserve_exact(1)
      @shelves.push(Shelf { keys: [], pages: [] })
    }

    edit shelf = @shelves[@shelves.size - 1]
    shelf.insert(shelf.keys.size, @last, @last_base)
  }

  @last = page
  @last_base = base
}

// Replaces some pages with others that hold the given entries, which have to end where those did.
// If the entries are few, they're joined to a page beside them.
pub fn Shelves.replace(edit self, from: Place, count: Int, entries: [u8], base: Round) {
  var last = from
  for _ in 1..count { last = @after(last) else panic("the pages are there") }

  if @joinable(@after(last), entries.size) is some(next) {
    @spread(from, next, count + 1, concat([entries, @page(next).entries()]), base)
  } else if @joinable(@before(from), entries.size) is some(previous) {
    joined = concat([@page(previous).entries(), entries])
    @spread(previous, last, count + 1, joined, @base(previous))
  } else {
    @spread(from, last, count, entries, base)
  }
}

// Returns the place if so many bytes are few, and fit with its page.
inline fn Shelves.joinable(self, beside: Place?, size: Int) -> Place? {
  place = try beside
  if size <= joined_size / 2 and size + @page(place).size() <= joined_size { place } else { none }
}

// Puts entries in the pages from one place to another, and adds or removes pages to suit.
fn Shelves.spread(edit self, first: Place, last: Place, count: Int, entries: [u8], base: Round) {
  if last == @last_place() { return @replace_end(first, entries, base) }

  var place = first, unused = count, position = Position { at: 0, base }
  while position.at < entries.size {
    end = page_end(entries, position, place == first_place)
    page = Page.of(entries[position.at..end.at])
    if unused > 0 {
      @set(place, page, position.base)
    } else {
      place = @insert(place, page, position.base)
    }

    unused -= 1
    place.index += 1
    if unused > 0 and place.index == @shelves[place.shelf].keys.size {
      place = Place { shelf: place.shelf + 1, index: 0 }
    }

    position = end
  }

  for _ in 0..unused { place = @remove(place) }
}

// Pages are left with equal room to grow, except that a history which is growing backward only
// needs room in its first. The last page's end has no base, since nothing needs one.
fn page_end(entries: [u8], from: Position, is_first: Bool) -> Position {
  size = entries.size - from.at
  if size <= capacity { return Position { at: entries.size, base: 0 } }
  limit = if is_first { size - joined_size } else { size.ceil_div(size.ceil_div(capacity)) + 4 }
  pages.cut(entries, from, min(limit, capacity))
}

// Replaces the pages from this one on.
pub fn Shelves.replace_end(edit self, from: Place, entries: [u8], base: Round) {
  if @shelves.get(from.shelf) is not none {
    @shelves[from.shelf].keys.truncate(from.index)
    @shelves[from.shelf].pages.truncate(from.index)
    @shelves[from.shelf].measure(from.index)
    @shelves.truncate(from.shelf + Int(from.index > 0))
  }

  @last = Page.new()
  var position = Position { at: 0, base }
  while entries.size - position.at > capacity {
    end = pages.cut(entries, position, capacity)
    @push_page(Page.of(entries[position.at..end.at]), position.base)
    position = end
  }

  @push_page(Page.of(entries[position.at..]), position.base)
}

fn Shelves.set(edit self, place: Place, page: Page, base: Round) {
  edit shelf = @shelves[place.shelf]
  shelf.pages[place.index] = page
  shelf.keys[place.index] = base - page.overlap()
  shelf.measure(place.index)
}

// Returns where the page went, which is elsewhere if its shelf had to be split.
fn Shelves.insert(edit self, place: Place, page: Page, base: Round) -> Place {
  edit shelf = @shelves[place.shelf]
  shelf.insert(place.index, page, base)
  if shelf.keys.size <= shelf_capacity { return place }

  half = shelf_capacity / 2
  var later = Shelf { keys: shelf.keys.split_off(half), pages: shelf.pages.split_off(half) }
  shelf.keys.shrink_to_fit()
  shelf.pages.shrink_to_fit()
  shelf.measure(half)
  later.measure(0)
  @shelves.insert(place.shelf + 1, later)
  if place.index < half {
    place
  } else {
    Place { shelf: place.shelf + 1, index: place.index - half }
  }
}

// Returns the place of the page that came next.
fn Shelves.remove(edit self, place: Place) -> Place {
  edit shelf = @shelves[place.shelf]
  shelf.keys.remove(place.index)
  shelf.pages.remove(place.index)
  shelf.measure(place.index)
  if place.index < shelf.keys.size { return place }
  if place.index > 0 { return Place { shelf: place.shelf + 1, index: 0 } }
  @shelves.remove(place.shelf)
  place
}

fn Shelf.insert(edit self, index: Int, page: Page, base: Round) {
  spare = growth - @keys.size % growth
  @keys.reserve_exact(spare)
  @pages.reserve_exact(spare)
  @keys.insert(index, base - page.overlap())
  @pages.insert(index, page)
  @measure(index)
}

// Call this whenever the keys have changed from some index on.
fn Shelf.measure(edit self, changed: Int) {
  if @keys.is_empty() { return }
  if changed == 0 { @first_key = @keys[0] }
  gaps = u64(@keys.size - 1)
  @pages_per_round = u64.max_value() / max(@keys[@keys.size - 1] - @first_key, gaps + 1) * gaps
}
