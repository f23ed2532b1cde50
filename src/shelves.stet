// A sorted sequence of pages.
//
// The pages are kept on shelves, so that adding one in the middle moves no more than a shelf's
// worth. The last page isn't on a shelf, so a small history needs no lists, and appending is quick.

part proofs/shelves

import ./counts { plus }
import ./entries { Entry, filler_steps, head, room_to_write }
import ./format { is_cut, is_whole, overlap_of, rounds_in, steps_in }
import ./model { ExactStep, are_sound, is_filled, is_rising, plain_step, plain_steps }
import ./neighbors { Neighbors }
import ./pages { Filling, Page, Position, capacity }
import ./sheets { Sheet, end_of, follow, reach, steps_on }
import ./short
import ./votes { Round, Vote }

const shelf_capacity = 256

// A shelf's lists grow by this many pages at a time, since doubling would waste too much.
const growth = 16

// Up to this many pages they have no spare room, which would be most of a small history's memory.
const few_pages = 4

// How many keys around a guess are searched first.
const window = 8

// Two pages are joined if they then leave this much room, so that the next vote doesn't split them.
const joined_size = capacity - 4

// A page's key is its base, or its first start if that's earlier. So the steps of earlier pages
// start no later than the key, and the others start no earlier.
type Shelf {
  keys: List<Round>,
  pages: List<Page>,
  first_key: Round = 0,
  pages_per_round: u64 = 0,  // In units of 2^-64. It only guides searches.
}

// Only the last page may be empty, and no shelf is.
pub type Shelves { shelves: List<Shelf>, pub readonly last_base: Round, last: Page }
  claim are_tidy(@shelves) and is_whole(@last.codes())

// Which page is meant. The last one counts as the only page of one more shelf.
pub data Place { shelf: Int, index: Int }

pub const first_place = Place { shelf: 0, index: 0 }

pub fn Shelves.new(base: Round) -> Shelves {
  claim result.is_linked()
    and result.steps() == []
    and result.origin() == base
    and result.end() == base

  Shelves { last: Page.new(), last_base: base, shelves: [] }
}

pub fn Shelves.is_empty(self) -> Bool {
  proved require @is_linked()
  claim result == (@steps().size == 0) and (not result or @origin() == @end())

  proof at_place(self, first_place)
  proof sheets.around(@sheets(), 0, @origin())

  @shelves.is_empty() and @last.size() == 0
}

pub fn Shelves.page_count(self) -> Int {
  var count = 1
  for shelf in @shelves { count = plus(count, shelf.pages.size) }
  count
}

// Counts the pages before the one that `find` returns.
pub fn Shelves.pages_before(self, round: Round) -> Int {
  proved require @is_linked() and is_rising(@steps())
  claim result >= 0

  place = @find(round)
  var count = place.index
  for shelf in @shelves[..place.shelf] { count = plus(count, shelf.pages.size) }
  count
}

// The bytes that the shelves' pages and their keys take.
pub fn Shelves.heap_size(self) -> Int { (@page_count() - 1) * (64 + 8) }

pub fn Shelves.last_place(self) -> Place { Place { shelf: @shelves.size, index: 0 } }

pub inline fn Shelves.page(self, place: Place) -> read Page {
  proved require @has(place)
  claim result.codes() == @sheet(place).codes

  if place.shelf == @shelves.size { @last } else { @shelves[place.shelf].pages[place.index] }
}

pub inline fn Shelves.base(self, place: Place) -> Round {
  proved require @has(place)
  proved require @is_linked() and is_rising(@steps())
  claim never panics
  claim result == @sheet(place).base

  proof at_place(self, place)
  proof sheets.are_in_range(@sheets(), @number(place), @origin())
  if place.shelf == @shelves.size { return @last_base }
  shelf = @shelves[place.shelf]
  shelf.keys[place.index] + shelf.pages[place.index].overlap()
}

// The first step of all starts at its base, so that's the first key too.
pub fn Shelves.first_base(self) -> Round {
  proved require @is_linked() and @starts_at_origin()
  claim result == @origin()

  proof at_place(self, first_place)
  proof sheets.around(@sheets(), 0, @origin())
  proof format.first_starts(@sheets()[0].codes, @origin())

  @shelves.first()?.first_key else @last_base
}

pub fn Shelves.after(self, place: Place) -> Place? {
  proved require @has(place)
  claim (result is none) == @is_last(place)
  claim if result is some(next) { @has(next) and @number(next) == @number(place) + 1 }

  shelf = try @shelves.get(place.shelf)
  if place.index + 1 < shelf.keys.size { return Place { ..place, index: place.index + 1 } }
  Place { shelf: place.shelf + 1, index: 0 }
}

pub fn Shelves.before(self, place: Place) -> Place? {
  proved require @has(place)
  claim (result is none) == (place == first_place)
  claim if result is some(previous) { @has(previous) and @number(previous) == @number(place) - 1 }

  if place.index > 0 { return Place { ..place, index: place.index - 1 } }
  shelf = try @shelves.get(place.shelf - 1)
  Place { shelf: place.shelf - 1, index: shelf.keys.size - 1 }
}

// Returns the last page whose key is before the round, or else the first page.
pub simd fn Shelves.find(self, round: Round) -> Place {
  proved require @is_linked() and is_rising(@steps())
  claim never panics
  claim @has(result) and (result == first_place or @sheet(result).key() < round)

  proof sheets.are_in_range(@sheets(), @sheets().size - 1, @origin())
  if @shelves.is_empty() or (@last_base - @last.overlap() < round and @last.size() > 0) {
    return @last_place()
  }

  shelf = @shelf_for(round)
  proof keys_are_sorted(self, shelf)
  Place { shelf, index: @shelves[shelf].find(round) }
}

// As `Page.has_plain`. It's kept short, so that the processor can wait for several checks' pages
// at once.
pub simd fn Shelves.has_plain(self, round: Round) -> Bool {
  proved require @is_linked()
  claim never panics
  claim if result { @steps().has(plain_step(round)) }

  if round >= @last_base { return @last.has_plain(round - @last_base) }
  number = @shelf_for(round + 1)
  shelf = @shelves.get(number) else return false
  index = shelf.find(round + 1)
  proof at_place(self, Place { shelf: number, index })
  proof sheets.around(@sheets(), @number(Place { shelf: number, index }), @origin())
  round >= shelf.keys[index] and shelf.pages[index].has_plain(round - shelf.keys[index])
}

inline fn Shelves.shelf_for(self, round: Round) -> Int {
  claim result == 0 or (0 < result < @shelves.size and @shelves[result].first_key < round)

  if @shelves.size <= 1 {
    0
  } else {
    @shelves[1..].partition_point(later => later.first_key < round)
  }
}

// Among thousands of histories, each probe of a binary search is a cache miss. So this starts where
// the round would be if the pages were evenly spread, and fetches the pages there in the meantime.
inline fn Shelf.find(self, round: Round) -> Int {
  proved require @keys.size > 0
  claim 0 <= result < @keys.size
  claim if @has_sorted_keys() { result == 0 or @keys[result] < round }

  guess = Int.wrap((round -% @first_key).mul_high(@pages_per_round))
  for near in -1..=1 { @pages.prefetch(guess +% near) }
  low = max(min(guess -% (window / 2 - 1), @keys.size - window), 0)
  if low + window <= @keys.size {
    keys = @keys[low..low + window]
    var earlier = 0
    for k in 0..window { earlier += Int(keys[k] < round) }

    if 0 < earlier < window { return low + earlier - 1 }
  }

  @keys[1..].partition_point(key => key < round)
}

pub inline fn Shelves.neighbors(self, round: Round) -> Neighbors {
  spec none_yet = Neighbors {}
  proved require @is_linked() and is_rising(@steps())
  claim never panics
  claim result.extend(none_yet, @steps(), round)

  var place = @find(round)
  var found = @neighbors_through(place, round)
  while found.earliest_later is none {
    invariant @has(place) and found.extend(none_yet, @steps_before(@number(place) + 1), round)

    place = @after(place) else break
    spec before = found
    @find_in_page(place, round, edit found)
    proof at_place(self, place)
    proof sheets.around(@sheets(), @number(place), @origin())
    proof neighbors.extend_twice(
      none_yet,
      @steps_before(@number(place)),
      before,
      @sheet(place).steps(),
      found,
      round,
    )
  }

  spec searched = @steps_before(@number(place) + 1)
  proof at_place(self, place)
  proof sheets.around(@sheets(), @number(place), @origin())
  proof unfold found.extend(none_yet, searched, round)
  proof neighbors.skip_later(none_yet, searched, @steps_from(@number(place) + 1), found, round)
  found
}

// Returns the round's neighbors in the page that `find` gave, and in all those before it.
inline fn Shelves.neighbors_through(self, place: Place, round: Round) -> Neighbors {
  spec none_yet = Neighbors {}
  spec number = @number(place)
  proved require @is_linked() and is_rising(@steps()) and @has(place)
  proved require place == first_place or @sheet(place).key() < round
  claim result.extend(none_yet, @steps_before(number + 1), round)

  spec steps = @sheet(place).steps()
  proof at_place(self, place)
  proof model.rising_split(@steps_before(number + 1), @steps_from(number + 1))
  var found = Neighbors {}
  @find_in_page(place, round, edit found)

  // A round at the edge of its page has a neighbor in the page before.
  if found.latest_earlier is none and @before(place) is some(previous) {
    @find_in_page(previous, round, edit found)
    proof {
      both = @sheet(previous).steps() + steps
      at_place(self, previous)
      sheets.around(@sheets(), number - 1, @origin())
      sheets.key_bounds(@sheets(), number, @origin())
      neighbors.skip_earlier(none_yet, @steps_before(number - 1), both, found, round)
    }
  }

  found
}

fn Shelves.find_in_page(self, place: Place, round: Round, edit found: Neighbors) {
  proved require @is_linked() and is_rising(@steps()) and @has(place)
  claim never panics
  claim found.extend(old found, @sheet(place).steps(), round)

  proof at_place(self, place)
  proof sheets.key_bounds(@sheets(), @number(place), @origin())
  @page(place).find_neighbors(@base(place), round, edit found)
}

// Appends every page's entries.
pub simd fn Shelves.copy_to(self, edit out: List<u8>) {
  claim out == old out + sheets.codes_on(@sheets())

  for number, shelf in @shelves {
    invariant out == old out + sheets.codes_on(flat(@shelves[..number]))

    spec before = out
    for index, page in shelf.pages {
      invariant out == before + sheets.codes_on(shelf.sheets()[..index])

      shelf.pages.prefetch(index + 16)
      page.copy_to(edit out)
    }
  }

  @last.copy_to(edit out)
}

pub fn Shelves.push(edit self, entry: Entry, base: Round) {
  proved require @may_append_at(base) and entry.can_be_written()
  claim never panics
  claim @has_gained(old self, entry.exact().steps(base), entry.exact().rounds())

  var bytes = [u8(0); room_to_write]
  size = entry.write(edit bytes)
  @push_bytes(bytes[..size], base)
}

// The bytes that are free in the last page.
pub fn Shelves.room(self) -> Int { capacity - @last.size() }

// Appends whole entries, which have to fit in one page.
pub fn Shelves.push_bytes(edit self, entries: [u8], base: Round) {
  proved require @may_append_at(base) and is_whole(entries) and entries.size <= capacity
  claim never panics
  claim @has_gained(old self, steps_in(entries, base), rounds_in(entries))

  if entries.size > @room() { @turn_page(base) }
  spec before = self
  proof format.join(@last.codes(), entries, @last_base)
  @last.extend(entries)
  proof last_grew(before, self, entries)
}

// Begins an empty last page.
inline fn Shelves.turn_page(edit self, base: Round) {
  proved require @may_append_at(base)
  claim never panics
  claim @has_gained(old self, [], 0) and @last.codes() == []

  spec empty = Sheet { base, codes: [] }
  proof sheets.join(@sheets(), [empty], @origin())
  proof sheets.are_in_range(@sheets(), @sheets().size - 1, @origin())
  @push_page(Page.new(), base)
}

// Appends an entry whose step comes after one missed round, or kept its start for a second vote.
pub inline fn Shelves.push_usual(edit self, entry: Entry, base: Round) {
  proved require @may_append_at(base) and entry.count == 1 and entry.shape.span == 1
  proved require entry.shape.width <= 1 and entry.shape.rise == 2 - entry.shape.width
  claim @has_gained(old self, entry.exact().steps(base), entry.exact().rounds())

  if entry.plain < filler_steps and @last.size() < capacity {
    code = head(entry.plain, entry.shape.width > 0)
    proof unfold format.parse_short([code])
    proof format.one_entry([code], entry.exact(), base)
    proof format.join(@last.codes(), [code], @last_base)
    @last.put(code)
    proof last_grew(old self, self, [code])
  } else {
    @push(entry, base)
  }
}

// Returns none if the last page is empty, or has a long entry.
pub fn Shelves.last_entry(self) -> Entry? {
  claim if result is some(entry) { @ends_with(entry) }

  @last.last_entry()
}

// Takes off the entry that `last_entry` returned.
pub fn Shelves.pop_entry(edit self, entry: ProofOnly<Entry>) {
  proved require @is_linked() and @ends_with(entry)
  claim @is_linked() and @origin() == (old self).origin()
  claim @end() == (old self).end() - entry.exact().rounds()
  claim @steps() + entry.exact().steps(@end()) == (old self).steps()

  spec codes = @last.codes()
  spec last = @sheets().size - 1
  @last.pop_entry()
  proof format.split(codes, short.last_start(codes), @last_base)
  proof sheets.around((old self).sheets(), last, (old self).origin())
  proof sheets.swap((old self).sheets(), last, @last_sheet(), (old self).origin())
  prove @sheets() == (old self).sheets().with_item_at(last, @last_sheet())
}

// Adds a vote of one round in place, as `Page.try_fill` does. Only the last page frees steps.
pub simd fn Shelves.try_fill(edit self, vote: Vote, may_free: Bool) -> Filling {
  proved require @is_linked() and is_rising(@steps()) and vote.target == vote.start + 1
  claim if result is :not_done | :repeated { identical(self, old self) }
  claim if result is :repeated { model.covers(@steps(), vote) }
  claim if result is :done { @has_filled(old self, vote, 0) }
  claim if result is :freed(steps) {
    may_free and steps > 0 and @has_filled(old self, vote, steps)
  }

  if vote.start >= @last_base { return @try_fill_last(vote, may_free) }
  if @shelves.is_empty() { return :not_done }
  number = @shelf_for(vote.start)
  place = Place { shelf: number, index: @shelves[number].find(vote.start) }
  filling = @try_fill_shelved(place, vote)
  if filling is :done and @shelves[number].pages[place.index].size() <= joined_size / 2 {
    proof model.with_vote_rises((old self).steps(), vote)
    @join_if_small(place)
  }

  filling
}

inline fn Shelves.try_fill_last(edit self, vote: Vote, may_free: Bool) -> Filling {
  proved require @is_linked() and is_rising(@steps())
  proved require @last_base <= vote.start and vote.target == vote.start + 1
  claim if result is :not_done | :repeated { identical(self, old self) }
  claim if result is :repeated { model.covers(@steps(), vote) }
  claim if result is :done { @has_filled(old self, vote, 0) }
  claim if result is :freed(steps) {
    may_free and steps > 0 and @has_filled(old self, vote, steps)
  }

  spec before = @sheets()
  spec last = before.size - 1
  filling = @last.try_fill(@last_base, vote, may_free)
  proof if filling is :done { fill_sheet(before, last, @last.codes(), vote, 0) }
  proof if filling is :freed(steps) { fill_sheet(before, last, @last.codes(), vote, steps) }
  filling
}

inline fn Shelves.try_fill_shelved(edit self, place: Place, vote: Vote) -> Filling {
  proved require @is_linked() and is_rising(@steps())
  proved require @has(place) and not @is_last(place) and vote.target == vote.start + 1
  claim if result is :not_done | :repeated { identical(self, old self) }
  claim if result is :repeated { model.covers(@steps(), vote) }
  claim if result is :done { @has_filled(old self, vote, 0) and @has(place) }
  claim result is not :freed(_)

  spec before = @sheets()
  spec number = @number(place)
  proof at_place(self, place)
  proof sheets.around(before, number, @origin())

  key = @shelves[place.shelf].keys[place.index]
  if vote.start < key { return :not_done }
  filling = @shelves[place.shelf].pages[place.index].try_fill(key, vote, false)
  proof if filling is :done {
    sheet = Sheet { base: key, codes: @shelves[place.shelf].pages[place.index].codes() }
    one_page_changed(old @shelves, @shelves, place, sheet)
    prove flat(@shelves) + [before[before.size - 1]] == before.with_item_at(number, sheet)
    fill_sheet(before, number, sheet.codes, vote, 0)
  }

  filling
}

fn Shelves.join_if_small(edit self, place: Place) {
  proved require @is_linked() and @has(place)
  proved require is_rising(@steps())
  claim @has_gained(old self, [], 0)

  proof at_place(self, place)
  proof sheets.are_in_range(@sheets(), @number(place), @origin())

  page = copy @page(place)
  if (@joinable(@after(place), page.size()) else @joinable(@before(place), page.size()))
      is not none {
    @replace(place, 1, page.entries(), @base(place))
  }
}

// Adds a plain step that ends at the first page's base, if it can be done in place.
pub inline fn Shelves.try_prepend(edit self, vote: Vote) -> Bool {
  proved require @is_linked() and vote.target == vote.start + 1
  claim never panics
  claim result or identical(self, old self)
  claim if result {
    @is_linked() and @origin() == vote.start and @end() == (old self).end()
  }

  claim if result {
    @steps() == [plain_step(vote.start)] + (old self).steps()
      and (old self).steps().size > 0
      and plain_step(vote.start).precedes((old self).steps()[0])
  }

  spec before = @sheets()
  proof at_place(self, first_place)
  proof sheets.around(before, 0, @origin())
  if vote.start >= @last_base { return false }
  if @shelves.is_empty() {
    if vote.target != @last_base or not @last.try_prepend() { return false }
    @last_base = vote.start
  } else {
    edit shelf = @shelves[0]
    if vote.target != shelf.first_key or not shelf.pages[0].try_prepend() { return false }
    shelf.keys[0] = vote.start
    shelf.first_key = vote.start
    proof one_page_changed(old @shelves, @shelves, first_place, @shelves[0].sheet(0))
  }

  prove @sheets() == before.with_item_at(0, @sheet(first_place))
  proof sheets.swap(before, 0, @sheet(first_place), before[0].base)
  true
}

// Makes this the last page.
pub fn Shelves.push_page(edit self, page: Page, base: Round) {
  proved require is_whole(page.codes())
  proved require @last_sheet().key() >= 0
  claim never panics
  claim @sheets() == (old self).filled_sheets() + [Sheet { base, codes: page.codes() }]
  claim @last_sheet() == Sheet { base, codes: page.codes() }

  if @last.size() > 0 {
    if @shelves.is_empty() or @shelves[@shelves.size - 1].keys.size == shelf_capacity {
      @shelves.reserve_exact(1)
      @shelves.push(Shelf { keys: [], pages: [] })
    }

    spec before = @shelves
    edit shelf = @shelves[@shelves.size - 1]
    shelf.insert(shelf.keys.size, @last, @last_base)
    proof one_shelf_changed(before, @shelves, before.size - 1)
  }

  @last = page
  @last_base = base
}

// Replaces some pages with others that hold the given entries, which have to end where those did.
// If the entries are few, they're joined to a page beside them.
pub fn Shelves.replace(edit self, from: Place, count: Int, entries: [u8], base: Round) {
  spec first = (old self).number(from)
  spec before = (old self).sheets()
  proved require @has(from) and @may_replace(first, count, Sheet { base, codes: entries })
  claim @has_replaced(before, first, count, Sheet { base, codes: entries })

  var last = from
  for passed in 1..count {
    invariant @has(last) and @number(last) == first + passed - 1

    last = @after(last) else panic("the pages are there")
  }

  prove @number(last) == first + count - 1
  if @joinable(@after(last), entries.size) is some(next) {
    proof at_place(self, next)
    proof sheets.around(before, first + count - 1, @origin())
    proof sheets.around(before, first + count, @origin())
    proof sheets.are_in_range(before, first + count, @origin())
    proof format.join(entries, @sheet(next).codes, base)
    joined = concat([entries, @page(next).entries()])
    prove joined == entries + @sheet(next).codes
    @spread(from, next, plus(count, 1), joined, base)
  } else if @joinable(@before(from), entries.size) is some(previous) {
    proof at_place(self, previous)
    proof sheets.around(before, first - 1, @origin())
    proof sheets.are_in_range(before, first - 1, @origin())
    proof format.join(@sheet(previous).codes, entries, @sheet(previous).base)
    joined = concat([@page(previous).entries(), entries])
    prove joined == @sheet(previous).codes + entries
    @spread(previous, last, plus(count, 1), joined, @base(previous))
  } else {
    @spread(from, last, count, entries, base)
  }
}

// Returns the place if so many bytes are few, and fit with its page.
inline fn Shelves.joinable(self, beside: Place?, size: Int) -> Place? {
  proved require if beside is some(place) { @has(place) }
  claim result is none or result == beside

  place = try beside
  if size <= joined_size / 2 and size + @page(place).size() <= joined_size { place } else { none }
}

// Puts entries in the pages from one place to another, and adds or removes pages to suit.
fn Shelves.spread(edit self, first: Place, last: Place, count: Int, entries: [u8], base: Round) {
  spec number = (old self).number(first)
  spec before = (old self).sheets()
  spec all = Sheet { base, codes: entries }
  proved require @has(first) and @has(last) and @number(last) == number + count - 1
  proved require @may_replace(number, count, all)
  claim never panics
  claim @has_replaced(before, number, count, all)

  proof at_place(self, first)
  proof at_place(self, last)
  proof sheets.around(before, number, @origin())
  proof sheets.around(before, number + count - 1, @origin())
  if last == @last_place() { return @replace_end(first, entries, base) }

  spec origin = if number == 0 { Int(base) } else { @origin() }
  spec earlier = steps_on(before[..number])
  spec var done = before[..number]
  proof sheets.one(all, origin)
  var place = first, unused = count, position = Position { at: 0, base }
  while position.at < entries.size {
    invariant reach(done, origin, earlier, all, position.at)
    invariant position.at == entries.size or position.is_in(entries, base)
    invariant count - position.at <= unused <= count
      and @sheets() == done + before[number + count - max(unused, 0)..]
    invariant @number(place) == done.size
      and if unused > 0 { @has(place) } else { @has_room(place) }

    proof format.split(entries, position.at, base)
    end = page_end(entries, position, place == first_place)
    page = Page.of(entries[position.at..end.at])
    proof sheets.reach_further(done, origin, earlier, all, position.at, end.at)
    spec sheet = Sheet { base: position.base, codes: page.codes() }
    if unused > 0 {
      proof at_place(self, place)
      @set(place, page, position.base)
    } else {
      place = @insert(place, page, position.base)
    }

    spec done = done + [sheet]
    unused -= 1
    prove @sheets() == done + before[number + count - max(unused, 0)..]
    proof flat_around(@shelves, place.shelf)
    place.index += 1
    if unused > 0 and place.index == @shelves[place.shelf].keys.size {
      place = Place { shelf: place.shelf + 1, index: 0 }
    }

    position = end
  }

  for removed in 0..max(unused, 0) {
    invariant @sheets() == done + before[number + count - max(unused, 0) + removed..]
    invariant unused <= 0 or (@has(place) and @number(place) == done.size)

    proof at_place(self, place)
    place = @remove(place)
  }

  prove entries[..entries.size] == entries
  proof sheets.join(done, before[number + count..], origin)
  proof unfold follow(@sheets(), origin)
}

// Pages are left with equal room to grow, except that a history which is growing backward only
// needs room in its first. The last page's end has no base, since nothing needs one.
fn page_end(entries: [u8], from: Position, is_first: Bool) -> Position {
  proved require is_cut(entries, from.at) and from.at < entries.size
  proved require are_sound(from.rest(entries))
  claim never panics
  claim result.at - from.at <= capacity
  claim from.at < result.at and is_cut(entries, result.at) and is_whole(entries[from.at..result.at])
  claim result.at == entries.size or result.is_in(entries, from.origin(entries))

  proof format.split(entries, from.at, 0)

  size = entries.size - from.at
  if size <= capacity { return Position { at: entries.size, base: 0 } }
  limit = if is_first { size - joined_size } else { size.ceil_div(size.ceil_div(capacity)) + 4 }
  pages.cut(entries, from, min(limit, capacity))
}

// Replaces the pages from this one on.
pub fn Shelves.replace_end(edit self, from: Place, entries: [u8], base: Round) {
  spec number = (old self).number(from)
  spec origin = if number == 0 { Int(base) } else { (old self).origin() }
  spec earlier = steps_on((old self).sheets()[..number])
  proved require @is_linked() and @has(from) and is_whole(entries)
  proved require number == 0 or base == @sheet(from).base
  proved require are_sound(steps_in(entries, base))
  claim never panics
  claim @is_linked() and @origin() == origin and @end() == base + rounds_in(entries)
  claim @steps() == earlier + steps_in(entries, base)

  spec all = Sheet { base, codes: entries }
  proof at_place(self, from)
  prove entries[0..] == entries
  @truncate(from)
  proof format.first_starts([], 0)
  var position = Position { at: 0, base }
  while entries.size - position.at > capacity {
    invariant reach(@filled_sheets(), origin, earlier, all, position.at)
    invariant position.is_in(entries, base) and @last_sheet().key() >= 0

    end = pages.cut(entries, position, capacity)
    proof sheets.reach_further(@filled_sheets(), origin, earlier, all, position.at, end.at)
    @push_page(Page.of(entries[position.at..end.at]), position.base)
    position = end
  }

  proof sheets.reach_further(@filled_sheets(), origin, earlier, all, position.at, entries.size)
  @push_page(Page.of(entries[position.at..]), position.base)
}

// Drops the pages from this one on, which leaves the last page empty and its base out of date.
inline fn Shelves.truncate(edit self, from: Place) {
  proved require @has(from)
  claim @last.codes() == []
  claim @filled_sheets() == (old self).sheets().first_items((old self).number(from))

  if @shelves.get(from.shelf) is not none {
    edit shelf = @shelves[from.shelf]
    room = room_for(shelf.keys.size)
    shelf.keys.truncate(from.index)
    shelf.pages.truncate(from.index)

    // A page or two are usually about to be put back, so their room is kept.
    if room_for(from.index) < room { shelf.free_spare() }
    shelf.measure(from.index)
    proof one_shelf_changed(old @shelves, @shelves, from.shelf)
    proof flat_around(@shelves, from.shelf)
    @shelves.truncate(from.shelf + Int(from.index > 0))
  }

  @last = Page.new()
}

fn Shelves.set(edit self, place: Place, page: Page, base: Round) {
  spec sheet = Sheet { base, codes: page.codes() }
  spec number = (old self).number(place)
  proved require @has(place)
    and not @is_last(place)
    and page.codes().size > 0
    and is_whole(page.codes())
  proved require base >= overlap_of(page.codes())
  claim never panics
  claim 0 <= number < (old self).sheets().size and @has(place) and not @is_last(place)
  claim @sheets() == (old self).sheets().with_item_at(number, sheet) and @number(place) == number

  edit shelf = @shelves[place.shelf]
  shelf.pages[place.index] = page
  shelf.keys[place.index] = base - page.overlap()
  shelf.measure(place.index)
  proof one_page_changed(old @shelves, @shelves, place, sheet)
}

// Returns where the page went, which is elsewhere if its shelf had to be split.
fn Shelves.insert(edit self, place: Place, page: Page, base: Round) -> Place {
  spec number = (old self).number(place)
  spec before = (old self).sheets()
  proved require @has_room(place) and page.codes().size > 0 and is_whole(page.codes())
  proved require base >= overlap_of(page.codes())
  claim never panics
  claim 0 <= number < before.size
    and @has(result)
    and not @is_last(result)
    and @number(result) == number
  claim @sheets() == before[..number] + [Sheet { base, codes: page.codes() }] + before[number..]

  @shelves[place.shelf].insert(place.index, page, base)
  proof one_shelf_changed(old @shelves, @shelves, place.shelf)
  if @shelves[place.shelf].keys.size <= shelf_capacity { return place }

  half = shelf_capacity / 2
  @split(place.shelf, half)
  if place.index < half {
    place
  } else {
    Place { shelf: place.shelf + 1, index: place.index - half }
  }
}

// Moves a shelf's pages from an index on to a new shelf after it.
inline fn Shelves.split(edit self, number: Int, index: Int) {
  proved require 0 <= number < @shelves.size and 0 < index < @shelves[number].pages.size
  claim @sheets() == (old self).sheets() and @shelves.size == old @shelves.size + 1
  claim @shelves[..number] == (old @shelves)[..number] and @shelves[number].pages.size == index
  claim @shelves[number + 1].pages.size == (old @shelves)[number].pages.size - index
  claim flat(@shelves[..number + 1]).size == flat(@shelves[..number]).size + index

  edit shelf = @shelves[number]
  var later = Shelf { keys: shelf.keys.split_off(index), pages: shelf.pages.split_off(index) }
  shelf.free_spare()
  shelf.measure(index)
  later.measure(0)
  @shelves.insert(number + 1, later)
  proof flat_around(old @shelves, number)
  proof flat_around(@shelves, number)
  proof flat_around(@shelves, number + 1)
}

// Returns the place of the page that came next.
fn Shelves.remove(edit self, place: Place) -> Place {
  spec number = (old self).number(place)
  spec before = (old self).sheets()
  proved require @has(place) and not @is_last(place)
  claim never panics
  claim 0 <= number < before.size and @has(result) and @number(result) == number
  claim @sheets() == before[..number] + before[number + 1..]

  edit shelf = @shelves[place.shelf]
  shelf.keys.remove(place.index)
  shelf.pages.remove(place.index)
  shelf.free_spare()
  shelf.measure(place.index)
  left = shelf.keys.size
  proof one_shelf_changed(old @shelves, @shelves, place.shelf)
  proof flat_around(@shelves, place.shelf)
  prove flat(@shelves) + [before[before.size - 1]] == before[..number] + before[number + 1..]
  if place.index < left { return place }
  if place.index > 0 { return Place { shelf: place.shelf + 1, index: 0 } }
  @shelves.remove(place.shelf)
  @shelves.shrink_to_fit()
  proof flat_join((old @shelves)[..place.shelf], (old @shelves)[place.shelf + 1..])
  place
}

fn Shelf.insert(edit self, index: Int, page: Page, base: Round) {
  spec before = (old self).sheets()
  proved require @is_tidy()
    and 0 <= index <= @pages.size
    and page.codes().size > 0
    and is_whole(page.codes())
  proved require base >= overlap_of(page.codes())
  claim never panics
  claim @is_tidy() and @pages.size == old @pages.size + 1
  claim @sheets() == before[..index] + [Sheet { base, codes: page.codes() }] + before[index..]

  spare = room_for(@keys.size + 1) - @keys.size
  @keys.reserve_exact(spare)
  @pages.reserve_exact(spare)
  @keys.insert(index, base - page.overlap())
  @pages.insert(index, page)
  @measure(index)
}

fn room_for(count: Int) -> Int {
  if count <= few_pages { count } else { count.round_up(growth) }
}

// Call this whenever pages have been taken off, or a history would hold on to the most memory that
// it ever needed.
inline fn Shelf.free_spare(edit self) {
  @keys.shrink_to_fit()
  @pages.shrink_to_fit()
}

// Call this whenever the keys have changed from some index on.
fn Shelf.measure(edit self, changed: Int) {
  claim never panics
  claim @first_key == if changed == 0 and @keys.size > 0 { @keys[0] } else { old @first_key }

  if @keys.is_empty() { return }
  if changed == 0 { @first_key = @keys[0] }

  // Partway through `spread`, the last key may be an old one that's before the new first. It's
  // measured again once that has been replaced.
  rounds = @keys[@keys.size - 1].saturating_sub(@first_key)
  gaps = u64(@keys.size - 1)
  @pages_per_round = u64.max_value() / max(rounds, gaps + 1) * gaps
}

pub spec fn Shelves.last_sheet(self) -> Sheet { Sheet { base: @last_base, codes: @last.codes() } }
pub spec fn Shelves.sheets(self) -> [Sheet] { flat(@shelves) + [@last_sheet()] }
pub spec fn Shelves.steps(self) -> [ExactStep] { steps_on(@sheets()) }
pub spec fn Shelves.origin(self) -> Int { @sheets()[0].base }
pub spec fn Shelves.end(self) -> Int { @last_sheet().end() }
pub spec fn Shelves.is_linked(self) -> Bool { follow(@sheets(), @origin()) }

pub spec fn Shelves.starts_at_origin(self) -> Bool {
  @steps().size == 0 or @steps()[0].start == @origin()
}

// The steps of the pages before one, and of those from it on.
pub spec fn Shelves.steps_before(self, number: Int) -> [ExactStep] {
  if 0 <= number <= @sheets().size { steps_on(@sheets()[..number]) } else { [] }
}

pub spec fn Shelves.steps_from(self, number: Int) -> [ExactStep] {
  if 0 <= number <= @sheets().size { steps_on(@sheets()[number..]) } else { [] }
}

spec fn Shelves.filled_sheets(self) -> [Sheet] {
  if @last.codes().size > 0 { @sheets() } else { flat(@shelves) }
}

pub spec fn Shelves.is_last(self, place: Place) -> Bool { place.shelf == @shelves.size }

pub spec fn Shelves.has(self, place: Place) -> Bool {
  if @is_last(place) { return place.index == 0 }
  0 <= place.shelf < @shelves.size and 0 <= place.index < @shelves[place.shelf].pages.size
}

// Whether a page could be inserted there.
spec fn Shelves.has_room(self, place: Place) -> Bool {
  0 <= place.shelf < @shelves.size and 0 <= place.index <= @shelves[place.shelf].pages.size
}

// Where a page is in the flat list.
pub spec fn Shelves.number(self, place: Place) -> Int {
  if 0 <= place.shelf <= @shelves.size {
    flat(@shelves[..place.shelf]).size + place.index
  } else {
    -1
  }
}

pub spec fn Shelves.sheet(self, place: Place) -> Sheet {
  if 0 <= place.shelf < @shelves.size {
    @shelves[place.shelf].sheet(place.index)
  } else {
    @last_sheet()
  }
}

pub spec fn Shelves.ends_with(self, entry: Entry) -> Bool {
  short.ends_with(@last.codes(), entry.exact())
}

pub spec fn Shelves.may_append_at(self, base: Round) -> Bool {
  @is_linked() and is_rising(@steps()) and base == @end()
}

// Whether just these steps and rounds have been appended.
pub spec fn Shelves.has_gained(self, before: Shelves, steps: [ExactStep], rounds: Int) -> Bool {
  @is_linked()
    and @origin() == before.origin()
    and @end() == before.end() + rounds
    and @steps() == before.steps() + steps
}

// Whether a clear vote has been filled in, and so many plain steps given up at the end.
pub spec fn Shelves.has_filled(self, before: Shelves, vote: Vote, freed: Int) -> Bool {
  @is_linked()
    and @origin() == before.origin()
    and @origin() < vote.start
    and @end() == before.end() - freed
    and is_filled(before.steps(), vote, @steps() + plain_steps(@end(), before.end()))
}

// Only the first page's base may change.
pub spec fn Shelves.may_replace(self, first: Int, count: Int, all: Sheet) -> Bool {
  @is_linked()
    and is_rising(@steps())
    and are_sound(all.steps())
    and 0 <= first < first + count <= @sheets().size
    and is_whole(all.codes)
    and (first == 0 or all.base == @sheets()[first].base)
    and all.end() == @sheets()[first + count - 1].end()
}

pub spec fn Shelves.has_replaced(
  self,
  before: [Sheet],
  first: Int,
  count: Int,
  all: Sheet,
) -> Bool {
  0 <= first < first + count <= before.size
    and @is_linked()
    and @origin() == (if first == 0 { all.base } else { before[0].base })
    and @end() == before[before.size - 1].end()
    and @steps() == steps_on(before[..first]) + all.steps() + steps_on(before[first + count..])
}
