// Places among the entries on the shelves, and reading on from them.

import ./entries { Entry }
import ./format { steps_in }
import ./model { ExactStep, ends_at, is_rising, precede, step_of }
import ./pages { Position }
import ./runs { Run, steps_of }
import ./sheets { steps_on }
import ./shelves { Place, Shelves, at_place, first_place }
import ./votes { Round, Vote }

// Where an entry begins, or a page ends.
pub data Mark { place: Place, position: Position }

pub fn Mark.first(shelves: Shelves) -> Mark {
  proved require shelves.is_linked() and shelves.starts_at_origin() and is_rising(shelves.steps())
  claim result.is_on(shelves) and result.is_first()
  claim result.done(shelves) == [] and result.rest(shelves) == shelves.steps()

  mark = Mark { place: first_place, position: Position { at: 0, base: shelves.first_base() } }
  proof at_place(shelves, first_place)
  mark
}

// Returns a mark from which the entries can be written again, with a change to the steps that don't
// start and end before the vote does.
pub fn Mark.before(shelves: Shelves, vote: Vote) -> Mark {
  proved require shelves.is_linked() and shelves.starts_at_origin() and is_rising(shelves.steps())
  claim never panics
  claim result.is_on(shelves) and precede(result.done(shelves), step_of(vote))
  claim result.is_first() or shelves.origin() < vote.start

  var place = shelves.find(vote.start)
  loop {
    proof at_place(shelves, place)
    proof sheets.are_in_range(shelves.sheets(), shelves.number(place), shelves.origin())
    if shelves.page(place).restart_before(shelves.base(place), vote) is some(position) {
      mark = Mark { place, position }
      proof around(mark, shelves)
      proof model.rising_split(mark.done(shelves), mark.rest(shelves))
      proof model.rising_ends(shelves.steps())
      return mark
    }

    place = shelves.before(place) else return Mark.first(shelves)
  }
}

pub inline fn Mark.is_first(self) -> Bool { @place == first_place and @position.at == 0 }

pub inline fn Mark.ends_page(self, shelves: Shelves) -> Bool {
  proved require @is_on(shelves)
  claim result == (@position.at == shelves.sheet(@place).codes.size)

  @position.at == shelves.page(@place).size()
}

// Moves from the end of a page to the start of the next, or returns false if there's none.
pub inline fn Mark.turn_page(edit self, shelves: Shelves) -> Bool {
  proved require @is_on(shelves) and @position.at == shelves.sheet(@place).codes.size
  claim @is_on(shelves) and @done(shelves) == (old self).done(shelves)
  claim @rest(shelves) == (old self).rest(shelves)
  claim if result {
    @position.at == 0 and shelves.number(@place) == shelves.number(old @place) + 1
  }

  claim result or (self == old self and @rest(shelves) == [])

  spec number = shelves.number(@place)
  proof at_place(shelves, @place)
  @place = shelves.after(@place) else return false
  @position.at = 0
  proof at_place(shelves, @place)
  proof sheets.around(shelves.sheets(), number + 1, shelves.origin())
  true
}

// Returns the entry that begins here, and moves past it.
pub inline fn Mark.read(edit self, shelves: Shelves) -> Entry {
  spec steps = result.exact().steps(old @position.base)
  proved require @is_on(shelves) and @position.at < shelves.sheet(@place).codes.size
  claim never panics
  claim is_rising(steps)
  claim @is_on(shelves) and @place == old @place and @position.at > 0 and result.count > 0
  claim @done(shelves) == (old self).done(shelves) + steps
  claim (old self).rest(shelves) == steps + @rest(shelves)

  proof around(self, shelves)
  entry = shelves.page(@place).read(edit @position)
  entry
}

// Returns the next entry on any page, along with its base.
pub inline fn Mark.next(edit self, shelves: Shelves) -> (Entry, Round)? {
  proved require @is_on(shelves)
  claim @is_on(shelves) and (result is not none or @rest(shelves) == [])
  claim if result is some((entry, base)) {
    entry.count > 0 and (old self).rest(shelves) == entry.exact().steps(base) + @rest(shelves)
  } else {
    (old self).rest(shelves) == []
  }

  claim if result is some((entry, base)) {
    is_rising(entry.exact().steps(base)) and ends_at((old self).done(shelves), base)
  }

  while @ends_page(shelves) {
    invariant @is_on(shelves) and @rest(shelves) == (old self).rest(shelves)
    invariant @done(shelves) == (old self).done(shelves)

    if not @turn_page(shelves) { return none }
  }

  proof done_ends(self, shelves)
  base = @position.base
  (@read(shelves), base)
}

// Goes through the runs from a mark on, and then through the overlay's.
pub data Walk { mark: Mark, held: Run?, top: Run?, unread: Run? = none }

pub fn Walk.next(edit self, shelves: Shelves) -> Run? {
  proved require @mark.is_on(shelves)
  claim never panics
  claim @mark.is_on(shelves) and (old self).rest(shelves) == steps_of(result) + @rest(shelves)
  claim result is not none or @rest(shelves) == []

  if @unread.take() is some(run) { return run }
  (entry, base) = @mark.next(shelves) else return @held.take() else @top.take()
  (plain, others) = entry.runs(base)
  if plain is none { return others }
  @unread = others
  plain
}

pub spec fn Walk.rest(self, shelves: Shelves) -> [ExactStep] {
  steps_of(@unread) + @mark.rest(shelves) + steps_of(@held) + steps_of(@top)
}

pub spec fn Mark.is_on(self, shelves: Shelves) -> Bool {
  sheet = shelves.sheet(@place)
  shelves.is_linked()
    and is_rising(shelves.steps())
    and shelves.has(@place)
    and @position.is_in(sheet.codes, sheet.base)
}

// The steps before the mark, and those from it on.
pub spec fn Mark.done(self, shelves: Shelves) -> [ExactStep] {
  shelves.steps_before(shelves.number(@place)) + @position.done(shelves.sheet(@place).codes)
}

pub spec fn Mark.rest(self, shelves: Shelves) -> [ExactStep] {
  @position.rest(shelves.sheet(@place).codes) + shelves.steps_from(shelves.number(@place) + 1)
}

pub proof fn around(mark: Mark, shelves: Shelves) {
  require mark.is_on(shelves)
  claim shelves.steps() == mark.done(shelves) + mark.rest(shelves)

  at_place(shelves, mark.place)
  sheets.around(shelves.sheets(), shelves.number(mark.place), shelves.origin())
  format.split(shelves.sheet(mark.place).codes, mark.position.at, shelves.sheet(mark.place).base)
}

pub proof fn done_ends(mark: Mark, shelves: Shelves) {
  require mark.is_on(shelves)
  claim ends_at(mark.done(shelves), mark.position.base)
  claim mark.done(shelves).size > 0 or (mark.is_first() and mark.position.base == shelves.origin())

  number = shelves.number(mark.place)
  sheet = shelves.sheet(mark.place)
  at_place(shelves, mark.place)
  sheets.last_ends(shelves.sheets()[..number], shelves.origin())
  if number > 0 {
    at_place(shelves, first_place)
    sheets.around(shelves.sheets()[..number], 0, shelves.origin())
  }

  if mark.position.at > 0 {
    format.last_ends(sheet.codes[..mark.position.at], sheet.base)
  }
}
