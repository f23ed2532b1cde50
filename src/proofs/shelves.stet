// How places on the shelves stand to the flat list of pages.

part of shelves

spec fn Shelf.sheet(self, index: Int) -> Sheet {
  if not (0 <= index < min(@keys.size, @pages.size)) { return Sheet { base: 0, codes: [] } }
  codes = @pages[index].codes()
  Sheet { base: @keys[index] + overlap_of(codes), codes }
}

spec fn Shelf.sheets(self) -> [Sheet] {
  opaque

  claim result.size == @pages.size
  claim every index, sheet in result { sheet == @sheet(index) }

  range_list(0, @pages.size).map(index => @sheet(index))
}

// Whether the shelf has a key for each page, and whole entries in each.
spec fn Shelf.is_tidy(self) -> Bool {
  @keys.size == @pages.size
    and (@keys.size == 0 or @first_key == @keys[0])
    and every page in @pages { page.codes().size > 0 and is_whole(page.codes()) }
}

spec fn are_tidy(shelves: [Shelf]) -> Bool {
  every shelf in shelves { shelf.is_tidy() and shelf.pages.size > 0 }
}

spec fn flat(shelves: [Shelf]) -> [Sheet] {
  opaque

  claim if shelves.size == 0 { result == [] }

  shelves.flat_map(shelf => shelf.sheets())
}

proof fn flat_join(a: [Shelf], b: [Shelf]) {
  claim flat(a + b) == flat(a) + flat(b)
  claim if b.size == 1 { flat(b) == b[0].sheets() }
}

proof fn flat_around(shelves: [Shelf], at: Int) {
  require 0 <= at < shelves.size
  claim flat(shelves[..at + 1]) == flat(shelves[..at]) + shelves[at].sheets()
  claim flat(shelves) == flat(shelves[..at]) + shelves[at].sheets() + flat(shelves[at + 1..])
}

// Changing one shelf leaves the others' pages where they were.
proof fn one_shelf_changed(before: [Shelf], after: [Shelf], at: Int) {
  require 0 <= at < before.size, after.size == before.size
  require after == before.with_item_at(at, after[at])
  claim after[..at] == before[..at]
  claim flat(before) == flat(before[..at]) + before[at].sheets() + flat(before[at + 1..])
  claim flat(after) == flat(before[..at]) + after[at].sheets() + flat(before[at + 1..])

  flat_around(after, at)
}

proof fn one_page_changed(before: [Shelf], after: [Shelf], place: Place, sheet: Sheet) {
  spec number = flat(before[..place.shelf]).size + place.index

  require 0 <= place.shelf < before.size, after.size == before.size
  require after == before.with_item_at(place.shelf, after[place.shelf])
  require 0 <= place.index < before[place.shelf].pages.size
  require after[place.shelf].sheets()
    == before[place.shelf].sheets().with_item_at(place.index, sheet)

  claim after[..place.shelf] == before[..place.shelf]
  claim number < flat(before).size and flat(after) == flat(before).with_item_at(number, sheet)

  one_shelf_changed(before, after, place.shelf)
}

pub proof fn at_place(all: Shelves, place: Place) {
  spec number = all.number(place)

  require all.has(place)

  claim 0 <= number < all.sheets().size and (number == 0) == (place == first_place)
  claim (number == all.sheets().size - 1) == all.is_last(place)
  claim all.sheets()[number] == all.sheet(place) and is_whole(all.sheet(place).codes)
  claim all.is_last(place) or all.sheet(place).codes.size > 0

  if place.shelf > 0 { flat_around(all.shelves, place.shelf - 1) }
  if place.shelf < all.shelves.size { flat_around(all.shelves, place.shelf) }
}

proof fn keys_are_sorted(all: Shelves, at: Int) {
  require all.is_linked(), is_rising(all.steps()), 0 <= at < all.shelves.size
  claim all.shelves[at].has_sorted_keys()

  prove every index in 1..all.shelves[at].keys.size {
    all.shelves[at].keys[index - 1] <= all.shelves[at].keys[index]
  } by {
    at_place(all, Place { shelf: at, index })
    at_place(all, Place { shelf: at, index: index - 1 })
    number = all.number(Place { shelf: at, index })
    sheets.keys_rise(all.sheets(), number - 1, number, all.origin())
  }
}

spec fn Shelf.has_sorted_keys(self) -> Bool {
  every index in 1..@keys.size { @keys[index - 1] <= @keys[index] }
}

// What's filled in one page is filled in them all.
proof fn fill_sheet(before: [Sheet], at: Int, codes: [u8], vote: Vote, freed: Int) {
  spec after = before.with_item_at(at, Sheet { base: before[at].base, codes })
  spec end = before[before.size - 1].end()

  require 0 <= at < before.size, follow(before, before[0].base), is_rising(steps_on(before))
  require freed == 0 or at == before.size - 1, before[at].base < vote.start
  require pages.is_filled_in(before[at].codes, before[at].base, vote, codes, freed)

  claim follow(after, before[0].base) and before[0].base < vote.start
  claim is_filled(steps_on(before), vote, steps_on(after) + plain_steps(end - freed, end))

  origin = before[0].base
  earlier = steps_on(before[..at])
  later = steps_on(before[at + 1..])
  page_end = before[at].end()
  filled = after[at].steps() + plain_steps(page_end - freed, page_end)
  sheets.around(before, at, origin)
  sheets.swap(before, at, after[at], origin)
  sheets.last_ends(before[..at], origin)
  model.rising_ends(steps_on(before))
  model.fill_within(earlier, before[at].steps(), later, vote, filled)
}

proof fn last_grew(before: Shelves, after: Shelves, entries: [u8]) {
  require before.is_linked(), is_whole(entries), flat(after.shelves) == flat(before.shelves)
  require after.last_base == before.last_base, after.last.codes() == before.last.codes() + entries
  claim after.has_gained(before, steps_in(entries, before.end()), rounds_in(entries))

  last = before.sheets().size - 1
  format.join(before.last.codes(), entries, before.last_base)
  sheets.around(before.sheets(), last, before.origin())
  sheets.swap(before.sheets(), last, after.last_sheet(), before.origin())
  prove after.sheets() == before.sheets().with_item_at(last, after.last_sheet())
}
