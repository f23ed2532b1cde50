// Pages as one flat list, for proofs. None of this is compiled.

import ./format { is_cut, is_whole, overlap_of, rounds_in, steps_in }
import ./model { ExactStep, is_rising }

// A page's entries, and the latest target before them.
pub spec data Sheet { base: Int, codes: List<u8> }

pub spec fn Sheet.end(self) -> Int { @base + rounds_in(@codes) }
pub spec fn Sheet.key(self) -> Int { @base - overlap_of(@codes) }
pub spec fn Sheet.steps(self) -> [ExactStep] { steps_in(@codes, @base) }

pub spec fn steps_on(sheets: [Sheet]) -> [ExactStep] { sheets.flat_map(sheet => sheet.steps()) }
pub spec fn codes_on(sheets: [Sheet]) -> [u8] { sheets.flat_map(sheet => sheet.codes) }

pub spec fn end_of(sheets: [Sheet], origin: Int) -> Int {
  if sheets.size == 0 { origin } else { sheets[sheets.size - 1].end() }
}

// Whether each sheet has whole entries, and goes on from where the one before ended.
pub spec fn follow(sheets: [Sheet], origin: Int) -> Bool {
  opaque
  every at, sheet in sheets {
    is_whole(sheet.codes) and sheet.base == if at == 0 { origin } else { sheets[at - 1].end() }
  }
}

pub proof fn one(sheet: Sheet, origin: Int) {
  claim follow([sheet], origin) == (is_whole(sheet.codes) and sheet.base == origin)
  claim steps_on([sheet]) == sheet.steps() and follow([], origin)
}

pub proof fn join(a: [Sheet], b: [Sheet], origin: Int) {
  claim follow(a + b, origin) == (follow(a, origin) and follow(b, end_of(a, origin)))
  claim steps_on(a + b) == steps_on(a) + steps_on(b)
}

// Some sheets are those before one, that one, and those after it.
pub proof fn around(sheets: [Sheet], at: Int, origin: Int) {
  require follow(sheets, origin), 0 <= at < sheets.size
  claim follow(sheets[..at], origin) and follow(sheets[at + 1..], sheets[at].end())
  claim is_whole(sheets[at].codes) and sheets[at].base == end_of(sheets[..at], origin)
  claim at + 1 == sheets.size or sheets[at + 1].base == sheets[at].end()
  claim steps_on(sheets[..at + 1]) == steps_on(sheets[..at]) + sheets[at].steps()
  claim steps_on(sheets[at..]) == sheets[at].steps() + steps_on(sheets[at + 1..])
  claim steps_on(sheets) == steps_on(sheets[..at]) + sheets[at].steps() + steps_on(sheets[at + 1..])
}

// Sheets mean what their entries would, put end to end.
pub proof fn as_codes(sheets: [Sheet], origin: Int) {
  require follow(sheets, origin)
  decreases sheets.size
  claim is_whole(codes_on(sheets)) and steps_on(sheets) == steps_in(codes_on(sheets), origin)
  claim end_of(sheets, origin) == origin + rounds_in(codes_on(sheets))

  if sheets.size > 0 {
    last = sheets.size - 1
    as_codes(sheets[..last], origin)
    format.join(codes_on(sheets[..last]), sheets[last].codes, origin)
  }
}

// Their last step ends where they do.
pub proof fn last_ends(sheets: [Sheet], origin: Int) {
  require follow(sheets, origin)
  claim end_of(sheets, origin) == (steps_on(sheets).last()?.latest else origin)
  claim end_of(sheets, origin) >= origin

  as_codes(sheets, origin)
  if codes_on(sheets).size > 0 { format.last_ends(codes_on(sheets), origin) }
}

// No step starts after the key of a later sheet.
pub proof fn key_bounds(sheets: [Sheet], at: Int, origin: Int) {
  require follow(sheets, origin), is_rising(steps_on(sheets)), 0 <= at < sheets.size
  claim is_rising(sheets[at].steps())
  claim every step in steps_on(sheets[..at]) { step.start <= sheets[at].key() }

  earlier = steps_on(sheets[..at])
  model.rising_split(earlier, sheets[at].steps())
  last_ends(sheets[..at], origin)
}

pub proof fn are_in_range(sheets: [Sheet], at: Int, origin: Int) {
  require follow(sheets, origin), is_rising(steps_on(sheets)), 0 <= at < sheets.size
  require 0 <= sheets[at].base, sheets[at].codes.size > 0 or sheets[at].base <= u64.max_value()
  claim model.are_sound(sheets[at].steps()) and sheets[at].key() >= 0
  claim sheets[at].end() <= u64.max_value()

  around(sheets, at, origin)
  model.rising_ends(sheets[at].steps())
  if sheets[at].codes.size > 0 { format.last_ends(sheets[at].codes, sheets[at].base) }
}

pub proof fn keys_rise(sheets: [Sheet], at: Int, later: Int, origin: Int) {
  require follow(sheets, origin), is_rising(steps_on(sheets)), 0 <= at < later < sheets.size
  require sheets[at].codes.size > 0
  claim sheets[at].key() <= sheets[later].key()

  around(sheets, at, origin)
  key_bounds(sheets, later, origin)
  format.first_starts(sheets[at].codes, sheets[at].base)
}

// One sheet can take another's place if it begins and ends where the others need it to.
pub proof fn swap(sheets: [Sheet], at: Int, sheet: Sheet, origin: Int) {
  spec after = sheets.with_item_at(at, sheet)

  require follow(sheets, origin), 0 <= at < sheets.size, is_whole(sheet.codes)
  require at == 0 or sheet.base == sheets[at].base
  require at == sheets.size - 1 or sheet.end() == sheets[at].end()

  claim follow(after, after[0].base)
  claim steps_on(after) == steps_on(sheets[..at]) + sheet.steps() + steps_on(sheets[at + 1..])

  around(after, at, after[0].base)
}

// Whether the sheets have some earlier steps, and then the entries up to a place.
pub spec fn reach(sheets: [Sheet], origin: Int, earlier: [ExactStep], all: Sheet, at: Int) -> Bool {
  is_cut(all.codes, at)
    and follow(sheets, origin)
    and end_of(sheets, origin) == all.base + rounds_in(all.codes[..at])
    and steps_on(sheets) == earlier + steps_in(all.codes[..at], all.base)
}

pub proof fn reach_further(
  sheets: [Sheet],
  origin: Int,
  earlier: [ExactStep],
  all: Sheet,
  at: Int,
  to: Int,
) {
  spec next = Sheet { base: end_of(sheets, origin), codes: all.codes[at..to] }

  require reach(sheets, origin, earlier, all, at),
    at <= to,
    is_cut(all.codes, to),
    is_whole(next.codes)

  require all.base >= 0, model.are_sound(all.steps())

  claim reach(sheets + [next], origin, earlier, all, to) and next.key() >= 0

  format.split(all.codes, to, all.base)
  format.first_starts(next.codes, next.base)
  join(sheets, [next], origin)
  one(next, next.base)
  format.join(all.codes[..at], next.codes, all.base)
}
