import random

import ./helpers { saved_form, some_runs, stairs_of }

fn is_within(vote: Vote, other: Vote) -> Bool {
  vote != other and vote.start >= other.start and vote.target <= other.target
}

fn have_conflict(mine: [Vote], theirs: [Vote]) -> Bool {
  mine.any(vote => theirs.any(other => vote.conflict_with(other) is not none))
}

// The envelope of two sets of runs, which may conflict with each other, and all of their votes.
fn some_envelope(edit rng: random.Rng) -> (Envelope, List<Vote>) {
  (first, second) = (some_runs(edit rng), some_runs(edit rng))
  (Envelope.of(stairs_of(first)).join(Envelope.of(stairs_of(second))), first + second)
}

test "an envelope has just the innermost and the outermost votes" (seed: u64) {
  var rng = random.new(seed)
  (mine, my_votes) = some_envelope(edit rng)
  (theirs, their_votes) = some_envelope(edit rng)
  votes = my_votes + their_votes
  inner = votes.filter(vote => not votes.any(other => is_within(other, vote)))
  outer = votes.filter(vote => not votes.any(other => is_within(vote, other)))
  expect saved_form(mine.join(theirs).inner) == saved_form(stairs_of(inner))
  expect saved_form(mine.join(theirs).outer) == saved_form(stairs_of(outer))
}

test "adding runs to an envelope gives just what joining does" (seed: u64) {
  var rng = random.new(seed)
  var added = some_envelope(edit rng).0, joined = added
  for _ in 0..3 {
    stairs = stairs_of(some_runs(edit rng))
    joined = joined.join(Envelope.of(stairs))
    var cursor = zips.Cursor.of(stairs)
    while cursor.run is some(run) { added.add(cursor.take_through(run.repeats)) }
    expect added.is_same(joined)
  }
}

test "two envelopes clash just when their votes do" (seed: u64) {
  var rng = random.new(seed)
  (mine, my_votes) = some_envelope(edit rng)
  (theirs, their_votes) = some_envelope(edit rng)
  match mine.clash_with(theirs) {
    some(clash) => expect my_votes.has(clash.first) and their_votes.has(clash.second)
    none => expect not have_conflict(my_votes, their_votes)
  }
}

test "an envelope gives back its votes, unless two of them conflict" (seed: u64) {
  var rng = random.new(seed)
  (envelope, votes) = some_envelope(edit rng)
  if have_conflict(votes, votes) {
    expect envelope.to_stairs() fails Clash { .. }
  } else {
    expect saved_form(envelope.to_stairs()) == saved_form(stairs_of(votes))
  }
}
