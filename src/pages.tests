import random

import ./entries { Shape }
import ./helpers { bytes_of, runs_of }

// Returns as many random entries as fit in a page, and the votes at the corners of their steps.
fn any_entries(edit rng: random.Rng, base: Round, may_be_long: Bool) -> (List<u8>, List<Vote>) {
  var bytes = List<u8>(), votes = List<Vote>(), end = base
  while not rng.chance(0.02) {
    rise = u64(rng.between(2, if rng.chance(0.2) { 70 } else { 3 }))
    shape = Shape {
      rise,
      span: u64(rng.between(1, 2)) - u64(may_be_long and rng.chance(0.2)),
      width: u64(rng.below(if rng.chance(0.2) { 70 } else { 2 })),
    }

    entry = Entry { plain: u64(rng.below(if rng.chance(0.1) { 200 } else { 3 })), shape }

    // No history has two steps that share a start.
    if votes.last()?.start == runs_of(entry, end)[0].first.start { continue }
    if bytes.size + bytes_of(entry).size > capacity { break }
    entry.append_to(edit bytes)
    for run in runs_of(entry, end) {
      for index in 0..=run.repeats {
        votes.extend([run.step(index).earliest_vote(), run.step(index).latest_vote()])
      }
    }

    end = entry.end(end)
  }

  (bytes, votes)
}

test "a page gives each round's neighbors" (seed: u64, may_be_long: Bool) {
  var rng = random.new(seed)
  (bytes, votes) = any_entries(edit rng, 5, may_be_long)
  page = Page.of(bytes)
  for round in List.filled_by(60, _ => Round(rng.below(900))) + [0, 5, 70_000, u64.max_value()] {
    var found = Neighbors {}, expected = Neighbors {}
    page.find_neighbors(5, round, edit found)
    for vote in votes { expected.include(round, vote) }
    expect found == expected
  }
}

test "a cut comes after the last whole entry that fits" (seed: u64, may_be_long: Bool) {
  var rng = random.new(seed), position = Position { at: 0, base: 5 }, ends = List<Position>()
  (bytes, _) = any_entries(edit rng, 5, may_be_long)
  while position.at < bytes.size {
    _ = position.read(bytes)
    ends.push(position)
  }

  first = ends.first() else return
  for limit in 0..=capacity {
    expect cut(bytes, Position { at: 0, base: 5 }, limit)
      == (ends.last_where(end => end.at <= limit) else first)
  }
}

test "an entry of huge numbers fits in an empty page" {
  most = u64.max_value()
  entry = Entry { plain: most, shape: Shape { rise: most, span: most, width: most }, count: most }
  expect bytes_of(entry).size <= capacity
}
