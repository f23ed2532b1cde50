import random
import staircase { Conflict, History, Round, Vote }

const page_size = 72

fn history_of_votes(votes: [Vote]) -> History {
  var history = History.new()
  for vote in votes { history.record(vote) }
  history
}

fn history_of(starts: [Int]) -> History {
  history_of_votes(starts.map(start => Vote { start: Round(start), target: Round(start + 1) }))
}

test "regular voting takes no heap, at any pace" {
  stride = each(1, 2, 1000)
  votes_per_start = each(1, 2, 40)
  var history = History.new()
  for index in 0..500 {
    start = index * stride * votes_per_start
    for extra in 0..votes_per_start {
      history.record(Vote { start: Round(start), target: Round(start + 5 + extra) })
    }
  }

  expect history.heap_size() == 0
}

test "regular votes that come newest first take no heap" {
  expect history_of(List.filled_by(2000, index => 2000 - index)).heap_size() == 0
}

test "regular votes that come in any order end up in a page at most" (seed: u64) {
  var rng = random.new(seed), starts = List.filled_by(600, index => index)
  rng.shuffle(edit starts)
  expect history_of(starts).heap_size() <= page_size
}

test "so do thousands of them, at any pace" {
  stride = each(1, 2, 3, 10)
  var rng = random.new(stride), starts = List.filled_by(5000, index => index * stride)
  rng.shuffle(edit starts)
  expect history_of(starts).heap_size() <= page_size
}

test "a missed vote costs little more than a byte, even if the votes come newest first" {
  starts = List.filled_by(20_000, index => index).filter(start => start % 20 != 0)
  expect history_of(starts).heap_size() < 1200
  expect history_of(starts.reversed()).heap_size() < 1300
}

test "repeats take no memory" {
  starts = List.filled_by(2000, index => index).filter(start => start % 7 != 0)
  expect history_of(starts + starts + starts).heap_size()
    <= history_of(starts).heap_size() + page_size
}

type Past = empty | with_gaps | half_imported | loaded

fn history_after(past: Past) -> History {
  var rng = random.new(1), starts = List.filled_by(6000, index => index)
  rng.shuffle(edit starts)
  match past {
    :empty => History.new()
    :with_gaps => history_of(starts[..5000].sorted())
    :half_imported => history_of(starts[..3000])
    :loaded => History.from_bytes(history_of(starts[..3000]).to_bytes())
  }
}

test "regular voting doesn't make a history grow, whatever came before" {
  var history = history_after(each(Past.all)), heap_size = 0, saved_size = 0
  (stride, span, votes_per_start) = each((1, 1, 1), (1, 3, 1), (2, 1, 2), (7, 0, 1), (300, 2, 3))
  for index in 0..2000 {
    // By now the run has begun, and its count takes two bytes.
    if index == 200 {
      (heap_size, saved_size) = (history.heap_size(), history.to_bytes().size)
    }

    start = Round(10_000 + index * stride)
    for extra in 0..votes_per_start {
      vote = Vote { start, target: start + Round(span + extra) }
      history.record(vote)
      if index % 10 == 0 { history.record(vote) }
    }
  }

  expect history.heap_size() == heap_size and history.to_bytes().size == saved_size
}

test "a backlog's bits count toward the size" {
  history = history_after(:half_imported)
  expect history.heap_size() >= 6000 / 4
}

// Each start is `stride` rounds after the one before, and has a vote of each span.
fn regular_votes(starts: Int, stride: Int, spans: [Int]) -> List<Vote> {
  var votes = List<Vote>()
  for start in 0..starts * stride by stride {
    for span in spans {
      votes.push(Vote { start: Round(start), target: Round(start + span) })
    }
  }

  votes
}

test "regular votes that keep their starts end up in a page at most, if they're shuffled" {
  var rng = random.new(1), votes = regular_votes(5000, 3, [1, 2])
  rng.shuffle(edit votes)
  expect history_of_votes(votes).heap_size() <= page_size
}

type Small = Int where 0 <= it <= 3

test "so do shuffled regular votes of any shape" (
  seed: u64,
  span: Small,
  width: Small,
  gap: Small,
) {
  var rng = random.new(seed)
  var votes = regular_votes(3000, width + 1 + gap, List.filled_by(width + 1, extra => span + extra))
  rng.shuffle(edit votes)
  expect history_of_votes(votes).heap_size() <= page_size
}

fn take_in_all(edit history: History, votes: [Vote]) {
  for vote in votes { _ = history.take_in(vote) }
}

// The regular votes begin at round 10,000, so they may conflict with this one for a while, or for
// good.
table Blunder | start: Round | target: Round {
  long_ago    | 100          | 200
  ends_midway | 100          | 10_500
  never_ends  | 100          | 1 << 62
}

test "past its first 20 starts, regular voting adds no memory" (
  seed: u64,
  past: Past,
  blunders: List<Blunder>,
  span: Small,
  width: Small,
  gap: Small,
) {
  set_time_limit(120s)
  var rng = random.new(seed), history = history_after(past), heap_size = 0

  // The other votes leave the last page more or less full.
  var votes = regular_votes(7000 + rng.below(400), 1, [1])[7000..].filter(_ => rng.chance(0.7))
  for blunder in blunders.first_items(2) {
    votes.insert(rng.below(votes.size + 1), Vote { start: blunder.start, target: blunder.target })
  }

  take_in_all(edit history, votes)
  if history.find_clash() is not none and rng.chance(0.5) {
    _ = history.take_in(Vote { start: 1 << 40, target: 1 << 40 })
  }

  if rng.chance(0.3) { history = History.from_bytes(history.to_bytes()) }
  for index in 0..1000 {
    start = Round(10_000 + index * (width + 1 + gap))
    for extra in 0..=width {
      for _ in 0..rng.between(1, 2) {
        _ = history.take_in(Vote { start, target: start + Round(span + extra) })
      }

      if index < 20 { heap_size = history.heap_size() }
      expect history.heap_size() <= heap_size
    }
  }
}

test "nor does it if some of its votes are taken back and recorded again" (
  seed: u64,
  past: Past,
  is_in_conflict: Bool,
  span: Small,
  width: Small,
  gap: Small,
) {
  set_time_limit(120s)
  var rng = random.new(seed), history = history_after(past), heap_size = 0
  if is_in_conflict { _ = history.take_in(Vote { start: 100, target: 200 }) }
  take_in_all(
    edit history,
    regular_votes(7000 + rng.below(400), 1, [1])[7000..].filter(_ => rng.chance(0.7)),
  )

  for index in 0..200 {
    start = Round(10_000 + index * (width + 1 + gap))
    for extra in 0..=width {
      vote = Vote { start, target: start + Round(span + extra) }
      history.record(vote)
      if rng.chance(0.1) {
        expect history.take_back() == vote
        history.record(vote)
      }

      if index < 20 { heap_size = history.heap_size() }
      expect history.heap_size() <= heap_size
    }
  }
}

// These count as an import, since they start before a held vote.
test "regular votes below a far later one add a page at most" (
  seed: u64,
  span: Small,
  width: Small,
) {
  var rng = random.new(seed), heap_size = 0
  var history =
    history_of(List.filled_by(rng.below(600), index => index).filter(_ => rng.chance(0.7)))
  for start in [Round(1) << 40, 1 << 41] { history.record(Vote { start, target: start }) }
  for index, vote in regular_votes(
    500,
    width + 1,
    List.filled_by(width + 1, extra => span + extra),
  ) {
    history.record(Vote { start: vote.start + 1000, target: vote.target + 1000 })
    if index < 20 * (width + 1) { heap_size = history.heap_size() }
    expect history.heap_size() <= heap_size + page_size
  }
}

test "one long vote around 250,000 regular ones takes under 2 KB" {
  set_time_limit(120s)
  var history = History.new()
  long = Vote { start: 0, target: 250_001 }
  votes = regular_votes(250_000, 1, [1])
  if each("first", "last") == "first" {
    history.record(long)
    take_in_all(edit history, votes)
  } else {
    history = history_of_votes(votes)
    expect history.take_in(long) is :refused(conflict)
      and conflict.reason == :encloses
      and conflict.recorded != votes[0]
  }

  expect history.heap_size() < 1000 and history.to_bytes().size < 100
  expect history.check(votes[0]) == :clear
  expect history.check(Vote { start: 250_000, target: 250_002 }) == :clear
  expect history.check(votes[7])
    == :refused(Conflict { refused: votes[7], reason: :lies_inside, recorded: long })
}

test "so does one around shuffled regular votes of any shape, whenever it comes" (
  seed: u64,
  span: Small,
  width: Small,
  gap: Small,
) {
  set_time_limit(120s)
  var rng = random.new(seed), history = History.new()
  var votes = regular_votes(2000, width + 1 + gap, List.filled_by(width + 1, extra => span + extra))
  rng.shuffle(edit votes)
  votes.insert(rng.choice([0, votes.size / 2, votes.size]) else 0, Vote {
    start: 0,
    target: 20_000,
  })

  take_in_all(edit history, votes)
  expect history.heap_size() < 1500 and history.to_bytes().size < 100
}

test "merging the same history again doesn't make mine grow, even after more votes" {
  var history = History.new(), other = history_after(:with_gaps)
  if each(false, true) { _ = other.take_in(Vote { start: 100, target: 200 }) }
  _ = history.merge(other)

  // Shuffled, these start a backlog.
  var rng = random.new(1), later = regular_votes(20_000, 1, [1])[6000..].list()
  rng.shuffle(edit later)
  take_in_all(edit history, later[..each(0, 10, 7000)])

  (heap_size, saved) = (history.heap_size(), history.to_bytes())
  _ = history.merge(other)
  expect history.heap_size() == heap_size and history.to_bytes() == saved
}
