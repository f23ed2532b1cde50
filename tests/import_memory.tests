// The memory that an import takes and gives back, first without conflicts and then with them.

import random
import staircase { History, Round, Vote }

import ./helpers {
  Small, counting_memory, history_of, memory_left, page_size, refusal, regular_votes, reloaded,
  take_in_all, taken_in, vote,
}
import ./orders { Order, arranged, import_orders, newest_block_first, shuffle_blocks }

type Stride = Int where 1 <= it <= 4
type Span = Int where 0 <= it <= 6

test "regular votes that come newest first take no heap" {
  expect history_of(regular_votes(2000, from: 1).reversed()).heap_size() == 0
}

test "regular votes that come in any order end up in a page at most" (seed: u64) {
  var rng = random.new(seed), votes = regular_votes(600)
  rng.shuffle(edit votes)
  expect history_of(votes).heap_size() <= page_size
}

test "thousands of shuffled regular votes end up in a page at most, at any pace" {
  stride = each(1, 2, 3, 10)
  var rng = random.new(stride), votes = regular_votes(5000, stride: stride)
  rng.shuffle(edit votes)
  expect history_of(votes).heap_size() <= page_size
}

test "regular votes that keep their starts end up in a page at most, if they're shuffled" {
  var rng = random.new(1), votes = regular_votes(5000, stride: 3, spans: [1, 2])
  rng.shuffle(edit votes)
  expect history_of(votes).heap_size() <= page_size
}

// Each start has `width` more votes after its shortest, and then `gap` targets are missed.
fn votes_of_shape(starts: Int, span: Int, width: Int, gap: Int) -> List<Vote> {
  spans = List.filled_by(width + 1, extra => span + extra)
  regular_votes(starts, stride: width + 1 + gap, spans: spans)
}

test "shuffled regular votes of any shape end up in a page at most" (
  seed: u64,
  span: Small,
  width: Small,
  gap: Small,
) {
  var rng = random.new(seed)
  var votes = votes_of_shape(3000, span, width, gap)
  rng.shuffle(edit votes)
  expect history_of(votes).heap_size() <= page_size
}

// These count as an import, since they start before a held vote.
test "regular votes below a far later one add a page at most" (
  seed: u64,
  span: Small,
  width: Small,
) {
  var rng = random.new(seed), heap_size = 0
  var history = history_of(regular_votes(rng.below(600)).filter(_ => rng.chance(0.7)))
  for start in [Round(1) << 40, 1 << 41] { history.record(Vote { start, target: start }) }
  for index, vote in votes_of_shape(500, span, width, 0) {
    history.record(Vote { start: vote.start + 1000, target: vote.target + 1000 })
    if index < 20 * (width + 1) { heap_size = history.heap_size() }
    expect history.heap_size() <= heap_size + page_size
  }
}

test "a backlog's bits count toward the size" {
  var rng = random.new(1), votes = regular_votes(6000)
  rng.shuffle(edit votes)
  expect history_of(votes[..3000]).heap_size() >= 6000 / 4
}

// A list of pages grows by 16 at a time.
const spare_bytes = 16 * page_size

// The bytes that a history holds beyond an empty one's, and its `heap_size`.
data Memory { held: Int, reported: Int }

// Records the votes, and measures the history after each.
fn memory_after_each(votes: [Vote]) -> List<Memory> {
  counting_memory(() => {
    var history = History.new(), all = List.filled(votes.size, Memory { held: 0, reported: 0 })
    before = memory_left()
    for index, vote in votes {
      history.record(vote)
      all[index] = Memory { held: before - memory_left(), reported: history.heap_size() }
    }

    all
  })
}

test "a shuffled import gives back the memory that it needed halfway" {
  var rng = random.new(1)
  votes = regular_votes(20_000, spans: [2]).filter(vote => vote.start % 100 != 0)
  memory = memory_after_each(arranged(edit rng, votes, :shuffled))[votes.size - 1]
  expect memory.held <= 2 * memory.reported + spare_bytes
}

type MissesIn1000 = Int where 0 <= it <= 100

// There's a list for every 128 pages that a history has had, and each may have its spare bytes.
test "a history holds little more memory than it reports" (
  seed: u64,
  stride: Stride,
  span: Small,
  misses: MissesIn1000,
) {
  set_time_limit(120s)
  var rng = random.new(seed)
  votes = regular_votes(8000, stride: stride, spans: [span]).filter(_ => rng.below(1000) >= misses)
  for order in import_orders {
    var most_reported = 0
    for Memory { held, reported } in memory_after_each(arranged(edit rng, votes, order)) {
      most_reported = max(most_reported, reported)
      expect reported <= held <= reported + most_reported / 7 + 2 * spare_bytes
    }
  }
}

test "one long vote around shuffled regular ones of any shape takes under 2 KB, whenever it comes" (
  seed: u64,
  span: Small,
  width: Small,
  gap: Small,
) {
  set_time_limit(120s)
  var rng = random.new(seed), history = History.new()
  var votes = votes_of_shape(2000, span, width, gap)
  rng.shuffle(edit votes)
  votes.insert(rng.choice([0, votes.size / 2, votes.size]) else 0, Vote {
    start: 0,
    target: 20_000,
  })

  take_in_all(edit history, votes)
  expect history.heap_size() < 1500 and history.to_bytes().size < 100
}

test "a history of one long vote around regular ones really holds under 2 KB" {
  var rng = random.new(1), votes = arranged(edit rng, regular_votes(20_000), each(import_orders))
  votes.insert(each(0, votes.size), Vote { start: 0, target: 20_001 })
  held = counting_memory(() => {
    before = memory_left()
    var history = History.new()
    for vote in votes { _ = history.take_in(vote) }
    held = before - memory_left()
    expect history.heap_size() <= held
    held
  })

  expect held < 2000
}

fn record_next_20(edit history: History) {
  for next in regular_votes(20, from: 300_000) { history.record(next) }
}

type Interruption = restart | merge

fn interrupt(edit history: History, interruption: Interruption, held: Vote) {
  match interruption {
    :restart => history = reloaded(history)
    :merge => _ = history.merge(taken_in([held]))
  }
}

test "a shuffled import in conflict gives its memory back, though it was interrupted" {
  set_time_limit(120s)
  var rng = random.new(1), votes = regular_votes(250_000)
  rng.shuffle(edit votes)
  var history = taken_in([vote(10, 13)] + votes[..125_000])
  interrupt(edit history, each(Interruption.all), vote(0, 1))
  take_in_all(edit history, votes[125_000..])
  record_next_20(edit history)
  expect history.heap_size() < 2000
  expect refusal(history, 13, 14) is none
  expect refusal(history, 11, 12) == (:lies_inside, vote(10, 13))
}

test "an import in conflict gives its memory back when its gaps are filled in order" {
  set_time_limit(120s)
  (period, votes) = (each(Round(3), 100), regular_votes(250_000))
  var history = History.new()
  for signed in votes.filter(signed => signed.start % period != 0) { history.record(signed) }
  if each("merge", "take in") == "merge" {
    _ = history.merge(taken_in([vote(9, 14)]))
  } else {
    _ = history.take_in(vote(9, 14))
  }

  take_in_all(edit history, votes.filter(signed => signed.start % period == 0))
  record_next_20(edit history)
  expect history.heap_size() < 2000
  expect refusal(history, 99, 100) is none
  expect refusal(history, 99, 101) == (:same_target, vote(100, 101))
  expect refusal(history, 10, 11) == (:lies_inside, vote(9, 14))
}

test "an import of two machines' votes, out of order, gives its memory back" {
  set_time_limit(120s)
  var rng = random.new(1), votes = regular_votes(250_000, spans: [1, 2])
  match each("shuffled", "shuffled blocks", "newest block first") {
    "shuffled" => rng.shuffle(edit votes)
    "shuffled blocks" => shuffle_blocks(edit rng, edit votes, 1000)
    else => votes = newest_block_first(votes, 100)
  }

  var history = taken_in(votes)
  record_next_20(edit history)
  expect history.heap_size() < 2000
  expect refusal(history, 0, 1) is none and refusal(history, 250_000, 250_002) is none
  expect refusal(history, 7, 8) == (:same_target, vote(6, 8))
}

type MachineOrder = Order
  where it is :oldest_first | :newest_first | :shuffled | :shuffled_blocks | :newest_block_first
    | :machine_by_machine | :in_strides | :gaps_last | :twice

// The votes that come next may go on from a machine's last, so that nothing shows that it's over.
test "any import of one or two machines ends under 2 KB, wherever it was interrupted" (
  seed: u64,
  order: MachineOrder,
  stride: Stride,
  spans: (Span, Span),
  interruptions: List<Interruption>,
) {
  set_time_limit(120s)
  var rng = random.new(seed)
  starts = rng.between(1000, 3000)
  sorted = regular_votes(starts, stride: stride, spans: Set.of([spans.0, spans.1]).keys())
  var votes = arranged(edit rng, sorted, order)
  if rng.chance(0.8) {
    start = Round(rng.below(starts * stride))
    stray = vote(start, start + Round(rng.choice([0, 10, 500, 1 << 40]) else 0))
    votes.insert(rng.below(votes.size + 1), stray)
  }

  places = interruptions.first_items(3).map(_ => rng.below(votes.size))
  merged_last = votes.split_off(if rng.chance(0.3) { rng.below(votes.size) } else { votes.size })
  next = if rng.chance(0.5) { starts * stride } else { 300_000 }
  (held, reported) = counting_memory(() => {
    before = memory_left()
    var history = History.new()
    for index, signed in votes {
      _ = history.take_in(signed)
      if places.find(index) is some(at) { interrupt(edit history, interruptions[at], signed) }
    }

    if not merged_last.is_empty() { _ = history.merge(taken_in(merged_last)) }
    take_in_all(edit history, regular_votes(20, from: next, stride: stride, spans: [spans.0]))
    (before - memory_left(), history.heap_size())
  })

  expect reported <= held < 2000
}

// The missing votes lie between held ones, so the merge changes no answer.
test "an import ends under 2 KB if a merge fills its last gaps, inside a stray vote" {
  var rng = random.new(1), longer = regular_votes(5000, spans: [2])
  rng.shuffle(edit longer)
  var history = taken_in(regular_votes(5000) + longer[..2500] + [vote(0, 6000)])
  _ = history.merge(taken_in(longer[2500..]))
  record_next_20(edit history)
  expect history.heap_size() < 2000
}

// Together their staircases are irregular, so they're only small while each has its own stairs.
test "two machines at different paces end under 2 KB, if they're taken in one after the other" {
  (pace, span) = each((10, 3), (3, 2), (7, 4))
  var votes = regular_votes(20_000) + regular_votes(20_000 / pace, stride: pace, spans: [span])
  votes.insert(each(100, 21_000, votes.size), vote(9, 14))
  var history = taken_in(votes)
  record_next_20(edit history)
  expect history.heap_size() < 2000
}

test "two machines that take turns in a staircase stay under 200 KB, even if they're shuffled" {
  set_time_limit(120s)
  var rng = random.new(1)
  var votes = regular_votes(250_000) + regular_votes(25_000, stride: 10, spans: [3])
  in_order = taken_in(votes)
  rng.shuffle(edit votes)
  shuffled = taken_in(votes)
  expect in_order.heap_size() < 2000 and shuffled.heap_size() < 200_000
  expect in_order.to_bytes() == shuffled.to_bytes()
  for history in [in_order, shuffled] {
    expect refusal(history, 11, 12) == (:lies_inside, vote(10, 13))
    expect refusal(history, 12, 13) == (:same_target, vote(10, 13))
    expect refusal(history, 10, 11) is none and refusal(history, 13, 14) is none
  }
}

test "regular voting among older votes adds no memory, whether or not it fills their gaps" (
  seed: u64,
  stride: Stride,
  span: Span,
) {
  set_time_limit(120s)
  var rng = random.new(seed), heap_size = 0
  share = rng.float()
  var history = taken_in(regular_votes(4000).filter(_ => rng.chance(share)))
  take_in_all(edit history, [vote(9, 14), vote(10, 11)])
  for index, next in regular_votes(1500, from: rng.below(1000), stride: stride, spans: [span]) {
    _ = history.take_in(next)
    if index >= 20 { expect history.heap_size() <= heap_size }
    heap_size = history.heap_size()
  }
}

test "a history in conflict is loaded with no spare room for pages" {
  votes = regular_votes(1400).filter(vote => vote.start % 3 != 0)
  saved = taken_in(votes + [vote(9, 14)]).to_bytes()
  (held, reported) = counting_memory(() => {
    before = memory_left()
    history = History.from_bytes(saved)
    (before - memory_left(), history.heap_size())
  })

  expect reported <= held < reported + spare_bytes
}
