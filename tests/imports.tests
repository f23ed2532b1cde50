// Large imports of votes that conflict: what they answer, and what they cost.

import random
import staircase { History, Round, Vote }

import ./helpers {
  counting_memory, memory_left, refusal, regular_votes, reloaded, steps_so_far, take_in_all,
  taken_in, vote,
}
import ./orders { Order, arranged, newest_block_first, shuffle_blocks }

// The steps that the test runner counts for each vote that's taken in, and for each check.
data Work { to_take_in: Int, to_check: Int }

// The yardstick is the worst case with no conflicts: irregular votes, shuffled.
fn work_without_conflicts() -> Work {
  var rng = random.new(1), votes = List<Vote>()
  for base in Round(0)..20_000 by 10 { votes.push(vote(base + Round(rng.below(5)), base + 9)) }
  rng.shuffle(edit votes)
  before = steps_so_far()
  history = taken_in(votes)
  between = steps_so_far()
  expect votes.all(signed => history.check(signed) == :clear)
  Work {
    to_take_in: (between - before) / votes.size,
    to_check: (steps_so_far() - between) / votes.size,
  }
}

// Takes in the votes, and expects the import and then each check to take at most a few times the
// yardstick's work. It stops as soon as the import has fallen behind.
fn taken_in_quickly(votes: [Vote]) -> History {
  usual = work_without_conflicts()
  var history = History.new()
  began = steps_so_far()
  for index, signed in votes {
    _ = history.take_in(signed)
    expect steps_so_far() - began <= 8 * usual.to_take_in * (index + 100)
  }

  for index in 0..votes.size by votes.size.ceil_div(100) {
    before = steps_so_far()
    _ = history.check(votes[index])
    expect steps_so_far() - before <= 8 * usual.to_check
  }

  history
}

// A group's votes share their target. So many of each group come in turn.
fn groups(count: Int, size: Int, turn: Int) -> List<Vote> {
  var votes = List<Vote>()
  for from in 0..size by turn {
    for base in 0..count * size by size {
      for index in from..min(from + turn, size) {
        votes.push(vote(Round(base + index), Round(base + size)))
      }
    }
  }

  votes
}

test "three groups that each share a target are taken in quickly, two votes of each in turn" {
  set_time_limit(120s)
  history = taken_in_quickly(groups(3, 83_333, 2))
  expect history.earliest_later(0) == vote(83_332, 83_333)
  expect history.latest_earlier(83_334) == vote(83_333, 166_666)
  expect refusal(history, 83_332, 83_334) is none
  expect refusal(history, 83_334, 83_335) == (:lies_inside, vote(83_333, 166_666))
}

test "so are thirty such groups, and random votes that nearly all conflict" {
  set_time_limit(120s)
  var rng = random.new(1)
  votes = match each("groups", "random") {
    "groups" => groups(30, 8333, 10)
    else =>
      List.filled_by(250_000, _ => vote(Round(rng.below(3000)), Round(3000 + rng.below(3000))))
  }

  expect taken_in_quickly(votes).to_bytes()
    == taken_in(votes.sorted_by(signed => signed.start)).to_bytes()
}

// Some votes along a line, whose starts and targets each rise, fall or stay, and may be scattered.
fn some_line(edit rng: random.Rng, count: Int) -> List<Vote> {
  (start_slope, target_slope) = (rng.between(-2, 2), rng.between(-2, 2))
  scatter = if rng.chance(0.3) { rng.between(2, count) } else { 1 }
  start = 2 * count + rng.below(100 * count)
  target = start + if rng.chance(0.7) { 5 * count } else { rng.below(5) }
  List.filled_by(count, index => {
    from = start + start_slope * index + rng.below(scatter)
    vote(Round(from), Round(max(from, target + target_slope * index + rng.below(scatter))))
  })
}

type Mixing = in_turn | shuffled | sorted | newest_first

test "no votes make an import or a check slow, in whatever order they come" (
  seed: u64,
  mixing: Mixing,
) {
  set_time_limit(120s)
  var rng = random.new(seed), votes = List<Vote>()
  (line_count, turn) = (rng.between(1, 30), rng.between(1, 25))
  count = 3000 / line_count
  lines = List.filled_by(line_count, _ => some_line(edit rng, count))
  for from in 0..count by turn {
    for line in lines { votes.extend(line[from..min(from + turn, count)]) }
  }

  match mixing {
    :in_turn => {}
    :shuffled => rng.shuffle(edit votes)
    :sorted => votes.sort_by(signed => signed.start)
    :newest_first => votes.sort_by(signed => ~signed.target)
  }

  _ = taken_in_quickly(votes)
}

fn record_next_20(edit history: History) {
  for next in regular_votes(20, from: 300_000) { history.record(next) }
}

type Interruption = restart | merge

fn interrupt(edit history: History, interruption: Interruption, held: Vote) {
  match interruption {
    :restart => history = reloaded(history)
    :merge => _ = history.merge(taken_in([held]))
  }
}

test "a shuffled import in conflict gives its memory back, though it was interrupted" {
  set_time_limit(120s)
  var rng = random.new(1), votes = regular_votes(250_000)
  rng.shuffle(edit votes)
  var history = taken_in([vote(10, 13)] + votes[..125_000])
  interrupt(edit history, each(Interruption.all), vote(0, 1))
  take_in_all(edit history, votes[125_000..])
  record_next_20(edit history)
  expect history.heap_size() < 2000
  expect refusal(history, 13, 14) is none
  expect refusal(history, 11, 12) == (:lies_inside, vote(10, 13))
}

test "so does one whose gaps are filled in order" {
  set_time_limit(120s)
  (period, votes) = (each(Round(3), 100), regular_votes(250_000))
  var history = History.new()
  for signed in votes.filter(signed => signed.start % period != 0) { history.record(signed) }
  if each("merge", "take in") == "merge" {
    _ = history.merge(taken_in([vote(9, 14)]))
  } else {
    _ = history.take_in(vote(9, 14))
  }

  take_in_all(edit history, votes.filter(signed => signed.start % period == 0))
  record_next_20(edit history)
  expect history.heap_size() < 2000
  expect refusal(history, 99, 100) is none
  expect refusal(history, 99, 101) == (:same_target, vote(100, 101))
  expect refusal(history, 10, 11) == (:lies_inside, vote(9, 14))
}

test "so does one of two machines' votes, out of order" {
  set_time_limit(120s)
  var rng = random.new(1), votes = regular_votes(250_000, spans: [1, 2])
  match each("shuffled", "shuffled blocks", "newest block first") {
    "shuffled" => rng.shuffle(edit votes)
    "shuffled blocks" => shuffle_blocks(edit rng, edit votes, 1000)
    else => votes = newest_block_first(votes, 100)
  }

  var history = taken_in(votes)
  record_next_20(edit history)
  expect history.heap_size() < 2000
  expect refusal(history, 0, 1) is none and refusal(history, 250_000, 250_002) is none
  expect refusal(history, 7, 8) == (:same_target, vote(6, 8))
}

type MachineOrder = Order
  where it is :oldest_first | :newest_first | :shuffled | :shuffled_blocks | :newest_block_first
    | :machine_by_machine | :in_strides | :gaps_last | :twice

type Stride = Int where 1 <= it <= 4
type Span = Int where 0 <= it <= 6

// The votes that come next may go on from a machine's last, so that nothing shows that it's over.
test "any import of one or two machines ends under 2 KB, wherever it was interrupted" (
  seed: u64,
  order: MachineOrder,
  stride: Stride,
  spans: (Span, Span),
  interruptions: List<Interruption>,
) {
  set_time_limit(120s)
  var rng = random.new(seed)
  starts = rng.between(1000, 3000)
  sorted = regular_votes(starts, stride: stride, spans: Set.of([spans.0, spans.1]).keys())
  var votes = arranged(edit rng, sorted, order)
  if rng.chance(0.8) {
    start = Round(rng.below(starts * stride))
    stray = vote(start, start + Round(rng.choice([0, 10, 500, 1 << 40]) else 0))
    votes.insert(rng.below(votes.size + 1), stray)
  }

  places = interruptions.first_items(3).map(_ => rng.below(votes.size))
  merged_last = votes.split_off(if rng.chance(0.3) { rng.below(votes.size) } else { votes.size })
  next = if rng.chance(0.5) { starts * stride } else { 300_000 }
  (held, reported) = counting_memory(() => {
    before = memory_left()
    var history = History.new()
    for index, signed in votes {
      _ = history.take_in(signed)
      if places.find(index) is some(at) { interrupt(edit history, interruptions[at], signed) }
    }

    if not merged_last.is_empty() { _ = history.merge(taken_in(merged_last)) }
    take_in_all(edit history, regular_votes(20, from: next, stride: stride, spans: [spans.0]))
    (before - memory_left(), history.heap_size())
  })

  expect reported <= held < 2000
}

// The missing votes lie between held ones, so the merge changes no answer.
test "so does one whose last gaps are filled by a merge, inside a stray vote" {
  var rng = random.new(1), longer = regular_votes(5000, spans: [2])
  rng.shuffle(edit longer)
  var history = taken_in(regular_votes(5000) + longer[..2500] + [vote(0, 6000)])
  _ = history.merge(taken_in(longer[2500..]))
  record_next_20(edit history)
  expect history.heap_size() < 2000
}

// Together their staircases are irregular, so they're only small while each has its own stairs.
test "so does one of two machines at different paces, taken in one after the other" {
  (pace, span) = each((10, 3), (3, 2), (7, 4))
  var votes = regular_votes(20_000) + regular_votes(20_000 / pace, stride: pace, spans: [span])
  votes.insert(each(100, 21_000, votes.size), vote(9, 14))
  var history = taken_in(votes)
  record_next_20(edit history)
  expect history.heap_size() < 2000
}

test "regular voting among older votes adds no memory, whether or not it fills their gaps" (
  seed: u64,
  stride: Stride,
  span: Span,
) {
  set_time_limit(120s)
  var rng = random.new(seed), heap_size = 0
  share = rng.float()
  var history = taken_in(regular_votes(4000).filter(_ => rng.chance(share)))
  take_in_all(edit history, [vote(9, 14), vote(10, 11)])
  for index, next in regular_votes(1500, from: rng.below(1000), stride: stride, spans: [span]) {
    _ = history.take_in(next)
    if index >= 20 { expect history.heap_size() <= heap_size }
    heap_size = history.heap_size()
  }
}

test "an import stays quick when it's mixed with regular voting, or sweeps to and fro" {
  set_time_limit(120s)
  var rng = random.new(1), missing = List<Vote>(), votes: List<Vote> = [vote(9, 14)]
  for signed in regular_votes(60_000) {
    if rng.chance(0.5) { votes.push(signed) } else { missing.push(signed) }
  }

  if each("mixed", "sweeps") == "mixed" {
    for index, signed in missing[..2000] {
      votes.push(signed)
      votes.extend(regular_votes(20, from: 60_000 + 20 * index))
    }
  } else {
    pace = each(100, 400, 3000)
    for from in 0..pace / 2 {
      votes.extend(regular_votes(60_000 / pace, from: from, stride: pace))
    }
  }

  _ = taken_in_quickly(votes)
}
