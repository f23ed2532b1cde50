// Large imports of votes that conflict: what they answer, and how much work they take.

import random
import staircase { History, Round, Vote }

import ./helpers { refusal, regular_votes, steps_so_far, taken_in, vote }

// The steps that the test runner counts for each vote that's taken in, and for each check.
data Work { to_take_in: Int, to_check: Int }

// The yardstick is the worst case with no conflicts: irregular votes, shuffled.
fn work_without_conflicts() -> Work {
  var rng = random.new(1), votes = List<Vote>()
  for base in Round(0)..20_000 by 10 { votes.push(vote(base + Round(rng.below(5)), base + 9)) }
  rng.shuffle(edit votes)
  before = steps_so_far()
  history = taken_in(votes)
  between = steps_so_far()
  expect votes.all(signed => history.check(signed) == :clear)
  Work {
    to_take_in: (between - before) / votes.size,
    to_check: (steps_so_far() - between) / votes.size,
  }
}

// Takes in the votes, and expects the import and then each check to take at most a few times the
// yardstick's work. It stops as soon as the import has fallen behind.
fn taken_in_quickly(votes: [Vote]) -> History {
  usual = work_without_conflicts()
  var history = History.new()
  began = steps_so_far()
  for index, signed in votes {
    _ = history.take_in(signed)
    expect steps_so_far() - began <= 8 * usual.to_take_in * (index + 100)
  }

  for index in 0..votes.size by votes.size.ceil_div(100) {
    before = steps_so_far()
    _ = history.check(votes[index])
    expect steps_so_far() - before <= 8 * usual.to_check
  }

  history
}

// A group's votes share their target. So many of each group come in turn.
fn groups(count: Int, size: Int, turn: Int) -> List<Vote> {
  var votes = List<Vote>()
  for from in 0..size by turn {
    for base in 0..count * size by size {
      for index in from..min(from + turn, size) {
        votes.push(vote(Round(base + index), Round(base + size)))
      }
    }
  }

  votes
}

test "three groups that each share a target are taken in quickly, two votes of each in turn" {
  set_time_limit(120s)
  history = taken_in_quickly(groups(3, 83_333, 2))
  expect history.earliest_later(0) == vote(83_332, 83_333)
  expect history.latest_earlier(83_334) == vote(83_333, 166_666)
  expect refusal(history, 83_332, 83_334) is none
  expect refusal(history, 83_334, 83_335) == (:lies_inside, vote(83_333, 166_666))
}

test "thirty groups that each share a target, or crowded random votes, are taken in quickly" {
  set_time_limit(120s)
  var rng = random.new(1)
  votes = match each("groups", "random") {
    "groups" => groups(30, 8333, 10)
    else =>
      List.filled_by(250_000, _ => vote(Round(rng.below(3000)), Round(3000 + rng.below(3000))))
  }

  expect taken_in_quickly(votes).to_bytes()
    == taken_in(votes.sorted_by(signed => signed.start)).to_bytes()
}

// Some votes along a line, whose starts and targets each rise, fall or stay, and may be scattered.
fn some_line(edit rng: random.Rng, count: Int) -> List<Vote> {
  (start_slope, target_slope) = (rng.between(-2, 2), rng.between(-2, 2))
  scatter = if rng.chance(0.3) { rng.between(2, count) } else { 1 }
  start = 2 * count + rng.below(100 * count)
  target = start + if rng.chance(0.7) { 5 * count } else { rng.below(5) }
  List.filled_by(count, index => {
    from = start + start_slope * index + rng.below(scatter)
    vote(Round(from), Round(max(from, target + target_slope * index + rng.below(scatter))))
  })
}

type Mixing = in_turn | shuffled | sorted | newest_first

test "no votes make an import or a check slow, in whatever order they come" (
  seed: u64,
  mixing: Mixing,
) {
  set_time_limit(120s)
  var rng = random.new(seed), votes = List<Vote>()
  (line_count, turn) = (rng.between(1, 30), rng.between(1, 25))
  count = 3000 / line_count
  lines = List.filled_by(line_count, _ => some_line(edit rng, count))
  for from in 0..count by turn {
    for line in lines { votes.extend(line[from..min(from + turn, count)]) }
  }

  match mixing {
    :in_turn => {}
    :shuffled => rng.shuffle(edit votes)
    :sorted => votes.sort_by(signed => signed.start)
    :newest_first => votes.sort_by(signed => ~signed.target)
  }

  _ = taken_in_quickly(votes)
}

test "an import stays quick when it's mixed with regular voting, or sweeps to and fro" {
  set_time_limit(120s)
  var rng = random.new(1), missing = List<Vote>(), votes: List<Vote> = [vote(9, 14)]
  for signed in regular_votes(60_000) {
    if rng.chance(0.5) { votes.push(signed) } else { missing.push(signed) }
  }

  if each("mixed", "sweeps") == "mixed" {
    for index, signed in missing[..2000] {
      votes.push(signed)
      votes.extend(regular_votes(20, from: 60_000 + 20 * index))
    }
  } else {
    pace = each(100, 400, 3000)
    for from in 0..pace / 2 {
      votes.extend(regular_votes(60_000 / pace, from: from, stride: pace))
    }
  }

  _ = taken_in_quickly(votes)
}
