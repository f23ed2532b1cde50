// Times the package on an operator's load, and checks its answers.
//
// The arguments are the number of validators and of rounds. 250,000 rounds are three years' worth,
// at one every 6.4 minutes.

import random
import staircase { History, Round, Vote }

import ./chain { habit_of, is_ordinary, is_stalled, most_delay, vote_of }
import ./timing { timed }

const checks_per_validator = 2500
const saved_rounds = 50
const validators_per_import = 200

// A vote that's on its way, because it's late or will be sent again.
data Delayed { validator: Int, vote: Vote }

type Operator { histories: List<History>, delayed: List<List<Delayed>> }

// Records each validator's vote for a round, and then the delayed votes that arrive in it.
fn Operator.play(edit self, round: Round, recorded: fn(Int, History)) {
  ordinary = Vote { start: round - 1, target: round }
  is_running = not is_stalled(round)
  for validator, edit history in @histories {
    if is_running and is_ordinary(validator, round) {
      history.record(ordinary)
    } else {
      history.record(cast(validator, round, edit @delayed) else continue)
    }

    recorded(validator, history)
  }

  edit arrived = @delayed[Int(round % (most_delay + 1))]
  for late in arrived {
    @histories[late.validator].record(late.vote)
    recorded(late.validator, @histories[late.validator])
  }

  arrived.clear()
}

// Returns the validator's vote, unless it's missed or late.
fn cast(validator: Int, round: Round, edit delayed: [List<Delayed>]) -> Vote? {
  habit = habit_of(validator, round)
  if habit is :missed { return none }
  vote = vote_of(validator, round)
  if habit is :late(delay) | :repeated(delay) {
    delayed[Int((round + delay) % (most_delay + 1))].push(Delayed { validator, vote })
  }

  if habit is :late(_) { none } else { vote }
}

data Query { validator: Int, vote: Vote, is_repeat: Bool }

// Half of the votes are repeats. The others enclose a recorded vote, or share its target.
fn old_vote(edit rng: random.Rng, validators: Int, rounds: Int) -> Query {
  loop {
    validator = rng.below(validators)
    round = Round(rng.between(200, rounds - 200))
    if habit_of(validator, round) is :missed { continue }
    vote = vote_of(validator, round)
    if rng.chance(0.5) { return Query { validator, vote, is_repeat: true } }
    forged = Vote { start: vote.start - 1, target: round + Round(rng.below(2)) }
    return Query { validator, vote: forged, is_repeat: false }
  }
}

fn time_checks(histories: [History], rounds: Int) {
  var rng = random.new(2), spent = 0s, wrong = 0
  for _ in 0..histories.size {
    queries = List.filled_by(checks_per_validator, _ => old_vote(edit rng, histories.size, rounds))
    began = Clock.monotonic()
    for query in queries {
      wrong += Int((histories[query.validator].check(query.vote) is :clear) != query.is_repeat)
    }

    spent += Clock.monotonic() - began
  }

  if wrong > 0 { panic("{wrong} verdicts were wrong") }
  timing.report("check a vote from long ago", checks_per_validator * histories.size, spent)
}

fn time_operator(validators: Int, rounds: Int) {
  var operator = Operator {
    histories: List.filled(validators, History.new()),
    delayed: List.filled(Int(most_delay) + 1, List<Delayed>()),
  }

  timed("record, a round at a time", () => {
    for round in 1..=rounds {
      operator.play(Round(round), (_, _) => {})
    }

    validators * rounds
  })

  time_checks(operator.histories, rounds)

  var files = List.filled(validators, List<u8>())
  timed("record and save", () => {
    for round in rounds + 1..=rounds + saved_rounds {
      operator.play(Round(round), (validator, history) => { files[validator] = history.to_bytes() })
    }

    validators * saved_rounds
  })

  packed = operator.histories.sum(history => history.heap_size()) / validators
  operator.histories.clear()
  timed("load", () => {
    for file in files { operator.histories.push(History.from_bytes(file)) }
    validators
  })

  for validator, history in operator.histories {
    if history.to_bytes() != files[validator] { panic("loading changed a history") }
  }

  saved = files.sum(file => file.size) / validators
  Console.print("a history packs into {packed} bytes, and saves in {saved}")
}

fn votes_of(validator: Int, rounds: Int) -> List<Vote> {
  var votes = List<Vote>()
  for round in Round(1)..=Round(rounds) {
    if habit_of(validator, round) is not :missed { votes.push(vote_of(validator, round)) }
  }

  votes
}

fn irregular_votes(count: Int) -> List<Vote> {
  var rng = random.new(3)
  List.filled_by(count, index => {
    start = Round(10 * index + rng.below(5))
    Vote { start, target: start + Round(rng.below(5)) }
  })
}

fn history_of(votes: [Vote]) -> History {
  var history = History.new()
  for vote in votes { history.record(vote) }
  history
}

table Order    | phrase: Str {
  newest_first | "newest first"
  shuffled     | "shuffled"
}

fn time_imports(name: Str, count: Int, order: Order, make_votes: fn(Int) -> List<Vote>) {
  var rng = random.new(4), spent = 0s, vote_count = 0, packed = 0
  for index in 0..count {
    var votes = make_votes(index)
    in_order = history_of(votes).to_bytes()
    match order {
      :newest_first => votes.reverse()
      :shuffled => rng.shuffle(edit votes)
    }

    began = Clock.monotonic()
    history = history_of(votes)
    spent += Clock.monotonic() - began
    if history.to_bytes() != in_order { panic("the order changed the history") }
    vote_count += votes.size
    packed = history.heap_size()
  }

  timing.report("import {name}, {order.phrase}", vote_count, spent)
  Console.print("the last packs into {packed} bytes")
}

// Takes a new vote back from copies of a history, since each only gives one back.
fn time_taking_back(name: Str, history: History) {
  end = history.latest_earlier(u64.max_value())?.target else 0
  next = Vote { start: end, target: end + 1 }
  var copies = List.filled(20, history)
  for edit retrying in copies { retrying.record(next) }
  timed("take back, {name}", () => {
    for edit retrying in copies {
      if retrying.take_back() != next { panic("the vote wasn't taken back") }
    }

    copies.size
  })

  if copies[0].to_bytes() != history.to_bytes() { panic("taking back changed the other votes") }
}

fn time_failed_stores(rounds: Int) {
  var rng = random.new(7), votes = votes_of(0, rounds), history = history_of(votes)
  time_taking_back("after usual votes", history)
  time_taking_back("after irregular votes", history_of(irregular_votes(rounds)))
  _ = history.take_in(Vote { start: 500, target: 600 })
  time_taking_back("in conflict", history)
  rng.shuffle(edit votes)
  time_taking_back("halfway through an import", history_of(votes[..votes.size / 2]))
}

// Each of a validator's two machines has most of its votes.
fn time_merges(rounds: Int) {
  var rng = random.new(5)
  votes = votes_of(0, rounds)
  halves = [0, 1].map(
    half => votes.filter(vote => vote.target / 1000 % 2 == u64(half) or rng.chance(0.99))
  )
  var mine = history_of(halves[0]), theirs = history_of(halves[1])
  timed("merge two histories", () => {
    if mine.merge(theirs) is not none { panic("these don't conflict") }
    1
  })

  if mine.to_bytes() != history_of(votes).to_bytes() { panic("merging lost a vote") }
  _ = theirs.take_in(Vote { start: 500, target: 600 })
  for name in ["merge one that conflicts", "merge it again"] {
    timed(name, () => {
      if mine.merge(theirs) is none { panic("these conflict") }
      1
    })
  }

  timed("in conflict, record a vote", () => {
    for round in Round(rounds)..2 * Round(rounds) {
      if habit_of(0, round + 1) is not :missed { mine.record(vote_of(0, round + 1)) }
    }

    rounds
  })

  timed("in conflict, save", () => Int(not mine.to_bytes().is_empty()))
  Console.print("it packs into {mine.heap_size()} bytes, and saves in {mine.to_bytes().size}")
}

fn time_taking_in(name: Str, votes: [Vote]) {
  var history = History.new()
  timed("take in {name}", () => {
    for vote in votes { _ = history.take_in(vote) }
    votes.size
  })

  timed("check them", () => {
    if votes.count(vote => history.check(vote) is :refused(_)) == 0 { panic("these conflict") }
    votes.size
  })

  Console.print("they pack into {history.heap_size()} bytes")
}

// Each group's votes share their target. So many of each group come in turn.
fn grouped_votes(count: Int, groups: Int, turn: Int) -> List<Vote> {
  size = count / groups
  var votes = List<Vote>()
  for from in 0..size by turn {
    for base in 0..groups * size by size {
      for start in base + from..base + min(from + turn, size) {
        votes.push(Vote { start: Round(start), target: Round(base + size) })
      }
    }
  }

  votes
}

fn time_conflicts(count: Int) {
  var rng = random.new(6)
  var nested =
    List.filled_by(count, index => Vote { start: Round(index), target: Round(2 * count - index) })
  time_taking_in("nested votes, inward", nested)
  time_taking_in("nested votes, outward", nested.reversed())
  rng.shuffle(edit nested)
  time_taking_in("nested votes, shuffled", nested)
  time_taking_in("random votes", List.filled_by(count, _ => {
    start = Round(rng.below(10 * count))
    Vote { start, target: start + Round(rng.below(100)) }
  }))

  time_taking_in("crowded random votes", List.filled_by(count, _ => {
    Vote { start: Round(rng.below(3000)), target: Round(3000 + rng.below(3000)) }
  }))

  time_taking_in("three groups, in turn", grouped_votes(count, 3, 2))
  time_taking_in("thirty groups, in turn", grouped_votes(count, 30, 10))
  var both = List.filled_by(2 * count, index => {
    Vote { start: Round(index / 2), target: Round(index / 2 + 1 + index % 2) }
  })

  rng.shuffle(edit both)
  time_taking_in("two machines, shuffled", both)
}

fn main() -> u8 {
  numbers = Env.args().map(arg => arg.to_int())
  if numbers is [some(validators), some(rounds)] and validators >= 1 and rounds >= 1000 {
    time_operator(validators, rounds)
    for order in Order.all {
      count = validators.ceil_div(validators_per_import)
      time_imports("usual votes", count, order, validator => votes_of(validator, rounds))
      time_imports("irregular votes", 1, order, _ => irregular_votes(rounds))
    }

    time_failed_stores(rounds)
    time_merges(rounds)
    time_conflicts(rounds)
    return 0
  }

  Log.line("usage: bench VALIDATORS ROUNDS, with at least 1 validator and 1000 rounds")
  2
}
