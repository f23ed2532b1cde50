// Times the package on years of votes from thousands of validators, and checks its answers.
//
// The arguments are the number of validators and of rounds. 250,000 rounds are three years' worth,
// at one every 6.4 minutes.

import random
import staircase { History, Round, Vote }

const query_count = 2_000_000

// In each 5,000 rounds, the chain stalls for the last 40, during which all votes share a start.
fn vote_for(target: Int) -> Vote {
  stalled_for = max(target % 5000 - 4959, 0)
  Vote { start: Round(target - 1 - stalled_for), target: Round(target) }
}

// A validator misses about one vote in a hundred.
fn is_missed(validator: Int, target: Int) -> Bool {
  mixed = (u64(validator) * 0x1_0000_0001 + u64(target)) *% 0x9e37_79b9_7f4a_7c15
  ((mixed ^ (mixed >> 32)) *% 0xd6e8_feb8_6659_fd93) < u64.max_value() / 100
}

// Runs some work, which returns how many things it did, and prints the time for each.
fn timed<E>(name: Str, work: fn() -> Int fails E) fails E {
  began = Clock.monotonic()
  count = work()
  seconds = (Clock.monotonic() - began).float_seconds()
  each = (seconds * 1e9 / F64(count)).to_fixed(1)
  Console.print("{name.pad_end(34)} {count.with_commas().pad_start(14)} at {each} ns")
}

fn record_in_order(edit histories: [History], rounds: Int) -> Int {
  var count = 0
  for target in 1..=rounds {
    vote = vote_for(target)
    for validator in 0..histories.size {
      if is_missed(validator, target) { continue }
      histories[validator].record(vote)
      count += 1
    }
  }

  count
}

fn check_next_votes(histories: [History], rounds: Int) -> Int {
  var rng = random.new(1)
  vote = vote_for(rounds + 1)
  for _ in 0..query_count {
    if histories[rng.below(histories.size)].check(vote) is :refused(conflict) { fail conflict }
  }

  query_count
}

// Each vote starts at a random old round and ends after the last, so it encloses the votes since.
fn check_old_votes(histories: [History], rounds: Int) -> Int {
  var rng = random.new(2)
  for _ in 0..query_count {
    validator = rng.below(histories.size)
    vote = Vote { start: Round(rng.below(rounds - 100)), target: Round(rounds + 1) }
    :refused(conflict) = histories[validator].check(vote) else panic("{vote} was cleared")
    target = Int(conflict.recorded.target)
    if conflict.recorded != vote_for(target) or is_missed(validator, target) {
      panic("{conflict.recorded} was never recorded")
    }
  }

  query_count
}

fn time_validators(validators: Int, rounds: Int) {
  var histories = List.filled(validators, History.new())
  timed("record, a round at a time", () => record_in_order(edit histories, rounds))
  timed("check the next vote", () => check_next_votes(histories, rounds))
  timed("check a vote from long ago", () => check_old_votes(histories, rounds))

  var saved_size = 0
  timed("save and load a history", () => {
    for edit history in histories {
      saved = history.to_bytes()
      saved_size += saved.size
      history = History.from_bytes(saved)
    }

    validators
  })

  timed("check from long ago, after loading", () => check_old_votes(histories, rounds))
  heap_size = histories.sum(history => history.heap_size())
  Console.print(
    "a history packs into {heap_size / validators} bytes, and saves in {saved_size / validators}"
  )
}

// The worst case is a validator who never votes regularly, and whose votes come in no order.
fn time_irregular(rounds: Int) {
  var rng = random.new(3), votes = List<Vote>()
  for index in 0..rounds {
    start = Round(10 * index + rng.below(5))
    votes.push(Vote { start, target: start + Round(rng.below(5)) })
  }

  in_order = time_recording("record irregular votes, in order", votes)
  rng.shuffle(edit votes)
  shuffled = time_recording("record irregular votes, shuffled", votes)
  if shuffled.to_bytes() != in_order.to_bytes() { panic("the order changed the history") }
  Console.print("they pack into {in_order.heap_size()} and {shuffled.heap_size()} bytes")
}

fn time_recording(name: Str, votes: [Vote]) -> History {
  var history = History.new()
  timed(name, () => {
    for vote in votes { history.record(vote) }
    votes.size
  })

  history
}

fn main() -> u8 {
  numbers = Env.args().map(arg => arg.to_int())
  if numbers is [some(validators), some(rounds)] and validators >= 1 and rounds >= 1000 {
    time_validators(validators, rounds)
    time_irregular(rounds)
    return 0
  }

  Log.line("usage: bench VALIDATORS ROUNDS, with at least 1 validator and 1000 rounds")
  2
}
