// How the benchmark's validators vote. It all comes from a hash, so that an old vote can be worked
// out again without being stored.

import staircase { Round, Vote }

pub const most_delay: Round = 50

const stall_period: Round = 20_000
const stall_length: Round = 100
const one_in_1000 = u64.max_value() / 1000

// What becomes of a validator's vote in a round. A delay is in rounds.
pub type Habit = on_time | missed | late(Round) | repeated(Round)

fn dice(validator: Int, round: Round) -> u64 {
  mixed = (u64.wrap(validator) *% 0x9e37_79b9_7f4a_7c15) ^ (round *% 0xbf58_476d_1ce4_e5b9)
  (mixed ^ (mixed >> 32)) *% 0xd6e8_feb8_6659_fd93
}

// Whether the vote is on time and starts a round before its target. It's a shortcut, which keeps
// the benchmark's own work from swamping the package's.
pub inline fn is_ordinary(validator: Int, round: Round) -> Bool {
  12 * one_in_1000 <= dice(validator, round) < 980 * one_in_1000
}

pub fn is_stalled(round: Round) -> Bool { round % stall_period >= stall_period - stall_length }

pub inline fn habit_of(validator: Int, round: Round) -> Habit {
  roll = dice(validator, round)
  if roll >= 12 * one_in_1000 { return :on_time }
  if roll < 10 * one_in_1000 { return :missed }
  delay = 1 + (roll >> 20) % most_delay
  if roll < 11 * one_in_1000 { :late(delay) } else { :repeated(delay) }
}

// Two votes in a hundred keep the start of the round before's, as do all the votes of a stall.
pub inline fn vote_of(validator: Int, target: Round) -> Vote {
  var first = target
  if is_stalled(target) {
    first -= target % stall_period - (stall_period - stall_length)
  }

  while dice(validator, first) >= 980 * one_in_1000 and first > 1 and first % stall_period != 0 {
    first -= 1
  }

  Vote { start: first - 1, target }
}
