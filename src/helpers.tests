import random

import ./entries { Entry }
import ./runs { Run }
import ./saving
import ./stairs { Stairs }
import ./votes { Round, Vote }

pub fn bytes_of(entry: Entry) -> List<u8> {
  var bytes = List<u8>()
  entry.append_to(edit bytes)
  bytes
}

pub fn runs_of(entry: Entry, base: Round) -> List<Run> {
  (plain, others) = entry.runs(base)
  [plain, some(others)].filter_map(run => run)
}

// The votes mustn't conflict.
pub fn stairs_of(votes: [Vote]) -> Stairs {
  var stairs = Stairs.new()
  for vote in votes { stairs.add(vote) }
  stairs
}

pub fn saved_form(stairs: Stairs) -> List<u8> { saving.save(stairs, stairs.open_end()) }

// A few runs at different paces, whose votes don't conflict.
pub fn some_runs(edit rng: random.Rng) -> List<Vote> {
  var votes = List<Vote>(), start: Round = 0, target: Round = 0
  for _ in 0..rng.below(5) {
    start += Round(rng.below(6))
    target = max(start, target) + Round(rng.below(3))
    stride = Round(rng.between(1, 3))
    width = Round(rng.below(Int(stride)))
    for _ in 0..rng.between(1, 15) {
      for extra in 0..=width { votes.push(Vote { start, target: target + extra }) }
      (start, target) = (start + stride, target + stride)
    }
  }

  votes
}
