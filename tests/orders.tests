// The orders in which votes may come. Each test picks the few that are hardest for what it checks.

import random
import staircase { Round, Vote }

pub type Order =
  | oldest_first
  | newest_first
  | shuffled
  | a_little_late         // Most votes are out of place, and few by much.
  | some_late             // One in twenty comes up to 50 places late.
  | every_other_first     // The first, third and so on, and then the others.
  | gaps_filled_forward   // Half of the votes are shuffled, and then the rest come in order.
  | gaps_filled_backward  // The same, but the rest come newest first.
  | shuffled_blocks       // Blocks of votes come in order, and each is shuffled.
  | newest_block_first    // Each block is in order.
  | machine_by_machine    // The shortest votes come first.
  | in_strides            // Every so many starts, and then those just after them, and so on.
  | gaps_last             // Every few starts are missed at first.
  | twice                 // Most of the votes come, and then all of them.

// The orders in which the cost of an import is measured.
pub const import_orders: List<Order> = [
  :oldest_first,
  :newest_first,
  :shuffled,
  :gaps_filled_forward,
  :gaps_filled_backward,
]

// The votes have to be oldest first.
pub fn arranged(edit rng: random.Rng, sorted: [Vote], order: Order) -> List<Vote> {
  var votes = copy sorted
  match order {
    :oldest_first => {}
    :newest_first => votes.reverse()
    :shuffled => rng.shuffle(edit votes)
    :a_little_late => for at in 20..votes.size { votes.swap(at, at - rng.below(20)) }
    :some_late => for at in reverse 0..votes.size {
      if rng.chance(0.05) {
        votes[at..min(at + rng.between(2, 50), votes.size)].rotate_left(1)
      }
    }
    :every_other_first => for at, vote in sorted {
      votes[at / 2 + at % 2 * sorted.size.ceil_div(2)] = vote
    }
    :gaps_filled_forward | :gaps_filled_backward => {
      half = votes.size / 2
      rng.shuffle(edit votes)
      votes[half..].sort_by(vote => vote.target)
      if order is :gaps_filled_backward { votes[half..].reverse() }
    }
    :shuffled_blocks => {
      size = some_size(edit rng)
      shuffle_blocks(edit rng, edit votes, size)
    }
    :newest_block_first => votes = newest_block_first(sorted, some_size(edit rng))
    :machine_by_machine => votes.sort_by(vote => vote.target - vote.start)
    :in_strides => {
      stride = Round(some_size(edit rng))
      votes.sort_by(vote => vote.start % stride)
    }
    :gaps_last => {
      period = Round(rng.between(2, 8))
      votes.sort_by(vote => vote.start % period == 0)
    }
    :twice => votes = votes.filter(_ => rng.chance(0.7)) + votes
  }

  votes
}

fn some_size(edit rng: random.Rng) -> Int { rng.between(2, 100) }

pub fn shuffle_blocks(edit rng: random.Rng, edit votes: [Vote], size: Int) {
  for from in 0..votes.size by size { rng.shuffle(edit votes[from..min(from + size, votes.size)]) }
}

pub fn newest_block_first(votes: [Vote], size: Int) -> List<Vote> {
  votes.chunks(size).list().reversed().flat_map(block => copy block)
}
