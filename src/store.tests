import random

// A store and its streak, which takes votes as a History does.
data Holder { store: Store = Store.of(Stairs.new()), streak_end: Round = closed }

fn Holder.add(edit self, vote: Vote) { _ = @store.record(vote, edit @streak_end, proof_only([])) }

fn vote_at(start: Int) -> Vote { Vote { start: Round(start), target: Round(start + 1) } }

fn shuffled_votes(count: Int) -> List<Vote> {
  var rng = random.new(1), votes = List.filled_by(count, vote_at)
  rng.shuffle(edit votes)
  votes
}

test "a shuffled import starts a backlog, and ends it before the last gaps are filled" {
  var holder = Holder {}
  for index, vote in shuffled_votes(8000) {
    holder.add(vote)
    if index is 1000 | 7000 { expect holder.store.mode is :backlogged(_, _) }
    if index is 100 | 7900 { expect holder.store.mode is :direct(_) }
  }

  expect holder.store.heap_size() == 0
}

test "a backlog ends when new votes come, and keeps all of its own" {
  var holder = Holder {}
  votes = shuffled_votes(8000)[..4000].list()
  for vote in votes { holder.add(vote) }
  expect holder.store.mode is :backlogged(_, _)

  for start in 8000..8000 + most_new_votes { holder.add(vote_at(start)) }
  expect holder.store.mode is :direct(_)
  for vote in votes {
    expect holder.store.neighbors(vote.target, holder.streak_end).latest_earlier == vote
  }
}

test "late votes among regular ones start no backlog" {
  var holder = Holder {}
  for start in 0..20_000 {
    if start % 20 != 0 { holder.add(vote_at(start)) }
    if start % 40 == 5 { holder.add(vote_at(start - 5)) }
    expect holder.store.mode is :direct(_)
  }
}

// The validator keeps each start for up to so many rounds, and votes in all of them.
fn votes_with_stalls(edit rng: random.Rng, rounds: Int, longest: Int) -> List<Vote> {
  var votes = List<Vote>()
  while votes.size < rounds {
    start = Round(votes.size)
    for span in 1..=Round(rng.between(1, longest)) {
      votes.push(Vote { start, target: start + span })
    }
  }

  votes
}

test "a backlog ends when longer votes have closed its gaps" {
  var rng = random.new(1), holder = Holder {}, votes = votes_with_stalls(edit rng, 8000, 3)
  rng.shuffle(edit votes)
  for vote in votes.sorted_by(vote => vote.target - vote.start) { holder.add(vote) }
  expect holder.store.mode is :direct(_)
}

type Longest = Int where 1 <= it <= 6
type Order = shuffled | shortest_first | longest_first

test "no backlog outlasts an import that leaves no gaps" (
  seed: u64,
  longest: Longest,
  order: Order,
) {
  var rng = random.new(seed), holder = Holder {}, votes = votes_with_stalls(edit rng, 4000, longest)
  rng.shuffle(edit votes)
  if order is not :shuffled { votes.sort_by(vote => vote.target - vote.start) }
  if order is :longest_first { votes.reverse() }
  for vote in votes { holder.add(vote) }
  expect holder.store.mode is :direct(_)
}
