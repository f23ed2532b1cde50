import random

type Start = u64 where it < 30
type Span = u64 where it < 12

test "the layers hold each round's neighbors after every vote" (votes: List<(Start, Span)>) {
  var layers = Layers.of([]), held = List<Vote>()
  for (start, span) in votes {
    layers.add(Vote { start, target: start + span })
    held.push(Vote { start, target: start + span })
    for round in Round(0)..=30 {
      later = held.filter(vote => vote.start > round)
      earlier = held.filter(vote => vote.start < round)
      expect layers.neighbors(round, proof_only(held)) == Neighbors {
        earliest_later: later.min_by(vote => (vote.target, ~vote.start)),
        latest_earlier: earlier.max_by(vote => (vote.target, ~vote.start)),
      }
    }
  }
}

test "votes that all conflict with each other need only a few layers" {
  var rng = random.new(1), layers = Layers.of([])
  var votes =
    List.filled_by(2000, index => Vote { start: Round(index), target: Round(4000 - index) })
  match each("inward", "outward", "shuffled") {
    "outward" => votes.reverse()
    "shuffled" => rng.shuffle(edit votes)
    else => {}
  }

  for vote in votes {
    layers.add(vote)
    expect layers.settled.size <= 3
  }
}

test "the number of layers stays small when many votes can decide an answer" {
  var rng = random.new(1), layers = Layers.of([])
  for _ in 0..10_000 {
    start = Round(rng.below(100_000))
    layers.add(Vote { start, target: start + Round(rng.below(1000)) })
    expect layers.settled.size <= 20
  }
}
