import random

type Start = u64 where it < 30
type Span = u64 where it < 12

fn no_layers() -> Layers { Layers.of(Stairs.new(), Stairs.new()) }

test "the layers hold each round's neighbors after every vote" (votes: List<(Start, Span)>) {
  var layers = no_layers(), held = List<Vote>()
  for (start, span) in votes {
    layers.add(Vote { start, target: start + span }, proof_only([]))
    held.push(Vote { start, target: start + span })
    for round in Round(0)..=30 {
      later = held.filter(vote => vote.start > round)
      earlier = held.filter(vote => vote.start < round)
      expect layers.neighbors(round, proof_only(held)) == Neighbors {
        earliest_later: later.min_by(vote => (vote.target, ~vote.start)),
        latest_earlier: earlier.max_by(vote => (vote.target, ~vote.start)),
      }
    }
  }
}

test "votes that all conflict with each other need no pages" {
  var rng = random.new(1), layers = no_layers()
  var votes =
    List.filled_by(2000, index => Vote { start: Round(index), target: Round(4000 - index) })
  match each("inward", "outward", "shuffled") {
    "outward" => votes.reverse()
    "shuffled" => rng.shuffle(edit votes)
    else => {}
  }

  for vote in votes {
    layers.add(vote, proof_only([]))
    expect layers.heap_size() == fixed_size
  }
}

test "only the votes that can decide an answer stay settled" {
  var rng = random.new(1), layers = no_layers()
  for _ in 0..10_000 {
    start = Round(rng.below(100_000))
    layers.add(Vote { start, target: start + Round(rng.below(1000)) }, proof_only([]))
  }

  layers.settle_recent()
  expect layers.settled is :envelope(envelope)
    and envelope.is_same(Envelope.sifted_from(envelope.inner, envelope.outer))
}
