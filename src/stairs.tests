import random

import ./helpers { saved_form, some_runs, stairs_of }

type Start = u64 where it < 40
type Extra = u64 where it < 3

test "the stairs hold each round's neighbors after every vote" (votes: List<(Start, Extra)>) {
  var stairs = Stairs.new(), recorded = List<Vote>()
  for (start, extra) in votes {
    vote = Vote { start, target: 3 * start + extra }
    stairs.add(vote)
    recorded.push(vote)
    for round in u64(0)..=40 {
      var expected = Neighbors {}
      for other in recorded { expected.include(round, other) }
      expect stairs.neighbors(round, stairs.open_end()) == expected
    }
  }
}

fn vote_at(start: Round) -> Vote { Vote { start, target: start + 1 } }

// Every answer would be right if these were never taken, so no claim says that they are.
test "the shortcuts are taken for usual votes" {
  var stairs = Stairs.new()
  stairs.add(vote_at(10))

  // After each streak comes a missed round and then a kept start, until there are several pages.
  for from in Round(20)..4000 by 20 {
    expect stairs.try_add_usual(vote_at(from + 1), from)
    expect stairs.try_add_usual(Vote { start: from + 9, target: from + 11 }, from + 10)
  }

  end = stairs.open_end()
  expect stairs.try_prepend(vote_at(9), proof_only(end))
  for missed in [Round(20), 2000, 3960] {
    expect stairs.has_plain(missed - 1) and not stairs.has_plain(missed)
    expect stairs.try_fill(vote_at(missed), end) == :done
    expect stairs.try_fill(vote_at(missed), end) == :repeated
  }

  var entries = List<u8>(), loaded = Stairs.new(), at = 0
  _ = stairs.write_entries(end, edit entries)
  loaded.push(Run { first: Step { start: 0, earliest: 2, latest: 2 } })
  expect loaded.copy_usual(entries, edit at) is not none and at > pages.capacity / 2
}

test "stairs that give a vote back are like those that never had it" (seed: u64) {
  var rng = random.new(seed), stairs = Stairs.new()
  votes = some_runs(edit rng)
  for index, vote in votes {
    overtaken = stairs.newest(stairs.open_end())?.target else 0
    stairs.add(vote)
    if rng.chance(0.5) { continue }

    expect stairs.take_back(overtaken) == vote
    expect stairs.newest(stairs.open_end()) == votes.get(index - 1)
    expect saved_form(stairs) == saved_form(stairs_of(votes[..index]))
    stairs.add(vote)
  }

  expect saved_form(stairs) == saved_form(stairs_of(votes))
}

// No claim says that the entries are the usual ones, but runs wouldn't join up otherwise.
test "stairs with a run spliced in are like those that only had the votes that are left" (
  seed: u64,
) {
  var rng = random.new(seed), votes = List<Vote>()
  (span, share) = (Round(rng.choice([1, 1, 2, 50]) else 1), rng.float())
  for start in Round(100)..1000 {
    if rng.chance(share) { votes.push(Vote { start, target: start + span }) }
  }

  var stairs = stairs_of(votes)
  for _ in 0..10 {
    start = Round(rng.below(1100))
    first = Vote {
      start,
      target: start + if rng.chance(0.7) { span } else { Round(rng.below(300)) },
    }

    run = Run {
      first: Step.of(first),
      repeats: Round(rng.below(30)),
      stride: Round(rng.between(1, 2)),
    }

    last = run.last().latest_vote()
    votes = votes.filter(vote => vote.start < first.start and vote.target < first.target)
      + List.filled_by(Int(run.repeats) + 1, index => run.step(u64(index)).latest_vote())
      + votes.filter(vote => vote.start > last.start and vote.target > last.target)
    stairs.splice(run)
    expect saved_form(stairs) == saved_form(stairs_of(votes))
  }
}
