import codec
import crc
import leb128
import random
import staircase { History, Round, Vote }

import ./helpers { history_of, reloaded, taken_in, vote }

fn sample_votes() -> List<Vote> {
  var votes = List<Vote>()
  for start in u64(0)..300 { votes.push(Vote { start, target: start + 1 }) }
  for target in u64(303)..310 { votes.push(Vote { start: 301, target }) }
  for start in u64(310)..400 by 10 { votes.push(Vote { start, target: start + 2 }) }
  votes
}

test "the saved form stays as it is" {
  saved = history_of(sample_votes()).to_bytes()
  expect saved[..saved.size - 4] == concat([
    "stairs2\n",
    [0],
    [1, 1, 1, 0x14, 0x61, 0x80, 0xe6],
    [0x02, 0x61, 0x80],
    [0xe0, 0, 10, 2, 0, 8],
    [0, 0],
  ])
  expect codec.hex(saved[saved.size - 4..]) == "ec82cd19"
}

fn sample_with_conflict() -> History {
  var history = history_of(sample_votes())
  _ = history.take_in(Vote { start: 5, target: 500 })
  history
}

test "the saved form for votes that conflict stays as it is" {
  saved = sample_with_conflict().to_bytes()
  expect saved[..saved.size - 4] == concat([
    "layers1\n",
    [18],
    [0, 1, 1, 1, 0x14, 0x61, 0x80, 0x02, 0x67, 0x80, 0xe0, 0, 10, 2, 0, 8, 0, 0],
    [0, 0xe0, 5, 0xef, 3, 0xef, 3, 0, 1, 0, 0],
  ])
  expect codec.hex(saved[saved.size - 4..]) == "fe1d91b2"
}

test "a made-up envelope with no conflict is saved again in the usual form" {
  var saved = concat(["layers1\n", [3], [7, 0, 1], [5, 0, 1]])
  saved.put_le32(crc.crc32(0, saved))
  loaded = History.from_bytes(saved)
  expect loaded.find_clash() is none
  expect loaded.to_bytes()
    == history_of([Vote { start: 5, target: 6 }, Vote { start: 7, target: 8 }]).to_bytes()
}

test "a history that was saved in the first form still loads" {
  runs = concat([[0, 1, 0, 0xab, 2, 1], [2, 2, 6, 0, 1], [9, 2, 0, 8, 10]])
  first_form = concat(["stairs1\n", runs, [0xb0, 0x3a, 0xfe, 0x6e]])
  expect History.from_bytes(first_form).to_bytes() == history_of(sample_votes()).to_bytes()
}

test "the same votes are saved as the same bytes, in whatever order they came" (seed: u64) {
  var rng = random.new(seed), votes = sample_votes().filter(_ => rng.chance(0.8))
  in_order = history_of(votes).to_bytes()
  rng.shuffle(edit votes)
  expect history_of(votes).to_bytes() == in_order
}

test "an empty history is saved in 12 bytes" {
  expect History.new().to_bytes().size == 12
  expect reloaded(History.new()).earliest_later(0) is none
}

test "bytes that were cut short or changed are refused" {
  saved =
    (if each(false, true) { sample_with_conflict() } else { history_of(sample_votes()) }).to_bytes()
  at = each(0..saved.size)
  var changed = copy saved
  changed[at] ^= each(u8(1), 0x80)
  for bytes in [changed, copy saved[..at]] {
    if at < 8 {
      expect History.from_bytes(bytes) fails :unknown_format
    } else {
      expect History.from_bytes(bytes) fails :damaged
    }
  }
}

test "a save with bytes added at its end is refused" {
  history = each(History.new(), history_of([vote(10, 11)]), taken_in([vote(1, 4), vote(2, 3)]))
  saved = history.to_bytes()
  expect History.from_bytes(saved) succeeds
  expect History.from_bytes(saved + [0]) fails :damaged
  expect History.from_bytes(saved + saved) fails :damaged
}

type Small = u64 where it < 4

test "any runs in the first form load as their votes" (runs: List<[Small; 5]>, is_far: Bool) {
  var saved = copy "stairs1\n".bytes, votes = List<Vote>(), last_start: Round = 0
  for numbers in runs {
    [gap, least_span, width, repeats, spare] = numbers
    start = last_start + 1 + gap + if is_far { u64(1) << 50 } else { 0 }
    earliest = max(start + least_span, (votes.last()?.target else 0) + 1)
    stride = width + 1 + spare
    for number in [start - last_start, earliest - start, width, repeats, stride] {
      leb128.put(edit saved, number)
    }

    for index in 0..=repeats {
      last_start = start + index * stride
      for extra in 0..=width {
        votes.push(Vote { start: last_start, target: earliest + index * stride + extra })
      }
    }
  }

  saved.put_le32(crc.crc32(0, saved))
  expect History.from_bytes(saved).to_bytes() == history_of(votes).to_bytes()
}
