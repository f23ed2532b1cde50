import random

import ./helpers { runs_of, saved_form, some_runs, stairs_of }

// Bytes with the first form's signature and a right checksum around any varints.
fn forged(numbers: [u64]) -> List<u8> {
  var out = copy first_signature.bytes
  for number in numbers { leb128.put(edit out, number) }
  out.put_le32(crc.crc32(0, out))
  out
}

const last = u64.max_value()

fn loads(numbers: List<u64>) -> Bool {
  _ = load(forged(numbers)) catch _ { return false }
  true
}

test loads {
  []                                => true
  [0, 1, 0, 9]                      => false  // The run is cut short.
  [0, 1, 0, 9, 0]                   => false  // Its steps don't advance.
  [0, 1, 2, 9, 2]                   => false  // Two of its steps share a target.
  [0, 1, 2, 9, 3]                   => true
  [0, 0, 0, last, 1]                => true
  [0, 1, 0, last, 1]                => false  // It goes past the last round.
  [0, 0, 0, last, 2]                => false
  [last, 1, 0, 0, 1]                => false
  [0, last, 1, 0, 1]                => false
  [1, 0, 0, 0, 1, last, 0, 0, 0, 1] => false
  [0, 5, 0, 0, 1, 0, 9, 0, 0, 1]    => false  // Two steps share a start.
  [0, 5, 0, 0, 1, 1, 4, 0, 0, 1]    => false  // Two runs share a target.
  [0, 5, 0, 0, 1, 1, 5, 0, 0, 1]    => true
}

fn sealed(body: [u8]) -> List<u8> {
  var out = concat([signature, body])
  out.put_le32(crc.crc32(0, out))
  out
}

fn loads_entries(body: List<u8>) -> Bool {
  _ = load(sealed(body)) catch _ { return false }
  true
}

const last_round: List<u8> = [255, 255, 255, 255, 255, 255, 255, 255, 255, 1]

test loads_entries {
  []                                => true
  [7, 0, 3]                         => true
  [7, 0, 0]                         => false  // It has a first start, and no vote.
  [7, 0]                            => false  // It's cut short.
  [7, 0x05]                         => false
  [7, 0, 3, 0]                      => false  // Something follows its end.
  [7, 0x05, 0x61, 0x80, 0xe1, 0, 0] => true
  [7, 0x02, 0, 0]                   => false  // Its first vote starts at another round.
  [7, 0x61, 0, 0]                   => false  // An extension has no head.
  [7, 0x01, 0, 0]                   => false
  [7, 0x03, 0x80, 0x80, 0, 0]       => false  // Two steps share a start.
  [7, 0x60, 0, 0, 0, 0, 1]          => false
  [7, 0x03, 0x60, 0, 0, 0, 0, 0]    => false  // Two steps share a target.
  [7, 0xe0, 0, 0, 0, 0, 2, 0, 0]    => false
  [7, 0xe0, 1, 2, 1, 0, 0, 0, 0]    => false  // An entry has no step.
  [7, 0x60, 1, 9, 0, 0, 0]          => false  // A vote starts before round 0.
  concat([[0, 0], last_round])      => true
  concat([[1, 0], last_round])      => false  // It goes past the last round.
  concat([last_round, [0x60, 0, 0, 0, 0, 0]]) => true
  concat([last_round, [0x03, 0x03, 0x03, 0, 0]]) => false
}

fn runs_in(saved: [u8]) -> List<Run> {
  var runs = List<Run>(), at = signature.size
  if saved.size == signature.size + checksum_size { return runs }
  var base = leb128.read(saved, edit at) else panic("it has a first start")
  while read_entry(saved, edit at) is some(entry) {
    runs.append(runs_of(entry, base))
    base = entry.end(base)
  }

  at += 1
  plain = leb128.read(saved, edit at) else panic("it has an end")
  if plain > 0 { runs.push(plain_shape.run(base, plain)) }
  runs
}

fn expect_sound_if_loaded(bytes: [u8]) {
  saved = saved_form(load(bytes) catch _ { return })
  loaded = runs_in(saved)
  for index in 1..loaded.size {
    before = loaded[index - 1].last()
    expect before.start < loaded[index].first.start and before.latest < loaded[index].first.earliest
  }

  // However they were written, the same runs are saved in the same way.
  var rebuilt = Stairs.new()
  for run in loaded { rebuilt.push(run) }
  expect saved_form(rebuilt) == saved and saved_form(load(saved)) == saved
}

test "whatever loads is a pair of rising staircases, which can be saved again" (
  runs: List<[u64; 5]>,
  body: List<u8>,
) {
  expect_sound_if_loaded(forged(runs.flat_map(fields => copy fields[..])))
  expect_sound_if_loaded(sealed(body))
}

test "codes in any order only load as rising staircases, even if no writer would give them" (
  seed: u64,
) {
  var rng = random.new(seed), body: List<u8> = [9, 0x09]
  odd_codes: List<u8> = [0x01, 0x02, 0x82, 0x60, 0x61, 0x7f, 0x80, 0x81, 0xe0, 0xe1, 0xff]
  for _ in 0..rng.below(150) {
    body.push(u8(rng.between(3, 0x5f) + 0x80 * rng.below(2)))
    if rng.chance(0.03) {
      some_codes = List.filled_by(rng.between(1, 2), _ => odd_codes[rng.below(odd_codes.size)])
      body.extend(some_codes.repeat(if rng.chance(0.2) { rng.between(2, 15) } else { 1 }))
    }
  }

  expect_sound_if_loaded(sealed(body + [0, 0]))
}

test "an envelope loads as its two sets of stairs" (seed: u64) {
  var rng = random.new(seed)
  (inner, outer) = (stairs_of(some_runs(edit rng)), stairs_of(some_runs(edit rng)))
  saved = save_envelope(Envelope { inner, outer })
  expect is_envelope(saved)
  expect load_envelope(saved) is some(loaded)
    and saved_form(loaded.0) == saved_form(inner)
    and saved_form(loaded.1) == saved_form(outer)

  // The reader of the other forms has to refuse it, and not load a part of its votes.
  expect load(saved) fails :unknown_format
}

fn loads_envelope(body: List<u8>) -> Bool {
  var saved = concat([envelope_signature, body])
  saved.put_le32(crc.crc32(0, saved))
  load_envelope(saved) is not none
}

test loads_envelope {
  [3, 7, 0, 3, 5, 0, 1]    => true
  []                       => false  // It has no size.
  [7, 7, 0, 3, 5, 0, 1]    => false  // The inner votes go past its end.
  [2, 7, 0, 3, 5, 0, 1]    => false  // They're cut short.
  [3, 7, 0, 3, 5, 0]       => false  // The outer ones are.
  [3, 7, 0, 3, 5, 0, 1, 0] => false
  last_round               => false
}

expect "{LoadError.damaged}" == "the saved vote history is damaged"
