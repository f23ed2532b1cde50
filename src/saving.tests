// Bytes with a right signature and checksum around any varints.
fn forged(numbers: [u64]) -> List<u8> {
  var out = copy signature.bytes
  for number in numbers { leb128.put(edit out, number) }
  out.put_le32(crc.crc32(0, out))
  out
}

const last = u64.max_value()

fn loads(numbers: List<u64>) -> Bool {
  _ = load(forged(numbers)) catch _ { return false }
  true
}

test loads {
  []                                => true
  [0, 1, 0, 9]                      => false  // The run is cut short.
  [0, 1, 0, 9, 0]                   => false  // Its steps don't advance.
  [0, 1, 2, 9, 2]                   => false  // Two of its steps share a target.
  [0, 1, 2, 9, 3]                   => true
  [0, 0, 0, last, 1]                => true
  [0, 1, 0, last, 1]                => false  // It goes past the last round.
  [0, 0, 0, last, 2]                => false
  [last, 1, 0, 0, 1]                => false
  [0, last, 1, 0, 1]                => false
  [1, 0, 0, 0, 1, last, 0, 0, 0, 1] => false
  [0, 5, 0, 0, 1, 0, 9, 0, 0, 1]    => false  // Two steps share a start.
  [0, 5, 0, 0, 1, 1, 4, 0, 0, 1]    => false  // Two runs share a target.
  [0, 5, 0, 0, 1, 1, 5, 0, 0, 1]    => true
}

test "whatever loads is a pair of rising staircases, which can be saved again" (
  runs: List<[u64; 5]>,
) {
  stairs = load(forged(runs.flat_map(fields => copy fields[..]))) catch _ { return }
  loaded = stairs.runs()
  for index in 1..loaded.size {
    before = loaded[index - 1].last()
    expect before.start < loaded[index].first.start and before.latest < loaded[index].first.earliest
  }

  expect load(save(loaded)).runs() == loaded
}

expect "{LoadError.damaged}" == "the saved vote history is damaged"
