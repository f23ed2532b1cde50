import random

import ./entries { Shape }

// Each of these takes one byte and 40 rounds, or, if it's split, twice that in the same rounds.
const whole = Entry { plain: 38, shape: Shape { rise: 2, span: 1, width: 0 } }
const half = Entry { ..whole, plain: 18 }

fn bytes_of(entry: Entry, count: Int) -> List<u8> {
  var bytes = List<u8>()
  for _ in 0..count { entry.append_to(edit bytes) }
  bytes
}

// Returns every page's place, and checks that the pages follow on from each other.
fn Shelves.places(self) -> List<Place> {
  var places = [first_place].list(), end = @base(first_place)
  loop {
    place = places[places.size - 1]
    expect @base(place) == end and @before(place) == places.get(places.size - 2)
    size = @page(place).size()
    if size > 0 { expect @find(end + 1) == place }
    end += @page(place).entries().sum(code => u64(entries.rounds_of(code)))
    places.push(@after(place) else return places)
    expect size > 0
  }
}

fn Shelves.bytes(self, places: [Place]) -> List<u8> {
  places.flat_map(place => copy @page(place).entries())
}

test "pages stay in order as they're split and joined, across shelves" (seed: u64) {
  var rng = random.new(seed), shelves = Shelves.new(0)
  for index in u64(0)..17_000 { shelves.push(whole, index * 40) }

  for _ in 0..8 {
    places = shelves.places()
    near = rng.choice([0, 250, places.size - 1, rng.below(places.size)]) else return
    from = min(near, places.size - 1)
    to = min(from + rng.between(1, if rng.chance(0.2) { 200 } else { 8 }), places.size)
    rounds = shelves.bytes(places[from..to]).sum(code => Int(entries.rounds_of(code)))
    size = if rng.chance(0.5) { 20 } else { 80 }
    entries = bytes_of(Entry { ..whole, plain: u64(size - 2) }, rounds / size)
      + bytes_of(half, rounds % size / 20)
    expected = shelves.bytes(places[..from]) + entries + shelves.bytes(places[to..])
    shelves.replace(places[from], to - from, entries, shelves.base(places[from]))
    expect shelves.bytes(shelves.places()) == expected
  }
}
