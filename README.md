# staircase

A compact history of one validator's votes. It refuses a new vote that strictly encloses a recorded one, lies strictly inside one, or differs from one with the same target, and it names that recorded vote. Repeating a vote is allowed.

Add it to a program with `stet add PATH_TO_THIS_FOLDER local/staircase`, and keep a `History` for each validator:

```stet
import local/staircase { History, Vote }

fn main() {
  var history = History.new()
  history.record(Vote { start: 10, target: 11 })
  history.record(Vote { start: 11, target: 12 })

  history.record(Vote { start: 10, target: 13 }) catch conflict {
    Console.print("{conflict}")  // vote 10->13 encloses recorded vote 11->12
  }

  restored = History.from_bytes(history.to_bytes())
  match restored.check(Vote { start: 12, target: 13 }) {
    :clear => Console.print("clear")
    :refused(conflict) => Console.print("conflicts with {conflict.recorded}")
  }
}
```

| Call | What it does |
|-|-|
| `Vote.of(start, target)` | Makes a vote from outside input, or returns none if the target comes before the start. |
| `record(vote)` | Records the vote, or fails with a `Conflict` and changes nothing. |
| `check(vote)` | Returns `:clear` or `:refused(conflict)`, and records nothing. |
| `earliest_later(round)` | Of the votes that start after the round, returns the first to end. |
| `latest_earlier(round)` | Of the votes that start before the round, returns the last to end. |
| `to_bytes()`, `History.from_bytes(saved)` | Save and load a history, with a checksum. What the first version saved still loads. |
| `heap_size()` | Says how many bytes the packed runs take. |

To guard a signer, `record` the vote, store `to_bytes()` safely, and only then sign. demo/main.stet keeps histories for several validators: `stet build demo/main.stet -o tmp/demo && tmp/demo`.

## How it works
A vote is clear exactly when its target falls strictly between the *latest earlier target* and the *earliest later target* of its starting round. Both only rise as the round does, so they're staircases. They rise at the same rounds, so they're stored together. Nothing is pruned: a vote from the first round is protected as well as the newest.

- **Runs.** A run of regular votes, along with the missed vote or kept start that ends it, usually takes one byte. Any other evenly spaced steps of one shape are a run too, and take a few bytes (src/entries.stet).
- **Pages.** Those bytes are packed into 64-byte pages, which are searched with vector instructions. They're the same in whatever order the votes came, so saving a history only copies them.
- **The overlay.** The newest run and step wait outside the pages, so recording a validator's usual next vote only changes one number.
- **The backlog.** Halfway through a shuffled import there are no runs to speak of, so its votes are kept as two bits a round. They're merged in once few gaps are left, or after 8 new votes. Until then, each save takes a few milliseconds.

## Speed and size
These are for 4,000 validators over 250,000 rounds (a billion votes), on one core of an EPYC server with AVX-512. Each misses one vote in a hundred, keeps the start of the vote before for two in a hundred, and has one in a thousand come late and one repeated. To repeat them, run `stet build bench/main.stet -o tmp/bench && tmp/bench 4000 250000`.

| | |
|-|-|
| Record a vote, a round at a time | 2.6 ns, about half of it the benchmark's own |
| Check a vote from a random round long ago | 85 ns, or 140 ns without AVX-512 |
| Save a history | 1.6 µs |
| Load one | 10 µs |
| Import one, newest first | 18 ns a vote |
| Import one, shuffled | 35 ns a vote |
| One history | 9 KB of pages, or 8 KB saved |
| The whole process | 47 MB, or 83 MB while it also holds every saved history |
| One history of perfectly regular votes | 208 bytes, and no pages |

All that is for votes that usually start one round before their target. Other regular votes take 13 ns each, and 9 to 13 bytes for each that's missed. The worst case is voting that's never regular, at 4 to 6 bytes a vote if the gaps are small. Recording 250,000 such votes takes 30 ns each in order, 280 ns newest first and 470 ns shuffled.

## What's proved
- Two votes are found to conflict exactly when the rule above says so, in either order, and never when they're identical.
- Given a round's two right neighbors on the staircases, a vote is cleared exactly when it conflicts with no recorded vote, and a refusal names a recorded one. That the stored history gives the right neighbors is only tested, as are the shortcuts that judge a usual vote without them.
- In every refusal from `check`, the vote that's named does conflict with the new one, for the reason given.
- `record` only fails when `check` refuses, and then leaves the history as it was. That it fails whenever `check` refuses is only tested.
- The test that loading applies to a run never panics, and never accepts one whose votes go past the last round, or conflict with each other or with the step before. Decoding the bytes is only tested, as is the quicker test that's applied to the usual one-byte runs.

## What's only tested
- Whole histories give the same answers as a plain list of every vote (tests/plain.tests), with votes in order, reversed, late and shuffled, with rounds up to 2^64 - 1, and across saving and loading.
- The same votes are saved as the same bytes, in whatever order they came.
- Regular voting in order takes no pages, and filling in gaps gives pages back.
- A saved history that was cut short or changed is refused, and one in the first version's form loads.

Indexes and arithmetic in the runs and pages are checked at run time.
