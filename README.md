# staircase

A compact history of one validator's votes. It refuses a new vote that strictly encloses a recorded one, lies strictly inside one, or differs from one with the same target, and it names that recorded vote. Repeating a vote is allowed.

Add it to a program with `stet add PATH_TO_THIS_FOLDER local/staircase`, and keep a `History` for each validator:

```stet
import local/staircase { History, Vote }

fn main() {
  var history = History.new()
  history.record(Vote { start: 10, target: 11 })
  history.record(Vote { start: 11, target: 12 })

  history.record(Vote { start: 10, target: 13 }) catch conflict {
    Console.print("{conflict}")  // vote 10->13 encloses recorded vote 11->12
  }

  restored = History.from_bytes(history.to_bytes())
  match restored.check(Vote { start: 12, target: 13 }) {
    :clear => Console.print("clear")
    :refused(conflict) => Console.print("conflicts with {conflict.recorded}")
  }
}
```

| Call | What it does |
|-|-|
| `Vote.of(start, target)` | Makes a vote from outside input, or returns none if the target comes before the start. |
| `record(vote)` | Records the vote, or fails with a `Conflict` and changes nothing. |
| `check(vote)` | Returns `:clear` or `:refused(conflict)`, and records nothing. |
| `earliest_later(round)` | Of the votes that start after the round, returns the first to end. |
| `latest_earlier(round)` | Of the votes that start before the round, returns the last to end. |
| `to_bytes()`, `History.from_bytes(saved)` | Save and load a history, with a checksum. |
| `heap_size()` | Says how many bytes the packed runs take. |

To guard a signer, `record` the vote, store `to_bytes()` safely, and only then sign. demo/main.stet keeps histories for several validators: `stet build demo/main.stet -o tmp/demo && tmp/demo`.

## How it works
A vote is clear exactly when its target falls strictly between the *latest earlier target* and the *earliest later target* of its starting round. Both only rise as the round does, so they're staircases. They rise at the same rounds, so they're stored together, and evenly spaced steps of the same shape are stored as one run. Runs are packed into 64-byte pages, and up to 16 recent votes wait in an overlay, which puts late ones in order. Nothing is pruned: a vote from the first round is protected as well as the newest.

## Speed and size
These are for 4,000 validators over 250,000 rounds (a billion votes), who each miss one vote in a hundred, on one core of a Xeon server. To repeat them, run `stet build bench/main.stet -o tmp/bench && tmp/bench 4000 250000`.

| | |
|-|-|
| Check a validator's next vote | 4 ns |
| Record it | 20 ns |
| Check a vote from a random round long ago | 500 to 700 ns |
| Save and load one history | 0.1 ms |
| One history | 17 KB of pages, or 13 KB saved |
| The whole process | 80 MB |
| One history of perfectly regular votes | 400 bytes, none of it on the heap |

The worst case is voting that's never regular, at 5 to 7 bytes a vote if the gaps are small. Recording 250,000 such votes takes 25 ns each in order, and 3 µs each if they're shuffled. That last cost grows with the history, so sort a large import by target.

## What's proved
- Two votes are found to conflict exactly when the rule above says so, in either order, and never when they're identical.
- Given a round's two right neighbors on the staircases, a vote is cleared exactly when it conflicts with no recorded vote, and a refusal names a recorded one. That the runs, pages and overlay give the right neighbors is only tested, as is the shortcut that clears a vote which follows the newest one.
- In every refusal from `check`, the vote that's named does conflict with the new one, for the reason given.
- `record` fails exactly when `check` refuses, and then leaves the history as it was.
- Reading a saved run never panics, and never accepts one whose votes go past the last round, or conflict with each other or with the step before.

## What's only tested
- Whole histories give the same answers as a plain list of every vote (tests/plain.tests), with votes in order, reversed, late and shuffled, with rounds up to 2^64 - 1, and across saving and loading.
- Regular voting in order takes no heap, and filling in gaps gives pages back.
- A saved history that was cut short or changed is refused.

Indexes and arithmetic in the runs and pages are checked at run time.
