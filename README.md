# staircase

This Stet package stops a validator from signing a vote that would get it penalized.

A *validator* is a participant in a blockchain, which helps to agree on the chain by signing votes. A *vote* spans two numbered rounds, its start and its target, and is written as 10->11. Two votes *conflict* if one strictly encloses the other, as 9->12 does 10->11, or if they differ and have the same target. Votes with the same start never conflict. A validator that signs two conflicting votes is penalized, however far apart it signed them.

So each validator needs a `History`, which holds years of its votes in a few kilobytes. It refuses any new vote that conflicts with one that it holds, and names that one. Repeating a vote is allowed, unless it conflicts with another.

## Guarding a signer
For each vote, **load the history, record the vote, store the history, and only then sign.** If any step fails, don't sign.

To try it, make a program in an empty folder, and add this package:

```sh
stet new . tool empty
stet add PATH_TO_THIS_FOLDER local/staircase
```

Put this in src/main.stet:

```stet
import io
import local/staircase { History, Vote }

// If this fails, the vote mustn't be signed.
fn clear_for_signing(save: Path, vote: Vote) {
  var history = History.from_bytes(io.read(save))
  history.record(vote)  // This fails if the vote conflicts.
  io.save(save, history.to_bytes())
}

fn main() -> u8 {
  args = Env.args()
  if args is [file, "new"] {
    io.save_new("{file}", History.new().to_bytes())  // This never replaces a save.
  } else if args is [file, start, target] and parse_vote(start, target) is some(vote) {
    clear_for_signing("{file}", vote)
    Console.print("{vote} may be signed")
  } else {
    Log.line("usage: guard FILE new, or guard FILE START TARGET")
    return 2
  }

  0
}

fn parse_vote(start: Str, target: Str) -> Vote? { Vote.of(try start.to_u64(), try target.to_u64()) }
```

A program doesn't build until the files that it uses are in its limits, in package.stet. The first of these commands adds them.

```sh
stet needs --fix
stet build -o guard
```

Make the validator's first save, which is empty, and then ask about some votes:

```console
$ ./guard validator.votes new
$ ./guard validator.votes 10 11
10->11 may be signed
$ ./guard validator.votes 9 12
error: vote 9->12 encloses recorded vote 10->11
```

- **Only start from an empty save if the validator has never signed.** If its save is missing or won't load, stop, since an empty history clears any vote.
- **Always load the newest save, from one program at a time.** An older one loads just as well, but lacks the votes since, so it would clear ones that conflict with them.
- **Only sign what `record` has accepted.** `check` records nothing, so it can clear two votes that conflict, and `take_in` holds any vote.

A program that keeps running only has to load each history once. demo/main.stet shows one with several validators.

## When storing fails
If the save can't be stored, don't sign, and take the vote back. Otherwise it stays held, and may refuse the vote that you want when you try again.

**Never call `take_back` once the signer has been given the vote,** even if signing failed or timed out. The history can't tell that it was signed, and would clear votes that conflict with it.

Put this in src/main.stet instead. It uses the save that you made above.

```stet
import io
import local/staircase { History, Vote }

// If this fails, the vote mustn't be signed.
fn record_and_store(edit history: History, vote: Vote) {
  history.record(vote)
  io.save("validator.votes", history.to_bytes()) catch error {
    _ = history.take_back()  // The signer hasn't seen it.
    fail error
  }
}

fn main() {
  var history = History.from_bytes(io.read("validator.votes"))
  var next = Vote { start: 11, target: 12 }
  record_and_store(edit history, next) catch _ {
    // The chain has moved. This has the same target, so it would be refused if 11->12 were held.
    next = Vote { start: 10, target: 12 }
    record_and_store(edit history, next)
  }

  Console.print("{next} may be signed")
}
```

```sh
stet needs --fix
stet build -o retry
```

```console
$ ./retry
11->12 may be signed
```

Taking back goes one step only. It returns none if the last recorded vote was refused, was a repeat or ended before some held vote. It also does if the history is new or just loaded, or if there's been a `take_back`, `take_in` or `merge` since. If a store that seemed to fail did succeed, a restart holds the vote again.

## Moving between machines
Stop both machines from signing, take the newest save of each, and `merge` them. If all you have of a machine is the votes that it signed, `take_in` each of them. Don't copy votes with `record`, which drops just the ones that conflict.

**A save doesn't name its validator, so `merge` can't notice a mix-up.** If you merge in another validator's save, its votes are held for good, and refuse votes that are safe. Worse, the save that you meant is still missing, so votes that conflict with it are cleared. Check whose saves they are first, and keep a copy of each.

Put this in src/main.stet:

```stet
import io
import local/staircase { History, Vote }

fn main() {
  // This machine signed 10->11 and 11->12, and the old one signed 10->13.
  var history = History.from_bytes(io.read("here.votes"))
  old_machine = History.from_bytes(io.read("old.votes"))

  // Both votes are held either way. This only tells you that a penalty may be coming.
  if history.merge(old_machine) is some(clash) {
    Console.print("{clash}")  // vote 11->12 lies inside vote 10->13
  }

  // This replaces the save that was read, so the next run starts from all that this one holds.
  io.save("here.votes", history.to_bytes())

  // Recording 12->13 would fail now, since it has the same target as 10->13.
  next = Vote { start: 12, target: 14 }
  history.record(next)
  io.save("here.votes", history.to_bytes())
  Console.print("{next} may be signed")
}
```

Build it, and make two saves to try it on, with the guard from above:

```sh
stet needs --fix
stet build -o move
./guard here.votes new && ./guard here.votes 10 11 && ./guard here.votes 11 12
./guard old.votes new && ./guard old.votes 10 13
```

```console
$ ./move
vote 11->12 lies inside vote 10->13
12->14 may be signed
```

**From then on, use only the new here.votes,** from one program at a time. Neither machine may sign from an earlier save, whether that's old.votes or a copy of either. To move again, take the newest here.votes with you.

## The calls
A vote is *held* if it was recorded, taken in or merged in, and hasn't been taken back. A history is *in conflict* if two of its held votes conflict.

| Call | What it does |
|-|-|
| `Vote.of(start, target)` | Makes a vote from two unsigned 64-bit rounds, or returns none if the target comes before the start. Use it for outside input, since `Vote { start, target }` would panic then. |
| `record(vote)` | Records the vote, or fails with a `Conflict`. Votes may come in any order. |
| `check(vote)` | Returns `:clear` or `:refused(conflict)`, and records nothing. |
| `take_back()` | Removes the vote that the last `record` added and returns it, or returns none. |
| `take_in(vote)` | Holds a vote that's already signed, even if it conflicts, and returns what `check` would have just before. |
| `merge(other)` | Holds every vote of another history too. It returns a `Clash` of one of this history's votes (`first`) with one of the other's (`second`), or none. |
| `find_clash()` | Returns a `Clash` of two held votes, or none. |
| `earliest_later(round)` | Of the votes that start after the round, returns the first to end. If several do, it's the one that starts last. |
| `latest_earlier(round)` | Of the votes that start before the round, returns the last to end. If several do, it's the one that starts first. |
| `to_bytes()`, `History.from_bytes(saved)` | Save and load a history, with a checksum. What earlier versions saved still loads. |
| `heap_size()` | Says how many bytes the history takes beyond its fixed size, without its lists' spare room. |

## What's proved
The compiler proves these of the code that runs, for every history, every round and any order of votes. It takes the claims of Stet's standard library as given.

- `check` and `record` refuse a vote exactly when it conflicts with a held one, and `take_in` gives the same answer. A refusal names a held vote, and says truly how the two conflict.
- `record` holds a vote that it accepts, and never puts a history in conflict. A refusal changes nothing but to end the chance to take back.
- `take_in` always holds its vote, and `merge` holds every vote of both histories. None of `record`, `take_in` and `merge` loses a vote or makes one up.
- `take_back` returns none in just the cases under "When storing fails", and then changes nothing. Otherwise the history holds just the votes that it did before the last recording.
- `merge` reports a clash exactly when a vote of one history conflicts with one of the other's, and `find_clash` exactly when two held votes do. A clash names such votes, and says truly how they conflict.
- `earliest_later` and `latest_earlier` return just what the table says. Two histories that hold the same votes agree on those, and refuse the same votes.
- What `to_bytes` wrote always loads, and then refuses just the votes that it did before. It has no vote that wasn't held, though it may lack one that no answer depends on.
- A history is saved in a separate form exactly when it's in conflict, and no other form ever loads with a conflict. Bytes only load if they end with the right checksum.
- Apart from `Vote.of` and `heap_size`, which have no such claim, every call in the table ends and never panics, unless a count of pages, bytes or votes overflows 64 bits. Those counts are checked at run time.

No proof can tell whether a vote was signed, or whether you loaded the right save. Nor do the proofs cover time or memory. A made-up save of 22 bytes can hold a trillion votes, which some calls would go through one by one, so **only load saves that you trust.**

## What's only tested
- The same votes are saved as the same bytes, however they came and even if others were taken back. Saves in the first version's form load with the votes that they had.
- A save that was cut short, added to or changed is refused. That rests on the checksum, which can't stop a deliberate change.
- If several held votes conflict with a new one, a refusal names the first to end of those that start later, or else the last to end.
- Past its first 20 starts, regular voting after the held votes adds no memory, and nor does merging the same history again. A history holds little more than `heap_size` says.
- Once an import of one or two machines' regular votes has no gap left, and 20 more regular starts have been recorded, the history takes under 2 KB. **The exception is two machines whose votes take turns in a staircase,** such as i->(i + 1) with 10i->(10i + 3). Over 250,000 rounds those save as 100 KB, and may take up to 200 KB.
- A vote takes little more work in a history that's a hundred times as long, and no order of votes makes an import or a check slow.
- The examples above print what's shown, and never clear two votes that conflict, however often they're run.

## Speed and size
These are for 4,000 validators that each cast 250,000 votes, and miss one in a hundred, on one core of an EPYC server. Irregular votes, and histories in conflict, take more time and memory. To time those too, run `stet build bench/main.stet -o tmp/bench && tmp/bench 4000 250000` in this folder.

| What | Cost |
|-|-|
| Record a vote | 3 ns |
| Check a vote from long ago | 85 ns, or 140 ns without AVX-512 |
| Import a vote, in a shuffled order | 35 ns |
| Save a history, or load one | 2 µs, or 10 µs |
| One history | 9 KB, or 8 KB saved |

## Working on the package
A vote is clear exactly when its target falls strictly between the latest target of the votes that start earlier and the earliest target of those that start later. Both only rise with the starting round, so they're *staircases*, and regular voting makes runs of even steps that take a byte or so each.

- staircase.stet has the calls and their claims, and proved.stet has the claims about several calls.
- src/stairs.stet keeps votes that don't conflict, packed into pages (src/entries.stet, src/shelves.stet). src/store.stet adds a backlog for shuffled imports, and src/layers.stet keeps a history that's in conflict.
- The proofs start from src/model.stet, which treats a history as a list of steps, and src/format.stet, which says what any bytes mean.
- Many of the tests compare a history with a plain list of every vote (tests/plain.tests).

NOTES.md has the rules that a change must keep. To check one, run `stet prove --thorough`, and then `stet test --thorough --scripts`.
