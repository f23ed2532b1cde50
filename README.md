# staircase

A compact history of one validator's votes. It refuses a new vote that strictly encloses a held one, lies strictly inside one, or differs from one with the same target, and it names that held vote. A vote is *held* if it was recorded, taken in or merged in, and hasn't been taken back. Repeating a vote is allowed, unless it conflicts with another that's held.

Add it to a program with `stet add PATH_TO_THIS_FOLDER local/staircase`, and keep a `History` for each validator:

```stet
import local/staircase { History, Vote }

fn main() {
  var history = History.new()
  history.record(Vote { start: 10, target: 11 })
  history.record(Vote { start: 11, target: 12 })

  history.record(Vote { start: 10, target: 13 }) catch conflict {
    Console.print("{conflict}")  // vote 10->13 encloses recorded vote 11->12
  }

  restored = History.from_bytes(history.to_bytes())
  match restored.check(Vote { start: 12, target: 13 }) {
    :clear => Console.print("clear")
    :refused(conflict) => Console.print("conflicts with {conflict.recorded}")
  }
}
```

| Call | What it does |
|-|-|
| `Vote.of(start, target)` | Makes a vote from outside input, or returns none if the target comes before the start. |
| `record(vote)` | Records the vote, or fails with a `Conflict`. That ends the chance to take back, and changes nothing else. |
| `check(vote)` | Returns `:clear` or `:refused(conflict)`, and records nothing. |
| `take_back()` | Removes the vote that the last `record` added and returns it, or returns none and changes nothing. It's only for a vote that the signer never saw. |
| `take_in(vote)` | Holds a vote that's already signed, even if it conflicts, and returns what `check` would have just before. |
| `merge(other)` | Holds every vote of another history too. Returns a `Clash` of one of mine (`first`) with one of theirs (`second`), or none if no such two conflict. |
| `find_clash()` | Says whether the history is in conflict: returns a `Clash` of two held votes, or none. |
| `earliest_later(round)` | Of the votes that start after the round, returns the first to end. If several do, it's the one that starts last. |
| `latest_earlier(round)` | Of the votes that start before the round, returns the last to end. If several do, it's the one that starts first. |
| `to_bytes()`, `History.from_bytes(saved)` | Save and load a history, with a checksum. What earlier versions saved still loads. They refuse the save of a history that's in conflict. |
| `heap_size()` | Says how many bytes the packed runs and any backlog or layers take, without their lists' spare room. |

To guard a signer, `record` the vote, store `to_bytes()` safely, and only then sign. demo/main.stet keeps histories for several validators: `stet build demo/main.stet -o tmp/demo && tmp/demo`.

## When storing fails
If the save can't be stored, don't sign, and take the vote back. Otherwise it stays held, and may refuse the vote that you want when you try again.

**Never call `take_back` once the signer has been given the vote,** even if signing failed or timed out. The history can't tell that it was signed, and would clear votes that conflict with it.

```stet
import io
import local/staircase { History, Vote }

// If this fails, the vote mustn't be signed.
fn record_and_store(edit history: History, vote: Vote) {
  history.record(vote)
  io.save("validator.votes", history.to_bytes()) catch error {
    _ = history.take_back()  // The signer hasn't seen it.
    fail error
  }
}

fn main() {
  var history = History.from_bytes(io.read("validator.votes"))
  var next = Vote { start: 11, target: 12 }
  record_and_store(edit history, next) catch _ {
    // The chain has moved. This has the same target, so it would be refused if 11->12 were held.
    next = Vote { start: 10, target: 12 }
    record_and_store(edit history, next)
  }

  Console.print("{next} may be signed")
}
```

It goes one step only, and works in a history that's in conflict too. It returns none:

- if the history is new or just loaded.
- after a `take_back`, a `take_in` or a `merge` into this history, until another vote is recorded.
- if the last `record` was refused, so one handler can serve both a refusal and a failed store.
- if the last recorded vote was late, which means that it ends before some held vote does.
- if that vote was a repeat, since it was held already and may have been signed.

Checking, even with a refusal, asking and saving leave the chance open. A save that was made before the call still has the vote, so if it was stored after all, a restart holds the vote again.

## Moving between machines
Stop both machines from signing, and take the newest save of each. Don't copy votes with `record`, which drops just the ones that conflict.

**A save doesn't name its validator, so `merge` can't notice a mix-up.** If you merge in another validator's save, its votes are held for good, and refuse votes that are safe. Worse, the save that you meant is still missing, so votes that conflict with it are cleared. Check whose saves they are first, and keep a copy of each.

```stet
import io
import local/staircase { History, Vote }

fn main() {
  // This machine signed 10->11 and 11->12, and the old one signed 10->13.
  var history = History.from_bytes(io.read("here.votes"))
  old_machine = History.from_bytes(io.read("old.votes"))

  // Both votes are held either way. This only tells you that a penalty may be coming.
  if history.merge(old_machine) is some(clash) {
    Console.print("{clash}")  // vote 11->12 lies inside vote 10->13
  }

  // This replaces the save that was read, so the next run starts from all that this one holds.
  io.save("here.votes", history.to_bytes())

  // Recording 12->13 would fail now, since it has the same target as 10->13.
  next = Vote { start: 12, target: 14 }
  history.record(next)
  io.save("here.votes", history.to_bytes())
  Console.print("{next} may be signed")
}
```

**From then on, use only the new here.votes,** from one program at a time. Neither machine may sign from an earlier save, whether that's old.votes or a copy of either. It lacks the votes since, so it would clear ones that conflict with them. To move again, take the newest here.votes with you.

If all you have of a machine is the votes that it signed, `take_in` each of them.

## How it works
A vote is clear exactly when its target falls strictly between the *latest earlier target* and the *earliest later target* of its starting round. Both only rise as the round does, so they're staircases. Without conflicts they rise at the same rounds, so they're stored together. Nothing is pruned for its age: a vote from the first round is protected as well as the newest.

- **Runs.** A run of regular votes, along with the missed vote or kept start that ends it, usually takes one byte. Any other evenly spaced steps of one shape are a run too, and take a few bytes (src/entries.stet).
- **Pages.** Those bytes are packed into 64-byte pages, which are searched with vector instructions. They're the same in whatever order the votes came, so saving a history only copies them.
- **The overlay.** The newest run and step wait outside the pages, so recording a validator's usual next vote only changes one number.
- **The backlog.** Halfway through a shuffled import there are no runs to speak of, so its votes are kept as two bits a round. They're merged in once few gaps are left, or after 8 new votes. Until then, each save takes a few milliseconds. An import can't tell when it's over, so one with gaps in more than 3% of its rounds may end with a backlog, and at a few times its usual size. Saving and loading the history drops it.
- **Layers.** Once two held votes conflict, the history is three such sets of stairs, with no conflict inside any, and a check looks at each. The latest votes have one to themselves, so regular voting stays a single run. The other two have the innermost and the outermost of the rest, since no others can decide an answer. They're changed in place, so they shrink as gaps are filled, and they're also what's saved. The latest votes join them when others come out of order, or when they've filled many gaps (src/layers.stet, src/envelopes.stet).
- **Taking back** removes the last step, or narrows it if the vote kept its start. A history remembers the target that its last vote overtook, since a step only has its first and last. Any backlog is merged in first.
- **Merging** goes through both histories a run at a time. Runs that overlap at different paces, or conflict all along, go a step at a time, so the time is at worst in proportion to the votes.

## Speed and size
These are for 4,000 validators over 250,000 rounds (a billion votes), on one core of an EPYC server with AVX-512. Each misses one vote in a hundred, keeps the start of the vote before for two in a hundred, and has one in a thousand come late and one repeated. To repeat them, run `stet build bench/main.stet -o tmp/bench && tmp/bench 4000 250000`.

| | |
|-|-|
| Record a vote, a round at a time | 2.7 ns, about half of it the benchmark's own |
| Check a vote from a random round long ago | 85 ns, or 140 ns without AVX-512 |
| Take a vote back | Under 1 µs, or 2 to 3 ms with a backlog |
| Save a history | 1.6 µs |
| Load one | 10 µs |
| Import one, newest first | 18 ns a vote |
| Import one, shuffled | 35 ns a vote |
| One history | 9 KB of pages, or 8 KB saved |
| The whole process | 47 MB, or 83 MB while it also holds every saved history |
| One history of perfectly regular votes | 224 bytes, and no pages |

All that is for votes that usually start one round before their target. Other regular votes take 13 ns each, and 9 to 13 bytes for each that's missed. The worst case is voting that's never regular, at 4 to 6 bytes a vote if the gaps are small. Recording 250,000 such votes takes 30 ns each in order, 280 ns newest first and 470 ns shuffled.

A history in conflict is slower and larger. These are for one validator and 250,000 votes:

| | |
|-|-|
| Merge two histories of usual votes | 1 ms, or 3 to 4 ms if they conflict |
| Record a usual vote | 40 ns |
| Save it, or `find_clash` | 1 to 2 ms |
| Its size, with usual votes | Up to about three times what it would be |
| One long vote around regular ones | Under 1 KB of heap, and 29 bytes saved |
| Take in votes that all conflict with each other, or groups that each share a target | Under 0.1 s in all, and then 0.1 µs a check |
| Take in random votes, most of which conflict | 0.2 s in all, and then 0.2 µs a check |
| Take in two machines' 500,000 regular votes, shuffled | 0.6 s in all, and 552 bytes at the end |

Once an import of one or two machines' regular votes has no gap left, the history takes under 2 KB, by the time that 20 more regular starts have been recorded. That's whatever the order, wherever a restart or a merge came, and also with a stray vote among them. The exception is two machines whose votes take turns in a staircase, so that it's irregular, such as i->(i + 1) with 10i->(10i + 3). Their save takes a few bytes for each turn, and in most orders so does the history.

## What's proved
These hold for every history that the package can build, for every round up to 2^64 - 1, and for votes in any order. They're proved of the code that runs, with its shortcuts, bytes and vector searches.

- `check` refuses a vote exactly when it strictly encloses a held one, lies strictly inside one, or differs from one with the same target. So a held vote can be repeated, unless it conflicts with another.
- A refusal names a vote that's held, and says truly how the two conflict.
- `record` fails exactly when `check` refuses, and then changes nothing but to end the chance to take back. Otherwise the vote is held, and no other is lost or made up. It never puts a history in conflict.
- `take_back` returns the vote of the last `record` exactly when that vote was neither refused, late nor a repeat, and there's been no `take_back`, `take_in`, `merge` or load since. The history then holds just the votes that it did before that recording. Otherwise it returns none, and changes nothing.
- `take_in` always holds the vote, and answers just as `check` would have. `merge` holds every vote of both. Neither loses a vote or makes one up.
- `merge` reports a clash exactly when a vote of mine conflicts with one of theirs, and `find_clash` exactly when two held votes do. A clash names such votes, and says truly how they conflict.
- `earliest_later` and `latest_earlier` return the held vote that the table above says, ties included, and none only if there's none.
- Two histories that hold the same votes refuse the same ones and have the same staircases, however the votes came.
- What `to_bytes` wrote always loads. The loaded history refuses just the votes that the saved one did, has the same staircases, and is in conflict just if that was. It has no vote that wasn't held. It may lack votes that none of those answers depend on, such as 5->7 if 5->6 and 5->8 are held too.
- A history is saved in a separate form exactly when it's in conflict. Bytes in any other form never load with a conflict, even if they were made up.
- Bytes only load if they end with the right checksum.
- `check`, `take_back`, `merge`, `find_clash`, `earliest_later`, `latest_earlier` and `from_bytes` always end and never panic, whatever they're given. The same is true of `record`, `take_in` and `to_bytes`, unless a count of pages, bytes or votes overflows 64 bits. Those counts are checked at run time.

The proofs take the claims of Stet's standard library as given, including its CRC-32 and varints. They don't cover:

- **Time or memory.** A call that always ends may still take very long, or run out of memory. A made-up save of 22 bytes can hold a trillion votes, and `merge` may go through them one by one. In conflict, so may `to_bytes`, `find_clash` and the first vote that comes out of order. So only load saves that you trust.
- **Whether a vote was signed.** It's up to you never to take back one that the signer has seen.
- **Which save you load.** An older save loads as well as the newest, and lacks the votes since. Another validator's loads too.
- **Making a vote.** Writing `Vote { start, target }` panics if the target comes before the start, so use `Vote.of` for outside input.

The claims are in staircase.stet and proved.stet. They speak of `recorded`, a list of every held vote, which exists only in proofs. To read the proofs, start with src/model.stet, which treats a history as a list of steps, and src/format.stet, which says what any bytes mean. Each module claims what it does to that list. src/short.stet, src/sheets.stet and src/proofs/ have the lemmas.

## What's only tested
- Regular voting takes no pages in order, and at most one if it's shuffled. Past its first 20 starts it adds no memory, with or without conflicts, though a save takes a few bytes to count the votes. In a history with no conflicts, that's for votes that come after all the held ones, since the others are an import.
- Filling in gaps gives memory back, with or without conflicts, down to the 2 KB above. A history holds little more than `heap_size` says.
- Recording a vote takes little more work in a history that's a hundred times as long.
- In any order, taking in conflicting votes and checking afterwards take at most eight times the work that they do in the worst history with no conflicts.
- Merging the same history again doesn't make mine grow, and one long vote around regular ones takes under 2 KB.
- The same votes are saved as the same bytes, however they came, and both saved forms stay as they are. The reader of the earlier forms refuses the new one.
- A history that took a vote back saves the same bytes as one that never had it, and regular voting still adds no memory if some votes are taken back and recorded again.
- A history in the first version's form loads with the votes that it had. Only its loading safely, with no two votes in conflict, is proved.
- A saved history that was cut short or changed is refused. That rests on the checksum, which can't stop a deliberate change.
- Which vote a refusal names, if several conflict: the first to end of those that start later, or else the last to end.
- A shuffled import starts a backlog, which ends if no gaps are left, and usual votes meet the shortcuts' conditions. Those are only for speed, and it's the benchmark that shows what they save.

The tests also compare whole histories with a plain list of every vote (tests/plain.tests), and test/load.sh checks a billion votes on the built code, and merges and takes in 250,000. test/readme.sh runs the two examples above that store a save, many times on the files that they leave.
