# Reviews

## 2027-01-09, of 6b49c23
I found no wrong answer, lost vote or panic. I found two bugs of cost, both in histories that are in conflict.

### Bugs
**1. Taking in conflicting votes can take minutes, and leaves every check slow.**

- *Input.* Let S be 83,333. There are three groups, g = 0, 1 and 2, and group g has the votes (gS + i)->(gS + S) for each i from 0 to S - 1, so a group's votes share their target. `take_in` the next two of each group in turn: 0->83333, 1->83333, 83333->166666, 83334->166666, 166666->249999, 166667->249999, 2->83333 and so on.
- *Right answer.* Seconds at most, and then microseconds a check. For 250,000 conflicting votes README.md gives 0.2 to 0.4 s, and then 0.1 to 1 µs a check. These same votes, sorted by start, take 0.1 s and 904 bytes of heap.
- *What it did.* It took 463 s. A check then took 1.9 ms, and `heap_size` was 14.7 MB, though the save is the same 45 bytes. The time grows about as the square of the count: 30,000 such votes took 7.5 s.
- *Other inputs.* Thirty such groups, ten votes of each in turn, took 117 s. It needs no special order either: 250,000 random votes, with starts below 3,000 and targets from 3,000 to 5,999, took 32 s, where README.md says 0.4 s for "random votes, most of which conflict".

**2. In conflict, an import's memory isn't given back as its gaps are filled.**

- *Input.* Take in 10->13. Shuffle 0->1, 1->2 and so on up to 249999->250000, and take in half of them. Save and load, as at a restart, and take in the other half.
- *Right answer.* Under 1 KB. Rule 6 in NOTES.md says that "memory that an import needed is given back as its gaps are filled", and no gap is left. Without the restart it ends at 552 bytes, and without 10->13 at 0.
- *What it did.* `heap_size` ended at 113,016 bytes, though the save is 27. It was the same after 250,000 more regular votes. Saving and loading once more brings it to 552.
- *Other inputs.* A `merge` of a one-vote history in place of the restart left 108,552 bytes. With nothing shuffled: record those votes apart from every hundredth, merge in a history of 9->14, and take in the missing ones in order. The heap stays at 12,072 bytes. With every third missing it stays at 190,920, or at 95,736 if 9->14 is taken in and not merged.

### For the owner to decide
README.md or NOTES.md names each of these gaps. I tried them, and they could hurt a user.

- **`take_back` after a refused `record` removes the vote before, which was probably signed.** Record 10->11 and 11->12, have 9->13 refused, and take back: 11->12 goes, and 10->12 is cleared. The ticket asks for this, but a caller with one handler for both a refusal and a failed store would be penalized.
- **A repeat ends the chance to take back.** Record 11->12 twice, with both stores failing: `take_back` returns none, and 10->12 stays refused. That loses a reward, and is the safe side. It's the open question in NOTES.md.
- **A made-up save can make `merge` run out of time or memory.** Two saves of 20 bytes, each one run of 2^24 votes, at paces of 2 and 3, took 0.7 s and 13 MB to merge. That grows with the votes, and a 22-byte save of 2^40 votes loads too. It matters only if saves can come from someone who isn't trusted.
- **Another validator's save merges without a word.** Merging their 12->20 into my 10->11 reports no clash, and my 13->14 is refused from then on.

### What I tried
- 36,500 random careers of up to 9,000 votes on the built code, against a plain list of my own. They mixed recording, taking back, taking in, merging and reloading, with shuffled and reversed imports, stalls, conflicts and rounds near 2^64. Every answer agreed, the same votes always saved the same bytes, and regular voting afterwards added no memory.
- 300 histories saved by the first version, and by the one before taking back. All load, and then save the bytes that today's does for those votes. Without `take_back`, the saves are as they were before it.
- Fifteen kinds of votes in five orders, at 250,000 and a million, comparing time and size. That led to bug 1.
- Imports that are interrupted by a restart or a merge, with and without conflicts. That led to bug 2.
- README.md's three examples, which build and print what they say. I didn't make the store fail in the second.

## 2027-01-09, a second review, of 88c522a
I looked where the review above didn't, and found no wrong answer, lost vote or panic. I found one more bug of memory. The code hasn't changed, so bugs 1 and 2 still stand.

### Bugs
**3. Importing two machines' regular votes out of order keeps 1,500 times the memory that they need.** It breaks the same rule as bug 2, but with no restart and no merge, so try both inputs on any fix.

- *Input.* One machine signed i->(i + 1), and the other i->(i + 2), for each i from 0 to 249,999. Shuffle the 500,000 votes, and `take_in` each in a new history.
- *Right answer.* Under 1 KB. Rule 6 in NOTES.md says that "memory that an import needed is given back as its gaps are filled", and no gap is left. Sorted by start, the same votes end at 552 bytes.
- *What it did.* `heap_size` ended at 833,664 to 840,864 bytes in three shuffles, though the save is 31. Saving and loading brings it to 552.
- *Other inputs.* Sorted by start, and then shuffled only within blocks of 1,000, they left 837,192 bytes, and the same after 250,000 more regular votes. With nothing shuffled, in blocks of 100 with the newest block first, they left 96,600.

### For the owner to decide
README.md names both gaps, but not these ways to meet them.

- **Running README.md's example of a move a second time can clear a double vote.** It reads here.votes and old.votes, and only ever writes merged.votes. I ran it, and it said that 12->14 may be signed. I ran it again with 13->14 as the next vote: it overwrote merged.votes, and said that 13->14 may be signed too. That's the gap "Which save you load", but nothing beside the example says that both old saves are out of date once it has signed.
- **In conflict, saving can go through the votes one by one, as `merge` can.** The votes of bug 3, taken in sorted, need 5 ms for each save of 31 bytes, and a million rounds of them need 20 ms. A made-up save of 45 bytes, with 2^26 such rounds, loads and then needs 1.4 s for each `to_bytes`. README.md warns of this only for `merge`.

### What I tried
- **The same votes saving the same bytes,** which is only tested. I built 910,000 histories with no conflicts from repeating patterns at the encoding's limits (94 and 752 plain steps, rises of 31 and 248, repeats near 12 bytes), with late votes, merges, reloads and taking back. After each of 62 million steps, the save was that of the same votes recorded in order. Another 50,000 agreed on a build without AVX-512.
- **Damaged saves.** 3.4 million, of both current forms, were all refused: every flipped bit, cut and dropped byte, tails of zeros, the start of one save with the end of another, and bytes added at the end. Of those that I changed and gave a right checksum, 274,000 with no conflict loaded, and each then saved the usual bytes for its votes.
- **Orders that a real import could have.** Sixteen kinds of votes, 250,000 of each, in fifteen orders, such as by pages, in strides, from both ends and beside live voting. None took over 0.3 s, and each kind always saved the same bytes. That led to bug 3.
- **A standby that votes beside the main machine** for 250,000 rounds, with late and repeated votes, a log taken in twice, 1,000 daily merges, and a history merged into itself.
- **Regular voting of large shapes,** up to 2^20 rounds in span, width and gap, in 20,000 histories with and without conflicts. None grew past its first 20 starts.
- **README.md's second example with a store that fails,** on a real disk and in 1,298 simulated runs that end in a power cut. No signed vote was lost, and no two conflicted.
- **The package as a user gets it.** After `stet add`, both `stet prove deps` and a `stet release` of that example pass. The demo runs, and so does the benchmark, from 1,000 rounds to 2 million.

I didn't try a build for JavaScript, Wasm or another processor.
