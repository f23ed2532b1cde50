# Reviews

## 2027-01-09, of 6b49c23
I found no wrong answer, lost vote or panic. I found two bugs of cost, both in histories that are in conflict.

### Bugs
**1. Taking in conflicting votes can take minutes, and leaves every check slow.**

- *Input.* Let S be 83,333. There are three groups, g = 0, 1 and 2, and group g has the votes (gS + i)->(gS + S) for each i from 0 to S - 1, so a group's votes share their target. `take_in` the next two of each group in turn: 0->83333, 1->83333, 83333->166666, 83334->166666, 166666->249999, 166667->249999, 2->83333 and so on.
- *Right answer.* Seconds at most, and then microseconds a check. For 250,000 conflicting votes README.md gives 0.2 to 0.4 s, and then 0.1 to 1 µs a check. These same votes, sorted by start, take 0.1 s and 904 bytes of heap.
- *What it did.* It took 463 s. A check then took 1.9 ms, and `heap_size` was 14.7 MB, though the save is the same 45 bytes. The time grows about as the square of the count: 30,000 such votes took 7.5 s.
- *Other inputs.* Thirty such groups, ten votes of each in turn, took 117 s. It needs no special order either: 250,000 random votes, with starts below 3,000 and targets from 3,000 to 5,999, took 32 s, where README.md says 0.4 s for "random votes, most of which conflict".

**2. In conflict, an import's memory isn't given back as its gaps are filled.**

- *Input.* Take in 10->13. Shuffle 0->1, 1->2 and so on up to 249999->250000, and take in half of them. Save and load, as at a restart, and take in the other half.
- *Right answer.* Under 1 KB. Rule 6 in NOTES.md says that "memory that an import needed is given back as its gaps are filled", and no gap is left. Without the restart it ends at 552 bytes, and without 10->13 at 0.
- *What it did.* `heap_size` ended at 113,016 bytes, though the save is 27. It was the same after 250,000 more regular votes. Saving and loading once more brings it to 552.
- *Other inputs.* A `merge` of a one-vote history in place of the restart left 108,552 bytes. With nothing shuffled: record those votes apart from every hundredth, merge in a history of 9->14, and take in the missing ones in order. The heap stays at 12,072 bytes. With every third missing it stays at 190,920, or at 95,736 if 9->14 is taken in and not merged.

### For the owner to decide
README.md or NOTES.md names each of these gaps. I tried them, and they could hurt a user.

- **`take_back` after a refused `record` removes the vote before, which was probably signed.** Record 10->11 and 11->12, have 9->13 refused, and take back: 11->12 goes, and 10->12 is cleared. The ticket asks for this, but a caller with one handler for both a refusal and a failed store would be penalized.
- **A repeat ends the chance to take back.** Record 11->12 twice, with both stores failing: `take_back` returns none, and 10->12 stays refused. That loses a reward, and is the safe side. It's the open question in NOTES.md.
- **A made-up save can make `merge` run out of time or memory.** Two saves of 20 bytes, each one run of 2^24 votes, at paces of 2 and 3, took 0.7 s and 13 MB to merge. That grows with the votes, and a 22-byte save of 2^40 votes loads too. It matters only if saves can come from someone who isn't trusted.
- **Another validator's save merges without a word.** Merging their 12->20 into my 10->11 reports no clash, and my 13->14 is refused from then on.

### What I tried
- 36,500 random careers of up to 9,000 votes on the built code, against a plain list of my own. They mixed recording, taking back, taking in, merging and reloading, with shuffled and reversed imports, stalls, conflicts and rounds near 2^64. Every answer agreed, the same votes always saved the same bytes, and regular voting afterwards added no memory.
- 300 histories saved by the first version, and by the one before taking back. All load, and then save the bytes that today's does for those votes. Without `take_back`, the saves are as they were before it.
- Fifteen kinds of votes in five orders, at 250,000 and a million, comparing time and size. That led to bug 1.
- Imports that are interrupted by a restart or a merge, with and without conflicts. That led to bug 2.
- README.md's three examples, which build and print what they say. I didn't make the store fail in the second.
