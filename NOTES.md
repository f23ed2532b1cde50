# Notes

## Open questions about the spec
- **Is a vote more than its two rounds?** The spec gives it nothing else, so two votes with the same start and target are identical. If a vote also names a block, the caller has to compare that itself.
- **Can a history hold votes that conflict with each other,** as that of a validator who was already penalized would? Here it can't: the second of the two is refused and isn't recorded, so later votes aren't checked against it. Otherwise a repeat of either vote would have to be both allowed and refused.
- **Does the first version have to read what this one saves?** Here it doesn't. This version loads both forms, but saves only the new one, which the first version refuses as an unknown format. Keeping the old form would have made a save over seven times as large.
- **Should a save name its validator?** The spec has no name for one, so here it doesn't, and the caller has to keep the saves apart. One validator's save loads as another's history without complaint, and then clears votes that conflict with that validator's own.

## Rules that must always hold
1. I'm never cleared for a vote that strictly encloses one of my recorded votes, lies strictly inside one, or differs from one with the same target, however old that one is and in whatever order they were recorded.
2. I'm never refused any other vote, and none makes the package panic. In particular, I can always repeat a vote.
3. A refusal names a vote that I really recorded, and says truly how the two conflict.
4. A refused vote leaves my history as it was.
5. Regular voting doesn't keep my history growing, and memory that an import needed is given back as its gaps are filled.
6. What I saved loads, and then refuses just the votes that it did before.

## Other rules
- A round is any unsigned 64-bit number. A vote's target may equal its start, but can't come before it.
- "Strictly" applies to both ends, so votes with the same start and different targets don't conflict.
- A history is saved and loaded as bytes, and the caller stores them. Bytes that are damaged or cut short are refused whole.
