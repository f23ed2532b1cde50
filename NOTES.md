# Notes

## Rules that must always hold
A vote is *held* if it was recorded, taken in or merged in, and hasn't been taken back. Two votes *conflict* if one strictly encloses the other, or they differ and have the same target.

1. I'm refused a vote exactly when it conflicts with one that I hold, however old that is and whatever else I hold. So I can repeat a vote, unless it conflicts with another.
2. Every old vote that's named is one that I really hold, and the answer says truly how the two conflict.
3. No call on a history panics.
4. A refused recording changes no held vote, no save and no answer but that of taking back. A vote that's taken in or merged in is always held afterwards.
5. Taking back removes only the vote that my last recording added, and only if it ended after every held vote, so a repeat can't be taken back. Any other recording, even a refused one, any taking back, any taking in and any merging into the history end that chance. Nothing else does, and a save doesn't carry it. When taking back returns none, my history is as it was.
6. The same votes are refused, both staircases are the same and the same bytes are saved, in whatever order my votes were taken in or my histories merged.
7. What I saved loads, in every earlier form too, and then refuses just the votes that it did before. Bytes that are damaged or cut short are refused whole. A history with no conflicts saves in the second form, and one with conflicts in a form that earlier versions refuse.
8. Past its first 20 starts, regular voting adds no memory to any history, with or without conflicts. Regular voting is votes of one shape at a steady pace, oldest first. With no conflicts, votes that start before a held one are an import instead.
9. Memory that an import needed is given back as its gaps are filled, with or without conflicts. No order of votes makes an import take minutes, or leaves my checks slow.
10. However often an example in README.md that clears a vote for signing is run on its files, it refuses any vote that conflicts with one that it cleared before.

## Other rules
- The vote that first puts a history in conflict takes memory, even if it's a regular one.
- An older version needn't read a newer save.
