# Notes

## Open questions about the spec
- **Are votes that start before a held one "regular voting", in a history with no conflicts?** Here they're an import, and are packed just as they were before, since such a history has to stay as small and as fast as it was. So regular votes below a far later one can still add one 72-byte page after their first 20 starts, and those that fall between held votes take what any import does. To rule that out, the memory would have to be set aside early, which makes those histories larger. With conflicts, regular voting adds nothing wherever it falls.

## Rules that must always hold
A vote is *held* if it was recorded, taken in or merged in. Two votes *conflict* if one strictly encloses the other, or they differ and have the same target.

1. Once a vote is held, I'm never cleared for one that conflicts with it, however old it is and whatever else I hold.
2. I'm never refused any other vote, and nothing makes the package panic. So I can repeat a vote, unless it conflicts with another that I hold.
3. Every old vote that's named is one that I really hold, and the answer says truly how the two conflict.
4. A refused recording leaves my history as it was. A vote that's taken in or merged in is always held afterwards.
5. The same votes are refused, and both staircases are the same, in whatever order my votes were taken in or my histories merged.
6. Past its first 20 starts, regular voting adds no memory to any history, with or without conflicts. Memory that an import needed is given back as its gaps are filled.
7. What I saved loads, in every earlier form too, and then refuses just the votes that it did before.
8. A history with no conflicts saves the same bytes however its votes came, in the second form. One with conflicts uses a form that earlier versions refuse.

## Other rules
- A vote is its two rounds alone. A round is any unsigned 64-bit number. A vote's target may equal its start, but can't come before it.
- "Strictly" applies to both ends, so votes with the same start and different targets don't conflict.
- Regular voting is votes of one shape at a steady pace, oldest first. The vote that first puts a history in conflict takes memory, wherever it comes.
- A history is saved and loaded as bytes, and the caller stores them. Bytes that are damaged or cut short are refused whole. An older version needn't read a newer save.
