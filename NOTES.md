# Notes

## Open questions about the spec
- **Must two machines end under 2 KB if their votes take turns in a staircase?** Here they needn't. With i->(i + 1) and 10i->(10i + 3), the latest earlier target comes from each in turn, so 250,000 rounds save as 100 KB and take up to 185 KB. The same goes for two that never conflict, such as 4i->(4i + 1) and (4i + 1)->(4i + 2), and those have to be stored as they are today. Getting under 2 KB would take a new way to store a repeating pattern. Two machines that vote from the same starts are never like this.

## Rules that must always hold
A vote is *held* if it was recorded, taken in or merged in, and hasn't been taken back. Two votes *conflict* if one strictly encloses the other, or they differ and have the same target.

1. While a vote is held, I'm never cleared for one that conflicts with it, however old it is and whatever else I hold.
2. I'm never refused any other vote, and nothing makes the package panic. So I can repeat a vote, unless it conflicts with another that I hold.
3. Every old vote that's named is one that I really hold, and the answer says truly how the two conflict.
4. A refused recording changes no held vote, no save and no answer but that of taking back. A vote that's taken in or merged in is always held afterwards.
5. The same votes are refused, and both staircases are the same, in whatever order my votes were taken in or my histories merged.
6. Past its first 20 starts, regular voting adds no memory to any history, with or without conflicts. Memory that an import needed is given back as its gaps are filled, with or without conflicts.
7. What I saved loads, in every earlier form too, and then refuses just the votes that it did before.
8. A history with no conflicts saves the same bytes however its votes came, in the second form. One with conflicts uses a form that earlier versions refuse.
9. Taking back removes a vote only if my last recording, refused ones included, added it, so every vote that I held before that recording stays held. When it returns none, my history is as it was.
10. If I never take a vote back, every answer and every save is what it would be without that call.
11. However often an example in README.md is run on its files, it refuses any vote that conflicts with one that it cleared before.
12. No order of votes makes an import take minutes, or leaves my checks slow.

## Other rules
- A vote is its two rounds alone. A round is any unsigned 64-bit number. A vote's target may equal its start, but can't come before it.
- "Strictly" applies to both ends, so votes with the same start and different targets don't conflict.
- Regular voting is votes of one shape at a steady pace, oldest first. With no conflicts, votes that start before a held one are an import, and aren't regular voting. The vote that first puts a history in conflict takes memory, wherever it comes.
- A history is saved and loaded as bytes, and the caller stores them. Bytes that are damaged or cut short are refused whole. An older version needn't read a newer save.
- A vote can be taken back only if it ended after every held vote when it was recorded, so a repeat can't be. Taking it back, any other recording, even a refused one or a repeat, any taking in and any merging into the history end that chance. Nothing else does, and a save doesn't carry it.
