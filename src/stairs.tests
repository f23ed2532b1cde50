type Start = u64 where it < 40
type Extra = u64 where it < 3

test "the stairs hold each round's neighbors after every vote" (votes: List<(Start, Extra)>) {
  var stairs = Stairs.new(), recorded = List<Vote>()
  for (start, extra) in votes {
    vote = Vote { start, target: 3 * start + extra }
    stairs.add(vote)
    recorded.push(vote)
    for round in u64(0)..=40 {
      var expected = Neighbors {}
      for other in recorded { expected.include(round, other) }
      expect stairs.neighbors(round, stairs.open_end()) == expected
    }
  }
}
