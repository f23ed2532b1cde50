fn vote_at(start: Int) -> Vote { Vote { start: Round(start), target: Round(start + 1) } }

test "late votes are put in order, and a repeat takes no room" {
  var overlay = Overlay.new(), stairs = Stairs.new()
  for start in [5, 2, 9, 5, 2, 7] { overlay.add(vote_at(start), edit stairs) }
  expect overlay.votes[..overlay.size] == [2, 5, 7, 9].map(vote_at)
}

test "a full overlay moves its older half to the staircases" {
  var overlay = Overlay.new(), stairs = Stairs.new()
  for start in reverse 0..16 { overlay.add(vote_at(start), edit stairs) }
  overlay.add(vote_at(16), edit stairs)
  expect overlay.votes[..overlay.size] == List.filled_by(9, index => vote_at(8 + index))

  var neighbors = Neighbors {}
  stairs.find_neighbors(100, edit neighbors)
  expect neighbors.latest_earlier == vote_at(7)
}
