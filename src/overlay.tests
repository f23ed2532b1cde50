import ./entries { Entry }

fn overlay_of(votes: [(Int, Int)], edit written: List<Entry>) -> Overlay {
  var overlay = Overlay { writer: Writer.at(0) }
  for (start, target) in votes {
    step = Step.of(Vote { start: Round(start), target: Round(target) })
    if overlay.write_top() is some(done) { written.push(done.entry) }
    if overlay.push(step) is some(done) { written.push(done.entry) }
  }

  overlay
}

test "a regular run stays in the overlay" {
  span = each(1, 2)
  var written = List<Entry>()
  overlay = overlay_of(List.filled_by(50, start => (start, start + span)), edit written)
  expect written.size == span - 1  // The first step rises by its span, so it may not match.
  expect overlay.newest() == Vote { start: 49, target: Round(49 + span) }
}

test "an irregular step is written once the next one comes" {
  var written = List<Entry>()
  expect overlay_of([(0, 1), (1, 2), (3, 4)], edit written).top is not none and written.is_empty()
  expect overlay_of([(0, 1), (1, 2), (3, 4), (4, 5)], edit written).top is none
  expect written == [Entry { plain: 2, shape: Shape { rise: 2, span: 1, width: 0 } }]
}
