// Writes the saves that README.md's examples begin with.

import io
import staircase { History, Vote }

fn save(path: Path, votes: [Vote]) {
  var history = History.new()
  for vote in votes { history.record(vote) }
  io.save(path, history.to_bytes())
}

fn main() {
  save("here.votes", [Vote { start: 10, target: 11 }, Vote { start: 11, target: 12 }])
  save("old.votes", [Vote { start: 10, target: 13 }])
  save("validator.votes", [Vote { start: 10, target: 11 }])
}
