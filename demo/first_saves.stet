// Writes the saves that test/readme.sh begins each trial with. It overwrites any saves of these
// names, so never run it beside real ones.

import io
import staircase { History, Vote }

fn save(path: Path, votes: [Vote]) {
  var history = History.new()
  for vote in votes { history.record(vote) }
  io.save(path, history.to_bytes())
}

fn main() {
  save("here.votes", [Vote { start: 10, target: 11 }, Vote { start: 11, target: 12 }])
  save("old.votes", [Vote { start: 10, target: 13 }])
  save("validator.votes", [Vote { start: 10, target: 11 }])
}
