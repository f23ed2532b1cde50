// The most recent votes, held as they are on top of the staircases.
//
// A vote that comes a little late finds its place here, so the staircases still get their votes in
// order and only have to append them.

import ./neighbors { Neighbors }
import ./stairs { Stairs }
import ./votes { Round, Vote }

const capacity = 16

// The votes are in order of target. They don't conflict, so they're in order of start too.
pub type Overlay { size: Size, votes: [Vote; capacity] } where size <= capacity

pub fn Overlay.new() -> Overlay {
  Overlay { size: 0, votes: [Vote { start: 0, target: 0 }; capacity] }
}

pub fn Overlay.all(self) -> [Vote] { @votes[..@size] }

// Adds a vote, which must not conflict with any other. If there's no room, the older half of the
// votes move down to the staircases.
pub fn Overlay.add(edit self, vote: Vote, edit stairs: Stairs) {
  if @size == capacity { @fold(capacity / 2, edit stairs) }

  var at = @size
  while at > 0 and @votes[at - 1].target > vote.target { at -= 1 }
  if at > 0 and @votes[at - 1] == vote { return }

  for index in reverse at..@size { @votes[index + 1] = @votes[index] }
  @votes[at] = vote
  @size += 1
}

fn Overlay.fold(edit self, count: Size, edit stairs: Stairs) {
  require count <= @size

  for vote in @votes[..count] { stairs.add(vote) }
  for index in count..@size { @votes[index - count] = @votes[index] }
  @size -= count
}

pub fn Overlay.find_neighbors(self, round: Round, edit neighbors: Neighbors) {
  for vote in reverse @all() {
    neighbors.include(round, vote)
    if vote.start < round { break }
  }
}

// Whether the vote starts no earlier than every vote here, and ends later.
pub fn Overlay.is_behind(self, vote: Vote) -> Bool {
  newest = @all().last() else return true
  vote.follows(newest)
}
