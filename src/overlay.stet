// The most recent votes, held on top of the pages until it's known which run they belong to.

import ./entries { Entry, Shape, plain_shape }
import ./neighbors { Neighbors }
import ./runs { Run, Step }
import ./votes { Round, Vote }
import ./writer { Writer }

// The top step is kept from the writer while more votes with its start are likely, since they
// would change its shape. If there's none, the writer has the newest step.
pub data Overlay { writer: Writer, top: Step? = none }

pub fn Overlay.is_empty(self) -> Bool {
  @writer.end == @writer.written and @writer.count == 0 and @top is none
}

// Whether plain steps can be appended just by moving the writer's end. They can't if the newest
// step starts where it ends, since the first of them would share its start.
pub fn Overlay.is_open(self) -> Bool {
  @top is none and @writer.count == 0 and @writer.last_start() < @writer.end
}

// The vote with the latest target. There has to be one.
pub fn Overlay.newest(self) -> Vote {
  @top?.latest_vote() else Vote { start: @writer.last_start(), target: @writer.end }
}

// Appends a step, which has to start and end later than every vote so far.
pub inline fn Overlay.push(edit self, step: Step, emit: fn(Entry, Round)) {
  @write_top(emit)

  // A plain step is held too if it follows a run, since a second vote may make it part of that.
  if Shape.of(step, @writer.end) == plain_shape and @writer.count <= 1 {
    @writer.push(plain_shape, 1, emit)
  } else {
    @top = step
  }
}

pub inline fn Overlay.write_top(edit self, emit: fn(Entry, Round)) {
  if @top.take() is some(top) { @writer.push(Shape.of(top, @writer.end), 1, emit) }
}

pub fn Overlay.find_neighbors(self, round: Round, edit neighbors: Neighbors) {
  if @top is some(top) {
    neighbors.include(round, top.earliest_vote())
    neighbors.include(round, top.latest_vote())
  }

  if @writer.held() is some(run) { run.find_neighbors(round, edit neighbors) }
}
