// The most recent votes, held on top of the pages until it's known which run they belong to.

import ./entries { Shape, plain_shape }
import ./model { ExactStep, is_rising }
import ./neighbors { Neighbors }
import ./runs { Run, Step }
import ./votes { Round, Vote }
import ./writer { Finished, Writer, finished_steps }

// The top step is kept from the writer while more votes with its start are likely, since they
// would change its shape. If there's none, the writer has the newest step.
pub data Overlay { writer: Writer, top: Step? = none }

pub fn Overlay.is_empty(self) -> Bool {
  @writer.end == @writer.written and @writer.count == 0 and @top is none
}

// Whether plain steps can be appended just by moving the writer's end. They can't if the newest
// step starts where it ends, since the first of them would share its start.
pub fn Overlay.is_open(self) -> Bool {
  @top is none and @writer.count == 0 and @writer.last_start() < @writer.end
}

// The vote with the latest target. There has to be one.
pub fn Overlay.newest(self) -> Vote {
  @top?.latest_vote() else Vote { start: @writer.last_start(), target: @writer.end }
}

// Appends a step, which has to start and end later than every vote so far. There mustn't be a
// top step.
pub inline fn Overlay.push(edit self, step: Step) -> Finished? {
  proved require @writer.is_valid() and @top is none
  proved require @writer.end < step.earliest
  claim never panics
  claim @writer.has_finished(old @writer, result)
  claim finished_steps(result) + @steps() == (old self).steps() + [step.exact()]
  claim @top is not none or @writer.newest_start() == step.start

  // A plain step is held too if it follows a run, since a second vote may make it part of that.
  if Shape.of(step, @writer.end) == plain_shape and @writer.count <= 1 {
    return @writer.push(plain_shape, 1)
  }

  @top = step
  none
}

pub inline fn Overlay.write_top(edit self) -> Finished? {
  proved require @writer.is_valid()
  proved require @top_follows()
  claim never panics
  claim @writer.has_finished(old @writer, result) and @top is none
  claim finished_steps(result) + @steps() == (old self).steps()

  top = try @top.take()
  @writer.push(Shape.of(top, @writer.end), 1)
}

pub fn Overlay.find_neighbors(self, round: Round, edit found: Neighbors) {
  proved require @writer.is_valid() and is_rising(@steps())
  claim never panics
  claim found.extend(old found, @steps(), round)

  if @top is some(top) {
    found.include(round, top.earliest_vote())
    found.include(round, top.latest_vote())
  }

  if @writer.held() is some(run) { run.find_neighbors(round, edit found) }
}

pub spec fn Overlay.top_steps(self) -> [ExactStep] {
  if @top is some(top) { [top.exact()] } else { [] }
}

pub spec fn Overlay.steps(self) -> [ExactStep] { @writer.steps() + @top_steps() }

// Whether `newest` would be right about the last of all the steps.
pub spec fn Overlay.knows_newest(self, steps: [ExactStep]) -> Bool {
  @top is not none or @writer.newest_start() == (steps.last()?.start else Int(@writer.end))
}

pub spec fn Overlay.top_follows(self) -> Bool {
  if @top is some(top) {
    @writer.end < top.earliest or (@writer.end == top.earliest and @writer.count == 0)
  }
}
