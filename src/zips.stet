// Going through two sets of stairs at once, in order of start and a run at a time.

import ./marks { Walk }
import ./model { ExactStep, covers, is_rising, keeps }
import ./runs { Run, Step, steps_of }
import ./stairs { Stairs }
import ./votes { Clash, Round, Vote }

// The steps that are left of some stairs. `run` has the first of them, unless there are none.
pub type Cursor { stairs: read Stairs, walk: Walk, pub readonly run: Run? }

pub fn Cursor.of(stairs: Stairs) -> Cursor {
  proved require stairs.is_valid()
  claim result.is_valid() and result.steps() == stairs.steps()

  var walk = stairs.walk_from(stairs.first_mark())
  run = walk.next(stairs.shelves)
  Cursor { stairs, walk, run }
}

// Takes the run's steps up to an index, including that one.
pub fn Cursor.take_through(edit self, last: u64) -> Run {
  proved require @is_valid() and @run is some(run) and last <= run.repeats
  claim @is_valid() and (old self).steps() == result.steps() + @steps()
  claim result.steps() == steps_of(old @run)[..last + 1]

  run = @run else panic("there's a step left")
  @run = if last < run.repeats {
    run.part(last + 1, run.repeats)
  } else {
    @walk.next(@stairs.shelves)
  }

  run.part(0, last)
}

// The first to end of the votes that are left.
pub fn Cursor.first_vote(self) -> Vote? { @run?.first.earliest_vote() }

pub data Zip { mine: Cursor, theirs: Cursor }

pub fn Zip.of(mine: Stairs, theirs: Stairs) -> Zip {
  proved require mine.is_valid() and theirs.is_valid()
  claim result.is_valid()
  claim result.mine.steps() == mine.steps() and result.theirs.steps() == theirs.steps()

  Zip { mine: Cursor.of(mine), theirs: Cursor.of(theirs) }
}

// Takes some steps that start before all the others. Two steps that share a start become one.
pub fn Zip.next(edit self) -> Run? {
  proved require @is_valid()
  claim @is_valid()

  mine = @mine.run else return @theirs.take_through((try @theirs.run).repeats)
  theirs = @theirs.run else return @mine.take_through(mine.repeats)
  if mine.first.start < theirs.first.start {
    return @mine.take_through(last_before(mine, theirs.first.start))
  }

  if theirs.first.start < mine.first.start {
    return @theirs.take_through(last_before(theirs, mine.first.start))
  }

  // Runs that keep the same pace are taken together, unless their steps would then overlap.
  first = mine.first.widened_to(theirs.first.earliest).widened_to(theirs.first.latest)
  is_in_step = mine.stride == theirs.stride and first.latest - first.earliest < mine.stride
  repeats = if is_in_step { min(mine.repeats, theirs.repeats) } else { 0 }
  _ = @mine.take_through(repeats)
  _ = @theirs.take_through(repeats)
  Run { first, repeats, stride: mine.stride }
}

// The earliest target of the votes that are left.
pub fn Zip.earliest_target(self) -> Round? {
  mine = @mine.first_vote() else return @theirs.first_vote()?.target
  min(mine.target, @theirs.first_vote()?.target else mine.target)
}

// Returns the index of the last step that starts before the round, as the first has to.
fn last_before(run: Run, round: Round) -> u64 {
  if run.last_start() < round { run.repeats } else { run.index_from(round) - 1 }
}

// Returns all the votes of both as one set of stairs, or fails with one of mine and one of theirs
// that conflict.
pub fn union(mine: Stairs, theirs: Stairs) -> Stairs fails Clash {
  proved require mine.is_valid() and theirs.is_valid()
  claim if succeeds { result.is_valid() }
  claim if succeeds {
    every vote: Vote {
      (if covers(mine.steps(), vote) or covers(theirs.steps(), vote) {
        covers(result.steps(), vote)
      })
        and if keeps(result.steps(), vote) {
          keeps(mine.steps(), vote) or keeps(theirs.steps(), vote)
        }
    }
  }

  claim if fails clash {
    clash.is_true() and keeps(mine.steps(), clash.first) and keeps(theirs.steps(), clash.second)
  }

  var zip = Zip.of(mine, theirs), joined = Stairs.new()
  while zip.next() is some(run) {
    // Neither side conflicts with itself, so a vote that conflicts with one's is the other's.
    last = run.last().latest_vote()
    if zip.theirs.first_vote() is some(next) and last.clash_with(next) is some(clash) { fail clash }
    if zip.mine.first_vote() is some(next) and next.clash_with(last) is some(clash) { fail clash }
    joined.push(run)
  }

  joined
}

pub spec fn Cursor.steps(self) -> [ExactStep] { steps_of(@run) + @walk.rest(@stairs.shelves) }

pub spec fn Cursor.is_valid(self) -> Bool {
  @walk.mark.is_on(@stairs.shelves) and is_rising(@steps()) and (@run is not none or @steps() == [])
}

pub spec fn Zip.is_valid(self) -> Bool { @mine.is_valid() and @theirs.is_valid() }
