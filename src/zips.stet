// Going through two sets of stairs at once, in order of start and a run at a time.

part proofs/zips

import ./marks { Walk }
import ./model { ExactStep, covers, is_rising, keeps, start_before }
import ./runs { Run, Step, steps_of }
import ./stairs { Stairs }
import ./votes { Clash, Round, Vote }

// The steps that are left of some stairs. `run` has the first of them, unless there are none.
pub type Cursor { stairs: read Stairs, walk: Walk, pub readonly run: Run? }

pub fn Cursor.of(stairs: Stairs) -> Cursor {
  proved require stairs.is_valid()
  claim result.is_valid() and result.steps() == stairs.steps()

  var walk = stairs.walk_from(stairs.first_mark())
  run = walk.next(stairs.shelves)
  Cursor { stairs, walk, run }
}

// Takes the run's steps up to an index, including that one.
pub fn Cursor.take_through(edit self, last: u64) -> Run {
  proved require @is_valid() and @run is some(run) and last <= run.repeats
  claim @is_valid() and (old self).steps() == result.steps() + @steps()
  claim result.steps() == steps_of(old @run)[..last + 1] and is_rising(result.steps())

  run = @run else panic("there's a step left")
  proof model.rising_split(
    run.steps()[..last + 1],
    run.steps()[last + 1..] + @walk.rest(@stairs.shelves),
  )
  @run = if last < run.repeats {
    run.part(last + 1, run.repeats)
  } else {
    @walk.next(@stairs.shelves)
  }

  run.part(0, last)
}

// Takes as many of the run's steps as start before all of the other's. The first has to.
fn Cursor.take_before(edit self, other: Cursor) -> Run {
  proved require @is_valid()
    and other.is_valid()
    and @run is some(run)
    and if other.run is some(next) { run.first.start < next.first.start }
  claim @is_valid() and (old self).steps() == result.steps() + @steps()
  claim is_taken((old self).steps() + other.steps(), result.steps(), @steps() + other.steps())
  claim is_taken(other.steps() + (old self).steps(), result.steps(), other.steps() + @steps())

  run = @run else panic("there's a step left")
  var last = run.repeats
  if other.run is some(next) and next.first.start <= run.last_start() {
    last = run.index_from(next.first.start) - 1
  }

  taken = @take_through(last)
  proof one_is_taken(taken.steps(), @steps(), other.steps())
  taken
}

// The first to end of the votes that are left.
pub fn Cursor.first_vote(self) -> Vote? {
  proved require @is_valid()
  claim (result is none) == (@steps().size == 0)
  claim if result is some(vote) {
    vote.start == @steps()[0].start
      and vote.target == @steps()[0].earliest
      and every step in @steps() { vote.start <= step.start and vote.target <= step.earliest }
  }

  @run?.first.earliest_vote()
}

pub data Zip { mine: Cursor, theirs: Cursor }

pub fn Zip.of(mine: Stairs, theirs: Stairs) -> Zip {
  proved require mine.is_valid() and theirs.is_valid()
  claim result.is_valid()
  claim result.mine.steps() == mine.steps() and result.theirs.steps() == theirs.steps()

  Zip { mine: Cursor.of(mine), theirs: Cursor.of(theirs) }
}

// Takes some steps that start before all the others. Two steps that share a start become one.
pub fn Zip.next(edit self) -> Run? {
  proved require @is_valid()
  claim @is_valid() and (result is not none or ((old self).steps() == [] and @steps() == []))
  claim if result is some(run) {
    is_taken((old self).steps(), run.steps(), @steps()) and @steps().size < (old self).steps().size
  }

  claim every step in @mine.steps() { (old @mine).steps().has(step) }
  claim every step in @theirs.steps() { (old @theirs).steps().has(step) }

  if @mine.run is none and @theirs.run is none { return none }
  mine = @mine.run else return @theirs.take_before(@mine)
  theirs = @theirs.run else return @mine.take_before(@theirs)
  if mine.first.start < theirs.first.start { return @mine.take_before(@theirs) }
  if theirs.first.start < mine.first.start { return @theirs.take_before(@mine) }

  // Runs that keep the same pace are taken together, unless their steps would then overlap.
  first = mine.first.widened_to(theirs.first.earliest).widened_to(theirs.first.latest)
  is_in_step = mine.stride == theirs.stride and first.latest - first.earliest < mine.stride
  repeats = if is_in_step { min(mine.repeats, theirs.repeats) } else { 0 }
  (from_mine, from_theirs) = (@mine.take_through(repeats), @theirs.take_through(repeats))
  both = Run { first, repeats, stride: mine.stride }
  proof runs_blend(mine, theirs, both)
  proof both_are_taken(
    from_mine.steps(),
    @mine.steps(),
    from_theirs.steps(),
    @theirs.steps(),
    both.steps(),
  )
  both
}

// The earliest target of the votes that are left.
pub fn Zip.earliest_target(self) -> Round? {
  proved require @is_valid()
  claim if result is some(target) {
    any step in @steps() { step.earliest == target }
  }

  claim every step in @steps() { result is some(target) and target <= step.earliest }

  mine = @mine.first_vote() else return @theirs.first_vote()?.target
  min(mine.target, @theirs.first_vote()?.target else mine.target)
}

// Returns all the votes of both as one set of stairs, or fails with one of mine and one of theirs
// that conflict.
pub fn union(mine: Stairs, theirs: Stairs) -> Stairs fails Clash {
  proved require mine.is_valid() and theirs.is_valid()
  claim if succeeds { result.is_valid() }
  claim if succeeds {
    every vote: Vote {
      (if covers(mine.steps(), vote) or covers(theirs.steps(), vote) {
        covers(result.steps(), vote)
      })
        and if keeps(result.steps(), vote) {
          keeps(mine.steps(), vote) or keeps(theirs.steps(), vote)
        }
    }
  }

  claim if fails clash {
    clash.is_true() and keeps(mine.steps(), clash.first) and keeps(theirs.steps(), clash.second)
  }

  var zip = Zip.of(mine, theirs), joined = Stairs.new()
  spec all = mine.steps() + theirs.steps()
  loop {
    decreases zip.steps().size

    // What's joined comes before all that's left, and together they have the votes of both.
    invariant zip.is_valid() and joined.is_valid() and leads(joined.steps(), zip.steps())
    invariant keeps_no_other(joined.steps(), zip.steps(), all)
    invariant every step in zip.mine.steps() { mine.steps().has(step) }
    invariant every step in zip.theirs.steps() { theirs.steps().has(step) }
    invariant every vote: Vote {
      if covers(all, vote) { covers(joined.steps(), vote) or covers(zip.steps(), vote) }
    }

    spec before = zip.steps()
    run = zip.next() else return joined
    proof goes_on(joined.steps(), before, run.steps(), zip.steps(), all)

    // Neither side conflicts with itself, so a vote that conflicts with one's is the other's.
    last = run.last().latest_vote()
    prove keeps(all, last)
    proof model.covered_votes_agree(mine.steps())
    proof model.covered_votes_agree(theirs.steps())
    prove if zip.mine.steps().size > 0 { mine.steps().has(zip.mine.steps()[0]) }
    prove if zip.theirs.steps().size > 0 { theirs.steps().has(zip.theirs.steps()[0]) }
    if zip.theirs.first_vote() is some(next) and last.clash_with(next) is some(clash) { fail clash }
    if zip.mine.first_vote() is some(next) and next.clash_with(last) is some(clash) { fail clash }
    prove leads(run.steps(), zip.steps())
    joined.push(run)
  }
}

pub spec fn Cursor.steps(self) -> [ExactStep] { steps_of(@run) + @walk.rest(@stairs.shelves) }

pub spec fn Cursor.is_valid(self) -> Bool {
  @walk.mark.is_on(@stairs.shelves) and is_rising(@steps()) and (@run is not none or @steps() == [])
}

pub spec fn Zip.is_valid(self) -> Bool { @mine.is_valid() and @theirs.is_valid() }

pub spec fn Zip.steps(self) -> [ExactStep] { @mine.steps() + @theirs.steps() }

// Whether some steps became those that were taken and those that are left, which start later.
pub spec fn is_taken(before: [ExactStep], taken: [ExactStep], left: [ExactStep]) -> Bool {
  opaque
  is_rising(taken)
    and (every step in left { before.has(step) and start_before(taken, step.start) })
    and (every step in before {
      left.has(step) or any wider in taken {
        wider.start == step.start
          and wider.earliest <= step.earliest
          and step.latest <= wider.latest
      }
    })
    and every step in taken {
      (any was in before { was.start == step.start and was.earliest == step.earliest })
        and any was in before { was.start == step.start and was.latest == step.latest }
    }
}

// Whether each step that's done precedes each that's left.
pub spec fn leads(done: [ExactStep], left: [ExactStep]) -> Bool {
  every early in done {
    every late in left { early.precedes(late) }
  }
}

pub spec fn keeps_no_other(done: [ExactStep], left: [ExactStep], all: [ExactStep]) -> Bool {
  every vote: Vote {
    if keeps(done, vote) or keeps(left, vote) { keeps(all, vote) }
  }
}
