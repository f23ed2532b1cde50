// Entries that are being written again with a run among them, in place of the steps in its way.

import ./drafts { Draft }
import ./entries { Entry }
import ./model { ExactStep, is_rising, is_spliced, precede }
import ./runs { Run, steps_of }
import ./votes { Round }

// Where the steps that are being copied have got to, compared with the run.
pub type Stage = before | among | after

pub data Splice {
  draft: Draft,
  run: Run,
  stage: Stage = :before,
  steps: ProofOnly<List<ExactStep>>,  // All the steps that there were.
}

pub fn Splice.write(edit self, copied: Run, seen: ProofOnly<List<ExactStep>>) {
  proved require @has_copied(seen) and (seen + copied.steps()).is_prefix_of(@steps)
  claim @goes_on_from(old self) and @has_copied(seen + copied.steps())

  proof model.rising_split(seen + copied.steps(), @steps[seen.size + copied.steps().size..])
  proof model.rising_split(seen, copied.steps())
  proof model.rising_ends(@run.steps())
  proof model.rising_ends(copied.steps())
  if @stage is :before {
    if copied.preceding(@run.first) is some(part) {
      @draft.write(part, proof_only([]))
      if part.repeats == copied.repeats { return }
    }

    proof model.rising_join(@draft.all_steps(), @run.steps())
    @draft.write(@run, proof_only([]))
    @stage = :among
  }

  if copied.following(@run.last()) is some(part) {
    proof model.rising_join(@draft.all_steps(), part.steps())
    @draft.write(part, proof_only([]))
    @stage = :after
  }
}

pub fn Splice.write_entry(edit self, entry: Entry, base: Round, seen: ProofOnly<List<ExactStep>>) {
  spec steps = entry.exact().steps(base)
  proved require @has_copied(seen) and (seen + steps).is_prefix_of(@steps)
  proved require entry.count > 0 and is_rising(steps)
  claim @goes_on_from(old self) and @has_copied(seen + steps)

  (plain, others) = entry.runs(base)
  if plain is some(run) { @write(run, seen) }
  @write(others, proof_only(seen + steps_of(plain)))
}

// Writes the run last, if every step preceded it.
pub fn Splice.finish(edit self) {
  proved require @has_copied(@steps)
  claim @goes_on_from(old self) and @draft.is_valid() and @draft.knows_newest()
  claim is_spliced(@steps, @run.steps(), @draft.all_steps())

  if @stage is :before { @draft.write(@run, proof_only([])) }
}

// Whether the draft has these steps, and the run in its place if they've reached that.
pub spec fn Splice.has_copied(self, seen: [ExactStep]) -> Bool {
  written = @draft.all_steps()
  @draft.is_valid()
    and @steps.size > 0
    and is_rising(@steps)
    and is_rising(@run.steps())
    and match @stage {
      :before => written == seen
        and precede(seen, @run.first.exact())
        and (seen.size > 0 or @draft.writer.end == @first_start())
      :among => @draft.knows_newest()
        and is_spliced(seen, @run.steps(), written)
        and written.last() == @run.steps()[@run.repeats]
        and not precede(seen, @run.first.exact())
      :after => @draft.knows_newest() and @has_passed(seen, written)
    }
}

// Whether the run has been put among the steps that were seen, and the last of those follows it.
pub spec fn Splice.has_passed(self, seen: [ExactStep], written: [ExactStep]) -> Bool {
  is_rising(written)
    and is_spliced(seen, @run.steps(), written)
    and seen.last() is some(last)
    and written.last() == last
    and @run.steps()[@run.repeats].precedes(last)
}

// Where the steps will start, once the run is among them.
pub spec fn Splice.first_start(self) -> Int {
  if @steps.first() is some(first) and first.precedes(@run.first.exact()) {
    first.start
  } else {
    @run.first.start
  }
}

pub spec fn Splice.goes_on_from(self, before: Splice) -> Bool {
  @draft.base == before.draft.base
    and @draft.earlier == before.draft.earlier
    and @run == before.run
    and @steps == before.steps
}

pub proof fn rest_is_kept(
  splice: Splice,
  seen: [ExactStep],
  written: [ExactStep],
  rest: [ExactStep],
) {
  require splice.has_passed(seen, written), is_rising(seen + rest)
  claim splice.has_passed(seen + rest, written + rest)
}

pub proof fn starts_right(splice: Splice, spliced: [ExactStep]) {
  require is_rising(splice.steps), is_rising(splice.run.steps()), is_rising(spliced)
  require is_spliced(splice.steps, splice.run.steps(), spliced)
  claim spliced.size > 0 and spliced[0].start == splice.first_start()
}
