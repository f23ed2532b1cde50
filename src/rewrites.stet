// Changes among the steps of some stairs. The entries from just before a change are copied to a
// draft with the change in it, until the rest would stay as they are.

import ./counts { plus }
import ./drafts { Draft }
import ./entries { Entry }
import ./format
import ./marks { Mark }
import ./model { ExactStep, is_clear, is_rising, is_spliced, precede, start_before, with_vote }
import ./runs { Run, Step, steps_of }
import ./sheets
import ./shelves { Place, Shelves, at_place }
import ./votes { Round, Vote }

pub type Change =
  | insert(Vote)  // It conflicts with no step, and widens any that has its start.
  | splice(Run)   // It replaces the steps that neither precede nor follow it.

pub inline fn Change.first_vote(self) -> Vote {
  match self {
    :insert(vote) => vote
    :splice(run) => run.first.earliest_vote()
  }
}

// Where the steps that are being copied have got to, compared with the change. Only a splice has
// steps among its own, which are dropped.
pub type Stage = before | among | after

pub data Rewrite {
  draft: Draft,
  change: Change,
  stage: Stage = :before,
  steps: ProofOnly<List<ExactStep>>,  // All the steps that there were.
}

// Copies entries from a mark on, until the change is made and the rest would stay as they are. Then
// it replaces their pages. If the pages end first, it leaves them alone, and returns false.
pub inline fn Rewrite.try_finish_in_pages(edit self, edit shelves: Shelves, from: Mark) -> Bool {
  spec first = (old shelves).number(from.place)
  spec steps = (old shelves).steps()
  proved require from.is_on(shelves) and @has_copied(from.done(shelves)) and @stage is :before
  proved require @draft.earlier == shelves.steps_before(first)
  proved require first == 0 or @draft.base == shelves.sheet(from.place).base
  proved require steps.is_prefix_of(@steps)
  claim @goes_on_from(old self)
  claim result or (identical(shelves, old shelves) and @has_copied(steps))
  claim if result {
    shelves.is_linked()
      and shelves.end() == (old shelves).end()
      and shelves.origin() == (if first == 0 { Int(@draft.base) } else { (old shelves).origin() })
      and @change.is_within(steps, shelves.steps())
  }

  var mark = from, page_count = 1
  loop {
    decreases (mark.rest(shelves).size, shelves.sheets().size - shelves.number(mark.place))
    invariant @goes_on_from(old self) and @has_copied(mark.done(shelves))

    proof marks.around(mark, shelves)
    if mark.ends_page(shelves) {
      if not mark.turn_page(shelves) { return false }
      page_count = plus(page_count, 1)
      continue
    }

    before = mark
    entry = mark.read(shelves)
    if @stage is :after and @draft.writer.would_keep(entry, before.position.base) {
      proof rest_is_kept(@change, before.done(shelves), @draft.all_steps(), before.rest(shelves))
      replace_up_to(edit shelves, from.place, before, page_count, edit @draft)
      return true
    }

    @write_entry(entry, before.position.base, proof_only(before.done(shelves)))
  }
}

// Puts a draft in place of the entries from a page up to a mark, which is in the last of so many.
inline fn replace_up_to(
  edit shelves: Shelves,
  from: Place,
  to: Mark,
  page_count: Int,
  edit draft: Draft,
) {
  spec first = (old shelves).number(from)
  proved require shelves.has(from) and to.is_on(shelves) and draft.is_valid()
  proved require shelves.number(to.place) == first + page_count - 1
  proved require page_count > 1 or (page_count == 1 and to.position.at > 0)
  proved require draft.writer.end == to.position.base
  proved require draft.writer.count > 0 or draft.writer.end == draft.writer.written
  proved require first == 0 or draft.base == shelves.sheet(from).base
  claim draft.base == old draft.base
    and shelves.is_linked()
    and shelves.end() == (old shelves).end()
  claim shelves.origin() == if first == 0 { Int(draft.base) } else { (old shelves).origin() }
  claim shelves.steps()
    == (old shelves).steps_before(first) + (old draft).steps() + to.rest(old shelves)

  spec codes = shelves.sheet(to.place).codes
  proof at_place(shelves, from)
  proof at_place(shelves, to.place)
  proof sheets.around(shelves.sheets(), first + page_count - 1, shelves.origin())
  proof format.split(codes, to.position.at, shelves.sheet(to.place).base)
  proof model.rising_ends(draft.all_steps())
  proof sheets.are_in_range(shelves.sheets(), first + page_count - 1, shelves.origin())
  draft.flush()
  if to.position.at > 0 {
    proof format.join(draft.codes, codes[to.position.at..], draft.base)
    draft.codes.extend(shelves.page(to.place).entries()[to.position.at..])
  }

  prove codes[0..] == codes
  shelves.replace(from, page_count - Int(to.position.at == 0), draft.codes, draft.base)
}

inline fn Rewrite.write_entry(
  edit self,
  entry: Entry,
  base: Round,
  seen: ProofOnly<List<ExactStep>>,
) {
  spec steps = entry.exact().steps(base)
  proved require @has_copied(seen) and (seen + steps).is_prefix_of(@steps)
  proved require entry.count > 0 and is_rising(steps)
  claim @goes_on_from(old self) and @has_copied(seen + steps)

  (plain, others) = entry.runs(base)
  if plain is some(run) { @write(run, seen) }
  @write(others, proof_only(seen + steps_of(plain)))
}

// Copies the next run of steps, and makes the change if they reach it.
pub fn Rewrite.write(edit self, copied: Run, seen: ProofOnly<List<ExactStep>>) {
  proved require @has_copied(seen) and (seen + copied.steps()).is_prefix_of(@steps)
  claim never panics
  claim @goes_on_from(old self) and @has_copied(seen + copied.steps())

  if @stage is :after {
    proof rest_is_kept(@change, seen, @draft.all_steps(), copied.steps())
    return @draft.write(copied, proof_only([]))
  }

  match @change {
    :insert(vote) => @write_with_vote(copied, vote, seen)
    :splice(run) => @write_around_run(copied, run, seen)
  }
}

inline fn Rewrite.write_with_vote(
  edit self,
  copied: Run,
  vote: Vote,
  seen: ProofOnly<List<ExactStep>>,
) {
  proved require @change == :insert(vote) and @stage is not :after
  proved require @has_copied(seen) and (seen + copied.steps()).is_prefix_of(@steps)
  claim @goes_on_from(old self) and @has_copied(seen + copied.steps())

  proof prefix_takes_vote(seen + copied.steps(), @steps, vote)
  if vote.start > copied.last_start() { return @draft.write(copied, proof_only([])) }

  @stage = :after
  proof model.with_vote_after(seen, copied.steps(), vote)
  (before, step, after) = copied.parts_with(vote)
  prove with_vote(seen + copied.steps(), vote)
    == seen + steps_of(before) + [step.exact()] + steps_of(after)
  if before is some(part) {
    @draft.write(part, proof_only([step.exact()] + steps_of(after)))
  }

  @draft.write(Run { first: step }, proof_only(steps_of(after)))
  if after is some(part) { @draft.write(part, proof_only([])) }
}

inline fn Rewrite.write_around_run(
  edit self,
  copied: Run,
  run: Run,
  seen: ProofOnly<List<ExactStep>>,
) {
  proved require @change == :splice(run) and @stage is not :after
  proved require @has_copied(seen) and (seen + copied.steps()).is_prefix_of(@steps)
  claim @goes_on_from(old self) and @has_copied(seen + copied.steps())

  proof model.rising_split(seen + copied.steps(), @steps[seen.size + copied.steps().size..])
  proof model.rising_split(seen, copied.steps())
  proof model.rising_ends(copied.steps())
  if @stage is :before {
    if copied.preceding(run.first) is some(part) {
      @draft.write(part, proof_only([]))
      if part.repeats == copied.repeats { return }
    }

    proof model.rising_join(@draft.all_steps(), run.steps())
    @draft.write(run, proof_only([]))
    @stage = :among
  }

  if copied.following(run.last()) is some(part) {
    proof model.rising_join(@draft.all_steps(), part.steps())
    @draft.write(part, proof_only([]))
    @stage = :after
  }
}

// Writes the change last, if no step has reached it.
pub inline fn Rewrite.finish(edit self, seen: ProofOnly<List<ExactStep>>) {
  proved require @has_copied(seen) and seen.is_prefix_of(@steps)
  claim @goes_on_from(old self) and @draft.is_valid() and @draft.knows_newest()
  claim @change.gives(seen, @draft.all_steps())

  if @stage is not :before { return }
  match @change {
    :insert(vote) => {
      proof model.with_vote_at(seen, [], vote)
      @draft.write(Run { first: Step.of(vote) }, proof_only([]))
    }
    :splice(run) => @draft.write(run, proof_only([]))
  }
}

// Whether the change can be made among these steps.
pub spec fn Change.fits(self, steps: [ExactStep]) -> Bool {
  steps.size > 0 and is_rising(steps) and match self {
    :insert(vote) => is_clear(steps, vote)
    :splice(run) => is_rising(run.steps())
  }
}

pub spec fn Change.gives(self, before: [ExactStep], after: [ExactStep]) -> Bool {
  match self {
    :insert(vote) => after == with_vote(before, vote)
    :splice(run) => is_spliced(before, run.steps(), after)
  }
}

// Whether all of these steps come before the change, and stay as they are.
pub spec fn Change.follows(self, steps: [ExactStep]) -> Bool {
  match self {
    :insert(vote) => start_before(steps, vote.start)
    :splice(run) => precede(steps, run.first.exact())
  }
}

// Whether the change has been made among the steps that were seen, and can't reach any later one.
pub spec fn Change.is_within(self, seen: [ExactStep], written: [ExactStep]) -> Bool {
  is_rising(written) and @gives(seen, written) and match self {
    :insert(vote) => not start_before(seen, vote.start)
    :splice(run) => seen.last() is some(last)
      and written.last() == last
      and run.steps()[run.repeats].precedes(last)
  }
}

// Where some steps will start, once the change is made.
pub spec fn Change.first_start(self, steps: [ExactStep]) -> Int {
  if steps.first() is some(first) and @follows([first]) { first.start } else { @first_vote().start }
}

// Whether the draft has these steps, and the change in its place if they've reached that.
pub spec fn Rewrite.has_copied(self, seen: [ExactStep]) -> Bool {
  written = @draft.all_steps()
  @draft.is_valid() and @change.fits(@steps) and match @stage {
    :before => written == seen
      and @change.follows(seen)
      and (seen.size > 0 or @draft.writer.end == @change.first_start(@steps))
    :among => @change is :splice(run)
      and @draft.knows_newest()
      and is_spliced(seen, run.steps(), written)
      and written.last() == run.steps()[run.repeats]
      and not @change.follows(seen)
    :after => @draft.knows_newest() and @change.is_within(seen, written)
  }
}

pub spec fn Rewrite.goes_on_from(self, before: Rewrite) -> Bool {
  @draft.base == before.draft.base
    and @draft.earlier == before.draft.earlier
    and @change == before.change
    and @steps == before.steps
}

proof fn prefix_takes_vote(prefix: [ExactStep], steps: [ExactStep], vote: Vote) {
  require prefix.is_prefix_of(steps), is_rising(steps), is_clear(steps, vote)
  claim is_rising(prefix) and is_clear(prefix, vote) and is_rising(with_vote(prefix, vote))

  model.with_vote_rises(prefix, vote)
}

pub proof fn rest_is_kept(
  change: Change,
  seen: [ExactStep],
  written: [ExactStep],
  rest: [ExactStep],
) {
  require change.is_within(seen, written), change.fits(seen + rest)
  claim change.is_within(seen + rest, written + rest)

  if change is :insert(vote) {
    model.with_vote_before(seen, rest, vote)
    model.with_vote_rises(seen + rest, vote)
  }
}

pub proof fn starts_right(change: Change, before: [ExactStep], after: [ExactStep]) {
  require change.fits(before), change.gives(before, after), is_rising(after)
  claim after.size > 0 and after[0].start == change.first_start(before)
}
