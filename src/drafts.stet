// Entries that are being written again, to take the place of some pages.

import ./entries { Entry }
import ./format { is_whole, rounds_in, steps_in }
import ./marks { Mark }
import ./model { ExactStep, start_before, with_vote }
import ./runs { Run, Step, steps_of }
import ./shelves { Shelves, at_place }
import ./votes { Round, Vote }
import ./writer { Finished, Writer }
import ./pages

pub data Draft { base: Round, codes: List<u8>, writer: Writer }

// Begins with the entries that come before the mark in its page.
pub inline fn Draft.up_to(mark: Mark, shelves: Shelves) -> Draft {
  proved require mark.is_on(shelves)
  claim result.is_valid() and result.base == shelves.sheet(mark.place).base
  claim shelves.steps_before(shelves.number(mark.place)) + result.steps() == mark.done(shelves)
  claim result.codes.size == mark.position.at and result.writer == Writer.at(mark.position.base)

  var codes = List<u8>()
  codes.reserve(4 * pages.capacity)
  codes.extend(shelves.page(mark.place).entries()[..mark.position.at])
  prove codes == shelves.sheet(mark.place).codes[..mark.position.at]
  Draft { base: shelves.base(mark.place), codes, writer: Writer.at(mark.position.base) }
}

pub fn Draft.write(edit self, run: Run) {
  proved require @is_valid()
  claim @is_valid() and @base == old @base and @steps() == (old self).steps() + run.steps()
  claim @knows_newest()

  @writer.push_run(run, done => append_to_all(done, edit @codes, @base))
}

// Writes the steps that the writer holds back, which mustn't be plain.
pub inline fn Draft.flush(edit self) {
  proved require @is_valid() and (@writer.count > 0 or @writer.end == @writer.written)
  claim is_whole(@codes) and @base == old @base and @base + rounds_in(@codes) == old @writer.end
  claim steps_in(@codes, @base) == (old self).steps()

  if @writer.flush() is some(done) { append_to_all(done, edit @codes, @base) }
}

inline fn append_to_all(done: Finished, edit codes: List<u8>, base: Round) {
  proved require is_whole(codes)
    and done.entry.can_be_written()
    and done.base == base + rounds_in(codes)
  claim is_whole(codes) and rounds_in(codes) == rounds_in(old codes) + done.entry.exact().rounds()
  claim steps_in(codes, base) == steps_in(old codes, base) + done.entry.exact().steps(done.base)

  prove codes[0..] == codes
  append(done, edit codes, proof_only(0), proof_only(base))
  prove codes[0..] == codes
}

// Appends an entry to those that the bytes have from some place on.
pub inline fn append(
  done: Finished,
  edit out: List<u8>,
  from: ProofOnly<Int>,
  base: ProofOnly<Round>,
) {
  proved require 0 <= from <= out.size and is_whole(out[from..])
  proved require done.entry.can_be_written() and done.base == base + rounds_in(out[from..])
  claim out.size >= old out.size and out[..from] == (old out)[..from] and is_whole(out[from..])
  claim rounds_in(out[from..]) == rounds_in((old out)[from..]) + done.entry.exact().rounds()
  claim steps_in(out[from..], base)
    == steps_in((old out)[from..], base) + done.entry.exact().steps(done.base)

  done.entry.append_to(edit out)
  prove format.stands_for(out[old out.size..], done.entry.exact(), done.base)
  prove out[from..] == (old out)[from..] + out[old out.size..]
  proof format.join((old out)[from..], out[old out.size..], base)
}

pub spec fn Draft.is_valid(self) -> Bool {
  is_whole(@codes) and @writer.is_valid() and @writer.written == @base + rounds_in(@codes)
}

pub spec fn Draft.steps(self) -> [ExactStep] { steps_in(@codes, @base) + @writer.steps() }

pub spec fn Draft.knows_newest(self) -> Bool {
  @steps().last() is some(last) and last.start == @writer.newest_start()
}

// A draft that a vote goes into, when the steps that are copied reach its start.
pub data Insertion {
  draft: Draft,
  vote: Vote,
  is_waiting: Bool = true,
  earlier: ProofOnly<List<ExactStep>>,  // The steps of the pages before the draft.
}

pub fn Insertion.write(edit self, run: Run, seen: ProofOnly<List<ExactStep>>) {
  proved require @has_copied(seen)
  claim @goes_on_from(old self) and @has_copied(seen + run.steps())

  if not @is_waiting or @vote.start > run.last_start() {
    proof if not @is_waiting { model.with_vote_before(seen, run.steps(), @vote) }
    @draft.write(run)
    return
  }

  @is_waiting = false
  proof model.with_vote_after(seen, run.steps(), @vote)
  (before, step, after) = run.parts_with(@vote)
  if before is some(part) { @draft.write(part) }
  @draft.write(Run { first: step })
  if after is some(part) { @draft.write(part) }
  prove (seen + run.steps())[seen.size + run.repeats].start >= @vote.start
}

pub inline fn Insertion.write_entry(
  edit self,
  entry: Entry,
  base: Round,
  seen: ProofOnly<List<ExactStep>>,
) {
  proved require @has_copied(seen)
  claim @goes_on_from(old self) and @has_copied(seen + entry.exact().steps(base))

  (plain, others) = entry.runs(base)
  if plain is some(run) { @write(run, seen) }
  prove seen + steps_of(plain) + others.steps() == seen + entry.exact().steps(base)
  prove plain is not none or seen + steps_of(plain) == seen
  @write(others, proof_only(seen + steps_of(plain)))
}

// Writes the vote last, if no step has reached its start.
pub inline fn Insertion.finish(edit self, seen: ProofOnly<List<ExactStep>>) {
  proved require @has_copied(seen)
  claim @goes_on_from(old self) and @draft.is_valid() and @draft.knows_newest()
  claim @earlier + @draft.steps() == with_vote(seen, @vote)

  if @is_waiting {
    proof model.with_vote_at(seen, [], @vote)
    prove seen + [] == seen
    @draft.write(Run { first: Step.of(@vote) })
  }
}

// Whether the draft has these steps, and the vote too if they reach its start.
pub spec fn Insertion.has_copied(self, seen: [ExactStep]) -> Bool {
  @draft.is_valid()
    and @is_waiting == start_before(seen, @vote.start)
    and (@is_waiting or @draft.knows_newest())
    and @earlier + @draft.steps() == if @is_waiting { seen } else { with_vote(seen, @vote) }
}

pub spec fn Insertion.goes_on_from(self, before: Insertion) -> Bool {
  @draft.base == before.draft.base and @vote == before.vote and @earlier == before.earlier
}
