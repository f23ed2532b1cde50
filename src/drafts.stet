// Entries that are being written again, to take the place of some pages.

import ./entries { Shape }
import ./format { is_whole, rounds_in, steps_in }
import ./marks { Mark }
import ./model { ExactStep, ends_at, is_rising }
import ./pages
import ./runs { Run }
import ./shelves { Shelves, at_place }
import ./votes { Round }
import ./writer { Finished, Writer }

pub data Draft {
  base: Round,
  codes: List<u8>,
  writer: Writer,
  earlier: ProofOnly<List<ExactStep>>,  // The steps of the pages before it.
}

// Begins with the entries that come before the mark in its page.
pub inline fn Draft.up_to(mark: Mark, shelves: Shelves) -> Draft {
  proved require mark.is_on(shelves)
  claim result.is_valid() and result.base == shelves.sheet(mark.place).base
  claim result.earlier == shelves.steps_before(shelves.number(mark.place))
  claim result.all_steps() == mark.done(shelves)
  claim result.codes.size == mark.position.at and result.writer == Writer.at(mark.position.base)

  var codes = List<u8>()
  codes.reserve(4 * pages.capacity)
  codes.extend(shelves.page(mark.place).entries()[..mark.position.at])
  prove codes == shelves.sheet(mark.place).codes[..mark.position.at]
  proof marks.around(mark, shelves)
  proof marks.done_ends(mark, shelves)
  proof model.rising_split(mark.done(shelves), mark.rest(shelves))
  Draft {
    base: shelves.base(mark.place),
    codes,
    writer: Writer.at(mark.position.base),
    earlier: proof_only(shelves.steps_before(shelves.number(mark.place))),
  }
}

pub fn Draft.write(edit self, run: Run, later: ProofOnly<List<ExactStep>>) {
  proved require @is_valid() and is_rising(@all_steps() + run.steps() + later)
  proved require @all_steps().size > 0 or @writer.end <= run.first.earliest
  claim never panics
  claim @has_written(old self, run.steps())

  (first, repeated) = @writer.shapes_of(run)
  @push(first, 1)
  if run.repeats > 0 { @push(repeated, run.repeats) }
}

inline fn Draft.push(edit self, shape: Shape, count: u64) {
  spec pushed = shape.steps(old @writer.end, count)
  proved require @is_valid() and count > 0 and is_rising(@all_steps() + pushed)
  claim never panics
  claim @has_written(old self, pushed)

  if @writer.push(shape, count) is some(done) { append_to_all(done, edit @codes, @base) }
  prove @all_steps() == (old self).all_steps() + pushed
}

// Writes the steps that the writer holds back, which mustn't be plain.
pub inline fn Draft.flush(edit self) {
  proved require @is_valid() and (@writer.count > 0 or @writer.end == @writer.written)
  claim is_whole(@codes) and @base == old @base and @base + rounds_in(@codes) == old @writer.end
  claim steps_in(@codes, @base) == (old self).steps()

  if @writer.flush() is some(done) { append_to_all(done, edit @codes, @base) }
}

inline fn append_to_all(done: Finished, edit codes: List<u8>, base: Round) {
  proved require is_whole(codes)
    and done.entry.can_be_written()
    and done.base == base + rounds_in(codes)
  claim is_whole(codes) and rounds_in(codes) == rounds_in(old codes) + done.entry.exact().rounds()
  claim steps_in(codes, base) == steps_in(old codes, base) + done.entry.exact().steps(done.base)

  append(done, edit codes, proof_only(0), proof_only(base))
}

// Appends an entry to those that the bytes have from some place on.
pub inline fn append(
  done: Finished,
  edit out: List<u8>,
  from: ProofOnly<Int>,
  base: ProofOnly<Round>,
) {
  proved require 0 <= from <= out.size and is_whole(out[from..])
  proved require done.entry.can_be_written() and done.base == base + rounds_in(out[from..])
  claim out.size >= old out.size and out[..from] == (old out)[..from] and is_whole(out[from..])
  claim rounds_in(out[from..]) == rounds_in((old out)[from..]) + done.entry.exact().rounds()
  claim steps_in(out[from..], base)
    == steps_in((old out)[from..], base) + done.entry.exact().steps(done.base)

  done.entry.append_to(edit out)
  prove format.stands_for(out[old out.size..], done.entry.exact(), done.base)
  proof format.join((old out)[from..], out[old out.size..], base)
}

pub spec fn Draft.is_valid(self) -> Bool {
  is_whole(@codes)
    and @writer.is_valid()
    and @writer.written == @base + rounds_in(@codes)
    and is_rising(@all_steps())
    and ends_at(@all_steps(), @writer.end)
}

pub spec fn Draft.steps(self) -> [ExactStep] { steps_in(@codes, @base) + @writer.steps() }
pub spec fn Draft.all_steps(self) -> [ExactStep] { @earlier + @steps() }

pub spec fn Draft.knows_newest(self) -> Bool {
  @steps().last() is some(last) and last.start == @writer.newest_start()
}

spec fn Draft.has_written(self, before: Draft, steps: [ExactStep]) -> Bool {
  @is_valid()
    and @base == before.base
    and @earlier == before.earlier
    and @knows_newest()
    and @steps() == before.steps() + steps
    and @all_steps() == before.all_steps() + steps
}
