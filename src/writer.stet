// Turns steps into entries. The same steps always give the same entries, however they're grouped
// into runs, so entries can be saved just as they're held.

import ./entries { Entry, Shape, plain_shape }
import ./model { ExactStep, plain_steps }
import ./runs { Run, steps_of }
import ./votes { Round }

// The steps between `written` and `end` are held back, since the next one may continue their run.
// They're `count` steps of the last shape, or plain steps if the count is 0.
pub data Writer {
  written: Round,
  end: Round,
  count: u64 = 0,
  last_shape: Shape = Shape { rise: 0, span: 0, width: 0 },
}

// The next step mustn't repeat the shape of an entry that was written before the base, unless that
// entry has plain steps.
pub fn Writer.at(base: Round) -> Writer { Writer { written: base, end: base } }

pub fn Writer.plain(self) -> u64 {
  if @count == 0 { @end - @written } else { 0 }
}

// If there's been no step, it's the same as the end.
pub fn Writer.last_start(self) -> Round {
  if @plain() > 0 { @end - 1 } else { @end - @last_shape.width - @last_shape.span }
}

// Returns the steps that are held back.
pub fn Writer.held(self) -> Run? {
  proved require @is_valid()
  proved require model.is_rising(@steps())
  claim never panics
  claim steps_of(result) == @steps()

  proof model.plain_is_spaced(@written, @end - @written)
  if @count > 0 { return @last_shape.run(@written, @count) }
  if @end > @written { plain_shape.run(@written, @end - @written) } else { none }
}

// An entry that a writer is done with.
pub data Finished { entry: Entry, base: Round }

// Appends one or more steps, and returns the entry that they finish, if any.
pub inline fn Writer.push(edit self, shape: Shape, count: u64) -> Finished? {
  spec pushed = shape.steps(old @end, count)
  proved require @is_valid() and count > 0 and pushed[count - 1].latest <= u64.max_value()
  proved require @count == 0 or shape.rise > 0
  claim never panics
  claim @has_finished(old self, result)
  claim finished_steps(result) + @steps() == (old self).steps() + pushed
  claim @end == pushed[count - 1].latest and @newest_start() == pushed[count - 1].start

  proof model.spaced_item(shape.step(@end), shape.rise + shape.width, count, count - 1)
  prove shape.rise + shape.width <= (shape.rise + shape.width) * count
  if shape == plain_shape {
    finished = @flush()
    proof model.plain_is_spaced(@end, count)
    proof model.plain_join(@written, @end, @end + count)
    @end += count
    return finished
  }

  var left = count, finished: Finished? = none
  if @plain() > 0 {
    finished = Finished { entry: Entry { plain: @plain(), shape }, base: @written }
    proof model.spaced_join(shape.step(@end), shape.rise + shape.width, 1, count - 1)
    @end += shape.stride()
    @written = @end
    left -= 1
  } else if shape != @last_shape {
    finished = @flush()
  }

  prove @end == @written + (shape.rise + shape.width) * @count
  proof model.spaced_join(shape.step(@written), shape.rise + shape.width, @count, left)
  prove @count == 0 or @count + left <= (shape.rise + shape.width) * (@count + left)
  @last_shape = shape
  @count += left
  @end += left * shape.stride()
  finished
}

// Returns the shape that a run's first step would have if it came next, and that of its others.
pub inline fn Writer.shapes_of(self, run: Run) -> (Shape, Shape) {
  proved require model.is_rising(run.steps()) and @end <= run.first.earliest
  claim never panics
  claim run.repeats == 0 or result.1.rise > 0
  claim run.steps() == result.0.steps(@end, 1) + result.1.steps(run.first.latest, run.repeats)
  claim result.0.step(@end) == run.first.exact()

  first = Shape.of(run.first, @end)
  (first, if run.repeats > 0 { Shape { ..first, rise: run.stride - first.width } } else { first })
}

// Finishes the steps that are held back, unless they're plain, since no entry ends with those.
pub inline fn Writer.flush(edit self) -> Finished? {
  proved require @is_valid()
  claim @has_finished(old self, result) and finished_steps(result) + @steps() == (old self).steps()
  claim @count == 0 and @end == old @end and @newest_start() == (old self).newest_start()
  claim if old @count > 0 { @written == @end } else { result is none }

  if @count == 0 { return none }
  finished = Finished {
    entry: Entry { plain: 0, shape: @last_shape, count: @count },
    base: @written,
  }

  @written = @end
  @count = 0
  finished
}

// Whether the writer would leave an entry that came next as it is, and so everything after it too.
pub fn Writer.would_keep(self, next: Entry, base: Round) -> Bool {
  @end == base and @plain() == 0 and (@count == 0 or next.plain > 0 or next.shape != @last_shape)
}

pub spec fn Writer.is_valid(self) -> Bool {
  @written <= @end
    and (@count == 0
      or (@last_shape != plain_shape
        and @end == @written + (@last_shape.rise + @last_shape.width) * @count))
}

// The steps that are held back.
pub spec fn Writer.steps(self) -> [ExactStep] {
  if @count > 0 { @last_shape.steps(@written, @count) } else { plain_steps(@written, @end) }
}

pub spec fn Writer.newest_start(self) -> Int {
  if @count == 0 and @end > @written {
    @end - 1
  } else {
    @end - @last_shape.width - @last_shape.span
  }
}

pub spec fn finished_steps(finished: Finished?) -> [ExactStep] {
  if finished is some(done) { done.entry.exact().steps(done.base) } else { [] }
}

// Whether the writer has moved on by just that entry, which can be written.
pub spec fn Writer.has_finished(self, before: Writer, finished: Finished?) -> Bool {
  @is_valid() and match finished {
    some(done) => done.entry.can_be_written()
      and done.base == before.written
      and @written == done.base + done.entry.exact().rounds()
    none => @written == before.written
  }
}
