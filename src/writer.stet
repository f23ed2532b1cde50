// Turns steps into entries. The same steps always give the same entries, however they're grouped
// into runs, so entries can be saved just as they're held.

import ./entries { Entry, Shape, plain_shape }
import ./runs { Run }
import ./votes { Round }

// The steps between `written` and `end` are held back, since the next one may continue their run.
// They're `count` steps of the last shape, or plain steps if the count is 0.
pub data Writer {
  written: Round,
  end: Round,
  count: u64 = 0,
  last_shape: Shape = Shape { rise: 0, span: 0, width: 0 },
}

// The next step mustn't repeat the shape of an entry that was written before the base, unless that
// entry has plain steps.
pub fn Writer.at(base: Round) -> Writer { Writer { written: base, end: base } }

pub fn Writer.plain(self) -> u64 {
  if @count == 0 { @end - @written } else { 0 }
}

// If there's been no step, it's the same as the end.
pub fn Writer.last_start(self) -> Round {
  if @plain() > 0 { @end - 1 } else { @end - @last_shape.width - @last_shape.span }
}

// Returns the steps that are held back.
pub fn Writer.held(self) -> Run? {
  if @count > 0 { return @last_shape.run(@written, @count) }
  if @end > @written { plain_shape.run(@written, @end - @written) } else { none }
}

// Appends one or more steps. `emit` is given each entry that's finished, along with its base.
pub inline fn Writer.push(edit self, shape: Shape, count: u64, emit: fn(Entry, Round)) {
  if shape == plain_shape {
    @flush(emit)
    @end += count
    return
  }

  var left = count
  if @plain() > 0 {
    emit(Entry { plain: @plain(), shape }, @written)
    @end += shape.stride()
    @written = @end
    left -= 1
  } else if shape != @last_shape {
    @flush(emit)
  }

  @last_shape = shape
  @count += left
  @end += left * shape.stride()
}

pub inline fn Writer.push_run(edit self, run: Run, emit: fn(Entry, Round)) {
  first = Shape.of(run.first, @end)
  @push(first, 1, emit)
  if run.repeats > 0 {
    @push(Shape { ..first, rise: run.stride - first.width }, run.repeats, emit)
  }
}

// Writes the steps that are held back, unless they're plain, since no entry ends with those.
pub inline fn Writer.flush(edit self, emit: fn(Entry, Round)) {
  if @count == 0 { return }
  emit(Entry { plain: 0, shape: @last_shape, count: @count }, @written)
  @written = @end
  @count = 0
}

// Whether the writer would leave an entry that came next as it is, and so everything after it too.
pub fn Writer.would_keep(self, next: Entry, base: Round) -> Bool {
  @end == base and @plain() == 0 and (@count == 0 or next.plain > 0 or next.shape != @last_shape)
}
