import ./helpers { runs_of }
import ./runs { Step }

type Small = u64 where it < 3

test "steps give the same entries one at a time as in runs, and those give the steps back" (
  stretches: List<(Small, Small, Small, Small)>,
) {
  var runs = List<Run>(), base: Round = 10
  for (rise, span, width, repeats) in stretches {
    runs.push(Shape { rise: rise + 1, span, width }.run(base, repeats + 1))
    base = runs[runs.size - 1].last().latest
  }

  steps = runs.flat_map(list_steps)
  expect written(runs) == written(steps.map(step => Run { first: step }))

  (entries, writer) = written(runs)
  var read = List<Step>()
  for (entry, entry_base) in entries {
    read.append(runs_of(entry, entry_base).flat_map(list_steps))
  }

  if writer.held() is some(run) { read.append(list_steps(run)) }
  expect read == steps
  if steps.last() is some(step) { expect writer.last_start() == step.start }
}

fn list_steps(run: Run) -> List<Step> {
  List.filled_by(Int(run.repeats) + 1, index => run.step(u64(index)))
}

fn written(runs: [Run]) -> (List<(Entry, Round)>, Writer) {
  var writer = Writer.at(10), entries = List<(Entry, Round)>()
  for run in runs {
    (first, repeated) = writer.shapes_of(run)
    for (shape, count) in [(first, u64(1)), (repeated, run.repeats)] {
      if count > 0 and writer.push(shape, count) is some(done) {
        entries.push((done.entry, done.base))
      }
    }
  }

  (entries, writer)
}
