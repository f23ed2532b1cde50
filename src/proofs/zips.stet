// Why a zip loses no vote, and makes none up.

part of zips

proof fn one_is_taken(taken: [ExactStep], rest: [ExactStep], other: [ExactStep]) {
  require is_rising(taken + rest), is_rising(other), taken.size > 0
  require other.size == 0 or taken[taken.size - 1].start < other[0].start
  claim is_taken(taken + rest + other, taken, rest + other)
  claim is_taken(other + (taken + rest), taken, other + rest)
}

// Whether each step is made of two that share its start.
spec fn is_blend(a: [ExactStep], b: [ExactStep], both: [ExactStep]) -> Bool {
  a.size == both.size and b.size == both.size and every index, step in both {
    a[index].start == step.start
      and b[index].start == step.start
      and step.earliest == min(a[index].earliest, b[index].earliest)
      and step.latest == max(a[index].latest, b[index].latest)
  }
}

proof fn runs_blend(a: Run, b: Run, both: Run) {
  spec count = both.repeats + 1

  require both.repeats <= min(a.repeats, b.repeats)
  require model.are_sound(a.steps()[..count]), model.are_sound(b.steps()[..count])
  require is_blend([a.first.exact()], [b.first.exact()], [both.first.exact()])
  require both.repeats == 0
    or (a.stride == both.stride
      and b.stride == both.stride
      and both.first.latest - both.first.earliest < both.stride)

  claim is_blend(a.steps()[..count], b.steps()[..count], both.steps()) and is_rising(both.steps())

  prove every index in 0..count {
    a.steps()[index] == a.first.exact().shifted(index * both.stride)
      and b.steps()[index] == b.first.exact().shifted(index * both.stride)
      and both.steps()[index] == both.first.exact().shifted(index * both.stride)
  } by {
    model.spaced_item(a.first.exact(), a.stride, a.repeats + 1, index)
    model.spaced_item(b.first.exact(), b.stride, b.repeats + 1, index)
    model.spaced_item(both.first.exact(), both.stride, count, index)
  }

  model.spaced_rises(both.first.exact(), both.stride, count)
}

proof fn both_are_taken(
  a: [ExactStep],
  a_rest: [ExactStep],
  b: [ExactStep],
  b_rest: [ExactStep],
  both: [ExactStep],
) {
  require is_rising(a + a_rest), is_rising(b + b_rest), is_blend(a, b, both), is_rising(both)
  claim is_taken(a + a_rest + (b + b_rest), both, a_rest + b_rest)
}

// What a loop over a zip knows of each run that it takes.
pub proof fn goes_on(
  done: [ExactStep],
  before: [ExactStep],
  taken: [ExactStep],
  left: [ExactStep],
  all: [ExactStep],
) {
  require is_taken(before, taken, left),
    is_rising(done),
    leads(done, before),
    keeps_no_other(done, before, all)
  claim is_rising(taken) and model.are_sound(taken) and is_rising(done + taken)
  claim leads(done, left) and every step in left { start_before(taken, step.start) }
  claim keeps_no_other(done, left, all) and keeps_no_other(taken, left, all)
  claim every vote: Vote {
    if covers(before, vote) { covers(taken, vote) or covers(left, vote) }
  }
}
