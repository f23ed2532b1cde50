// A number of any length, with both ends of each length likely.
data Number { bits: u8, is_all_ones: Bool } where bits <= 30

fn Number.value(self) -> u64 { (u64(1) << @bits) - u64(@is_all_ones) }

test "a page gives back the runs that it had room for" (shapes: List<[Number; 5]>) {
  var page = Page.new(), pushed = List<Run>(), base: Round = 0, size = 0
  for [gap, span, width, repeats, stride] in shapes {
    start = base + gap.value()
    earliest = start + span.value()
    first = Step { start, earliest, latest: earliest + width.value() }
    run = Run { first, repeats: repeats.value(), stride: max(stride.value(), 1) }
    fits = size + packed_size(run, base) <= capacity
    expect page.try_push(run, base) == fits
    if fits {
      size += packed_size(run, base)
      pushed.push(run)
      base = run.last_start()
    }
  }

  expect page.runs().list() == pushed and page.size == size
}

test "a run of huge numbers fits in an empty page" {
  first = Step { start: 1 << 62, earliest: 2 << 62, latest: (2 << 62) + (1 << 60) }
  run = Run { first, repeats: 2, stride: 1 << 61 }
  var page = Page.new()
  expect page.try_push(run, 0) and page.runs().list() == [run]
}
