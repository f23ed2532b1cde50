// Prints how long each part of a benchmark took.

// Runs some work, which returns how many things it did.
pub fn timed<E>(name: Str, work: fn() -> Int fails E) fails E {
  began = Clock.monotonic()
  count = work()
  report(name, count, Clock.monotonic() - began)
}

pub fn report(name: Str, count: Int, spent: Duration) {
  seconds = spent.float_seconds()
  each = (seconds * 1e9 / F64(count)).to_fixed(1)
  Console.print(
    "{name.pad_end(40)} {seconds.to_fixed(3).pad_start(8)} s {each.pad_start(10)} ns each"
  )
}
