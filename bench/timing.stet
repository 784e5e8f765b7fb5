pub data TooSlow { job: Text, took: Duration }

// Returns what some work does, or fails if it takes too long. A busy machine can hold up any one
// run, so it gets three tries.
pub fn within_limit<T: Owned, E>(job: Str, limit: Duration, work: fn() -> T fails E) -> T
    fails TooSlow | E {
  var tries = 0
  loop {
    start = Clock.monotonic()
    answer = work()
    took = Clock.monotonic() - start
    Log.line("{job} took {took}")
    if took < limit { return answer }
    tries += 1
    if tries == 3 { fail TooSlow { job, took } }
  }
}
