// Times a call, and fails if it keeps its caller waiting.

// No call here should need more than a few seconds. The rest is room for a slower machine.
pub const limit = 30s

pub data TooSlow { call: Text, time: Duration }

pub TooSlow is Shown {
  fn text(self) -> Text { "{@call} took {@time}" }
}

pub fn timed<T: Owned, E>(call: Str, work: fn() -> T fails E) -> T {
  start = Clock.monotonic()
  answer = work()
  time = Clock.monotonic() - start
  Console.print("{call}: {time}")
  if time > limit { fail TooSlow { call, time } }
  answer
}
