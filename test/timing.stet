// Runs one check of a script, and stops the script if that's wrong or slow.

pub fn timed(name: Str, work: fn() -> Bool, limit: Duration = 30s) {
  start = Clock.monotonic()
  if not work() { panic("wrong answer for {name}") }
  elapsed = Clock.monotonic() - start
  Console.print("{name}: {elapsed}")
  if elapsed > limit { panic("{name} is too slow") }
}
