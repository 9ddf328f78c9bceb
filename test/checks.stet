// How the scripts in this folder check a promise. This has no `main`, so it isn't run as one.

pub data Broken { promise: Text }

// Prints the promise if it's kept, and otherwise fails.
pub fn check(promise: Str, is_kept: Bool) {
  if not is_kept { fail Broken { promise } }
  Console.print(promise)
}

// The same, and says how long it took to find out.
pub fn timed_check<E>(promise: Str, is_kept: fn() -> Bool fails E) {
  start = Clock.monotonic()
  was_kept = is_kept()
  check("{promise}: {Clock.monotonic() - start}", was_kept)
}
