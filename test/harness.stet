// What the scripts in this folder share. It has no main, so it isn't run as one of them.
import totals { Range }

// A year of quarter hours, which is the size that NOTES.md gives a time for.
pub const quarter_hours = 35_040

// A call should take under a second at that size. This leaves room for a development build on a
// busy machine, and is still far less than the 26 s or more that quadratic work takes.
const time_limit = 5s

// Returns the script's argument, which is a number of days or of reports.
pub fn count_argument(unit: Str, default_count: Int) -> Int {
  match Env.args() {
    [number] => number.to_int() else panic("the argument has to be a number of {unit}")
    else => default_count
  }
}

pub fn check(holds: Bool, what: Str) {
  if not holds { panic("wrong {what}") }
}

// Does some work on this many reports, and prints how long it took. With a year of quarter hours,
// it mustn't be too slow.
pub fn timed<T>(name: Str, count: Int, work: fn() -> T) -> T {
  (answer, time) = measure(name, work)
  if count == quarter_hours and time > time_limit { panic("too slow: {name}") }
  answer
}

// Prints how long some work takes, indented to go under a heading. It has no limit.
pub fn print_time(name: Str, work: fn()) { _ = measure("  {name}", work) }

fn measure<T>(name: Str, work: fn() -> T) -> (T, Duration) {
  start = Clock.monotonic()
  answer = work()
  time = Clock.monotonic() - start
  Console.print("{name}: {time.ms()} ms")
  (answer, time)
}

pub fn between(a: Int, b: Int) -> Range { Range { start: min(a, b), end: max(a, b) } }
