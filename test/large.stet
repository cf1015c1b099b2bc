// Runs every call on large sets of reports in several shapes, checks the answers and prints the
// times. An argument gives the number of days.
import random
import totals { Range, ReportId, Sequence }

const default_day_count = 100_000

// The running total of the hidden sequence, whose entries have both signs.
fn running_total(boundary: Int) -> Int { boundary * 7919 % 10_007 }

fn true_total(range: Range) -> Int { running_total(range.end) - running_total(range.start) }

fn check(holds: Bool, what: Str) {
  if not holds { panic("wrong {what}") }
}

fn timed(name: Str, work: fn()) {
  start = Clock.monotonic()
  work()
  Console.print("  {name}: {(Clock.monotonic() - start).ms()} ms")
}

fn range_between(a: Int, b: Int) -> Range { Range { start: min(a, b), end: max(a, b) } }

// Between them, the ranges have to determine every day.
fn run(shape: Str, day_count: Size, ranges: [Range]) {
  Console.print("{ranges.size} {shape}")
  var days = Sequence(), ids = List<ReportId>()
  all = Range { start: 0, end: day_count }

  timed("add each", () => {
    for range in ranges {
      ids.push(days.add(range, true_total(range), "meter") catch e { panic("{e}") })
    }
  })

  timed("read each value", () => {
    for day in 0..day_count {
      check(days.value(day) == true_total(range_between(day, day + 1)), "value")
    }
  })

  timed("explain and contradict the whole", () => {
    check(days.explain(all)?.total == true_total(all), "explanation")
    _ = days.add(all, true_total(all) + 1, "typo") catch _ { return }
    panic("a contradiction was accepted")
  })

  timed("list and suggest", () => {
    check(days.reports().size == ranges.size, "reports")
    check(days.known_totals().size == day_count and days.known_values().size == day_count, "list")
    check(days.suggest_for_values(range_between(-2, day_count), 9).size == 2, "suggestions")
    check(days.suggest_for_total(range_between(-2, day_count)) == range_between(-2, 0), "gap")
  })

  timed("withdraw each, in a random order", () => {
    var rng = random.new(2)
    rng.shuffle(edit ids)
    for id in ids { check(days.withdraw(id) is not none, "withdrawal") }
  })

  check(days.known_totals().is_empty(), "leftovers")
}

fn main() {
  day_count = match Env.args() {
    [count] => count.to_int() else panic("the argument has to be a number of days")
    else => default_day_count
  }

  var rng = random.new(1)
  daily = List.filled_by(day_count, day => range_between(day, day + 1))
  run("days in order", day_count, daily)
  run("days in reverse", day_count, daily.reversed())
  run("meter readings", day_count, List.filled_by(day_count, day => range_between(0, day + 1)))

  var mixed = daily + List.filled_by(day_count - 7, day => range_between(day, day + 7))
  rng.shuffle(edit mixed)
  run("days and weeks, shuffled", day_count, mixed)

  var scattered = daily
    + List.filled_by(day_count, _ => range_between(rng.below(day_count), rng.below(day_count)))
  rng.shuffle(edit scattered)
  run("days and random ranges, shuffled", day_count, scattered)
}
