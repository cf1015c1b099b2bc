// Runs every call on large sets of reports in several shapes, checks the answers and prints the
// times. An argument gives the number of days.
import random
import totals { Range, ReportId, Sequence }
import ./harness { between, check, count_argument, print_time }

const default_day_count = 100_000

// The running total of the hidden sequence, whose entries have both signs.
fn running_total(boundary: Int) -> Int { boundary * 7919 % 10_007 }

fn true_total(range: Range) -> Int { running_total(range.end) - running_total(range.start) }

// Between them, the ranges have to determine every day.
fn run(shape: Str, day_count: Size, ranges: [Range]) {
  Console.print("{ranges.size} {shape}")
  var days = Sequence(), ids = List<ReportId>()
  all = Range { start: 0, end: day_count }

  print_time("add each", () => {
    for range in ranges {
      ids.push(days.add(range, true_total(range), "meter") catch e { panic("{e}") })
    }
  })

  print_time("read each value", () => {
    for day in 0..day_count {
      check(days.value(day) == true_total(between(day, day + 1)), "value")
    }
  })

  print_time("explain and contradict the whole", () => {
    check(days.explain(all)?.total == true_total(all), "explanation")
    _ = days.add(all, true_total(all) + 1, "typo") catch _ { return }
    panic("a contradiction was accepted")
  })

  print_time("list and suggest", () => {
    check(days.reports().size == ranges.size, "reports")
    check(days.known_totals().size == day_count and days.known_values().size == day_count, "list")
    check(days.suggest_for_values(between(-2, day_count), 9).size == 2, "suggestions")
    check(days.suggest_for_total(between(-2, day_count)) == between(-2, 0), "gap")
  })

  print_time("withdraw each, in a random order", () => {
    var rng = random.new(2)
    rng.shuffle(edit ids)
    for id in ids { check(days.withdraw(id) is not none, "withdrawal") }
  })

  check(days.known_totals().is_empty(), "leftovers")
}

fn main() {
  day_count = count_argument("days", default_day_count)
  var rng = random.new(1)
  daily = List.filled_by(day_count, day => between(day, day + 1))
  run("days in order", day_count, daily)
  run("days in reverse", day_count, daily.reversed())
  run("meter readings", day_count, List.filled_by(day_count, day => between(0, day + 1)))

  var mixed = daily + List.filled_by(day_count - 7, day => between(day, day + 7))
  rng.shuffle(edit mixed)
  run("days and weeks, shuffled", day_count, mixed)

  var scattered =
    daily + List.filled_by(day_count, _ => between(rng.below(day_count), rng.below(day_count)))
  rng.shuffle(edit scattered)
  run("days and random ranges, shuffled", day_count, scattered)
}
