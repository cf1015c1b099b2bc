// Saves and loads large sets of reports, checks what comes back and prints the times. An argument
// gives the number of reports.
import random
import totals { LoadError, Range, ReportId, Sequence }
import ./harness { between, check, count_argument, quarter_hours, timed }

// Reports a sequence whose entries are all 10, and returns it once it's been saved and loaded.
fn reloaded(shape: Str, ranges: [Range], label: Str = "meter") -> Sequence {
  var days = Sequence()
  for range in ranges {
    _ = days.add(range, 10 * (range.end - range.start), label) catch e { panic("{e}") }
  }

  text = timed("{shape}, save", ranges.size, () => days.save())
  loaded = timed("{shape}, load", ranges.size, () => Sequence.load(text) catch e { panic("{e}") })
  check(loaded.reports() == days.reports(), "reports")
  check(loaded.known_totals() == days.known_totals(), "totals")

  failure = failure_of(text.first_bytes(text.size - 2))
  check(failure == LoadError { line: ranges.size + 3, problem: :cut_short }, "failure")
  loaded
}

fn failure_of(text: Str) -> LoadError {
  _ = Sequence.load(text) catch error { return error }
  panic("a damaged text loaded")
}

// Single entries can't contradict each other, so only the checksum shows the change.
fn change_middle_total(entries: [Range]) {
  count = entries.size
  days = reloaded("single entries", entries)
  check(days.total(between(0, count)) == 10 * count, "whole total")

  middle = "id {count / 2 + 1}: {entries[count / 2]} = "
  text = days.save().replace(middle + "10", middle + "11")
  failure = timed("a changed total, load", count, () => failure_of(text))
  check(failure == LoadError { line: count + 3, problem: :changed }, "failure")
}

fn main() {
  count = count_argument("reports", quarter_hours)
  entries = List.filled_by(count, at => between(at, at + 1))
  change_middle_total(entries)
  days = reloaded("even entries, then odd", entries.sorted_by(range => range.start % 2))
  check(days.total(between(0, count)) == 10 * count, "whole total")
  first_odd = days.report(ReportId { number: count.ceil_div(2) + 1 })
  check(first_odd?.range == between(1, 2) and first_odd?.total == 10, "first odd entry")

  // Joining groups of equal sizes is the most work for `add`.
  _ = reloaded("entries in pairs", entries.sorted_by(range => (range.end & -range.end)))
  _ = reloaded("meter readings", List.filled_by(count, at => between(0, at + 1)))
  _ = reloaded("long labels", entries, "Zähler 電気 \"\u{202e}\\\n".repeat(10))

  var rng = random.new(1)
  scattered = List.filled_by(count, _ => between(rng.below(count), rng.below(count)))
  _ = reloaded("random ranges", scattered)
}
