import totals { Conflict, Explanation, Range, Sequence }
import ./helpers { with_tied_chains }

// Writes a chain as its sources, as in "+week -weekend".
fn sources(explanation: Explanation) -> Text {
  explanation.steps
    .map(step => "{if step.sign is :plus { "+" } else { "-" }}{step.report.source}")
    .join(" ")
}

test "overlapping reports give a total that none of them states" {
  var days = Sequence()
  _ = days.add(Range(5, 9), 45, "later")
  _ = days.add(Range(0, 7), 70, "week")
  expect days.explain(Range(0, 9)) is none

  _ = days.add(Range(5, 7), 30, "weekend")
  expect days.explain(Range(0, 9)) is some(answer)
    and answer.total == 85
    and sources(answer) == "+week -weekend +later"
}

test "a total of zero says nothing about the entries inside it" {
  var days = Sequence()
  _ = days.add(Range(0, 3), 0, "all")
  expect days.explain(Range(0, 1)) is none

  _ = days.add(Range(0, 1), 5, "first")
  expect days.explain(Range(1, 3))?.total == -5
}

test "a contradiction is refused with the chain that shows it" {
  var days = Sequence()
  _ = days.add(Range(0, 3), 10, "a")
  _ = days.add(Range(3, 5), 20, "b")
  _ = days.add(Range(5, 6), 1, "unrelated")

  expect days.add(Range(0, 5), 31, "c") fails Conflict { source: "c", refused_total: 31, implied }
    and implied.total == 30
    and sources(implied) == "+a +b"
  expect days.reports().map(report => report.source) == ["a", "b", "unrelated"]
}

test "an empty range totals zero, whatever anyone reports" {
  var days = Sequence()
  expect days.explain(Range(4, 4)) == Explanation { range: Range(4, 4), total: 0, steps: [] }
  expect days.add(Range(4, 4), 1, "wrong") fails Conflict { .. }
  _ = days.add(Range(4, 4), 0, "right")
}

test "totals stay exact beyond an Int, at the furthest boundaries" {
  (low, high) = (Int.min_value(), Int.max_value())
  var days = Sequence()
  _ = days.add(Range(low, 0), high, "a")
  _ = days.add(Range(0, high), high, "b")
  expect days.explain(Range(low, high))?.total == 2 * i128(high)

  // This is what the sum would be if it wrapped around.
  expect days.add(Range(low, high), -2, "c") fails Conflict { .. }
}

test "withdrawing a mistaken report makes room for the right one" {
  var days = Sequence()
  _ = days.add(Range(0, 3), 10, "a")
  typo = days.add(Range(3, 5), 200, "typo")
  expect days.add(Range(0, 5), 30, "bill") fails Conflict { .. }

  expect days.withdraw(typo)?.source == "typo"
  expect days.explain(Range(0, 5)) is none

  _ = days.add(Range(0, 5), 30, "bill")
  expect days.explain(Range(3, 5))?.total == 20
}

test "a report that only confirmed the others takes over when one is withdrawn" {
  var days = Sequence()
  first = days.add(Range(0, 3), 10, "a")
  _ = days.add(Range(3, 5), 20, "b")
  _ = days.add(Range(0, 5), 30, "both")
  _ = days.withdraw(first)
  expect days.explain(Range(0, 3)) is some(answer)
    and answer.total == 10
    and sources(answer) == "+both -b"
}

test "meter readings give the days between them, at both ends of the Ints" {
  (low, high) = (Int.min_value(), Int.max_value())
  var days = Sequence()
  _ = days.add(Range(low, high), 100, "last reading")
  _ = days.add(Range(low, high - 1), 93, "the day before")
  _ = days.add(Range(low, low + 1), -4, "first reading")
  expect days.value(high - 1) == 7 and days.value(low) == -4
  expect days.value(high) is none and days.value(0) is none
}

test "what's known is listed in its smallest pieces" {
  var days = Sequence()
  _ = days.add(Range(0, 7), 70, "week")
  _ = days.add(Range(0, 6), 58, "to Saturday")
  _ = days.add(Range(2, 9), 5, "unrelated")
  expect days.known_totals().map(known => "{known.range}={known.total}")
    == ["0..6=58", "6..7=12", "2..9=5"]
  expect days.known_values().map(known => "{known.index}={known.value}") == ["6=12"]
}

test "a week's total saves measuring its last day" {
  var days = Sequence()
  _ = days.add(Range(0, 4), 40, "week")
  _ = days.add(Range(1, 2), 9, "second day")
  expect days.suggest_for_values(Range(0, 4), limit: 10) == [Range(0, 1), Range(2, 3)]
}

test "only the gap between two reports has to be measured" {
  var days = Sequence()
  _ = days.add(Range(0, 30), 300, "June")
  _ = days.add(Range(32, 61), 290, "most of July")
  expect days.suggest_for_total(Range(0, 61)) == Range(30, 32)
  expect days.suggest_for_total(Range(0, 30)) is none
}

test "suggestions for the widest range come at once" {
  (low, high) = (Int.min_value(), Int.max_value())
  days = Sequence()
  expect days.suggest_for_values(Range(low, high), limit: 1) == [Range(low, low + 1)]
  expect days.suggest_for_values(Range(high - 1, high), limit: 5) == [Range(high - 1, high)]
  expect days.suggest_for_total(Range(low, high)) == Range(low, high)
}

test "what's known before zero is listed, and the gap there is suggested" {
  var days = Sequence()
  _ = days.add(Range(-40, -11), 290, "last month")
  _ = days.add(Range(-10, -9), 8, "one day")
  _ = days.add(Range(-9, 5), 140, "fortnight")
  expect days.known_totals().map(known => "{known.range}={known.total}")
    == ["-40..-11=290", "-10..-9=8", "-9..5=140"]
  expect days.known_values().map(known => "{known.index}={known.value}") == ["-10=8"]
  expect days.suggest_for_total(Range(-40, 5)) == Range(-11, -10)
}

test "withdrawing a report twice doesn't remove one that was added in between" {
  var days = Sequence()
  first = days.add(Range(0, 3), 10, "a")
  _ = days.withdraw(first)
  second = days.add(Range(0, 3), 10, "a")
  expect (first.number, second.number) == (1, 2)
  expect days.withdraw(first) is none and days.total(Range(0, 3)) == 10
}

test "the largest totals don't wear a sequence out" {
  high = Int.max_value()
  var days = Sequence()
  ids = List.filled_by(1000, day => days.add(Range(day, day + 1), high, "meter"))

  // Each correction moves one half of the days against the other.
  var middle = ids[500]
  for round in 0..100 {
    _ = days.withdraw(middle)
    middle = days.add(Range(500, 501), if round % 2 == 0 { Int.min_value() } else { high }, "fix")
  }

  expect days.total(Range(0, 1000)) == 1000 * i128(high)
  expect days.explain(Range(0, 1000))?.total == 1000 * i128(high)
}

test "of two equally short chains, the same one is always shown" {
  days = with_tied_chains()
  expect days.explain(Range(0, 3)) is some(whole)
    and whole.total == 10
    and sources(whole) == "+a +b"
  expect days.explain(Range(1, 2)) is some(middle)
    and middle.total == 3
    and sources(middle) == "-a +c"
}

test "a suggestion may lie outside the range, and a limit may be any size" {
  var days = Sequence()
  _ = days.add(Range(0, 20), 200, "a")
  _ = days.add(Range(10, 21), 110, "b")
  expect days.suggest_for_total(Range(0, 10)) == Range(20, 21)

  _ = days.add(Range(20, 21), 7, "c")
  expect days.total(Range(0, 10)) == 97
  expect days.suggest_for_values(Range(0, 3), limit: 0).is_empty()
  expect days.suggest_for_values(Range(0, 3), limit: 1 << 56)
    == [Range(0, 1), Range(1, 2), Range(2, 3)]
}
