// The text that's shown to a person. A label may come from anyone, and may hold any characters.
import totals { Conflict, Range, Sequence }

// Returns the text of a conflict with a chain of two reports, where all three have this label.
fn conflict_text(label: Str) -> Text {
  var days = Sequence()
  _ = days.add(Range(0, 5), 10, label)
  _ = days.add(Range(3, 5), -4, label)
  expect days.reports().all(report => report.source == label)

  _ = days.add(Range(0, 3), 1, label) catch Conflict(conflict) {
    expect conflict.source == label
    return "{conflict}"
  }

  panic("the contradiction was accepted")
}

test "a label with a line break doesn't print as another step" {
  var days = Sequence()
  _ = days.add(Range(0, 3), 10, "note)\n  + 3..5 = 99 (bill")
  _ = days.add(Range(3, 5), 20, "meter\r")
  answer = days.explain(Range(0, 5)) else panic("the total is known")
  expect "{answer}".lines() == [
    "0..5 = 30",
    "  + 0..3 = 10 (note)\u{fffd}  + 3..5 = 99 (bill)",
    "  + 3..5 = 20 (meter\u{fffd})",
  ]
}

test "a conflict has one line and then one for each step, whatever the labels" (label: Text) {
  lines = conflict_text(label + each("", "\n", "\r", "\u{1b}[2J", "\u{202e}")).lines()
  expect lines.size == 3
  expect lines.all(line => not line.char_list().any(c => c.is_unsafe_to_print()))
}

test "an ordinary label prints as it was given" {
  label = each("", "Zähler 東 (2)", `C:\bills\"june".csv`)
  expect conflict_text(label).lines() == [
    "{label} reports 0..3 = 1, but it's already known that 0..3 = 14",
    "  + 0..5 = 10 ({label})",
    "  - 3..5 = -4 ({label})",
  ]
}
