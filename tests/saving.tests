import sim
import totals { Conflict, LoadError, Offer, Range, Report, Sequence, Sign, Step }
import ./helpers { held_numbers, id, offer, the_three, three_in_layout_1, three_saved }

const awkward_labels: List<Text> = ["", " a ", "a\nb\rc\td", "a\"b\\", "Zähler 電気", three_saved]

fn labeled(labels: [Text]) -> Sequence {
  var days = Sequence()
  for label in labels { _ = days.add(Range(0, 1), 1, label) }
  days
}

expect the_three().save() == three_saved

test "the text has the held reports in order, and counts the ids of withdrawn ones too" {
  var days = the_three()
  _ = days.add(Range(-3, -1), -8, "")
  _ = days.add(Range(20, 21), 1, "last")
  _ = days.revise([id(1), id(5)], [])
  expect days.save().lines()[1..] == [
    "ids given: 5",
    `id 2: 5..14 = 95 "landlord"`,
    `id 3: 5..7 = 52 "note"`,
    `id 4: -3..-1 = -8 ""`,
    "end (3 held, checksum 3723235153)",
  ]
}

test "labels don't change the number of lines" {
  plain = labeled(awkward_labels.map(_ => "a"))
  expect labeled(awkward_labels).save().lines().size == plain.save().lines().size
}

fn reloaded(days: Sequence) -> Sequence { Sequence.load(days.save()) }

fn chain(steps: [Step]) -> List<(Sign, Int)> {
  steps.map(step => (step.sign, step.report.id.number))
}

test "a reloaded sequence explains, refuses, finds suspects and takes more reports" {
  var days = reloaded(the_three())
  expect days.reports() == the_three().reports()
  expect days.explain(Range(0, 14)) is some(answer)
    and answer.total == 113
    and chain(answer.steps) == [(:plus, 1), (:minus, 3), (:plus, 2)]
  expect days.add(Range(0, 14), 140, "bill") fails Conflict { implied, .. }
    and implied == days.explain(Range(0, 14))
  expect days.suspects([offer(0, 14, 140)]) is :suspects(suspects)
    and suspects.map(suspect => (suspect.report.origin, suspect.should_read))
      == [(:held(id(1)), 97), (:held(id(2)), 122), (:held(id(3)), 25), (:offered(0), 113)]
  expect days.add(Range(14, 15), 9, "next") == id(4)
  expect days.total(Range(0, 15)) == 122
}

test "the reports after a withdrawn one keep their ids" {
  var days = the_three()
  _ = days.withdraw(id(2))
  days = reloaded(days)
  expect held_numbers(days) == [1, 3]
  expect days.report(id(3)) == Report { id: id(3), range: Range(5, 7), total: 52, source: "note" }
  expect days.total(Range(0, 5)) == 18 and days.total(Range(0, 14)) is none
  expect days.suggest_for_total(Range(0, 14)) == Range(7, 14)
  expect days.withdraw(id(2)) is none
  expect held_numbers(days) == [1, 3]
}

test "a withdrawn id isn't given again after a reload, even if it was the last" {
  var days = the_three()
  _ = days.revise(each([id(3)], [id(3), id(2)], [id(1), id(2), id(3)]), [])
  days = reloaded(days)
  expect days.add(Range(20, 21), 1, "next") == id(4)
  expect days.withdraw(id(3)) is none
}

test "a revision survives two reloads, with the report that the others imply" {
  var days = the_three()
  _ = days.revise([id(3)], [offer(0, 14, 140), offer(5, 7, 25)])
  days = reloaded(reloaded(days))
  expect held_numbers(days) == [1, 2, 4, 5]
  _ = days.withdraw(id(5))
  expect days.explain(Range(5, 7)) is some(answer)
    and answer.total == 25
    and chain(answer.steps) == [(:plus, 2), (:minus, 4), (:plus, 1)]
}

test "every label comes back exactly" {
  expect reloaded(labeled(awkward_labels)).reports().map(report => report.source) == awkward_labels
}

test "the furthest boundaries, the lowest totals and an empty range come back" {
  (lowest, highest) = (Int.min_value(), Int.max_value())
  var days = Sequence()
  _ = days.revise([], [offer(lowest, 0, lowest), offer(0, highest, lowest), offer(4, 4, 0)])
  expect reloaded(days).reports() == days.reports() and held_numbers(days) == [1, 2, 3]
  expect reloaded(days).total(Range(lowest, highest)) == -18446744073709551616
}

test "a fresh sequence reloads as one" {
  var days = reloaded(Sequence())
  expect days.reports().is_empty() and days.total(Range(0, 1)) is none
  expect days.add(Range(0, 1), 1, "first") == id(1)
}

test "a text still loads once an editor has changed its line breaks or added a byte order mark" {
  saved = each(three_saved, three_in_layout_1)
  text = each("", "\u{feff}") + each(saved, saved.trim_end()).replace("\n", each("\n", "\r\n"))
  expect Sequence.load(text).save() == three_saved
}

expect Sequence.load("") fails LoadError { line: 1, problem: :cut_short }
expect Sequence.load("hello") fails LoadError { line: 1, problem: :bad_heading }

test "a text that's cut short fails on the line where it stops" {
  awkward = labeled(awkward_labels + awkward_labels)
  text = each(three_saved, three_in_layout_1, Sequence().save(), awkward.save())
  for size in 0..text.size - 1 {
    cut = text.first_bytes(size)
    expect Sequence.load(cut) fails LoadError { line, problem: :cut_short }
      and line == cut.count("\n") + 1
  }
}

fn failure_of(lines: [Str]) -> Text {
  _ = Sequence.load(lines.join("\n") + "\n") catch error { return "{error}" }
  "loaded"
}

// What's printed when one line of the three's text is replaced. That's the same in both layouts,
// since any other failure comes before the checksum's.
fn failure_with(line: Int, replacement: Str) -> Text {
  var lines = three_saved.lines(), older_lines = three_in_layout_1.lines()
  lines[line - 1] = replacement
  older_lines[line - 1] = replacement
  expect failure_of(lines) == failure_of(older_lines)
  failure_of(lines)
}

test "a line that isn't in the layout is named" {
  line = each(1..7)
  expect failure_with(line, each("hello", "")).starts_with("line {line}: expected ")
}

test "a report's line needs all its parts, and numbers that fit an Int" {
  line = each(
    "hello",
    `id 2 5..14 = 95 "a"`,
    `id 2: 5.14 = 95 "a"`,
    `id 2: 5...14 = 95 "a"`,
    `id 2: 5..14 95 "a"`,
    `id 2: 5..14 = 9.5 "a"`,
    `id 2: 5..14 = 95`,
    `id two: 5..14 = 95 "a"`,
    `id 2: 5..14 = 9223372036854775808 "a"`,
    `id 2: -9223372036854775809..14 = 95 "a"`,
  )

  expect failure_with(4, line)
    == `line 4: expected a report, as in id 1: 0..7 = 70 "label", or the end line`
}

expect failure_with(1, "sequence known by totals, layout 3")
  == `line 1: expected the heading "sequence known by totals, layout 2"`

expect failure_with(2, "ids given: -1")
  == `line 2: expected the number of ids given, as in "ids given: 3"`

expect failure_with(2, "ids given: 2") == "line 5: id 3 is above the number of ids given"

expect failure_with(3, `id 0: 0..7 = 70 "a"`)
  == "line 3: id 0 is out of order, since ids have to rise from 1"

expect failure_with(4, `id 1: 5..14 = 95 "a"`)
  == "line 4: id 1 is out of order, since ids have to rise from 1"

expect failure_with(4, `id 2: 14..5 = 95 "a"`) == "line 4: the range 14..5 ends before it starts"

expect failure_with(4, `id 2: 5..14 = 95 "a" b`)
  == "line 4: the label isn't in quotes, or has a bad escape or a stray quotation mark"

test "a lost line, or a second text after the first, doesn't go unnoticed" {
  lines = each(three_saved, three_in_layout_1).lines()
  expect failure_of(lines[..3] + lines[4..])
    == "line 5: the end line says 3 held, but the text has 2"
  expect failure_of(lines + lines) == "line 7: there's more text after the end line"
  expect failure_of(lines[..5]) == "line 6: the text stops before its end line is complete"
}

test "reports that contradict each other don't load" {
  expect failure_with(5, `id 3: 0..7 = 71 "typo"`).lines() == [
    "line 5: typo reports 0..7 = 71, but it's already known that 0..7 = 70",
    "  + 0..7 = 70 (first week)",
  ]

  expect failure_with(3, `id 1: 4..4 = 1 "empty"`)
    == "line 3: empty reports 4..4 = 1, but it's already known that 4..4 = 0"
}

test "any reports come back, and no start of their text loads" (offers: [Offer; 3]) {
  var days = Sequence()
  for offer in offers {
    _ = days.add(offer.range, offer.total, offer.source) catch _ { continue }
  }

  text = days.save()
  expect Sequence.load(text).reports() == days.reports()
  for size in 0..text.size - 1 {
    expect Sequence.load(text.first_bytes(size)) fails LoadError { problem: :cut_short, .. }
  }
}

test "a damaged text is refused at or after the damage, or still has all its reports" (
  noise: Text,
) {
  saved = each(three_saved, three_in_layout_1)
  start = Sim.below(saved.size)
  end = min(start + Sim.below(4), saved.size)
  text = saved[..start] + sim.one_of([noise, "", "1", "-", "\n", "\""]) + saved[end..]
  days = Sequence.load(text) catch error {
    expect saved[..start].count("\n") < error.line <= text.count("\n") + 1
    return
  }

  expect days.reports().size == 3 and reloaded(days).reports() == days.reports()
}

test "the highest id is saved and loaded like any other" {
  var days = Sequence.load(three_in_layout_1.replace("given: 3", "given: {Int.max_value() - 1}"))
  expect days.add(Range(14, 15), 9, "last") == id(Int.max_value())
  expect reloaded(days).reports() == days.reports()
}
