// Which texts `load` takes, and the line and problem that it names in one that it doesn't.
import totals { LoadError, Sequence }
import ./helpers { id, three_in_layout_1, three_saved }

test "a text still loads once an editor has changed its line breaks or added a byte order mark" {
  saved = each(three_saved, three_in_layout_1)
  text = each("", "\u{feff}") + each(saved, saved.trim_end()).replace("\n", each("\n", "\r\n"))
  expect Sequence.load(text).save() == three_saved
}

expect Sequence.load("hello") fails LoadError { line: 1, problem: :bad_heading }

fn failure_of(lines: [Str]) -> Text {
  _ = Sequence.load(lines.join("\n") + "\n") catch error { return "{error}" }
  "loaded"
}

// What's printed when one line of the three's text is replaced. That's the same in both layouts,
// since any other failure comes before the checksum's.
fn failure_with(line: Int, replacement: Str) -> Text {
  var lines = three_saved.lines(), older_lines = three_in_layout_1.lines()
  lines[line - 1] = replacement
  older_lines[line - 1] = replacement
  expect failure_of(lines) == failure_of(older_lines)
  failure_of(lines)
}

test "a line that isn't in the layout is named" {
  line = each(1..7)
  expect failure_with(line, each("hello", "")).starts_with("line {line}: expected ")
}

test "a report's line needs all its parts, and numbers that fit an Int" {
  line = each(
    "hello",
    `id 2 5..14 = 95 "a"`,
    `id 2: 5.14 = 95 "a"`,
    `id 2: 5...14 = 95 "a"`,
    `id 2: 5..14 95 "a"`,
    `id 2: 5..14 = 9.5 "a"`,
    `id 2: 5..14 = 95`,
    `id two: 5..14 = 95 "a"`,
    `id 2: 5..14 = 9223372036854775808 "a"`,
    `id 2: -9223372036854775809..14 = 95 "a"`,
  )

  expect failure_with(4, line)
    == `line 4: expected a report, as in id 1: 0..7 = 70 "label", or the end line`
}

expect failure_with(1, "sequence known by totals, layout 3")
  == `line 1: expected the heading "sequence known by totals, layout 2"`

expect failure_with(2, "ids given: -1")
  == `line 2: expected the number of ids given, as in "ids given: 3"`

expect failure_with(2, "ids given: 2") == "line 5: id 3 is above the number of ids given"

expect failure_with(3, `id 0: 0..7 = 70 "a"`)
  == "line 3: id 0 is out of order, since ids have to rise from 1"

expect failure_with(4, `id 1: 5..14 = 95 "a"`)
  == "line 4: id 1 is out of order, since ids have to rise from 1"

expect failure_with(4, `id 2: 14..5 = 95 "a"`) == "line 4: the range 14..5 ends before it starts"

expect failure_with(4, `id 2: 5..14 = 95 "a" b`)
  == "line 4: the label isn't in quotes, or has a bad escape or a stray quotation mark"

test "a lost line, or a second text after the first, doesn't go unnoticed" {
  lines = each(three_saved, three_in_layout_1).lines()
  expect failure_of(lines[..3] + lines[4..])
    == "line 5: the end line says 3 held, but the text has 2"
  expect failure_of(lines + lines) == "line 7: there's more text after the end line"
  expect failure_of(lines[..5]) == "line 6: the text stops before its end line is complete"
}

test "reports that contradict each other don't load" {
  expect failure_with(5, `id 3: 0..7 = 71 "typo"`).lines() == [
    "line 5: typo reports 0..7 = 71, but it's already known that 0..7 = 70",
    "  + 0..7 = 70 (first week)",
  ]

  expect failure_with(3, `id 1: 4..4 = 1 "empty"`)
    == "line 3: empty reports 4..4 = 1, but it's already known that 4..4 = 0"
}

test "a line outside the layout is named before a conflict, and that before the checksum" {
  text = """
    sequence known by totals, layout 2
    ids given: 3
    id 1: 0..7 = 70 "week"
    id 2: 0..7 = 71 "typo"
    id 3: 5..7 = 52 note
    end (3 held, checksum 0)

    """

  expect Sequence.load(text) fails LoadError { line: 5, problem: :bad_label }
  quoted = text.replace("note", `"note"`)
  expect Sequence.load(quoted) fails LoadError { line: 4, problem: :conflict(conflict) }
    and conflict.implied.steps.map(step => step.report.id) == [id(1)]
  expect Sequence.load(quoted.replace("71", "70")) fails LoadError { line: 6, problem: :changed }
}

test "a checksum may have a sign and leading zeros, which saving doesn't keep" {
  text = "sequence known by totals, layout 2\nids given: 0\nend (0 held, checksum 2288088404)\n"
  expect Sequence().save() == text
  expect Sequence.load(text.replace("2288088404", "+02288088404")).save() == text
}

test "a label may be spelled in other ways, which saving doesn't keep" {
  label = `"Z\u00E4hler` + "\t" + `\u000a\u001B"`
  text = "sequence known by totals, layout 1\nids given: 1\nid 1: 0..1 = 5 {label}\nend (1 held)\n"
  expect Sequence.load(text).save().lines()[2..]
    == [`id 1: 0..1 = 5 "Zähler\t\n\u001b"`, "end (1 held, checksum 2103531671)"]
}
