// A text is called cut short when it has lost its end, and not otherwise.
import sim
import totals { LoadError, Offer, Range, Sequence }
import ./helpers { awkward_labels, labeled, the_three, three_in_layout_1, three_saved }

// Returns a text's failure, or what it loads as.
fn outcome(text: Str) -> Text {
  Sequence.load(text).save() catch error { "{error}" }
}

test "text in place of the final line break fails as it does before one" {
  text = each(three_in_layout_1, three_saved).trim_end() + each(" ", " checked")
  expect Sequence.load(text) fails LoadError { line: 6, problem: :bad_report }
  expect outcome(text) == outcome(text + "\n")
}

test "a text with CR LF loads without its last LF" {
  text = each(three_in_layout_1, three_saved).replace("\n", "\r\n").trim_suffix("\n")
  expect outcome(text) == three_saved
}

test "once the end line is all there, the final line break makes no difference" (noise: Text) {
  saved = each(three_in_layout_1, three_saved, Sequence().save())
  var lines = saved.lines().map(line => "{line}")
  end = lines.pop() else panic("there's no end line")

  // The lines above it may be wrong, and so may the end line's number and what's around it.
  if Sim.below(3) == 0 { lines.truncate(Sim.below(lines.size)) }
  if Sim.below(3) == 0 { lines.insert(Sim.below(lines.size + 1), noise) }
  lines.push(
    sim.one_of(["", " "]) + end.replace(" held", sim.one_of([" held", "1 held", "x held"]))
  )
  text = lines.join(sim.one_of(["\n", "\r\n"])) + sim.one_of(["", " ", noise + ".", "\r\r."])

  for ending in ["", "\r", "\r\n"] { expect outcome(text + ending) == outcome(text + "\n") }
  expect not outcome(text).ends_with("the text stops before its end line is complete")
}

expect Sequence.load("") fails LoadError { line: 1, problem: :cut_short }

test "a cut heading is cut short, with or without a byte order mark" {
  cut = each("sequence known", "sequence known by totals, layout 1\r", "")
  expect Sequence.load(each("", "\u{feff}") + cut) fails LoadError { line: 1, problem: :cut_short }
}

test "a first line that no heading starts with is a bad heading" {
  text = each("", "\u{feff}") + each("hello", "sequence known\r", "sequence known\n", "\u{feff}x")
  expect Sequence.load(text) fails LoadError { line: 1, problem: :bad_heading }
}

test "junk is cut short, unless it has a line break or a closing parenthesis" {
  above = "sequence known by totals, layout 2\nids given: 0\n"
  expect Sequence.load(above + "hello") fails LoadError { line: 3, problem: :cut_short }
  expect Sequence.load(above + each("hello\n", "hello)")) fails LoadError {
    line: 3,
    problem: :bad_report,
  }
}

test "a closing parenthesis in an unfinished label isn't taken for the end line's" {
  text = "sequence known by totals, layout 2\nids given: 1\n" + `id 1: 0..7 = 70 "a (b)`
  expect Sequence.load(text) fails LoadError { line: 3, problem: :cut_short }
}

test "a last line without its line break keeps a problem that no cut could cause" {
  above = "sequence known by totals, layout 1\nids given: 1\n"
  text = above + each(
    `id 1: 7..0 = 70 "a"`,
    `id 0: 0..7 = 70 "a"`,
    `id 2: 0..7 = 70 "a"`,
    "end (1 held)",
    "end (0 held)\nid",
  )

  expect outcome(text + each("", "\r")) == outcome(text + "\n")
}

// Cuts a text that loads after each of its characters.
fn check_every_start(text: Str) {
  whole = Sequence.load(text).save()
  for size in 0..text.size {
    cut = text.first_bytes(size)
    if cut.size >= text.trim_end().size {
      expect outcome(cut) == whole
    } else {
      expect Sequence.load(cut) fails LoadError { line, problem: :cut_short }
        and line == cut.count("\n") + 1
    }
  }
}

test "a text that's cut short fails on the line where it stops" {
  awkward = labeled(awkward_labels + awkward_labels)
  check_every_start(each(Sequence().save(), awkward.save()))
}

test "any start of the three's text is cut short, unless it lacks just the final line break" {
  saved = each(three_in_layout_1, three_saved)
  check_every_start(each("", "\u{feff}") + saved.replace("\n", each("\n", "\r\n")))
}

test "any start of a text that loads is cut short or has lost nothing" (label: Text) {
  var days = the_three(label)
  _ = days.add(Range(-9, -2), -5, sim.one_of([three_in_layout_1, days.save(), "Zähler (電気)"]))

  // Only layout 1 has room for spellings that `save` doesn't use.
  respelled = three_in_layout_1
    .replace(" 3", sim.one_of([" +3", " 003"]))
    .replace("(3", sim.one_of(["(3", "(+3"]))
    .replace("week", sim.one_of(["a\rb\t)\r", `\u00E4`, "end (0 held)"]))

  var text = "{sim.one_of(["", "\u{feff}"])}"
  for line in sim.one_of([days.save(), respelled]).lines() {
    text.add(line + sim.one_of(["\n", "\r\n"]))
  }

  check_every_start(text)
}

test "any reports come back, and no start of their text loads" (offers: [Offer; 3]) {
  var days = Sequence()
  for offer in offers {
    _ = days.add(offer.range, offer.total, offer.source) catch _ { continue }
  }

  expect Sequence.load(days.save()).reports() == days.reports()
  check_every_start(days.save())
}
