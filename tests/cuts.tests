// A text is called cut short when it has lost its end, and not otherwise.
import totals { LoadError, Sequence }
import ./corrections { the_three, unguarded_three }

// Returns a text's failure, or what it loads as.
fn outcome(text: Str) -> Text {
  Sequence.load(text).save() catch error { "{error}" }
}

test "text in place of the final line break fails as it does before one" {
  text = each(unguarded_three, the_three("week").save()).trim_end() + each(" ", " checked")
  expect Sequence.load(text) fails LoadError { line: 6, problem: :bad_report }
  expect outcome(text) == outcome(text + "\n")
}

test "a text with CR LF loads without its last LF" {
  text = each(unguarded_three, the_three("week").save()).replace("\n", "\r\n").trim_suffix("\n")
  expect outcome(text) == the_three("week").save()
}
