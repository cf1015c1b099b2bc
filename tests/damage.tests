// Saved text that's been damaged mustn't load as something that nobody saved.
import totals { LoadError, Range, Sequence }
import ./corrections { id, offer, the_three }

// What `the_three("week")` was saved as in layout 1.
const unguarded_three = """
  sequence known by totals, layout 1
  ids given: 3
  id 1: 0..7 = 70 "week"
  id 2: 5..14 = 95 "landlord"
  id 3: 5..7 = 52 "note"
  end (3 held)

  """

fn is_the_same(take a: Sequence, take b: Sequence) -> Bool {
  a.reports() == b.reports() and a.add(Range(0, 0), 0, "") == b.add(Range(0, 0), 0, "")
}

test "a text that's partly written over an older one fails to load, or is one of the two" {
  before = the_three("week")
  var after = copy before
  _ = after.revise([id(3)], [offer(5, 7, 25, "note")])
  expect after.total(Range(0, 14)) == 140

  (first, second) = (each(before.save(), unguarded_three), after.save())
  for place in 0..=max(first.size, second.size) {
    torn = second.first_bytes(place) + first[min(place, first.size)..]
    loaded = Sequence.load(torn) catch _ { continue }
    expect is_the_same(loaded, before) or is_the_same(loaded, after)
  }
}

test "a changed total, label or count of ids fails to load" {
  (was, now) =
    each(("= 70", "= 7"), ("= 70", "= 71"), ("landlord", "landlady"), ("given: 3", "given: 4"))

  expect Sequence.load(the_three("week").save().replace(was, now)) fails LoadError { line: 6, .. }
}
