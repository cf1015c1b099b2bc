import totals { Range, Sequence }
import ./corrections { id, the_three }

const three_saved = """
  sequence known by totals, layout 1
  ids given: 3
  id 1: 0..7 = 70 "first week"
  id 2: 5..14 = 95 "landlord"
  id 3: 5..7 = 52 "note"
  end (3 held)

  """

const awkward_labels: List<Text> = ["", " a ", "a\nb\rc\td", "a\"b\\", "Zähler 電気", three_saved]

fn labeled(labels: [Text]) -> Sequence {
  var days = Sequence()
  for label in labels { _ = days.add(Range(0, 1), 1, label) }
  days
}

expect the_three().save() == three_saved

test "the text has the held reports in order, and counts the ids of withdrawn ones too" {
  var days = the_three()
  _ = days.add(Range(-3, -1), -8, "")
  _ = days.add(Range(20, 21), 1, "last")
  _ = days.revise([id(1), id(5)], [])
  expect days.save().lines()[1..] == [
    "ids given: 5",
    `id 2: 5..14 = 95 "landlord"`,
    `id 3: 5..7 = 52 "note"`,
    `id 4: -3..-1 = -8 ""`,
    "end (3 held)",
  ]
}

test "labels don't change the number of lines" {
  plain = labeled(awkward_labels.map(_ => "a"))
  expect labeled(awkward_labels).save().lines().size == plain.save().lines().size
}
