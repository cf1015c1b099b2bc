// What `save` writes, and that loading it brings everything back.
import totals { Conflict, Range, Report, Sequence, Sign, Step }
import ./helpers {
  awkward_labels, held_numbers, id, labeled, offer, reloaded, the_three, three_saved,
}

expect the_three().save() == three_saved

test "the text has the held reports in order, and counts the ids of withdrawn ones too" {
  var days = the_three()
  _ = days.add(Range(-3, -1), -8, "")
  _ = days.add(Range(20, 21), 1, "last")
  _ = days.revise([id(1), id(5)], [])
  expect days.save().lines()[1..] == [
    "ids given: 5",
    `id 2: 5..14 = 95 "landlord"`,
    `id 3: 5..7 = 52 "note"`,
    `id 4: -3..-1 = -8 ""`,
    "end (3 held, checksum 3723235153)",
  ]
}

test "labels don't change the number of lines" {
  plain = labeled(awkward_labels.map(_ => "a"))
  expect labeled(awkward_labels).save().lines().size == plain.save().lines().size
}

fn chain(steps: [Step]) -> List<(Sign, Int)> {
  steps.map(step => (step.sign, step.report.id.number))
}

test "a reloaded sequence explains, refuses, finds suspects and takes more reports" {
  var days = reloaded(the_three())
  expect days.reports() == the_three().reports()
  expect days.explain(Range(0, 14)) is some(answer)
    and answer.total == 113
    and chain(answer.steps) == [(:plus, 1), (:minus, 3), (:plus, 2)]
  expect days.add(Range(0, 14), 140, "bill") fails Conflict { implied, .. }
    and implied == days.explain(Range(0, 14))
  expect days.suspects([offer(0, 14, 140)]) is :suspects(suspects)
    and suspects.map(suspect => (suspect.report.origin, suspect.should_read))
      == [(:held(id(1)), 97), (:held(id(2)), 122), (:held(id(3)), 25), (:offered(0), 113)]
  expect days.add(Range(14, 15), 9, "next") == id(4)
  expect days.total(Range(0, 15)) == 122
}

test "the reports after a withdrawn one keep their ids" {
  var days = the_three()
  _ = days.withdraw(id(2))
  days = reloaded(days)
  expect held_numbers(days) == [1, 3]
  expect days.report(id(3)) == Report { id: id(3), range: Range(5, 7), total: 52, source: "note" }
  expect days.total(Range(0, 5)) == 18 and days.total(Range(0, 14)) is none
  expect days.suggest_for_total(Range(0, 14)) == Range(7, 14)
  expect days.withdraw(id(2)) is none
  expect held_numbers(days) == [1, 3]
}

test "a withdrawn id isn't given again after a reload, even if it was the last" {
  var days = the_three()
  _ = days.revise(each([id(3)], [id(3), id(2)], [id(1), id(2), id(3)]), [])
  days = reloaded(days)
  expect days.add(Range(20, 21), 1, "next") == id(4)
  expect days.withdraw(id(3)) is none
}

test "a revision survives two reloads, with the report that the others imply" {
  var days = the_three()
  _ = days.revise([id(3)], [offer(0, 14, 140), offer(5, 7, 25)])
  days = reloaded(reloaded(days))
  expect held_numbers(days) == [1, 2, 4, 5]
  _ = days.withdraw(id(5))
  expect days.explain(Range(5, 7)) is some(answer)
    and answer.total == 25
    and chain(answer.steps) == [(:plus, 2), (:minus, 4), (:plus, 1)]
}

test "every label comes back exactly" {
  expect reloaded(labeled(awkward_labels)).reports().map(report => report.source) == awkward_labels
}

test "the furthest boundaries, the lowest totals and an empty range come back" {
  (lowest, highest) = (Int.min_value(), Int.max_value())
  var days = Sequence()
  _ = days.revise([], [offer(lowest, 0, lowest), offer(0, highest, lowest), offer(4, 4, 0)])
  expect reloaded(days).reports() == days.reports() and held_numbers(days) == [1, 2, 3]
  expect reloaded(days).total(Range(lowest, highest)) == -18446744073709551616
}

test "a fresh sequence reloads as one" {
  var days = reloaded(Sequence())
  expect days.reports().is_empty() and days.total(Range(0, 1)) is none
  expect days.add(Range(0, 1), 1, "first") == id(1)
}
