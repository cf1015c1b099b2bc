import totals { NotHeld, Range, RevisionConflict, Sequence }
import ./helpers { held_numbers, id, offer, the_three, with_tied_chains }

test "a revision withdraws and then adds, and an id that's listed twice counts once" {
  var days = the_three()
  expect days.revise([id(3), id(3)], [offer(0, 14, 140), offer(5, 7, 25)]) == [id(4), id(5)]
  expect held_numbers(days) == [1, 2, 4, 5] and days.total(Range(0, 5)) == 45

  expect days.revise([], []).is_empty()
  expect held_numbers(days) == [1, 2, 4, 5]
}

test "a refused report undoes the revision, and its chain shows new reports by their place" {
  var days = the_three()
  expect days.revise([id(3)], [offer(0, 14, 140), offer(5, 7, 26)]) fails RevisionConflict {
    place: 1,
    implied_total: 25,
    refused,
    steps,
  }
    and refused == offer(5, 7, 26)
    and steps.map(step => (step.sign, step.report.origin))
      == [(:plus, :held(id(2))), (:minus, :offered(0)), (:plus, :held(id(1)))]

  expect days.explain(Range(5, 7)) is some(answer)
    and answer.total == 52
    and answer.steps.map(step => step.report.id) == [id(3)]
  expect days.add(Range(20, 21), 1, "next") == id(4)
}

test "the first id that isn't held is named, before any conflict" {
  var days = the_three()
  expect days.revise([id(1), id(9), id(8)], [offer(5, 7, 0)]) fails NotHeld { id: missing }
    and missing == id(9)
  expect held_numbers(days) == [1, 2, 3]
}

test "a revision can't withdraw a report that it adds" {
  var days = the_three()
  expect days.revise([id(4)], [offer(20, 21, 1)]) fails NotHeld { .. }
}

test "either list may be empty" {
  var days = the_three()
  expect days.revise([id(1), id(3)], []).is_empty()
  expect days.total(Range(0, 14)) is none and days.total(Range(5, 14)) == 95
  expect days.revise([], [offer(0, 5, 45)]) == [id(4)]
  expect days.total(Range(0, 14)) == 140
}

test "a failed revision prints what was refused, and a line for each step" {
  var days = the_three()
  added = [offer(0, 14, 140, "bill\n  + id 9"), offer(5, 7, 26, "new\tnote")]
  text = ("{days.revise([id(3)], added).size}") catch e { "{e}" }
  expect text.lines() == [
    "2nd offered: 5..7 = 26 (new\u{fffd}note) is refused, since the others give 5..7 = 25",
    "  + id 2: 5..14 = 95 (landlord)",
    "  - 1st offered: 0..14 = 140 (bill\u{fffd}  + id 9)",
    "  + id 1: 0..7 = 70 (first week)",
  ]

  expect "{NotHeld { id: id(9) }}" == "no report with id 9 is held"
}

test "of two equally short chains, a refusal shows the one that `explain` would" {
  var days = with_tied_chains()
  expect days.revise([], [offer(0, 3, 11, "bill")]) fails RevisionConflict { steps, .. }
    and steps.map(step => (step.sign, step.report.origin))
      == [(:plus, :held(id(1))), (:plus, :held(id(2)))]
}

test "a total for an empty range is refused with no steps, and prints as one line" {
  var days = with_tied_chains()
  expect days.revise([], [offer(4, 4, 1, "blank")]) fails RevisionConflict(conflict)
    and conflict.steps.is_empty()
    and "{conflict}" == "1st offered: 4..4 = 1 (blank) is refused, since the others give 4..4 = 0"
}
