import totals { Diagnosis, Origin, Range, Sequence }
import ./helpers { id, offer, the_three }

// Returns each suspect, and what it should have read.
fn found(diagnosis: Diagnosis) -> List<(Origin, i128)> {
  :suspects(suspects) = diagnosis else panic("there are no suspects: {diagnosis}")
  suspects.map(suspect => (suspect.report.origin, suspect.should_read))
}

fn held(number: Int) -> Origin { :held(id(number)) }

test "each further report narrows the suspects, and asking changes nothing" {
  days = the_three()
  offered = [offer(0, 14, 140), offer(7, 14, 70), offer(0, 5, 45)]
  expect found(days.suspects(offered[..1]))
    == [(held(1), 97), (held(2), 122), (held(3), 25), (:offered(0), 113)]
  expect found(days.suspects(offered[..2])) == [(held(2), 122), (held(3), 25)]
  expect found(days.suspects(offered)) == [(held(3), 25)]
  expect days.total(Range(0, 14)) == 113
}

test "reports that agree have no suspects, and aren't kept" {
  days = the_three()
  expect days.suspects([]) is :all_agree and Sequence().suspects([]) is :all_agree
  expect days.suspects([offer(0, 14, 113), offer(20, 21, 5)]) is :all_agree
  expect days.total(Range(20, 21)) is none
}

test "no single mistake accounts for two different errors, or for two that are apart" {
  days = the_three()
  expect days.suspects([offer(0, 14, 140), offer(7, 14, 71)]) is :no_single_mistake
  expect days.suspects([offer(0, 14, 140), offer(20, 20, 27)]) is :no_single_mistake
}

test "two copies of a report count as two reports" {
  offered = [offer(0, 3, 5), offer(0, 3, 6), offer(0, 3, 6)]
  expect found(Sequence().suspects(offered[..2])) == [(:offered(0), 6), (:offered(1), 5)]
  expect found(Sequence().suspects(offered)) == [(:offered(0), 6)]
}

test "an empty range should have read 0" {
  expect found(Sequence().suspects([offer(4, 4, 1)])) == [(:offered(0), 0)]
}

test "what a suspect should have read is exact beyond an Int" {
  var days = Sequence()
  _ = days.add(Range(0, 1), 9223372036854775807, "a")
  _ = days.add(Range(1, 2), 9223372036854775807, "b")
  expect found(days.suspects([offer(0, 2, 0)])) == [
    (held(1), -9223372036854775807),
    (held(2), -9223372036854775807),
    (:offered(0), 18446744073709551614),
  ]
}

test "weekly totals clear all of a year's days but those that they don't cover" {
  var days = Sequence()
  for day in 0..365 {
    _ = days.add(Range(day, day + 1), if day == 100 { 70 } else { 10 }, "day")
  }

  for start in 0..364 by 7 {
    if start != 98 { _ = days.add(Range(start, start + 7), 70, "week") }
  }

  // Day 98 has id 99.
  week = List.filled_by(7, at => (held(99 + at), i128(if at == 2 { 10 } else { -50 })))
  expect found(days.suspects([offer(0, 365, 3650)]))
    == week + [(held(365), -50), (:offered(0), 3710)]
  expect found(days.suspects([offer(0, 365, 3650), offer(98, 105, 70)])) == week
}

test "each answer prints a heading, and then a line for each suspect" {
  days = the_three()
  expect "{days.suspects([])}" == "the reports all agree"
  expect "{days.suspects([offer(0, 14, 140), offer(7, 14, 71)])}"
    == "the reports disagree, and no single mistake accounts for it"
  expect "{days.suspects([offer(0, 14, 140, "bill\n\u{1b}[2J\u{202e}")])}".lines() == [
    "the reports disagree, and these are the suspects",
    "  id 1: 0..7 = 70 (first week) should have read 97",
    "  id 2: 5..14 = 95 (landlord) should have read 122",
    "  id 3: 5..7 = 52 (note) should have read 25",
    "  1st offered: 0..14 = 140 (bill\u{fffd}\u{fffd}[2J\u{fffd}) should have read 113",
  ]
}
