test "a range may be empty, but not backward" {
  expect Range(3, 3) == Range { start: 3, end: 3 }
  expect Range(3, 2) fails BackwardRange { start: 3, end: 2 }
  expect BackwardRange { start: 3, end: 2 }.text() == "the range 3..2 ends before it starts"
}

test "subtracting a report walks it backward, even with the lowest total" {
  report = Report {
    id: ReportId { number: 1 },
    range: Range(2, 5),
    total: Int.min_value(),
    source: "a",
  }

  step = Step { sign: :minus, report }
  expect step.from() == 5 and step.to() == 2
  expect step.amount() == i128(Int.max_value()) + 1
}
