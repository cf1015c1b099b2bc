test "withdrawing every report leaves nothing stored" (ends: List<(u8, u8)>) {
  first = each(0, -128, Int.min_value(), Int.max_value() - 255)
  var sequence = Sequence()
  for (a, b) in ends {
    _ = sequence.add(Range(first + min(a, b), first + max(a, b)), 0, "")
  }

  for report in sequence.reports() { _ = sequence.withdraw(report.id) }
  expect sequence.ledger.groups.marks.is_empty()
}

test "a revision stores only the boundaries of the reports that are left" {
  var sequence = Sequence()
  ids = List.filled_by(4, day => sequence.add(Range(day, day + 1), 10, ""))
  _ = sequence.revise(ids[1..], [])
  expect sequence.ledger.groups.boundaries() == [0, 1]
}
