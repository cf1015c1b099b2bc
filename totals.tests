test "withdrawing every report leaves nothing stored" (ends: List<(u8, u8)>) {
  var sequence = Sequence()
  for (a, b) in ends { _ = sequence.add(Range(min(a, b), max(a, b)), 0, "") }
  for report in sequence.reports() { _ = sequence.withdraw(report.id) }
  expect sequence.groups.marks.is_empty()
}
