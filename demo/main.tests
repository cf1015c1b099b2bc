import system { FakeLog, FakeStdout }

const expected = """
  0..14 is still unknown
  try measuring 5..7
  0..14 = 113
    + 0..7 = 70 (first week)
    - 5..7 = 52 (handwritten note)
    + 5..14 = 95 (landlord)
  bill reports 0..14 = 140, but it's already known that 0..14 = 113
    + 0..7 = 70 (first week)
    - 5..7 = 52 (handwritten note)
    + 5..14 = 95 (landlord)
  withdrew 5..7 = 52 (handwritten note)
  5..7 = 25
    + 5..14 = 95 (landlord)
    - 0..14 = 140 (bill)
    + 0..7 = 70 (first week)
  day 5 used 13
  day 6 used 12
  to fill in the first week, measure [0..1, 1..2, 2..3, 3..4]
  """

test "the demo finds the misread note, and fills in two days" {
  var stdout = FakeStdout.new()
  code = with Console = edit stdout, Log = FakeLog.new() { main() }
  expect code == 0
  expect stdout.out.utf8_lossy() == expected + "\n"
}
