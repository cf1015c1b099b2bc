// The samples and helpers that the tests in this folder share.
import totals { Offer, Range, ReportId, Sequence }

// A test without parameters runs only once. So one that draws all its input from `Sim` takes an
// unused parameter of this type, to be run many times with different draws.
pub type RandomRuns = u8

pub fn offer(start: Int, end: Int, total: Int, source: Str = "offer") -> Offer {
  Offer { range: Range { start, end }, total, source }
}

pub fn id(number: Int) -> ReportId { ReportId { number } }

// They give 0..14 = 113. The note is the mistake, and should have read 25.
pub fn the_three(first_label: Str = "first week") -> Sequence {
  var days = Sequence()
  _ = days.add(Range(0, 7), 70, first_label)
  _ = days.add(Range(5, 14), 95, "landlord")
  _ = days.add(Range(5, 7), 52, "note")
  days
}

// What `the_three()` is saved as.
pub const three_saved = """
  sequence known by totals, layout 2
  ids given: 3
  id 1: 0..7 = 70 "first week"
  id 2: 5..14 = 95 "landlord"
  id 3: 5..7 = 52 "note"
  end (3 held, checksum 1238500032)

  """

// What earlier versions saved it as.
pub const three_in_layout_1 = """
  sequence known by totals, layout 1
  ids given: 3
  id 1: 0..7 = 70 "first week"
  id 2: 5..14 = 95 "landlord"
  id 3: 5..7 = 52 "note"
  end (3 held)

  """

// Two chains of two reports give 0..3 = 10, and two give 1..2 = 3.
pub fn with_tied_chains() -> Sequence {
  var days = Sequence()
  _ = days.add(Range(0, 1), 4, "a")
  _ = days.add(Range(1, 3), 6, "b")
  _ = days.add(Range(0, 2), 7, "c")
  _ = days.add(Range(2, 3), 3, "d")
  days
}

pub fn held_numbers(days: Sequence) -> List<Int> { days.reports().map(report => report.id.number) }

// No call returns the next id, so this learns it by adding a report to a copy. A total of 0 for an
// empty range is never refused.
pub fn next_id(take days: Sequence) -> ReportId { days.add(Range(0, 0), 0, "") }

pub fn reloaded(days: Sequence) -> Sequence { Sequence.load(days.save()) }

pub const awkward_labels: List<Text> = [
  "",
  " a ",
  "a\nb\rc\td",
  "a\"b\\",
  "Zähler 電気",
  three_saved,
]

pub fn labeled(labels: [Text]) -> Sequence {
  var days = Sequence()
  for label in labels { _ = days.add(Range(0, 1), 1, label) }
  days
}
