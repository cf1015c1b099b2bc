// Helpers for the examples of revisions, suspects and saving.
import totals { Offer, Range, ReportId, Sequence }

pub fn offer(start: Int, end: Int, total: Int, source: Str = "offer") -> Offer {
  Offer { range: Range { start, end }, total, source }
}

pub fn id(number: Int) -> ReportId { ReportId { number } }

// They give 0..14 = 113. The note is the mistake, and should have read 25.
pub fn the_three(first_label: Str = "first week") -> Sequence {
  var days = Sequence()
  _ = days.add(Range(0, 7), 70, first_label)
  _ = days.add(Range(5, 14), 95, "landlord")
  _ = days.add(Range(5, 7), 52, "note")
  days
}

// What `the_three("week")` was saved as in layout 1.
pub const unguarded_three = """
  sequence known by totals, layout 1
  ids given: 3
  id 1: 0..7 = 70 "week"
  id 2: 5..14 = 95 "landlord"
  id 3: 5..7 = 52 "note"
  end (3 held)

  """
