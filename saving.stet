// Turns a sequence into text, and back. README.md describes the layout.
part of totals

const heading = "sequence known by totals, layout 1"

// Returns the sequence as text, with a line for each report that's held.
pub fn Sequence.save(self) -> Text {
  reports = @reports()

  // The last id may have been withdrawn, and still mustn't be given again.
  var text = "{heading}\nids given: {@last_id}\n"
  for report in reports { text.add("{report_line(report)}\n") }

  // This line shows that none of the text has been lost.
  text.add("end ({reports.size} held)\n")
  text
}

fn report_line(report: Report) -> Text {
  Report { id, range, total, source } = report
  "id {id.number}: {range.start}..{range.end} = {total} {quote(source)}"
}
