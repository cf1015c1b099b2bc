// What saved text is made of. README.md describes it for a user.
part of totals

// Layout 1 is the same as layout 2, but has no checksum. It's still read, and no longer written.
table Layout | heading: Str {
  one        | "sequence known by totals, layout 1"
  two        | "sequence known by totals, layout 2"
}

// What a text says of a sequence, though its reports may not agree.
data Saved { last_id: Int, reports: List<Report> }

const first_report_line = 3

// What an end line says.
data End { count: Int, checksum: Int? }

// The claims about saving and loading are written in terms of these definitions.

// Whether two sequences hold the same reports under the same ids, and would give the same id next.
pub spec fn Sequence.holds_the_same_as(self, other: Sequence) -> Bool {
  @ids_given() == other.ids_given() and every id: ReportId { @report(id) == other.report(id) }
}

// Whether a text has the lines that a sequence is saved as, in either layout.
pub spec fn Sequence.is_saved_as(self, text: [u8]) -> Bool {
  any saved: Saved {
    @is_listed_in(saved) and are_lines_of(text.line_list(), saved)
  }
}

spec fn Sequence.is_listed_in(self, saved: Saved) -> Bool {
  saved.last_id == @last_id
    and has_rising_ids(saved)
    and (every report in saved.reports { @report(report.id) == report })
    and every _, report in @ledger.network.reports { saved.reports.has(report) }
}

spec fn has_rising_ids(saved: Saved) -> Bool {
  spec reports = saved.reports
  saved.last_id >= 0
    and (every report in reports { 1 <= report.id.number <= saved.last_id })
    and every at in 1..reports.size { reports[at - 1].id.number < reports[at].id.number }
}

spec fn are_lines_of(lines: [[u8]], saved: Saved) -> Bool {
  spec count = saved.reports.size
  lines.size == count + 3
    and start_lines_of(lines, saved, count)
    and lines[count + 2] == end_line(count, checksum_due(lines[..count + 2]))
}

// Whether some lines are in the layout that has a checksum.
pub spec fn is_guarded(lines: [[u8]]) -> Bool { lines.size > 0 and lines[0] == Layout.two.heading }

// The checksum that belongs in the end line below some lines.
spec fn checksum_due(above: [[u8]]) -> Int? {
  if above.size > 0 and above[0] == Layout.one.heading { return none }
  Int(crc.crc32_of(0, joined(above)))
}

spec fn joined(lines: [[u8]]) -> [u8] { lines.flat_map(line => line + "\n") }

// Whether some lines begin as the saved text does, up to this many reports.
spec fn start_lines_of(lines: [[u8]], saved: Saved, count: Int) -> Bool {
  0 <= count <= saved.reports.size
    and lines.size >= count + 2
    and (lines[0] == Layout.two.heading or lines[0] == Layout.one.heading)
    and lines[1] == ids_given_line(saved.last_id)
    and every at in 0..count { is_line_of(lines[at + 2], saved.reports[at]) }
}

spec fn ids_given_line(count: Int) -> [u8] { "ids given: ".bytes + signed_decimal(count) }

spec fn end_line(count: Int, checksum: Int?) -> [u8] {
  spec start = "end (".bytes + signed_decimal(count) + " held"
  if checksum is some(sum) {
    start + ", checksum " + signed_decimal(sum) + ")"
  } else {
    start + ")"
  }
}

spec fn is_line_of(line: [u8], report: Report) -> Bool {
  spec start = before_label(report)
  start.is_prefix_of(line) and is_quoted(line[start.size..], report.source)
}

spec fn before_label(report: Report) -> [u8] {
  "id ".bytes
    + signed_decimal(report.id.number)
    + ": "
    + signed_decimal(report.range.start)
    + ".."
    + signed_decimal(report.range.end)
    + " = "
    + signed_decimal(report.total)
    + " "
}

// Whether every line ends with just a line feed.
pub spec fn has_whole_lines(text: [u8]) -> Bool {
  not text.has('\r') and (text.size == 0 or text[text.size - 1] == '\n')
}

// Whether a text's end line has a checksum, and the lines above it have another. Saved text has no
// byte order mark, so this leaves those out.
pub spec fn is_unlike_its_checksum(text: [u8]) -> Bool {
  spec lines = text.line_list()
  lines.size > 0 and not lines[0].starts_with("\u{feff}") and any end: End {
    end.checksum is not none
      and lines[lines.size - 1] == end_line(end.count, end.checksum)
      and end.checksum != checksum_due(lines[..lines.size - 1])
  }
}

// Whether a text's last line looks like an end line, which may have half of a CR LF after it.
pub spec fn has_end_line(text: [u8]) -> Bool {
  text.line_list().last() is some(last)
    and (is_end_line(last) or (text.ends_with("\r") and is_end_line(last[..max(last.size - 1, 0)])))
}

spec fn is_end_line(line: [u8]) -> Bool {
  line.size > 0 and line[0] == 'e' and line[line.size - 1] == ')'
}
