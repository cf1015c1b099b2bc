// Turns a sequence into text, and back. README.md describes the layout.
part of totals

const heading = "sequence known by totals, layout 2"

// Layout 1 is the same, but has no checksum. It's still read, and no longer written.
const unguarded_heading = "sequence known by totals, layout 1"

// Returns the sequence as text, with a line for each report that's held.
pub fn Sequence.save(self) -> Text {
  claim never panics
  claim @is_saved_as(result) and has_whole_lines(result) and is_guarded(result.bytes.line_list())

  write_saved(Saved { last_id: @last_id, reports: @reports() })
}

fn write_saved(saved: Saved) -> Text {
  claim are_lines_of(result.bytes.line_list(), saved) and has_whole_lines(result)
  claim is_guarded(result.bytes.line_list())

  var text = ""
  add_line(edit text, heading)

  // The last id may have been withdrawn, and still mustn't be given again.
  proof number_is_plain(saved.last_id)
  add_line(edit text, "ids given: {saved.last_id}")
  for at, report in saved.reports {
    invariant has_whole_lines(text) and text.bytes.line_list().size == at + 2
    invariant start_lines_of(text.bytes.line_list(), saved, at)
    invariant is_guarded(text.bytes.line_list())

    add_line(edit text, report_line(report))
  }

  // This line shows that none of the text has been lost or changed.
  checksum = Int(crc.crc32(0, text))
  proof lines_join_up(text)
  add_line(edit text, "end ({saved.reports.size} held, checksum {checksum})")
  text
}

fn add_line(edit text: Text, line: Str) {
  proved require has_whole_lines(text) and is_one_line(line)
  claim has_whole_lines(text)
    and text.bytes.line_list() == (old text).bytes.line_list() + [line.bytes]

  text.add(line)
  text.push('\n')
}

fn report_line(report: Report) -> Text {
  claim is_line_of(result, report) and is_one_line(result)

  Report { id, range, total, source } = report
  label = quote(source)
  proof quoted_is_one_line(label, source)
  proof numbers_are_plain(report)
  "id {id.number}: {range.start}..{range.end} = {total} {label}"
}

// Why a text couldn't be loaded. Its lines count from 1.
pub data LoadError { line: Int, problem: LoadProblem }

pub type LoadProblem =
  | cut_short
  | bad_heading
  | bad_ids_given
  | bad_report
  | bad_label
  | backward_range(BackwardRange)
  | id_out_of_order(ReportId)
  | id_not_given(ReportId)
  | wrong_count(stated: Int, found: Size)
  | text_after_end
  | conflict(Conflict)
  | changed

pub LoadError is Shown {
  fn text(self) -> Text { "line {@line}: {@problem}" }
}

pub LoadProblem is Shown {
  fn text(self) -> Text {
    match self {
      :cut_short => "the text stops before its end line is complete"
      :bad_heading => "expected the heading \"{heading}\""
      :bad_ids_given => `expected the number of ids given, as in "ids given: 3"`
      :bad_report => `expected a report, as in id 1: 0..7 = 70 "label", or the end line`
      :bad_label => "the label isn't in quotes, or has a bad escape or a stray quotation mark"
      :backward_range(range) => "{range}"
      :id_out_of_order(id) => "id {id.number} is out of order, since ids have to rise from 1"
      :id_not_given(id) => "id {id.number} is above the number of ids given"
      :wrong_count(stated, found) => "the end line says {stated} held, but the text has {found}"
      :text_after_end => "there's more text after the end line"
      :conflict(conflict) => "{conflict}"
      :changed => "the text has been changed since it was saved, as its checksum doesn't match"
    }
  }
}

// Makes a sequence from a text that `save` returned. It fails at the first line that isn't in the
// layout, otherwise at the first report that contradicts those above it, and otherwise at the end
// line if its checksum doesn't match.
pub fn Sequence.load(text: Str) -> Sequence fails LoadError {
  claim never panics except [worn_out]
  claim every original: Sequence {
    if original.is_saved_as(text) { succeeds and result.holds_the_same_as(original) }
  } by {
    original.is_consistent()
  }

  claim if succeeds { has_end_line(text) }
  claim if is_unlike_its_checksum(text) { fails }

  lines = lines_of(text)
  saved = read_lines(lines) catch LoadError(error) { fail allowing_for_cut(text, error) }
  sequence = restore(saved)
  if not has_right_checksum(lines) { fail LoadError { line: lines.size, problem: :changed } }
  sequence
}

// A carriage return at the very end is what's left of a CR LF, and isn't a part of the last line.
fn lines_of(text: Str) -> List<Str> {
  var lines = text.lines()
  if text.ends_with("\r") and lines.pop() is some(last) { lines.push(last.trim_suffix("\r")) }
  lines
}

// Whatever follows the last line break may be just the start of a good line.
fn allowing_for_cut(text: Str, error: LoadError) -> LoadError {
  last_line = text.count("\n") + 1
  (_, after_last_break) = text.cut_last('\n')
  unfinished = after_last_break else text.trim_prefix("\u{feff}")
  is_cut = error.line >= last_line and match error.problem {
    :bad_heading => heading.starts_with(unfinished) or unguarded_heading.starts_with(unfinished)
    // Outside a label, only a whole end line has a closing parenthesis.
    :bad_ids_given | :bad_report => not unfinished.has(')')
    :cut_short | :bad_label => true
    else => false
  }

  if is_cut { LoadError { line: last_line, problem: :cut_short } } else { error }
}

// An end line of one layout doesn't pass under the heading of the other, since a text that's partly
// written over an older one can have both.
fn has_right_checksum(lines: [Str]) -> Bool {
  proved require lines.size >= 2
  spec above = lines[..lines.size - 1].map(line => line.bytes)
  claim every end: End {
    if lines[lines.size - 1] == end_line(end.count, end.checksum) {
      result == (end.checksum == checksum_due(above))
    }
  }

  stated = read_end(lines[lines.size - 1])?.checksum
  if lines[0] == unguarded_heading { return stated is none }
  stated == Int(checksum_of(lines[..lines.size - 1]))
}

// The checksum is of the lines as `save` ends them, so that CR LF and a byte order mark don't
// count.
fn checksum_of(lines: [Str]) -> u32 {
  spec written = lines.map(line => line.bytes)
  claim result == crc.crc32_of(0, joined(written))

  var checksum: u32 = 0
  for at, line in lines {
    invariant checksum == crc.crc32_of(0, joined(written[..at]))

    checksum = crc.crc32(crc.crc32(checksum, line), "\n")
  }

  checksum
}

fn restore(saved: Saved) -> Sequence fails LoadError {
  proved require has_rising_ids(saved)
  claim if any entries: Entries {
    every report in saved.reports { entries.agree_with(report) }
  } {
    succeeds
  }

  claim if succeeds { result.is_listed_in(saved) }

  var ledger = Ledger()
  for at, report in saved.reports {
    invariant every done in saved.reports[..at] { ledger.report(done.id) == done }
    invariant every _, held in ledger.network.reports { saved.reports[..at].has(held) }

    ledger.add(report) catch conflict {
      fail LoadError { line: first_report_line + at, problem: :conflict(conflict) }
    }
  }

  Sequence { ledger, last_id: saved.last_id }
}

// What a text says, though its reports may not agree.
data Saved { last_id: Int, reports: List<Report> }

const first_report_line = 3

fn read_lines(lines: [Str]) -> Saved fails LoadError {
  spec written = lines.map(line => line.bytes)
  claim if succeeds {
    has_rising_ids(result) and lines.size >= 3 and is_end_line(lines[lines.size - 1])
  }

  claim every saved: Saved {
    if has_rising_ids(saved) and are_lines_of(written, saved) { succeeds and result == saved }
  }

  first = line_at(lines, 1)
  if first != heading and first != unguarded_heading {
    fail LoadError { line: 1, problem: :bad_heading }
  }

  last_id = read_ids_given(line_at(lines, 2))
    else fail LoadError { line: 2, problem: :bad_ids_given }

  var reports = List<Report>()
  for line in first_report_line..lines.size + 1 {
    invariant reports.size == line - first_report_line
      and has_rising_ids(Saved { last_id, reports })
    invariant every saved: Saved {
      if has_rising_ids(saved) and are_lines_of(written, saved) {
        last_id == saved.last_id and reports.is_prefix_of(saved.reports) and line <= lines.size
      }
    }

    if read_end(lines[line - 1]) is some(End { count, .. }) {
      if count != reports.size {
        fail LoadError { line, problem: :wrong_count(count, reports.size) }
      }

      if line < lines.size { fail LoadError { line: line + 1, problem: :text_after_end } }
      return Saved { last_id, reports }
    }

    report = read_report(lines[line - 1]) catch problem { fail LoadError { line, problem } }
    id = report.id
    if id.number <= (reports.last()?.id.number else 0) {
      fail LoadError { line, problem: :id_out_of_order(id) }
    }

    if id.number > last_id { fail LoadError { line, problem: :id_not_given(id) } }
    reports.push(report)
  }

  fail LoadError { line: lines.size + 1, problem: :cut_short }
}

fn line_at(lines: [Str], line: Size) -> Str fails LoadError {
  lines.get(line - 1) else fail LoadError { line, problem: :cut_short }
}

fn read_ids_given(line: Str) -> Int? {
  claim if result is some(count) { count >= 0 }
  claim every count: Int {
    if count >= 0 and line == ids_given_line(count) { result == count }
  }

  count = try (try line.strip_prefix("ids given: ")).to_int()
  if count >= 0 { count } else { none }
}

// What an end line says.
data End { count: Int, checksum: Int? }

fn read_end(line: Str) -> End? {
  claim if result is not none { is_end_line(line) }
  claim every end: End {
    if line == end_line(end.count, end.checksum) { result == end }
  }

  var rest = try (try line.strip_prefix("end (")).strip_suffix(")")
  count = read_number(edit rest, " held") catch _ { return none }
  if rest.is_empty() { return End { count, checksum: none } }
  End { count, checksum: try (try rest.strip_prefix(", checksum ")).to_int() }
}

fn read_report(line: Str) -> Report fails LoadProblem {
  claim every report: Report {
    if is_line_of(line, report) { succeeds and result == report }
  }

  var rest = line.strip_prefix("id ") else fail :bad_report
  number = read_number(edit rest, ": ")
  start = read_number(edit rest, "..")
  end = read_number(edit rest, " = ")
  total = read_number(edit rest, " ")
  source = unquote(rest) else fail :bad_label
  range = Range(start, end) catch backward { fail :backward_range(backward) }
  Report { id: ReportId { number }, range, total, source }
}

// Takes a number, and the separator that follows it, off the start of a text.
fn read_number(edit rest: Str, separator: Str) -> Int fails LoadProblem {
  proved require separator.size > 0 and not is_in_numbers(separator[0])
  claim every number: Int {
    spec start = signed_decimal(number) + separator
    if start.is_prefix_of(old rest) {
      succeeds and result == number and rest == (old rest).bytes[start.size..]
    }
  } by {
    number_ends_at(old rest, number, separator)
  }

  (digits, after) = rest.cut_text(separator)
  rest = after else fail :bad_report
  digits.to_int() else fail :bad_report
}

// The claims above are written in terms of these definitions.

// Whether two sequences hold the same reports under the same ids, and would give the same id next.
pub spec fn Sequence.holds_the_same_as(self, other: Sequence) -> Bool {
  @ids_given() == other.ids_given() and every id: ReportId { @report(id) == other.report(id) }
}

// Whether a text has the lines that a sequence is saved as, in either layout.
pub spec fn Sequence.is_saved_as(self, text: [u8]) -> Bool {
  any saved: Saved {
    @is_listed_in(saved) and are_lines_of(text.line_list(), saved)
  }
}

spec fn Sequence.is_listed_in(self, saved: Saved) -> Bool {
  saved.last_id == @last_id
    and has_rising_ids(saved)
    and (every report in saved.reports { @report(report.id) == report })
    and every _, report in @ledger.network.reports { saved.reports.has(report) }
}

spec fn has_rising_ids(saved: Saved) -> Bool {
  spec reports = saved.reports
  saved.last_id >= 0
    and (every report in reports { 1 <= report.id.number <= saved.last_id })
    and every at in 1..reports.size { reports[at - 1].id.number < reports[at].id.number }
}

spec fn are_lines_of(lines: [[u8]], saved: Saved) -> Bool {
  spec count = saved.reports.size
  lines.size == count + 3
    and start_lines_of(lines, saved, count)
    and lines[count + 2] == end_line(count, checksum_due(lines[..count + 2]))
}

// Whether some lines are in the layout that has a checksum.
pub spec fn is_guarded(lines: [[u8]]) -> Bool { lines.size > 0 and lines[0] == heading }

// The checksum that belongs in the end line below some lines.
spec fn checksum_due(above: [[u8]]) -> Int? {
  if above.size > 0 and above[0] == unguarded_heading { return none }
  Int(crc.crc32_of(0, joined(above)))
}

spec fn joined(lines: [[u8]]) -> [u8] { lines.flat_map(line => line + "\n") }

// Whether some lines begin as the saved text does, up to this many reports.
spec fn start_lines_of(lines: [[u8]], saved: Saved, count: Int) -> Bool {
  0 <= count <= saved.reports.size
    and lines.size >= count + 2
    and (lines[0] == heading or lines[0] == unguarded_heading)
    and lines[1] == ids_given_line(saved.last_id)
    and every at in 0..count { is_line_of(lines[at + 2], saved.reports[at]) }
}

spec fn ids_given_line(count: Int) -> [u8] { "ids given: ".bytes + signed_decimal(count) }

spec fn end_line(count: Int, checksum: Int?) -> [u8] {
  spec start = "end (".bytes + signed_decimal(count) + " held"
  if checksum is some(sum) {
    start + ", checksum " + signed_decimal(sum) + ")"
  } else {
    start + ")"
  }
}

spec fn is_line_of(line: [u8], report: Report) -> Bool {
  spec start = before_label(report)
  start.is_prefix_of(line) and is_quoted(line[start.size..], report.source)
}

spec fn before_label(report: Report) -> [u8] {
  "id ".bytes
    + signed_decimal(report.id.number)
    + ": "
    + signed_decimal(report.range.start)
    + ".."
    + signed_decimal(report.range.end)
    + " = "
    + signed_decimal(report.total)
    + " "
}

// Whether every line ends with just a line feed.
pub spec fn has_whole_lines(text: [u8]) -> Bool {
  not text.has('\r') and (text.size == 0 or text[text.size - 1] == '\n')
}

// Whether a text's end line has a checksum, and the lines above it have another. Saved text has no
// byte order mark, so this leaves those out.
pub spec fn is_unlike_its_checksum(text: [u8]) -> Bool {
  spec lines = text.line_list()
  lines.size > 0 and not lines[0].starts_with("\u{feff}") and any end: End {
    end.checksum is not none
      and lines[lines.size - 1] == end_line(end.count, end.checksum)
      and end.checksum != checksum_due(lines[..lines.size - 1])
  }
}

// Whether a text's last line looks like an end line, which may have half of a CR LF after it.
pub spec fn has_end_line(text: [u8]) -> Bool {
  text.line_list().last() is some(last)
    and (is_end_line(last) or (text.ends_with("\r") and is_end_line(last[..max(last.size - 1, 0)])))
}

spec fn is_end_line(line: [u8]) -> Bool {
  line.size > 0 and line[0] == 'e' and line[line.size - 1] == ')'
}
