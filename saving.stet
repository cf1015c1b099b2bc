// Turns a sequence into text, and back. README.md describes the layout.
part of totals

const heading = "sequence known by totals, layout 1"

// Returns the sequence as text, with a line for each report that's held.
pub fn Sequence.save(self) -> Text {
  reports = @reports()

  // The last id may have been withdrawn, and still mustn't be given again.
  var text = "{heading}\nids given: {@last_id}\n"
  for report in reports { text.add("{report_line(report)}\n") }

  // This line shows that none of the text has been lost.
  text.add("end ({reports.size} held)\n")
  text
}

fn report_line(report: Report) -> Text {
  Report { id, range, total, source } = report
  "id {id.number}: {range.start}..{range.end} = {total} {quote(source)}"
}

// Why a text couldn't be loaded. Its lines count from 1.
pub data LoadError { line: Int, problem: LoadProblem }

pub type LoadProblem =
  | cut_short
  | bad_heading
  | bad_ids_given
  | bad_report
  | bad_label
  | backward_range(BackwardRange)
  | id_out_of_order(ReportId)
  | id_not_given(ReportId)
  | wrong_count(stated: Int, found: Size)
  | text_after_end
  | conflict(Conflict)

pub LoadError is Shown {
  fn text(self) -> Text { "line {@line}: {@problem}" }
}

pub LoadProblem is Shown {
  fn text(self) -> Text {
    match self {
      :cut_short => "the text stops before its end line is complete"
      :bad_heading => "expected the heading \"{heading}\""
      :bad_ids_given => `expected the number of ids given, as in "ids given: 3"`
      :bad_report => `expected a report, as in id 1: 0..7 = 70 "label", or the end line`
      :bad_label => "the label isn't in quotes, or has a bad escape or a stray quotation mark"
      :backward_range(range) => "{range}"
      :id_out_of_order(id) => "id {id.number} is out of order, since ids have to rise from 1"
      :id_not_given(id) => "id {id.number} is above the number of ids given"
      :wrong_count(stated, found) => "the end line says {stated} held, but the text has {found}"
      :text_after_end => "there's more text after the end line"
      :conflict(conflict) => "{conflict}"
    }
  }
}

// Makes a sequence from a text that `save` returned. It fails at the first line that isn't in the
// layout, and otherwise at the first report that contradicts those above it.
pub fn Sequence.load(text: Str) -> Sequence fails LoadError {
  saved = read_saved(text)
  var sequence = Sequence()
  for at, report in saved.reports {
    // This skips the ids that were withdrawn, so that `add` gives the report its own.
    sequence.last_id = report.id.number - 1
    _ = sequence.add(report.range, report.total, report.source) catch Conflict(conflict) {
      fail LoadError { line: first_report_line + at, problem: :conflict(conflict) }
    }
  }

  sequence.last_id = saved.last_id
  sequence
}

// What a text says. Its ids rise from 1 to at most the last, but its reports may not agree.
data Saved { last_id: Int, reports: List<Report> }

const first_report_line = 3

fn read_saved(text: Str) -> Saved fails LoadError {
  read_lines(text.lines()) catch LoadError(error) {
    // Whatever follows the last line break may be just the start of a good line.
    last_line = text.count("\n") + 1
    is_cut = error.line >= last_line and match error.problem {
      :bad_heading => heading.starts_with(text)
      :cut_short | :bad_ids_given | :bad_report | :bad_label => true
      else => false
    }

    fail if is_cut { LoadError { line: last_line, problem: :cut_short } } else { error }
  }
}

fn read_lines(lines: [Str]) -> Saved fails LoadError {
  if line_at(lines, 1) != heading { fail LoadError { line: 1, problem: :bad_heading } }
  last_id = read_ids_given(line_at(lines, 2))
    else fail LoadError { line: 2, problem: :bad_ids_given }

  var reports = List<Report>()
  for line in first_report_line..lines.size + 1 {
    if read_end(lines[line - 1]) is some(count) {
      if count != reports.size {
        fail LoadError { line, problem: :wrong_count(count, reports.size) }
      }

      if line < lines.size { fail LoadError { line: line + 1, problem: :text_after_end } }
      return Saved { last_id, reports }
    }

    report = read_report(lines[line - 1]) catch problem { fail LoadError { line, problem } }
    id = report.id
    if id.number <= (reports.last()?.id.number else 0) {
      fail LoadError { line, problem: :id_out_of_order(id) }
    }

    if id.number > last_id { fail LoadError { line, problem: :id_not_given(id) } }
    reports.push(report)
  }

  fail LoadError { line: lines.size + 1, problem: :cut_short }
}

fn line_at(lines: [Str], line: Size) -> Str fails LoadError {
  lines.get(line - 1) else fail LoadError { line, problem: :cut_short }
}

fn read_ids_given(line: Str) -> Int? {
  count = try (try line.strip_prefix("ids given: ")).to_int()
  if count >= 0 { count } else { none }
}

fn read_end(line: Str) -> Int? {
  (try (try line.strip_prefix("end (")).strip_suffix(" held)")).to_int()
}

fn read_report(line: Str) -> Report fails LoadProblem {
  var rest = line.strip_prefix("id ") else fail :bad_report
  number = read_number(edit rest, ": ")
  start = read_number(edit rest, "..")
  end = read_number(edit rest, " = ")
  total = read_number(edit rest, " ")
  source = unquote(rest) else fail :bad_label
  range = Range(start, end) catch backward { fail :backward_range(backward) }
  Report { id: ReportId { number }, range, total, source }
}

// Takes a number, and the separator that follows it, off the start of a text.
fn read_number(edit rest: Str, separator: Str) -> Int fails LoadProblem {
  (digits, after) = rest.cut_text(separator)
  rest = after else fail :bad_report
  digits.to_int() else fail :bad_report
}
