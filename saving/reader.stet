// Reads what a saved text says, or finds the first line that isn't in the layout.
part of totals

// A carriage return at the very end is what's left of a CR LF, and isn't a part of the last line.
fn lines_of(text: Str) -> List<Str> {
  var lines = text.lines()
  if text.ends_with("\r") and lines.pop() is some(last) { lines.push(last.trim_suffix("\r")) }
  lines
}

// Whatever follows the last line break may be just the start of a good line.
fn allowing_for_cut(text: Str, error: LoadError) -> LoadError {
  last_line = text.count("\n") + 1
  (_, after_last_break) = text.cut_last('\n')
  unfinished = after_last_break else text.trim_prefix("\u{feff}")
  is_cut = error.line >= last_line and match error.problem {
    :bad_heading => heading.starts_with(unfinished) or unguarded_heading.starts_with(unfinished)
    // Outside a label, only a whole end line has a closing parenthesis.
    :bad_ids_given | :bad_report => not unfinished.has(')')
    :cut_short | :bad_label => true
    else => false
  }

  if is_cut { LoadError { line: last_line, problem: :cut_short } } else { error }
}

fn read_lines(lines: [Str]) -> Saved fails LoadError {
  spec written = lines.map(line => line.bytes)
  claim if succeeds {
    has_rising_ids(result) and lines.size >= 3 and is_end_line(lines[lines.size - 1])
  }

  claim every saved: Saved {
    if has_rising_ids(saved) and are_lines_of(written, saved) { succeeds and result == saved }
  }

  first = line_at(lines, 1)
  if first != heading and first != unguarded_heading {
    fail LoadError { line: 1, problem: :bad_heading }
  }

  last_id = read_ids_given(line_at(lines, 2))
    else fail LoadError { line: 2, problem: :bad_ids_given }

  var reports = List<Report>()
  for line in first_report_line..lines.size + 1 {
    invariant reports.size == line - first_report_line
      and has_rising_ids(Saved { last_id, reports })
    invariant every saved: Saved {
      if has_rising_ids(saved) and are_lines_of(written, saved) {
        last_id == saved.last_id and reports.is_prefix_of(saved.reports) and line <= lines.size
      }
    }

    if read_end(lines[line - 1]) is some(End { count, .. }) {
      if count != reports.size {
        fail LoadError { line, problem: :wrong_count(count, reports.size) }
      }

      if line < lines.size { fail LoadError { line: line + 1, problem: :text_after_end } }
      return Saved { last_id, reports }
    }

    report = read_report(lines[line - 1]) catch problem { fail LoadError { line, problem } }
    id = report.id
    if id.number <= (reports.last()?.id.number else 0) {
      fail LoadError { line, problem: :id_out_of_order(id) }
    }

    if id.number > last_id { fail LoadError { line, problem: :id_not_given(id) } }
    reports.push(report)
  }

  fail LoadError { line: lines.size + 1, problem: :cut_short }
}

fn line_at(lines: [Str], line: Size) -> Str fails LoadError {
  lines.get(line - 1) else fail LoadError { line, problem: :cut_short }
}

fn read_ids_given(line: Str) -> Int? {
  claim if result is some(count) { count >= 0 }
  claim every count: Int {
    if count >= 0 and line == ids_given_line(count) { result == count }
  }

  count = try (try line.strip_prefix("ids given: ")).to_int()
  if count >= 0 { count } else { none }
}

// What an end line says.
data End { count: Int, checksum: Int? }

fn read_end(line: Str) -> End? {
  claim if result is not none { is_end_line(line) }
  claim every end: End {
    if line == end_line(end.count, end.checksum) { result == end }
  }

  var rest = try (try line.strip_prefix("end (")).strip_suffix(")")
  count = read_number(edit rest, " held") catch _ { return none }
  if rest.is_empty() { return End { count, checksum: none } }
  End { count, checksum: try (try rest.strip_prefix(", checksum ")).to_int() }
}

fn read_report(line: Str) -> Report fails LoadProblem {
  claim every report: Report {
    if is_line_of(line, report) { succeeds and result == report }
  }

  var rest = line.strip_prefix("id ") else fail :bad_report
  number = read_number(edit rest, ": ")
  start = read_number(edit rest, "..")
  end = read_number(edit rest, " = ")
  total = read_number(edit rest, " ")
  source = unquote(rest) else fail :bad_label
  range = Range(start, end) catch backward { fail :backward_range(backward) }
  Report { id: ReportId { number }, range, total, source }
}

// Takes a number, and the separator that follows it, off the start of a text.
fn read_number(edit rest: Str, separator: Str) -> Int fails LoadProblem {
  proved require separator.size > 0 and not is_in_numbers(separator[0])
  claim every number: Int {
    spec start = signed_decimal(number) + separator
    if start.is_prefix_of(old rest) {
      succeeds and result == number and rest == (old rest).bytes[start.size..]
    }
  } by {
    number_ends_at(old rest, number, separator)
  }

  (digits, after) = rest.cut_text(separator)
  rest = after else fail :bad_report
  digits.to_int() else fail :bad_report
}
