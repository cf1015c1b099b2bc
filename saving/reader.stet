// Reads what a saved text says, or finds the first line that isn't in the layout.
part of totals

// What a whole text says. Its checksum may be wrong, and its reports may not agree.
data Contents { layout: Layout, saved: Saved, checksum: Int? }

fn read_contents(lines: Lines) -> Contents fails LoadError {
  spec written = lines.all.map(line => line.bytes)
  claim if succeeds {
    has_rising_ids(result.saved)
      and written.size >= 3
      and written[0] == result.layout.heading
      and states_checksum(written[written.size - 1], result.checksum)
  }

  claim every saved: Saved {
    if has_rising_ids(saved) and are_lines_of(written, saved) {
      succeeds
        and result.saved == saved
        and result.checksum == checksum_due(written[..written.size - 1])
    }
  }

  var reader = Reader {}
  for at, line in lines.all {
    invariant reader.has_read(written, at)
    invariant every saved: Saved {
      if has_rising_ids(saved) and are_lines_of(written, saved) { reader.is_reading(saved, at) }
    }

    reader.read(line) catch problem {
      if may_be_cut(line, lines.break_after(at), problem) { break }
      fail LoadError { line: at + 1, problem }
    }
  }

  // A text is cut short if it runs out before its end line has been read.
  reader.finish() else fail LoadError { line: lines.stopping_line(), problem: :cut_short }
}

// Whether a line that couldn't be read may be just the start of a good one.
fn may_be_cut(line: Str, line_break: LineBreak, problem: LoadProblem) -> Bool {
  line_break is not :whole and match problem {
    :bad_heading =>
      line_break is :missing and Layout.all.any(layout => layout.heading.starts_with(line))
    // Outside a label, only a whole end line has a closing parenthesis.
    :bad_ids_given | :bad_report => not line.has(')')
    :bad_label => true
    else => false
  }
}

// What the lines so far have said, in the order that they say it.
type Reader {
  layout: Layout? = none,
  last_id: Int? = none,
  reports: List<Report> = [],
  end: End? = none,
}

fn Reader.read(edit self, line: Str) fails LoadProblem {
  if @layout is none {
    @layout = Layout.all.first_where(layout => layout.heading == line) else fail :bad_heading
    return
  }

  last_id = @last_id else {
    @last_id = read_ids_given(line) else fail :bad_ids_given
    return
  }

  if @end is not none { fail :text_after_end }
  if read_end(line) is some(end) {
    if end.count != @reports.size { fail :wrong_count(end.count, @reports.size) }
    @end = end
    return
  }

  report = read_report(line)
  if report.id.number <= (@reports.last()?.id.number else 0) { fail :id_out_of_order(report.id) }
  if report.id.number > last_id { fail :id_not_given(report.id) }
  @reports.push(report)
}

// Returns none if the end line hasn't been read.
fn Reader.finish(take self) -> Contents? {
  checksum = (try @end).checksum
  Contents {
    layout: try @layout,
    saved: Saved { last_id: try @last_id, reports: @reports },
    checksum,
  }
}

fn read_ids_given(line: Str) -> Int? {
  claim if result is some(count) { count >= 0 }
  claim every count: Int {
    if count >= 0 and line == ids_given_line(count) { result == count }
  }

  count = try (try line.strip_prefix("ids given: ")).to_int()
  if count >= 0 { count } else { none }
}

fn read_end(line: Str) -> End? {
  claim if result is not none { is_end_line(line) }
  claim every end: End {
    if line == end_line(end.count, end.checksum) { result == end }
  }

  var rest = try (try line.strip_prefix("end (")).strip_suffix(")")
  count = read_number(edit rest, " held") catch _ { return none }
  if rest.is_empty() { return End { count, checksum: none } }
  End { count, checksum: try (try rest.strip_prefix(", checksum ")).to_int() }
}

fn read_report(line: Str) -> Report fails LoadProblem {
  claim every report: Report {
    if is_line_of(line, report) { succeeds and result == report }
  }

  var rest = line.strip_prefix("id ") else fail :bad_report
  number = read_number(edit rest, ": ")
  start = read_number(edit rest, "..")
  end = read_number(edit rest, " = ")
  total = read_number(edit rest, " ")
  source = unquote(rest) else fail :bad_label
  range = Range(start, end) catch backward { fail :backward_range(backward) }
  Report { id: ReportId { number }, range, total, source }
}

// Takes a number, and the separator that follows it, off the start of a text.
fn read_number(edit rest: Str, separator: Str) -> Int fails LoadProblem {
  proved require separator.size > 0 and not is_in_numbers(separator[0])
  claim every number: Int {
    spec start = signed_decimal(number) + separator
    if start.is_prefix_of(old rest) {
      succeeds and result == number and rest == (old rest).bytes[start.size..]
    }
  } by {
    number_ends_at(old rest, number, separator)
  }

  (digits, after) = rest.cut_text(separator)
  rest = after else fail :bad_report
  digits.to_int() else fail :bad_report
}
