// Turns a sequence into text.
part of totals

// Returns the sequence as text, with a line for each report that's held.
pub fn Sequence.save(self) -> Text {
  claim never panics
  claim @is_saved_as(result) and has_whole_lines(result) and is_guarded(result.bytes.line_list())

  write_saved(Saved { last_id: @last_id, reports: @reports() })
}

fn write_saved(saved: Saved) -> Text {
  claim are_lines_of(result.bytes.line_list(), saved) and has_whole_lines(result)
  claim is_guarded(result.bytes.line_list())

  var text = ""
  add_line(edit text, Layout.two.heading)

  // The last id may have been withdrawn, and still mustn't be given again.
  proof number_is_plain(saved.last_id)
  add_line(edit text, "ids given: {saved.last_id}")
  for at, report in saved.reports {
    invariant has_whole_lines(text) and text.bytes.line_list().size == at + 2
    invariant start_lines_of(text.bytes.line_list(), saved, at)
    invariant is_guarded(text.bytes.line_list())

    add_line(edit text, report_line(report))
  }

  // This line shows that none of the text has been lost or changed.
  checksum = Int(crc.crc32(0, text))
  proof lines_join_up(text)
  add_line(edit text, "end ({saved.reports.size} held, checksum {checksum})")
  text
}

fn add_line(edit text: Text, line: Str) {
  proved require has_whole_lines(text) and is_one_line(line)
  claim has_whole_lines(text)
    and text.bytes.line_list() == (old text).bytes.line_list() + [line.bytes]

  text.add(line)
  text.push('\n')
}

fn report_line(report: Report) -> Text {
  claim is_line_of(result, report) and is_one_line(result)

  Report { id, range, total, source } = report
  label = quote(source)
  proof quoted_is_one_line(label, source)
  proof numbers_are_plain(report)
  "id {id.number}: {range.start}..{range.end} = {total} {label}"
}
