// Why saved text splits into the lines that were written, and what's left of those once it's cut.
part of totals

spec fn is_one_line(line: [u8]) -> Bool { not line.has('\n') and not line.has('\r') }

spec fn is_in_numbers(c: u8) -> Bool { c == '-' or '0' <= c <= '9' }

proof fn number_is_plain(number: Int) {
  claim every c in signed_decimal(number) { is_in_numbers(c) }
}

proof fn numbers_are_plain(report: Report) { claim is_one_line(before_label(report)) }

proof fn number_ends_at(text: Str, number: Int, separator: Str) {
  spec size = signed_decimal(number).size

  require separator.size > 0, not is_in_numbers(separator[0])
  require (signed_decimal(number) + separator).is_prefix_of(text)

  claim appears_at(text, separator, size)
  claim text.bytes.is_boundary(size) and text.bytes.is_boundary(size + separator.size)
  claim every at in 0..size { not appears_at(text, separator, at) }

  number_is_plain(number)
  utf8_match(text, separator, size)
}

// Whether a line looks like an end line, and has this checksum if it's written as `save` would.
spec fn states_checksum(line: [u8], checksum: Int?) -> Bool {
  is_end_line(line) and every end: End {
    if line == end_line(end.count, end.checksum) { end.checksum == checksum }
  }
}

// What's known of a reader that has taken this many of any lines.
spec fn Reader.has_read(self, lines: [[u8]], count: Int) -> Bool {
  0 <= count <= lines.size
    and (if @layout is some(layout) {
      count > 0 and lines[0] == layout.heading
    } else {
      count == 0
    })
    and (if @last_id is some(last_id) {
      count == 2 + @reports.size + Int(@end is not none)
        and has_rising_ids(Saved { last_id, reports: @reports })
    } else {
      count < 2 and @reports.is_empty() and @end is none
    })
    and if @end is some(end) { states_checksum(lines[count - 1], end.checksum) }
}

// What more is known if those lines are a saved sequence's.
spec fn Reader.is_reading(self, saved: Saved, count: Int) -> Bool {
  (@last_id else saved.last_id) == saved.last_id
    and @reports.is_prefix_of(saved.reports)
    and (@end is not none) == (count == saved.reports.size + 3)
}

proof fn lines_join_up(text: [u8]) {
  require has_whole_lines(text)
  decreases text.size
  claim joined(text.line_list()) == text

  if text.size > 0 { lines_join_up(text[text.find_or_end('\n') + 1..]) }
}

// Cutting a text leaves its first lines, the last of which may be shorter.
proof fn lines_left(whole: [u8], size: Int) {
  spec (left, lines) = (whole[..size].line_list(), whole.line_list())

  require has_whole_lines(whole), 0 < size <= whole.size
  decreases whole.size

  claim 0 < left.size <= lines.size and left[left.size - 1].is_prefix_of(lines[left.size - 1])
  claim if size < whole.size - 1 and left.size == lines.size {
    left[left.size - 1].size < lines[left.size - 1].size
  }

  spec end = whole.find_or_end('\n')
  if size > end + 1 { lines_left(whole[end + 1..], size - end - 1) }
}

// Only the last line of a saved text starts like an end line, and only all of it finishes like one.
pub proof fn Sequence.cut_loses_end_line(self, text: [u8], size: Int) {
  require @is_saved_as(text), has_whole_lines(text), 0 <= size < text.size - 1
  claim not has_end_line(text[..size])

  if size > 0 { lines_left(text, size) }
}

pub proof fn Sequence.needs_no_final_break(self, text: [u8]) {
  require @is_saved_as(text), has_whole_lines(text)
  claim text.size > 0 and @is_saved_as(text[..text.size - 1])

  without_final_break(text)
}

proof fn without_final_break(text: [u8]) {
  require has_whole_lines(text), text.line_list().last() is some(last) and last.size > 0
  decreases text.size
  claim text[..text.size - 1].line_list() == text.line_list()

  spec end = text.find_or_end('\n')
  if end < text.size - 1 { without_final_break(text[end + 1..]) }
}

proof fn starts_with_first_line(text: [u8]) {
  require text.size > 0
  claim text.line_list().size > 0 and text.line_list()[0].is_prefix_of(text)
}

// The changed text has the same end line, and the checksum of what's above that has changed.
pub proof fn Sequence.checksum_shows_change(self, text: [u8], at: Int, byte: u8) {
  require @is_saved_as(text), has_whole_lines(text), is_guarded(text.line_list())
  require 0 <= at < text.size, text[at] != '\n', text[at..text.size - 1].has('\n')
  require byte != text[at], byte != '\r'
  claim is_unlike_its_checksum(text.with_item_at(at, byte))

  spec lines = text.line_list()
  spec (above, last) = (joined(lines[..lines.size - 1]), lines[lines.size - 1])
  spec end = End { count: lines.size - 3, checksum: Int(crc.crc32_of(0, above)) }
  prove last == end_line(end.count, end.checksum)

  // The text is its lines joined up, so the changed byte is among those that the checksum covers.
  lines_join_up(text)
  prove text == above + last + "\n"
  prove at < above.size - 1

  spec changed = above.with_item_at(at, byte)
  prove has_whole_lines(changed)
  prove (changed + last + "\n").line_list() == changed.line_list() + [last]
  lines_join_up(changed)
  crc.crc32_shows_change(0, above, at, byte)
  prove end.checksum != checksum_due(changed.line_list())
  spec after = text.with_item_at(at, byte).line_list()
  prove after[..after.size - 1] == changed.line_list() and after[after.size - 1] == last

  // One byte can't turn the heading's start into a byte order mark.
  starts_with_first_line(text)
  prove text[0] == 's' and text[1] == 'e'
}
