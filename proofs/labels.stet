// Why a label reads back. These work on code points.
part of labels

spec fn codes(chars: [Char]) -> [Int] { chars.map(c => Int(u32(c))) }

spec fn escaped_all(label: [Int]) -> [Int] { label.flat_map(code => escaped(code)) }

spec fn escaped(code: Int) -> [Int] {
  if code == '"' or code == '\\' { return ['\\', code] }
  if code == '\n' { return ['\\', 'n'] }
  if code == '\r' { return ['\\', 'r'] }
  if code == '\t' { return ['\\', 't'] }
  if 0 <= code <= 0xffff and Char.of(u32(code)) is some(c) and c.is_unsafe_to_print() {
    return ['\\', 'u', hex(code / 4096), hex(code / 256 % 16), hex(code / 16 % 16), hex(code % 16)]
  }

  [code]
}

spec fn hex(value: Int) -> Int {
  if value < 10 { '0' + value } else { 'a' + value - 10 }
}

// Whether the start of a label has been read, and what's left spells the rest of it.
spec fn is_partly_read(label: [Int], done: [Int], rest: [Int]) -> Bool {
  done.is_prefix_of(label) and rest == escaped_all(label[done.size..])
}

spec fn next_is_read(label: [Int], done: [Int], rest: [Char]) -> Bool {
  any c: Char {
    escaped(Int(c)).is_prefix_of(codes(rest))
      and is_partly_read(label, done + [Int(c)], codes(rest[escaped(Int(c)).size..]))
  }
}

proof fn one_more_is_read(label: Text, done: [Int], rest: [Char]) {
  require is_partly_read(utf8_chars(label), done, codes(rest)), rest.size > 0
  claim next_is_read(utf8_chars(label), done, rest)

  spec left = utf8_chars(label)[done.size..]
  prove escaped_all(left) == escaped(left[0]) + escaped_all(left[1..])
  codes_are_chars(label)  // So the next code point is a Char.
}

proof fn codes_are_chars(text: [u8]) {
  claim every code in utf8_chars(text) { 0 <= code < 0xd800 or 0xdfff < code < 0x11_0000 }
}

proof fn all_is_read(label: Text, done: Text) {
  require is_partly_read(utf8_chars(label), utf8_chars(done), [])
  claim done == label

  utf8_back(label, done)
}

// A label can't end its line early.
pub proof fn quoted_is_one_line(text: [u8], label: [u8]) {
  require is_quoted(text, label)
  claim not text.has('\n') and not text.has('\r')

  escapes_break_no_line(utf8_chars(label))
}

proof fn escapes_break_no_line(label: [Int]) {
  claim every code in escaped_all(label) { code != '\n' and code != '\r' }
}
