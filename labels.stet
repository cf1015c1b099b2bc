// Writes any label on one line, in quotes, and reads it back. The escapes are some of JSON's.

// Whatever could break the line or hide a part of it is escaped, and other characters stay legible.
pub fn quote(label: Str) -> Text {
  var text = "\""
  for c in label.char_list() { add_escaped(edit text, c) }
  text.push('"')
  text
}

fn add_escaped(edit text: Text, c: Char) {
  code = Int(c)
  if escape_letter(c) is some(letter) {
    text.push('\\')
    text.push_char(letter)
  } else if c.is_unsafe_to_print() and code <= 0xffff {
    text.add("\\u")
    text.push_char(hex_digit(code / 4096))
    text.push_char(hex_digit(code / 256 % 16))
    text.push_char(hex_digit(code / 16 % 16))
    text.push_char(hex_digit(code % 16))
  } else {
    text.push_char(c)
  }
}

table escape_letter(c: Char) -> Char? {
  '"'  => '"'
  '\\' => '\\'
  '\n' => 'n'
  '\r' => 'r'
  '\t' => 't'
  else => none
}

fn hex_digit(value: Int) -> Char {
  require 0 <= value < 16

  Char(u8(if value < 10 { value + '0' } else { value - 10 + 'a' }))
}

// Returns none unless all of the text is one label in quotes. It accepts a character that `quote`
// would have escaped, so that old texts still load if more characters come to count as unsafe.
pub fn unquote(text: Str) -> Text? {
  chars = text.char_list()
  if chars.size < 2 or chars[0] != '"' or chars[chars.size - 1] != '"' { return none }

  var label = "", rest = chars[1..chars.size - 1]
  while not rest.is_empty() {
    (c, width) = try read_char(rest)
    label.push_char(c)
    rest = rest[width..]
  }

  label
}

// Returns a label's next character, and how many characters it's written with.
fn read_char(written: [Char]) -> (Char, Size)? {
  match written {
    ['\\', 'u', a, b, c, d, ..] => {
      high = (try a.to_digit(16)) * 16 + (try b.to_digit(16))
      low = (try c.to_digit(16)) * 16 + (try d.to_digit(16))
      (try Char.of(u32(high * 256 + low)), 6)
    }
    ['\\', 'n', ..] => ('\n', 2)
    ['\\', 'r', ..] => ('\r', 2)
    ['\\', 't', ..] => ('\t', 2)
    ['\\', '"', ..] => ('"', 2)
    ['\\', '\\', ..] => ('\\', 2)
    ['\\', ..] | ['"', ..] | [] => none
    [c, ..] => (c, 1)
  }
}
