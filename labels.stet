// Writes any label on one line, in quotes, and reads it back. The escapes are some of JSON's.

part proofs/labels

// The characters that are written as a backslash and a letter.
table Escape      | meant: Char | letter: Char {
  quotation_mark  | '"'         | '"'
  backslash       | '\\'        | '\\'
  line_feed       | '\n'        | 'n'
  carriage_return | '\r'        | 'r'
  tab             | '\t'        | 't'
}

fn letter_for(c: Char) -> Char? { Escape.all.first_where(escape => escape.meant == c)?.letter }

fn meant_by(letter: Char) -> Char? {
  Escape.all.first_where(escape => escape.letter == letter)?.meant
}

// Whatever could break the line or hide a part of it is escaped, and other characters stay legible.
pub fn quote(label: Str) -> Text {
  claim is_quoted(result, label)

  var text = "\""
  chars = label.char_list()
  for at, c in chars {
    invariant utf8_chars(text) == [Int('"')] + escaped_all(utf8_chars(label)[..at])

    add_escaped(edit text, c)
  }

  text.push('"')
  text
}

fn add_escaped(edit text: Text, c: Char) {
  claim utf8_chars(text) == utf8_chars(old text) + escaped(Int(c))

  code = Int(c)
  if letter_for(c) is some(letter) {
    text.push('\\')
    text.push_char(letter)
  } else if c.is_unsafe_to_print() and code <= 0xffff {
    // Four hex digits go no higher. The only unsafe characters above that are the private-use ones
    // that stand for a file name's invalid bytes, and those can't break or hide a line.
    text.add("\\u")
    text.push_char(hex_digit(code / 4096))
    text.push_char(hex_digit(code / 256 % 16))
    text.push_char(hex_digit(code / 16 % 16))
    text.push_char(hex_digit(code % 16))
  } else {
    text.push_char(c)
  }
}

fn hex_digit(value: Int) -> Char {
  require 0 <= value < 16

  Char(u8(if value < 10 { value + '0' } else { value - 10 + 'a' }))
}

// Returns none unless all of the text is one label in quotes. It accepts a character that `quote`
// would have escaped, so that old texts still load if more characters come to count as unsafe.
pub fn unquote(text: Str) -> Text? {
  claim every meant: Text {
    if is_quoted(text, meant) { result == meant }
  }

  chars = text.char_list()
  if chars.size < 2 or chars[0] != '"' or chars[chars.size - 1] != '"' { return none }

  var label = "", rest = chars[1..chars.size - 1]
  while not rest.is_empty() {
    invariant every meant: Text {
      if is_quoted(text, meant) {
        is_partly_read(utf8_chars(meant), utf8_chars(label), codes(rest))
      }
    }

    prove every meant: Text {
      if is_quoted(text, meant) { next_is_read(utf8_chars(meant), utf8_chars(label), rest) }
    } by {
      one_more_is_read(meant, utf8_chars(label), rest)
    }

    (c, width) = try read_char(rest)
    label.push_char(c)
    rest = rest[width..]
  }

  prove every meant: Text {
    if is_quoted(text, meant) { label == meant }
  } by {
    all_is_read(meant, label)
  }

  label
}

// Returns a label's next character, and how many characters it's written with.
fn read_char(written: [Char]) -> (Char, Size)? {
  claim every meant: Char {
    if escaped(Int(meant)).is_prefix_of(codes(written)) {
      result is some((found, width)) and found == meant and width == escaped(Int(meant)).size
    }
  }

  match written {
    ['\\', 'u', a, b, c, d, ..] => {
      high = (try a.to_digit(16)) * 16 + (try b.to_digit(16))
      low = (try c.to_digit(16)) * 16 + (try d.to_digit(16))
      (try Char.of(u32(high * 256 + low)), 6)
    }
    ['\\', letter, ..] => (try meant_by(letter), 2)
    ['\\', ..] | ['"', ..] | [] => none
    [c, ..] => (c, 1)
  }
}

// The claims above are written in terms of these definitions.

// Whether a text is the way that a label is written.
pub spec fn is_quoted(text: [u8], label: [u8]) -> Bool {
  is_utf8(text) and utf8_chars(text) == [Int('"')] + escaped_all(utf8_chars(label)) + [Int('"')]
}
