import json

expect quote("") == `""`
expect quote(" Zähler 電気 19% ") == `" Zähler 電気 19% "`
expect quote("a\n\r\t\"b\\") == `"a\n\r\t\"b\\"`
expect quote("\u{0}\u{1b}\u{85}\u{2028}\u{202e}") == `"\u0000\u001b\u0085\u2028\u202e"`
expect unquote(`"\u00E4\u00e4"`) == "ää"
expect unquote("\"a\tb\"") == "a\tb"

test "a label reads back exactly, here and as JSON" (start: Text, end: Text) {
  label = start + each("", "\\", "\"", `\u0041`, "\r\n", "\u{feff}", "\u{10fe80}") + end
  expect unquote(quote(label)) == label
  expect json.try_decode<Text>(quote(label)) == label
}

test "each character reads back, and none is left to break or hide a line" {
  label = Text.from_chars(List.filled_by(0x1_0100, code => Char.of(u32(code))).filter_map(c => c))
  expect unquote(quote(label)) == label
  expect not quote(label).char_list().any(c => c.is_unsafe_to_print())
}

test "only one whole label in quotes is read" {
  expect unquote(each("", `"`, "a", `"a`, `a"`, `"a"b"`, `"a" `, ` "a"`)) is none
}

test "an unknown or unfinished escape isn't read" {
  expect unquote(each(`"\"`, `"\x"`, `"\u"`, `"\u004"`, `"\u00g1"`, `"\u+041"`, `"\ud800"`)) is none
}
