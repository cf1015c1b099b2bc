// Splits a text into lines. Nothing else has to know about line endings or a byte order mark.

// How much of its line break a line has. A lone CR at the end of the text is half of a CR LF.
pub type LineBreak = whole | half | missing

// The lines don't include their line breaks or the mark. Each but the last has a whole line break.
pub type Lines { pub readonly all: List<Str>, last_break: LineBreak }

pub fn Lines.new(text: Str) -> Lines {
  spec raw = text.bytes.line_list()
  claim if raw.last() is some(last)
      and not last.ends_with("\r")
      and not raw[0].starts_with("\u{feff}") {
    result.all.map(line => line.bytes) == raw
  }

  var all = text.lines()
  if text.ends_with("\r") and all.pop() is some(last) {
    all.push(last.trim_suffix("\r"))
    return Lines { all, last_break: :half }
  }

  Lines { all, last_break: if all.is_empty() or text.ends_with("\n") { :whole } else { :missing } }
}

// Returns the line break of the line at an index.
pub fn Lines.break_after(self, at: Size) -> LineBreak {
  if at == @all.size - 1 { @last_break } else { :whole }
}

// Returns the line on which the text stops, counting from 1. After a whole line break, that's a
// line that hasn't been begun.
pub fn Lines.stopping_line(self) -> Int {
  if @last_break is :whole { @all.size + 1 } else { @all.size }
}
