// Ranges, the reports that give their totals, and the steps of a chain of reports.
import printf { replace_control_chars }

// The entries from start up to, but not including, end. The two numbers are boundaries: boundary n
// lies just before entry n.
pub data Range { start: Int, end: Int } where start <= end

pub data BackwardRange { start: Int, end: Int }

pub fn Range.new(start: Int, end: Int) -> Range fails BackwardRange {
  claim fails == (end < start)
  claim if succeeds { result.start == start and result.end == end }

  if end < start { fail BackwardRange { start, end } }
  Range { start, end }
}

// The number of entries, which may be too large for an Int.
pub fn Range.size(self) -> i128 { i128(@end) - @start }

pub Range is Shown {
  fn text(self) -> Text { "{@start}..{@end}" }
}

pub BackwardRange is Shown {
  fn text(self) -> Text { "the range {@start}..{@end} ends before it starts" }
}

// Each sequence numbers its reports from 1, and never uses a number again.
pub data ReportId { number: Int }

pub data Report { id: ReportId, range: Range, total: Int, source: Text }

pub Report is Shown {
  fn text(self) -> Text { report_text(@range, @total, @source) }
}

// Shows a report, after its name if it has one. That's always one line, so that a label can't pass
// for another step of a chain.
pub fn report_text(range: Range, total: Int, source: Str, name: Str = "") -> Text {
  separator = if name.is_empty() { "" } else { ": " }
  "{name}{separator}{range} = {total} ({replace_control_chars(source)})"
}

// Adding a report leads from its start to its end, and subtracting it leads back.
pub type Sign = plus | minus

internal fn Sign.from(self, range: Range) -> Int {
  if self is :plus { range.start } else { range.end }
}

internal fn Sign.to(self, range: Range) -> Int {
  if self is :plus { range.end } else { range.start }
}

internal fn Sign.amount(self, total: Int) -> i128 {
  if self is :plus { i128(total) } else { -i128(total) }
}

// A report's part in a chain.
pub data Step { sign: Sign, report: Report }

pub fn Step.from(self) -> Int { @sign.from(@report.range) }
pub fn Step.to(self) -> Int { @sign.to(@report.range) }

// What this step adds to the chain's total.
pub fn Step.amount(self) -> i128 { @sign.amount(@report.total) }

// Shows a heading, and then each step of a chain on a line of its own.
pub fn chain_text<S>(take heading: Text, steps: [S], show: fn(S) -> (Sign, Text)) -> Text {
  var text = heading
  for step in steps {
    (sign, report) = show(step)
    text.add("\n  {if sign is :plus { "+" } else { "-" }} {report}")
  }

  text
}

// Whether the steps lead from one boundary to another, each starting where the last one ended.
pub spec fn is_chain(steps: [Step], from: Int, to: Int) -> Bool {
  if steps.size == 0 { return from == to }
  steps[0].from() == from
    and steps[steps.size - 1].to() == to
    and every i in 1..steps.size { steps[i - 1].to() == steps[i].from() }
}
