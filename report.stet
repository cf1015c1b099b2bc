// Ranges, the reports that give their totals, and the steps of a chain of reports.
import printf { replace_control_chars }

// The entries from start up to, but not including, end. The two numbers are boundaries: boundary n
// lies just before entry n.
pub data Range { start: Int, end: Int } where start <= end

pub data BackwardRange { start: Int, end: Int }

pub fn Range.new(start: Int, end: Int) -> Range fails BackwardRange {
  claim fails == (end < start)
  claim if succeeds { result.start == start and result.end == end }

  if end < start { fail BackwardRange { start, end } }
  Range { start, end }
}

// The number of entries, which may be too large for an Int.
pub fn Range.size(self) -> i128 { i128(@end) - @start }

pub Range is Shown {
  fn text(self) -> Text { "{@start}..{@end}" }
}

pub BackwardRange is Shown {
  fn text(self) -> Text { "the range {@start}..{@end} ends before it starts" }
}

// Each sequence numbers its reports from 1, and never uses a number again.
pub data ReportId { number: Int }

pub data Report { id: ReportId, range: Range, total: Int, source: Text }

// Always shows one line, so that a label can't pass for another step of a chain.
pub Report is Shown {
  fn text(self) -> Text { "{@range} = {@total} ({replace_control_chars(@source)})" }
}

pub type Sign = plus | minus

// A report's part in a chain. Adding it leads from its start to its end, and subtracting it leads
// back.
pub data Step { sign: Sign, report: Report }

pub fn Step.from(self) -> Int {
  if @sign is :plus { @report.range.start } else { @report.range.end }
}

pub fn Step.to(self) -> Int {
  if @sign is :plus { @report.range.end } else { @report.range.start }
}

// What this step adds to the chain's total.
pub fn Step.amount(self) -> i128 {
  if @sign is :plus { i128(@report.total) } else { -i128(@report.total) }
}

// Whether the steps lead from one boundary to another, each starting where the last one ended.
pub spec fn is_chain(steps: [Step], from: Int, to: Int) -> Bool {
  if steps.size == 0 { return from == to }
  steps[0].from() == from
    and steps[steps.size - 1].to() == to
    and every i in 1..steps.size { steps[i - 1].to() == steps[i].from() }
}
