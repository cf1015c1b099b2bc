// Reports that are offered, and how an answer refers to them alongside those that are held.
import ./report { Range, Report, ReportId, Sign, report_text }

// A report that isn't held, and so has no id.
pub data Offer { range: Range, total: Int, source: Text }

// Which report is meant: one that's held, or the one at this index of the caller's list.
pub type Origin = held(ReportId) | offered(Size)

pub Origin is Shown {
  fn text(self) -> Text {
    match self {
      :held(id) => "id {id.number}"
      :offered(place) => "{ordinal(place + 1)} offered"
    }
  }
}

fn ordinal(number: Int) -> Text { "{number}{ordinal_suffix(number / 10 % 10, number % 10)}" }

table ordinal_suffix(tens: Int, units: Int) -> Str {
  1 | _ => "th"
  _ | 1 => "st"
  _ | 2 => "nd"
  _ | 3 => "rd"
  _ | _ => "th"
}

// A report that may be either held or offered.
pub data Citation { origin: Origin, range: Range, total: Int, source: Text }

pub Citation is Shown {
  fn text(self) -> Text { report_text(@range, @total, @source, name: @origin.text()) }
}

pub fn cite_held(report: Report) -> Citation {
  Citation {
    origin: :held(report.id),
    range: report.range,
    total: report.total,
    source: report.source,
  }
}

pub fn Offer.cited(self, place: Size) -> Citation {
  Citation { origin: :offered(place), range: @range, total: @total, source: @source }
}

// A Step of a chain that may have offered reports in it.
pub data CitedStep { sign: Sign, report: Citation }

pub fn CitedStep.from(self) -> Int { @sign.from(@report.range) }
pub fn CitedStep.to(self) -> Int { @sign.to(@report.range) }
pub fn CitedStep.amount(self) -> i128 { @sign.amount(@report.total) }

// Whether the steps lead from one boundary to another, each starting where the last one ended.
pub spec fn is_cited_chain(steps: [CitedStep], from: Int, to: Int) -> Bool {
  if steps.size == 0 { return from == to }
  steps[0].from() == from
    and steps[steps.size - 1].to() == to
    and every i in 1..steps.size { steps[i - 1].to() == steps[i].from() }
}
