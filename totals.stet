// A sequence of unknown whole numbers, known only by reports of their totals over ranges.
//
// It works out which other totals follow from the reports, and shows how. The entries may have any
// sign, so a total of 0 says nothing about the entries inside it.

pub module

import ./network { Network }
import ./report as reports

pub type Range = reports.Range
pub type BackwardRange = reports.BackwardRange
pub type ReportId = reports.ReportId
pub type Report = reports.Report
pub type Sign = reports.Sign
pub type Step = reports.Step

// A range's total, and the chain of reports that implies it. The chain leads from the range's start
// to its end, and its amounts add up to the total, which may be too large for an Int.
pub data Explanation { range: Range, total: i128, steps: List<Step> }

// Why a report was refused: the others already imply a different total for its range.
pub data Conflict { source: Text, refused_total: Int, implied: Explanation }

pub type Sequence { network: Network, last_id: Int }

pub fn Sequence.new() -> Sequence { Sequence { network: Network(), last_id: 0 } }

// Records a range's total, unless that contradicts the other reports. One that they already imply
// is kept too, since it still counts if they're withdrawn.
pub fn Sequence.add(edit self, range: Range, total: Int, source: Str) -> ReportId fails Conflict {
  if @explain(range) is some(implied) and implied.total != total {
    fail Conflict { source, refused_total: total, implied }
  }

  @last_id += 1
  id = ReportId { number: @last_id }
  @network.insert(Report { id, range, total, source })
  id
}

// Removes a report and returns it, or returns none if it isn't held.
pub fn Sequence.withdraw(edit self, id: ReportId) -> Report? { @network.remove(id) }

// Returns a range's total with as few reports as imply it, or none if it's still unknown.
pub fn Sequence.explain(self, range: Range) -> Explanation? {
  :chain(steps) = @network.route(range.start, range.end) else return none
  Explanation { range, total: steps.sum(step => step.amount()), steps }
}

// Returns the report with this id, if the sequence holds it.
pub fn Sequence.report(self, id: ReportId) -> Report? { @network.reports.get(id) }

// Returns the reports that are held, in the order that they were added.
pub fn Sequence.reports(self) -> List<Report> {
  @network.reports.values().sorted_by(report => report.id.number)
}
