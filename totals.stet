// A sequence of unknown whole numbers, known only by reports of their totals over ranges.
//
// It works out which other totals follow from the reports, and shows how. The entries may have any
// sign, so a total of 0 says nothing about the entries inside it.

pub module

must only panic explicitly
must terminate

part known, revision, suggestions, suspects
part saving/checksum, saving/errors, saving/layout, saving/load, saving/reader, saving/save
part proofs/revision, proofs/saving, proofs/suggestions, proofs/suspects

import crc
import ./citation as citations { cite_held, is_cited_chain }
import ./entries as meaning
import ./explanation as explanations
import ./groups { Group, Groups }
import ./labels { is_quoted, quote, quoted_is_one_line, unquote }
import ./ledger { Ledger, Lift, allowed_entries, groups_decide_total, levels_are_forced, lifted }
import ./limits { out_of_ids, worn_out }
import ./report as reports { chain_text, is_chain }
import ./saving/lines { LineBreak, Lines }

pub type Range = reports.Range
pub type BackwardRange = reports.BackwardRange
pub type ReportId = reports.ReportId
pub type Report = reports.Report
pub type Sign = reports.Sign
pub type Step = reports.Step
pub type Explanation = explanations.Explanation
pub type Conflict = explanations.Conflict
pub type Offer = citations.Offer
pub type Origin = citations.Origin
pub type Citation = citations.Citation
pub type CitedStep = citations.CitedStep

pub type Sequence { ledger: Ledger, last_id: Int }
  claim @last_id >= 0
  claim every id, _ in @ledger.network.reports { 1 <= id.number <= @last_id }
  // An id that's been given stays given, whatever method is added later.
  claim every method { @last_id >= old @last_id }

pub fn Sequence.new() -> Sequence {
  claim every id: ReportId { result.report(id) is none }
  claim result.ids_given() == 0

  Sequence { ledger: Ledger(), last_id: 0 }
}

// Records a range's total, unless that contradicts the other reports. One that they already imply
// is kept too, since it still counts if they're withdrawn.
pub fn Sequence.add(edit self, range: Range, total: Int, source: Str) -> ReportId fails Conflict {
  spec before = old self
  claim never panics except [worn_out, out_of_ids]
  claim fails == (before.total(range) is some(known) and known != total)
  claim if fails { identical(self, before) }
  claim if fails Conflict(conflict) {
    @is_explained_by(range, conflict.implied)
      and conflict.implied.total != total
      and conflict.refused_total == total
      and conflict.source == source
  }

  claim if succeeds {
    before.report(result) is none and @report(result) == Report { id: result, range, total, source }
  }

  claim if succeeds {
    result.number == before.ids_given() + 1 and @ids_given() == result.number
  }

  claim if succeeds {
    every other: ReportId { other == result or @report(other) == before.report(other) }
  }

  claim if succeeds {
    every entries: Entries {
      @allows(entries) == (before.allows(entries) and entries.total(range) == total)
    }
  }

  id = ReportId { number: @id_base(1) + 1 }
  @ledger.add(Report { id, range, total, source })
  @last_id = @last_id.checked_add(1) else out_of_ids()
  id
}

// New reports are tried under the ids after this number. Those are the next ones, or if too few are
// left, negative ones that no held report has. So a call only runs out of ids once it has to give
// one, and never if it's refused.
fn Sequence.id_base(self, count: Size) -> Int {
  if @last_id <= Int.max_value() - count { @last_id } else { -1 - count }
}

// Removes a report and returns it, or returns none if it isn't held.
pub fn Sequence.withdraw(edit self, id: ReportId) -> Report? {
  spec before = old self
  claim never panics except [worn_out]
  claim result == before.report(id) and @report(id) is none
  claim every other: ReportId { other == id or @report(other) == before.report(other) }
  claim @ids_given() == before.ids_given()

  @ledger.withdraw(id)
}

// Returns a range's total, or none if it's still unknown. It takes constant time.
pub fn Sequence.total(self, range: Range) -> i128? {
  claim never panics
  claim if result is some(total) {
    // However the entries could be, this is their total.
    every entries: Entries {
      if @allows(entries) { entries.total(range) == total }
    }
  } else {
    // It could be anything.
    every total: Int {
      any entries: Entries { @allows(entries) and entries.total(range) == total }
    }
  }

  proof groups_decide_total(@ledger, range)
  @ledger.total(range)
}

// Returns one entry, or none if it's still unknown.
pub fn Sequence.value(self, index: Int) -> i128? {
  claim never panics
  claim result
    == if index < Int.max_value() { @total(Range { start: index, end: index + 1 }) } else { none }

  // No range reaches the entry at the highest Int, so that one is never known.
  @total(Range { start: index, end: try index.checked_add(1) })
}

// Returns a range's total with as few reports as imply it, or none if it's still unknown.
pub fn Sequence.explain(self, range: Range) -> Explanation? {
  claim never panics
  claim result?.total == @total(range)
  claim if result is some(explanation) { @is_explained_by(range, explanation) }

  if @total(range) is none { none } else { @ledger.explain(range) }
}

// Returns the report with this id, if the sequence holds it.
pub fn Sequence.report(self, id: ReportId) -> Report? { @ledger.report(id) }

// Returns the reports that are held, in the order that they were added.
pub fn Sequence.reports(self) -> List<Report> {
  claim never panics
  claim every report in result { @report(report.id) == report }
  claim every id: ReportId {
    if @report(id) is some(report) { result.has(report) }
  }

  claim every at in 1..result.size { result[at - 1].id.number < result[at].id.number }

  @ledger.network.reports.values().sorted_by(report => report.id.number)
}

// The claims above are written in terms of these definitions.

pub type Entries = meaning.Entries

// How many reports have been accepted, including any that have since been withdrawn.
pub spec fn Sequence.ids_given(self) -> Int { @last_id }

// Whether some entries agree with every report that's held.
pub spec fn Sequence.allows(self, entries: Entries) -> Bool { @ledger.allows(entries) }

// Whether an explanation is a shortest chain of held reports, which imply its total without any
// others, and add up to it when each is given its sign.
pub spec fn Sequence.is_explained_by(self, range: Range, explanation: Explanation) -> Bool {
  @ledger.is_explained_by(range, explanation)
}

// The reports that are held never contradict each other.
pub proof fn Sequence.is_consistent(self) {
  claim any entries: Entries { @allows(entries) }

  @ledger.is_consistent()
}

// Two sequences that hold the same reports give the same totals, however each came to hold them.
pub proof fn Sequence.depends_only_on_reports(self, other: Sequence, range: Range) {
  require every id: ReportId { @report(id) == other.report(id) }
  claim @total(range) == other.total(range)

  prove every entries: Entries { @allows(entries) == other.allows(entries) }

  @is_consistent()
  groups_decide_total(@ledger, range)
  groups_decide_total(other.ledger, range)  // The same entries decide the other's total.
}
