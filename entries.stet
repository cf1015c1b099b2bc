// What the claims mean by a sequence and its totals. Nothing here is compiled.
import ./citation { Offer }
import ./report { Range, Report, Step, is_chain }

// One way that the unknown numbers could be: whole numbers of any size and sign. The first value is
// the entry at the lowest Int, and any entries after the last value are 0.
pub spec data Entries { values: [Int] }

pub spec fn Entries.running_total(self, boundary: Int) -> Int {
  opaque
  @values[..max(0, min(boundary - Int.min_value(), @values.size))].sum()
}

pub spec fn Entries.total(self, range: Range) -> Int {
  @running_total(range.end) - @running_total(range.start)
}

pub spec fn Entries.agree_with(self, report: Report) -> Bool {
  @total(report.range) == report.total
}

pub spec fn Entries.agree_with_all(self, offered: [Offer]) -> Bool {
  every offer in offered { @total(offer.range) == offer.total }
}

pub spec fn Entries.reads(self, ranges: [Range], totals: [Int]) -> Bool {
  ranges.size == totals.size and every at, range in ranges { @total(range) == totals[at] }
}

pub spec fn Entries.reads_like(self, other: Entries, ranges: [Range]) -> Bool {
  every range in ranges { @total(range) == other.total(range) }
}

// A chain's amounts add up to the total between its ends, for any entries that agree with its
// reports.
proof fn chain_gives_total(entries: Entries, steps: [Step], from: Int, to: Int) {
  require is_chain(steps, from, to), every step in steps { entries.agree_with(step.report) }
  claim steps.sum(step => step.amount()) == entries.running_total(to) - entries.running_total(from)

  if steps.last() is some(last) {
    chain_gives_total(entries, steps[..steps.size - 1], from, last.from())
  }
}

pub proof fn chain_implies_total(steps: [Step], range: Range) {
  require is_chain(steps, range.start, range.end)
  claim every entries: Entries {
    if every step in steps { entries.agree_with(step.report) } {
      entries.total(range) == steps.sum(step => step.amount())
    }
  } by {
    chain_gives_total(entries, steps, range.start, range.end)
  }
}
