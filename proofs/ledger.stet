// Why a ledger's groups always match its reports.
part of ledger

// Each report's ends are in one group, and their levels differ by its total.
spec fn levels_fit(network: Network, groups: Groups) -> Bool {
  every _, report in network.reports {
    groups.are_together(report.range.start, report.range.end)
      and groups.level(report.range.end) - groups.level(report.range.start) == report.total
  }
}

// Reports hold each group together, so that no closed set has only a part of one.
spec fn groups_are_joined(network: Network, groups: Groups) -> Bool {
  every part: SpecSet<Int> {
    if network.is_closed(part) { respects(groups, part) }
  }
}

spec fn respects(groups: Groups, part: SpecSet<Int>) -> Bool {
  every a: Int {
    every b: Int {
      if groups.are_together(a, b) { part.has(a) == part.has(b) }
    }
  }
}

// Whether one network has the reports of another, and one more.
spec fn has_one_more(larger: Network, smaller: Network, report: Report) -> Bool {
  not smaller.reports.has(report.id) and every id: ReportId {
    larger.reports.get(id) == if id == report.id { some(report) } else { smaller.reports.get(id) }
  }
}

proof fn chain_stays_inside(
  network: Network,
  part: SpecSet<Int>,
  steps: [Step],
  from: Int,
  to: Int,
) {
  require network.is_closed(part), network.holds_all(steps), is_chain(steps, from, to)
  claim part.has(from) == part.has(to)

  if steps.last() is some(last) {
    chain_stays_inside(network, part, steps[..steps.size - 1], from, last.from())
  }
}

// A group stays together without a report, if another chain joins that report's ends.
proof fn another_chain_holds(
  before: Network,
  after: Network,
  report: Report,
  groups: Groups,
  steps: [Step],
) {
  require has_one_more(before, after, report), groups_are_joined(before, groups)
  require after.holds_all(steps), is_chain(steps, report.range.start, report.range.end)
  claim groups_are_joined(after, groups)

  prove every part: SpecSet<Int> {
    if after.is_closed(part) { respects(groups, part) }
  } by {
    chain_stays_inside(after, part, steps, report.range.start, report.range.end)
  }
}

// If there's no other chain, the island and the rest of its group each stay together.
proof fn split_groups_hold(
  before: Network,
  after: Network,
  report: Report,
  whole: Groups,
  split: Groups,
  island: Reached,
) {
  spec (start, end) = (report.range.start, report.range.end)

  require has_one_more(before, after, report), groups_are_joined(before, whole)
  require island.has(start) != island.has(end), after.is_closed(keys_of(island))
  require after.is_joined(island, if island.has(start) { start } else { end })
  require every a: Int {
    every b: Int {
      split.are_together(a, b)
        == if island.has(a) {
          island.has(b)
        } else {
          not island.has(b) and whole.are_together(a, b)
        }
    }
  }

  claim groups_are_joined(after, split)

  prove every part: SpecSet<Int> {
    if after.is_closed(part) { respects(split, part) }
  } by {
    // Moving the island to the side that has the report's other end closes the set under that
    // report too.
    spec outside = if island.has(start) { end } else { start }
    spec mended = if part.has(outside) {
      part.union(keys_of(island))
    } else {
      part.difference(keys_of(island))
    }

    prove every boundary: Int {
      mended.has(boundary)
        == if island.has(boundary) { part.has(outside) } else { part.has(boundary) }
    }

    prove before.is_closed(mended)
    prove respects(whole, mended)
  }
}

proof fn chains_stay_in_groups(network: Network, groups: Groups, range: Range) {
  require levels_fit(network, groups)
  claim every steps: List<Step> {
    if network.holds_all(steps) and is_chain(steps, range.start, range.end) {
      groups.are_together(range.start, range.end)
    }
  } by {
    chain_gives_levels(network, groups, steps, range.start, range.end)
  }
}

proof fn chain_gives_levels(network: Network, groups: Groups, steps: [Step], from: Int, to: Int) {
  require Int.min_value() <= from <= Int.max_value(), Int.min_value() <= to <= Int.max_value()
  require is_chain(steps, from, to), network.holds_all(steps), levels_fit(network, groups)
  claim groups.are_together(from, to)
  claim steps.sum(step => step.amount()) == groups.level(to) - groups.level(from)

  if steps.last() is some(last) {
    chain_gives_levels(network, groups, steps[..steps.size - 1], from, last.from())
  }
}

// How far a boundary's running total is from its level.
spec fn offset(groups: Groups, entries: Entries, boundary: Int) -> Int {
  entries.running_total(boundary) - groups.level(boundary)
}

// The boundaries that have the same offset form a closed set, so that has all of a group or none.
pub proof fn levels_are_forced(ledger: Ledger, entries: Entries, range: Range) {
  spec groups = ledger.groups

  require ledger.allows(entries), groups.are_together(range.start, range.end)

  claim entries.total(range) == groups.level(range.end) - groups.level(range.start)

  spec alike = keys_of(groups.marks)
    .filter(boundary => offset(groups, entries, boundary) == offset(groups, entries, range.start))
  prove ledger.network.is_closed(alike)
}

// Raising all of a group's running totals by the same amount changes no total that's known.
pub spec data Lift { group: Group, amount: Int }

// A boundary's level, once some groups have been lifted.
pub spec fn lifted(groups: Groups, lifts: [Lift], boundary: Int) -> Int {
  require Int.min_value() <= boundary <= Int.max_value()

  spec group = groups.group(boundary)
  groups.level(boundary) + lifts.sum(lift => if lift.group == group { lift.amount } else { 0 })
}

// The entries before a boundary, if the running totals are the lifted levels.
spec fn values_before(groups: Groups, lifts: [Lift], end: Int) -> [Int] {
  require Int.min_value() <= end <= Int.max_value()
  decreases end - Int.min_value()
  claim result.size == end - Int.min_value()
  claim every boundary in Int.min_value()..=end {
    result[..boundary - Int.min_value()].sum()
      == lifted(groups, lifts, boundary) - lifted(groups, lifts, Int.min_value())
  }

  if end == Int.min_value() { return [] }
  values_before(groups, lifts, end - 1)
    + [lifted(groups, lifts, end) - lifted(groups, lifts, end - 1)]
}

// Returns the entries whose running totals are the lifted levels.
spec fn lifted_entries(groups: Groups, lifts: [Lift]) -> Entries {
  claim every boundary: Int {
    result.running_total(boundary)
      == lifted(groups, lifts, boundary) - lifted(groups, lifts, Int.min_value())
  }

  Entries { values: values_before(groups, lifts, Int.max_value()) }
}

// Returns entries that agree with every report, however far the groups are lifted.
pub spec fn allowed_entries(ledger: Ledger, lifts: [Lift]) -> Entries {
  claim ledger.allows(result)

  lifted_entries(ledger.groups, lifts)
}

proof fn any_total_fits(ledger: Ledger, range: Range, total: Int) {
  spec groups = ledger.groups

  require not groups.are_together(range.start, range.end)

  claim any entries: Entries { ledger.allows(entries) and entries.total(range) == total }

  spec amount = total - groups.level(range.end) + groups.level(range.start)
  spec entries = allowed_entries(ledger, [Lift { group: groups.group(range.end), amount }])
  prove ledger.allows(entries) and entries.total(range) == total
}

// Within a group the levels give the only possible total, and between groups any total is possible.
pub proof fn groups_decide_total(ledger: Ledger, range: Range) {
  spec groups = ledger.groups
  claim every entries: Entries {
    if ledger.allows(entries) and groups.are_together(range.start, range.end) {
      entries.total(range) == groups.level(range.end) - groups.level(range.start)
    }
  } by {
    levels_are_forced(ledger, entries, range)
  }

  claim every total: Int {
    if not groups.are_together(range.start, range.end) {
      any entries: Entries { ledger.allows(entries) and entries.total(range) == total }
    }
  } by {
    any_total_fits(ledger, range, total)
  }
}

// Why the reports that are left after some withdrawals can all be added again.

proof fn what_is_left_agrees(ledger: Ledger, left: Network) {
  require every id, report in left.reports { ledger.report(id) == report }
  claim any entries: Entries { network_allows(left, entries) }

  prove network_allows(left, allowed_entries(ledger, []))
}

proof fn next_report_fits(network: Network, so_far: Ledger, report: Report) {
  require any entries: Entries { network_allows(network, entries) }
  require network.reports.get(report.id) == report
  require every id, known in so_far.network.reports { network.reports.get(id) == known }
  claim if so_far.total(report.range) is some(total) { total == report.total }

  groups_decide_total(so_far, report.range)
}

pub proof fn Ledger.is_consistent(self) {
  claim any entries: Entries { @allows(entries) }

  prove @allows(allowed_entries(self, []))
}
