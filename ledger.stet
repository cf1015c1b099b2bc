// Reports that agree with each other, and the groups that give their totals.
//
// Only this module can change either, and `add` is the one way that a report gets in. A ledger
// gives no ids, so it also serves for reports that are only being tried, or are being loaded.

part proofs/ledger

import ./entries { Entries, chain_implies_total }
import ./explanation { Conflict, Explanation }
import ./groups { Group, Groups }
import ./network { Network, Reached, keys_of }
import ./report { Range, Report, ReportId, Step, is_chain }

pub type Ledger { pub readonly network: Network, pub readonly groups: Groups }
  claim levels_fit(@network, @groups)
  claim groups_are_joined(@network, @groups)

pub fn Ledger.new() -> Ledger {
  claim every id: ReportId { result.report(id) is none }

  Ledger { network: Network(), groups: Groups() }
}

pub fn Ledger.report(self, id: ReportId) -> Report? { @network.reports.get(id) }

pub fn Ledger.total(self, range: Range) -> i128? { @groups.total(range.start, range.end) }

// Records a report under the id that it comes with, unless it contradicts the others. It's inline
// because passing the report in a call made `Sequence.add` up to 4% slower.
pub inline fn Ledger.add(edit self, take report: Report) fails Conflict {
  spec before = old self
  spec added = old report
  proved require @report(report.id) is none
  claim fails == (before.total(added.range) is some(known) and known != added.total)
  claim if fails { identical(self, before) }
  claim if fails Conflict(conflict) {
    @is_explained_by(added.range, conflict.implied)
      and conflict.implied.total != added.total
      and conflict.refused_total == added.total
      and conflict.source == added.source
  }

  claim if succeeds {
    every id: ReportId {
      @report(id) == if id == added.id { some(added) } else { before.report(id) }
    }
  }

  claim if succeeds {
    every entries: Entries {
      @allows(entries) == (before.allows(entries) and entries.agree_with(added))
    }
  }

  (range, total) = (report.range, report.total)
  match @total(range) {
    some(known) => if known != total {
      fail Conflict { source: report.source, refused_total: total, implied: @explain(range) }
    }
    none => {
      proof chains_stay_in_groups(@network, @groups, range)
      join_ends(edit @groups, @network, range, total)
    }
  }

  @network.insert(report)
}

// Makes one group of the two that a range's ends are in, for a report that's about to be inserted.
fn join_ends(edit groups: Groups, network: Network, range: Range, total: Int) {
  proved require every steps: List<Step> {
    not (network.holds_all(steps) and is_chain(steps, range.start, range.end))
  }

  // That report will be enough to hold the new group together.
  proved require groups_are_joined(network, groups)
  claim every part: SpecSet<Int> {
    if network.is_closed(part) and part.has(range.start) == part.has(range.end) {
      respects(groups, part)
    }
  }

  :island(island) = network.route(range.start, range.end) else never
  if island.has(range.start) {
    groups.join(island, range.start, range.end, total)
  } else {
    groups.join(island, range.end, range.start, -i128(total))
  }
}

// Removes a report and returns it, or returns none if it isn't held.
pub fn Ledger.withdraw(edit self, id: ReportId) -> Report? {
  spec before = old self
  claim result == before.report(id) and @report(id) is none
  claim every other: ReportId { other == id or @report(other) == before.report(other) }

  report = try @network.remove(id)
  (start, end) = (report.range.start, report.range.end)
  route = @network.route(start, end)
  if route is :island(island) {
    @groups.split_off(island)
    proof split_groups_hold(before.network, @network, report, before.groups, @groups, island)
  }

  proof if route is :chain(steps) {
    another_chain_holds(before.network, @network, report, @groups, steps)
  }

  prove levels_fit(@network, @groups) and groups_are_joined(@network, @groups)
  forget_if_unused(edit @groups, @network, start)
  forget_if_unused(edit @groups, @network, end)
  report
}

fn forget_if_unused(edit groups: Groups, network: Network, boundary: Int) {
  proved require levels_fit(network, groups) and groups_are_joined(network, groups)
  claim levels_fit(network, groups) and groups_are_joined(network, groups)

  if network.link_count(boundary) == 0 { groups.forget(boundary) }
}

// Returns what would be left after some withdrawals. Regrouping once at the end saves the search
// that `withdraw` makes each time, which may visit every report.
pub fn Ledger.without(self, withdrawn: [ReportId]) -> Ledger {
  claim every id: ReportId {
    result.report(id) == if withdrawn.has(id) { none } else { @report(id) }
  }

  if withdrawn.is_empty() { return self }

  var network = copy @network
  for at, id in withdrawn {
    invariant every other: ReportId {
      network.reports.get(other) == if withdrawn[..at].has(other) { none } else { @report(other) }
    }

    _ = network.remove(id)
  }

  proof what_is_left_agrees(self, network)
  groups = groups_for(network)
  Ledger { network, groups }
}

// Works out the groups of reports that agree, as if each were added in turn.
fn groups_for(network: Network) -> Groups {
  proved require any entries: Entries { network_allows(network, entries) }
  claim levels_fit(network, result) and groups_are_joined(network, result)

  var so_far = Ledger()
  for _, report in network.reports {
    invariant every id: ReportId {
      so_far.report(id) == if _rest.has(id) { none } else { network.reports.get(id) }
    }

    proof next_report_fits(network, so_far, report)
    so_far.add(report) catch _ { never }
  }

  so_far.groups
}

// Returns a shortest chain for a range whose total is known.
pub fn Ledger.explain(self, range: Range) -> Explanation {
  proved require @groups.are_together(range.start, range.end)
  claim @is_explained_by(range, result)
  claim result.total == @groups.level(range.end) - @groups.level(range.start)

  // Reports hold a group together, so neither end is on an island without the other.
  :chain(steps) = @network.route(range.start, range.end) else never
  proof chain_implies_total(steps, range)
  proof chain_gives_levels(@network, @groups, steps, range.start, range.end)
  Explanation { range, total: steps.sum(step => step.amount()), steps }
}

// The claims above are written in terms of these definitions. totals.stet says what they mean to a
// caller.

pub spec fn Ledger.allows(self, entries: Entries) -> Bool { network_allows(@network, entries) }

spec fn network_allows(network: Network, entries: Entries) -> Bool {
  every _, report in network.reports { entries.agree_with(report) }
}

pub spec fn Ledger.is_explained_by(self, range: Range, explanation: Explanation) -> Bool {
  spec steps = explanation.steps
  explanation.range == range
    and is_chain(steps, range.start, range.end)
    and @network.holds_all(steps)
    and @network.has_no_chain_below(steps.size, range.start, range.end)
    and explanation.total
      == steps.sum(step => if step.sign is :plus { step.report.total } else { -step.report.total })
    and every entries: Entries {
      if every step in steps { entries.agree_with(step.report) } {
        entries.total(range) == explanation.total
      }
    }
}
