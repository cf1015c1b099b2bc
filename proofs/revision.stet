// Why a revision's draft has the right groups, and why its conflict cites the right reports.
part of totals

spec fn network_allows(network: Network, entries: Entries) -> Bool {
  every _, report in network.reports { entries.agree_with(report) }
}

proof fn what_is_left_agrees(sequence: Sequence, left: Network) {
  require every id, report in left.reports { sequence.report(id) == report }
  claim any entries: Entries { network_allows(left, entries) }

  prove network_allows(left, allowed_entries(sequence, []))
}

proof fn next_report_fits(network: Network, so_far: Network, groups: Groups, report: Report) {
  spec (start, end) = (report.range.start, report.range.end)

  require any entries: Entries { network_allows(network, entries) }
  require every id, _ in network.reports { id.number >= 1 }
  require levels_fit(so_far, groups), groups_are_joined(so_far, groups)
  require network.reports.get(report.id) == report
  require every id, known in so_far.reports { network.reports.get(id) == known }

  claim if groups.are_together(start, end) {
    groups.level(end) - groups.level(start) == report.total
  }

  spec sequence = Sequence { network: so_far, groups, last_id: Int.max_value() }
  groups_decide_total(sequence, report.range)
}

proof fn draft_agrees(draft: Draft) {
  claim any entries: Entries { network_allows(draft.network, entries) }

  prove network_allows(draft.network, lifted_entries(draft.groups, []))
}

// Whether a network has the reports that would stay, and the added ones under the ids after the
// base, which no report had before.
spec fn is_drafted(
  network: Network,
  before: Sequence,
  withdrawn: [ReportId],
  added: [Offer],
  base: Int,
) -> Bool {
  (base >= before.last_id or base + added.size < 0)
    and Int.min_value() <= base <= Int.max_value() - added.size
    and every id: ReportId {
      spec place = id.number - base - 1
      if 0 <= place < added.size {
        spec offer = added[place]
        network.reports.get(id)
          == Report { id, range: offer.range, total: offer.total, source: offer.source }
      } else if withdrawn.has(id) {
        network.reports.get(id) is none
      } else {
        network.reports.get(id) == before.report(id)
      }
    }
}

proof fn revised_allows(
  before: Sequence,
  after: Network,
  withdrawn: [ReportId],
  added: [Offer],
  base: Int,
) {
  require is_drafted(after, before, withdrawn, added, base)
  claim every entries: Entries {
    network_allows(after, entries) == before.would_allow(withdrawn, added, entries)
  }

  prove every place, offer in added {
    after.reports.get(ReportId { number: base + 1 + place }) is some(report)
      and report.range == offer.range
      and report.total == offer.total
  }

  prove every id, report in before.network.reports {
    withdrawn.has(id) or after.reports.get(id) == report
  }
}

// Gives an offered report the id that it has in the draft.
spec fn uncited(step: CitedStep, base: Int) -> Step {
  spec cited = step.report
  spec id = match cited.origin {
    :held(held) => held
    :offered(place) => ReportId {
      number: max(Int.min_value(), min(base + 1 + place, Int.max_value())),
    }
  }

  Step {
    sign: step.sign,
    report: Report { id, range: cited.range, total: cited.total, source: cited.source },
  }
}

proof fn conflict_is_cited(
  before: Sequence,
  draft: Draft,
  withdrawn: [ReportId],
  offered: [Offer],
  base: Int,
  implied: [Step],
  conflict: RevisionConflict,
) {
  require offered.get(conflict.place) == conflict.refused

  spec (earlier, range) = (offered[..conflict.place], conflict.refused.range)

  require is_drafted(draft.network, before, withdrawn, earlier, base)
  require is_chain(implied, range.start, range.end), draft.network.holds_all(implied)
  require draft.network.has_no_chain_below(implied.size, range.start, range.end)
  require conflict.implied_total == draft.groups.level(range.end) - draft.groups.level(range.start)
  require conflict.implied_total != conflict.refused.total, conflict.steps.size == implied.size
  require every at, step in conflict.steps {
    uncited(step, base) == implied[at] and before.would_have(withdrawn, earlier, step.report)
  }

  claim before.is_refused_by(withdrawn, offered, conflict)

  revised_allows(before, draft.network, withdrawn, earlier, base)
  draft_agrees(draft)
  chain_implies_total(implied, range)
  chain_gives_levels(draft.network, draft.groups, implied, range.start, range.end)
  prove every at, step in conflict.steps {
    step.from() == implied[at].from()
      and step.to() == implied[at].to()
      and step.amount() == implied[at].amount()
  }

  prove conflict.implied_total == conflict.steps.sum(step => step.amount())
  prove every steps: List<CitedStep> {
    if before.would_link(withdrawn, earlier, range, steps) { steps.size >= conflict.steps.size }
  } by {
    spec chain = steps.map(step => uncited(step, base))
    prove is_chain(chain, range.start, range.end)
    prove draft.network.holds_all(chain)
  }
}
