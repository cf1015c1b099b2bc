// Why a revision's draft has the right groups, and why its conflict cites the right reports.
part of totals

spec fn network_allows(network: Network, entries: Entries) -> Bool {
  every _, report in network.reports { entries.agree_with(report) }
}

proof fn what_is_left_agrees(sequence: Sequence, left: Network) {
  require every id, report in left.reports { sequence.report(id) == report }
  claim any entries: Entries { network_allows(left, entries) }

  prove network_allows(left, example(sequence, []))
}

proof fn next_report_fits(network: Network, so_far: Network, groups: Groups, report: Report) {
  spec (start, end) = (report.range.start, report.range.end)

  require any entries: Entries { network_allows(network, entries) }
  require every id, _ in network.reports { id.number >= 1 }
  require levels_fit(so_far, groups), groups_are_joined(so_far, groups)
  require network.reports.get(report.id) == report
  require every id, known in so_far.reports { network.reports.get(id) == known }

  claim if groups.are_together(start, end) {
    groups.level(end) - groups.level(start) == report.total
  }

  claim every steps: List<Step> {
    if so_far.holds_all(steps) and is_chain(steps, start, end) { groups.are_together(start, end) }
  }

  spec sequence = Sequence { network: so_far, groups, last_id: Int.max_value() }
  chains_stay_in_groups(sequence, report.range)
  groups_decide_total(sequence, report.range)
}

proof fn revised_allows(before: Sequence, after: Sequence, withdrawn: [ReportId], added: [Offer]) {
  require after.is_revised_from(before, withdrawn, added),
    after.last_id == before.last_id + added.size
  claim every entries: Entries {
    after.allows(entries) == before.would_allow(withdrawn, added, entries)
  }

  prove every place, offer in added {
    after.report(ReportId { number: before.last_id + 1 + place }) is some(report)
      and report.range == offer.range
      and report.total == offer.total
  }

  prove every id, report in before.network.reports {
    withdrawn.has(id) or after.report(id) == report
  }
}

// Gives an offered report the id that it has in the draft.
spec fn uncited(step: CitedStep, last_held: Int) -> Step {
  spec cited = step.report
  spec id = match cited.origin {
    :held(held) => held
    :offered(place) => ReportId {
      number: max(Int.min_value(), min(last_held + 1 + place, Int.max_value())),
    }
  }

  Step {
    sign: step.sign,
    report: Report { id, range: cited.range, total: cited.total, source: cited.source },
  }
}

proof fn conflict_is_cited(
  before: Sequence,
  draft: Sequence,
  offered: [Offer],
  implied: Explanation,
  conflict: RevisionConflict,
) {
  require offered.get(conflict.place) == conflict.refused

  spec (earlier, range) = (offered[..conflict.place], conflict.refused.range)

  require draft.is_revised_from(before, [], earlier),
    draft.last_id == before.last_id + conflict.place
  require draft.is_explained_by(range, implied)
  require conflict.implied_total == implied.total, implied.total != conflict.refused.total
  require conflict.steps.size == implied.steps.size
  require every at, step in conflict.steps {
    uncited(step, before.last_id) == implied.steps[at]
      and before.would_have([], earlier, step.report)
  }

  claim before.is_refused_by([], offered, conflict)

  revised_allows(before, draft, [], earlier)
  draft.is_consistent()
  prove every at, step in conflict.steps {
    step.from() == implied.steps[at].from()
      and step.to() == implied.steps[at].to()
      and step.amount() == implied.steps[at].amount()
  }

  prove conflict.implied_total == conflict.steps.sum(step => step.amount())
  prove every steps: List<CitedStep> {
    if before.would_link([], earlier, range, steps) { steps.size >= conflict.steps.size }
  } by {
    spec chain = steps.map(step => uncited(step, before.last_id))
    prove is_chain(chain, range.start, range.end)
    prove draft.network.holds_all(chain)
  }
}
