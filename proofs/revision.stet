// Why a revision's draft has the right reports, and why its conflict cites them rightly.
part of totals

// Whether a draft has the reports that would stay, and the added ones under the ids after the
// base, which no report had before.
spec fn is_drafted(
  draft: Ledger,
  before: Sequence,
  withdrawn: [ReportId],
  added: [Offer],
  base: Int,
) -> Bool {
  (base >= before.last_id or base + added.size < 0)
    and Int.min_value() <= base <= Int.max_value() - added.size
    and every id: ReportId {
      spec place = id.number - base - 1
      if 0 <= place < added.size {
        spec offer = added[place]
        draft.report(id)
          == Report { id, range: offer.range, total: offer.total, source: offer.source }
      } else if withdrawn.has(id) {
        draft.report(id) is none
      } else {
        draft.report(id) == before.report(id)
      }
    }
}

proof fn revised_allows(
  before: Sequence,
  after: Ledger,
  withdrawn: [ReportId],
  added: [Offer],
  base: Int,
) {
  require is_drafted(after, before, withdrawn, added, base)
  claim every entries: Entries {
    after.allows(entries) == before.would_allow(withdrawn, added, entries)
  }
}

// Gives an offered report the id that it has in the draft.
spec fn uncited(step: CitedStep, base: Int) -> Step {
  spec cited = step.report
  spec id = match cited.origin {
    :held(held) => held
    :offered(place) => ReportId {
      number: max(Int.min_value(), min(base + 1 + place, Int.max_value())),
    }
  }

  Step {
    sign: step.sign,
    report: Report { id, range: cited.range, total: cited.total, source: cited.source },
  }
}

proof fn conflict_is_cited(
  before: Sequence,
  draft: Ledger,
  withdrawn: [ReportId],
  offered: [Offer],
  base: Int,
  implied: Explanation,
  conflict: RevisionConflict,
) {
  require offered.get(conflict.place) == conflict.refused

  spec (earlier, range) = (offered[..conflict.place], conflict.refused.range)

  require is_drafted(draft, before, withdrawn, earlier, base), draft.is_explained_by(range, implied)
  require conflict.implied_total == implied.total, implied.total != conflict.refused.total
  require conflict.steps.size == implied.steps.size
  require every at, step in conflict.steps {
    uncited(step, base) == implied.steps[at] and before.would_have(withdrawn, earlier, step.report)
  }

  claim before.is_refused_by(withdrawn, offered, conflict)

  revised_allows(before, draft, withdrawn, earlier, base)
  draft.is_consistent()
  prove every at, step in conflict.steps {
    step.from() == implied.steps[at].from()
      and step.to() == implied.steps[at].to()
      and step.amount() == implied.steps[at].amount()
  }

  prove conflict.implied_total == conflict.steps.sum(step => step.amount())
  prove every steps: List<CitedStep> {
    if before.would_link(withdrawn, earlier, range, steps) { steps.size >= conflict.steps.size }
  } by {
    spec chain = steps.map(step => uncited(step, base))
    prove is_chain(chain, range.start, range.end)
    prove draft.network.holds_all(chain)
  }
}
