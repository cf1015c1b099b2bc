// Withdraws some reports and adds others, as one change.
part of totals

// Why a revision failed: it was to withdraw this id, and no report that's held has it.
pub data NotHeld { id: ReportId }

pub NotHeld is Shown {
  fn text(self) -> Text { "no report with id {@id.number} is held" }
}

// Why a revision failed: the report at this index of its list was refused. The steps are a shortest
// chain that gives another total, of reports that would have stayed and earlier ones from the list.
pub data RevisionConflict {
  place: Size,
  refused: Offer,
  implied_total: i128,
  steps: List<CitedStep>,
}

pub RevisionConflict is Shown {
  fn text(self) -> Text {
    refused = @refused.cited(@place)
    summary = "{refused} is refused, since the others give {refused.range} = {@implied_total}"
    chain_text(summary, @steps, step => (step.sign, step.report.text()))
  }
}

// Withdraws some reports, then adds others in order, and returns their ids. If it fails, nothing
// changes. It visits every report that's held, however short the two lists are.
pub fn Sequence.revise(edit self, withdrawn: [ReportId], added: [Offer]) -> List<ReportId>
    fails NotHeld | RevisionConflict {
  spec before = old self
  claim never panics except [worn_out, out_of_ids]
  claim if fails { identical(self, before) }

  claim if any id in withdrawn { before.report(id) is none } { fails NotHeld(_) }
  claim if fails NotHeld(missing) {
    missing.id == withdrawn.first_where(id => before.report(id) is none)
  }

  // It's refused only if it has to be, and at the first report that can't be added.
  claim if fails RevisionConflict(conflict) { before.is_refused_by(withdrawn, added, conflict) }

  claim if succeeds {
    result.size == added.size and @ids_given() == before.ids_given() + added.size
  }

  claim if succeeds {
    every place, id in result { id.number == before.ids_given() + 1 + place }
  }

  claim if succeeds { @is_revised_from(before, withdrawn, added) }
  claim if succeeds {
    every entries: Entries {
      @allows(entries) == before.would_allow(withdrawn, added, entries)
    }
  }

  if withdrawn.first_where(id => @report(id) is none) is some(id) { fail NotHeld { id } }

  // Undoing a failed revision would reorder the links, and so change which chains are found. That's
  // why it's made on a draft.
  ledger = @draft(withdrawn, added)
  last_id = @last_id.checked_add(added.size) else out_of_ids()
  ids = List.filled_by(added.size, place => ReportId { number: @last_id + place + 1 })
  proof revised_allows(before, ledger, withdrawn, added, @last_id)
  self = Sequence { ledger, last_id }
  ids
}

// Returns the reports that a revision would leave. It gives no ids, so it works even if there
// aren't enough left.
fn Sequence.draft(self, withdrawn: [ReportId], added: [Offer]) -> Ledger fails RevisionConflict {
  claim if fails RevisionConflict(conflict) { @is_refused_by(withdrawn, added, conflict) }
  claim if succeeds {
    is_drafted(result, self, withdrawn, added, @id_base(added.size))
  }

  base = @id_base(added.size)
  var draft = @ledger.without(withdrawn)
  for place, offer in added {
    invariant is_drafted(draft, self, withdrawn, added[..place], base)

    Offer { range, total, source } = offer
    id = ReportId { number: base + 1 + place }
    draft.add(Report { id, range, total, source }) catch Conflict { implied, .. } {
      steps = implied.steps.map(step => cited_step(step, base, place))
      refusal = RevisionConflict { place, refused: offer, implied_total: implied.total, steps }
      proof conflict_is_cited(self, draft, withdrawn, added, base, implied, refusal)
      fail refusal
    }
  }

  draft
}

// The ids that a draft has used for the offered reports mustn't be shown.
fn cited_step(step: Step, base: Int, offer_count: Size) -> CitedStep {
  proved require base + offer_count <= Int.max_value()

  var report = cite_held(step.report)
  number = step.report.id.number
  if base < number <= base + offer_count { report.origin = :offered(number - base - 1) }
  CitedStep { sign: step.sign, report }
}

// The claims above are written in terms of these definitions.

// Whether a sequence holds an earlier one's reports but the withdrawn ones, and the added reports
// under the next ids, and no others.
pub spec fn Sequence.is_revised_from(
  self,
  before: Sequence,
  withdrawn: [ReportId],
  added: [Offer],
) -> Bool {
  every id: ReportId {
    spec place = id.number - before.ids_given() - 1
    if 0 <= place < added.size {
      spec offer = added[place]
      @report(id) == Report { id, range: offer.range, total: offer.total, source: offer.source }
    } else if withdrawn.has(id) {
      @report(id) is none
    } else {
      @report(id) == before.report(id)
    }
  }
}

// Whether some entries agree with the reports that would stay, and with those that would be added.
pub spec fn Sequence.would_allow(
  self,
  withdrawn: [ReportId],
  added: [Offer],
  entries: Entries,
) -> Bool {
  entries.agree_with_all(added) and every id, report in @ledger.network.reports {
    withdrawn.has(id) or entries.agree_with(report)
  }
}

// Whether a citation is a true copy of a report that would stay, or of one that would be added.
pub spec fn Sequence.would_have(
  self,
  withdrawn: [ReportId],
  added: [Offer],
  cited: Citation,
) -> Bool {
  spec (range, total, source) = (cited.range, cited.total, cited.source)
  match cited.origin {
    :held(id) => not withdrawn.has(id) and @report(id) == Report { id, range, total, source }
    :offered(place) => added.get(place) == Offer { range, total, source }
  }
}

// Whether some steps are a chain across a range, of reports that would stay or be added.
pub spec fn Sequence.would_link(
  self,
  withdrawn: [ReportId],
  added: [Offer],
  range: Range,
  steps: [CitedStep],
) -> Bool {
  is_cited_chain(steps, range.start, range.end)
    and every step in steps { @would_have(withdrawn, added, step.report) }
}

// Whether the reports before a conflict's place agree with those that would stay, and its steps are
// a shortest chain of them that gives another total for the report at that place.
pub spec fn Sequence.is_refused_by(
  self,
  withdrawn: [ReportId],
  added: [Offer],
  conflict: RevisionConflict,
) -> Bool {
  if added.get(conflict.place) != conflict.refused { return false }
  spec (earlier, range) = (added[..conflict.place], conflict.refused.range)
  conflict.implied_total != conflict.refused.total
    and conflict.implied_total == conflict.steps.sum(step => if step.sign is :plus {
      step.report.total
    } else {
      -step.report.total
    })
    and @would_link(withdrawn, earlier, range, conflict.steps)
    and (every steps: List<CitedStep> {
      if @would_link(withdrawn, earlier, range, steps) { steps.size >= conflict.steps.size }
    })
    and (any entries: Entries { @would_allow(withdrawn, earlier, entries) })
    and every entries: Entries {
      if @would_allow(withdrawn, earlier, entries) {
        entries.total(range) == conflict.implied_total
      }
    }
}
