// Withdraws some reports and adds others, as one change.
part of totals

// Why a revision failed: it was to withdraw this id, and no report that's held has it.
pub data NotHeld { id: ReportId }

pub NotHeld is Shown {
  fn text(self) -> Text { "no report with id {@id.number} is held" }
}

// Why a revision failed: the report at this index of its list was refused. The steps are a shortest
// chain that gives another total, of reports that would have stayed and earlier ones from the list.
pub data RevisionConflict {
  place: Size,
  refused: Offer,
  implied_total: i128,
  steps: List<CitedStep>,
}

pub RevisionConflict is Shown {
  fn text(self) -> Text {
    refused = @refused.cited(@place)
    summary = "{refused} is refused, since the others give {refused.range} = {@implied_total}"
    chain_text(summary, @steps, step => (step.sign, step.report.text()))
  }
}

// Withdraws some reports, then adds others in order, and returns their ids. If it fails, nothing
// changes. It visits every report that's held, however short the two lists are.
pub fn Sequence.revise(edit self, withdrawn: [ReportId], added: [Offer]) -> List<ReportId>
    fails NotHeld | RevisionConflict {
  spec before = old self
  claim never panics except [worn_out, out_of_ids]
  claim if fails { identical(self, before) }

  claim if any id in withdrawn { before.report(id) is none } { fails NotHeld(_) }
  claim if fails NotHeld(missing) {
    missing.id == withdrawn.first_where(id => before.report(id) is none)
  }

  // It's refused only if it has to be, and at the first report that can't be added.
  claim if fails RevisionConflict(conflict) { before.is_refused_by(withdrawn, added, conflict) }

  claim if succeeds {
    result.size == added.size and @ids_given() == before.ids_given() + added.size
  }

  claim if succeeds {
    every place, id in result { id.number == before.ids_given() + 1 + place }
  }

  claim if succeeds { @is_revised_from(before, withdrawn, added) }
  claim if succeeds {
    every entries: Entries {
      @allows(entries) == before.would_allow(withdrawn, added, entries)
    }
  }

  if withdrawn.first_where(id => @report(id) is none) is some(id) { fail NotHeld { id } }

  // Undoing a failed revision would reorder the links, and so change which chains are found. That's
  // why it's made on a draft.
  Draft { network, groups } = @draft(withdrawn, added)
  last_id = @last_id.checked_add(added.size) else out_of_ids()
  ids = List.filled_by(added.size, place => ReportId { number: @last_id + place + 1 })
  proof revised_allows(before, network, withdrawn, added, @last_id)
  self = Sequence { network, groups, last_id }
  ids
}

// The reports that a revision would leave. Unlike a sequence, it may hold them under any ids.
type Draft { network: Network, groups: Groups }
  claim levels_fit(@network, @groups)
  claim groups_are_joined(@network, @groups)

// Tries a revision on a copy. It gives no ids, so it works even if there aren't enough left.
fn Sequence.draft(self, withdrawn: [ReportId], added: [Offer]) -> Draft fails RevisionConflict {
  claim if fails RevisionConflict(conflict) { @is_refused_by(withdrawn, added, conflict) }
  claim if succeeds {
    is_drafted(result.network, self, withdrawn, added, @draft_base(added.size))
  }

  base = @draft_base(added.size)
  var draft = @without(withdrawn)
  for place, offer in added {
    invariant is_drafted(draft.network, self, withdrawn, added[..place], base)

    Offer { range, total, source } = offer
    if draft.groups.total(range.start, range.end) is some(implied_total)
        and implied_total != total {
      // Reports hold a group together, so neither end is on an island without the other.
      :chain(chain) = draft.network.route(range.start, range.end) else never
      steps = chain.map(step => cited_step(step, base, place))
      refusal = RevisionConflict { place, refused: offer, implied_total, steps }
      proof conflict_is_cited(self, draft, withdrawn, added, base, chain, refusal)
      fail refusal
    }

    draft.insert(Report { id: ReportId { number: base + 1 + place }, range, total, source })
  }

  draft
}

// Adds a report that agrees with the others, under the id that it comes with.
fn Draft.insert(edit self, take report: Report) {
  spec added = old report
  proved require not @network.reports.has(report.id)
  proved require (@groups.total(report.range.start, report.range.end) else report.total)
    == report.total
  claim every id: ReportId {
    @network.reports.get(id)
      == if id == added.id { some(added) } else { (old self).network.reports.get(id) }
  }

  if @groups.total(report.range.start, report.range.end) is none {
    proof chains_stay_in_groups(@network, @groups, report.range)
    join_ends(edit @groups, @network, report.range, report.total)
  }

  @network.insert(report)
}

// A draft holds the offered reports under the ids after this number. Those are the next ones, or if
// too few are left, negative ones, which no held report has.
fn Sequence.draft_base(self, offer_count: Size) -> Int {
  if @last_id <= Int.max_value() - offer_count { @last_id } else { -1 - offer_count }
}

// Returns what would be left after some withdrawals. Regrouping once at the end saves the search
// that `withdraw` makes each time, which may visit every report.
fn Sequence.without(self, withdrawn: [ReportId]) -> Draft {
  claim every id: ReportId {
    result.network.reports.get(id) == if withdrawn.has(id) { none } else { @report(id) }
  }

  if withdrawn.is_empty() { return Draft { network: @network, groups: @groups } }

  var network = copy @network
  for at, id in withdrawn {
    invariant every other: ReportId {
      network.reports.get(other) == if withdrawn[..at].has(other) { none } else { @report(other) }
    }

    _ = network.remove(id)
  }

  proof what_is_left_agrees(self, network)
  groups = groups_for(network)
  Draft { network, groups }
}

// Works out the groups of reports that agree, as if each were added in turn.
fn groups_for(network: Network) -> Groups {
  proved require any entries: Entries { network_allows(network, entries) }
  proved require every id, _ in network.reports { id.number >= 1 }
  claim levels_fit(network, result) and groups_are_joined(network, result)

  var so_far = Draft { network: Network(), groups: Groups() }
  for _, report in network.reports {
    invariant every id: ReportId {
      so_far.network.reports.get(id) == if _rest.has(id) { none } else { network.reports.get(id) }
    }

    proof next_report_fits(network, so_far.network, so_far.groups, report)
    so_far.insert(report)
  }

  so_far.groups
}

// The ids that a draft has used for the offered reports mustn't be shown.
fn cited_step(step: Step, base: Int, offer_count: Size) -> CitedStep {
  proved require base + offer_count <= Int.max_value()

  var report = cite_held(step.report)
  number = step.report.id.number
  if base < number <= base + offer_count { report.origin = :offered(number - base - 1) }
  CitedStep { sign: step.sign, report }
}

// The claims above are written in terms of these definitions.

// Whether a sequence holds an earlier one's reports but the withdrawn ones, and the added reports
// under the next ids, and no others.
pub spec fn Sequence.is_revised_from(
  self,
  before: Sequence,
  withdrawn: [ReportId],
  added: [Offer],
) -> Bool {
  every id: ReportId {
    spec place = id.number - before.ids_given() - 1
    if 0 <= place < added.size {
      spec offer = added[place]
      @report(id) == Report { id, range: offer.range, total: offer.total, source: offer.source }
    } else if withdrawn.has(id) {
      @report(id) is none
    } else {
      @report(id) == before.report(id)
    }
  }
}

// Whether some entries agree with the reports that would stay, and with those that would be added.
pub spec fn Sequence.would_allow(
  self,
  withdrawn: [ReportId],
  added: [Offer],
  entries: Entries,
) -> Bool {
  entries.agree_with_all(added)
    and every id, report in @network.reports { withdrawn.has(id) or entries.agree_with(report) }
}

// Whether a citation is a true copy of a report that would stay, or of one that would be added.
pub spec fn Sequence.would_have(
  self,
  withdrawn: [ReportId],
  added: [Offer],
  cited: Citation,
) -> Bool {
  spec (range, total, source) = (cited.range, cited.total, cited.source)
  match cited.origin {
    :held(id) => not withdrawn.has(id) and @report(id) == Report { id, range, total, source }
    :offered(place) => added.get(place) == Offer { range, total, source }
  }
}

// Whether some steps are a chain across a range, of reports that would stay or be added.
pub spec fn Sequence.would_link(
  self,
  withdrawn: [ReportId],
  added: [Offer],
  range: Range,
  steps: [CitedStep],
) -> Bool {
  is_cited_chain(steps, range.start, range.end)
    and every step in steps { @would_have(withdrawn, added, step.report) }
}

// Whether the reports before a conflict's place agree with those that would stay, and its steps are
// a shortest chain of them that gives another total for the report at that place.
pub spec fn Sequence.is_refused_by(
  self,
  withdrawn: [ReportId],
  added: [Offer],
  conflict: RevisionConflict,
) -> Bool {
  if added.get(conflict.place) != conflict.refused { return false }
  spec (earlier, range) = (added[..conflict.place], conflict.refused.range)
  conflict.implied_total != conflict.refused.total
    and conflict.implied_total == conflict.steps.sum(step => if step.sign is :plus {
      step.report.total
    } else {
      -step.report.total
    })
    and @would_link(withdrawn, earlier, range, conflict.steps)
    and (every steps: List<CitedStep> {
      if @would_link(withdrawn, earlier, range, steps) { steps.size >= conflict.steps.size }
    })
    and (any entries: Entries { @would_allow(withdrawn, earlier, entries) })
    and every entries: Entries {
      if @would_allow(withdrawn, earlier, entries) {
        entries.total(range) == conflict.implied_total
      }
    }
}
