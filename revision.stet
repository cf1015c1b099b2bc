// Withdraws some reports and adds others, as one change.
part of totals

// Why a revision failed: it was to withdraw this id, and no report that's held has it.
pub data NotHeld { id: ReportId }

pub NotHeld is Shown {
  fn text(self) -> Text { "no report with id {@id.number} is held" }
}

// Why a revision failed: the report at this index of its list was refused. The steps are a shortest
// chain that gives another total, of reports that would have stayed and earlier ones from the list.
pub data RevisionConflict {
  place: Size,
  refused: Offer,
  implied_total: i128,
  steps: List<CitedStep>,
}

pub RevisionConflict is Shown {
  fn text(self) -> Text {
    refused = @refused.cited(@place)
    var text = "{refused} is refused, since the others give {refused.range} = {@implied_total}"
    for step in @steps {
      text.add("\n  {if step.sign is :plus { "+" } else { "-" }} {step.report}")
    }

    text
  }
}

// Withdraws some reports, then adds others in order, and returns their ids. If it fails, nothing
// changes. It visits every report that's held, however short the two lists are.
pub fn Sequence.revise(edit self, withdrawn: [ReportId], added: [Offer]) -> List<ReportId>
    fails NotHeld | RevisionConflict {
  if withdrawn.first_where(id => @report(id) is none) is some(id) { fail NotHeld { id } }

  // Undoing a failed revision would reorder the links, and so change which chains are found. That's
  // why it's made on a draft.
  var draft = @without(withdrawn)
  ids = draft.add_all(added)
  self = draft
  ids
}

// Returns what would be left after some withdrawals. Regrouping once at the end saves the search
// that `withdraw` makes each time, which may visit every report.
fn Sequence.without(self, withdrawn: [ReportId]) -> Sequence {
  if withdrawn.is_empty() { return self }

  var network = copy @network
  for id in withdrawn { _ = network.remove(id) }
  groups = groups_for(network)
  Sequence { network, groups, last_id: @last_id }
}

// Works out the groups of reports that agree, as if each were added in turn.
fn groups_for(network: Network) -> Groups {
  var groups = Groups(), so_far = Network()
  for _, report in network.reports {
    if groups.total(report.range.start, report.range.end) is none {
      join_ends(edit groups, so_far, report.range, report.total)
    }

    so_far.insert(report)
  }

  groups
}

// Adds reports in order, and returns their ids. If one is refused, those before it are still held.
fn Sequence.add_all(edit self, offered: [Offer]) -> List<ReportId> fails RevisionConflict {
  last_held = @last_id
  var ids = List<ReportId>()
  for place, offer in offered {
    id = @add(offer.range, offer.total, offer.source) catch Conflict(conflict) {
      steps = conflict.implied.steps.map(step => cited_step(step, last_held))
      fail RevisionConflict { place, refused: offer, implied_total: conflict.implied.total, steps }
    }

    ids.push(id)
  }

  ids
}

// The ids after the last one held went to the offered reports in order, and mustn't be shown.
fn cited_step(step: Step, last_held: Int) -> CitedStep {
  Report { id, range, total, source } = step.report
  origin: Origin = if id.number <= last_held {
    :held(id)
  } else {
    :offered(id.number - last_held - 1)
  }

  CitedStep { sign: step.sign, report: Citation { origin, range, total, source } }
}
