// Finds the reports that could each be the only mistake.
//
// A refused report and its chain form a loop whose amounts don't add up to 0, so the mistake is on
// that loop. The reports that are off it then rule out some of its steps.
part of totals

// A report without which all the others agree, and the total that they then give its range.
pub data Suspect { report: Citation, should_read: i128 }

pub type Diagnosis =
  | all_agree
  // There's at least one. Those that are held come first, in the order that they were added, and
  // then the offered ones, in the order of their list.
  | suspects(List<Suspect>)
  | no_single_mistake

pub Suspect is Shown {
  fn text(self) -> Text { "{@report} should have read {@should_read}" }
}

// Shows a heading, and then each suspect on a line of its own.
pub Diagnosis is Shown {
  fn text(self) -> Text {
    match self {
      :all_agree => "the reports all agree"
      :no_single_mistake => "the reports disagree, and no single mistake accounts for it"
      :suspects(suspects) => {
        var text = "the reports disagree, and these are the suspects"
        for suspect in suspects { text.add("\n  {suspect}") }
        text
      }
    }
  }
}

// Says whether some reports agree with those that are held, and if not, which one of them all may
// be the mistake.
pub fn Sequence.suspects(self, offered: [Offer]) -> Diagnosis {
  claim never panics except [worn_out]
  claim (result is :all_agree) == any entries: Entries { @would_allow([], offered, entries) }

  // Leaving out a suspect makes all the rest agree, and they then give just one total for its
  // range.
  claim if result is :suspects(suspects) {
    not suspects.is_empty() and every suspect in suspects { @is_suspect(offered, suspect) }
  }

  // If the reports disagree and just one is wrong, it's among the suspects.
  claim every wrong: Origin {
    if result is not :all_agree and @agree_without(offered, wrong) {
      result is :suspects(suspects) and any suspect in suspects { suspect.report.origin == wrong }
    }
  }

  claim if result is :suspects(suspects) {
    every at in 1..suspects.size {
      comes_before(suspects[at - 1].report.origin, suspects[at].report.origin)
    }
  }

  steps = @faulty_loop(offered) else return :all_agree
  all = @citations(offered)
  proof loop_splits_reports(self, offered, all, steps)

  // If the others disagree too, it takes a second mistake.
  others = reports_off_loop(all, steps) else return :no_single_mistake
  corrections = corrections_for(others, steps)
  proof corrections_give_suspects(self, offered, all, steps, others, corrections)
  suspects = suspects_among(all, corrections)
  if suspects.is_empty() { :no_single_mistake } else { :suspects(suspects) }
}

// Returns the reports that have a correction, in the order of their list.
fn suspects_among(all: [Citation], corrections: Map<Origin, i128>) -> List<Suspect> {
  proved require are_in_order(all)
  claim every suspect in result {
    all.has(suspect.report) and corrections.get(suspect.report.origin) == suspect.should_read
  }

  claim every report in all {
    if corrections.has(report.origin) {
      any suspect in result { suspect.report == report }
    }
  }

  claim every at in 1..result.size {
    comes_before(result[at - 1].report.origin, result[at].report.origin)
  }

  var suspects = List<Suspect>()
  for at, report in all {
    invariant every suspect in suspects {
      all[..at].has(suspect.report)
        and corrections.get(suspect.report.origin) == suspect.should_read
    }

    should_read = corrections.get(report.origin) else continue
    suspects.push(Suspect { report, should_read })
  }

  suspects
}

// Returns a chain that ends where it began and doesn't add up to 0, or none if the reports agree.
fn Sequence.faulty_loop(self, offered: [Offer]) -> List<CitedStep>? {
  claim if result is some(steps) {
    is_faulty_loop(steps) and every step in steps { @would_have([], offered, step.report) }
  } else {
    any entries: Entries { @would_allow([], offered, entries) }
  }

  draft = @draft([], offered) catch conflict {
    back = CitedStep { sign: :minus, report: conflict.refused.cited(conflict.place) }
    proof conflict_closes_a_loop(self, offered, conflict, back)
    return conflict.steps + [back]
  }

  proof draft.is_consistent()
  none
}

// Returns the held reports in the order that they were added, and then the offered ones.
fn Sequence.citations(self, offered: [Offer]) -> List<Citation> {
  claim @is_listed_by(offered, result) and are_in_order(result)

  reports = @reports()
  all = reports.map(cite_held) + List.filled_by(offered.size, place => offered[place].cited(place))
  proof citations_are_complete(self, offered, reports, all)
  all
}

// Returns the reports that aren't on a loop, or none if they disagree.
fn reports_off_loop(all: [Citation], steps: [CitedStep]) -> Ledger? {
  claim every entries: Entries {
    agrees_off_loop(entries, all, steps) == (result is some(others) and others.allows(entries))
  }

  on_loop = Set.of(steps.map(step => step.report.origin))
  var others = Ledger()
  for at, report in all {
    invariant every id, _ in others.network.reports { id.number < at }
    invariant every entries: Entries {
      others.allows(entries) == agrees_off_loop(entries, all[..at], steps)
    }

    prove on_loop.has(report.origin) == is_on_loop(steps, report.origin)
    if on_loop.has(report.origin) { continue }

    // Only their totals are asked for, so they don't need their own ids or labels.
    id = ReportId { number: at }
    others.add(Report { id, range: report.range, total: report.total, source: "" }) catch _ {
      return none
    }
  }

  others
}

// Returns what each of a loop's reports should have read, if the rest of the loop agrees with the
// other reports.
fn corrections_for(others: Ledger, steps: [CitedStep]) -> Map<Origin, i128> {
  proved require is_faulty_loop(steps)
  claim are_corrections(others, steps, result)

  excess = steps.sum(step => step.amount())
  stretches = stretches_of(others.groups, steps)
  blamed = steps_to_blame(stretches, excess)
  var corrections = Map<Origin, i128>()
  for done, at in blamed {
    invariant has_corrected(corrections, steps, blamed[..done])

    CitedStep { sign, report } = steps[at]
    corrections[report.origin] = report.total + if sign is :plus { -excess } else { excess }
  }

  proof blamed_steps_are_right(others, steps, stretches, blamed, corrections)
  corrections
}

// Some consecutive steps of a loop that begin and end in one group, so that the other reports give
// their total too. The excess is how much more the steps add up to.
data Stretch { first: Int, excess: i128 }

// For each step, returns the longest stretch that ends with it. If there's none, that stretch is
// empty, and its first step is the next one.
fn stretches_of(groups: Groups, steps: [CitedStep]) -> List<Stretch> {
  proved require is_loop(steps)
  claim result.size == steps.size
  claim every at, stretch in result { is_stretch(groups, steps, at + 1, stretch) }

  // Where the loop first comes to each group, and how far its sum is then above the level.
  var arrivals = Map<Group, (Int, i128)>(), stretches = List<Stretch>(), sum = i128(0)
  for at, step in steps {
    invariant sum == sum_to(steps, at) and stretches.size == at
    invariant every done, stretch in stretches { is_stretch(groups, steps, done + 1, stretch) }
    invariant every done in 0..at { arrivals.has(groups.group(stop(steps, done))) }
    invariant every group, arrival in arrivals {
      0 <= arrival.0 < at
        and groups.group(stop(steps, arrival.0)) == group
        and is_first_in_group(groups, steps, arrival.0)
        and arrival.1 == height(groups, steps, arrival.0)
    }

    prove step.from() == stop(steps, at) and step.to() == stop(steps, at + 1)
    prove sum_to(steps, at + 1) == sum + step.amount()
    _ = arrivals.get_or_insert(groups.group(step.from()), (at, sum - groups.level(step.from())))
    sum += step.amount()
    offset = sum - groups.level(step.to())
    (first, first_offset) = arrivals.get(groups.group(step.to())) else (at + 1, offset)
    stretches.push(Stretch { first, excess: offset - first_offset })
  }

  stretches
}

// Returns the steps that could each be the only wrong one. Every stretch that has such a step has
// all of the loop's excess, and every other stretch has none.
fn steps_to_blame(stretches: [Stretch], excess: i128) -> List<Int> {
  proved require excess != 0
  claim every at in result { 0 <= at < stretches.size and fits_all(stretches, excess, at) }
  claim every at in 0..stretches.size {
    if fits_all(stretches, excess, at) { result.has(at) }
  }

  var blamed = List<Int>(), start = 0
  var end = if stretches.find_where(stretch => stretch.excess != 0) is some(at) {
    at + 1
  } else {
    stretches.size
  }

  for at, stretch in reverse stretches {
    // Of the steps that are left, start..end has those that only the stretches ahead could clear.
    invariant every left in 0..at {
      if fits_all(stretches, excess, left) { start <= left < end }
    }

    invariant every left in 0..at {
      if start <= left < end {
        every other in 0..stretches.size {
          left <= other < at or fits(stretches, excess, left, other)
        }
      }
    }

    if stretch.excess == 0 {
      end = min(end, stretch.first)
    } else if stretch.excess == excess {
      start = max(start, stretch.first)
    } else {
      break
    }

    if start <= at < end { blamed.push(at) }
  }

  blamed
}

// The claims of `suspects` are written in terms of these definitions.

// Whether some entries agree with every report, held or offered, apart from one.
pub spec fn Sequence.allows_without(
  self,
  offered: [Offer],
  left_out: Origin,
  entries: Entries,
) -> Bool {
  (every id, report in @ledger.network.reports {
    left_out == :held(id) or entries.agree_with(report)
  })
    and every place, offer in offered {
      (left_out is :offered(skipped) and skipped == place)
        or entries.total(offer.range) == offer.total
    }
}

pub spec fn Sequence.agree_without(self, offered: [Offer], left_out: Origin) -> Bool {
  any entries: Entries { @allows_without(offered, left_out, entries) }
}

pub spec fn Sequence.is_suspect(self, offered: [Offer], suspect: Suspect) -> Bool {
  spec report = suspect.report
  @would_have([], offered, report)
    and @agree_without(offered, report.origin)
    and every entries: Entries {
      if @allows_without(offered, report.origin, entries) {
        entries.total(report.range) == suspect.should_read
      }
    }
}

pub spec fn comes_before(a: Origin, b: Origin) -> Bool {
  match a {
    :held(id) => if b is :held(other) { id.number < other.number } else { true }
    :offered(place) => b is :offered(other) and place < other
  }
}
