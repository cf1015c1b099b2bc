// Why the suspects are exactly the reports that could each be the only mistake.
part of totals

// Loops. Stop 0 is where a loop begins, and stop n is where its first n steps lead.

spec fn is_loop(steps: [CitedStep]) -> Bool {
  steps.size > 0 and is_cited_chain(steps, steps[0].from(), steps[0].from())
}

spec fn stop(steps: [CitedStep], count: Int) -> Int {
  claim Int.min_value() <= result <= Int.max_value()

  if steps.get(count - 1) is some(step) {
    step.to()
  } else if steps.size > 0 {
    steps[0].from()
  } else {
    0
  }
}

spec fn sum_to(steps: [CitedStep], count: Int) -> Int {
  require 0 <= count <= steps.size
  decreases count
  claim -count * (1 << 63) <= result <= count * (1 << 63)
  claim result == steps[..count].sum(step => step.amount())

  if count == 0 { 0 } else { sum_to(steps, count - 1) + steps[count - 1].amount() }
}

spec fn excess_of(steps: [CitedStep]) -> Int { sum_to(steps, steps.size) }

spec fn has_no_repeats(steps: [CitedStep]) -> Bool {
  every later in 0..steps.size {
    every earlier in 0..later { steps[earlier].report.origin != steps[later].report.origin }
  }
}

spec fn is_faulty_loop(steps: [CitedStep]) -> Bool {
  is_loop(steps) and excess_of(steps) != 0 and has_no_repeats(steps)
}

// A chain that used a report twice would come to one boundary twice, and could be cut short there.
proof fn shortest_chain_has_no_repeat(
  sequence: Sequence,
  offered: [Offer],
  conflict: RevisionConflict,
  earlier: Int,
  later: Int,
) {
  spec (steps, range) = (conflict.steps, conflict.refused.range)

  require sequence.is_refused_by([], offered, conflict), 0 <= earlier < later < steps.size

  claim steps[earlier].report.origin != steps[later].report.origin

  if steps[earlier].report.origin == steps[later].report.origin {
    spec resume = if steps[earlier].sign == steps[later].sign { later } else { later + 1 }
    spec shorter = steps[..earlier] + steps[resume..]
    prove is_cited_chain(shorter, range.start, range.end)
  }
}

proof fn conflict_closes_a_loop(
  sequence: Sequence,
  offered: [Offer],
  conflict: RevisionConflict,
  back: CitedStep,
) {
  spec steps = conflict.steps + [back]

  require sequence.is_refused_by([], offered, conflict)
  require back.sign is :minus, back.report == conflict.refused.cited(conflict.place)

  claim is_faulty_loop(steps)
  claim every step in steps { sequence.would_have([], offered, step.report) }

  prove every later in 0..conflict.steps.size {
    every earlier in 0..later {
      conflict.steps[earlier].report.origin != conflict.steps[later].report.origin
    }
  } by {
    shortest_chain_has_no_repeat(sequence, offered, conflict, earlier, later)
  }

  // The chain has only reports from earlier in the list, so the refused one isn't in it.
  prove every step in conflict.steps { step.report.origin != back.report.origin }
}

// The list of all the reports, and its two parts: those on the loop and those off it.

spec fn are_in_order(all: [Citation]) -> Bool {
  every later in 0..all.size {
    every earlier in 0..later { comes_before(all[earlier].origin, all[later].origin) }
  }
}

spec fn Sequence.is_listed_by(self, offered: [Offer], all: [Citation]) -> Bool {
  (every report in all { @would_have([], offered, report) })
    and (every id, _ in @ledger.network.reports {
      any report in all { report.origin == :held(id) }
    })
    and every place in 0..offered.size {
      any report in all { report.origin is :offered(at) and at == place }
    }
}

proof fn citations_are_complete(
  sequence: Sequence,
  offered: [Offer],
  reports: [Report],
  all: [Citation],
) {
  require every report in reports { sequence.report(report.id) == report }
  require every id: ReportId {
    if sequence.report(id) is some(report) { reports.has(report) }
  }

  require every at in 1..reports.size { reports[at - 1].id.number < reports[at].id.number }
  require all.size == reports.size + offered.size, offered.size <= 1 << 56
  require every at, report in reports { all[at] == cite_held(report) }
  require every place, offer in offered { all[reports.size + place] == offer.cited(place) }
  claim sequence.is_listed_by(offered, all) and are_in_order(all)
}

spec fn is_on_loop(steps: [CitedStep], origin: Origin) -> Bool {
  any step in steps { step.report.origin == origin }
}

spec fn agrees_off_loop(entries: Entries, all: [Citation], steps: [CitedStep]) -> Bool {
  every report in all {
    is_on_loop(steps, report.origin) or entries.total(report.range) == report.total
  }
}

spec fn agrees_on_loop(entries: Entries, steps: [CitedStep], left_out: Origin) -> Bool {
  every step in steps {
    step.report.origin == left_out or entries.total(step.report.range) == step.report.total
  }
}

proof fn cited_chain_gives_total(entries: Entries, steps: [CitedStep], count: Int) {
  require is_loop(steps), 0 <= count <= steps.size
  require every step in steps { entries.total(step.report.range) == step.report.total }
  decreases count
  claim entries.running_total(stop(steps, count)) - entries.running_total(stop(steps, 0))
    == sum_to(steps, count)

  if count > 0 { cited_chain_gives_total(entries, steps, count - 1) }
}

proof fn faulty_loop_has_a_mistake(entries: Entries, steps: [CitedStep]) {
  require is_faulty_loop(steps)
  claim any step in steps { entries.total(step.report.range) != step.report.total }

  if every step in steps { entries.total(step.report.range) == step.report.total } {
    cited_chain_gives_total(entries, steps, steps.size)
  }
}

proof fn loop_splits_reports(
  sequence: Sequence,
  offered: [Offer],
  all: [Citation],
  steps: [CitedStep],
) {
  require sequence.is_listed_by(offered, all), is_faulty_loop(steps)
  require every step in steps { sequence.would_have([], offered, step.report) }
  claim every entries: Entries { not sequence.would_allow([], offered, entries) } by {
    faulty_loop_has_a_mistake(entries, steps)
  }

  claim every left_out: Origin {
    every entries: Entries {
      if sequence.allows_without(offered, left_out, entries) {
        is_on_loop(steps, left_out)
          and agrees_on_loop(entries, steps, left_out)
          and agrees_off_loop(entries, all, steps)
      }
    }
  } by {
    faulty_loop_has_a_mistake(entries, steps)
  }
}

proof fn parts_make_the_whole(
  sequence: Sequence,
  offered: [Offer],
  all: [Citation],
  steps: [CitedStep],
  left_out: Origin,
  entries: Entries,
) {
  require sequence.is_listed_by(offered, all)
  require every step in steps { sequence.would_have([], offered, step.report) }
  require agrees_on_loop(entries, steps, left_out), agrees_off_loop(entries, all, steps)
  claim sequence.allows_without(offered, left_out, entries)
}

// Whether a map has just those of a loop's reports without which the rest agree with some others,
// and the total that each range then has.
spec fn are_corrections(
  others: Ledger,
  steps: [CitedStep],
  corrections: Map<Origin, i128>,
) -> Bool {
  (every origin, _ in corrections {
    any entries: Entries {
      others.allows(entries) and agrees_on_loop(entries, steps, origin)
    }
  })
    and every step in steps {
      every entries: Entries {
        if others.allows(entries) and agrees_on_loop(entries, steps, step.report.origin) {
          corrections.get(step.report.origin) is some(total)
            and total == entries.total(step.report.range)
        }
      }
    }
}

proof fn corrections_give_suspects(
  sequence: Sequence,
  offered: [Offer],
  all: [Citation],
  steps: [CitedStep],
  others: Ledger,
  corrections: Map<Origin, i128>,
) {
  require sequence.is_listed_by(offered, all), is_faulty_loop(steps)
  require every step in steps { sequence.would_have([], offered, step.report) }
  require every entries: Entries {
    others.allows(entries) == agrees_off_loop(entries, all, steps)
  }

  require are_corrections(others, steps, corrections)
  claim every report in all {
    if corrections.get(report.origin) is some(should_read) {
      sequence.is_suspect(offered, Suspect { report, should_read })
    }
  }

  claim every wrong: Origin {
    if sequence.agree_without(offered, wrong) {
      corrections.has(wrong) and any report in all { report.origin == wrong }
    }
  }

  loop_splits_reports(sequence, offered, all, steps)
  prove every origin: Origin {
    every entries: Entries {
      if others.allows(entries) and agrees_on_loop(entries, steps, origin) {
        sequence.allows_without(offered, origin, entries)
      }
    }
  } by {
    parts_make_the_whole(sequence, offered, all, steps, origin, entries)
  }

  prove every step in steps {
    any report in all { report.origin == step.report.origin }
  }
}

// Stretches.

// How far the loop's sum is above the level at one of its stops.
spec fn height(groups: Groups, steps: [CitedStep], count: Int) -> Int {
  require 0 <= count <= steps.size

  sum_to(steps, count) - groups.level(stop(steps, count))
}

spec fn is_first_in_group(groups: Groups, steps: [CitedStep], count: Int) -> Bool {
  every earlier in 0..count {
    not groups.are_together(stop(steps, earlier), stop(steps, count))
  }
}

// Whether this is the longest stretch that ends at a stop.
spec fn is_stretch(groups: Groups, steps: [CitedStep], end: Int, stretch: Stretch) -> Bool {
  0 <= stretch.first <= end <= steps.size
    and groups.are_together(stop(steps, stretch.first), stop(steps, end))
    and is_first_in_group(groups, steps, stretch.first)
    and stretch.excess == height(groups, steps, end) - height(groups, steps, stretch.first)
}

spec fn are_stretches(groups: Groups, steps: [CitedStep], stretches: [Stretch]) -> Bool {
  stretches.size == steps.size
    and every at, stretch in stretches { is_stretch(groups, steps, at + 1, stretch) }
}

// Whether a stretch has the excess that it would have if just one step were wrong.
spec fn fits(stretches: [Stretch], excess: Int, wrong: Int, at: Int) -> Bool {
  require 0 <= at < stretches.size

  stretches[at].excess == if stretches[at].first <= wrong <= at { excess } else { 0 }
}

spec fn fits_all(stretches: [Stretch], excess: Int, wrong: Int) -> Bool {
  every at in 0..stretches.size { fits(stretches, excess, wrong, at) }
}

// The loop's sum at one of its stops, once the excess is taken off one step.
spec fn corrected_sum(steps: [CitedStep], wrong: Int, count: Int) -> Int {
  require 0 <= count <= steps.size

  sum_to(steps, count) - if wrong < count { excess_of(steps) } else { 0 }
}

spec fn corrected_total(steps: [CitedStep], wrong: Int) -> Int {
  require 0 <= wrong < steps.size

  steps[wrong].report.total
    + if steps[wrong].sign is :plus { -excess_of(steps) } else { excess_of(steps) }
}

proof fn step_leads_on(steps: [CitedStep], at: Int) {
  require is_loop(steps), 0 <= at < steps.size
  claim steps[at].from() == stop(steps, at) and steps[at].to() == stop(steps, at + 1)
  claim sum_to(steps, at + 1) == sum_to(steps, at) + steps[at].amount()
}

// Entries that agree with every step but one follow the loop's sums, and miss by the same amount at
// every stop after that step.
proof fn entries_follow_loop(entries: Entries, steps: [CitedStep], wrong: Int, count: Int) {
  require is_faulty_loop(steps), 0 <= wrong < steps.size, 0 <= count <= steps.size
  require agrees_on_loop(entries, steps, steps[wrong].report.origin)
  decreases count

  spec step = steps[wrong]
  spec miss = entries.running_total(step.to()) - entries.running_total(step.from()) - step.amount()
  claim entries.running_total(stop(steps, count)) - entries.running_total(stop(steps, 0))
    == sum_to(steps, count) + if wrong < count { miss } else { 0 }

  if count > 0 { entries_follow_loop(entries, steps, wrong, count - 1) }
}

proof fn wrong_step_fits_all(
  others: Ledger,
  steps: [CitedStep],
  stretches: [Stretch],
  wrong: Int,
  entries: Entries,
) {
  require is_faulty_loop(steps),
    are_stretches(others.groups, steps, stretches),
    0 <= wrong < steps.size
  require others.allows(entries), agrees_on_loop(entries, steps, steps[wrong].report.origin)
  claim fits_all(stretches, excess_of(steps), wrong)
  claim entries.total(steps[wrong].report.range) == corrected_total(steps, wrong)

  entries_follow_loop(entries, steps, wrong, steps.size)
  prove stop(steps, steps.size) == stop(steps, 0)
  prove every at in 0..stretches.size { fits(stretches, excess_of(steps), wrong, at) } by {
    spec first = stretches[at].first
    spec (a, b) = (stop(steps, first), stop(steps, at + 1))
    entries_follow_loop(entries, steps, wrong, first)
    entries_follow_loop(entries, steps, wrong, at + 1)
    levels_are_forced(others, entries, Range { start: min(a, b), end: max(a, b) })
  }
}

// Whether the corrected sums give the same total as the levels do, between any two stops in a
// group.
spec fn matches_levels(groups: Groups, steps: [CitedStep], wrong: Int) -> Bool {
  every b in 0..steps.size + 1 {
    every a in 0..b {
      if groups.are_together(stop(steps, a), stop(steps, b)) {
        corrected_sum(steps, wrong, b) - corrected_sum(steps, wrong, a)
          == groups.level(stop(steps, b)) - groups.level(stop(steps, a))
      }
    }
  }
}

// Two stops in one group have stretches that begin at the same stop.
proof fn stretches_match_levels(
  groups: Groups,
  steps: [CitedStep],
  stretches: [Stretch],
  wrong: Int,
  a: Int,
  b: Int,
) {
  require are_stretches(groups, steps, stretches), fits_all(stretches, excess_of(steps), wrong)
  require 0 <= a < b <= steps.size, groups.are_together(stop(steps, a), stop(steps, b))
  claim corrected_sum(steps, wrong, b) - corrected_sum(steps, wrong, a)
    == groups.level(stop(steps, b)) - groups.level(stop(steps, a))

  prove is_stretch(groups, steps, b, stretches[b - 1])
    and fits(stretches, excess_of(steps), wrong, b - 1)

  if a > 0 {
    prove is_stretch(groups, steps, a, stretches[a - 1])
      and fits(stretches, excess_of(steps), wrong, a - 1)

    // Each begins where the loop first comes to that group.
    prove stretches[a - 1].first == stretches[b - 1].first
  }
}

// Lifts the group of each of the first few stops to the corrected sum there.
spec fn lifts_along(groups: Groups, steps: [CitedStep], wrong: Int, count: Int) -> [Lift] {
  require matches_levels(groups, steps, wrong), 0 <= count <= steps.size + 1
  decreases count
  claim every at in 0..count {
    lifted(groups, result, stop(steps, at)) == corrected_sum(steps, wrong, at)
  }

  if count == 0 { return [] }
  lifts = lifts_along(groups, steps, wrong, count - 1)
  last = stop(steps, count - 1)
  amount = corrected_sum(steps, wrong, count - 1) - lifted(groups, lifts, last)
  lifts + [Lift { group: groups.group(last), amount }]
}

proof fn fitting_step_may_be_wrong(
  others: Ledger,
  steps: [CitedStep],
  stretches: [Stretch],
  wrong: Int,
) {
  spec groups = others.groups

  require is_faulty_loop(steps), are_stretches(groups, steps, stretches), 0 <= wrong < steps.size
  require fits_all(stretches, excess_of(steps), wrong)

  claim any entries: Entries {
    others.allows(entries) and agrees_on_loop(entries, steps, steps[wrong].report.origin)
  }

  prove every b in 0..steps.size + 1 {
    every a in 0..b {
      if groups.are_together(stop(steps, a), stop(steps, b)) {
        corrected_sum(steps, wrong, b) - corrected_sum(steps, wrong, a)
          == groups.level(stop(steps, b)) - groups.level(stop(steps, a))
      }
    }
  } by {
    stretches_match_levels(groups, steps, stretches, wrong, a, b)
  }

  spec entries = allowed_entries(others, lifts_along(groups, steps, wrong, steps.size + 1))
  prove every at in 0..steps.size {
    at == wrong or entries.total(steps[at].report.range) == steps[at].report.total
  } by {
    step_leads_on(steps, at)
  }
}

// Whether a map has the corrected totals of some steps, and nothing else.
spec fn has_corrected(corrections: Map<Origin, i128>, steps: [CitedStep], blamed: [Int]) -> Bool {
  (every at in blamed {
    0 <= at < steps.size
      and corrections.get(steps[at].report.origin) is some(total)
      and total == corrected_total(steps, at)
  })
    and every origin, _ in corrections {
      any at in blamed { 0 <= at < steps.size and steps[at].report.origin == origin }
    }
}

proof fn blamed_steps_are_right(
  others: Ledger,
  steps: [CitedStep],
  stretches: [Stretch],
  blamed: [Int],
  corrections: Map<Origin, i128>,
) {
  require is_faulty_loop(steps),
    are_stretches(others.groups, steps, stretches),
    has_corrected(corrections, steps, blamed)
  require every at in blamed { fits_all(stretches, excess_of(steps), at) }
  require every at in 0..steps.size {
    if fits_all(stretches, excess_of(steps), at) { blamed.has(at) }
  }

  claim are_corrections(others, steps, corrections)

  prove every at in blamed {
    any entries: Entries {
      others.allows(entries) and agrees_on_loop(entries, steps, steps[at].report.origin)
    }
  } by {
    fitting_step_may_be_wrong(others, steps, stretches, at)
  }

  prove every at in 0..steps.size {
    every entries: Entries {
      if others.allows(entries) and agrees_on_loop(entries, steps, steps[at].report.origin) {
        blamed.has(at) and entries.total(steps[at].report.range) == corrected_total(steps, at)
      }
    }
  } by {
    wrong_step_fits_all(others, steps, stretches, at, entries)
  }
}
