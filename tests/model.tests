// Runs random histories through a Sequence and through the model in equations.tests.
import sim
import totals {
  Citation, Diagnosis, Explanation, KnownTotal, KnownValue, NotHeld, Offer, Origin, Range, Report,
  ReportId, RevisionConflict, Sequence, Step, Suspect,
}
import ./equations { Equation, entry_count, solve }
import ./helpers { RandomRuns, next_id }

// The model numbers its boundaries from 0, and a layout says which Int each position stands for.
// Where two neighbors aren't consecutive, the model's entry is the total of all that's between
// them.
type Position = Int where 0 <= it <= entry_count
type Layout = List<Int>

fn consecutive_from(first: Int) -> Layout { List.filled_by(entry_count + 1, at => first + at) }

const consecutive_layouts: List<Layout> = [
  consecutive_from(0),
  consecutive_from(-4),
  consecutive_from(-1000),
  consecutive_from(Int.min_value()),
  consecutive_from(Int.max_value() - entry_count),
]

// These have gaps that tie, gaps too wide for an Int, and boundaries with the same low 32 bits.
const spread_layouts: List<Layout> = [
  [-30, -20, -19, -9, 1, 2, 12, 40],
  [Int.min_value(), -(1 << 32), -1, 0, 1, 1 << 32, (1 << 32) + 1, Int.max_value()],
  consecutive_from(Int.min_value())[..4] + consecutive_from(Int.max_value() - entry_count)[4..],
]

const layouts: List<Layout> = consecutive_layouts + spread_layouts

type Action =
  | add(Position, Position, Int)
  // Reports the total that the model implies, if there is one, since a random one seldom agrees.
  | confirm(Position, Position)
  // The number picks one of the reports that are held.
  | withdraw(u8)

// A sequence, and the reports that it ought to hold.
type Trial {
  layout: Layout,
  sequence: Sequence = Sequence(),
  held: List<Report> = [],
  withdrawn: List<ReportId> = [],
}

fn Trial.range_between(self, a: Int, b: Int) -> Range {
  Range { start: @layout[min(a, b)], end: @layout[max(a, b)] }
}

// The positions of a range's ends.
fn Trial.positions(self, range: Range) -> (Int, Int) {
  start = @layout.find(range.start) else panic("{range} starts outside the layout")
  end = @layout.find(range.end) else panic("{range} ends outside the layout")
  (start, end)
}

fn Trial.all_ranges(self) -> List<Range> {
  var ranges = List<Range>()
  for start in 0..=entry_count {
    for end in start..=entry_count { ranges.push(@range_between(start, end)) }
  }

  ranges
}

fn width(range: Range) -> i128 { i128(range.end) - range.start }

fn Trial.equation(self, range: Range, total: Int) -> Equation {
  (start, end) = @positions(range)
  Equation { start, end, total }
}

fn Trial.equations_of(self, reports: [Report]) -> List<Equation> {
  reports.map(report => @equation(report.range, report.total))
}

fn Trial.implied_by(self, equations: [Equation], range: Range) -> i128? {
  (start, end) = @positions(range)
  solve(equations, start, end)
}

fn Trial.implied(self, range: Range) -> i128? { @implied_by(@equations_of(@held), range) }

fn Trial.act(edit self, action: Action) {
  match action {
    :add(a, b, total) => @add(@range_between(a, b), total)
    :confirm(a, b) => {
      range = @range_between(a, b)
      if Int.of(@implied(range) else 1) is some(total) { @add(range, total) }
    }
    :withdraw(pick) => if not @held.is_empty() {
      report = @held.remove(Int(pick) % @held.size)
      expect @sequence.withdraw(report.id) == report
      expect @sequence.withdraw(report.id) is none
      @withdrawn.push(report.id)
    }
  }
}

fn Trial.add(edit self, range: Range, total: Int) {
  source = "source {@held.size % 3}"
  contradicts = @implied(range) is some(implied) and implied != total
  id = @sequence.add(range, total, source) catch conflict {
    expect contradicts and conflict.source == source and conflict.refused_total == total
    @check_explanation(range, conflict.implied)
    return
  }

  expect not contradicts and @held.all(report => report.id != id) and not @withdrawn.has(id)
  @held.push(Report { id, range, total, source })
}

fn Trial.check_explanation(self, range: Range, explanation: Explanation) {
  expect explanation.range == range and explanation.total == @implied(range)

  // With their signs, the reports count each entry of the range once, and no other entry.
  var counts = [0; entry_count], sum = i128(0)
  for step in explanation.steps {
    expect @held.has(step.report)
    sign = if step.sign is :plus { 1 } else { -1 }
    (first, last) = @positions(step.report.range)
    for entry in first..last { counts[entry] += sign }
    sum += sign * i128(step.report.total)
  }

  expect sum == explanation.total
  (start, end) = @positions(range)
  for entry, count in counts { expect count == Int(start <= entry < end) }
}

fn Trial.check_answers(self) {
  expect @sequence.reports() == @held
  for report in @held { expect @sequence.report(report.id) == report }
  for id in @withdrawn { expect @sequence.report(id) is none }
  for at in 0..entry_count {
    range = @range_between(at, at + 1)
    expect @sequence.value(range.start) == if width(range) == 1 { @implied(range) } else { none }
  }

  for range in @all_ranges() {
    expect @sequence.total(range) == @implied(range)
    match @sequence.explain(range) {
      some(explanation) => @check_explanation(range, explanation)
      none => expect @implied(range) is none
    }
  }
}

fn trial_after(actions: [Action], layout: Layout) -> Trial {
  var trial = Trial { layout }
  for action in actions { trial.act(action) }
  trial
}

test "every answer agrees with Gaussian elimination" (actions: List<Action>) {
  // This test is too slow to run each history on every layout.
  var trial = Trial { layout: sim.one_of(layouts) }
  for action in actions {
    trial.act(action)
    trial.check_answers()
  }
}

// Whether some choice of at most this many reports implies a range's total.
fn Trial.some_imply(self, chosen: [Report], others: [Report], room: Int, range: Range) -> Bool {
  if @implied_by(@equations_of(chosen), range) is not none { return true }
  if room == 0 { return false }
  for at, report in others {
    if @some_imply(chosen + [report], others[at + 1..], room - 1, range) { return true }
  }

  false
}

test "no fewer reports would explain a total" (actions: [Action; 10], a: Position, b: Position) {
  trial = trial_after(actions, each(layouts))
  range = trial.range_between(a, b)
  if trial.sequence.explain(range) is some(explanation) and a != b {
    expect not trial.some_imply([], trial.held, explanation.steps.size - 1, range)
  }
}

test "the listings have all that's known, and nothing else" (actions: List<Action>) {
  trial = trial_after(actions, each(layouts))
  var totals = List<KnownTotal>(), values = List<KnownValue>()
  for range in trial.all_ranges().sorted_by(range => range.end) {
    total = trial.implied(range) else continue
    (start, end) = trial.positions(range)
    can_be_cut = any cut in start + 1..end {
      trial.implied(trial.range_between(start, cut)) is not none
    }

    if start < end and not can_be_cut { totals.push(KnownTotal { range, total }) }
    if width(range) == 1 { values.push(KnownValue { index: range.start, value: total }) }
  }

  expect trial.sequence.known_totals() == totals
  expect trial.sequence.known_values() == values
}

// Whether the reports would determine a range's total, once some other ranges had been measured.
fn Trial.would_know(self, measured: [Range], range: Range) -> Bool {
  extra = measured.map(other => @equation(other, 0))
  @implied_by(@equations_of(@held) + extra, range) is not none
}

test "suggestions settle every value, and none is spare" (
  actions: List<Action>,
  a: Position,
  b: Position,
) {
  trial = trial_after(actions, each(consecutive_layouts))
  range = trial.range_between(a, b)
  suggestions = trial.sequence.suggest_for_values(range, 100)
  for index in range.start..range.end {
    expect trial.would_know(suggestions, Range { start: index, end: index + 1 })
  }

  for at, suggestion in suggestions {
    expect range.start <= suggestion.start and suggestion.end <= range.end
    expect not trial.would_know(suggestions[..at] + suggestions[at + 1..], suggestion)
    expect trial.sequence.suggest_for_values(range, at) == suggestions[..at]
  }
}

test "the suggestion for a total is the shortest that settles it" (actions: [Action; 6]) {
  trial = trial_after(actions, each(layouts))
  for range in trial.all_ranges() {
    expected = if trial.implied(range) is none {
      trial.all_ranges()
        .filter(other => trial.would_know([other], range))
        .min_by(other => (width(other), other.start))
    } else {
      none
    }

    expect trial.sequence.suggest_for_total(range) == expected
  }
}

const hidden_running_totals = [0, 5, -3, 5, 1 << 62, 40, 1 - (1 << 61), 7]

fn Trial.draw_true_offer(self) -> Offer {
  (a, b) = (Sim.below(entry_count + 1), Sim.below(entry_count + 1))
  total = hidden_running_totals[max(a, b)] - hidden_running_totals[min(a, b)]
  Offer { range: @range_between(a, b), total, source: "from {a} to {b}" }
}

// Returns reports of a hidden sequence that are mostly right, since random totals seldom agree.
fn Trial.draw_offers(self, most: Size) -> List<Offer> {
  List.filled_by(Sim.below(most + 1), _ => {
    offer = @draw_true_offer()
    error = if Sim.below(6) == 0 { sim.one_of([-1, 1, 2]) } else { 0 }
    Offer { ..offer, total: offer.total + error }
  })
}

// Returns the chain for every range, which shows how ties are broken as well as the totals.
fn Trial.chains(self, sequence: Sequence) -> List<Explanation?> {
  @all_ranges().map(range => sequence.explain(range))
}

// Makes a revision, and makes it again one call at a time on a twin.
fn Trial.revise(edit self, withdrawn: [ReportId], added: [Offer]) {
  before = @sequence
  missing = withdrawn.first_where(id => @held.all(report => report.id != id))
  var twin = copy self
  for id in withdrawn { _ = twin.sequence.withdraw(id) }
  twin.held.retain(report => not withdrawn.has(report.id))
  twin.withdrawn.extend(withdrawn)
  kept_count = twin.held.size
  for offer in added {
    if twin.implied(offer.range) is some(implied) and implied != offer.total { break }
    id = twin.sequence.add(offer.range, offer.total, offer.source)
    twin.held.push(Report { id, range: offer.range, total: offer.total, source: offer.source })
  }

  new_ids = twin.held[kept_count..].map(report => report.id)
  ids = @sequence.revise(withdrawn, added) catch failure {
    match failure {
      NotHeld(not_held) => expect not_held.id == missing
      RevisionConflict(conflict) => {
        expect missing is none and conflict.place == new_ids.size
        expect conflict.refused == added[conflict.place]
        twin.check_revision_chain(conflict, new_ids)
      }
    }

    expect @chains(@sequence) == @chains(before)
    expect next_id(@sequence) == next_id(before)
    return
  }

  expect missing is none and ids.size == added.size and ids == new_ids
  expect @chains(@sequence) == @chains(twin.sequence)
  expect next_id(@sequence) == next_id(twin.sequence)
  @held = twin.held
  @withdrawn = twin.withdrawn
}

// The trial holds what would have stayed, and the new reports before the refused one.
fn Trial.check_revision_chain(self, conflict: RevisionConflict, new_ids: [ReportId]) {
  range = conflict.refused.range
  steps = conflict.steps.map(step => {
    Citation { origin, range: covered, total, source } = step.report
    expect not (origin is :held(shown) and new_ids.has(shown))
    id = match origin {
      :held(held) => held
      :offered(place) => new_ids[place]
    }

    Step { sign: step.sign, report: Report { id, range: covered, total, source } }
  })

  @check_explanation(range, Explanation { range, total: conflict.implied_total, steps })
  expect steps.size == @sequence.explain(range)?.steps.size
}

test "a revision is like single calls, or else changes nothing" (_: RandomRuns) {
  var trial = Trial { layout: sim.one_of(layouts) }
  for _ in 0..4 {
    for offer in trial.draw_offers(4) { trial.add(offer.range, offer.total) }
    if Sim.below(2) == 0 { trial.act(:withdraw(u8(Sim.below(256)))) }

    // Most of the ids are held, and some come twice.
    ids = trial.held.map(report => report.id) + [ReportId { number: Sim.below(20) }]
    trial.revise(List.filled_by(Sim.below(4), _ => sim.one_of(ids)), trial.draw_offers(5))
    trial.check_answers()
  }
}

// Whether the reports have a solution.
fn Trial.agree(self, reports: [Citation]) -> Bool {
  equations = reports.map(report => @equation(report.range, report.total))
  every at, report in reports {
    (@implied_by(equations[..at], report.range) else report.total) == report.total
  }
}

// Leaves out each report in turn.
fn Trial.diagnosis(self, offered: [Offer]) -> Diagnosis {
  var all = @held.map(report => Citation {
    origin: :held(report.id),
    range: report.range,
    total: report.total,
    source: report.source,
  })

  for place, offer in offered {
    Offer { range, total, source } = offer
    all.push(Citation { origin: :offered(place), range, total, source })
  }

  if @agree(all) { return :all_agree }
  var suspects = List<Suspect>()
  for at, report in all {
    others = all[..at] + all[at + 1..]
    if not @agree(others) { continue }
    should_read =
      @implied_by(others.map(other => @equation(other.range, other.total)), report.range)
    suspects.push(Suspect { report, should_read: should_read else panic("a suspect is on a loop") })
  }

  if suspects.is_empty() { :no_single_mistake } else { :suspects(suspects) }
}

test "the suspects are those found by leaving out each report in turn" (_: RandomRuns) {
  var trial = Trial { layout: sim.one_of(layouts) }
  for _ in 0..3 {
    for offer in trial.draw_offers(5) { trial.add(offer.range, offer.total) }
    trial.act(:withdraw(u8(Sim.below(256))))
    offered = trial.draw_offers(6)
    expect trial.sequence.suspects(offered) == trial.diagnosis(offered)
  }
}

test "if just one report is wrong, it's a suspect, and correcting it settles the matter" (
  _: RandomRuns,
) {
  var trial = Trial { layout: sim.one_of(layouts) }
  var offers = List.filled_by(1 + Sim.below(12), _ => trial.draw_true_offer())
  wrong = Sim.below(offers.size)
  truth = offers[wrong].total
  offers[wrong].total += sim.one_of([-7, 1, 1 << 60])

  // Those that are refused are offered.
  var refused = List<Offer>(), origins = List<Origin>()
  for offer in offers {
    id = trial.sequence.add(offer.range, offer.total, offer.source) catch _ {
      origins.push(:offered(refused.size))
      refused.push(offer)
      continue
    }

    origins.push(:held(id))
  }

  if refused.is_empty() { return }
  :suspects(suspects) = trial.sequence.suspects(refused) else panic("there are no suspects")
  expect suspects.any(
    suspect => suspect.report.origin == origins[wrong] and suspect.should_read == truth
  )
  for suspect in suspects {
    var sequence = copy trial.sequence
    _ = match suspect.report.origin {
      :held(id) => sequence.revise([id], refused)
      :offered(place) => sequence.revise([], refused[..place] + refused[place + 1..])
    }

    expect sequence.total(suspect.report.range) == suspect.should_read
  }
}

test "a loaded sequence answers as the one that was saved, and goes on like it" (_: RandomRuns) {
  var trial = Trial { layout: sim.one_of(layouts) }
  for _ in 0..3 {
    for offer in trial.draw_offers(6) { trial.add(offer.range, offer.total) }
    for _ in 0..Sim.below(4) { trial.act(:withdraw(u8(Sim.below(256)))) }
    saved = trial.sequence
    loaded = Sequence.load(saved.save())
    trial.sequence = loaded

    trial.check_answers()
    expect loaded.save() == saved.save() and next_id(loaded) == next_id(saved)
    expect loaded.known_totals() == saved.known_totals()
    offered = trial.draw_offers(4)
    expect loaded.suspects(offered) == saved.suspects(offered)
    for range in trial.all_ranges() {
      expect loaded.suggest_for_total(range) == saved.suggest_for_total(range)
      expect loaded.suggest_for_values(range, 9) == saved.suggest_for_values(range, 9)
    }

    trial.revise(trial.held.first_items(1).map(report => report.id), offered)
  }
}
