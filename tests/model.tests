// Runs random histories through a Sequence and through the model in equations.tests.
import totals { Explanation, KnownTotal, KnownValue, Range, Report, ReportId, Sequence }
import ./equations { Equation, entry_count, solve }

type Boundary = Int where 0 <= it <= entry_count

type Action =
  | add(Boundary, Boundary, Int)
  // Reports the total that the model implies, if there is one, since a random one seldom agrees.
  | confirm(Boundary, Boundary)
  // The number picks one of the reports that are held.
  | withdraw(u8)

// A sequence, and the reports that it ought to hold.
type Trial {
  sequence: Sequence = Sequence(),
  held: List<Report> = [],
  withdrawn: List<ReportId> = [],
}

fn range_between(a: Int, b: Int) -> Range { Range { start: min(a, b), end: max(a, b) } }

fn all_ranges() -> List<Range> {
  var ranges = List<Range>()
  for start in 0..=entry_count {
    for end in start..=entry_count { ranges.push(Range { start, end }) }
  }

  ranges
}

fn equations_of(reports: [Report]) -> List<Equation> {
  reports.map(report => {
    Equation { start: report.range.start, end: report.range.end, total: report.total }
  })
}

fn Trial.implied(self, range: Range) -> i128? { solve(equations_of(@held), range.start, range.end) }

fn Trial.act(edit self, action: Action) {
  match action {
    :add(a, b, total) => @add(range_between(a, b), total)
    :confirm(a, b) => {
      range = range_between(a, b)
      if Int.of(@implied(range) else 1) is some(total) { @add(range, total) }
    }
    :withdraw(pick) => if not @held.is_empty() {
      report = @held.remove(Int(pick) % @held.size)
      expect @sequence.withdraw(report.id) == report
      expect @sequence.withdraw(report.id) is none
      @withdrawn.push(report.id)
    }
  }
}

fn Trial.add(edit self, range: Range, total: Int) {
  source = "source {@held.size % 3}"
  contradicts = @implied(range) is some(implied) and implied != total
  id = @sequence.add(range, total, source) catch conflict {
    expect contradicts and conflict.source == source and conflict.refused_total == total
    @check_explanation(range, conflict.implied)
    return
  }

  expect not contradicts and @held.all(report => report.id != id) and not @withdrawn.has(id)
  @held.push(Report { id, range, total, source })
}

fn Trial.check_explanation(self, range: Range, explanation: Explanation) {
  expect explanation.range == range and explanation.total == @implied(range)

  // With their signs, the reports count each entry of the range once, and no other entry.
  var counts = [0; entry_count], sum = i128(0)
  for step in explanation.steps {
    expect @held.has(step.report)
    sign = if step.sign is :plus { 1 } else { -1 }
    for entry in step.report.range.start..step.report.range.end { counts[entry] += sign }
    sum += sign * i128(step.report.total)
  }

  expect sum == explanation.total
  for entry, count in counts { expect count == Int(range.start <= entry < range.end) }
}

fn Trial.check_answers(self) {
  expect @sequence.reports() == @held
  for report in @held { expect @sequence.report(report.id) == report }
  for id in @withdrawn { expect @sequence.report(id) is none }
  for index in 0..entry_count {
    expect @sequence.value(index) == @implied(Range { start: index, end: index + 1 })
  }

  for range in all_ranges() {
    expect @sequence.total(range) == @implied(range)
    match @sequence.explain(range) {
      some(explanation) => @check_explanation(range, explanation)
      none => expect @implied(range) is none
    }
  }
}

fn trial_after(actions: [Action]) -> Trial {
  var trial = Trial {}
  for action in actions { trial.act(action) }
  trial
}

test "every answer agrees with Gaussian elimination" (actions: List<Action>) {
  var trial = Trial {}
  for action in actions {
    trial.act(action)
    trial.check_answers()
  }
}

// Whether some choice of at most this many reports implies a range's total.
fn some_imply(chosen: [Report], others: [Report], room: Int, range: Range) -> Bool {
  if solve(equations_of(chosen), range.start, range.end) is not none { return true }
  if room == 0 { return false }
  for at, report in others {
    if some_imply(chosen + [report], others[at + 1..], room - 1, range) { return true }
  }

  false
}

test "no fewer reports would explain a total" (actions: [Action; 10], a: Boundary, b: Boundary) {
  trial = trial_after(actions)
  range = range_between(a, b)
  if trial.sequence.explain(range) is some(explanation) and a != b {
    expect not some_imply([], trial.held, explanation.steps.size - 1, range)
  }
}

test "the listings have all that's known, and nothing else" (actions: List<Action>) {
  trial = trial_after(actions)
  var totals = List<KnownTotal>(), values = List<KnownValue>()
  for range in all_ranges().sorted_by(range => range.end) {
    total = trial.implied(range) else continue
    (start, end) = (range.start, range.end)
    can_be_cut = any cut in start + 1..end { trial.implied(Range { start, end: cut }) is not none }
    if start < end and not can_be_cut { totals.push(KnownTotal { range, total }) }
    if end == start + 1 { values.push(KnownValue { index: start, value: total }) }
  }

  expect trial.sequence.known_totals() == totals
  expect trial.sequence.known_values() == values
}

// Whether the reports would determine a range's total, once some other ranges had been measured.
fn Trial.would_know(self, measured: [Range], range: Range) -> Bool {
  extra = measured.map(other => Equation { start: other.start, end: other.end, total: 0 })
  solve(equations_of(@held) + extra, range.start, range.end) is not none
}

test "suggestions settle every value, and none is spare" (
  actions: List<Action>,
  a: Boundary,
  b: Boundary,
) {
  trial = trial_after(actions)
  range = range_between(a, b)
  suggestions = trial.sequence.suggest_for_values(range, 100)
  for index in range.start..range.end {
    expect trial.would_know(suggestions, Range { start: index, end: index + 1 })
  }

  for at, suggestion in suggestions {
    expect range.start <= suggestion.start and suggestion.end <= range.end
    expect not trial.would_know(suggestions[..at] + suggestions[at + 1..], suggestion)
    expect trial.sequence.suggest_for_values(range, at) == suggestions[..at]
  }
}

test "the suggestion for a total is the shortest that settles it" (actions: [Action; 6]) {
  trial = trial_after(actions)
  for range in all_ranges() {
    expected = if trial.implied(range) is none {
      all_ranges()
        .filter(other => trial.would_know([other], range))
        .min_by(other => (other.end - other.start, other.start))
    } else {
      none
    }

    expect trial.sequence.suggest_for_total(range) == expected
  }
}
