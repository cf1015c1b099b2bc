// A sequence of unknown whole numbers, known only by reports of their totals over ranges.
//
// It works out which other totals follow from the reports, and shows how. The entries may have any
// sign, so a total of 0 says nothing about the entries inside it.

pub module

must only panic explicitly
must terminate

part revision, saving, suspects
part proofs/revision, proofs/saving, proofs/suggestions, proofs/suspects, proofs/totals

import crc
import printf { replace_control_chars }
import ./citation as citations { cite_held, is_cited_chain }
import ./entries as meaning { chain_implies_total }
import ./groups { Group, Groups }
import ./labels { is_quoted, quote, quoted_is_one_line, unquote }
import ./limits { out_of_ids, worn_out }
import ./network { Network, Reached, keys_of }
import ./report as reports { is_chain }

pub type Range = reports.Range
pub type BackwardRange = reports.BackwardRange
pub type ReportId = reports.ReportId
pub type Report = reports.Report
pub type Sign = reports.Sign
pub type Step = reports.Step
pub type Offer = citations.Offer
pub type Origin = citations.Origin
pub type Citation = citations.Citation
pub type CitedStep = citations.CitedStep

// A range's total, and the chain of reports that implies it. The chain leads from the range's start
// to its end, and its amounts add up to the total, which may be too large for an Int.
pub data Explanation { range: Range, total: i128, steps: List<Step> }

// Shows the total, and then each report of the chain on a line of its own.
pub Explanation is Shown {
  fn text(self) -> Text {
    var text = "{@range} = {@total}"
    for step in @steps {
      text.add("\n  {if step.sign is :plus { "+" } else { "-" }} {step.report}")
    }

    text
  }
}

// Why a report was refused: the others already imply a different total for its range.
pub data Conflict { source: Text, refused_total: Int, implied: Explanation }

pub Conflict is Shown {
  fn text(self) -> Text {
    source = replace_control_chars(@source)
    "{source} reports {@implied.range} = {@refused_total}, but it's already known that {@implied}"
  }
}

pub data KnownTotal { range: Range, total: i128 }
pub data KnownValue { index: Int, value: i128 }

pub type Sequence { network: Network, groups: Groups, last_id: Int }
  claim @last_id >= 0
  claim every id, _ in @network.reports { 1 <= id.number <= @last_id }
  // An id that's been given stays given, whatever method is added later.
  claim every method { @last_id >= old @last_id }
  claim levels_fit(@network, @groups)
  claim groups_are_joined(@network, @groups)

pub fn Sequence.new() -> Sequence {
  claim every id: ReportId { result.report(id) is none }
  claim result.ids_given() == 0

  Sequence { network: Network(), groups: Groups(), last_id: 0 }
}

// Records a range's total, unless that contradicts the other reports. One that they already imply
// is kept too, since it still counts if they're withdrawn.
pub fn Sequence.add(edit self, range: Range, total: Int, source: Str) -> ReportId fails Conflict {
  spec before = old self
  claim never panics except [worn_out, out_of_ids]
  claim fails == (before.total(range) is some(known) and known != total)
  claim if fails { identical(self, before) }
  claim if fails Conflict(conflict) {
    @is_explained_by(range, conflict.implied)
      and conflict.implied.total != total
      and conflict.refused_total == total
      and conflict.source == source
  }

  claim if succeeds {
    before.report(result) is none and @report(result) == Report { id: result, range, total, source }
  }

  claim if succeeds {
    result.number == before.ids_given() + 1 and @ids_given() == result.number
  }

  claim if succeeds {
    every other: ReportId { other == result or @report(other) == before.report(other) }
  }

  claim if succeeds {
    every entries: Entries {
      @allows(entries) == (before.allows(entries) and entries.total(range) == total)
    }
  }

  match @total(range) {
    some(known) => if known != total {
      fail Conflict { source, refused_total: total, implied: @explain_known(range) }
    }
    none => {
      proof chains_stay_in_groups(@network, @groups, range)
      join_ends(edit @groups, @network, range, total)
    }
  }

  @last_id = @last_id.checked_add(1) else out_of_ids()
  id = ReportId { number: @last_id }
  @network.insert(Report { id, range, total, source })
  id
}

// Makes one group of the two that a range's ends are in, for a report that's about to be inserted.
fn join_ends(edit groups: Groups, network: Network, range: Range, total: Int) {
  proved require every steps: List<Step> {
    not (network.holds_all(steps) and is_chain(steps, range.start, range.end))
  }

  :island(island) = network.route(range.start, range.end) else never
  if island.has(range.start) {
    groups.join(island, range.start, range.end, total)
  } else {
    groups.join(island, range.end, range.start, -i128(total))
  }
}

// Removes a report and returns it, or returns none if it isn't held.
pub fn Sequence.withdraw(edit self, id: ReportId) -> Report? {
  spec before = old self
  claim never panics except [worn_out]
  claim result == before.report(id) and @report(id) is none
  claim every other: ReportId { other == id or @report(other) == before.report(other) }
  claim @ids_given() == before.ids_given()

  report = try @network.remove(id)
  (start, end) = (report.range.start, report.range.end)
  route = @network.route(start, end)
  if route is :island(island) {
    @groups.split_off(island)
    proof split_groups_hold(before.network, @network, report, before.groups, @groups, island)
  }

  proof if route is :chain(steps) {
    another_chain_holds(before.network, @network, report, @groups, steps)
  }

  prove levels_fit(@network, @groups) and groups_are_joined(@network, @groups)
  forget_if_unused(edit @groups, @network, start)
  forget_if_unused(edit @groups, @network, end)
  report
}

fn forget_if_unused(edit groups: Groups, network: Network, boundary: Int) {
  proved require levels_fit(network, groups) and groups_are_joined(network, groups)
  claim levels_fit(network, groups) and groups_are_joined(network, groups)

  if network.link_count(boundary) == 0 { groups.forget(boundary) }
}

// Returns a range's total, or none if it's still unknown. It takes constant time.
pub fn Sequence.total(self, range: Range) -> i128? {
  claim never panics
  claim if result is some(total) {
    // However the entries could be, this is their total.
    every entries: Entries {
      if @allows(entries) { entries.total(range) == total }
    }
  } else {
    // It could be anything.
    every total: Int {
      any entries: Entries { @allows(entries) and entries.total(range) == total }
    }
  }

  proof groups_decide_total(self, range)
  @groups.total(range.start, range.end)
}

// Returns one entry, or none if it's still unknown.
pub fn Sequence.value(self, index: Int) -> i128? {
  claim never panics
  claim result
    == if index < Int.max_value() { @total(Range { start: index, end: index + 1 }) } else { none }

  // No range reaches the entry at the highest Int, so that one is never known.
  @total(Range { start: index, end: try index.checked_add(1) })
}

// Returns a range's total with as few reports as imply it, or none if it's still unknown.
pub fn Sequence.explain(self, range: Range) -> Explanation? {
  claim never panics
  claim result?.total == @total(range)
  claim if result is some(explanation) { @is_explained_by(range, explanation) }

  if @total(range) is none { none } else { @explain_known(range) }
}

fn Sequence.explain_known(self, range: Range) -> Explanation {
  proved require @groups.are_together(range.start, range.end)
  claim @is_explained_by(range, result)
  claim result.total == @groups.level(range.end) - @groups.level(range.start)

  // Reports hold a group together, so neither end is on an island without the other.
  :chain(steps) = @network.route(range.start, range.end) else never
  proof chain_implies_total(steps, range)
  proof chain_gives_levels(@network, @groups, steps, range.start, range.end)
  Explanation { range, total: steps.sum(step => step.amount()), steps }
}

// Returns each known range that can't be cut into two known ones, in the order of their ends. Any
// other known range is some of these laid end to end.
pub fn Sequence.known_totals(self) -> List<KnownTotal> {
  claim never panics
  claim every known in result {
    @total(known.range) == known.total and @is_piece(known.range)
  }

  claim every range: Range {
    if @is_piece(range) {
      any known in result { known.range == range }
    }
  }

  claim every at in 1..result.size { result[at - 1].range.end < result[at].range.end }

  var totals = List<KnownTotal>(), latest_in_group = Map<Group, Int>()
  ends = @groups.boundaries()
  for at, end in ends {
    invariant every group, latest in latest_in_group {
      @groups.group(latest) == group and ends[..at].has(latest)
    }

    invariant every done in ends[..at] {
      latest_in_group.get(@groups.group(done)) is some(latest) and done <= latest
    }

    invariant every known in totals {
      @total(known.range) == known.total
        and @is_piece(known.range)
        and ends[..at].has(known.range.end)
    }

    invariant every range: Range {
      if @is_piece(range) and ends[..at].has(range.end) {
        any known in totals { known.range == range }
      }
    }

    invariant every i in 1..totals.size { totals[i - 1].range.end < totals[i].range.end }

    prove every boundary in ends { ends[..at].has(boundary) == (boundary < end) }

    start = latest_in_group.put(@groups.group(end), end) else continue
    range = Range { start, end }
    totals.push(KnownTotal { range, total: @total(range) else never })
  }

  totals
}

// Returns every entry that's known, in order.
pub fn Sequence.known_values(self) -> List<KnownValue> {
  claim never panics
  claim every known in result { @value(known.index) == known.value }
  claim every index: Int {
    if @value(index) is not none {
      any known in result { known.index == index }
    }
  }

  claim every at in 1..result.size { result[at - 1].index < result[at].index }

  @groups.boundaries().filter_map(index => KnownValue { index, value: try @value(index) })
}

// Suggests as few measurements as would settle every entry in a range, or the first of those if
// there are more than the limit. Each is of one entry, and adds information even after all the
// others.
pub fn Sequence.suggest_for_values(self, range: Range, limit: Size) -> List<Range> {
  claim never panics
  claim result.size <= limit
  claim every suggestion in result {
    range.start <= suggestion.start and suggestion.end <= range.end and @total(suggestion) is none
  }

  claim every suggestion in result { suggestion.end == suggestion.start + 1 }
  claim every at in 1..result.size { result[at - 1].start < result[at].start }
  claim @leaves_open(result)

  // They settle every entry, or if they reach the limit, every entry up to the last of them.
  claim every index in range.start..range.end {
    if result.size < limit or (result.last() is some(last) and index < last.end) {
      @is_settled_by(Range { start: index, end: index + 1 }, result)
    }
  }

  // It only has nothing to suggest if every entry is known.
  claim if result.is_empty() and limit > 0 {
    every index in range.start..range.end { @value(index) is not none }
  }

  var suggestions = List<Range>(), seen = Set.of([@groups.group(range.start)])
  for index in range.start..range.end {
    invariant suggestions.size <= limit and seen.has(@groups.group(index))
    invariant every suggestion in suggestions {
      range.start <= suggestion.start
        and suggestion.end <= range.end
        and not @groups.are_together(suggestion.start, suggestion.end)
    }

    invariant every suggestion in suggestions {
      suggestion.end == suggestion.start + 1 and suggestion.end <= index
    }

    invariant every at in 1..suggestions.size { suggestions[at - 1].start < suggestions[at].start }
    invariant every group in seen {
      any boundary in range.start..=index { @groups.group(boundary) == group }
    }

    invariant ties_back(@groups, suggestions, range.start, index)
    invariant each_reaches_a_new_group(@groups, suggestions)
    invariant every suggestion in suggestions {
      seen.has(@groups.group(suggestion.start)) and seen.has(@groups.group(suggestion.end))
    }

    invariant if suggestions.is_empty() {
      (every group in seen { group == @groups.group(range.start) })
        and every boundary in range.start..=index { @groups.are_together(range.start, boundary) }
    }

    if suggestions.size == limit { break }

    // The suggestions so far would join all the groups that have been seen, and no other.
    if seen.add(@groups.group(index + 1)) {
      suggestions.push(Range { start: index, end: index + 1 })
    }
  }

  proof any_totals_fit(self, suggestions)
  spec settled_end = if suggestions.size < limit {
    range.end
  } else {
    suggestions.last()?.end else range.start
  }

  proof tied_entries_are_settled(self, suggestions, Range { start: range.start, end: settled_end })
  suggestions
}

// Suggests the shortest single measurement that would settle a range's total, which may lie outside
// that range. It takes the earliest of equals, and returns none if the total is already known.
pub fn Sequence.suggest_for_total(self, range: Range) -> Range? {
  claim never panics
  claim (result is none) == (@total(range) is not none)
  claim if result is some(suggestion) {
    @total(suggestion) is none and @is_settled_by(range, [suggestion])
  }

  claim if result is some(suggestion) {
    every other: Range {
      if @is_settled_by(range, [other]) { not is_preferred(other, suggestion) }
    }
  }

  if @total(range) is not none { return none }

  // It has to join the groups of the range's two ends, so its own ends are neighbors in this list.
  ends = (@groups.members(range.start) + @groups.members(range.end)).sorted()
  var best = range
  for at in 1..ends.size {
    invariant is_bridge(@groups, range, best) and beats_neighbors(@groups, ends[..at], best)

    candidate = Range { start: ends[at - 1], end: ends[at] }
    is_better = (candidate.size(), candidate.start) < (best.size(), best.start)
    if is_better and @total(candidate) is none { best = candidate }
  }

  proof bridge_settles(self, range, best)
  proof no_bridge_is_preferred(self, range, ends, best)
  best
}

// Returns the report with this id, if the sequence holds it.
pub fn Sequence.report(self, id: ReportId) -> Report? { @network.reports.get(id) }

// Returns the reports that are held, in the order that they were added.
pub fn Sequence.reports(self) -> List<Report> {
  claim never panics
  claim every report in result { @report(report.id) == report }
  claim every id: ReportId {
    if @report(id) is some(report) { result.has(report) }
  }

  claim every at in 1..result.size { result[at - 1].id.number < result[at].id.number }

  @network.reports.values().sorted_by(report => report.id.number)
}

// The claims above are written in terms of these definitions.

pub type Entries = meaning.Entries

// How many reports have been accepted, including any that have since been withdrawn.
pub spec fn Sequence.ids_given(self) -> Int { @last_id }

// Whether some entries agree with every report that's held.
pub spec fn Sequence.allows(self, entries: Entries) -> Bool {
  every _, report in @network.reports { entries.agree_with(report) }
}

// Whether measuring some ranges would leave only one possible total for another, whatever they
// read.
pub spec fn Sequence.is_settled_by(self, range: Range, measured: [Range]) -> Bool {
  every a: Entries {
    every b: Entries {
      if @allows(a) and @allows(b) and a.reads_like(b, measured) {
        a.total(range) == b.total(range)
      }
    }
  }
}

// Whether some ranges could have any totals at all, so that none says anything about the others.
pub spec fn Sequence.leaves_open(self, ranges: [Range]) -> Bool {
  every totals: List<Int> {
    if totals.size == ranges.size {
      any entries: Entries { @allows(entries) and entries.reads(ranges, totals) }
    }
  }
}

// Whether one measurement is shorter than another, or as short and earlier.
pub spec fn is_preferred(a: Range, b: Range) -> Bool {
  spec (a_size, b_size) = (a.end - a.start, b.end - b.start)
  a_size < b_size or (a_size == b_size and a.start < b.start)
}

// Whether a range has entries and a known total, and can't be cut into two known ranges.
pub spec fn Sequence.is_piece(self, range: Range) -> Bool {
  range.start < range.end
    and @total(range) is not none
    and every cut in range.start + 1..range.end {
      @total(Range { start: range.start, end: cut }) is none
    }
}

// Whether an explanation is a shortest chain of held reports, which imply its total without any
// others, and add up to it when each is given its sign.
pub spec fn Sequence.is_explained_by(self, range: Range, explanation: Explanation) -> Bool {
  spec steps = explanation.steps
  explanation.range == range
    and is_chain(steps, range.start, range.end)
    and @network.holds_all(steps)
    and @network.has_no_chain_below(steps.size, range.start, range.end)
    and explanation.total
      == steps.sum(step => if step.sign is :plus { step.report.total } else { -step.report.total })
    and every entries: Entries {
      if every step in steps { entries.agree_with(step.report) } {
        entries.total(range) == explanation.total
      }
    }
}

// The reports that are held never contradict each other.
pub proof fn Sequence.is_consistent(self) {
  claim any entries: Entries { @allows(entries) }

  prove @allows(example(self, []))
}

// Two sequences that hold the same reports give the same totals, however each came to hold them.
pub proof fn Sequence.depends_only_on_reports(self, other: Sequence, range: Range) {
  require every id: ReportId { @report(id) == other.report(id) }
  claim @total(range) == other.total(range)

  prove every entries: Entries { @allows(entries) == other.allows(entries) }

  @is_consistent()
  groups_decide_total(self, range)
  groups_decide_total(other, range)  // The same entries decide the other's total.
}
