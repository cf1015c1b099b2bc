// Why suggestions settle what was asked, and waste no measurement.
part of totals

// Any two sets of entries that the reports allow have the same total between boundaries of a group.
proof fn group_moves_as_one(sequence: Sequence, a: Entries, b: Entries, x: Int, y: Int) {
  require Int.min_value() <= x <= Int.max_value(), Int.min_value() <= y <= Int.max_value()
  require sequence.allows(a), sequence.allows(b), sequence.ledger.groups.are_together(x, y)
  claim a.running_total(y) - a.running_total(x) == b.running_total(y) - b.running_total(x)

  levels_are_forced(sequence.ledger, a, Range { start: min(x, y), end: max(x, y) })
  levels_are_forced(sequence.ledger, b, Range { start: min(x, y), end: max(x, y) })
}

// Whether a measurement joins the groups of a range's two ends.
spec fn is_bridge(groups: Groups, range: Range, measured: Range) -> Bool {
  (groups.are_together(measured.start, range.start)
      and groups.are_together(measured.end, range.end))
    or (groups.are_together(measured.start, range.end)
      and groups.are_together(measured.end, range.start))
}

proof fn bridge_settles(sequence: Sequence, range: Range, bridge: Range) {
  require is_bridge(sequence.ledger.groups, range, bridge)
  claim sequence.is_settled_by(range, [bridge])

  prove every a: Entries {
    every b: Entries {
      if sequence.allows(a) and sequence.allows(b) and a.total(bridge) == b.total(bridge) {
        a.total(range) == b.total(range)
      }
    }
  } by {
    spec is_forward = sequence.ledger.groups.are_together(bridge.start, range.start)
      and sequence.ledger.groups.are_together(bridge.end, range.end)
    group_moves_as_one(
      sequence,
      a,
      b,
      bridge.start,
      if is_forward { range.start } else { range.end },
    )

    // The bridge's other end is tied to the range's other end.
    group_moves_as_one(sequence, a, b, bridge.end, if is_forward { range.end } else { range.start })
  }
}

// Lifting the group of either end changes the range's total, so the measurement has to notice both.
proof fn only_a_bridge_settles(sequence: Sequence, range: Range, measured: Range) {
  require not sequence.ledger.groups.are_together(range.start, range.end)
  require sequence.is_settled_by(range, [measured])
  claim is_bridge(sequence.ledger.groups, range, measured)

  spec level = allowed_entries(sequence.ledger, [])
  spec start_lifted = allowed_entries(sequence.ledger, [
    Lift { group: sequence.ledger.groups.group(range.start), amount: 1 },
  ])
  spec end_lifted = allowed_entries(sequence.ledger, [
    Lift { group: sequence.ledger.groups.group(range.end), amount: 1 },
  ])
  prove level.total(range) != start_lifted.total(range)
    and level.total(range) != end_lifted.total(range)
  prove not level.reads_like(start_lifted, [measured])
    and not level.reads_like(end_lifted, [measured])
}

spec fn is_in_order(ends: [Int]) -> Bool {
  every later in 0..ends.size {
    every earlier in 0..later { ends[earlier] <= ends[later] }
  }
}

// Whether no two neighbors in different groups would make a better measurement.
spec fn beats_neighbors(groups: Groups, ends: [Int], best: Range) -> Bool {
  every at in 1..ends.size {
    spec (start, end) = (ends[at - 1], ends[at])
    if Int.min_value() <= start <= end <= Int.max_value() and not groups.are_together(start, end) {
      not is_preferred(Range { start, end }, best)
    }
  }
}

// Between two boundaries in different groups, there are two such neighbors.
proof fn beats_wider(groups: Groups, ends: [Int], best: Range, low: Int, high: Int) {
  require is_in_order(ends), beats_neighbors(groups, ends, best), 0 <= low <= high < ends.size
  require every end in ends { Int.min_value() <= end <= Int.max_value() }
  require not groups.are_together(ends[low], ends[high])
  decreases high - low
  claim not is_preferred(Range { start: ends[low], end: ends[high] }, best)

  if groups.are_together(ends[high - 1], ends[high]) {
    beats_wider(groups, ends, best, low, high - 1)
  }
}

proof fn no_bridge_is_preferred(sequence: Sequence, range: Range, ends: [Int], best: Range) {
  spec groups = sequence.ledger.groups

  require not groups.are_together(range.start, range.end)
  require every end in ends { Int.min_value() <= end <= Int.max_value() }
  require is_in_order(ends), beats_neighbors(groups, ends, best)
  require every boundary: Int {
    if groups.are_together(boundary, range.start) or groups.are_together(boundary, range.end) {
      ends.has(boundary)
    }
  }

  claim every other: Range {
    if sequence.is_settled_by(range, [other]) { not is_preferred(other, best) }
  } by {
    only_a_bridge_settles(sequence, range, other)
    beats_wider(groups, ends, best, ends.find(other.start) else 0, ends.find(other.end) else 0)
  }
}

// Whether each range ends in a group that neither its start nor any earlier range has touched.
spec fn each_reaches_a_new_group(groups: Groups, ranges: [Range]) -> Bool {
  every at, range in ranges {
    not groups.are_together(range.start, range.end) and every before in 0..at {
      not groups.are_together(ranges[before].start, range.end)
        and not groups.are_together(ranges[before].end, range.end)
    }
  }
}

// Gives each range its total by lifting the group at its end, which leaves the earlier ones alone.
spec fn lifts_for(groups: Groups, ranges: [Range], totals: [Int]) -> [Lift] {
  require each_reaches_a_new_group(groups, ranges), ranges.size <= totals.size
  claim every at, range in ranges {
    lifted(groups, result, range.end) - lifted(groups, result, range.start) == totals[at]
  }

  last = ranges.last() else return []
  lifts = lifts_for(groups, ranges[..ranges.size - 1], totals)
  amount =
    totals[ranges.size - 1] - lifted(groups, lifts, last.end) + lifted(groups, lifts, last.start)
  lifts + [Lift { group: groups.group(last.end), amount }]
}

proof fn any_totals_fit(sequence: Sequence, ranges: [Range]) {
  require each_reaches_a_new_group(sequence.ledger.groups, ranges)
  claim sequence.leaves_open(ranges)

  prove every totals: List<Int> {
    if totals.size == ranges.size {
      any entries: Entries { sequence.allows(entries) and entries.reads(ranges, totals) }
    }
  } by {
    spec entries =
      allowed_entries(sequence.ledger, lifts_for(sequence.ledger.groups, ranges, totals))
    prove sequence.allows(entries) and entries.reads(ranges, totals)
  }
}

// Whether each boundary after the start is tied to an earlier one, by a measurement or by its
// group.
spec fn ties_back(groups: Groups, measured: [Range], start: Int, end: Int) -> Bool {
  require Int.min_value() <= start, end <= Int.max_value()

  every index in start..end {
    measured.has(Range { start: index, end: index + 1 })
      or any earlier in start..=index { groups.are_together(earlier, index + 1) }
  }
}

proof fn tied_boundaries_move_as_one(
  sequence: Sequence,
  measured: [Range],
  a: Entries,
  b: Entries,
  start: Int,
  end: Int,
) {
  require Int.min_value() <= start <= end <= Int.max_value(),
    ties_back(sequence.ledger.groups, measured, start, end)
  require sequence.allows(a), sequence.allows(b), a.reads_like(b, measured)
  decreases end - start
  claim a.running_total(end) - a.running_total(start)
    == b.running_total(end) - b.running_total(start)

  if start == end { return }
  if measured.has(Range { start: end - 1, end }) {
    tied_boundaries_move_as_one(sequence, measured, a, b, start, end - 1)
  } else {
    prove every earlier in start..end {
      if sequence.ledger.groups.are_together(earlier, end) {
        a.running_total(end) - a.running_total(start)
          == b.running_total(end) - b.running_total(start)
      }
    } by {
      tied_boundaries_move_as_one(sequence, measured, a, b, start, earlier)
      group_moves_as_one(sequence, a, b, earlier, end)
    }
  }
}

proof fn tied_entries_are_settled(sequence: Sequence, measured: [Range], range: Range) {
  require ties_back(sequence.ledger.groups, measured, range.start, range.end)
  claim every index in range.start..range.end {
    sequence.is_settled_by(Range { start: index, end: index + 1 }, measured)
  } by {
    spec entry = Range { start: index, end: index + 1 }
    prove every a: Entries {
      every b: Entries {
        if sequence.allows(a) and sequence.allows(b) and a.reads_like(b, measured) {
          a.total(entry) == b.total(entry)
        }
      }
    } by {
      tied_boundaries_move_as_one(sequence, measured, a, b, range.start, index)
      tied_boundaries_move_as_one(sequence, measured, a, b, range.start, index + 1)
    }
  }
}
