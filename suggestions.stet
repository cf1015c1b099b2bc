// Suggests what to measure next.
part of totals

// Suggests as few measurements as would settle every entry in a range, or the first of those if
// there are more than the limit. Each is of one entry, and adds information even after all the
// others.
pub fn Sequence.suggest_for_values(self, range: Range, limit: Size) -> List<Range> {
  claim never panics
  claim result.size <= limit
  claim every suggestion in result {
    range.start <= suggestion.start and suggestion.end <= range.end and @total(suggestion) is none
  }

  claim every suggestion in result { suggestion.end == suggestion.start + 1 }
  claim every at in 1..result.size { result[at - 1].start < result[at].start }
  claim @leaves_open(result)

  // They settle every entry, or if they reach the limit, every entry up to the last of them.
  claim every index in range.start..range.end {
    if result.size < limit or (result.last() is some(last) and index < last.end) {
      @is_settled_by(Range { start: index, end: index + 1 }, result)
    }
  }

  // It only has nothing to suggest if every entry is known.
  claim if result.is_empty() and limit > 0 {
    every index in range.start..range.end { @value(index) is not none }
  }

  var suggestions = List<Range>(), seen = Set.of([@ledger.groups.group(range.start)])
  for index in range.start..range.end {
    invariant suggestions.size <= limit and seen.has(@ledger.groups.group(index))
    invariant every suggestion in suggestions {
      range.start <= suggestion.start
        and suggestion.end <= range.end
        and not @ledger.groups.are_together(suggestion.start, suggestion.end)
    }

    invariant every suggestion in suggestions {
      suggestion.end == suggestion.start + 1 and suggestion.end <= index
    }

    invariant every at in 1..suggestions.size { suggestions[at - 1].start < suggestions[at].start }
    invariant every group in seen {
      any boundary in range.start..=index { @ledger.groups.group(boundary) == group }
    }

    invariant ties_back(@ledger.groups, suggestions, range.start, index)
    invariant each_reaches_a_new_group(@ledger.groups, suggestions)
    invariant every suggestion in suggestions {
      seen.has(@ledger.groups.group(suggestion.start))
        and seen.has(@ledger.groups.group(suggestion.end))
    }

    invariant if suggestions.is_empty() {
      (every group in seen { group == @ledger.groups.group(range.start) })
        and every boundary in range.start..=index {
          @ledger.groups.are_together(range.start, boundary)
        }
    }

    if suggestions.size == limit { break }

    // The suggestions so far would join all the groups that have been seen, and no other.
    if seen.add(@ledger.groups.group(index + 1)) {
      suggestions.push(Range { start: index, end: index + 1 })
    }
  }

  proof any_totals_fit(self, suggestions)
  spec settled_end = if suggestions.size < limit {
    range.end
  } else {
    suggestions.last()?.end else range.start
  }

  proof tied_entries_are_settled(self, suggestions, Range { start: range.start, end: settled_end })
  suggestions
}

// Suggests the shortest single measurement that would settle a range's total, which may lie outside
// that range. It takes the earliest of equals, and returns none if the total is already known.
pub fn Sequence.suggest_for_total(self, range: Range) -> Range? {
  claim never panics
  claim (result is none) == (@total(range) is not none)
  claim if result is some(suggestion) {
    @total(suggestion) is none and @is_settled_by(range, [suggestion])
  }

  claim if result is some(suggestion) {
    every other: Range {
      if @is_settled_by(range, [other]) { not is_preferred(other, suggestion) }
    }
  }

  if @total(range) is not none { return none }

  // It has to join the groups of the range's two ends, so its own ends are neighbors in this list.
  ends = (@ledger.groups.members(range.start) + @ledger.groups.members(range.end)).sorted()
  var best = range
  for at in 1..ends.size {
    invariant is_bridge(@ledger.groups, range, best)
      and beats_neighbors(@ledger.groups, ends[..at], best)

    candidate = Range { start: ends[at - 1], end: ends[at] }
    is_better = (candidate.size(), candidate.start) < (best.size(), best.start)
    if is_better and @total(candidate) is none { best = candidate }
  }

  proof bridge_settles(self, range, best)
  proof no_bridge_is_preferred(self, range, ends, best)
  best
}

// The claims above are written in terms of these definitions.

// Whether measuring some ranges would leave only one possible total for another, whatever they
// read.
pub spec fn Sequence.is_settled_by(self, range: Range, measured: [Range]) -> Bool {
  every a: Entries {
    every b: Entries {
      if @allows(a) and @allows(b) and a.reads_like(b, measured) {
        a.total(range) == b.total(range)
      }
    }
  }
}

// Whether some ranges could have any totals at all, so that none says anything about the others.
pub spec fn Sequence.leaves_open(self, ranges: [Range]) -> Bool {
  every totals: List<Int> {
    if totals.size == ranges.size {
      any entries: Entries { @allows(entries) and entries.reads(ranges, totals) }
    }
  }
}

// Whether one measurement is shorter than another, or as short and earlier.
pub spec fn is_preferred(a: Range, b: Range) -> Bool {
  spec (a_size, b_size) = (a.end - a.start, b.end - b.start)
  a_size < b_size or (a_size == b_size and a.start < b.start)
}
