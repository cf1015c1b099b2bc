// Lists the totals and the values that are known.
part of totals

pub data KnownTotal { range: Range, total: i128 }
pub data KnownValue { index: Int, value: i128 }

// Returns each known range that can't be cut into two known ones, in the order of their ends. Any
// other known range is some of these laid end to end.
pub fn Sequence.known_totals(self) -> List<KnownTotal> {
  claim never panics
  claim every known in result {
    @total(known.range) == known.total and @is_piece(known.range)
  }

  claim every range: Range {
    if @is_piece(range) {
      any known in result { known.range == range }
    }
  }

  claim every at in 1..result.size { result[at - 1].range.end < result[at].range.end }

  var totals = List<KnownTotal>(), latest_in_group = Map<Group, Int>()
  ends = @ledger.groups.boundaries()
  for at, end in ends {
    invariant every group, latest in latest_in_group {
      @ledger.groups.group(latest) == group and ends[..at].has(latest)
    }

    invariant every done in ends[..at] {
      latest_in_group.get(@ledger.groups.group(done)) is some(latest) and done <= latest
    }

    invariant every known in totals {
      @total(known.range) == known.total
        and @is_piece(known.range)
        and ends[..at].has(known.range.end)
    }

    invariant every range: Range {
      if @is_piece(range) and ends[..at].has(range.end) {
        any known in totals { known.range == range }
      }
    }

    invariant every i in 1..totals.size { totals[i - 1].range.end < totals[i].range.end }

    prove every boundary in ends { ends[..at].has(boundary) == (boundary < end) }

    start = latest_in_group.put(@ledger.groups.group(end), end) else continue
    range = Range { start, end }
    totals.push(KnownTotal { range, total: @total(range) else never })
  }

  totals
}

// Returns every entry that's known, in order.
pub fn Sequence.known_values(self) -> List<KnownValue> {
  claim never panics
  claim every known in result { @value(known.index) == known.value }
  claim every index: Int {
    if @value(index) is not none {
      any known in result { known.index == index }
    }
  }

  claim every at in 1..result.size { result[at - 1].index < result[at].index }

  @ledger.groups.boundaries().filter_map(index => KnownValue { index, value: try @value(index) })
}

// The claims above are written in terms of this definition.

// Whether a range has entries and a known total, and can't be cut into two known ranges.
pub spec fn Sequence.is_piece(self, range: Range) -> Bool {
  range.start < range.end
    and @total(range) is not none
    and every cut in range.start + 1..range.end {
      @total(Range { start: range.start, end: cut }) is none
    }
}
