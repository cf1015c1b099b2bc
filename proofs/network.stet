// Why a search from both ends finds a shortest chain.
part of network

// No chain from the origin to this boundary is shorter than this, if the search is breadth first.
spec fn Search.distance(self, boundary: Int) -> Int {
  if @reached.has(boundary) { @depth(boundary) } else { @rounds + 1 }
}

// Whether the distances start at 0, and no report changes them by more than 1.
spec fn Network.is_breadth_first(self, search: Search) -> Bool {
  search.distance(search.origin) == 0 and every _, report in @reports {
    -1 <= search.distance(report.range.end) - search.distance(report.range.start) <= 1
  }
}

// Whether a search has all that it had a round ago, and has reached the rest in this round.
spec fn is_a_round_on(before: Search, after: Search) -> Bool {
  after.origin == before.origin and after.rounds == before.rounds + 1 and every boundary: Int {
    if after.reached.has(boundary) {
      after.depth(boundary) == before.distance(boundary)
    } else {
      not before.reached.has(boundary)
    }
  }
}

proof fn Network.round_is_breadth_first(self, before: Search, after: Search) {
  require @is_breadth_first(before), before.reached.has(before.origin), is_a_round_on(before, after)
  require every boundary, _ in before.reached { @is_explored(after.reached, boundary) }
  claim @is_breadth_first(after)
}

proof fn Network.chain_limits_distance(self, search: Search, steps: [Step], from: Int, to: Int) {
  require @is_breadth_first(search), is_chain(steps, from, to), @holds_all(steps)
  claim -steps.size <= search.distance(to) - search.distance(from) <= steps.size

  if steps.last() is some(last) {
    @chain_limits_distance(search, steps[..steps.size - 1], from, last.from())
  }
}

// If a chain had no more steps than the two halves have had rounds, they would have met on it.
proof fn Network.no_chain_yet(self, forward: Search, backward: Search) {
  spec (from, to, rounds) = (forward.origin, backward.origin, forward.rounds + backward.rounds)

  require @is_breadth_first(forward), @is_breadth_first(backward)
  require forward.rounds >= 0, backward.rounds >= 0, are_apart(forward.reached, backward.reached)

  claim every steps: List<Step> {
    if is_chain(steps, from, to) and @holds_all(steps) { steps.size > rounds }
  } by {
    spec cut = min(forward.rounds, steps.size)
    spec middle = if cut == 0 { from } else { steps[cut - 1].to() }
    @chain_limits_distance(forward, steps[..cut], from, middle)
    @chain_limits_distance(backward, steps[cut..], middle, to)
  }
}
