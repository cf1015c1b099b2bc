// The reports as a graph. Each boundary is a node, and each report links the two ends of its range.
//
// A range's total is the running total at its end minus the one at its start. So the reports
// determine it exactly when a chain of links joins those two boundaries.

part proofs/network

import ./report { Report, ReportId, Step, is_chain }

pub type Network {
  pub readonly reports: Map<ReportId, Report> = Map(),

  // For each boundary that's in use, its reports and the boundary at the other end of each.
  links: Map<Int, Map<ReportId, Int>> = Map(),
}
  claim every id, report in @reports { report.id == id }
  claim every boundary: Int {
    every id: ReportId {
      link(@links, boundary, id) == other_end(@reports, boundary, id)
    }
  }

// The boundaries that a search has reached, each with the report that led to it. The one where the
// search began has none.
pub type Reached = Map<Int, ReportId?>

pub type Route =
  | chain(List<Step>)
  // No chain exists. This has one of the two boundaries, and all that's joined to that one.
  | island(Reached)

// One half of a search from both ends. Its cost counts the links of every boundary that it has
// reached, so it includes the work of the next round.
type Search {
  origin: Int,
  reached: Reached,
  frontier: List<Int>,
  cost: i128,

  // How many rounds it has begun, and the round in which it reached each boundary.
  rounds: ProofOnly<Int>,
  depths: ProofOnly<SpecMap<Int, Int>>,
}
  claim @cost <= @reached.size * max_size

// No Map or List is larger than this.
const max_size = 1 << 56

pub fn Network.new() -> Network {
  claim result.reports.is_empty()

  Network {}
}

pub fn Network.insert(edit self, take report: Report) {
  proved require not @reports.has(report.id)
  claim every id: ReportId {
    @reports.get(id)
      == if id == (old report).id { some(old report) } else { (old @reports).get(id) }
  }

  @links.get_or_insert(report.range.start, Map())[report.id] = report.range.end
  @links.get_or_insert(report.range.end, Map())[report.id] = report.range.start
  @reports[report.id] = report
}

pub fn Network.remove(edit self, id: ReportId) -> Report? {
  claim result == (old @reports).get(id) and not @reports.has(id)
  claim every other: ReportId {
    other == id or @reports.get(other) == (old @reports).get(other)
  }

  report = try @reports.swap_remove(id)
  unlink(edit @links, report.range.start, id)
  unlink(edit @links, report.range.end, id)
  report
}

// A boundary that's left without links is dropped, so that memory follows the reports that are
// held.
fn unlink(edit links: Map<Int, Map<ReportId, Int>>, boundary: Int, id: ReportId) {
  claim every at: Int {
    every other: ReportId {
      link(links, at, other)
        == if at == boundary and other == id { none } else { link(old links, at, other) }
    }
  }

  edit own_links = links.get(boundary) else return
  own_links.swap_remove(id)
  if own_links.is_empty() { links.swap_remove(boundary) }
}

pub fn Network.link_count(self, boundary: Int) -> Size {
  claim if result == 0 {
    every _, report in @reports {
      report.range.start != boundary and report.range.end != boundary
    }
  }

  if @links.get(boundary) is some(links) { links.size } else { 0 }
}

// Finds a shortest chain from one boundary to another, or else the island of one of them.
//
// It searches from both ends, and always advances the cheaper half. So where there's no chain, the
// work depends only on the smaller island, and that's the one that's returned.
pub fn Network.route(self, from: Int, to: Int) -> Route {
  claim terminates
  claim if result is :chain(steps) { is_chain(steps, from, to) and @holds_all(steps) }
  claim if result is :chain(steps) { @has_no_chain_below(steps.size, from, to) }
  claim if result is :island(island) {
    island.has(from) != island.has(to)
      and @is_closed(keys_of(island))
      and @is_joined(island, if island.has(from) { from } else { to })
  }

  if from == to { return :chain([]) }

  var forward = @search_from(from), backward = @search_from(to)

  // Each round finishes with at least one more boundary, so the limit is never reached. It's there
  // because an importer's `must terminate` doesn't use this package's claims.
  for round in 0..2 * max_size + 1 {
    invariant round == forward.rounds + backward.rounds

    // Each half can find its way back to where it began.
    invariant @is_trail(forward.reached, from) and @is_trail(backward.reached, to)
    invariant @is_joined(forward.reached, from) and @is_joined(backward.reached, to)
    invariant @has_frontier(forward) and @has_frontier(backward)

    // The two halves haven't met yet.
    invariant are_apart(forward.reached, backward.reached)
    invariant forward.rounds <= forward.finished_count()
      and backward.rounds <= backward.finished_count()

    // This is why the first chain that's found is a shortest one.
    invariant @is_breadth_first(forward) and @is_breadth_first(backward)

    proof @finished_search_is_closed(forward)
    proof @finished_search_is_closed(backward)  // Either half may be the one that runs out.
    if forward.frontier.is_empty() { return :island(forward.reached) }
    if backward.frontier.is_empty() { return :island(backward.reached) }

    proof @no_chain_yet(forward, backward)
    meeting = if forward.cost <= backward.cost {
      @advance(edit forward, backward.reached)
    } else {
      @advance(edit backward, forward.reached)
    }

    if meeting is some(middle) {
      return :chain(turned_around(@chain_back(forward, middle)) + @chain_back(backward, middle))
    }
  }

  never
}

fn Network.search_from(self, origin: Int) -> Search {
  var reached = Reached()
  reached[origin] = none
  Search {
    origin,
    reached,
    frontier: [origin],
    cost: @link_count(origin),
    rounds: proof_only(0),
    depths: proof_only(SpecMap<Int, Int>()),
  }
}

// Takes a search one link further in every direction. It stops early if it comes to a boundary that
// the other half has reached, and returns that.
fn Network.advance(self, edit search: Search, other_half: Reached) -> Int? {
  proved require @is_trail(search.reached, search.origin)
    and @is_joined(search.reached, search.origin)
  proved require @has_frontier(search) and are_apart(search.reached, other_half)
  proved require @has_depths(search) and search.rounds <= search.finished_count()
  proved require @is_breadth_first(search)
  claim search.origin == old search.origin and @is_trail(search.reached, search.origin)
  claim @has_depths(search) and search.rounds == old search.rounds + 1
  claim search.reached.size >= old search.reached.size
  claim if result is none {
    search.finished_count() == old search.reached.size and @is_breadth_first(search)
  }

  claim if result is some(middle) {
    search.reached.has(middle) and other_half.has(middle)
  } else {
    @is_joined(search.reached, search.origin)
      and @has_frontier(search)
      and are_apart(search.reached, other_half)
  }

  spec before = search
  search.rounds = proof_only(search.rounds + 1)
  var next_frontier = List<Int>()
  for at, boundary in search.frontier {
    invariant is_a_round_on(before, search)
    invariant every next in next_frontier {
      search.reached.has(next) and not before.reached.has(next)
    }

    invariant every seen, _ in search.reached {
      search.frontier[at..].has(seen)
        or next_frontier.has(seen)
        or @is_explored(search.reached, seen)
    }

    links = @links.get(boundary) else continue
    for id, neighbor in links {
      invariant @has_depths(search)
        and search.reached.size == before.reached.size + next_frontier.size
      invariant @is_trail(search.reached, search.origin)
        and @is_joined(search.reached, search.origin)

      // So each neighbor's trail leads back to a boundary that's been reached.
      invariant every next in search.frontier { search.reached.has(next) }

      invariant every seen, _ in search.reached {
        search.frontier[at..].has(seen)
          or next_frontier.has(seen)
          or @is_explored(search.reached, seen)
      }

      prove other_end(@reports, neighbor, id) == boundary
      if search.reached.has(neighbor) { continue }
      search.reached[neighbor] = id
      search.depths = proof_only(search.depths.with_entry(neighbor, search.rounds))
      if other_half.has(neighbor) { return neighbor }
      next_frontier.push(neighbor)
      search.cost += @link_count(neighbor)
    }

    prove @is_explored(search.reached, boundary)
  }

  search.frontier = next_frontier
  proof @round_is_breadth_first(before, search)
  none
}

// Returns the chain from a boundary that a search has reached back to where that search began.
fn Network.chain_back(self, search: Search, from: Int) -> List<Step> {
  proved require @is_trail(search.reached, search.origin) and search.reached.has(from)
  proved require @has_depths(search) and search.rounds <= search.reached.size
  claim is_chain(result, from, search.origin) and @holds_all(result)
  claim result.size <= search.depth(from)

  var steps = List<Step>(), at = from

  // A trail visits each boundary at most once.
  for count in 0..search.reached.size {
    invariant steps.size == count and steps.size + search.depth(at) <= search.depth(from)
    invariant search.reached.has(at) and is_chain(steps, from, at) and @holds_all(steps)

    id = search.reached[at] else break
    report = @reports[id]
    step = Step { sign: if report.range.start == at { :plus } else { :minus }, report }
    at = step.to()
    steps.push(step)
  }

  steps
}

fn turned_around(steps: [Step]) -> List<Step> {
  claim result.size == steps.size
  claim every i, step in result {
    spec original = steps[steps.size - 1 - i]
    step.report == original.report and step.from() == original.to() and step.to() == original.from()
  }

  steps.reversed()
    .map(step => Step { ..step, sign: if step.sign is :plus { :minus } else { :plus } })
}

// The claims above are written in terms of these definitions.

pub spec fn Network.holds_all(self, steps: [Step]) -> Bool {
  every step in steps { @reports.get(step.report.id) == step.report }
}

// Whether every chain of held reports between two boundaries has at least this many steps.
pub spec fn Network.has_no_chain_below(self, size: Int, from: Int, to: Int) -> Bool {
  every steps: List<Step> {
    if is_chain(steps, from, to) and @holds_all(steps) { steps.size >= size }
  }
}

// Whether no report leads out of a set of boundaries.
pub spec fn Network.is_closed(self, boundaries: SpecSet<Int>) -> Bool {
  every _, report in @reports {
    boundaries.has(report.range.start) == boundaries.has(report.range.end)
  }
}

// Whether reports join all that's been reached to the origin, so that no closed set parts them.
pub spec fn Network.is_joined(self, reached: Reached, origin: Int) -> Bool {
  every part: SpecSet<Int> {
    if @is_closed(part) {
      every boundary, _ in reached { part.has(boundary) == part.has(origin) }
    }
  }
}

pub spec fn keys_of<V>(map: Map<Int, V>) -> SpecSet<Int> {
  claim every key: Int { result.has(key) == map.has(key) }

  set_of(SpecMap.of(map).keys())
}

spec fn set_of(keys: [Int]) -> SpecSet<Int> {
  require every key in keys { Int.min_value() <= key <= Int.max_value() }
  claim every key: Int { result.has(key) == keys.has(key) }

  last = keys.last() else return SpecSet<Int>()
  set_of(keys[..keys.size - 1]).with_key(last)
}

spec fn link(links: Map<Int, Map<ReportId, Int>>, boundary: Int, id: ReportId) -> Int? {
  (try links.get(boundary)).get(id)
}

spec fn other_end(reports: Map<ReportId, Report>, boundary: Int, id: ReportId) -> Int? {
  range = (try reports.get(id)).range
  if range.start == boundary {
    range.end
  } else if range.end == boundary {
    range.start
  } else {
    none
  }
}

// Whether each boundary but the origin names a report that leads back to one that's been reached.
spec fn Network.is_trail(self, reached: Reached, origin: Int) -> Bool {
  reached.has(origin) and every boundary, led_by in reached {
    if led_by is some(id) {
      other_end(@reports, boundary, id) is some(previous) and reached.has(previous)
    } else {
      boundary == origin
    }
  }
}

spec fn Search.depth(self, boundary: Int) -> Int { @depths.get(boundary) else 0 }

spec fn Search.finished_count(self) -> Int { @reached.size - @frontier.size }

// Whether the trail always leads back to an earlier round, so that it can't go in a circle.
spec fn Network.has_depths(self, search: Search) -> Bool {
  every boundary, led_by in search.reached {
    0 <= search.depth(boundary) <= search.rounds
      and if led_by is some(id) and other_end(@reports, boundary, id) is some(previous) {
        search.depth(previous) < search.depth(boundary)
      }
  }
}

spec fn Network.is_explored(self, reached: Reached, boundary: Int) -> Bool {
  every id: ReportId {
    if link(@links, boundary, id) is some(neighbor) { reached.has(neighbor) }
  }
}

// Whether the frontier has all the boundaries that the search has yet to go on from.
spec fn Network.has_frontier(self, search: Search) -> Bool {
  (every boundary in search.frontier { search.reached.has(boundary) })
    and every boundary, _ in search.reached {
      search.frontier.has(boundary) or @is_explored(search.reached, boundary)
    }
}

spec fn are_apart(a: Reached, b: Reached) -> Bool {
  every boundary: Int { not (a.has(boundary) and b.has(boundary)) }
}

proof fn Network.finished_search_is_closed(self, search: Search) {
  require @has_frontier(search)
  claim if search.frontier.is_empty() { @is_closed(keys_of(search.reached)) }

  prove every id, report in @reports {
    link(@links, report.range.start, id) == report.range.end
      and link(@links, report.range.end, id) == report.range.start
  }
}
