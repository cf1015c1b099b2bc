// The reports as a graph. Each boundary is a node, and each report links the two ends of its range.
//
// A range's total is the running total at its end minus the one at its start. So the reports
// determine it exactly when a chain of links joins those two boundaries.
import ./report { Report, ReportId, Step }

pub type Network {
  pub readonly reports: Map<ReportId, Report> = Map(),

  // For each boundary that's in use, its reports and the boundary at the other end of each.
  links: Map<Int, Map<ReportId, Int>> = Map(),
}

// The boundaries that a search has reached, each with the report that led to it. The one where the
// search began has none.
pub type Reached = Map<Int, ReportId?>

pub type Route =
  | chain(List<Step>)
  // No chain exists. This has one of the two boundaries, and all that's joined to that one.
  | island(Reached)

// One half of a search from both ends. Its cost counts the links of every boundary that it has
// reached, so it includes the work of the next round.
type Search { reached: Reached, frontier: List<Int>, cost: Int }

pub fn Network.new() -> Network { Network {} }

pub fn Network.insert(edit self, take report: Report) {
  @links.get_or_insert(report.range.start, Map())[report.id] = report.range.end
  @links.get_or_insert(report.range.end, Map())[report.id] = report.range.start
  @reports[report.id] = report
}

pub fn Network.remove(edit self, id: ReportId) -> Report? {
  report = try @reports.swap_remove(id)
  unlink(edit @links, report.range.start, id)
  unlink(edit @links, report.range.end, id)
  report
}

// A boundary that's left without links is dropped, so that memory follows the reports that are
// held.
fn unlink(edit links: Map<Int, Map<ReportId, Int>>, boundary: Int, id: ReportId) {
  edit own_links = links.get(boundary) else return
  own_links.swap_remove(id)
  if own_links.is_empty() { links.swap_remove(boundary) }
}

pub fn Network.link_count(self, boundary: Int) -> Size {
  if @links.get(boundary) is some(links) { links.size } else { 0 }
}

// Finds a shortest chain from one boundary to another, or else the island of one of them.
//
// It searches from both ends, and always advances the cheaper half. So where there's no chain, the
// work depends only on the smaller island, and that's the one that's returned.
pub fn Network.route(self, from: Int, to: Int) -> Route {
  if from == to { return :chain([]) }

  var forward = @search_from(from), backward = @search_from(to)
  loop {
    if forward.frontier.is_empty() { return :island(forward.reached) }
    if backward.frontier.is_empty() { return :island(backward.reached) }

    meeting = if forward.cost <= backward.cost {
      @advance(edit forward, backward.reached)
    } else {
      @advance(edit backward, forward.reached)
    }

    if meeting is some(middle) {
      first_half = turned_around(@chain_back(forward.reached, middle))
      return :chain(first_half + @chain_back(backward.reached, middle))
    }
  }
}

fn Network.search_from(self, origin: Int) -> Search {
  var reached = Reached()
  reached[origin] = none
  Search { reached, frontier: [origin], cost: @link_count(origin) }
}

// Takes a search one link further in every direction. It stops early if it comes to a boundary that
// the other half has reached, and returns that.
fn Network.advance(self, edit search: Search, other_half: Reached) -> Int? {
  var next_frontier = List<Int>()
  for boundary in search.frontier {
    links = @links.get(boundary) else continue
    for id, neighbor in links {
      if search.reached.has(neighbor) { continue }
      search.reached[neighbor] = id
      if other_half.has(neighbor) { return neighbor }
      next_frontier.push(neighbor)
      search.cost += @link_count(neighbor)
    }
  }

  search.frontier = next_frontier
  none
}

// Returns the chain from a boundary that a search has reached back to where that search began.
fn Network.chain_back(self, reached: Reached, from: Int) -> List<Step> {
  var steps = List<Step>(), at = from
  while reached[at] is some(id) {
    report = @reports[id]
    step = Step { sign: if report.range.start == at { :plus } else { :minus }, report }
    at = step.to()
    steps.push(step)
  }

  steps
}

fn turned_around(take steps: List<Step>) -> List<Step> {
  steps.reverse()
  for edit step in steps {
    step.sign = if step.sign is :plus { :minus } else { :plus }
  }

  steps
}
