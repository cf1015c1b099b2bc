import ./report { Range }

// The reports are numbered from 1, in this order.
fn network_of(ranges: [(Int, Int)]) -> Network {
  var network = Network()
  for at, (start, end) in ranges {
    id = ReportId { number: at + 1 }
    network.insert(Report { id, range: Range { start, end }, total: 0, source: "" })
  }

  network
}

// Lists a chain's report numbers, negated where the report is subtracted.
fn numbers(route: Route) -> List<Int>? {
  :chain(steps) = route else return none
  steps.map(step => if step.sign is :plus { step.report.id.number } else { -step.report.id.number })
}

fn island(route: Route) -> List<Int>? {
  :island(reached) = route else return none
  reached.keys().sorted()
}

test "a chain may add and subtract reports" {
  network = network_of([(0, 7), (5, 7), (5, 9), (8, 9)])
  expect numbers(network.route(0, 8)) == [1, -2, 3, -4]
  expect numbers(network.route(8, 0)) == [4, -3, 2, -1]
}

test "the shortest chain is found, even if its reports came last" {
  network = network_of([(0, 1), (1, 2), (2, 3), (3, 4), (0, 3)])
  expect numbers(network.route(0, 4)) == [5, 4]
}

test "without a chain, the smaller island is returned" {
  network = network_of([(0, 1), (1, 2), (2, 3), (3, 4), (8, 9)])
  expect island(network.route(0, 9)) == [8, 9]
  expect island(network.route(9, 0)) == [8, 9]
  expect island(network.route(2, 20)) == [20]
}

test "a boundary is dropped with its last report" {
  var network = network_of([(0, 1), (1, 2), (5, 5)])
  _ = network.remove(ReportId { number: 1 })
  _ = network.remove(ReportId { number: 3 })
  expect network.links.keys().sorted() == [1, 2]
}

test "removing every report leaves no links" (ends: List<(Int, Int)>) {
  var network = network_of(ends.map(((a, b)) => (min(a, b), max(a, b))))
  for id in network.reports.keys() { _ = network.remove(id) }
  expect network.links.is_empty()
}
