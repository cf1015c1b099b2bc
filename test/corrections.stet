// Finds suspects and makes revisions in large sets of reports, checks the answers and prints the
// times. An argument gives the number of reports.
import random
import totals { Diagnosis, Offer, Range, ReportId, RevisionConflict, Sequence }
import ./harness { between, check, count_argument, quarter_hours, timed }

// A report of a sequence whose entries all have this value.
fn reading(range: Range, value: Int) -> Offer {
  Offer { range, total: value * (range.end - range.start), source: "meter" }
}

fn holding(offers: [Offer]) -> Sequence {
  var days = Sequence()
  for offer in offers {
    _ = days.add(offer.range, offer.total, offer.source) catch e { panic("{e}") }
  }

  days
}

fn ids_of(days: Sequence) -> List<ReportId> { days.reports().map(report => report.id) }

fn revised(edit days: Sequence, withdrawn: [ReportId], added: [Offer]) -> List<ReportId> {
  days.revise(withdrawn, added) catch e { panic("{e}") }
}

fn should_read(diagnosis: Diagnosis) -> List<i128> {
  if diagnosis is :suspects(suspects) { suspects.map(suspect => suspect.should_read) } else { [] }
}

fn single_entries(count: Size) {
  tens = List.filled_by(count, at => reading(between(at, at + 1), 10))
  elevens = tens.map(offer => reading(offer.range, 11))
  bill = Offer { range: between(0, count), total: 10 * count + 1, source: "bill" }
  var days = holding(tens)
  ids = ids_of(days)

  expected = List.filled(count, i128(11)) + [i128(10 * count)]
  diagnosis = timed("every report is a suspect", count, () => days.suspects([bill]))
  check(should_read(diagnosis) == expected, "suspects")
  check("{diagnosis}".lines().size == count + 2, "printed suspects")

  offered = timed("every suspect is offered", count, () => Sequence().suspects(tens + [bill]))
  check(should_read(offered) == expected, "offered suspects")

  step_count = timed("the last new report is refused", count, () => {
    _ = days.revise(ids, elevens + [bill]) catch failure {
      return if failure is RevisionConflict(conflict) { conflict.steps.size } else { 0 }
    }

    0
  })

  check(step_count == count and days.total(bill.range) == 10 * count, "refusal")

  new_ids = timed("every report is replaced", count, () => revised(edit days, ids, elevens))
  check(new_ids == List.filled_by(count, at => ReportId { number: count + at + 1 }), "ids")
  check(days.total(bill.range) == 11 * count, "total after replacing")
}

fn two_series(count: Size) {
  last = count / 2 + 1
  first = List.filled_by(count / 2, at => reading(between(0, at + 2), 10))
  second = List.filled_by(count / 2, at => reading(between(1, at + 2), 10))
  var days = holding(first + second)
  check(days.value(0) == 10, "first entry")

  ids = ids_of(days)[..first.size]
  _ = timed("one of two series is withdrawn", count, () => revised(edit days, ids, []))
  check(days.value(0) is none and days.total(between(1, last)) == 10 * (last - 1), "withdrawal")
}

// Shuffled ranges make groups of similar sizes meet, which is the most work for `add`.
fn one_mistake(shape: Str, count: Size, take ranges: List<Range>) {
  var rng = random.new(2)
  rng.shuffle(edit ranges)
  offers = ranges.map(range => reading(range, 10))
  var days = holding(offers)
  typo = Offer { ..offers[0], total: offers[0].total + 1 }

  // The first report's copy confirms it, which leaves only the typo.
  diagnosis = timed("{shape}, suspects", count, () => days.suspects(offers + [typo]))
  check(should_read(diagnosis) == [i128(offers[0].total)], "suspect")

  ids = ids_of(days)[..count / 2]
  _ = timed("{shape}, half are replaced", count, () => revised(edit days, ids, offers[..count / 2]))
  check(offers.all(offer => days.total(offer.range) == offer.total), "totals after replacing")
}

fn main() {
  count = count_argument("reports", quarter_hours)
  single_entries(count)
  two_series(count)

  var rng = random.new(1)
  one_mistake("single entries", count, List.filled_by(count, at => between(at, at + 1)))
  one_mistake(
    "days and weeks",
    count,
    List.filled_by(count, at => between(at / 2, at / 2 + 1 + at % 2 * 6)),
  )
  one_mistake(
    "random ranges",
    count,
    List.filled_by(count, _ => between(rng.below(count), rng.below(count))),
  )
}
