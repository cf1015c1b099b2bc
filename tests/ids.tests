// A call that gives no id has to work even when none is left.
import sim
import totals { Conflict, Offer, Range, RevisionConflict, Sequence }
import ./helpers { RandomRuns, id, offer, reloaded, three_in_layout_1 }

// Holds only id 1, 0..7 = 70.
fn with_ids_given(count: Int) -> Sequence {
  Sequence.load("""
    sequence known by totals, layout 1
    ids given: {count}
    id 1: 0..7 = 70 "week"
    end (1 held)
    """)
}

test "the highest id is saved and loaded like any other" {
  var days = Sequence.load(three_in_layout_1.replace("given: 3", "given: {Int.max_value() - 1}"))
  expect days.add(Range(14, 15), 9, "last") == id(Int.max_value())
  expect reloaded(days).reports() == days.reports()
}

test "the suspects are found when no id is left" {
  days = with_ids_given(each(Int.max_value(), Int.max_value() - 1, 1))
  expect days.suspects([offer(7, 14, 43)]) is :all_agree
  expect "{days.suspects([offer(7, 14, 43), offer(0, 14, 140)])}".lines()[1..] == [
    "  id 1: 0..7 = 70 (week) should have read 97",
    "  1st offered: 7..14 = 43 (offer) should have read 70",
    "  2nd offered: 0..14 = 140 (offer) should have read 113",
  ]
}

test "a revision is refused when no id is left, as it is otherwise" {
  var days = with_ids_given(Int.max_value())
  expect days.revise([], [offer(7, 14, 43), offer(0, 14, 140)]) fails RevisionConflict {
    place: 1,
    implied_total: 113,
    ..,
  }
}

test "a report with the highest id is cited in a refusal, and can be withdrawn" {
  highest = id(Int.max_value())
  var days = Sequence.load("""
    sequence known by totals, layout 1
    ids given: 9223372036854775807
    id 9223372036854775807: 0..7 = 70 "week"
    end (1 held)

    """)

  added = [offer(7, 14, 43, "photo"), offer(0, 14, 140, "bill")]
  expect days.revise([], added) fails RevisionConflict { place: 1, implied_total: 113, steps, .. }
    and steps.map(step => (step.sign, step.report.origin))
      == [(:plus, :held(highest)), (:plus, :offered(0))]

  expect days.revise([highest], []).is_empty()
  expect days.save().lines()[1..]
    == ["ids given: 9223372036854775807", "end (0 held, checksum 2779012731)"]
}

test "a report is refused when no id is left, as it is otherwise" {
  var days = with_ids_given(Int.max_value())
  expect days.add(Range(0, 7), 71, "typo") fails Conflict { refused_total: 71, implied, .. }
    and implied.total == 70
}

// Most of these agree, and they often meet.
fn draw_offers(most: Size) -> List<Offer> {
  List.filled_by(Sim.below(most + 1), _ => {
    (start, size) = (Sim.below(5), Sim.below(4))
    offer(start, start + size, 10 * size + Int(Sim.below(5) == 0))
  })
}

// Loads a text in layout 1, since a checksum would show that the count had been raised.
fn reloaded_with(days: Sequence, ids_given: Int) -> Sequence {
  lines = days.save().lines()
  reports = lines[2..lines.size - 1]
  above = "sequence known by totals, layout 1\nids given: {ids_given}\n"
  Sequence.load(above + reports.map(line => "{line}\n").join("") + "end ({reports.size} held)")
}

test "the number of ids left changes no answer, until a call has to give one" (_: RandomRuns) {
  var days = with_ids_given(sim.one_of([1, Int.max_value() - 20]))
  for offer in draw_offers(8) {
    _ = days.add(offer.range, offer.total, "") catch _ { continue }
  }

  (offered, ids_left) = (draw_offers(5), Sim.below(4))
  var plenty = reloaded_with(days, Int.max_value() - 10)
  var few = reloaded_with(days, Int.max_value() - ids_left)
  expect few.suspects(offered) == plenty.suspects(offered)

  withdrawn = days.reports().map(report => report.id).filter(_ => Sim.below(4) == 0)
  _ = plenty.revise(withdrawn, offered) catch refusal {
    before = few.save()
    expect few.revise(withdrawn, offered) fails failure and "{failure}" == "{refusal}"
    expect few.save() == before
    return
  }

  if offered.size <= ids_left {
    first = Int.max_value() - ids_left
    expect few.revise(withdrawn, offered) == List.filled_by(offered.size, at => id(first + at + 1))
    expect few.known_totals() == plenty.known_totals()
  }
}
