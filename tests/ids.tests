// A call that gives no id has to work even when none is left.
import totals { RevisionConflict, Sequence }
import ./corrections { offer }

// Holds only id 1, 0..7 = 70.
fn with_ids_given(count: Int) -> Sequence {
  Sequence.load("""
    sequence known by totals, layout 1
    ids given: {count}
    id 1: 0..7 = 70 "week"
    end (1 held)
    """)
}

test "the suspects are found when no id is left" {
  days = with_ids_given(each(Int.max_value(), Int.max_value() - 1, 1))
  expect days.suspects([offer(7, 14, 43)]) is :all_agree
  expect "{days.suspects([offer(7, 14, 43), offer(0, 14, 140)])}".lines()[1..] == [
    "  id 1: 0..7 = 70 (week) should have read 97",
    "  1st offered: 7..14 = 43 (offer) should have read 70",
    "  2nd offered: 0..14 = 140 (offer) should have read 113",
  ]
}

test "a revision is refused when no id is left, as it is otherwise" {
  var days = with_ids_given(Int.max_value())
  expect days.revise([], [offer(7, 14, 43), offer(0, 14, 140)]) fails RevisionConflict {
    place: 1,
    implied_total: 113,
    ..,
  }
}
