// Works out a household's use of electricity from overlapping reports. The days are numbered from
// 0, and the totals are in kilowatt-hours.
import totals { Conflict, Range, Sequence }

fn show(days: Sequence, range: Range) {
  match days.explain(range) {
    some(explanation) => Console.print("{explanation}")
    none => Console.print("{range} is still unknown")
  }
}

fn main() {
  var days = Sequence()
  _ = days.add(Range(0, 7), 70, "first week")
  _ = days.add(Range(5, 14), 95, "landlord")
  fortnight = Range(0, 14)
  show(days, fortnight)

  if days.suggest_for_total(fortnight) is some(range) { Console.print("try measuring {range}") }
  misread = days.add(Range(5, 7), 52, "handwritten note")
  show(days, fortnight)

  // The bill disagrees, and the chain shows which reports to look at again.
  _ = days.add(fortnight, 140, "bill") catch Conflict(conflict) { Console.print("{conflict}") }
  if days.withdraw(misread) is some(report) { Console.print("withdrew {report}") }
  _ = days.add(fortnight, 140, "bill")
  show(days, Range(5, 7))

  _ = days.add(Range(0, 6), 58, "photo of the meter")
  for known in days.known_values() { Console.print("day {known.index} used {known.value}") }
  Console.print("to fill in the first week, measure {days.suggest_for_values(Range(0, 7), 10)}")
}
