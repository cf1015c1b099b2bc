# totals
A sequence of unknown whole numbers that's known only by reports of its totals over ranges, such as meter readings and overlapping bills. It works out which other totals and single values follow, shows the reports that imply them, refuses a report that contradicts the rest, and suggests what to measure next.

Add it to a Stet project with `stet add PATH/TO/THIS/FOLDER local/totals`.

```stet
import local/totals { Conflict, Range, Sequence }

fn main() {
  var days = Sequence()
  _ = days.add(Range(0, 7), 70, "first week")
  _ = days.add(Range(5, 14), 95, "landlord")
  if days.suggest_for_total(Range(0, 14)) is some(range) { Console.print("measure {range}") }

  note = days.add(Range(5, 7), 52, "note")
  _ = days.add(Range(0, 14), 140, "bill") catch Conflict(conflict) { Console.print("{conflict}") }

  _ = days.withdraw(note)
  _ = days.add(Range(0, 14), 140, "bill")
  if days.explain(Range(5, 7)) is some(answer) { Console.print("{answer}") }
}
```
```text
measure 5..7
bill reports 0..14 = 140, but it's already known that 0..14 = 113
  + 0..7 = 70 (first week)
  - 5..7 = 52 (note)
  + 5..14 = 95 (landlord)
5..7 = 25
  + 5..14 = 95 (landlord)
  - 0..14 = 140 (bill)
  + 0..7 = 70 (first week)
```
demo/main.stet is a longer example.

## Calls
`Range(start, end)` includes `start` and leaves out `end`, so `Range(0, 7)` is seven entries. It fails with `BackwardRange` if `end < start`. Entries may have any sign. You report a total as an Int, and get one back as an i128, so a sum of large reports is still exact.

| Call | What it does |
|-|-|
| `add(range, total, source)` | Records a report and returns its id. If it contradicts the others, it fails with a `Conflict`, whose `implied` is the explanation of the other total. |
| `withdraw(id)` | Removes a report and returns it, or returns none if it isn't held. |
| `explain(range)` | Returns the `total` and the `steps` that imply it, or none if it's unknown. Each step has a `report` and a `sign`, and no fewer reports would do. |
| `total(range)`, `value(index)` | Return just the number, or none if it's unknown. |
| `known_totals()` | Lists the known ranges that can't be cut into two known ones. Every other known range is made of these. |
| `known_values()` | Lists the entries that are known. |
| `suggest_for_total(range)` | Returns the shortest single measurement that would settle the range's total, or none if that's known. It may lie outside the range. |
| `suggest_for_values(range, limit)` | Lists as few single entries to measure as would settle every entry in the range, up to the limit. |
| `report(id)`, `reports()` | Return one report, or all of them in the order they were added. |

## Speed
Memory depends on the number of reports, and not on how wide their ranges are. `total` and `value` take constant time. `explain`, `withdraw` and a refusal search the reports around their range, which at worst is all of them. `suggest_for_total` and the three lists of what's held or known look at every report's boundaries.

With a million daily reports, adding them all took 0.5 s, explaining their whole total 0.3 s, and withdrawing them all in a random order 2.6 s. With a million random ranges as well, the peak was 650 MB, and a withdrawal took 0.4 ms on average. test/large.stet prints such times.

## What's proved
These hold for every call that returns, after any additions and withdrawals.
- A total or a value that's given is the same in every sequence that agrees with the reports.
- If a total is unknown, then for any Int there's a sequence that agrees with the reports and has that total.
- Some sequence always agrees with all the reports that are held.
- Every known total has an explanation. It's a chain of held reports, which imply that total without any others.
- A report is refused exactly when its range already has a different total. The conflict explains that total, and nothing changes.
- Adding or withdrawing a report leaves the others as they were, and a withdrawn one is no longer held.
- Every suggested range has an unknown total. There's a suggestion whenever what you asked about is unknown, unless the limit is 0.
- Each total and value that's listed as known is right.

## What's only tested
Random histories are compared with Gaussian elimination, and test/large.stet runs up to 200,000 reports. Those and the examples cover the rest:
- Calls finish, and don't panic. The arithmetic is checked for overflow as it runs.
- Explanations are as short as possible.
- Suggestions settle what was asked, with the fewest or the shortest measurements, and each in a list still adds information after the others.
- The lists of reports, known totals and known values leave nothing out.
- An id isn't used again after a withdrawal.
- The printed text of explanations and conflicts is right.
