# totals
A sequence of unknown whole numbers that's known only by reports of its totals over ranges, such as meter readings and overlapping bills. It works out which other totals and single values follow, shows the reports that imply them, refuses a report that contradicts the rest, and suggests what to measure next.

Add it to a Stet project with `stet add PATH/TO/THIS/FOLDER local/totals`.

```stet
import local/totals { Conflict, Range, Sequence }

fn main() {
  var days = Sequence()
  _ = days.add(Range(0, 7), 70, "first week")
  _ = days.add(Range(5, 14), 95, "landlord")
  if days.suggest_for_total(Range(0, 14)) is some(range) { Console.print("measure {range}") }

  note = days.add(Range(5, 7), 52, "note")
  _ = days.add(Range(0, 14), 140, "bill") catch Conflict(conflict) { Console.print("{conflict}") }

  _ = days.withdraw(note)
  _ = days.add(Range(0, 14), 140, "bill")
  if days.explain(Range(5, 7)) is some(answer) { Console.print("{answer}") }
}
```
```text
measure 5..7
bill reports 0..14 = 140, but it's already known that 0..14 = 113
  + 0..7 = 70 (first week)
  - 5..7 = 52 (note)
  + 5..14 = 95 (landlord)
5..7 = 25
  + 5..14 = 95 (landlord)
  - 0..14 = 140 (bill)
  + 0..7 = 70 (first week)
```
demo/main.stet is a longer example.

## Calls
`Range(start, end)` includes `start` and leaves out `end`, so `Range(0, 7)` is seven entries. It fails with `BackwardRange` if `end < start`. Entries may have any sign. You report a total as an Int, and get one back as an i128, so a sum of large reports is still exact.

| Call | What it does |
|-|-|
| `add(range, total, source)` | Records a report and returns its id. If it contradicts the others, it fails with a `Conflict`, whose `implied` is the explanation of the other total. |
| `withdraw(id)` | Removes a report and returns it, or returns none if it isn't held. |
| `explain(range)` | Returns the `total` and the `steps` that imply it, or none if it's unknown. Each step has a `report` and a `sign`, and no fewer reports would do. |
| `total(range)`, `value(index)` | Return just the number, or none if it's unknown. |
| `known_totals()` | Lists the known ranges that can't be cut into two known ones. Every other known range is made of these. |
| `known_values()` | Lists the entries that are known. |
| `suggest_for_total(range)` | Returns the shortest single measurement that would settle the range's total, or none if that's known. It may lie outside the range. |
| `suggest_for_values(range, limit)` | Lists as few single entries to measure as would settle every entry in the range, up to the limit. |
| `report(id)`, `reports()` | Return one report, or all of them in the order they were added. |

## Speed
Memory depends on the number of reports, and not on how wide their ranges are. `total` and `value` take constant time. `explain`, `withdraw` and a refusal search the reports around their range, which at worst is all of them. An `add` that joins two sets of linked reports visits all of the smaller set. `suggest_for_total` and the three lists of what's held or known look at every report's boundaries.

With a million daily reports, adding them all took 0.5 s, explaining their whole total 0.3 s, and withdrawing them all in a random order 2.6 s. With a million random ranges as well, the peak was 650 MB, and a withdrawal took 0.4 ms on average. test/large.stet prints such times.

Repeating a worst case for every report takes quadratic time. These were measured with ten years of days (3,650) and a year of quarter hours (35,040):

| Job | 3,650 | 35,040 |
|-|-|-|
| Withdraw and replace each report in turn, when they lie end to end and none overlap | 0.8 s | 83 s |
| Withdraw one of two series of meter readings, which count from different starts | 0.2 s | 26 s |

To replace many reports, withdraw them all before you add the new ones. The larger size of the first job then takes 0.03 s.

## What's proved
These hold after any additions and withdrawals, at any boundaries.

**Totals**
- A total or a value that's given is the same in every sequence that agrees with the reports.
- If a total is unknown, then for any Int there's a sequence that agrees with the reports and has that total.
- Some sequence always agrees with all the reports that are held.
- Every known total has an explanation. It's a chain of held reports, which add up to that total with their signs, and imply it without any others. No such chain is shorter.

**Adding and withdrawing**
- A report is refused exactly when its range already has a different total. The conflict explains that total, and nothing changes.
- Adding or withdrawing a report leaves the others as they were, and a withdrawn one is no longer held.
- Totals depend only on the reports that are held now, so withdrawing a report undoes adding it.
- Ids count up from 1, and none is given again. Withdrawing a report a second time removes nothing, whatever came in between.

**Lists**
- `reports` has exactly the reports that are held, `known_values` the entries that are known, and `known_totals` the known ranges that aren't empty and can't be cut into two known ones. Each list is in order and has no repeats, and its numbers are right.

**Suggestions**
- There's a suggestion exactly when what you asked about is unknown, unless the limit is 0.
- The suggestion for a total settles it, whatever it reads. No shorter measurement would, and no earlier one of the same length.
- The suggestions for values are single entries of the range, in order. They could read any Ints at all without contradicting the reports or each other, so each tells you something new even after all the others.
- If there are fewer of them than the limit, they settle every entry of the range. Otherwise they settle every entry up to the last of them.

**Finishing**
- Every call ends. The only panic is the one in limits.stet, and only `add` and `withdraw` can reach it.

proved.stet has the laws that take several calls, such as measuring what's suggested and then asking again.

## Where the proofs stop
- They suppose that memory doesn't run out.
- Your own code panics if it passes a negative limit, or writes a backward range as `Range { start, end }`. For a range from input, call `Range(start, end)`, which fails instead.
- That panic is a check at run time that a sequence's counters and stored running totals still fit their types. By an estimate, it takes 2^61 steps of work to fail. That it doesn't fail sooner is only tested, with up to 200,000 reports.
- `stet add` reports that call of `panic`, and one unproved guard. The guard is on a search's count of links, and the claims prove that it never fails.
- A project that imports the package proves its claims about panics again when it's first released, which takes some 20 s.

## What's only tested
Random histories are compared with Gaussian elimination. Each uses eight boundaries, which may be negative, far apart or at either end of the Ints. test/large.stet runs up to 200,000 reports, and test/import.sh tries the example above in a new project. Those and the examples cover the rest:
- No smaller set of reports implies a total than its shortest chain.
- No fewer measurements would settle a range's values, and a lower limit gives the start of the same list.
- A sequence stores no boundaries once its last report is withdrawn.
- The printed text of explanations and conflicts is right, and has one line for each step, whatever is in the labels.

The times and the memory under Speed were measured, and no test holds the code to them.
