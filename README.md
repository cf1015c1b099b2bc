# totals
This Stet package keeps track of a sequence of whole numbers that you know only by their totals over ranges. Meter readings and overlapping bills, for instance, give the use for a stretch of days without the daily figures.

You add each total as a *report*, with a label for its source. The package works out which other totals and single values follow, and shows the *chain* of reports that implies each one. It refuses a report that contradicts the rest, finds which one may be the mistake, and suggests what to measure next.

## Getting started
Make a project and add the package to it. In a project that you already have, only the last command is needed.

```sh
stet new meter tool empty
cd meter
stet add PATH/TO/THIS/FOLDER local/totals
```

Put this program in src/main.stet. It adds two overlapping reports, and asks what to measure to learn the total of both weeks. That measurement is misread, so the bill is refused until the note has been withdrawn.

```stet
import local/totals { Conflict, Range, Sequence }

fn main() {
  var days = Sequence()
  _ = days.add(Range(0, 7), 70, "first week")
  _ = days.add(Range(5, 14), 95, "landlord")
  if days.suggest_for_total(Range(0, 14)) is some(range) { Console.print("measure {range}") }

  note = days.add(Range(5, 7), 52, "note")
  _ = days.add(Range(0, 14), 140, "bill") catch Conflict(conflict) { Console.print("{conflict}") }

  _ = days.withdraw(note)
  _ = days.add(Range(0, 14), 140, "bill")
  if days.explain(Range(5, 7)) is some(answer) { Console.print("{answer}") }
}
```
`stet run src/main.stet` then prints this:
```text
measure 5..7
bill reports 0..14 = 140, but it's already known that 0..14 = 113
  + 0..7 = 70 (first week)
  - 5..7 = 52 (note)
  + 5..14 = 95 (landlord)
5..7 = 25
  + 5..14 = 95 (landlord)
  - 0..14 = 140 (bill)
  + 0..7 = 70 (first week)
```
The other examples on this page run in the same way. demo/main.stet is a longer one, which `stet run demo/main.stet` runs from this folder.

## Calls
`Sequence()` makes a sequence with no reports, and the calls below are its methods.

`Range(start, end)` includes `start` and leaves out `end`, so `Range(0, 7)` is seven entries. It fails with `BackwardRange` if `end < start`. Entries may have any sign. You report a total as an Int, and get one back as an i128, so a sum of large reports is still exact.

| Call | What it does |
|-|-|
| `add(range, total, source)` | Records a report and returns its id. If it contradicts the others, it fails with a `Conflict`, whose `implied` is the explanation of the other total. |
| `withdraw(id)` | Removes a report and returns it, or returns none if it isn't held. |
| `suspects(offered)` | Takes a list of `Offer { range, total, source }`, and changes nothing. Returns `:all_agree`, `:no_single_mistake` or `:suspects(list)`. A suspect is a `report` without which all the others agree, with the total that it `should_read`. Held ones come first, in the order they were added, and then offered ones in yours. |
| `revise(withdrawn, added)` | Withdraws a list of ids, then adds a list of offers in order, and returns their ids. It fails with `NotHeld` for the first `id` that isn't held. Otherwise it fails with a `RevisionConflict` for the first offer that's `refused`, which has its `place`, the `implied_total` and the `steps` of a shortest chain. A failure changes nothing. |
| `explain(range)` | Returns the `total` and the `steps` that imply it, or none if it's unknown. Each step has a `report` and a `sign`, and no fewer reports would do. |
| `total(range)`, `value(index)` | Return just the number, or none if it's unknown. |
| `known_totals()` | Lists the known ranges that can't be cut into two known ones. Every other known range is made of these. |
| `known_values()` | Lists the entries that are known. |
| `suggest_for_total(range)` | Returns the shortest single measurement that would settle the range's total, or none if that's known. It may lie outside the range. |
| `suggest_for_values(range, limit)` | Lists as few single entries to measure as would settle every entry in the range, up to the limit. That's a size, from 0 to 2^56. |
| `report(id)`, `reports()` | Return one report, or all of them in the order they were added. |
| `save()` | Returns the sequence as text, and changes nothing. |
| `Sequence.load(text)` | Makes a sequence from saved text, or fails with a `LoadError`. Where two chains are equally short, it may show another than the saved sequence did. |

The report in a suspect, or in a step of a `RevisionConflict`, is a `Citation { origin, range, total, source }`. Its origin is `:held(id)` or `:offered(place)`. A place is an index of your list, so place 0 prints as "1st offered".

## Finding and correcting a mistake
A conflict's chain may be long, and have reports in it that others confirm. Offer the refused reports to `suspects`, which leaves only those that could be the one mistake. Each further report may narrow them down. Then correct the mistake with `revise`, which happens whole or not at all.

```stet
import local/totals { Offer, Range, RevisionConflict, Sequence }

fn main() {
  var days = Sequence()
  _ = days.add(Range(0, 7), 70, "first week")
  _ = days.add(Range(5, 14), 95, "landlord")
  note = days.add(Range(5, 7), 52, "note")

  // Adding either of these would be refused.
  bill = Offer { range: Range(0, 14), total: 140, source: "bill" }
  photo = Offer { range: Range(0, 5), total: 45, source: "photo" }
  Console.print("{days.suspects([bill])}")
  match days.suspects([bill, photo]) {
    :all_agree => Console.print("there's nothing to correct")
    :no_single_mistake => Console.print("more than one report is wrong")
    :suspects(suspects) => for suspect in suspects { Console.print("check {suspect.report}") }
  }

  // The first correction has a slip of its own, so it changes nothing.
  for total in [26, 25] {
    reread = Offer { range: Range(5, 7), total, source: "note, reread" }
    ids = days.revise([note], [bill, photo, reread]) catch RevisionConflict(conflict) {
      Console.print("{conflict}")
      continue
    }

    Console.print("added ids {ids.map(id => id.number)}")
  }
}
```
```text
the reports disagree, and these are the suspects
  id 1: 0..7 = 70 (first week) should have read 97
  id 2: 5..14 = 95 (landlord) should have read 122
  id 3: 5..7 = 52 (note) should have read 25
  1st offered: 0..14 = 140 (bill) should have read 113
check id 1: 0..7 = 70 (first week)
check id 3: 5..7 = 52 (note)
3rd offered: 5..7 = 26 (note, reread) is refused, since the others give 5..7 = 25
  - 2nd offered: 0..5 = 45 (photo)
  + id 1: 0..7 = 70 (first week)
added ids [4, 5, 6]
```

## Saving and loading
`save` turns a sequence into text, for your program to store, and `Sequence.load` makes a sequence from that text. Neither touches a file. Each report keeps its id, and a withdrawn one's id still isn't given again.

```stet
import local/totals { LoadError, Range, Sequence }

fn main() {
  var days = Sequence()
  _ = days.add(Range(0, 7), 70, "first week")
  bill = days.add(Range(5, 14), 95, "landlord")
  _ = days.add(Range(5, 7), 52, "note\non the fridge")
  _ = days.withdraw(bill)
  text = days.save()
  Console.print(text.trim_end())

  // Next time, go on from the text.
  var loaded = Sequence.load(text)
  Console.print("the next id is {loaded.add(Range(7, 14), 43, "photo").number}")

  _ = Sequence.load(text.first_bytes(60)) catch LoadError(error) { Console.print("{error}") }
}
```
```text
sequence known by totals, layout 2
ids given: 3
id 1: 0..7 = 70 "first week"
id 3: 5..7 = 52 "note\non the fridge"
end (2 held, checksum 1072282771)
the next id is 4
line 3: the text stops before its end line is complete
```

### The layout of saved text
The saved text is the first five of those lines. It has these parts, in this order:
1. The heading, exactly as above.
2. `ids given: N`, which counts withdrawn reports too. The next id is N + 1.
3. `id ID: START..END = TOTAL "LABEL"` for each held report, in the order they were added. So the ids rise, and lie between 1 and N.
4. `end (COUNT held, checksum SUM)`, with the number of reports above it, and the CRC-32 of all the lines above it, as gzip computes it. This shows that nothing has been lost or changed.

Numbers are decimal Ints, and may have a sign. In a label, `\"`, `\\`, `\n`, `\r` and `\t` stand for a quotation mark, a backslash, a line feed, a carriage return and a tab. Any other control character, line separator or direction mark is written as `\u` and four hex digits, and everything else as it is. A raw control character in a label may still load, unless the checksum shows that it wasn't saved so.

Each line ends with a line feed. `load` also takes CR LF, a byte order mark at the start, and a text without its final line break or the LF of it. Those aren't damage, since the checksum is of the lines in UTF-8, each with a line feed, and without the mark. It takes no blank lines or extra spaces.

**The checksum's limit.** It always notices one wrong digit, and misses other accidental damage about once in four billion times. It doesn't notice forgery, since anyone can work out a new checksum. Nor does it notice that the whole text is an older one, which gives any later ids again.

**Layout 1** is what earlier versions saved. Its heading ends in `layout 1`, and its end line is just `end (COUNT held)`. It still loads, but it has no checksum, so a changed digit isn't noticed if the reports still agree. Save it again to give it one.

### When loading fails
A `LoadError` has the `line`, counting from 1, and the `problem`. It names the first line that isn't in the layout, otherwise the first report that contradicts those above it, and otherwise a wrong checksum.

| Problem | What's wrong |
|-|-|
| `:cut_short` | The text stops on this line, before its end line is complete. Once that has its closing parenthesis, a final line break makes no difference to the problem. |
| `:bad_heading`, `:bad_ids_given`, `:bad_report`, `:bad_label` | That part isn't written as above. |
| `:backward_range(range)` | The range ends before it starts. |
| `:id_out_of_order(id)`, `:id_not_given(id)` | The id is below 1 or doesn't rise, or it's above N. |
| `:wrong_count(stated, found)` | The end line's count isn't the number of reports. |
| `:text_after_end` | Something follows the end line. |
| `:conflict(conflict)` | `add` would refuse the report, with this `Conflict`. |
| `:changed` | The checksum is wrong or missing, or is under layout 1's heading. That's noticed on the end line, wherever the change is. |

## Speed
Memory depends on the number of reports, and not on how wide their ranges are. Withdrawals needn't give it back, though saving and loading does. `total` and `value` take constant time. `explain`, `withdraw` and a refusal search the reports around their range, which at worst is all of them. An `add` that joins two sets of linked reports visits all of the smaller set. `suggest_for_total` and the three lists of what's held or known look at every report's boundaries.

With a million daily reports, adding them all took 0.5 s, explaining their whole total 0.3 s, and withdrawing them all in a random order 2.6 s. With a million random ranges as well, the peak was 650 MB, and a withdrawal took 0.4 ms on average. test/large.stet prints such times.

Repeating a worst case for every report takes quadratic time. These were measured with ten years of days (3,650) and a year of quarter hours (35,040):

| Job | 3,650 | 35,040 |
|-|-|-|
| Withdraw and replace each report in turn, when they lie end to end and none overlap | 0.8 s | 83 s |
| Withdraw one of two series of meter readings, which count from different starts | 0.2 s | 26 s |

So make many corrections in one `revise`. At the larger size, each of those jobs then takes 0.02 s or less.

Asking for a suggestion for every entry, one call at a time, may take quadratic time too. One call of `suggest_for_values` covers a whole range.

`revise` and `suspects` work on a copy of the sequence, and take about as long as adding all the reports again, however short their lists are. With 35,040 reports, finding that every one is a suspect took 0.04 s, and the slowest shape that was tried took 0.2 s. With a million, the calls took from 0.4 to 9 s, and the peak was 1.2 GB. test/corrections.stet prints such times.

With 35,040 reports, `save` took up to 0.04 s and `load` 0.06 s, checksum included. With a million, they took up to 1.3 s and 3.5 s. test/saving.stet prints such times.

## What's proved
Stet's prover checks the statements in this section for every input, within the limits that the next section gives. They hold for any ranges, and after any amount of adding, withdrawing, revising, saving and loading. Reports *agree* if some choice of whole numbers for the entries, of any sign, fits them all.

**Totals**
- A total or a value that's given is the only one that the reports allow.
- A total is only unknown if the reports would allow it to be any Int.
- The reports that are held always agree.
- Every known total has an explanation. It's a chain of held reports, which add up to that total with their signs, and imply it without any others. No such chain has fewer reports.

**Adding and withdrawing**
- A report is refused exactly when its range already has a different total. The conflict explains that total, and nothing changes.
- Adding or withdrawing a report leaves the others as they were, and a withdrawn one is no longer held.
- Totals depend only on the reports that are held now, so withdrawing a report undoes adding it.
- A sequence's ids count up from 1, and it gives none again. Withdrawing a report a second time removes nothing, whatever came in between.

**Suspects**
- The answer is `:all_agree` exactly when the held and offered reports all agree.
- If they disagree and just one is wrong, it's among the suspects. So "no single mistake" is only said when leaving out any one report wouldn't do.
- Each suspect is a held or an offered report, and leaving it out makes all the rest agree. What it should have read is the only total that they allow for its range.
- The list of suspects is in order, has no repeats and isn't empty.
- A revision that withdraws a held suspect and adds the offered reports is accepted, and the suspect's range then has the total that it should have read.

**Revisions**
- A revision that fails leaves the sequence identical to what it was.
- One that succeeds holds the reports that weren't withdrawn, and the new ones under the next ids in order, and no others. It returns those ids.
- If an id isn't held, it fails and names the first such id. Otherwise it fails only at the first new report that contradicts those that would have stayed and the new ones before it.
- That conflict's chain has only such reports, with the new ones given by their place. It adds up to the total that they imply, and no such chain is shorter.

**Saving and loading**
- The text that `save` returns always loads. The loaded sequence holds exactly the reports that were saved, under the same ids and whatever their labels. It gives the same totals and the same next id.
- The text has one line for each held report, in order, and three other lines.
- If the text loses its end, it fails to load, unless it has only lost its final line break. Then it loads with the same reports.
- If one byte is replaced in any line above the end line, the text fails to load. That leaves out a line feed that's replaced, and a byte that becomes a carriage return.
- A text that was saved in layout 1, and hasn't been changed, loads with the same reports and the same next id.
- If any other text loads, its reports agree too, and the other rules here hold for them.

**Lists**
- `reports` has exactly the reports that are held, in the order of their ids.
- `known_values` has exactly the entries that are known, in order.
- `known_totals` has exactly the known ranges that aren't empty and can't be cut into two known ones, in the order of their ends.
- No list has repeats, and their numbers are right.

**Suggestions**
- There's a suggestion exactly when what you asked about is unknown, unless the limit is 0.
- The suggestion for a total settles it, whatever it reads. No shorter measurement would, and no earlier one of the same length.
- The suggestions for values are single entries of the range, in order. They could read any Ints at all without contradicting the reports or each other, so each tells you something new even after all the others.
- If there are fewer of them than the limit, they settle every entry of the range. Otherwise they settle every entry up to the last of them.

**Finishing**
- Every call ends. The package only panics if a sequence wears out or runs out of ids (see below), and only in `add`, `withdraw`, `revise`, `suspects` or `load`.
- `suspects`, `withdraw` and `load` never run out of ids, however many have been given.

proved.stet has the laws that take several calls, such as measuring what's suggested and then asking again.

## Where the proofs stop
- They suppose that memory doesn't run out, and that the sequence doesn't wear out or run out of ids. It wears out when a counter or a stored running total no longer fits its type, and the last id is the highest Int. That's checked as each call runs, and the call panics rather than give a wrong answer.
- By an estimate, wearing out takes 2^61 steps of work. That it doesn't happen sooner is only tested, with up to 200,000 reports. But a text whose `ids given` is at or near the highest Int loads, and then an `add` or a `revise` that would be accepted panics if too few ids are left.
- A loaded sequence only knows the ids that had been given when its text was saved, and gives any later ones again. So save before you rely on a new id.
- A lost end and one replaced byte are the only damage that's proved to be noticed. The odds for the rest are those of any 32-bit checksum on random damage.
- Your own code panics if it passes a limit below 0 or above 2^56, or writes a backward range as `Range { start, end }`. For a range from input, call `Range(start, end)`, which fails instead.
- `stet add` reports two calls of `panic`, for wearing out and for running out of ids, and one "unproved guard", which is Stet's term for a check that's left in at run time. It checks that a search's count of links doesn't overflow, and the claims prove that it never fails.
- A project that imports the package proves its claims about panics again when it's first released, which takes some 30 s. `stet prove deps` proves all the claims there, and slow/prove-deps.sh tries that.

## What's only tested
Random histories are compared with Gaussian elimination. Each uses eight boundaries, which may be negative, far apart or at either end of the Ints. Suspects are compared with leaving out each report in turn. test/large.stet runs up to 200,000 reports, test/corrections.stet finds suspects and makes revisions among 35,040, test/saving.stet saves and loads as many, and test/import.sh tries the three examples above in a new project. Those and the examples cover the rest:
- No smaller set of reports implies a total than its shortest chain.
- No fewer measurements would settle a range's values, and a lower limit gives the start of the same list.
- After a revision, ties between equally short chains fall just as they would after the single calls.
- A report or a revision that's refused doesn't run out of ids.
- A sequence stores no boundaries once its last report is withdrawn, and a revision drops those that it leaves unused.
- The printed text of explanations, conflicts and suspects is right, and has one line for each step or suspect, whatever is in the labels.
- A loaded sequence gives the same suggestions and suspects as the one that was saved.
- Text that isn't in the layout fails to load, as does one that has lost a line from its middle. A failure to load names the right line and problem.
- A text in layout 2 that's damaged at random, or mixed with an older one, fails to load or loads exactly as it was saved.
- CR LF and a byte order mark are accepted.
- Any start of a text that loads is called cut short, unless it has lost no more than its final line break. A text with a whole end line isn't.

The times and the memory under Speed were measured, and no test holds the code to them. But test/corrections.stet and test/saving.stet fail if one of their calls takes over 5 s in a development build.

## Working on the package
`stet prove --thorough` checks the proofs, and `stet test --thorough --scripts` runs all the tests.

| Where | What's there |
|-|-|
| totals.stet | It has `Sequence`, its basic calls and their claims. Start here. |
| known.stet, suggestions.stet, revision.stet, suspects.stet, saving/ | Each has one feature, with its claims. |
| ledger.stet | It holds the reports, and `Ledger.add` is the one way that a report gets in. It finds chains with network.stet, and totals with groups.stet. |
| proofs/ | It has the steps of the longer proofs, under the name of the code that they're about. |
| tests/ | It has the tests of the public calls, by subject. A single module's tests lie beside it. |
| test/ | It has the scripts that run large inputs, and this page's examples. |
