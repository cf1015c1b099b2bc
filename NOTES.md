# Notes

## Open questions about the spec
None.

## Rules that must always hold
1. A total that I'm given is exact, and follows from the reports that come with it, whatever the entries' signs.
2. I'm only told "unknown" when the reports really leave the total open.
3. The reports that are held never contradict each other.
4. A report is only refused if it contradicts the others. I'm then shown a chain of reports that gives another total, and nothing changes.
5. A withdrawn report no longer counts for anything, and the others stay as they were.
6. Every measurement that's suggested tells me something new, even after I've taken the others in the same list.
7. An id is never given again, even after loading the latest saved text, so withdrawing a report twice can't remove another one.
8. If the reports disagree and just one is wrong, it's among the suspects. Leaving out any one suspect makes all the rest agree.
9. A revision happens whole or not at all.
10. Saving and then loading gives back every held report exactly, under its own id, and no others.
11. Any start of a text that loads either loads with nothing missing, or is called cut short.
12. A newly saved text that's been damaged by accident fails to load, or loads exactly as it was saved, within the checksum's limit that README.md gives.
13. Every text that was saved in layout 1 still loads, with the same reports and the same next id.

## Other rules
- Numbers are whole, so that contradictions are exact. Fractions have to be given in their smallest unit, such as watt-hours or cents.
- The sequence has no fixed length, and any Int can begin or end a range.
- Suggestions are for a range that the caller names.
- Corrections that are made one at a time needn't be fast, since a revision serves for many.
- With 35,040 reports, finding the suspects or making a revision takes under a second, even if every report is a suspect, or is replaced, or one of two whole series of meter readings is withdrawn.
- A report that the others already imply is accepted and kept, so it still counts if they're withdrawn.
- A refused report isn't kept. It has to be added again once the mistaken one has been withdrawn.
- A source is only a label. It may be empty, and several reports may share it.
- A label is kept as it was given. When a report, an explanation or a conflict is printed, each control character or direction mark in a label, such as a line break or a tab, shows as U+FFFD.
- An empty range has a known total of 0, with a chain of no reports. A report that gives it any other total is refused.
- Each sequence numbers its reports from 1, so an id only makes sense to the sequence that gave it, or one that's loaded from its text. An id is a plain number, and one from another sequence isn't detected.
- If several measurements of the same length would settle a total, the earliest is suggested.
- The entry at the highest Int is never known, since no range can include it.
- A suspect is a report, held or offered, such that all the others agree once it alone is left out. Two copies of a report count as two. Asking for the suspects changes nothing.
- Held suspects come first, in the order they were added, and then offered ones in the caller's order.
- A revision has the outcome of withdrawing all its ids and then adding its reports in order, down to which of two equally short chains is shown later. An id that's listed twice counts once.
- A revision fails at the first id that isn't held, and otherwise at the first report that's refused. After a failure, every call answers as if it hadn't been tried, with the same chains and the same next id.
- A report that's offered, for suspects or in a revision, is known by its place in the caller's list and never by an id. A program gets the place as an index from 0, and it prints as "1st offered", "2nd offered" and so on.
- Saving changes nothing, and neither saving nor loading touches a file. Each held report has one line of its own, whatever is in its label.
- A loaded sequence gives the same totals, suggestions and suspects, and the same next id. Where two chains are equally short, it may show either.
- Text fails to load if it isn't in the layout, if it's been cut short by more than a final line break, if its reports contradict each other, or, last of all, if its checksum shows that it was changed. The failure can be caught, and says what's wrong and on which line, counting from 1.
- With 35,040 reports, saving and loading each take under a second.
- Loading takes any count of ids given that fits an Int, so that every sequence that can be saved can be loaded. If the ids then run out, a call that would give one panics rather than give one again. Asking for the suspects, or a report or revision that's refused, answers as for any other count.
