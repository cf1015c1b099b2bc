# Notes

## Open questions about the spec
- **Are the numbers whole?** The spec doesn't say. A report's total is an Int, so that contradictions are exact. Fractions have to be given in their smallest unit, such as watt-hours or cents.
- **How long is the sequence?** The spec gives no length, so there's none, and any Int can begin or end a range.
- **Which ranges should be suggested?** The spec only says that they add information. The caller names a range of interest, and asks either for what would settle each of its entries, or for what would settle its total.
- **Do many corrections to a large sequence have to be fast?** The spec gives no sizes. A total takes constant time, but one correction may visit every report, so correcting each of 35,040 in turn takes over a minute (README.md, Speed). Keeping the groups as balanced trees could make a correction take about logarithmic time. A total would then take that long too, and much of the proof would have to be redone.
- **Should an id from another sequence be refused?** An id is only a number, so giving the gas meter's id to the electricity meter's `withdraw` removes an unrelated report, with no error. To refuse it, each sequence would need a name from its caller, which its ids would carry.

## Rules that must always hold
1. A total that I'm given is exact, and follows from the reports that come with it, whatever the entries' signs.
2. I'm only told "unknown" when the reports really leave the total open.
3. The reports that are held never contradict each other.
4. A report is only refused if it contradicts the others. I'm then shown a chain of reports that gives another total, and nothing changes.
5. A withdrawn report no longer counts for anything, and the others stay as they were.
6. Every measurement that's suggested tells me something new, even after I've taken the others in the same list.
7. An id is never given again, so withdrawing a report twice can't remove another one.

## Other rules
- A report that the others already imply is accepted and kept, so it still counts if they're withdrawn.
- A refused report isn't kept. It has to be added again once the mistaken one has been withdrawn.
- A source is only a label. It may be empty, and several reports may share it.
- A label is kept as it was given. When a report, an explanation or a conflict is printed, each control character or direction mark in a label, such as a line break or a tab, shows as U+FFFD.
- An empty range has a known total of 0, with a chain of no reports. A report that gives it any other total is refused.
- Each sequence numbers its reports from 1, so an id only makes sense to the sequence that gave it.
- If several measurements of the same length would settle a total, the earliest is suggested.
- The entry at the highest Int is never known, since no range can include it.
