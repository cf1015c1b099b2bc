# Notes

## Open questions about the spec
None.

## Rules that must always hold
1. A total that I'm given is exact, and follows from the reports that come with it, whatever the entries' signs. I'm only told "unknown" when the reports really leave the total open.
2. The reports that are held never contradict each other, and a report is only refused if it would. I'm then shown a chain of reports that gives another total, and nothing changes.
3. A withdrawn report no longer counts for anything, and the others stay as they were.
4. Every measurement that's suggested tells me something new, even after I've taken the others in the same list.
5. An id is never given again, even after loading the latest saved text, so withdrawing a report twice can't remove another one.
6. If the reports disagree and just one is wrong, it's among the suspects. Leaving out any one suspect makes all the rest agree.
7. A revision happens whole or not at all.
8. A text that was saved, in either layout, loads with every held report exactly, under its own id, and no others.
9. A text that has lost its end is called cut short, unless it loads with nothing missing. A text in layout 2 with any other accidental damage fails to load, or loads exactly as it was saved, within the checksum's limit that README.md gives.

## Other rules
- Fractions have to be given in their smallest unit, such as watt-hours or cents, so that contradictions are exact.
- The sequence has no fixed length, and any Int can begin or end a range. So the entry at the highest Int is never known, since no range can include it.
- An empty range has a known total of 0, with a chain of no reports. A report that gives it any other total is refused.
- A report that the others already imply is accepted and kept, so it still counts if they're withdrawn. Two copies of a report count as two, among the suspects too.
- A source is only a label, which may be empty or shared by several reports. It's kept as it was given, but in a printed answer each control character or direction mark in it, such as a line break or a tab, shows as U+FFFD.
- An id is a plain number, which only makes sense to the sequence that gave it, or one that's loaded from its text. One from another sequence isn't detected.
- An id that's listed twice in a revision counts once.
- Below the heading, a last line of junk with no line feed and no closing parenthesis is called cut short.
- With 35,040 reports, finding the suspects, making a revision, saving and loading each take under a second. That's so even if every report is a suspect, or is replaced, or one of two whole series of meter readings is withdrawn. Corrections that are made one at a time needn't be fast.
