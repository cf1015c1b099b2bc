# Reviews

## 2027-01-09, at ca3b300
I found no wrong total, lost report or reused id within one sequence's history. There are two small bugs, both in the problem that `load` names when it rightly refuses a text.

### What I tried
All of it ran from a separate project that imports the package.
- 3,000 random histories, some 265,000 calls, against a brute-force model. They mixed adding, withdrawing, revising, reloading, explaining, suspects, both kinds of suggestion and the lists of what's known, with many ties and with boundaries and totals at the ends of the Ints. Every answer matched, and every chain was a shortest one.
- Saved text that was cut at every byte (also with CR LF and a byte order mark), doubled, padded with NULs, edited by hand, and nested twelve deep in labels. Every Unicode character came back as a label.
- 35,040 reports in 20 shapes, such as timestamps, copies of one report, meter readings and sliding windows. No save, load, revision or search for suspects took over 0.1 s. Withdrawing them all one by one took at most 4 s.

### Bugs
Here `whole` is a fresh sequence's text without its final line break: `"sequence known by totals, layout 1\nids given: 0\nend (0 held)"`.

1. **A text that has lost nothing is said to be cut short.**
   - Input: `Sequence.load(whole + " ")`, or `whole + " checked"`. An editor that adds no final line break could leave either.
   - Right answer: a failure on line 3 that says the line isn't in the layout, as it does when the same text ends with a line break, or `:text_after_end`. README.md keeps `:cut_short` for a text that stops before its end line is complete, and this end line is all there.
   - What it did: `:cut_short`, "line 3: the text stops before its end line is complete". That sends the user looking for lost reports, or back to an older copy.
2. **A text that's cut in its first line isn't said to be cut short, if it has a byte order mark or CR LF.**
   - Input: `Sequence.load("\u{feff}sequence known")`, or `"sequence known by totals, layout 1\r"`.
   - Right answer: `:cut_short` on line 1, as for `"sequence known"`. README.md says that `load` takes both forms, and each input is the start of a text that loads.
   - What it did: `:bad_heading`, `line 1: expected the heading "sequence known by totals, layout 1"`.

### For the owner to decide
These look deliberate, but could hurt a user. I saw each of them.
- **Should a damaged number be noticed?** Save 0..7 = 70 and 5..14 = 95, and delete the 0 of 70. The text loads without warning, with the changed total. There's no checksum, which is also what lets you edit the text by hand.
- **An older text gives later ids again.** Save three reports, and add January's bill, which gets id 4. Load that text, as after a crash, and February's bill gets id 4 too. So save before you write an id on paper. Lowering `ids given` by hand can also bring back a withdrawn id.
- **Should `load` refuse an `ids given` near the highest Int?** With 9223372036854775807 the text loads, and then even `suspects`, which gives no id, panics with "the sequence has been edited too many times". NOTES.md names this gap. It matters if a program loads strangers' texts.
- **Should `load` be as strict as the layout?** README.md says that a label's control characters are escaped, and that text outside the layout fails. But a raw tab, carriage return or escape character in a label loads, and is kept.

An id from another sequence still withdraws an unrelated report, which the owner has already accepted.
