# Reviews

## 2027-01-09, at ca3b300
I found no wrong total, lost report or reused id within one sequence's history. There are two small bugs, both in the problem that `load` names when it rightly refuses a text.

### What I tried
All of it ran from a separate project that imports the package.
- 3,000 random histories, some 265,000 calls, against a brute-force model. They mixed adding, withdrawing, revising, reloading, explaining, suspects, both kinds of suggestion and the lists of what's known, with many ties and with boundaries and totals at the ends of the Ints. Every answer matched, and every chain was a shortest one.
- Saved text that was cut at every byte (also with CR LF and a byte order mark), doubled, padded with NULs, edited by hand, and nested twelve deep in labels. Every Unicode character came back as a label.
- 35,040 reports in 20 shapes, such as timestamps, copies of one report, meter readings and sliding windows. No save, load, revision or search for suspects took over 0.1 s. Withdrawing them all one by one took at most 4 s.

### Bugs
Here `whole` is a fresh sequence's text without its final line break: `"sequence known by totals, layout 1\nids given: 0\nend (0 held)"`.

1. **A text that has lost nothing is said to be cut short.**
   - Input: `Sequence.load(whole + " ")`, or `whole + " checked"`. An editor that adds no final line break could leave either.
   - Right answer: a failure on line 3 that says the line isn't in the layout, as it does when the same text ends with a line break, or `:text_after_end`. README.md keeps `:cut_short` for a text that stops before its end line is complete, and this end line is all there.
   - What it did: `:cut_short`, "line 3: the text stops before its end line is complete". That sends the user looking for lost reports, or back to an older copy.
2. **A text that's cut in its first line isn't said to be cut short, if it has a byte order mark or CR LF.**
   - Input: `Sequence.load("\u{feff}sequence known")`, or `"sequence known by totals, layout 1\r"`.
   - Right answer: `:cut_short` on line 1, as for `"sequence known"`. README.md says that `load` takes both forms, and each input is the start of a text that loads.
   - What it did: `:bad_heading`, `line 1: expected the heading "sequence known by totals, layout 1"`.

### For the owner to decide
These look deliberate, but could hurt a user. I saw each of them.
- **Should a damaged number be noticed?** Save 0..7 = 70 and 5..14 = 95, and delete the 0 of 70. The text loads without warning, with the changed total. There's no checksum, which is also what lets you edit the text by hand.
- **An older text gives later ids again.** Save three reports, and add January's bill, which gets id 4. Load that text, as after a crash, and February's bill gets id 4 too. So save before you write an id on paper. Lowering `ids given` by hand can also bring back a withdrawn id.
- **Should `load` refuse an `ids given` near the highest Int?** With 9223372036854775807 the text loads, and then even `suspects`, which gives no id, panics with "the sequence has been edited too many times". NOTES.md names this gap. It matters if a program loads strangers' texts.
- **Should `load` be as strict as the layout?** README.md says that a label's control characters are escaped, and that text outside the layout fails. But a raw tab, carriage return or escape character in a label loads, and is kept.

An id from another sequence still withdraws an unrelated report, which the owner has already accepted.

## 2027-01-09, a second review, at 1e7c277
I found no new bug. The code hasn't changed since the review above, and its two bugs are still open.

### What I tried
All of it ran outside the repository, and looked where the first review didn't.
- `load` against a separate parser written in Python, on 233,778 edited texts, with characters inserted or replaced, stretches deleted, and lines swapped or repeated. The two took the same 19,664 texts, with the same reports. They named the same line and problem in the rest, except where a text with no final line break was called `:cut_short`. That's right for a text that was cut, and is otherwise bug 1 above. A CR LF text that has lost only its last LF gets that answer too.
- 12,000 random revisions over as many as 72 boundaries, where the tests use eight. Each matched the single calls, down to the ties between chains. A twin that was reloaded at each step gave the same text, suggestions and suspects.
- The same histories, the ends of the Ints and 35,040 nanosecond timestamps, in a caller built for JavaScript and for WebAssembly. Both printed exactly what the native build did.
- 400,000 mixed calls on this version and on 8adf4d1, from before saving was added. They printed the same text, and the times differed by no more than their noise.
- Boundaries at 26 strides that might crowd a hash table, a rolling window of six million reports, 35,040 labels of up to 1,000 bytes, and 35,040 offers at once. The window didn't slow down, and no save, load or search for suspects took over 0.3 s.
- `stet release` and slow/prove-deps.sh, which the gate doesn't run. Both pass.

### For the owner to decide
I saw each of these. An owner could fairly accept them, but README.md doesn't name them.
- **Should a text that's half new and half old load?** Hold 0..7 = 70, 5..14 = 95 and 5..7 = 52, with the labels "week", "landlord" and "note", and save. Revise id 3 to 5..7 = 25 with the same label, and save again. Take the first 113 bytes of the new text and the rest of the old one, as a program could leave if it's stopped while it writes over its file in place. That loads without warning, with id 4 as 5..7 = 22, which nobody reported. This is the missing checksum again, but it needs no edit by hand. A program avoids it by replacing the file whole, as `io.save` does.
- **Should `suggest_for_values` take the highest Int for "no limit"?** `suggest_for_values(Range(0, 3), Int.max_value())` builds, and then panics with "not a valid Size", as does any limit above 2^56. README.md only warns of a negative one.
- **Should withdrawals give memory back?** README.md says that memory depends on the number of reports, but it also depends on the most that were ever held. Add a million single entries and withdraw all but ten. Each copy of that sequence then takes about 24 MB, and `suspects` takes 2 ms where a fresh sequence of those ten takes 2 µs. From 35,040 it's 1.5 MB and 0.1 ms. Saving and loading clears it.
- **Should a suggestion for every gap be fast?** Hold i..i+2 for each i from 0 to 35,038, so that no entry is known. Calling `suggest_for_total` for each of the 35,040 entries took 16 s in all. Starting from nothing, asking `suggest_for_values` for one measurement, adding it and asking again took 3 s for as many. Neither job is in README.md's table of quadratic ones. One call of `suggest_for_values` with a high limit serves for the second.
