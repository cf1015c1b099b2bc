// Turns saved text back into a sequence.
part of totals

// Makes a sequence from a text that `save` returned. It fails at the first line that isn't in the
// layout, otherwise at the first report that contradicts those above it, and otherwise at the end
// line if its checksum doesn't match.
pub fn Sequence.load(text: Str) -> Sequence fails LoadError {
  claim never panics except [worn_out]
  claim every original: Sequence {
    if original.is_saved_as(text) { succeeds and result.holds_the_same_as(original) }
  } by {
    original.is_consistent()
  }

  claim if succeeds { has_end_line(text) }
  claim if is_unlike_its_checksum(text) { fails }

  lines = lines_of(text)
  saved = read_lines(lines) catch LoadError(error) { fail allowing_for_cut(text, error) }
  sequence = restore(saved)
  if not has_right_checksum(lines) { fail LoadError { line: lines.size, problem: :changed } }
  sequence
}

fn restore(saved: Saved) -> Sequence fails LoadError {
  proved require has_rising_ids(saved)
  claim if any entries: Entries {
    every report in saved.reports { entries.agree_with(report) }
  } {
    succeeds
  }

  claim if succeeds { result.is_listed_in(saved) }

  var ledger = Ledger()
  for at, report in saved.reports {
    invariant every done in saved.reports[..at] { ledger.report(done.id) == done }
    invariant every _, held in ledger.network.reports { saved.reports[..at].has(held) }

    ledger.add(report) catch conflict {
      fail LoadError { line: first_report_line + at, problem: :conflict(conflict) }
    }
  }

  Sequence { ledger, last_id: saved.last_id }
}
