// Turns saved text back into a sequence.
part of totals

// Makes a sequence from a text that `save` returned. It fails at the first line that isn't in the
// layout, otherwise at the first report that contradicts those above it, and otherwise at the end
// line if its checksum doesn't match.
pub fn Sequence.load(text: Str) -> Sequence fails LoadError {
  claim never panics except [worn_out]
  claim every original: Sequence {
    if original.is_saved_as(text) { succeeds and result.holds_the_same_as(original) }
  } by {
    original.is_consistent()
  }

  claim if succeeds { has_end_line(text) }
  claim if is_unlike_its_checksum(text) { fails }

  lines = Lines(text)
  Contents { layout, saved, checksum } = read_contents(lines)
  sequence = restore(saved)
  if not has_right_checksum(lines.all, layout, checksum) {
    fail LoadError { line: lines.all.size, problem: :changed }
  }

  sequence
}

fn restore(take saved: Saved) -> Sequence fails LoadError {
  spec listed = old saved
  proved require has_rising_ids(saved)
  claim if any entries: Entries {
    every report in listed.reports { entries.agree_with(report) }
  } {
    succeeds
  }

  claim if succeeds { result.is_listed_in(listed) }

  Saved { last_id, reports } = take saved
  var ledger = Ledger()
  for at, report in take reports {
    invariant every done in listed.reports[..at] { ledger.report(done.id) == done }
    invariant every _, held in ledger.network.reports { listed.reports[..at].has(held) }
    invariant every entries: Entries {
      if every done in listed.reports { entries.agree_with(done) } { ledger.allows(entries) }
    }

    prove report == listed.reports[at]
      and listed.reports[..at + 1] == listed.reports[..at] + [report]
    ledger.add(report) catch conflict {
      fail LoadError { line: first_report_line + at, problem: :conflict(conflict) }
    }
  }

  Sequence { ledger, last_id }
}
