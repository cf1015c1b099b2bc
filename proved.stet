// Laws about several calls. Each is a function that makes those calls as a user would, and is only
// here for its proof.
import ./totals { Entries, Offer, Range, ReportId, Sequence }

pub type Change =
  | add(Range, Int, Text)
  | withdraw(ReportId)
  | revise(List<ReportId>, List<Offer>)
  | reload

// A withdrawn report's id is never given again, so withdrawing it a second time can't remove
// someone else's report, whatever has happened in between.
pub fn withdraw_twice(edit sequence: Sequence, id: ReportId, changes: [Change]) -> Bool {
  claim result

  if sequence.withdraw(id) is none { return true }
  for change in changes {
    invariant sequence.report(id) is none and id.number <= sequence.ids_given()

    match change {
      :add(range, total, source) => _ = sequence.add(range, total, source) catch _ { continue }
      :withdraw(other) => _ = sequence.withdraw(other)
      :revise(withdrawn, added) => _ = sequence.revise(withdrawn, added) catch _ { continue }
      :reload => sequence = Sequence.load(sequence.save()) catch _ { return false }
    }
  }

  sequence.withdraw(id) is none
}

// A withdrawn report no longer counts for anything: every total is what it was before that report
// was added.
pub fn add_and_withdraw(edit sequence: Sequence, range: Range, total: Int, asked: Range) -> Bool {
  claim result

  spec before = sequence
  answer = sequence.total(asked)
  id = sequence.add(range, total, "") catch _ { return sequence.total(asked) == answer }
  _ = sequence.withdraw(id)
  proof sequence.depends_only_on_reports(before, asked)
  sequence.total(asked) == answer
}

// A revision that withdraws any one held suspect and adds the offered reports is accepted, and that
// suspect's range then has the total that it should have read.
pub fn correct_suspect(edit sequence: Sequence, offered: [Offer], pick: Int) -> Bool {
  claim result

  :suspects(suspects) = sequence.suspects(offered) else return true
  suspect = suspects.get(pick) else return true
  :held(id) = suspect.report.origin else return true

  _ = sequence.revise([id], offered) catch _ { return false }
  proof forced_total_is_known(sequence, suspect.report.range, suspect.should_read)
  sequence.total(suspect.report.range) == suspect.should_read
}

// Whatever the suggested measurement reads, it's accepted, and the total is then known.
pub fn measure_for_total(edit sequence: Sequence, range: Range, reading: Int) -> Bool {
  claim result

  spec before = sequence
  if sequence.suggest_for_total(range) is some(suggestion) {
    _ = sequence.add(suggestion, reading, "") catch _ { return false }
    proof settled_total_is_known(before, sequence, [suggestion], [reading], range)
  }

  sequence.total(range) is not none
}

// Whatever the suggested measurements read, each is still unknown when its turn comes, and is
// accepted. Unless the limit cut the list short, every entry is then known.
pub fn measure_for_values(
  edit sequence: Sequence,
  range: Range,
  readings: List<Int>,
  index: Int,
) -> Bool {
  require range.start <= index < range.end
  claim result

  spec before = sequence
  suggestions = sequence.suggest_for_values(range, limit: readings.size)
  for at, suggestion in suggestions {
    // The sequence has learned the readings so far, and nothing else.
    invariant has_measured(before, sequence, suggestions[..at], readings[..at])

    proof next_is_unknown(before, sequence, suggestions, readings[..suggestions.size], at)
    if sequence.total(suggestion) is not none { return false }
    _ = sequence.add(suggestion, readings[at], "") catch _ { return false }
  }

  if suggestions.size == readings.size { return true }
  proof settled_total_is_known(before, sequence, suggestions, readings[..suggestions.size], Range {
    start: index,
    end: index + 1,
  })

  sequence.value(index) is not none
}

// Saved text always loads, with every held report under its own id and no others, and so with the
// same totals.
pub fn save_and_load(sequence: Sequence, id: ReportId, asked: Range) -> Bool {
  claim result

  loaded = Sequence.load(sequence.save()) catch _ { return false }
  proof loaded.depends_only_on_reports(sequence, asked)
  loaded.report(id) == sequence.report(id) and loaded.total(asked) == sequence.total(asked)
}

// Text that's been cut short never loads, unless it has only lost its final line break. Then it
// loads with nothing missing.
pub fn load_cut_text(sequence: Sequence, cut: Str, id: ReportId) -> Bool {
  claim result

  text = sequence.save()
  if not text.starts_with(cut) { return true }
  is_too_short = cut.size < text.size - 1
  proof sequence.needs_no_final_break(text)
  proof if is_too_short { sequence.cut_loses_end_line(text, cut.size) }
  loaded = Sequence.load(cut) catch _ { return is_too_short }
  not is_too_short and loaded.report(id) == sequence.report(id)
}

// Saved text never loads once one byte of a line above its end line has been replaced. A carriage
// return is left out, since one can be a part of a line break.
pub fn load_changed_text(sequence: Sequence, changed: Str, at: Size) -> Bool {
  claim result

  text = sequence.save()
  if changed.size != text.size or at >= text.size { return true }
  is_above_end_line = text[at] != '\n' and text.bytes[at..text.size - 1].has('\n')
  is_replaced = changed[at] != text[at] and changed[at] != '\r'
  is_alone = every other in 0..text.size { other == at or changed[other] == text[other] }
  if not (is_above_end_line and is_replaced and is_alone) { return true }

  proof sequence.checksum_shows_change(text, at, changed[at])
  _ = Sequence.load(changed) catch _ { return true }
  false
}

// Whether a sequence knows what it did before, and these readings, and nothing more.
spec fn has_measured(before: Sequence, after: Sequence, ranges: [Range], readings: [Int]) -> Bool {
  every entries: Entries {
    after.allows(entries) == (before.allows(entries) and entries.reads(ranges, readings))
  }
}

proof fn forced_total_is_known(sequence: Sequence, range: Range, total: Int) {
  require every entries: Entries {
    if sequence.allows(entries) { entries.total(range) == total }
  }

  claim sequence.total(range) is some(known) and known == total

  sequence.is_consistent()
}

proof fn settled_total_is_known(
  before: Sequence,
  after: Sequence,
  ranges: [Range],
  readings: [Int],
  range: Range,
) {
  require has_measured(before, after, ranges, readings), before.is_settled_by(range, ranges)
  claim after.total(range) is not none

  prove if after.total(range) is none {
    (any entries: Entries { after.allows(entries) and entries.total(range) == 0 })
      and any entries: Entries { after.allows(entries) and entries.total(range) == 1 }
  }
}

proof fn next_is_unknown(
  before: Sequence,
  after: Sequence,
  ranges: [Range],
  readings: List<Int>,
  at: Int,
) {
  require 0 <= at < ranges.size, readings.size == ranges.size, before.leaves_open(ranges)
  require has_measured(before, after, ranges[..at], readings[..at])
  claim after.total(ranges[at]) is none

  spec (low, high) = (readings.with_item_at(at, 0), readings.with_item_at(at, 1))
  prove any entries: Entries { before.allows(entries) and entries.reads(ranges, low) }
  prove any entries: Entries { before.allows(entries) and entries.reads(ranges, high) }
}
