// Laws about several calls. Each is a function that makes those calls as a user would, and is only
// here for its proof.
import ./totals { Range, ReportId, Sequence }

pub type Change = add(Range, Int, Text) | withdraw(ReportId)

// A withdrawn report's id is never given again, so withdrawing it a second time can't remove
// someone else's report, whatever has happened in between.
pub fn withdraw_twice(edit sequence: Sequence, id: ReportId, changes: [Change]) -> Bool {
  claim result

  if sequence.withdraw(id) is none { return true }
  for change in changes {
    invariant sequence.report(id) is none and id.number <= sequence.ids_given()

    match change {
      :add(range, total, source) => _ = sequence.add(range, total, source) catch _ { continue }
      :withdraw(other) => _ = sequence.withdraw(other)
    }
  }

  sequence.withdraw(id) is none
}

// A withdrawn report no longer counts for anything: every total is what it was before that report
// was added.
pub fn add_and_withdraw(edit sequence: Sequence, range: Range, total: Int, asked: Range) -> Bool {
  claim result

  spec before = sequence
  answer = sequence.total(asked)
  id = sequence.add(range, total, "") catch _ { return sequence.total(asked) == answer }
  _ = sequence.withdraw(id)
  proof sequence.depends_only_on_reports(before, asked)
  sequence.total(asked) == answer
}
