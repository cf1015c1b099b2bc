// The answers that show how a total follows from the reports.
import printf { replace_control_chars }
import ./report { Range, Step, chain_text }

// A range's total, and the chain of reports that implies it. The chain leads from the range's start
// to its end, and its amounts add up to the total, which may be too large for an Int.
pub data Explanation { range: Range, total: i128, steps: List<Step> }

pub Explanation is Shown {
  fn text(self) -> Text {
    chain_text("{@range} = {@total}", @steps, step => (step.sign, step.report.text()))
  }
}

// Why a report was refused: the others already imply a different total for its range.
pub data Conflict { source: Text, refused_total: Int, implied: Explanation }

pub Conflict is Shown {
  fn text(self) -> Text {
    source = replace_control_chars(@source)
    "{source} reports {@implied.range} = {@refused_total}, but it's already known that {@implied}"
  }
}
