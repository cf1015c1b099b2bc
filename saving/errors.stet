// The ways that loading can fail.
part of totals

// Why a text couldn't be loaded. Its lines count from 1.
pub data LoadError { line: Int, problem: LoadProblem }

pub type LoadProblem =
  | cut_short
  | bad_heading
  | bad_ids_given
  | bad_report
  | bad_label
  | backward_range(BackwardRange)
  | id_out_of_order(ReportId)
  | id_not_given(ReportId)
  | wrong_count(stated: Int, found: Size)
  | text_after_end
  | conflict(Conflict)
  | changed

pub LoadError is Shown {
  fn text(self) -> Text { "line {@line}: {@problem}" }
}

pub LoadProblem is Shown {
  fn text(self) -> Text {
    match self {
      :cut_short => "the text stops before its end line is complete"
      :bad_heading => "expected the heading \"{Layout.two.heading}\""
      :bad_ids_given => `expected the number of ids given, as in "ids given: 3"`
      :bad_report => `expected a report, as in id 1: 0..7 = 70 "label", or the end line`
      :bad_label => "the label isn't in quotes, or has a bad escape or a stray quotation mark"
      :backward_range(range) => "{range}"
      :id_out_of_order(id) => "id {id.number} is out of order, since ids have to rise from 1"
      :id_not_given(id) => "id {id.number} is above the number of ids given"
      :wrong_count(stated, found) => "the end line says {stated} held, but the text has {found}"
      :text_after_end => "there's more text after the end line"
      :conflict(conflict) => "{conflict}"
      :changed => "the text has been changed since it was saved, as its checksum doesn't match"
    }
  }
}
