// Finds the reports that could each be the only mistake.
//
// A refused report and its chain form a loop whose amounts don't add up to 0, so the mistake is on
// that loop. The reports that are off it then rule out some of its steps.
part of totals

// A report without which all the others agree, and the total that they then give its range.
pub data Suspect { report: Citation, should_read: i128 }

pub type Diagnosis =
  | all_agree
  // There's at least one. Those that are held come first, in the order that they were added, and
  // then the offered ones, in the order of their list.
  | suspects(List<Suspect>)
  | no_single_mistake

pub Suspect is Shown {
  fn text(self) -> Text { "{@report} should have read {@should_read}" }
}

// Shows a heading, and then each suspect on a line of its own.
pub Diagnosis is Shown {
  fn text(self) -> Text {
    match self {
      :all_agree => "the reports all agree"
      :no_single_mistake => "the reports disagree, and no single mistake accounts for it"
      :suspects(suspects) => {
        var text = "the reports disagree, and these are the suspects"
        for suspect in suspects { text.add("\n  {suspect}") }
        text
      }
    }
  }
}

// Says whether some reports agree with those that are held, and if not, which one of them all may
// be the mistake.
pub fn Sequence.suspects(self, offered: [Offer]) -> Diagnosis {
  steps = @faulty_loop(offered) else return :all_agree
  all = @citations(offered)

  // If the others disagree too, it takes a second mistake.
  others = sequence_off_loop(all, steps) else return :no_single_mistake
  corrections = others.corrections(steps)
  suspects =
    all.filter_map(report => Suspect { report, should_read: try corrections.get(report.origin) })
  if suspects.is_empty() { :no_single_mistake } else { :suspects(suspects) }
}

// Returns a chain that ends where it began and doesn't add up to 0, or none if the reports agree.
fn Sequence.faulty_loop(self, offered: [Offer]) -> List<CitedStep>? {
  var draft = copy self
  _ = draft.add_all(offered) catch conflict {
    return conflict.steps
      + [CitedStep { sign: :minus, report: conflict.refused.cited(conflict.place) }]
  }

  none
}

// Returns the held reports in the order that they were added, and then the offered ones.
fn Sequence.citations(self, offered: [Offer]) -> List<Citation> {
  @reports().map(cite_held) + List.filled_by(offered.size, place => offered[place].cited(place))
}

// Returns a sequence of the reports that aren't on a loop, or none if they disagree.
fn sequence_off_loop(all: [Citation], steps: [CitedStep]) -> Sequence? {
  on_loop = Set.of(steps.map(step => step.report.origin))
  var others = Sequence()
  for report in all {
    if on_loop.has(report.origin) { continue }
    _ = others.add(report.range, report.total, "") catch _ { return none }
  }

  others
}

// Returns what each of a loop's reports should have read, if the rest of the loop agrees with this
// sequence.
fn Sequence.corrections(self, steps: [CitedStep]) -> Map<Origin, i128> {
  excess = steps.sum(step => step.amount())
  var corrections = Map<Origin, i128>()
  for at in steps_to_blame(stretches_of(@groups, steps), excess) {
    CitedStep { sign, report } = steps[at]
    corrections[report.origin] = report.total + if sign is :plus { -excess } else { excess }
  }

  corrections
}

// Some consecutive steps of a loop that begin and end in one group, so that the other reports give
// their total too. The excess is how much more the steps add up to.
data Stretch { first: Int, excess: i128 }

// For each step, returns the longest stretch that ends with it. If there's none, that stretch is
// empty, and its first step is the next one.
fn stretches_of(groups: Groups, steps: [CitedStep]) -> List<Stretch> {
  // Where the loop first comes to each group, and how far its sum is then above the level.
  var arrivals = Map<Group, (Int, i128)>(), stretches = List<Stretch>(), sum = i128(0)
  for at, step in steps {
    _ = arrivals.get_or_insert(groups.group(step.from()), (at, sum - groups.level(step.from())))
    sum += step.amount()
    offset = sum - groups.level(step.to())
    (first, first_offset) = arrivals.get(groups.group(step.to())) else (at + 1, offset)
    stretches.push(Stretch { first, excess: offset - first_offset })
  }

  stretches
}

// Returns the steps that could each be the only wrong one. Every stretch that has such a step has
// all of the loop's excess, and every other stretch has none.
fn steps_to_blame(stretches: [Stretch], excess: i128) -> List<Int> {
  var blamed = List<Int>(), start = 0
  var end = if stretches.find_where(stretch => stretch.excess != 0) is some(at) {
    at + 1
  } else {
    stretches.size
  }

  for at, stretch in reverse stretches {
    if stretch.excess == 0 {
      end = min(end, stretch.first)
    } else if stretch.excess == excess {
      start = max(start, stretch.first)
    } else {
      break
    }

    if start <= at < end { blamed.push(at) }
  }

  blamed
}
