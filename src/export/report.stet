// The words of report.txt, and of the summary on the screen. Nothing is decided here.
part of export

fn report_case(edit report: Text, problem: Problem, case: Size, outcome: Outcome) {
  drawing = problem.cases[case].value
  report.add("Case {case_number(problem, case)}: ")
  match outcome {
    :empty => report.add("left out, because it's empty\n")
    :misfit(reason) => report.add("left out, because the layout {reason}\n")
    :invalid(_, verdicts) => {
      report.add("NOT VALID\n  {invalid_path(problem, case)}\n")
      for verdict in verdicts {
        if verdict.breach is not none { report.add("  Breaks {verdict.label()}\n") }
      }

      report_findings(edit report, drawing, near_misses.find_all(drawing))
    }
    :valid(family) => {
      misses = near_misses.find_all(drawing)
      report.add("valid\n")
      report_family(edit report, problem, case, family, not misses.is_empty())
      report_findings(edit report, drawing, misses)
    }
  }
}

fn report_family(
  edit report: Text,
  problem: Problem,
  case: Size,
  family: Family,
  has_near_misses: Bool,
) {
  report.add("  {valid_path(problem, case, none)}\n")
  for (variation, attempt) in family.attempts {
    match attempt {
      :made(variant) => {
        note = transform_note(variant.transform, has_near_misses)
        report.add("  {valid_path(problem, case, variation)}{note}\n")
      }
      :left_out(omission) =>
        report.add("  no {variation.word} variant: {omission.reason(problem, family)}\n")
    }
  }
}

fn transform_note(transform: Transform, has_near_misses: Bool) -> Text {
  if transform.warp is :shear(shear) { return ", sheared by {shear.factor}" }
  if transform.scale == 1 { return "" }
  loss = if has_near_misses { ", without its near misses" } else { "" }
  ", {transform.scale} times as large{loss}"
}

fn Omission.reason(self, problem: Problem, family: Family) -> Text {
  match self {
    :cannot_enlarge => "it's in one place, or over half as large as the limits"
    :on_one_diagonal(diagonal) => "its vertices are all on one {diagonal.name} diagonal"
    :no_shear_fits => "no shear of 1 or more fits in the limits"
    :same_as(twin) => {
      file = family.files[twin]
      "it would be the same as {valid_name(problem, file.case, file.variation)}"
    }
    :breaks_rectilinear => "it would break Rectilinear"
  }
}

fn report_findings(edit report: Text, drawing: Drawing, misses: [NearMiss]) {
  for found in coincidences.find_all(drawing) { report.add("  {found.label()}\n") }
  for miss in misses { report.add("  {miss.label()}\n") }
}

pub fn Export.summary(self) -> Text {
  "{@valid.size.with_noun("valid test", "valid tests")}, {@invalid.size} invalid, {@left_out} left out"
}
