// Decides which files an export has. There are no ports here.
import ./coincidences
import ./drawing { Drawing }
import ./problem { Problem }
import ./rules { Rules }
import ./variants { Variant, Variation }

pub data TestFile { name: Text, drawing: Drawing }

pub type Export {
  pub readonly rules: Rules,
  pub readonly valid: List<TestFile> = [],
  // Cases that break a promise or the limits, which a validator should reject.
  pub readonly invalid: List<TestFile> = [],
  // How many cases have no file at all.
  pub readonly left_out: Size = 0,
  pub readonly report: Text = "",
}
  // A case that breaks a declared promise, or leaves the limits, is never exported as valid.
  claim every file in @valid { @rules.allow(file.drawing) }
  // Nor is a good case passed off as one that a validator should reject.
  claim every file in @invalid { not @rules.allow(file.drawing) }

pub fn Export.of(problem: Problem) -> Export {
  claim result.rules == problem.rules
  claim every case in problem.cases { result.has_if_valid(case.value) }

  var export = Export { rules: problem.rules }

  // Names are padded, so that they sort in the order of the cases.
  digits = max("{problem.cases.size}".size, 2)
  for index, case in problem.cases { export.add_case((index + 1).zero_pad(digits), case.value) }
  export
}

spec fn Export.has_if_valid(self, drawing: Drawing) -> Bool {
  drawing.all_places().is_empty()
    or not @rules.allow(drawing)
    or any file in @valid { file.drawing == drawing }
}

fn Export.add_case(edit self, number: Str, drawing: Drawing) {
  claim @rules == old @rules and (old @valid).is_prefix_of(@valid)
  claim @has_if_valid(drawing)

  if drawing.places().is_empty() { return @leave_out(number, "it's empty") }
  if @rules.layout.mismatch(drawing) is some(reason) {
    return @leave_out(number, "the layout {reason}")
  }

  verdicts = @rules.judge(drawing)
  if rules.are_all_kept(verdicts) {
    (files, notes) = family(@rules, number, drawing)
    @report.add("Case {number}: valid\n{notes}")
    @valid.append(files)
  } else {
    @report.add("Case {number}: NOT VALID\n  invalid/{number}.in\n")
    for verdict in verdicts {
      if verdict.breach is not none { @report.add("  Breaks {verdict.label()}\n") }
    }

    @invalid.push(TestFile { name: "{number}.in", drawing })
  }

  for found in coincidences.find_all(drawing) { @report.add("  {found.label()}\n") }
}

fn Export.leave_out(edit self, number: Str, reason: Str) {
  @report.add("Case {number}: left out, because {reason}\n")
  @left_out += 1
}

// Returns a valid case's own file, and then one for each variant that's different. The text is
// their lines of the report.
fn family(declared: Rules, number: Str, original: Drawing) -> (List<TestFile>, Text) {
  proved require declared.allow(original)
  claim result.0.size > 0 and result.0[0].drawing == original
  claim every file in result.0 { declared.allow(file.drawing) }

  var files: List<TestFile> = [TestFile { name: "{number}-original.in", drawing: original }]
  var report = "  valid/{files[0].name}\n"
  for variation in Variation.all {
    match vary(declared, original, variation, files) {
      :skipped(reason) => report.add("  no {variation.word} variant: {reason}\n")
      :made(variant) => {
        name = "{number}-{variation.word}.in"
        report.add("  valid/{name}{scale_note(variant.transform.scale)}\n")
        files.push(TestFile { name, drawing: variant.drawing })
      }
    }
  }

  (files, report)
}

type Attempt = made(Variant) | skipped(reason: Text)

fn vary(declared: Rules, original: Drawing, variation: Variation, earlier: [TestFile]) -> Attempt {
  proved require declared.allow(original)
  claim if result is :made(variant) { declared.allow(variant.drawing) }

  variant = variants.variant_of(original, variation, declared.limits)
    else return :skipped("it's in one place, or over half as large as the limits")
  if earlier.first_where(file => file.drawing == variant.drawing) is some(twin) {
    return :skipped("it would be the same as {twin.name}")
  }

  // Every promise so far survives a transform. This stops a later one that doesn't.
  if not rules.are_all_kept(declared.judge(variant.drawing)) { panic("a variant broke a promise") }
  :made(variant)
}

fn scale_note(scale: Int) -> Text {
  if scale > 1 { ", {scale} times as large" } else { "" }
}

// Each file's path within the export's folder, and its contents.
pub fn Export.files(self) -> List<(Text, Text)> {
  var files: List<(Text, Text)> = [("report.txt", @report)]
  for file in @valid {
    files.push(("valid/{file.name}", @rules.layout.file_text(file.drawing)))
  }

  for file in @invalid {
    files.push(("invalid/{file.name}", @rules.layout.file_text(file.drawing)))
  }

  files
}

pub fn Export.summary(self) -> Text {
  "{@valid.size.with_noun("valid test", "valid tests")}, {@invalid.size} invalid, {@left_out} left out"
}
