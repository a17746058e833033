// Decides which files an export has. There are no ports here.
import ./coincidences
import ./drawing { Drawing }
import ./near_misses
import ./problem { Problem }
import ./promises
import ./rules { Rules }
import ./variants { Transform, Variant, Variation }

// A case's own file, or a variant's. `case` is its position in the problem.
pub data TestFile { case: Size, variation: Variation? = none, drawing: Drawing }

pub type Export {
  pub readonly problem: Problem,
  pub readonly valid: List<TestFile> = [],
  // Cases that break a promise or the limits, which a validator should reject.
  pub readonly invalid: List<TestFile> = [],
  // How many cases have no file at all.
  pub readonly left_out: Size = 0,
  pub readonly report: Text = "",
}
  // A case that breaks a declared promise, or leaves the limits, is never exported as valid.
  claim every file in @valid { @problem.rules.allow(file.drawing) }
  // Nor is a good case passed off as one that a validator should reject.
  claim every file in @invalid { not @problem.rules.allow(file.drawing) }
  // Each test is the case that it's named for, or the variant of a valid case that it's named for.
  claim every file in @valid { file.is_from(@problem) }
  claim every file in @invalid { file.is_from(@problem) and file.variation is none }

spec fn TestFile.is_from(self, problem: Problem) -> Bool {
  if @case >= problem.cases.size { return false }
  original = problem.cases[@case].value
  can_be_written(problem.rules, original) and match @variation {
    none => @drawing == original
    some(variation) =>
      problem.rules.allow(original) and is_variant(@drawing, original, variation, problem.rules)
  }
}

spec fn can_be_written(declared: Rules, drawing: Drawing) -> Bool {
  not drawing.all_places().is_empty() and declared.layout.fits(drawing)
}

spec fn is_variant(
  drawing: Drawing,
  original: Drawing,
  variation: Variation,
  declared: Rules,
) -> Bool {
  opaque
  any transform: Transform {
    Variant { transform, drawing }.is_of(original, variation, declared.limits)
  }
}

pub fn Export.of(problem: Problem) -> Export {
  claim result.problem == problem
  claim every case in 0..problem.cases.size { result.covers(case) }

  var export = Export { problem }
  for case in 0..problem.cases.size { export.add_case(case) }

  export
}

// A case that can be written has its file, and if it's valid, so has each variant that it can have.
spec fn Export.covers(self, case: Int) -> Bool {
  if not (0 <= case < @problem.cases.size) { return false }
  drawing = @problem.cases[case].value
  if not can_be_written(@problem.rules, drawing) { return true }
  if not @problem.rules.allow(drawing) { return has_original(@invalid, case) }
  has_original(@valid, case) and every variation: Variation {
    accounts_for(@valid, case, drawing, variation, @problem.rules)
  }
}

spec fn has_original(files: [TestFile], case: Int) -> Bool {
  any file in files { file.case == case and file.variation is none }
}

// Variants that come out the same share a file.
spec fn accounts_for(
  files: [TestFile],
  case: Int,
  original: Drawing,
  variation: Variation,
  declared: Rules,
) -> Bool {
  not variants.can_be_made(original, variation, declared.limits)
    or is_slanting_shear(original, variation, declared)
    or any file in files {
      file.case == case and is_variant(file.drawing, original, variation, declared)
    }
}

// Whether Rectilinear is promised, and this variant is a shear that breaks it.
spec fn is_slanting_shear(original: Drawing, variation: Variation, declared: Rules) -> Bool {
  declared.promises.has(:rectilinear) and variation.is_shear() and any drawing: Drawing {
    is_variant(drawing, original, variation, declared)
      and not promises.is_kept(:rectilinear, drawing)
  }
}

fn Export.add_case(edit self, case: Size) {
  require case < @problem.cases.size
  claim @problem == old @problem
  claim (old @valid).is_prefix_of(@valid) and (old @invalid).is_prefix_of(@invalid)
  claim @covers(case)

  (declared, drawing) = (@problem.rules, @problem.cases[case].value)
  number = case_number(@problem, case)
  if drawing.places().is_empty() { return @leave_out(number, "it's empty") }
  if declared.layout.mismatch(drawing) is some(reason) {
    return @leave_out(number, "the layout {reason}")
  }

  verdicts = declared.judge(drawing)
  misses = near_misses.find_all(drawing)
  if rules.are_all_kept(verdicts) {
    (files, notes) = family(@problem, case, not misses.is_empty())
    @report.add("Case {number}: valid\n{notes}")
    @valid.append(files)
  } else {
    file = TestFile { case, drawing }
    @report.add("Case {number}: NOT VALID\n  {file.invalid_path(@problem)}\n")
    for verdict in verdicts {
      if verdict.breach is not none { @report.add("  Breaks {verdict.label()}\n") }
    }

    @invalid.push(file)
  }

  for found in coincidences.find_all(drawing) { @report.add("  {found.label()}\n") }
  for miss in misses { @report.add("  {miss.label()}\n") }
}

fn Export.leave_out(edit self, number: Str, reason: Str) {
  @report.add("Case {number}: left out, because {reason}\n")
  @left_out += 1
}

// Returns a valid case's own file, and then one for each variant that's different. The text is
// their lines of the report.
fn family(problem: Problem, case: Size, has_near_misses: Bool) -> (List<TestFile>, Text) {
  require case < problem.cases.size
  proved require problem.rules.allow(problem.cases[case].value)
  proved require can_be_written(problem.rules, problem.cases[case].value)
  claim has_original(result.0, case)
  claim every file in result.0 { problem.rules.allow(file.drawing) and file.is_from(problem) }
  claim every variation: Variation {
    accounts_for(result.0, case, problem.cases[case].value, variation, problem.rules)
  }

  original = problem.cases[case].value
  var files: List<TestFile> = [TestFile { case, drawing: original }]
  var report = "  {files[0].valid_path(problem)}\n"
  for at, variation in Variation.all {
    invariant every file in files {
      file.case == case and problem.rules.allow(file.drawing) and file.is_from(problem)
    }

    invariant every done in Variation.all[..at] {
      accounts_for(files, case, original, done, problem.rules)
    }

    match vary(problem.rules, original, variation, files) {
      :impossible =>
        report.add("  no {variation.word} variant: {variants.why_not(original, variation)}\n")
      :slanted => report.add("  no {variation.word} variant: it would break Rectilinear\n")
      :same_as(twin) => report.add(
        "  no {variation.word} variant: it would be the same as {files[twin].name(problem)}\n"
      )
      :made(variant) => {
        file = TestFile { case, variation, drawing: variant.drawing }
        note = transform_note(variant.transform, has_near_misses)
        report.add("  {file.valid_path(problem)}{note}\n")
        files.push(file)
      }
    }
  }

  (files, report)
}

type Attempt = made(Variant) | same_as(earlier: Size) | impossible | slanted

fn vary(declared: Rules, original: Drawing, variation: Variation, earlier: [TestFile]) -> Attempt {
  proved require declared.allow(original)
  claim match result {
    :made(variant) =>
      declared.allow(variant.drawing) and is_variant(variant.drawing, original, variation, declared)
    :same_as(twin) =>
      twin < earlier.size and is_variant(earlier[twin].drawing, original, variation, declared)
    :impossible => not variants.can_be_made(original, variation, declared.limits)
    :slanted => is_slanting_shear(original, variation, declared)
  }

  variant = variants.variant_of(original, variation, declared.limits) else return :impossible
  if earlier.find_where(file => file.drawing == variant.drawing) is some(twin) {
    return :same_as(twin)
  }

  if variation.is_shear()
      and declared.promises.has(:rectilinear)
      and promises.breach(:rectilinear, variant.drawing) is not none {
    return :slanted
  }

  // Apart from that, every promise survives a transform. This stops a later one that doesn't.
  if not rules.are_all_kept(declared.judge(variant.drawing)) { panic("a variant broke a promise") }
  :made(variant)
}

fn transform_note(transform: Transform, has_near_misses: Bool) -> Text {
  if transform.warp is :shear(shear) { return ", sheared by {shear.factor}" }
  if transform.scale == 1 { return "" }
  loss = if has_near_misses { ", without its near misses" } else { "" }
  ", {transform.scale} times as large{loss}"
}

// Numbers are padded, so that the files sort in the order of the cases.
fn case_number(problem: Problem, case: Size) -> Text {
  claim parsed_int(result) == case + 1

  (case + 1).zero_pad(max("{problem.cases.size}".size, 2))
}

fn TestFile.name(self, problem: Problem) -> Text {
  "{case_number(problem, @case)}-{@variation?.word else "original"}.in"
}

fn TestFile.valid_path(self, problem: Problem) -> Text { "valid/{@name(problem)}" }

fn TestFile.invalid_path(self, problem: Problem) -> Text {
  "invalid/{case_number(problem, @case)}.in"
}

// Each file's path within the export's folder, and its contents.
pub fn Export.files(self) -> List<(Text, Text)> {
  claim result.size == 1 + @valid.size + @invalid.size
  claim result[0].0 == "report.txt" and result[0].1 == @report
  claim every i, file in @valid {
    (path, text) = result[1 + i]
    path == "valid/{case_number(@problem, file.case)}-{file.variation?.word else "original"}.in"
      and text == @problem.rules.layout.spelling(file.drawing)
  }

  claim every i, file in @invalid {
    (path, text) = result[1 + @valid.size + i]
    path == "invalid/{case_number(@problem, file.case)}.in"
      and text == @problem.rules.layout.spelling(file.drawing)
  }

  // Whatever is in valid/ is the text of a drawing that keeps all of the rules.
  claim every (path, text) in result {
    if path.starts_with("valid/") {
      any drawing: Drawing {
        @problem.rules.allow(drawing) and text == @problem.rules.layout.spelling(drawing)
      }
    }
  }

  layout = @problem.rules.layout
  var files: List<(Text, Text)> = [("report.txt", @report)]
  for file in @valid {
    files.push((file.valid_path(@problem), layout.file_text(file.drawing)))
  }

  for file in @invalid {
    files.push((file.invalid_path(@problem), layout.file_text(file.drawing)))
  }

  files
}

pub fn Export.summary(self) -> Text {
  "{@valid.size.with_noun("valid test", "valid tests")}, {@invalid.size} invalid, {@left_out} left out"
}
