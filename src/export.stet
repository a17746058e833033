// Decides which files an export has, and export/report.stet puts that in words. There are no ports
// here.
import ./coincidences
import ./drawing { Drawing }
import ./near_misses { NearMiss }
import ./problem { Problem }
import ./promises
import ./rules { Rules, Verdict }
import ./shears { Diagonal }
import ./variants { Transform, Variant, Variation }

part export/definitions, export/report

// A case's own file, or a variant's. `case` is its position in the problem.
pub data TestFile { case: Size, variation: Variation? = none, drawing: Drawing }

pub type Export {
  pub readonly problem: Problem,
  pub readonly valid: List<TestFile> = [],
  // Cases that break a promise or the limits, which a validator should reject.
  pub readonly invalid: List<TestFile> = [],
  // How many cases have no file at all.
  pub readonly left_out: Size = 0,
  pub readonly report: Text = "",
}
  // A case that breaks a declared promise, or leaves the limits, is never exported as valid.
  claim every file in @valid { @problem.rules.allow(file.drawing) }
  // Nor is a good case passed off as one that a validator should reject.
  claim every file in @invalid { not @problem.rules.allow(file.drawing) }
  // Each test is the case that it's named for, or the variant of a valid case that it's named for.
  claim every file in @valid { file.is_from(@problem) }
  claim every file in @invalid { file.is_from(@problem) and file.variation is none }

pub fn Export.of(problem: Problem) -> Export {
  claim result.problem == problem
  claim every case in 0..problem.cases.size { result.covers(case) }

  var export = Export { problem }
  for case in 0..problem.cases.size { export.add_case(case) }

  export
}

fn Export.add_case(edit self, case: Size) {
  require case < @problem.cases.size
  claim @problem == old @problem
  claim (old @valid).is_prefix_of(@valid) and (old @invalid).is_prefix_of(@invalid)
  claim @covers(case)

  outcome = outcome_of(@problem, case)
  report_case(edit @report, @problem, case, outcome)
  match take outcome {
    :valid(family) => @valid.append(family.files)
    :invalid(file, _) => @invalid.push(file)
    :empty | :misfit(_) => @left_out += 1
  }
}

// What becomes of a case.
type Outcome =
  | valid(Family)
  | invalid(TestFile, List<Verdict>)
  // These two get no file. A misfit is one that the layout can't hold.
  | empty
  | misfit(reason: Text)

// A valid case's own file, then those of its variants, and what became of each variation.
data Family { files: List<TestFile>, attempts: List<(Variation, Attempt)> }

type Attempt = made(Variant) | left_out(Omission)

// Every reason for which a valid case can lack a variant.
type Omission =
  | cannot_enlarge
  | on_one_diagonal(Diagonal)
  | no_shear_fits
  // `twin` is the position of an earlier file in the family.
  | same_as(twin: Size)
  | breaks_rectilinear

fn outcome_of(problem: Problem, case: Size) -> Outcome {
  require case < problem.cases.size

  (declared, drawing) = (problem.rules, problem.cases[case].value)
  if drawing.places().is_empty() { return :empty }
  if declared.layout.mismatch(drawing) is some(reason) { return :misfit(reason) }

  verdicts = declared.judge(drawing)
  if rules.are_all_kept(verdicts) { return :valid(family_of(problem, case)) }
  :invalid(TestFile { case, drawing }, verdicts)
}

fn family_of(problem: Problem, case: Size) -> Family {
  require case < problem.cases.size
  proved require problem.rules.allow(problem.cases[case].value)
  proved require can_be_written(problem.rules, problem.cases[case].value)
  claim has_original(result.files, case)
  claim every file in result.files { problem.rules.allow(file.drawing) and file.is_from(problem) }
  claim every variation: Variation {
    accounts_for(result.files, case, problem.cases[case].value, variation, problem.rules)
  }

  original = problem.cases[case].value
  var files: List<TestFile> = [TestFile { case, drawing: original }]
  var attempts = List<(Variation, Attempt)>()
  for at, variation in Variation.all {
    invariant every file in files {
      file.case == case and problem.rules.allow(file.drawing) and file.is_from(problem)
    }

    invariant every done in Variation.all[..at] {
      accounts_for(files, case, original, done, problem.rules)
    }

    attempt = vary(problem.rules, original, variation, files)
    if attempt is :made(variant) {
      files.push(TestFile { case, variation, drawing: variant.drawing })
    }

    attempts.push((variation, attempt))
  }

  Family { files, attempts }
}

// Makes the variant, or says why it's left out.
fn vary(declared: Rules, original: Drawing, variation: Variation, earlier: [TestFile]) -> Attempt {
  proved require declared.allow(original)
  claim match result {
    :made(variant) =>
      declared.allow(variant.drawing) and is_variant(variant.drawing, original, variation, declared)
    :left_out(:cannot_enlarge | :on_one_diagonal(_) | :no_shear_fits) =>
      not variants.can_be_made(original, variation, declared.limits)
    :left_out(:same_as(twin)) =>
      twin < earlier.size and is_variant(earlier[twin].drawing, original, variation, declared)
    :left_out(:breaks_rectilinear) => is_slanting_shear(original, variation, declared)
  }

  variant = variants.variant_of(original, variation, declared.limits) else {
    // A shift or a reflection can always be made, so this is a shear or the enlargement.
    diagonal = variation.diagonal else return :left_out(:cannot_enlarge)
    if diagonal.has_all(original.places()) { return :left_out(:on_one_diagonal(diagonal)) }
    return :left_out(:no_shear_fits)
  }

  if earlier.find_where(file => file.drawing == variant.drawing) is some(twin) {
    return :left_out(:same_as(twin))
  }

  // The other promises are about what touches, lines up, turns or lies inside, which every variant
  // keeps. Only Rectilinear is about the edges' directions, and only a shear can slant an edge, as
  // `keeps_rectilinear` proves. Even a shear may slant none, so its edges decide.
  if variation.is_shear()
      and declared.promises.has(:rectilinear)
      and promises.breach(:rectilinear, variant.drawing) is not none {
    return :left_out(:breaks_rectilinear)
  }

  // So any other breach is a bug, as when a new promise or variation isn't allowed for above.
  if not rules.are_all_kept(declared.judge(variant.drawing)) { panic("a variant broke a promise") }
  :made(variant)
}

// Numbers are padded, so that the files sort in the order of the cases.
fn case_number(problem: Problem, case: Size) -> Text {
  claim parsed_int(result) == case + 1

  (case + 1).zero_pad(max("{problem.cases.size}".size, 2))
}

fn valid_name(problem: Problem, case: Size, variation: Variation?) -> Text {
  "{case_number(problem, case)}-{variation?.word else "original"}.in"
}

fn valid_path(problem: Problem, case: Size, variation: Variation?) -> Text {
  "valid/{valid_name(problem, case, variation)}"
}

fn invalid_path(problem: Problem, case: Size) -> Text { "invalid/{case_number(problem, case)}.in" }

// Each file's path within the export's folder, and its contents.
pub fn Export.files(self) -> List<(Text, Text)> {
  claim result.size == 1 + @valid.size + @invalid.size
  claim result[0].0 == "report.txt" and result[0].1 == @report
  claim every i, file in @valid {
    (path, text) = result[1 + i]
    path == "valid/{case_number(@problem, file.case)}-{file.variation?.word else "original"}.in"
      and text == @problem.rules.layout.spelling(file.drawing)
  }

  claim every i, file in @invalid {
    (path, text) = result[1 + @valid.size + i]
    path == "invalid/{case_number(@problem, file.case)}.in"
      and text == @problem.rules.layout.spelling(file.drawing)
  }

  // Whatever is in valid/ is the text of a drawing that keeps all of the rules.
  claim every (path, text) in result {
    if path.starts_with("valid/") {
      any drawing: Drawing {
        @problem.rules.allow(drawing) and text == @problem.rules.layout.spelling(drawing)
      }
    }
  }

  layout = @problem.rules.layout
  var files: List<(Text, Text)> = [("report.txt", @report)]
  for file in @valid {
    files.push((valid_path(@problem, file.case, file.variation), layout.file_text(file.drawing)))
  }

  for file in @invalid {
    files.push((invalid_path(@problem, file.case), layout.file_text(file.drawing)))
  }

  files
}
