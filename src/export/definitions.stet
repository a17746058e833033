// What an export is proved to have. These are only used by claims.
part of export

spec fn TestFile.is_from(self, problem: Problem) -> Bool {
  if @case >= problem.cases.size { return false }
  original = problem.cases[@case].value
  can_be_written(problem.rules, original) and match @variation {
    none => @drawing == original
    some(variation) =>
      problem.rules.allow(original) and is_variant(@drawing, original, variation, problem.rules)
  }
}

spec fn can_be_written(declared: Rules, drawing: Drawing) -> Bool {
  not drawing.all_places().is_empty() and declared.layout.fits(drawing)
}

spec fn is_variant(
  drawing: Drawing,
  original: Drawing,
  variation: Variation,
  declared: Rules,
) -> Bool {
  opaque
  any transform: Transform {
    Variant { transform, drawing }.is_of(original, variation, declared.limits)
  }
}

// A case that can be written has its file, and if it's valid, so has each variant that it can have.
spec fn Export.covers(self, case: Int) -> Bool {
  if not (0 <= case < @problem.cases.size) { return false }
  drawing = @problem.cases[case].value
  if not can_be_written(@problem.rules, drawing) { return true }
  if not @problem.rules.allow(drawing) { return has_original(@invalid, case) }
  has_original(@valid, case) and every variation: Variation {
    accounts_for(@valid, case, drawing, variation, @problem.rules)
  }
}

spec fn has_original(files: [TestFile], case: Int) -> Bool {
  any file in files { file.case == case and file.variation is none }
}

// Whether the files have this variant, or there's a good reason why not. Variants that come out the
// same share a file.
spec fn accounts_for(
  files: [TestFile],
  case: Int,
  original: Drawing,
  variation: Variation,
  declared: Rules,
) -> Bool {
  not variants.can_be_made(original, variation, declared.limits)
    or is_slanting_shear(original, variation, declared)
    or any file in files {
      file.case == case and is_variant(file.drawing, original, variation, declared)
    }
}

// Whether Rectilinear is promised, and this variant is a shear that breaks it.
spec fn is_slanting_shear(original: Drawing, variation: Variation, declared: Rules) -> Bool {
  declared.promises.has(:rectilinear) and variation.is_shear() and any drawing: Drawing {
    is_variant(drawing, original, variation, declared)
      and not promises.is_kept(:rectilinear, drawing)
  }
}
