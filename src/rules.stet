// All that a problem asks of its input, and whether a drawing meets it.
import ./drawing { Drawing }
import ./geometry { Limits }
import ./layout { Layout }
import ./promises { Promise }

pub data Rules {
  limits: Limits = Limits { low: -1_000_000_000, high: 1_000_000_000 },
  layout: Layout = :polygons_and_points,
  promises: List<Promise> = [],
}

pub spec fn Rules.allow(self, drawing: Drawing) -> Bool {
  drawing.is_within(@limits)
    and @layout.fits(drawing)
    and every promise in @promises { promises.is_kept(promise, drawing) }
}

// How a drawing fares under one rule.
pub data Verdict { rule: Text, breach: Text? }

// Returns a verdict for the limits, one for the layout, and one for each promise.
pub fn Rules.judge(self, drawing: Drawing) -> List<Verdict> {
  claim never panics except ["deep recursion"]
  claim are_all_kept(result) == @allow(drawing)

  var verdicts: List<Verdict> = [
    Verdict { rule: "Limits", breach: promises.breach_of_limits(@limits, drawing) },
    Verdict { rule: "Layout", breach: @layout.mismatch(drawing) },
  ]

  for promise in @promises {
    verdicts.push(Verdict { rule: promise.title, breach: promises.breach(promise, drawing) })
  }

  verdicts
}

pub fn are_all_kept(verdicts: [Verdict]) -> Bool { verdicts.all(verdict => verdict.breach is none) }

pub fn Verdict.label(self) -> Text {
  if @breach is some(reason) { "{@rule}: {reason}" } else { @rule }
}

// Declares the promise, or withdraws it if it's declared.
pub fn Rules.toggle(edit self, promise: Promise) {
  @promises = Promise.all.filter(other => @promises.has(other) != (other == promise))
}
