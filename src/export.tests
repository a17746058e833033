import ./geometry { Limits }
import ./samples { Crowded, points, polygon, square }

fn export_of(declared: Rules, cases: [Drawing]) -> Export {
  Export.of(Problem { rules: declared, cases: cases.map(case => Frozen.of(case)) })
}

test "each case is valid, invalid or left out, and the report says why" {
  declared = Rules {
    limits: Limits { low: 0, high: 10 },
    layout: :polygon,
    promises: [:strictly_convex],
  }

  export = export_of(declared, [
    Drawing { polygons: [square(0, 6)] },
    Drawing { polygons: [polygon([(0, 0), (2, 0), (4, 0), (0, 11)])] },
    Drawing { points: points([(1, 1)]) },
    Drawing {},
  ])

  expect export.summary() == "4 valid tests, 1 invalid, 2 left out"
  expect export.files().has(("valid/01-shifted-high.in", "4\n4 4\n10 4\n10 10\n4 10\n"))
  expect export.files().has(("invalid/02.in", "4\n0 0\n2 0\n4 0\n0 11\n"))
  expect export.report == """
    Case 01: valid
      valid/01-original.in
      no enlarged variant: it's in one place, or over half as large as the limits
      valid/01-shifted-high.in
      no shifted-low variant: it would be the same as 01-original.in
      valid/01-reflected-x.in
      valid/01-reflected-y.in
      no reflected-diagonal variant: it would be the same as 01-original.in
      Parallel: A1-A2 A3-A4
      Parallel: A2-A3 A4-A1
    Case 02: NOT VALID
      invalid/02.in
      Breaks Limits: A4 is outside them
      Breaks Strictly convex: A2 is flat
      In line: A1 A2 A3
    Case 03: left out, because the layout has no room for points
    Case 04: left out, because it's empty

    """
}

test "any problem can be exported, and no two files share a name" (
  declared: Rules,
  cases: [Crowded; 3],
) {
  names = export_of(declared, cases.map(case => case.drawing())).files().map(file => file.0)
  expect Set.of(names).size == names.size
}
