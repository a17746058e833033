import ./geometry { Coordinate, Limits, grid_edge }
import ./samples { Crowded, grazed, points, polygon, square, whole_grid }

fn export_of(declared: Rules, cases: [Drawing]) -> Export {
  Export.of(Problem { rules: declared, cases: cases.map(case => Frozen.of(case)) })
}

test "each case is valid, invalid or left out, and the report says why" {
  declared = Rules {
    limits: Limits { low: 0, high: 10 },
    layout: :polygon,
    promises: [:strictly_convex],
  }

  export = export_of(declared, [
    Drawing { polygons: [square(0, 6)] },
    Drawing { polygons: [polygon([(0, 0), (2, 0), (4, 0), (0, 11)])] },
    Drawing { points: points([(1, 1)]) },
    Drawing {},
  ])

  expect export.summary() == "4 valid tests, 1 invalid, 2 left out"
  expect export.files().has(("valid/01-shifted-high.in", "4\n4 4\n10 4\n10 10\n4 10\n"))
  expect export.files().has(("invalid/02.in", "4\n0 0\n2 0\n4 0\n0 11\n"))
  expect export.report == """
    Case 01: valid
      valid/01-original.in
      no enlarged variant: it's in one place, or over half as large as the limits
      valid/01-shifted-high.in
      no shifted-low variant: it would be the same as 01-original.in
      valid/01-reflected-x.in
      valid/01-reflected-y.in
      no reflected-diagonal variant: it would be the same as 01-original.in
      no sheared-rising variant: no shear of 1 or more fits in the limits
      no sheared-falling variant: no shear of 1 or more fits in the limits
      Parallel: A1-A2 A3-A4
      Parallel: A2-A3 A4-A1
    Case 02: NOT VALID
      invalid/02.in
      Breaks Limits: A4 is outside them
      Breaks Strictly convex: A2 is flat
      In line: A1 A2 A3
    Case 03: left out, because the layout has no room for points
    Case 04: left out, because it's empty

    """
}

test "the report has the near misses last, and says that an enlargement loses them" {
  declared = Rules {
    limits: Limits { low: -100, high: 100 },
    promises: [:convex, :counterclockwise],
  }

  expect export_of(declared, [grazed()]).report == """
    Case 01: valid
      valid/01-original.in
      valid/01-enlarged.in, 16 times as large, without its near misses
      valid/01-shifted-high.in
      valid/01-shifted-low.in
      valid/01-reflected-x.in
      valid/01-reflected-y.in
      valid/01-reflected-diagonal.in
      valid/01-sheared-rising.in, sheared by 14
      valid/01-sheared-falling.in, sheared by 11
      Touch: p1 on A1-A2
      In line: A1 A2 p1
      Near miss: p2 right of A1-A2

    """
}

test "a case with no near misses has none to lose" {
  export = export_of(Rules {}, [Drawing { polygons: [square(0, 10)] }])
  expect export.report.contains("  valid/01-enlarged.in, 200000000 times as large\n")
}

test "an invalid case has no variants, and its near misses are in the report" {
  drawing = Drawing {
    polygons: [polygon([(0, 0), (4, 0), (0, 4)])],
    points: points([(9, 1), (2, -2)]),
  }

  export = export_of(Rules { promises: [:points_inside] }, [drawing])
  expect export.valid.is_empty()
  expect export.report == """
    Case 01: NOT VALID
      invalid/01.in
      Breaks Points inside: p1 isn't inside a polygon
      Near miss: p1 left of A1-A2

    """
}

// The lines of a case's report that are about its shears.
fn shear_lines(drawing: Drawing, limits: Limits) -> List<Text> {
  report = export_of(Rules { limits }, [drawing]).report
  report.lines().filter(line => line.contains("sheared")).map(line => "{line.trim()}")
}

test "the report says why a shear is left out" {
  in_line = Drawing { points: points([(0, 0), (1, 1), (3, 3)]) }
  expect shear_lines(in_line, Limits { low: 0, high: 10 }) == [
    "no sheared-rising variant: its vertices are all on one rising diagonal",
    "valid/01-sheared-falling.in, sheared by 1",
  ]

  expect shear_lines(Drawing { points: points([(0, 0), (0, 1)]) }, Limits { low: 0, high: 1 }) == [
    "valid/01-sheared-rising.in, sheared by 1",
    "no sheared-falling variant: it would be the same as 01-reflected-diagonal.in",
  ]

  huge = Drawing {
    polygons: [polygon([(0, 0), (grid_edge, grid_edge - 1), (0, grid_edge)])],
    points: points([(1, 1), (grid_edge - 1, grid_edge - 2), (2, 2)]),
  }

  expect shear_lines(huge, whole_grid) == [
    "no sheared-rising variant: no shear of 1 or more fits in the limits",
    "no sheared-falling variant: no shear of 1 or more fits in the limits",
  ]
}

test "a square that fills the limits gets no sheared file" {
  export = export_of(Rules { limits: Limits { low: 0, high: 10 } }, [
    Drawing { polygons: [square(0, 10)] },
  ])
  expect export.files().map(file => file.0)
    == ["report.txt", "valid/01-original.in", "valid/01-reflected-x.in", "valid/01-reflected-y.in"]
}

test "any problem can be exported, and no two files share a name" (
  declared: Rules,
  cases: [Crowded; 3],
) {
  names = export_of(declared, cases.map(case => case.drawing())).files().map(file => file.0)
  expect Set.of(names).size == names.size
}

fn rectilinear_within(low: Coordinate, high: Coordinate) -> Rules {
  Rules { limits: Limits { low, high }, promises: [:rectilinear] }
}

fn test_files(declared: Rules, drawing: Drawing) -> List<(Text, Text)> {
  export_of(declared, [drawing]).files().filter(file => file.0 != "report.txt")
}

fn expect_same_files_without_promises(declared: Rules, drawing: Drawing, words: [Str]) {
  files = test_files(declared, drawing)
  expect files.map(file => file.0) == words.map(word => "valid/01-{word}.in")
  expect files == test_files(Rules { ..declared, promises: [] }, drawing)
}

fn room() -> Drawing {
  Drawing {
    polygons: [polygon([(0, 0), (6, 0), (6, 2), (2, 2), (2, 5), (0, 5)])],
    points: points([(1, 3)]),
  }
}

test "a rectilinear case that's too large to shear gets the same files as without the promise" {
  expect_same_files_without_promises(rectilinear_within(0, 6), room(), [
    "original", "shifted-high", "reflected-x", "reflected-y", "reflected-diagonal",
  ])
}

test "points alone get all of their variants under Rectilinear" {
  loose = Drawing { points: points([(0, 0), (1, 2), (5, 3)]) }
  var words = Variation.all.map(variation => variation.word)
  words.insert(0, "original")
  expect_same_files_without_promises(rectilinear_within(-100, 100), loose, words)
}

test "a case with a slanted edge is only exported as invalid" {
  triangle = Drawing { polygons: [polygon([(0, 0), (4, 0), (4, 3)])] }
  declared = rectilinear_within(0, 6)
  expect test_files(declared, triangle) == [("invalid/01.in", "1\n3\n0 0\n4 0\n4 3\n0\n")]
  expect export_of(declared, [triangle]).report.contains("  Breaks Rectilinear: A3-A1 is slanted\n")
}

test "a shear that would break Rectilinear is left out, and the report says so" {
  export = export_of(rectilinear_within(-100, 100), [Drawing { polygons: [square(0, 6)] }])
  expect export.summary() == "6 valid tests, 0 invalid, 0 left out"
  expect export.report == """
    Case 01: valid
      valid/01-original.in
      valid/01-enlarged.in, 33 times as large
      valid/01-shifted-high.in
      valid/01-shifted-low.in
      valid/01-reflected-x.in
      valid/01-reflected-y.in
      no reflected-diagonal variant: it would be the same as 01-original.in
      no sheared-rising variant: it would break Rectilinear
      no sheared-falling variant: it would break Rectilinear
      Parallel: A1-A2 A3-A4
      Parallel: A2-A3 A4-A1

    """
}

test "a shear that slants no edge is still exported under Rectilinear" {
  // An edge of no length stays so, and a shear by 1 lays a vertical edge flat.
  (drawing, high) = each(
    (Drawing { polygons: [polygon([(1, 1), (1, 1), (1, 1)])], points: points([(1, 2)]) }, 100),
    (Drawing { polygons: [polygon([(0, 0), (0, 1), (0, 3)])] }, 5),
  )

  files = test_files(rectilinear_within(0, high), drawing)
  expect files.count(file => file.0.contains("sheared")) == 2
  expect files == test_files(Rules { limits: Limits { low: 0, high } }, drawing)
}

test "Rectilinear costs a valid case just the sheared files that have a slanted edge" (
  crowded: Crowded,
) {
  cases = [crowded.floor_plan()]
  for high in [2, 7, 11, grid_edge] {
    declared = rectilinear_within(-2, high)
    wanted = export_of(Rules { ..declared, promises: [] }, cases).valid.filter(file => {
      sides = file.drawing.edges().map(edge => file.drawing.segment_of(edge))
      file.variation?.is_shear() != true
        or sides.all(side => side.from.x == side.to.x or side.from.y == side.to.y)
    })

    export = export_of(declared, cases)
    expect export.valid == wanted and export.invalid.is_empty()
  }
}

test "a floor plan can be exported under any rules" (declared: Rules, crowded: Crowded) {
  strict = Rules { ..declared, promises: declared.promises + [:rectilinear] }
  for file in export_of(strict, [crowded.floor_plan()]).valid {
    expect rules.are_all_kept(strict.judge(file.drawing))
  }
}
