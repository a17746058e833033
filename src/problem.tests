import ./geometry { grid_edge }
import ./samples { Crowded, square }

test "a problem reads back as it was saved" (rules: Rules, crowded: Crowded) {
  largest = Drawing { polygons: [square(1 - grid_edge, grid_edge)] }
  problem = Problem { rules, cases: [Frozen.of(crowded.drawing()), Frozen.of(largest)] }
  expect json.decode_saved<Problem>(problem.to_json()) == problem
}
