import /site/src/rules/drawn { drawn }

fn outlines_of(picture: Str) -> List<Outline> {
  (grid, owners) = drawn(picture)
  trace_outlines(grid, owners)
}

test "each piece and each hole has an outline" {
  outlines = outlines_of(" a a . a/a b a/ a a")
  expect outlines.map(it => (it.owner, it.points.size)) == [(1, 18), (1, 6), (1, 6), (2, 6)]
}

test "neighbors draw their border in the same place" {
  [west, east] = outlines_of("a a b b/ a a b b/a a b b") else panic("there should be two")

  // The border has five sides, and so six corners.
  expect west.points.count(point => east.points.any(it => it.distance_to(point) < 0.001)) == 6
}

expect polygon([Point { x: 1.0, y: 2.26 }, Point { x: 3.0 }]) == "M1.0 2.3L3.0 0.0Z"
