// Traces smooth outlines round the painted provinces.
import /site/src/rules/grid { Grid, corners }
import /site/src/rules/pieces { Owner, sea }
import /site/src/rules/point { Point }

const smoothing_passes = 4

// A closed curve. A province has one for each of its pieces, and one for each hole in them.
pub data Outline { owner: Owner, points: List<Point> }

// A corner is pinned if three owners meet there.
data Corner { at: Point, is_pinned: Bool }

pub fn trace_outlines(grid: Grid, owners: [Owner]) -> List<Outline> {
  var outlines = List<Outline>(), is_traced = List.filled(owners.size, false)
  for cell, owner in owners {
    // Every outline has an east side somewhere, so only those need to be looked for.
    if owner == sea or is_traced[cell] or owners[cell + 1] == owner { continue }
    outlines.push(Outline { owner, points: smooth(walk(grid, owners, cell, edit is_traced)) })
  }

  outlines
}

// Walks from a cell's east side with the province on the right, and ticks off the east sides.
fn walk(grid: Grid, owners: [Owner], start: Int, edit is_traced: List<Bool>) -> List<Corner> {
  var passed = List<Corner>(), cell = start, side = 0
  loop {
    if side == 0 { is_traced[cell] = true }
    next_side = (side + 1) % 6
    (across, ahead) = (grid.neighbor(cell, side), grid.neighbor(cell, next_side))
    turns_left = owners[ahead] == owners[cell]
    passed.push(Corner {
      at: grid.center(cell) + corners[next_side] * grid.spacing(),
      is_pinned: not turns_left and owners[ahead] != owners[across],
    })

    (cell, side) = if turns_left { (ahead, (side + 5) % 6) } else { (cell, next_side) }
    if cell == start and side == 0 { return passed }
  }
}

// Pinned corners stay put, so both sides of a border are smoothed into the same curve.
fn smooth(path: [Corner]) -> List<Point> {
  var points = path.map(corner => corner.at)
  for _ in 0..smoothing_passes {
    points = List.filled_by(path.size, i => {
      between = points[(i + path.size - 1) % path.size].toward(points[(i + 1) % path.size], 0.5)
      if path[i].is_pinned { points[i] } else { points[i].toward(between, 0.5) }
    })
  }

  points
}

// SVG path data for a line through the points.
pub fn line_through(points: [Point]) -> Text {
  var path = ""
  for i, point in points {
    path.add("{if i == 0 { "M" } else { "L" }}{point.x.to_fixed(1)} {point.y.to_fixed(1)}")
  }

  path
}

pub fn polygon(points: [Point]) -> Text { line_through(points) + "Z" }
