// The shapes of the hexagonal columns. All of a province's are alike, so each shape is worked out
// once, and is measured from the middle of the column's top.
import colors { Color }
import /site/src/rules/board { Board }
import /site/src/rules/grid { Side, corners }
import /site/src/rules/pieces { owner_count, sea }
import /site/src/rules/point { Point }
import /site/src/rules/world { Province }
import ./camera { Camera, Pillar }
import ./outline { line_through, polygon }
import ./sight { Top }
import ./tints

const tallest = 115.0

// Each owner's height, by its id. Heights are in proportion to the figures, starting from zero.
pub fn column_heights(provinces: [Province], held: [Size]) -> List<F64> {
  (on_map, greatest) = (provinces.filter(it => held[it.id] > 0), tallest_figure(provinces, held))
  var heights = List.filled(owner_count, 0.0)
  for province in on_map {
    if greatest > 0.0 { heights[province.id] = province.figure / greatest * tallest }
  }

  heights
}

// A province that isn't painted has no column.
pub fn tallest_figure(provinces: [Province], held: [Size]) -> F64 {
  provinces.filter(it => held[it.id] > 0).map(it => F64(it.figure)).max() else 0.0
}

pub fn pillars_on(board: Board, heights: [F64]) -> List<Pillar> {
  var pillars = List<Pillar>()
  for cell, owner in board.owners() {
    if owner != sea {
      pillars.push(Pillar { foot: board.grid.center(cell), height: heights[owner] })
    }
  }

  pillars
}

pub fn top_corners(camera: Camera, width: F64) -> Top {
  Top(corners.map(corner => camera.direction(corner * width)))
}

pub data Wall { key side: Side, path: Text, color: Color }

// `walls` has only those that face the viewer.
pub data Prism { color: Color, top: Text, sides: List<Text>, walls: List<Wall> }

pub fn Prism.new(camera: Camera, width: F64, height: F64, color: Color) -> Prism {
  points = top_corners(camera, width)
  drop = Point { y: height * camera.zoom }
  var sides = List<Text>(), walls = List<Wall>()
  for side in 0..6 {
    (from, to) = (points[side], points[(side + 1) % 6])
    sides.push(line_through([from, to]))
    if to.x < from.x {
      // The light comes from the left.
      shade = 0.42 + 0.26 * (from.x + to.x) / (width * camera.zoom)
      path = polygon([from, to, to + drop, from + drop])
      walls.push(Wall { side, path, color: tints.mix(color, tints.crust, shade) })
    }
  }

  Prism { color, top: polygon(points), sides, walls }
}
