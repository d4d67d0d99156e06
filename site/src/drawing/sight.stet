// Finds what's seen at a place in the picture.
import /site/src/rules/pieces { Piece }
import /site/src/rules/point { Point }
import ./crust { Hexagon }

// Rounding mustn't leave a crack between two hexagons that touch.
const overlap = 0.000_001

// The corners of every hexagon's top, as it's drawn, measured from its middle.
pub type Top = List<Point> where it.size == 6

// A column's top, or else one of its walls.
pub data Face { piece: Piece, is_top: Bool }

// `hexagons` run from back to front. It's none for the sea.
pub fn seen_at(hexagons: [Hexagon], top: Top, place: Point) -> Face? {
  reach = (top.map(corner => corner.x).max() else 0.0) + overlap
  for hexagon in reverse hexagons {
    if (place.x - hexagon.at.x).abs() > reach { continue }
    (far, near) = edges_at(top, place.x - hexagon.at.x) else continue
    if hexagon.at.y + far <= place.y <= hexagon.foot.y + near {
      return Face { piece: hexagon.piece, is_top: place.y <= hexagon.at.y + near }
    }
  }

  none
}

// Where an upright line at `x` crosses the top's far edge and its near one.
fn edges_at(top: Top, x: F64) -> (F64, F64)? {
  var far: F64? = none, near: F64? = none
  for side in 0..6 {
    (from, to) = (top[side] * (1.0 + overlap), top[(side + 1) % 6] * (1.0 + overlap))
    if (from.x <= x) == (to.x <= x) { continue }
    y = from.toward(to, (x - from.x) / (to.x - from.x)).y
    if from.x < to.x { far = y } else { near = y }
  }

  (try far, try near)
}
