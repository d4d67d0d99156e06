// Looks at the map from overhead, or from an angle once the columns have risen.
import /site/src/rules/point { Point, map_height, map_middle, map_width }

const lowest_squash = 0.68
const closest_zoom = 1.35
const margin = 44.0

// The ground is turned by `degrees` about its middle, squashed from top to bottom, zoomed and then
// shifted. Heights go straight up the screen.
pub data Camera { degrees: F64 = 0.0, squash: F64 = 1.0, zoom: F64 = 1.0, shift: Point = Point {} }

pub data Pillar { foot: Point, height: F64 }

// The angled view in which all the pillars fit.
pub fn Camera.framing(pillars: [Pillar], degrees: F64) -> Camera {
  angled = Camera { degrees, squash: lowest_squash }
  ends = angled.ends_of(pillars)
  var low = ends.first() else return angled
  var high = low
  for end in ends {
    low = Point { x: min(low.x, end.x), y: min(low.y, end.y) }
    high = Point { x: max(high.x, end.x), y: max(high.y, end.y) }
  }

  size = high - low + Point { x: margin, y: margin } * 2.0
  zoom = min(min(map_width / size.x, map_height / size.y), closest_zoom)
  Camera { ..angled, zoom, shift: (map_middle - low.toward(high, 0.5)) * zoom }
}

// The same view, drawn back only if that's needed to show these pillars, which are `width` across.
pub fn Camera.widened_for(self, pillars: [Pillar], width: F64) -> Camera {
  radius = min(width / 3.0.sqrt(), margin) * @zoom
  var scale = 1.0
  for end in @ends_of(pillars) {
    offset = end - map_middle
    scale = min(scale, map_middle.x / (offset.x.abs() + radius))
    scale = min(scale, map_middle.y / (offset.y.abs() + radius * @squash))
  }

  Camera { ..self, zoom: @zoom * scale, shift: @shift * scale }
}

fn Camera.ends_of(self, pillars: [Pillar]) -> List<Point> {
  pillars.flat_map(it => [@project(it.foot, 0.0), @project(it.foot, it.height)])
}

// The view that's `part` of the way here from overhead.
pub fn Camera.approach(self, part: F64) -> Camera {
  Camera {
    degrees: @degrees * part,
    squash: 1.0 + (@squash - 1.0) * part,
    zoom: 1.0 + (@zoom - 1.0) * part,
    shift: @shift * part,
  }
}

// How a step along the ground looks.
pub fn Camera.direction(self, step: Point) -> Point {
  (cos, sin) = (@degrees.to_radians().cos(), @degrees.to_radians().sin())
  Point { x: step.x * cos - step.y * sin, y: (step.x * sin + step.y * cos) * @squash } * @zoom
}

pub fn Camera.project(self, place: Point, height: F64) -> Point {
  @direction(place - map_middle) + map_middle + @shift - Point { y: height * @zoom }
}

// The same as `project` at a height of zero, as an SVG transform.
pub fn Camera.ground_transform(self) -> Text {
  (east, south) = (@direction(Point { x: 1.0 }), @direction(Point { y: 1.0 }))
  origin = @project(Point {}, 0.0)
  "matrix({east.x} {east.y} {south.x} {south.y} {origin.x} {origin.y})"
}
