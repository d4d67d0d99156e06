// Places on the map, which is a sheet of a fixed size with y pointing down.

pub const map_width = 960.0
pub const map_height = 660.0
pub const map_middle = Point { x: map_width / 2.0, y: map_height / 2.0 }

pub data Point { x: F64 = 0.0, y: F64 = 0.0 }
pub Point is vector

pub fn Point.distance_to(self, other: Point) -> F64 {
  (across, down) = (other.x - @x, other.y - @y)
  (across * across + down * down).sqrt()
}

// The point that's `part` of the way from this one to `other`.
pub fn Point.toward(self, other: Point, part: F64) -> Point {
  Point { x: @x + (other.x - @x) * part, y: @y + (other.y - @y) * part }
}
