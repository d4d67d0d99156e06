import ./point { map_middle }

fn at(x: F64, y: F64) -> Point { Point { x, y } }

test "a stroke covers all that the brush passes over, and no more" {
  var painting = Painting.blank()
  painting.stroke(at(100.0, 300.0), at(500.0, 300.0), 20.0, 3)
  for inside in [at(85.0, 300.0), at(300.0, 315.0), at(515.0, 300.0)] {
    expect painting.owner_at(inside) == 3
  }

  for outside in [at(75.0, 300.0), at(300.0, 325.0), at(525.0, 300.0)] {
    expect painting.owner_at(outside) == sea
  }
}

test "a stroke that runs off the map leaves the rim as sea" {
  var painting = Painting.blank()
  painting.stroke(at(-500.0, 300.0), at(2000.0, 300.0), 5000.0, 1)
  for cell, owner in painting.cells { expect (owner == 1) == sheet.is_inside_rim(cell) }
}

test "a fill changes one patch, and not another of the same color" {
  var painting = Painting.blank()
  painting.stroke(at(100.0, 100.0), at(100.0, 100.0), 30.0, 1)
  painting.stroke(at(400.0, 100.0), at(400.0, 100.0), 30.0, 1)
  painting.fill(at(100.0, 100.0), 2)
  expect painting.owner_at(at(120.0, 100.0)) == 2
  expect painting.owner_at(at(400.0, 100.0)) == 1
  expect painting.owner_at(at(250.0, 100.0)) == sea
}

test "a dab covers just the cells within its radius" (x: u8, y: u8, radius: u8) {
  (middle, reach) = (at(4.1 * F64(x), 2.7 * F64(y)), F64(radius) + 0.01)
  var painting = Painting.blank()
  painting.stroke(middle, middle, reach, 1)
  expect painting == Painting.of(point => if point.distance_to(middle) <= reach { 1 } else { sea })
}

test "a fill stays in a corner that's been fenced off" {
  var painting = Painting.blank()
  painting.stroke(at(350.0, -50.0), at(-50.0, 350.0), 20.0, 1)
  painting.fill(at(60.0, 60.0), 2)
  expect painting.owner_at(at(150.0, 30.0)) == 2 and painting.owner_at(at(600.0, 400.0)) == sea
}

test "a fill takes all of its side of any line across the map, and none of the other" (
  degrees: u8,
  offset: i8,
  ground: Bool,
) {
  across = at(F64(degrees).to_radians().cos(), F64(degrees).to_radians().sin())
  beneath: Owner = if ground { 3 } else { sea }
  middle = map_middle + across * F64(offset)
  var painting =
    Painting.of(point => if distance_past(point, middle, across).abs() < 8.0 { 1 } else { beneath })
  painting.fill(middle + across * 50.0, 2)
  expect painting == Painting.of(point => {
    distance = distance_past(point, middle, across)
    if distance.abs() < 8.0 { 1 } else if distance > 0.0 { 2 } else { beneath }
  })
}

fn distance_past(point: Point, start: Point, heading: Point) -> F64 {
  (point.x - start.x) * heading.x + (point.y - start.y) * heading.y
}
