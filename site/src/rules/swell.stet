// Stretches the map like a sheet of molten rock, so that crowded land swells and empty land
// shrinks. Stretching can't part neighbors, so it's a good start for the trades, which make the
// sizes exact.
//
// This is the flow of Gastner, Seguy and More, "Fast flow-based algorithm for creating
// density-equalizing map projections" (2018).
import ./field { Field }
import ./painting { Painting }
import ./pieces { owner_count, sea }
import ./point { Point }
import ./survey { holdings }

const flow_steps = 14

// A full swell would pull empty provinces into threads, so this one stops short.
const strength = 0.7

pub type Swell { density: Field, pressure: Field, mean: F64 }

// How many times more crowded each province is than the land as a whole.
pub fn crowding(painting: Painting, people: [Size]) -> List<F64> {
  areas = holdings(painting.cells)
  average = F64(people.sum()) / F64(max(areas[sea + 1..].sum(), 1))
  List.filled_by(owner_count, id => {
    if people[id] == 0 { 0.0 } else { F64(people[id]) / F64(areas[id]) / average }
  })
}

pub fn Swell.new(painting: Painting, people: [Size]) -> Swell {
  areas = holdings(painting.cells)
  growth = crowding(painting, people).map(it => it.pow(strength).clamp(0.15, 12.0))

  // The land as a whole keeps its area, and so does the sea.
  var swollen_area = 0.0
  for id in sea + 1..owner_count { swollen_area += growth[id] * F64(areas[id]) }
  scale = F64(areas[sea + 1..].sum()) / swollen_area
  density = Field.of(point => {
    owner = painting.owner_at(point)
    if owner == sea { 1.0 } else { growth[owner] * scale }
  })

  Swell { pressure: density.pressure(), mean: density.mean(), density }
}

// Where a place on the painted map ends up.
pub fn Swell.carry(self, painted: Point) -> Point { @drift(painted, 0.0, 1.0) }

// Where a place on the swollen map came from.
pub fn Swell.origin(self, swollen: Point) -> Point { @drift(swollen, 1.0, 0.0) }

// Follows the flow by the midpoint method.
fn Swell.drift(self, start: Point, from_time: F64, to_time: F64) -> Point {
  tick = (to_time - from_time) / F64(flow_steps)
  var point = start
  for step in 0..flow_steps {
    time = from_time + tick * F64(step)
    halfway = point + @velocity(point, time) * (tick / 2.0)
    point += @velocity(halfway, time + tick / 2.0) * tick
  }

  point
}

fn Swell.velocity(self, point: Point, time: F64) -> Point {
  @pressure.downhill(point) / (@density.at(point) * (1.0 - time) + @mean * time)
}
