// Works out how each hexagon looks at a point on the timeline.
import colors { Color }
import /site/src/rules/cooling { Cooling }
import /site/src/rules/pieces { Owner, Piece, owners_of }
import /site/src/rules/point { Point, map_middle }
import /site/src/rules/world { Province, ProvinceId }
import ./camera { Camera }
import ./columns { Prism, Wall }
import ./timeline { Progress, ramp }
import ./tints

// The texts are SVG path data, measured from `at`. The rim is the sides that are on a border.
pub data Hexagon {
  key cell: Size,
  owner: Owner,
  piece: Piece,
  at: Point,
  foot: Point,
  color: Color,
  opacity: F64,
  top: Text,
  rim: Text,
  outline: Text,
  walls: List<Wall>,
}

// `outlined` is the province to draw a bright line round.
pub data Look { provinces: [Province], heights: [F64], camera: Camera, outlined: ProvinceId? }

// The hexagons from back to front, which is the order to draw them in.
pub fn hexagons(
  cooling: Cooling,
  pieces: [Piece],
  look: Look,
  progress: Progress,
) -> List<Hexagon> {
  (grid, heights, camera) = (cooling.cracked.grid, look.heights, look.camera)
  (owners, heats) = (owners_of(pieces), trade_heats(cooling, progress))
  prisms = Map.of(look.provinces, it => {
    (Owner(it.id), Prism(camera, grid.spacing(), heights[it.id], it.color))
  })

  var drawn = List<Hexagon>()
  for cell, owner in owners {
    prism = prisms.get(owner) else continue
    place = grid.center(cell)
    age = crack_age(cell, place, progress)
    if age == 0.0 { continue }
    ring = List.filled_by(6, side => owners[grid.neighbor(cell, side)])
    cooled = tints.mix(tints.crust, prism.color, ramp(age, 0.3, 1.0) * (1.0 - 0.09 * grain(cell)))
    drawn.push(Hexagon {
      cell,
      owner,
      piece: pieces[cell],
      at: camera.project(place, heights[owner]),
      foot: camera.project(place, 0.0),
      color: tints.mix(cooled, tints.white_hot, heats[cell]),
      opacity: ramp(age, 0.0, 0.3),
      top: prism.top,
      rim: sides_where(prism, ring, neighbor => neighbor != owner),
      outline: sides_where(prism, ring, neighbor => look.is_outlined(owner, neighbor)),
      walls: prism.walls.filter(wall => heights[ring[wall.side]] < heights[owner]),
    })
  }

  drawn.sorted_by(hexagon => hexagon.foot.y)
}

fn sides_where(prism: Prism, ring: [Owner], faces: fn(Owner) -> Bool) -> Text {
  var path = ""
  for side, neighbor in ring {
    if faces(neighbor) { path.add(prism.sides[side]) }
  }

  path
}

// A level neighbor draws the line too, or it would cover half of it.
fn Look.is_outlined(self, owner: Owner, neighbor: Owner) -> Bool {
  owner != neighbor
    and (@outlined == owner or (@outlined == neighbor and @heights[owner] == @heights[neighbor]))
}

// Whether a column stands in front of the point `at`, which is straight above `foot`.
pub fn is_hidden(hexagons: [Hexagon], at: Point, foot: Point, width: F64) -> Bool {
  hexagons.any(
    it => it.foot.y > foot.y and it.at.y < at.y - 4.0 and (it.at.x - at.x).abs() < width / 2.0
  )
}

// The cracks run out from the middle of the map, with a ragged front. A hexagon's age is 0 until
// they reach it, and 1 once it has cooled.
fn crack_age(cell: Int, at: Point, progress: Progress) -> F64 {
  arrival = 0.45 * ramp(at.distance_to(map_middle), 0.0, 420.0) + 0.1 * grain(cell)
  ramp(progress.cracking(), arrival, arrival + 0.45)
}

// A number from 0 to 1 that looks random, so that no two stones are quite alike.
fn grain(cell: Int) -> F64 { F64(cell * cell * 7919 % 101) / 101.0 }

// How hot each cell is from having changed hands.
fn trade_heats(cooling: Cooling, progress: Progress) -> List<F64> {
  var heats = List.filled(cooling.cracked.pieces.size, 0.0)
  count = cooling.trades.size
  for index, trade in cooling.trades[..progress.trades_made(count)] {
    heats[trade.cell] = progress.heat_of_trade(index, count)
  }

  heats
}
