// Works out how each hexagon looks at a point on the timeline.
import colors { Color }
import /site/src/rules/cooling { Cooling }
import /site/src/rules/grid { corners }
import /site/src/rules/pieces { Owner, sea }
import /site/src/rules/point { Point, map_middle }
import /site/src/rules/survey { owner_count }
import /site/src/rules/world { Province }
import ./outline { line_through, polygon }
import ./timeline { Progress, ramp }
import ./tints

// `top` and `rim` are SVG path data, measured from `at`. The rim is the sides that are on a border.
pub data Hexagon {
  key cell: Size,
  owner: Owner,
  at: Point,
  color: Color,
  opacity: F64,
  top: Text,
  rim: Text,
}

pub fn hexagons(
  cooling: Cooling,
  owners: [Owner],
  provinces: [Province],
  progress: Progress,
) -> List<Hexagon> {
  grid = cooling.cracked.grid
  points = corners.map(corner => corner * grid.spacing())
  (top, sides) = (
    polygon(points),
    List.filled_by(6, side => { line_through([points[side], points[(side + 1) % 6]]) }),
  )

  var colors_by_id = List.filled(owner_count, tints.crust)
  for province in provinces { colors_by_id[province.id] = province.color }
  heats = trade_heats(cooling, progress)

  var drawn = List<Hexagon>()
  for cell, owner in owners {
    if owner == sea { continue }
    at = grid.center(cell)
    age = crack_age(cell, at, progress)
    if age == 0.0 { continue }
    var rim = ""
    for side in 0..6 {
      if owners[grid.neighbor(cell, side)] != owner { rim.add(sides[side]) }
    }

    cooled = tints.mix(tints.crust, colors_by_id[owner], ramp(age, 0.3, 1.0))
    color = tints.mix(cooled, tints.white_hot, heats[cell])
    drawn.push(Hexagon { cell, owner, at, color, opacity: ramp(age, 0.0, 0.3), top, rim })
  }

  drawn
}

// The cracks run out from the middle of the map, with a ragged front. A hexagon's age is 0 until
// they reach it, and 1 once it has cooled.
fn crack_age(cell: Int, at: Point, progress: Progress) -> F64 {
  raggedness = F64(cell * 7919 % 13) / 13.0
  arrival = 0.45 * ramp(at.distance_to(map_middle), 0.0, 420.0) + 0.1 * raggedness
  ramp(progress.cracking(), arrival, arrival + 0.45)
}

// How hot each cell is from having changed hands.
fn trade_heats(cooling: Cooling, progress: Progress) -> List<F64> {
  var heats = List.filled(cooling.cracked.owners.size, 0.0)
  count = cooling.trades.size
  for index, trade in cooling.trades[..progress.trades_made(count)] {
    heats[trade.cell] = progress.heat_of_trade(index, count)
  }

  heats
}
