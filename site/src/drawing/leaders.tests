import random
import /site/src/helpers { points_in }
import /site/src/rules/pieces { owner_count }
import /site/src/rules/samples { random_world }
import /site/src/rules/worlds { cooled }
import ./camera { Camera }
import ./columns { top_corners }
import ./crust { Look, hexagons }
import ./lettering { usual_size }
import ./timeline { Progress }

// A ray that starts inside a polygon crosses its sides an odd number of times.
fn is_inside(path: Str, place: Point) -> Bool {
  var crossings = 0
  points = points_in(path)
  for i, a in points {
    b = points[(i + 1) % points.size]
    if (a.y > place.y) == (b.y > place.y) { continue }
    if place.x < a.x + (place.y - a.y) / (b.y - a.y) * (b.x - a.x) { crossings += 1 }
  }

  crossings % 2 == 1
}

// A slow model, which paints each path in its turn.
fn painted_at(drawn: [Hexagon], place: Point) -> Face? {
  var face: Face? = none
  for it in drawn {
    if (it.at.x - place.x).abs() > 100.0 { continue }
    is_top = is_inside(it.top, place - it.at)
    if is_top or it.walls.any(wall => is_inside(wall.path, place - it.at)) {
      face = Face { piece: it.piece, is_top }
    }
  }

  face
}

// Paths are rounded to a tenth, so this gives what's painted that near.
fn painted_near(drawn: [Hexagon], place: Point) -> List<Face?> {
  [(0.0, 0.0), (0.1, 0.1), (0.1, -0.1), (-0.1, 0.1), (-0.1, -0.1)].map(((x, y)) => {
    painted_at(drawn, place + Point { x, y })
  })
}

test "a label anywhere has a line just if it's off its province, to a top that's in view" (
  seed: u16,
  is_raised: Bool,
) {
  set_time_limit(120s)
  var rng = random.new(seed)
  world = random_world(seed)
  cooling = cooled(world, total: 80)
  heights = List.filled_by(owner_count, id => if is_raised and id > 0 {
    38.0 * F64(rng.below(4))
  } else {
    0.0
  })

  camera = if is_raised {
    Camera { degrees: 360.0 * rng.float(), squash: 0.68, zoom: 1.2 }
  } else {
    Camera {}
  }

  look = Look { provinces: world.provinces, heights, camera, outlined: none }
  drawn = hexagons(cooling, cooling.settled.pieces, look, Progress { position: 4.0 })

  // Each is somewhere near one of its own hexagons.
  labels = world.provinces.filter_map(province => {
    near = try drawn.first_where(it => it.piece == province.id)
    at = near.at + Point { x: rng.float() - 0.5, y: rng.float() - 0.3 } * 120.0
    Label(province.id, province.name, 0, at, usual_size)
  })

  top = top_corners(camera, cooling.settled.grid.spacing())
  layout = Layout {
    hexagons: drawn,
    top,
    labels,
    size: usual_size,
    key: KeyRoom { width: 250, height: 48 },
  }

  for label in labels {
    (middle, own_top) =
      (Point { x: F64(label.x), y: F64(label.y) }, Face { piece: label.piece, is_top: true })
    found = layout.leader_for(label)
    expect painted_near(drawn, middle).any(face => (face?.piece == label.piece) == (found is none))
    leader = found else continue
    own = drawn.filter(it => it.piece == label.piece)
    expect leader.from == middle and own.any(it => is_inside(it.top, leader.to - it.at))
    if own.any(it => painted_near(drawn, it.at).all(face => face == own_top)) {
      expect painted_near(drawn, leader.to).has(own_top)
    }
  }
}
