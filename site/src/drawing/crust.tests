import /site/src/rules/pieces { owner_count }
import /site/src/rules/samples { sample_world }
import /site/src/rules/worlds { cooled }

// The sample, in which each province is ten times as tall as its id.
fn raised_columns(degrees: F64) -> List<Hexagon> {
  world = sample_world()
  cooling = cooled(world, total: 150)
  heights = List.filled_by(owner_count, id => 10.0 * F64(id))
  camera = Camera { degrees, squash: 0.5 }
  look = Look { provinces: world.provinces, heights, camera, outlined: none }
  hexagons(cooling, cooling.settled.pieces, look, Progress { position: 4.0 })
}

test "near columns are drawn after far ones, whichever way the map is turned" {
  expect raised_columns(each(-12.0, 100.0, 180.0)).is_sorted_by(it => it.foot.y)
}

test "a column's top is its height above its foot" {
  for it in raised_columns(30.0) {
    expect it.at.distance_to(it.foot - Point { y: 10.0 * F64(it.owner) }) < 0.001
  }
}
