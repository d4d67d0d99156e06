import ./painting { sheet }
import ./pieces { is_whole, undivided }

test "every province of the sample is painted and peopled" {
  world = sample_world()
  expect world.provinces.size == 11 and world.census().sum() == 6_000_000
}

test "every province of a random world is painted, and has a name of its own" {
  world = random_world(each(0..6))
  census = world.census()
  expect world.provinces.size >= 5 and world.provinces.all(province => census[province.id] > 0)
  expect Set.of(world.provinces.map(province => province.name)).size == world.provinces.size
}

expect random_world(1) == random_world(1) and random_world(1) != random_world(2)

test "every province of the sample or of a random world is painted in one piece" {
  for world in [sample_world(), random_world(1)] {
    expect world.provinces.all(
      province => is_whole(sheet, undivided(world.painting.cells), province.id)
    )
  }
}
