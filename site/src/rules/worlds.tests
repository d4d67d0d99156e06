// Worlds for tests to share, and ways to build them and cool them.
import ./cooling { Cooling, cool }
import ./division { Division }
import ./ledger { targets_for }
import ./painting { Painting }
import ./pieces { Owner, owner_count }
import ./point { Point }
import ./samples { sample_world }
import ./world { People, Province, Total, World }

pub const gull_isle = 8

// The sample has six million people, so each of 600 hexagons stands for 10,000. The exact
// shares are 138.4, 75.6, 42.3, 24.7, 57.1, 64.8, 90.2, 13.5, 28.9, 21.4 and 43.1. Rounding down
// leaves five over, which go to those that end in .5 or more.
pub const sample_targets: List<Int> = [138, 76, 42, 25, 57, 65, 90, 14, 29, 21, 43]

// `total` takes the place of the world's own.
pub fn cooled(take world: World, total: Total? = none) -> Cooling {
  world.total = total else world.total
  cool(world.recipe()) else panic("nobody lives there")
}

// `people` starts with the first province's.
pub fn census_of(people: [Size]) -> List<Size> {
  [Size(0)] + people + List.filled(owner_count - 1 - people.size, Size(0))
}

pub fn division_of(world: World) -> Division {
  Division(world.painting, targets_for(world.recipe()))
}

pub fn blank_sea(provinces: [(Text, People)], total: Total) -> World {
  var world = World()
  for (name, people) in provinces {
    id = world.add_province(name) else panic("there are too many provinces")
    set_people(edit world, id, people)
  }

  world.total = total
  world
}

pub fn set_people(edit world: World, id: Owner, people: People) {
  province = copy (world.province(id) else panic("there's no such province"))
  world.update_province(Province { ..province, people })
}

pub fn paint_disc(edit world: World, id: Owner, radius: Int, x: Int, y: Int) {
  var painting = copy world.painting
  center = Point { x: F64(x), y: F64(y) }
  painting.stroke(center, center, F64(radius), id)
  world.repaint(painting)
}

pub fn paint_box(edit world: World, id: Owner, from: (Int, Int), to: (Int, Int)) {
  painting = Painting.of(point => {
    is_inside = F64(from.0) <= point.x <= F64(to.0) and F64(from.1) <= point.y <= F64(to.1)
    if is_inside { id } else { world.painting.owner_at(point) }
  })

  world.repaint(painting)
}

// The sample, and a speck of Gull Isle that's too small to stay.
pub fn speck_world() -> World {
  var world = sample_world()
  paint_disc(edit world, gull_isle, 7, 900, 600)
  world
}

// The same, with islands in the northeast and the south.
pub fn gull_world() -> World {
  var world = speck_world()
  paint_disc(edit world, gull_isle, 30, 880, 110)
  paint_disc(edit world, gull_isle, 20, 300, 590)
  world
}

// Four boxes side by side.
pub fn stripes_world(people: [People]) -> World {
  names: List<Text> = ["Ash", "Birch", "Cedar", "Dale"]
  var world = blank_sea(List.filled_by(4, i => (names[i], people[i])), 50)
  for i in 0..4 {
    paint_box(edit world, Owner(i + 1), (160 + 160 * i, 180), (320 + 160 * i, 480))
  }

  world
}

pub fn river_world() -> World {
  var world = blank_sea([("Empire", 300_000), ("River", 200_000)], 50)
  paint_box(edit world, 1, (200, 101), (760, 569))
  paint_box(edit world, 2, (200, 361), (760, 439))
  world
}

// Ten equal islands in a row.
pub fn chain_world() -> World {
  var world = blank_sea([("Chain", 100_000)], 100)
  for i in 0..10 { paint_disc(edit world, 1, 25, 75 + 90 * i, 330) }
  world
}

// West has an exclave in the middle of East.
pub fn exclave_world() -> World {
  var world = blank_sea([("West", 100_000), ("East", 100_000)], 200)
  paint_box(edit world, 1, (120, 120), (440, 540))
  paint_box(edit world, 2, (440, 120), (840, 540))
  paint_disc(edit world, 1, 61, 640, 330)
  world
}

// Moat rings an exclave of Empire. The radii go from the outside in.
pub fn moat_world(radii: [Int], people: People, total: Total) -> World {
  var world = blank_sea([("Empire", 1_000_000), ("Moat", people)], total)
  for i, radius in radii { paint_disc(edit world, Owner(1 + i % 2), radius, 480, 330) }
  world
}

// As many provinces, pieces and hexagons as there can be.
pub fn archipelago_world() -> World {
  var world = blank_sea(List.filled(24, (Text(""), People(100_000))), 1500)
  for k in 0..192 {
    paint_disc(edit world, Owner(k % 24 + 1), 18, 75 + 54 * (k % 16), 44 + 52 * (k / 16))
  }

  world
}
