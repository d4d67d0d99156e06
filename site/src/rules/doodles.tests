// How maps cool that nobody would paint on purpose.
import random
import ./cooling { Cooling, cool }
import ./division { Division }
import ./drawn { patches_of }
import ./expectations { expect_replay_allowed }
import ./painting { Painting }
import ./pieces { Owner, max_provinces, owner_count, sea }
import ./point { Point, map_middle }
import ./survey { holdings }
import ./world { Least, Recipe, Total }

data Scribble { province: u8, from: (u8, u8), to: (u8, u8), radius: u8 }

fn place(spot: (u8, u8)) -> Point { Point { x: F64(spot.0) * 3.8, y: F64(spot.1) * 2.6 } }

test "any scribble cools, and just the painted provinces are on the board" (
  scribbles: List<Scribble>,
  people: [u32; 6],
  extra: u8,
  least: Least,
) {
  set_time_limit(120s)
  var painting = Painting.blank()
  for it in scribbles {
    painting.stroke(place(it.from), place(it.to), 4.0 + F64(it.radius), it.province % 7)
  }

  census = List.filled_by(owner_count, id => {
    if id != sea and painting.cells.has(id) { Size(people[id - 1]) } else { 0 }
  })

  cooling = cool(Recipe { painting, census, total: 50 + Int(extra), least }) else return
  for id in 1..=max_provinces {
    expect cooling.settled.owners().has(id) == painting.cells.has(id)
  }
}

type Shape = speck | specks | stripes | rings | confetti | cornered

fn awkward_map(shape: Shape) -> Painting {
  Painting.of(point => {
    (x, y) = (point.x.to_int_clamped(), point.y.to_int_clamped())
    from_middle = point.distance_to(map_middle).to_int_clamped()
    Owner(match shape {
      :speck => if x < 30 and y < 30 { 1 } else { sea }
      :specks => if (x + 80) % 160 < 10 and (y + 80) % 165 < 10 {
        1 + x / 160 + y / 165 * 6
      } else {
        sea
      }
      :stripes => 1 + x / 41
      :rings => if from_middle < 312 { 1 + from_middle / 13 } else { sea }
      :confetti => (x / 25 * 7 + (y / 25).pow(2) * 11) % 25
      :cornered => if x < 144 and y < 96 { 1 + x / 24 + y / 24 * 6 } else { sea }
    })
  })
}

test "an awkward map meets its targets, even if nearly everyone lives in one province" {
  (painting, total) = (awkward_map(each(Shape.all)), Total(each(50, 400)))
  census = List.filled_by(owner_count, id => {
    Size(if id == sea or not painting.cells.has(id) { 0 } else if id == 1 { 1000 } else { 1 })
  })

  cooling =
    cool(Recipe { painting, census, total, least: each(0, 10) }) else panic("nobody lives there")
  expect_replay_allowed(cooling)
  held = holdings(cooling.settled.owners())
  for id in 1..=max_provinces {
    if census[id] > 0 { expect held[id] == max(cooling.targets[id], 1) }
  }
}

// Up to 24 provinces in dabs and streaks, with very uneven populations.
pub fn doodle(seed: Int) -> Recipe {
  var rng = random.new(seed), painting = Painting.blank()
  count = 2 + rng.below(23)
  if rng.below(3) == 0 { painting.fill(map_middle, 1) }
  spread = [1.0, 1.0, 0.3][rng.below(3)]
  for i in 0..count * (1 + rng.below(3)) {
    from = Point { x: 960.0 * rng.float(), y: 660.0 * rng.float() } * spread
    heading = Point { x: rng.float() - 0.5, y: rng.float() - 0.5 }
    to = from + heading * [0.0, 200.0, 900.0][rng.below(3)]
    painting.stroke(from, to, 6.0 + 64.0 * rng.float() * rng.float(), Owner(1 + i % count))
  }

  digits = [1.0, 3.0, 6.0, 10.0][rng.below(4)]
  census = List.filled_by(owner_count, id => {
    is_painted = id != sea and painting.cells.has(id)
    Size(if is_painted { 10.0.pow(1.0 + digits * rng.float()).to_int_clamped() } else { 0 })
  })

  Recipe { painting, census, total: Total([50, 100, 60, 80, 150][rng.below(5)]), least: 0 }
}

pub fn cool_doodle(seed: Int) -> Cooling { cool(doodle(seed)) else panic("nobody lives there") }

// In the second, a province is walled in until a border has been mended. The first showed the same
// fault in an earlier version.
test "a province that mending sets free goes on to its target" {
  cooling = cool_doodle(each(1150, 9401))
  held = holdings(cooling.settled.owners())
  expect held[5] == cooling.targets[5]
}

test "a province that's stuck doesn't keep the others from their targets" {
  // In the first, it was only stuck in an earlier version.
  (seed, stuck) = each((4240, 10), (478, 7), (1143, 13))
  cooling = cool_doodle(seed)
  held = holdings(cooling.settled.owners())
  for id in 1..=max_provinces {
    if id != stuck and held[id] > 0 { expect held[id] == max(cooling.targets[id], 1) }
  }

  if seed == 4240 { expect held[1..3] == cooling.targets[1..3] }
}

test "any doodle has a patch for each piece that stays, on both boards" (seed: u32) {
  set_time_limit(120s)
  cooling = cool_doodle(seed)
  dues = Division(doodle(seed).painting, cooling.targets).dues
  for board in [cooling.cracked, cooling.settled] {
    for id in 1..=max_provinces { expect patches_of(board, id).size == dues[id].size }
  }
}
