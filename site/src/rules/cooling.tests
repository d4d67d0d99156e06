import random
import ./division { Division }
import ./pieces { Owner, max_provinces, sea }
import ./point { Point, map_middle }
import ./samples { ember_coast, random_world }
import ./survey { holdings }
import ./world { World }
import ./worlds { gull_world, speck_world }

fn cooled(world: World, total: Total) -> Cooling {
  cool(world.painting, world.census(), total) else panic("nobody lives there")
}

fn expect_targets_met(cooling: Cooling) {
  expect holdings(cooling.settled.owners())[1..] == cooling.targets[1..]
}

test "every province of the first world meets its target" {
  expect_targets_met(cooled(ember_coast(), each(150, 600, 1500)))
}

test "so does every province of a random world" {
  expect_targets_met(cooled(random_world(each(1..9)), 400))
}

test "replaying the trades leads from the cracked map to the settled one" {
  cooling = cooled(ember_coast(), 300)
  expect cooling.pieces_after(0) == cooling.cracked.pieces
  expect cooling.pieces_after(cooling.trades.size) == cooling.settled.pieces
}

fn expect_replay_allowed(cooling: Cooling) {
  var board = copy cooling.cracked
  for index, trade in cooling.trades {
    board.trade(trade.cell, trade.taker)
    expect cooling.pieces_after(index + 1) == board.pieces
  }

  expect board == cooling.settled
}

// With few hexagons there are borders to mend, so the search takes trades back.
test "each step of the replay is a board that the rules allow" {
  world = if each(true, false) { ember_coast() } else { random_world(3) }
  expect_replay_allowed(cooled(world, each(50, 300)))
}

test "a map that nobody lives on isn't cooled" {
  expect cool(ember_coast().painting, World().census(), 600) is none
}

data Scribble { province: u8, from: (u8, u8), to: (u8, u8), radius: u8 }

fn place(spot: (u8, u8)) -> Point { Point { x: F64(spot.0) * 3.8, y: F64(spot.1) * 2.6 } }

test "any scribble cools, and just the painted provinces are on the board" (
  scribbles: List<Scribble>,
  people: [u32; 6],
  extra: u8,
) {
  set_time_limit(120s)
  var painting = Painting.blank()
  for it in scribbles {
    painting.stroke(place(it.from), place(it.to), 4.0 + F64(it.radius), it.province % 7)
  }

  census = List.filled_by(max_provinces + 1, id => {
    if id != sea and painting.cells.has(id) { Size(people[id - 1]) } else { 0 }
  })

  cooling = cool(painting, census, 50 + Int(extra)) else return
  for id in 1..=max_provinces {
    expect cooling.settled.owners().has(id) == painting.cells.has(id)
  }
}

type Shape = speck | specks | stripes | rings | confetti | cornered

fn awkward_map(shape: Shape) -> Painting {
  Painting.of(point => {
    (x, y) = (point.x.to_int_clamped(), point.y.to_int_clamped())
    from_middle = point.distance_to(map_middle).to_int_clamped()
    Owner(match shape {
      :speck => if x < 30 and y < 30 { 1 } else { sea }
      :specks => if (x + 80) % 160 < 10 and (y + 80) % 165 < 10 {
        1 + x / 160 + y / 165 * 6
      } else {
        sea
      }
      :stripes => 1 + x / 41
      :rings => if from_middle < 312 { 1 + from_middle / 13 } else { sea }
      :confetti => (x / 25 * 7 + (y / 25).pow(2) * 11) % 25
      :cornered => if x < 144 and y < 96 { 1 + x / 24 + y / 24 * 6 } else { sea }
    })
  })
}

test "an awkward map meets its targets, even if nearly everyone lives in one province" {
  (painting, total) = (awkward_map(each(Shape.all)), Total(each(50, 400)))
  census = List.filled_by(max_provinces + 1, id => {
    Size(if id == sea or not painting.cells.has(id) { 0 } else if id == 1 { 1000 } else { 1 })
  })

  cooling = cool(painting, census, total) else panic("nobody lives there")
  expect_replay_allowed(cooling)
  held = holdings(cooling.settled.owners())
  for id in 1..=max_provinces {
    if census[id] > 0 { expect held[id] == max(cooling.targets[id], 1) }
  }
}

// Up to 24 provinces in dabs and streaks, with very uneven populations.
fn doodle(seed: Int) -> (Painting, List<Size>, Total) {
  var rng = random.new(seed), painting = Painting.blank()
  count = 2 + rng.below(23)
  if rng.below(3) == 0 { painting.fill(map_middle, 1) }
  spread = [1.0, 1.0, 0.3][rng.below(3)]
  for i in 0..count * (1 + rng.below(3)) {
    from = Point { x: 960.0 * rng.float(), y: 660.0 * rng.float() } * spread
    heading = Point { x: rng.float() - 0.5, y: rng.float() - 0.5 }
    to = from + heading * [0.0, 200.0, 900.0][rng.below(3)]
    painting.stroke(from, to, 6.0 + 64.0 * rng.float() * rng.float(), Owner(1 + i % count))
  }

  digits = [1.0, 3.0, 6.0, 10.0][rng.below(4)]
  census = List.filled_by(max_provinces + 1, id => {
    is_painted = id != sea and painting.cells.has(id)
    Size(if is_painted { 10.0.pow(1.0 + digits * rng.float()).to_int_clamped() } else { 0 })
  })

  (painting, census, Total([50, 100, 60, 80, 150][rng.below(5)]))
}

fn cool_doodle(seed: Int) -> Cooling {
  (painting, census, total) = doodle(seed)
  cool(painting, census, total) else panic("nobody lives there")
}

// In each of these, a province is walled in until a border has been mended.
test "a province that mending sets free goes on to its target" {
  cooling = cool_doodle(each(1150, 9401))
  held = holdings(cooling.settled.owners())
  expect held[5] == cooling.targets[5]
}

test "a province that's stuck doesn't keep the others from their targets" {
  // Province 10 is walled in against the map's edge.
  cooling = cool_doodle(4240)
  held = holdings(cooling.settled.owners())
  expect held[1..3] == cooling.targets[1..3]
}

// A number that changes if any hexagon does, on any of the cracked or the settled boards.
fn fingerprint(coolings: [Cooling]) -> Int {
  var number = 0
  for cooling in coolings {
    for owner in cooling.cracked.owners() + cooling.settled.owners() {
      number = (number * 31 + owner + 1) % 1_000_000_007
    }
  }

  number
}

fn gathering_doodles(seeds: Int) -> List<Cooling> {
  List.filled_by(seeds, seed => seed).filter_map(seed => {
    (painting, census, total) = doodle(seed)
    if Division(painting, targets_for(census, total)).keeps_several() { return none }
    cool(painting, census, total)
  })
}

// People's saved trades rely on this. The numbers are from before any pieces were kept.
test "a world in which no province keeps several pieces cools as it always has" {
  set_time_limit(120s)
  expect fingerprint([50, 600, 1500].map(total => cooled(speck_world(), total))) == 846214309
  expect fingerprint([cooled(gull_world(), 50)]) == 588411965
  expect fingerprint(List.filled_by(8, seed => cooled(random_world(seed), 50 + 60 * seed)))
    == 981324495
  expect fingerprint(gathering_doodles(150)) == 959452497
}
