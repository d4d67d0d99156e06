import random
import ./drawn { patches_of }
import ./division { Division }
import ./painting { Painting }
import ./pieces { Owner, max_provinces, sea }
import ./point { Point, map_middle }
import ./samples { ember_coast, random_world }
import ./survey { hearts, holdings }
import ./world { Least, Total }
import ./worlds {
  archipelago_world, blank_sea, census_of, chain_world, cooled, division_of, exclave_world,
  gull_isle, gull_world, moat_world, paint_box, paint_disc, river_world, set_people, speck_world,
  stripes_world,
}

fn expect_targets_met(cooling: Cooling) {
  expect holdings(cooling.settled.owners())[1..] == cooling.targets[1..]
}

test "every province of the first world meets its target" {
  expect_targets_met(cooled(ember_coast(), total: each(150, 600, 1500)))
}

test "so does every province of a random world" {
  expect_targets_met(cooled(random_world(each(1..9)), total: 400))
}

test "replaying the trades leads from the cracked map to the settled one" {
  cooling = cooled(ember_coast(), total: 300)
  expect cooling.pieces_after(0) == cooling.cracked.pieces
  expect cooling.pieces_after(cooling.trades.size) == cooling.settled.pieces
}

fn expect_replay_allowed(cooling: Cooling) {
  var board = copy cooling.cracked
  for index, trade in cooling.trades {
    board.trade(trade.cell, trade.taker)
    expect cooling.pieces_after(index + 1) == board.pieces
  }

  expect board == cooling.settled
}

// With few hexagons there are borders to mend, so the search takes trades back.
test "each step of the replay is a board that the rules allow" {
  world = if each(true, false) { ember_coast() } else { random_world(3) }
  expect_replay_allowed(cooled(world, total: each(50, 300)))
}

test "a map that nobody lives on isn't cooled" {
  expect cool(Recipe { ..ember_coast().recipe(), census: census_of([]), least: each(0, 10) })
    is none
}

data Scribble { province: u8, from: (u8, u8), to: (u8, u8), radius: u8 }

fn place(spot: (u8, u8)) -> Point { Point { x: F64(spot.0) * 3.8, y: F64(spot.1) * 2.6 } }

test "any scribble cools, and just the painted provinces are on the board" (
  scribbles: List<Scribble>,
  people: [u32; 6],
  extra: u8,
  least: Least,
) {
  set_time_limit(120s)
  var painting = Painting.blank()
  for it in scribbles {
    painting.stroke(place(it.from), place(it.to), 4.0 + F64(it.radius), it.province % 7)
  }

  census = List.filled_by(owner_count, id => {
    if id != sea and painting.cells.has(id) { Size(people[id - 1]) } else { 0 }
  })

  cooling = cool(Recipe { painting, census, total: 50 + Int(extra), least }) else return
  for id in 1..=max_provinces {
    expect cooling.settled.owners().has(id) == painting.cells.has(id)
  }
}

type Shape = speck | specks | stripes | rings | confetti | cornered

fn awkward_map(shape: Shape) -> Painting {
  Painting.of(point => {
    (x, y) = (point.x.to_int_clamped(), point.y.to_int_clamped())
    from_middle = point.distance_to(map_middle).to_int_clamped()
    Owner(match shape {
      :speck => if x < 30 and y < 30 { 1 } else { sea }
      :specks => if (x + 80) % 160 < 10 and (y + 80) % 165 < 10 {
        1 + x / 160 + y / 165 * 6
      } else {
        sea
      }
      :stripes => 1 + x / 41
      :rings => if from_middle < 312 { 1 + from_middle / 13 } else { sea }
      :confetti => (x / 25 * 7 + (y / 25).pow(2) * 11) % 25
      :cornered => if x < 144 and y < 96 { 1 + x / 24 + y / 24 * 6 } else { sea }
    })
  })
}

test "an awkward map meets its targets, even if nearly everyone lives in one province" {
  (painting, total) = (awkward_map(each(Shape.all)), Total(each(50, 400)))
  census = List.filled_by(owner_count, id => {
    Size(if id == sea or not painting.cells.has(id) { 0 } else if id == 1 { 1000 } else { 1 })
  })

  cooling =
    cool(Recipe { painting, census, total, least: each(0, 10) }) else panic("nobody lives there")
  expect_replay_allowed(cooling)
  held = holdings(cooling.settled.owners())
  for id in 1..=max_provinces {
    if census[id] > 0 { expect held[id] == max(cooling.targets[id], 1) }
  }
}

// Up to 24 provinces in dabs and streaks, with very uneven populations.
fn doodle(seed: Int) -> Recipe {
  var rng = random.new(seed), painting = Painting.blank()
  count = 2 + rng.below(23)
  if rng.below(3) == 0 { painting.fill(map_middle, 1) }
  spread = [1.0, 1.0, 0.3][rng.below(3)]
  for i in 0..count * (1 + rng.below(3)) {
    from = Point { x: 960.0 * rng.float(), y: 660.0 * rng.float() } * spread
    heading = Point { x: rng.float() - 0.5, y: rng.float() - 0.5 }
    to = from + heading * [0.0, 200.0, 900.0][rng.below(3)]
    painting.stroke(from, to, 6.0 + 64.0 * rng.float() * rng.float(), Owner(1 + i % count))
  }

  digits = [1.0, 3.0, 6.0, 10.0][rng.below(4)]
  census = List.filled_by(owner_count, id => {
    is_painted = id != sea and painting.cells.has(id)
    Size(if is_painted { 10.0.pow(1.0 + digits * rng.float()).to_int_clamped() } else { 0 })
  })

  Recipe { painting, census, total: Total([50, 100, 60, 80, 150][rng.below(5)]), least: 0 }
}

fn cool_doodle(seed: Int) -> Cooling { cool(doodle(seed)) else panic("nobody lives there") }

// In the second, a province is walled in until a border has been mended. So it was in the first,
// before pieces were kept.
test "a province that mending sets free goes on to its target" {
  cooling = cool_doodle(each(1150, 9401))
  held = holdings(cooling.settled.owners())
  expect held[5] == cooling.targets[5]
}

test "a province that's stuck doesn't keep the others from their targets" {
  // The first was only walled in before pieces were kept.
  (seed, stuck) = each((4240, 10), (478, 7), (1143, 13))
  cooling = cool_doodle(seed)
  held = holdings(cooling.settled.owners())
  for id in 1..=max_provinces {
    if id != stuck and held[id] > 0 { expect held[id] == max(cooling.targets[id], 1) }
  }

  if seed == 4240 { expect held[1..3] == cooling.targets[1..3] }
}

// A number that changes if any hexagon does, on any of the cracked or the settled boards.
fn fingerprint(coolings: [Cooling]) -> Int {
  var number = 0
  for cooling in coolings {
    for owner in cooling.cracked.owners() + cooling.settled.owners() {
      number = (number * 31 + owner + 1) % 1_000_000_007
    }
  }

  number
}

fn gathering_doodles(seeds: Int) -> List<Cooling> {
  List.filled_by(seeds, seed => seed).filter_map(seed => {
    recipe = doodle(seed)
    if Division(recipe.painting, targets_for(recipe)).keeps_several() { return none }
    cool(recipe)
  })
}

// People's saved trades rely on this. The numbers are from before any pieces were kept.
test "a world in which no province keeps several pieces cools as it always has" {
  set_time_limit(120s)
  samples = [
    cooled(speck_world(), total: 50),
    cooled(speck_world(), total: 600),
    cooled(ember_coast(), total: 1500),
  ]
  expect fingerprint(samples) == 142194262
  expect fingerprint([cooled(gull_world(), total: 50)]) == 588411965
  expect fingerprint(List.filled_by(8, seed => cooled(random_world(seed), total: 50 + 60 * seed)))
    == 981324495
  expect fingerprint(gathering_doodles(150)) == 959452497
}

// These numbers are from before there was a least.
test "so does any world in which nobody is lifted" {
  set_time_limit(120s)
  expect fingerprint([cooled(gull_world(), total: 200)]) == 503115018
  expect fingerprint(List.filled_by(30, seed => cool_doodle(seed))) == 775719468
  var worlds = [gull_world(), river_world(), chain_world(), exclave_world()]
  for edit world in worlds { world.least = 10 }
  expect fingerprint(worlds.map(world => cooled(world))) == 937026402
}

// The size of each of a province's patches, and where its middle is, from west to east.
fn patches_in(board: Board, province: Owner) -> List<(Int, Point)> {
  patches_of(board, province)
    .map(patch => {
      var sum = Point {}
      for cell in patch { sum += board.grid.center(cell) }
      (Int(patch.size), sum / F64(patch.size))
    })
    .sorted_by(patch => patch.1.x)
}

fn neighbors_on(board: Board) -> List<(Piece, Piece)> {
  Borders.of(board.grid, board.pieces).pairs()
}

test "Gull Isle's three islands stay islands, each near its paint and with its due" {
  cooling = cooled(gull_world())
  expect_targets_met(cooling)
  expect_replay_allowed(cooling)
  patches = patches_in(cooling.settled, gull_isle)
  expect patches.map(patch => patch.0) == [7, 2, 5]
  painted_hearts = hearts(sheet, division_of(gull_world()).cells)
  for i, piece in [8, 56, 32] {
    heart = sheet.center(painted_hearts[piece] else panic("it isn't painted"))
    expect patches[i].1.distance_to(cooling.swell.carry(heart)) < 30.0
  }

  expect not neighbors_on(cooling.settled).any(((a, b)) => [a, b].any(it => it % 24 == gull_isle))
}

test "an island that's just off another province's coast stays an island" {
  var world = blank_sea([("Main", 60), ("Isles", 40)], each(50, 100, 300))
  paint_disc(edit world, 1, 200, 400, 330)
  paint_disc(edit world, 2, 90, 820, 150)
  paint_disc(edit world, 2, 40, each(650, 660), 400)
  cooling = cooled(world)
  expect_targets_met(cooling)
  expect neighbors_on(cooling.cracked).is_empty() and neighbors_on(cooling.settled).is_empty()
}

test "an empire keeps both banks of the river that cuts it in two" {
  board = cooled(river_world()).settled
  ([(north, high), (south, low)], [(river, middle)]) = (
    patches_in(board, 1).sorted_by(patch => patch.1.y),
    patches_in(board, 2),
  ) else panic("there should be three patches")
  expect (north, river, south) == (20, 20, 10) and high.y < middle.y < low.y
  expect neighbors_on(board) == [(1, 2), (2, 25)]
}

test "eight islands of a chain all grow to their dues" {
  expect patches_in(cooled(chain_world()).settled, 1).map(patch => patch.0)
    == [13, 13, 13, 13, 12, 12, 12, 12]
}

test "an exclave stays inside its neighbor" {
  board = cooled(exclave_world()).settled
  expect patches_in(board, 1).map(patch => patch.0) == [92, 8]
  expect neighbors_on(board) == [(1, 2), (2, 25)]
  expect not Borders.of(board.grid, board.pieces).are_neighbors(25, sea)
}

test "a thinly peopled ring between two pieces of one province still shrinks to its target" {
  var world = blank_sea([("Bullseye", 97), ("Ring", 3)], each(100, 400))
  for (id, radius) in [(1, 280), (2, 180), (1, 120)] {
    paint_disc(edit world, id, radius, 480, 330)
  }

  expect_targets_met(cooled(world))
}

test "the sea cuts through to a moat that has grown round an exclave" {
  (radii, people, total, least, moat) = each(
    ([70, 40, 22], 10_000, 600, 0, 6),
    ([70, 40, 22], 10_000, 200, 0, 2),
    ([150, 70, 50], 1000, 1500, 5, 5),
  )
  var world = moat_world(radii, people, total)
  world.least = least
  cooling = cooled(world)
  expect holdings(cooling.settled.owners())[1..3] == [total - moat, moat]
  expect [1, 2].map(id => patches_of(cooling.settled, id).size) == [2, 1]
}

type Percent = Int where 20 <= it <= 90

// Each disc's radius is a part of the one before.
test "no moat ends over its target, and no trade on the way breaks or joins a piece" (
  parts: [Percent; 3],
  people: u16,
  total: Total,
  least: Least,
) {
  set_time_limit(120s)
  var radii = List<Int>()
  for part in parts { radii.push((radii.last() else 360) * part / 100) }
  var world = moat_world(radii, people, total)
  world.least = least
  cooling = cooled(world)
  (held, dues) = (holdings(cooling.settled.owners()), division_of(world).dues)
  for id in 1..=2 {
    expect held[id] <= max(cooling.targets[id], 1)
    expect patches_of(cooling.settled, id).size == dues[id].size
  }

  expect cooling.cracked.after(cooling.trades) == cooling.settled
}

test "two moats, one inside the other, both shrink to their targets" {
  var world = blank_sea([("Empire", 1_000_000), ("Moat", 5000), ("Ditch", 5000)], each(200, 600))
  for (id, radius) in [(1, 150), (2, 80), (3, 65), (1, 50)] {
    paint_disc(edit world, id, radius, 480, 330)
  }

  cooling = cooled(world)
  expect_targets_met(cooling)
  expect_replay_allowed(cooling)
}

// These numbers are from before the sea cut through to a ring that had grown again.
test "a world that ends with no ring over its target cools as it did" {
  moats = [10_000, 100_000, 1_000_000].map(people => moat_world([280, 180, 120], people, 300))
  expect fingerprint(moats.map(world => cooled(world))) == 578409625

  // Neither half of this moat rings the exclave.
  var world = blank_sea([("Empire", 1_000_000), ("East", 5000), ("West", 5000)], 600)
  for (id, radius) in [(1, 70), (2, 40)] { paint_disc(edit world, id, radius, 480, 330) }
  paint_box(edit world, 3, (440, 300), (480, 360))
  paint_disc(edit world, 1, 22, 480, 330)
  cooling = cooled(world)
  expect holdings(cooling.settled.owners())[2] > cooling.targets[2]
  expect fingerprint([cooling]) == 923987309
}

test "lifted provinces trade to their targets, even if they have no people" {
  var world = each(stripes_world([600_000, 280_000, 104_000, 16_000]), ember_coast())
  if each(false, true) { set_people(edit world, 4, 0) }
  world.least = each(5, 10)
  cooling = cooled(world, total: each(50, 200))
  expect_targets_met(cooling)
  expect_replay_allowed(cooling)
}

test "a lifted target decides which pieces stay, and what they're due" {
  var world = gull_world()
  expect patches_in(cooled(world, total: 200).settled, gull_isle).size == 2
  world.least = 10
  expect patches_in(cooled(world, total: 200).settled, gull_isle).map(patch => patch.0) == [5, 2, 3]
}

test "24 provinces keep eight islands each" {
  set_time_limit(120s)
  cooling = cooled(archipelago_world())
  expect cooling.targets[1..] == List.filled(12, Size(63)) + List.filled(12, Size(62))
  expect_targets_met(cooling)
  expect neighbors_on(cooling.settled).is_empty()
  for board in [cooling.cracked, cooling.settled] {
    for id in 1..=max_provinces { expect patches_of(board, id).size == 8 }
  }
}

test "any doodle has a patch for each piece that stays, on both boards" (seed: u32) {
  set_time_limit(120s)
  cooling = cool_doodle(seed)
  dues = Division(doodle(seed).painting, cooling.targets).dues
  for board in [cooling.cracked, cooling.settled] {
    for id in 1..=max_provinces { expect patches_of(board, id).size == dues[id].size }
  }
}
