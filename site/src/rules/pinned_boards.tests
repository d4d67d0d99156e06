// A saved world holds its trades, but not the hexagons that they were made on. So it has to go on
// cooling to the same ones, and these numbers mustn't change. Each was taken from an earlier
// version of the page.
import ./cooling { Cooling, cool }
import ./division { Division }
import ./doodles { cool_doodle, doodle }
import ./ledger { targets_for }
import ./samples { random_world, sample_world }
import ./survey { holdings }
import ./worlds {
  blank_sea, chain_world, cooled, exclave_world, gull_world, moat_world, paint_box, paint_disc,
  river_world, speck_world,
}

// A number that changes if any hexagon does, on any of the cracked or the settled boards.
fn fingerprint(coolings: [Cooling]) -> Int {
  var number = 0
  for cooling in coolings {
    for owner in cooling.cracked.owners() + cooling.settled.owners() {
      number = (number * 31 + owner + 1) % 1_000_000_007
    }
  }

  number
}

fn gathering_doodles(seeds: Int) -> List<Cooling> {
  List.filled_by(seeds, seed => seed).filter_map(seed => {
    recipe = doodle(seed)
    if Division(recipe.painting, targets_for(recipe)).keeps_several() { return none }
    cool(recipe)
  })
}

test "worlds in which no province keeps several pieces cool to their pinned boards" {
  set_time_limit(120s)
  samples = [
    cooled(speck_world(), total: 50),
    cooled(speck_world(), total: 600),
    cooled(sample_world(), total: 1500),
  ]
  expect fingerprint(samples) == 142194262
  expect fingerprint([cooled(gull_world(), total: 50)]) == 588411965
  expect fingerprint(List.filled_by(8, seed => cooled(random_world(seed), total: 50 + 60 * seed)))
    == 981324495
  expect fingerprint(gathering_doodles(150)) == 959452497
}

test "worlds with islands cool to their pinned boards, under any least that lifts nobody" {
  set_time_limit(120s)
  expect fingerprint([cooled(gull_world(), total: 200)]) == 503115018
  expect fingerprint(List.filled_by(30, seed => cool_doodle(seed))) == 775719468
  var worlds = [gull_world(), river_world(), chain_world(), exclave_world()]
  for edit world in worlds { world.least = 10 }
  expect fingerprint(worlds.map(world => cooled(world))) == 937026402
}

test "moats that don't get the last cut cool to their pinned boards" {
  moats = [10_000, 100_000, 1_000_000].map(people => moat_world([280, 180, 120], people, 300))
  expect fingerprint(moats.map(world => cooled(world))) == 578409625

  // Neither half of this moat rings the exclave.
  var world = blank_sea([("Empire", 1_000_000), ("East", 5000), ("West", 5000)], 600)
  for (id, radius) in [(1, 70), (2, 40)] { paint_disc(edit world, id, radius, 480, 330) }
  paint_box(edit world, 3, (440, 300), (480, 360))
  paint_disc(edit world, 1, 22, 480, 330)
  cooling = cooled(world)
  expect holdings(cooling.settled.owners())[2] > cooling.targets[2]
  expect fingerprint([cooling]) == 923987309
}
