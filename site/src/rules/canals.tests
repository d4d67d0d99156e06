import ./drawn { patches_of }
import ./expectations { expect_replay_allowed, expect_targets_met }
import ./survey { holdings }
import ./world { Least, Total }
import ./worlds { blank_sea, cooled, division_of, moat_world, paint_disc }

test "a thinly peopled ring between two pieces of one province still shrinks to its target" {
  var world = blank_sea([("Bullseye", 97), ("Ring", 3)], each(100, 400))
  for (id, radius) in [(1, 280), (2, 180), (1, 120)] {
    paint_disc(edit world, id, radius, 480, 330)
  }

  expect_targets_met(cooled(world))
}

test "the sea cuts through to a moat that has grown round an exclave" {
  (radii, people, total, least, moat) = each(
    ([70, 40, 22], 10_000, 600, 0, 6),
    ([70, 40, 22], 10_000, 200, 0, 2),
    ([150, 70, 50], 1000, 1500, 5, 5),
  )
  var world = moat_world(radii, people, total)
  world.least = least
  cooling = cooled(world)
  expect holdings(cooling.settled.owners())[1..3] == [total - moat, moat]
  expect [1, 2].map(id => patches_of(cooling.settled, id).size) == [2, 1]
}

type Percent = Int where 20 <= it <= 90

// Each disc's radius is a part of the one before.
test "no moat ends over its target, and no trade on the way breaks or joins a piece" (
  parts: [Percent; 3],
  people: u16,
  total: Total,
  least: Least,
) {
  set_time_limit(120s)
  var radii = List<Int>()
  for part in parts { radii.push((radii.last() else 360) * part / 100) }
  var world = moat_world(radii, people, total)
  world.least = least
  cooling = cooled(world)
  (held, dues) = (holdings(cooling.settled.owners()), division_of(world).dues)
  for id in 1..=2 {
    expect held[id] <= max(cooling.targets[id], 1)
    expect patches_of(cooling.settled, id).size == dues[id].size
  }

  expect cooling.cracked.after(cooling.trades) == cooling.settled
}

test "two moats, one inside the other, both shrink to their targets" {
  var world = blank_sea([("Empire", 1_000_000), ("Moat", 5000), ("Ditch", 5000)], each(200, 600))
  for (id, radius) in [(1, 150), (2, 80), (3, 65), (1, 50)] {
    paint_disc(edit world, id, radius, 480, 330)
  }

  cooling = cooled(world)
  expect_targets_met(cooling)
  expect_replay_allowed(cooling)
}
