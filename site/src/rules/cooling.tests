import ./expectations { expect_replay_allowed, expect_targets_met }
import ./samples { ember_coast, random_world }
import ./worlds { census_of, cooled, set_people, stripes_world }

test "every province of the first world meets its target" {
  expect_targets_met(cooled(ember_coast(), total: each(150, 600, 1500)))
}

test "so does every province of a random world" {
  expect_targets_met(cooled(random_world(each(1..9)), total: 400))
}

test "replaying the trades leads from the cracked map to the settled one" {
  cooling = cooled(ember_coast(), total: 300)
  expect cooling.pieces_after(0) == cooling.cracked.pieces
  expect cooling.pieces_after(cooling.trades.size) == cooling.settled.pieces
}

// With few hexagons there are borders to mend, so the search takes trades back.
test "each step of the replay is a board that the rules allow" {
  world = if each(true, false) { ember_coast() } else { random_world(3) }
  expect_replay_allowed(cooled(world, total: each(50, 300)))
}

test "a map that nobody lives on isn't cooled" {
  expect cool(Recipe { ..ember_coast().recipe(), census: census_of([]), least: each(0, 10) })
    is none
}

test "lifted provinces trade to their targets, even if they have no people" {
  var world = each(stripes_world([600_000, 280_000, 104_000, 16_000]), ember_coast())
  if each(false, true) { set_people(edit world, 4, 0) }
  world.least = each(5, 10)
  cooling = cooled(world, total: each(50, 200))
  expect_targets_met(cooling)
  expect_replay_allowed(cooling)
}
