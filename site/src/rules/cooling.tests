import ./expectations { expect_replay_allowed, expect_targets_met }
import ./samples { random_world, sample_world }
import ./worlds { census_of, cooled, set_people, stripes_world }

test "every province of the sample meets its target" {
  expect_targets_met(cooled(sample_world(), total: each(150, 600, 1500)))
}

test "every province of a random world meets its target" {
  expect_targets_met(cooled(random_world(each(1..9)), total: 400))
}

test "replaying the trades leads from the cracked map to the settled one" {
  cooling = cooled(sample_world(), total: 300)
  expect cooling.pieces_after(0) == cooling.cracked.pieces
  expect cooling.pieces_after(cooling.trades.size) == cooling.settled.pieces
}

// With few hexagons there are borders to mend, so the search takes trades back.
test "each step of the replay is a board that the rules allow" {
  world = if each(true, false) { sample_world() } else { random_world(3) }
  expect_replay_allowed(cooled(world, total: each(50, 300)))
}

test "a map that nobody lives on isn't cooled" {
  expect cool(Recipe { ..sample_world().recipe(), census: census_of([]), least: each(0, 10) })
    is none
}

test "lifted provinces trade to their targets, even if they have no people" {
  var world = each(stripes_world([600_000, 280_000, 104_000, 16_000]), sample_world())
  if each(false, true) { set_people(edit world, 4, 0) }
  world.least = each(5, 10)
  cooling = cooled(world, total: each(50, 200))
  expect_targets_met(cooling)
  expect_replay_allowed(cooling)
}
