import random
import ./drawn { drawn }
import ./painting { Painting }
import ./samples { sample_world }
import ./world { Least, People, Total }
import ./worlds { stripes_world }

test "a province can be above its target, below it or on it" {
  (_, owners) = drawn("a a a b c c")
  targets = [Size(0), 1, 4, 2] + List.filled(owner_count - 4, Size(0))
  rows = standings(sample_world().provinces[..3], targets, owners[..])
  expect rows.map(row => (row.hexagons, row.difference))
    == [(some(3), some(2)), (some(1), some(-3)), (some(2), some(0))]
}

fn stripe_targets(people: [People], least: Least) -> List<Size> {
  targets_for(Recipe { ..stripes_world(people).recipe(), least })[1..5]
}

expect stripe_targets([0, 0, 0, 0], each(0, 10)) == [0, 0, 0, 0]
expect stripe_targets([600_000, 280_000, 104_000, 16_000], 0) == [30, 14, 5, 1]
expect stripe_targets([600_000, 280_000, 104_000, 16_000], 5) == [27, 13, 5, 5]
expect stripe_targets([330_000, 330_000, 330_000, 10_000], 4) == [16, 15, 15, 4]

// A slow model of README.md's rules for targets, round by round. An owner's people are none if it
// isn't painted. It gives who is lifted, and the targets.
fn plain_targets(people: [Int?], total: Int, wanted: Int) -> (List<Bool>, List<Int>) {
  var sharing = List.filled_by(people.size, id => id).filter(id => people[id] is not none)
  var least = wanted, left = total, targets = List.filled(people.size, 0)
  var lifted = List.filled(people.size, false)
  counts = people.map(count => count else 0)
  if counts.sum() == 0 { return (lifted, targets) }
  while least * sharing.size > total { least -= 1 }
  loop {
    everyone = sharing.sum(id => counts[id])
    below = sharing.filter(id => counts[id] * left / everyone < least)
    for id in below {
      (lifted[id], targets[id], left) = (true, least, left - least)
    }

    sharing.retain(id => not below.has(id))
    if not below.is_empty() { continue }

    for id in sharing { targets[id] = counts[id] * left / everyone }
    by_remainder = sharing.sorted_by(id => -(counts[id] * left % everyone))
    for id in by_remainder[..total - targets.sum()] { targets[id] += 1 }
    return (lifted, targets)
  }
}

test "who is lifted, and the targets, match a plain model" {
  set_time_limit(120s)
  var rng = random.new(each(0..30))
  ids = rng.sample(List.filled_by(24, i => Owner(i + 1)), 1 + rng.below(24))
  painting = Painting.of(point => ids.get((point.x / 40.0).to_int_clamped()) else 0)

  // Few people make for ties, empty provinces, and shares that are just the least.
  for most in [1, 2, 5, 40, 1000, 100_000_000_000] {
    people = List.filled_by(owner_count, id => {
      if ids.has(Owner(id)) { some(rng.below(1 + rng.below(most + 1))) } else { none }
    })

    census = people.map(count => Size(count else 0))
    for total in [50, 60, Total(50 + rng.below(200)), 1500] {
      least = Least(rng.below(11))
      recipe = Recipe { painting, census, total: Total(total), least }
      targets = targets_for(recipe).map(target => Int(target))
      expect (Lifting(recipe).is_lifted, targets) == plain_targets(people, total, least)
    }
  }
}
