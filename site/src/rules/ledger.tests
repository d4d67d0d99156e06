import ./drawn { drawn }
import ./samples { ember_coast }

test "a province can be above its target, below it or on it" {
  (_, owners) = drawn("a a a b c c")
  targets = [Size(0), 1, 4, 2] + List.filled(owner_count - 4, Size(0))
  rows = standings(ember_coast().provinces[..3], targets, owners[..])
  expect rows.map(row => (row.hexagons, row.difference))
    == [(some(3), some(2)), (some(1), some(-3)), (some(2), some(0))]
}

expect targets_for([0, 0, 0], 600) == [0, 0, 0]
