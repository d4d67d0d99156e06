expect apportion([500, 300, 200], 10) == [5, 3, 2]

// The exact shares are 4.7, 3.4 and 1.9, so the two spare hexagons go to the last and the first.
expect apportion([47, 34, 19], 10) == [5, 3, 2]

// Rounding each share by itself would give out 99.
expect apportion([1, 1, 1], 100) == [34, 33, 33]
expect apportion([0, 1, 1_000_000_000_000], 1500) == [0, 0, 1500]

// Both remainders are a half, and the earlier place wins, whether it's the smaller or the larger.
expect apportion([1, 3], 2) == [1, 1]
expect apportion([3, 1], 2) == [2, 0]

test "apportioning matches rounding down, and then serving the largest remainders" (
  others: List<u16>,
  total: u8,
) {
  people = [Size(7)] + others.map(count => Size(count))
  everyone = people.sum()
  var expected = people.map(count => count * total / everyone)
  places = List.filled_by(people.size, i => i).sorted_by(i => -Int(people[i] * total % everyone))
  for place in places[..total - expected.sum()] { expected[place] += 1 }

  expect apportion(people, total) == expected
}
