import ./drawn { drawn_pieces }
import ./pieces { owners_of }

fn borders_of(picture: Str) -> Borders {
  (grid, pieces) = drawn_pieces(picture)
  Borders.of(grid, pieces)
}

test "a border is as long as the sides that are shared" {
  borders = borders_of("a a c/ b b")
  expect borders.length(1, 2) == 3 and borders.length(2, 1) == 3
  expect borders.length(1, 3) == 1 and borders.length(3, sea) == 4
}

test "following a trade gives the same as measuring again" {
  var borders = borders_of("a a c/ b b")
  borders.follow_trade([3, 2, 2, 1, sea, sea], 1, 2)
  expect borders == borders_of("a b c/ b b")
}

test "comparing borders finds the neighbors that are kept, lost and gained" {
  expect compare(borders_of("a b c d"), borders_of("a b d c"))
    == Comparison { kept: [(1, 2), (3, 4)], lost: [(2, 3)], gained: [(2, 4)] }
}

test "provinces are neighbors if any of their pieces are" {
  [painted, now] = ["a b c", "a . b . c A"].map(picture => {
    (grid, pieces) = drawn_pieces(picture)
    Borders.of_provinces(grid, owners_of(pieces))
  }) else panic("there are two maps")

  expect compare_provinces(painted, now)
    == Comparison<Owner> { kept: [], lost: [(1, 2), (2, 3)], gained: [(1, 3)] }
}
