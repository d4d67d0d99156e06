import ./drawn { drawn_pieces }

fn is_a_whole(picture: Str) -> Bool {
  (grid, pieces) = drawn_pieces(picture)
  is_whole(grid, pieces, 1)
}

expect is_a_whole("a a a")
expect not is_a_whole("a b a")
expect not is_a_whole("a . a")
expect is_a_whole("b b b")

test "a ring is one piece until it's cut twice" {
  expect is_a_whole(" a a/a b a/ a a")
  expect is_a_whole(" a a/b b a/ a a")
  expect not is_a_whole(" a a/b b b/ a a")
}
