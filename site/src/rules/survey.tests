import ./drawn { cell_at, drawn, drawn_pieces }

test "each owner's cells are counted" {
  (_, owners) = drawn("a a c/ a . c")
  expect holdings(owners)[1..5] == [3, 0, 2, 0]
}

test "a heart is in the roomiest part, though the centroid is elsewhere" {
  (grid, pieces) = drawn_pieces(" a a/a a a a a a a a a a/ a a")
  expect hearts(grid, pieces)[1] == Int(cell_at(1, 2))
}

test "a thin province's heart is in its middle, and one with no land has none" {
  (grid, pieces) = drawn_pieces("a a a a a")
  expect hearts(grid, pieces)[..3] == [none, Int(cell_at(0, 4)), none]
}

test "a target of 0 counts as 1, and the sea and those with no land are beyond nothing" {
  expect beyond_goals([9, 3, 1, 2, 0], [0, 0, 0, 5, 4]) == [0, 2, 0, -3, 0]
}
