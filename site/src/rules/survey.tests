import ./drawn { cell_at, drawn }

test "each owner's cells are counted" {
  (_, owners) = drawn("a a c/ a . c")
  expect holdings(owners)[1..5] == [3, 0, 2, 0]
}

test "a heart is in the roomiest part, though the centroid is elsewhere" {
  (grid, owners) = drawn(" a a/a a a a a a a a a a/ a a")
  expect hearts(grid, owners)[1] == Int(cell_at(1, 2))
}

test "a thin province's heart is in its middle, and one with no land has none" {
  (grid, owners) = drawn("a a a a a")
  expect hearts(grid, owners)[..3] == [none, Int(cell_at(0, 4)), none]
}
