import ./drawn { board_of, cell_at, patches_of }

test "a hexagon on the border changes hands, and nothing else does" {
  var board = board_of("a a b b")
  board.trade(cell_at(0, 2), 2)
  expect board == board_of("a b b b")
}

test "a province can't be cut at its neck, by a neighbor or by the sea" {
  var board = board_of("a a a/ b b")
  expect board.trade(cell_at(0, 2), 2) fails Refusal.would_split
  expect board.trade(cell_at(0, 2), sea) fails Refusal.would_split
  expect board == board_of("a a a/ b b")
}

test "a ring can be opened once, and not twice" {
  var board = board_of(" a a/a b a/ a a")
  board.trade(cell_at(1, 0), 2)
  expect board.trade(cell_at(1, 4), 2) fails Refusal.would_split
}

test "a province can't take what it doesn't touch, what it has, or another's last hexagon" {
  var board = board_of("a a b c")
  expect board.trade(cell_at(0, 0), 2) fails Refusal.not_on_border
  expect board.trade(cell_at(0, 0), 1) fails Refusal.owned_already
  expect board.trade(cell_at(0, 4), 1) fails Refusal.last_hexagon
}

test "if two reasons apply, the refusal gives the one that comes first" {
  // Province a touches neither b's neck nor c's last hexagon.
  var board = board_of("a b b b c")
  expect board.trade(cell_at(0, 4), 1) fails Refusal.not_on_border
  expect board.trade(cell_at(0, 8), 1) fails Refusal.not_on_border
  expect board.trade(0, sea) fails Refusal.off_the_map
}

test "land rises from the sea as far as the rim" {
  var board = board_of("a")
  board.trade(cell_at(0, -2), 1)
  expect board.trade(cell_at(0, -4), 1) fails Refusal.off_the_map
}

test "a hexagon joins the taker's piece that it touches" {
  var board = board_of("a b b b b A")
  board.trade(cell_at(0, 8), 1)
  board.trade(cell_at(0, 2), 1)
  expect board == board_of("a a b b A A")
}

test "each piece keeps its last hexagon, and can't be cut" {
  var board = board_of("a . A A A/ b b b b")
  expect board.trade(cell_at(0, 0), 2) fails Refusal.last_of_piece
  expect board.trade(cell_at(0, 6), 2) fails Refusal.would_split
  expect board.trade(cell_at(0, 6), 1) fails Refusal.owned_already
}

test "two pieces of a province can't be joined, which is the last reason to be given" {
  for (picture, reason) in [
    ("a . A", Refusal.would_join),
    ("a b A/ b b", Refusal.would_join),
    ("a b A", Refusal.last_hexagon),
    ("a b A B", Refusal.last_of_piece),
  ] {
    var board = board_of(picture)
    expect board.trade(cell_at(0, 2), 1) fails reason
    expect board == board_of(picture)
  }

  var neck = board_of(". b/ a b A/. . b")
  expect neck.trade(cell_at(1, 3), 1) fails Refusal.would_split
}

test "after any trades, each province is drawn as one piece" (trades: List<(u8, u8, u8)>) {
  var board = board_of("a a a b b/ a a b b b/a c c b b/ c c c c b")
  for (row, place, taker) in trades {
    cell = cell_at(row % 4, 2 * (place % 5) + row % 2)
    board.trade(cell, taker % 4) catch _ { continue }
    for province in 1..=3 { expect patches_of(board, province).size == 1 }
  }
}

test "after any trades, a province that had two pieces is drawn as two" (
  trades: List<(u8, u8, u8)>,
) {
  var board = board_of("a a b A A/ a b b c A/C . b c c/ C . . c")
  for (row, place, taker) in trades {
    board =
      board.after([Trade { cell: cell_at(row % 4, 2 * (place % 5) + row % 2), taker: taker % 4 }])
    expect [1, 2, 3].map(province => patches_of(board, province).size) == [2, 1, 2]
  }
}

test "saved trades are made in order, apart from those that the rules refuse" {
  trades = [cell_at(0, 0), 999_999, cell_at(0, 4), cell_at(0, 2), cell_at(0, 0)].map(cell => Trade {
    cell,
    taker: 2,
  })

  expect board_of("a a a b").after(trades) == board_of("a b b b")
}

test "saved trades can't split a province, wipe one out or bring in a stranger" {
  board = board_of("a a a b")
  trades = [
    Trade { cell: cell_at(0, 2), taker: sea },
    Trade { cell: cell_at(0, 6), taker: 1 },
    Trade { cell: cell_at(0, 0), taker: 3 },
    Trade { cell: board.pieces.size, taker: 1 },
  ]

  expect board.after(trades) == board
}
