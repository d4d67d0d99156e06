import ./drawn { board_of, cell_at }

fn market_of(picture: Str) -> Market {
  board = board_of(picture)
  Market(board, Borders.of(board.grid, board.pieces), piece_sizes(board.pieces))
}

test "the hexagon that's passed is the one that sticks out" {
  var market = market_of("a a b b/ a a a b/a a b b")
  expect market.pass(1, 2, 0)
  expect market.board == board_of("a a b b/ a a b b/a a b b")
  expect market.trades == [Trade { cell: cell_at(1, 5), taker: 2 }]
  expect market.surplus[..3] == [0, -1, 1]
}

test "a trade that would part two neighbors is only made if that much harm is allowed" {
  // Province a only touches c with the one hexagon that b could take.
  var market = market_of("a a c/ . b")
  expect not market.pass(1, 2, 0)
  expect market.pass(1, 2, lost_border_harm)
}

test "a province isn't split, however much harm is allowed" {
  var market = market_of("a a a a/ . b")
  expect not market.pass(1, 2, 1000) and market.trades.is_empty()
}
