import ./borders { Borders }
import ./drawn { board_of, drawn_pieces }
import ./survey { piece_sizes }

// Mends a board whose counts are right already.
fn mended(painted: Str, picture: Str) -> Market {
  ((grid, pieces), board) = (drawn_pieces(painted), board_of(picture))
  var market = Market(board, Borders.of(grid, pieces), piece_sizes(board.pieces))
  mend(edit market)
  expect piece_sizes(market.board.pieces) == piece_sizes(board.pieces)
  market
}

test "mending brings together neighbors that were parted" {
  market = mended("a b/ c", "a a a . b b b/ a a c c b b/. c c c c c")
  expect market.borders.pairs() == [(1, 2), (1, 3), (2, 3)]
}

test "mending parts strangers that met" {
  market = mended("a c b", "a a a b b b/ a a c b b/. c c c c c")
  expect market.borders.pairs() == [(1, 3), (2, 3)]
}

test "mending leaves alone neighbors that are far apart" {
  expect mended("a b", "a a . . . . b b").trades.is_empty()
}
