import ./borders { Borders }
import ./drawn { board_of, drawn }
import ./survey { holdings }

// Mends a board whose counts are right already.
fn mended(painted: Str, picture: Str) -> Market {
  ((grid, owners), board) = (drawn(painted), board_of(picture))
  var market = Market(board, Borders.of(grid, owners), holdings(board.owners))
  mend(edit market)
  expect holdings(market.board.owners) == holdings(board.owners)
  market
}

test "neighbors that were parted meet again" {
  market = mended("a b/ c", "a a a . b b b/ a a c c b b/. c c c c c")
  expect market.borders.pairs() == [(1, 2), (1, 3), (2, 3)]
}

test "strangers that met are parted" {
  market = mended("a c b", "a a a b b b/ a a c b b/. c c c c c")
  expect market.borders.pairs() == [(1, 3), (2, 3)]
}

test "neighbors that are far apart are left so" {
  expect mended("a b", "a a . . . . b b").trades.is_empty()
}
