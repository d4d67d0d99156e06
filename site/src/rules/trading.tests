import ./borders { Borders }
import ./drawn { board_of }
import ./pieces { piece_count }
import ./survey { piece_sizes }

fn settled(picture: Str, targets: [Size]) -> Market {
  board = board_of(picture)
  all_targets = [Size(0)] + targets + List.filled(piece_count - 1 - targets.size, Size(0))
  var market = Market(board, Borders.of(board.grid, board.pieces), all_targets)
  settle(edit market)
  market
}

fn held(market: Market) -> List<Size> { piece_sizes(market.board.pieces)[1..4].list() }

test "hexagons are passed through a province that needs none" {
  market = settled("a a a b b c/ a a a b b c/a a a b b c", [6, 6, 6])
  expect held(market) == [6, 6, 6] and market.trades.size == 6
  expect market.borders.pairs() == [(1, 2), (2, 3)]
}

test "an island trades through the sea" {
  market = settled("a a a . . . b/ a a a", [3, 4])
  expect held(market) == [3, 4, 0] and market.borders.pairs().is_empty()
}

test "a province whose target is none keeps one hexagon, and nobody goes short for it" {
  expect held(settled("a a b b/ a a b b", [0, 8])) == [1, 8, 0]
}

test "a province that's walled in by single hexagons pushes them out of its way" {
  market = settled(" b c/d a e/ f g", [5, 1, 1, 1, 1, 1, 1])
  expect piece_sizes(market.board.pieces)[1..8] == [5, 1, 1, 1, 1, 1, 1]
}

test "a ring opens if that's the only way to shrink" {
  expect held(settled(" a a/a b a/ a a", [2, 5])) == [2, 5, 0]
}

test "a map that's already right is left alone" {
  expect settled("a a b c", [2, 1, 1]).trades.is_empty()
}
