// Says what a list of trades does to the cells. Only claims use this.
import ./board { Board, Trade, refusal_of, traded }
import ./grid { Grid }
import ./pieces {
  Owner, Piece, are_kept_apart, is_one_piece, owner_count, piece_count, province_of, sea,
}

pub spec fn is_allowed(grid: Grid, pieces: [Piece], trade: Trade) -> Bool {
  trade.cell < pieces.size and refusal_of(grid, pieces, trade.cell, trade.taker) is none
}

// The cells once each trade in turn has been made, or passed over if the rules refuse it then.
pub spec fn replayed(grid: Grid, start: [Piece], trades: [Trade]) -> [Piece] {
  require start.size <= Size.max_items()
  claim result.size == start.size

  last = trades.last() else return start
  before = replayed(grid, start, trades[..trades.size - 1])
  if is_allowed(grid, before, last) { traded(grid, before, last.cell, last.taker) } else { before }
}

// The rules allow each trade when its turn comes, and the trades turn one board into the other.
pub spec fn leads_to(first: Board, trades: [Trade], last: Board) -> Bool {
  last.grid == first.grid
    and last.pieces == replayed(first.grid, first.pieces, trades)
    and every turn in 0..trades.size {
      is_allowed(first.grid, replayed(first.grid, first.pieces, trades[..turn]), trades[turn])
    }
}

// No list of trades can break a piece, wipe one out, bring in another or join two of one province.
pub proof fn pieces_survive(board: Board, trades: [Trade]) {
  spec pieces = replayed(board.grid, board.pieces, trades)
  claim every piece in 1..piece_count { pieces.has(piece) == board.pieces.has(piece) }
  claim every piece in 1..piece_count { is_one_piece(board.grid, pieces, piece) }
  claim are_kept_apart(board.grid, pieces)

  if trades.size > 0 { pieces_survive(board, trades[..trades.size - 1]) }
}

// How many hexagons a province has beyond its target. It keeps one, even if its target is none.
pub spec fn excess(pieces: [Piece], targets: [Size], province: Owner) -> Int {
  require targets.size == owner_count

  pieces.count(piece => province_of(piece) == province) - max(targets[province], 1)
}

// The rules allow the trade. It's from the sea or a province that has too many, and to the sea or a
// province that has too few.
pub spec fn helps(board: Board, targets: [Size], cell: Size, taker: Owner) -> Bool {
  require targets.size == owner_count and cell < board.pieces.size

  giver = province_of(board.pieces[cell])
  (giver == sea or excess(board.pieces, targets, giver) > 0)
    and (taker == sea or excess(board.pieces, targets, taker) < 0)
    and refusal_of(board.grid, board.pieces, cell, taker) is none
}

pub spec fn no_trade_helps(board: Board, targets: [Size]) -> Bool {
  require targets.size == owner_count

  every cell in 0..board.pieces.size {
    every taker in 0..owner_count { not helps(board, targets, cell, taker) }
  }
}
