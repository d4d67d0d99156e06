// Says what a list of trades does to the owners of the cells. Only claims use this.
import ./board { Board, Trade, refusal_of }
import ./grid { Grid }
import ./pieces { Owner, is_one_piece, max_provinces, sea }
import ./survey { owner_count }

pub spec fn is_allowed(grid: Grid, owners: [Owner], trade: Trade) -> Bool {
  trade.cell < owners.size and refusal_of(grid, owners, trade.cell, trade.taker) is none
}

// The owners once each trade in turn has been made, or passed over if the rules refuse it then.
pub spec fn replayed(grid: Grid, start: [Owner], trades: [Trade]) -> [Owner] {
  claim result.size == start.size

  last = trades.last() else return start
  before = replayed(grid, start, trades[..trades.size - 1])
  if is_allowed(grid, before, last) { before.with_item_at(last.cell, last.taker) } else { before }
}

// The rules allow each trade when its turn comes, and the trades turn one board into the other.
pub spec fn leads_to(first: Board, trades: [Trade], last: Board) -> Bool {
  last.grid == first.grid
    and last.owners == replayed(first.grid, first.owners, trades)
    and every turn in 0..trades.size {
      is_allowed(first.grid, replayed(first.grid, first.owners, trades[..turn]), trades[turn])
    }
}

// No list of trades can break a province, wipe one out or bring in another.
pub proof fn provinces_survive(board: Board, trades: [Trade]) {
  spec owners = replayed(board.grid, board.owners, trades)
  claim every province in 1..=max_provinces { owners.has(province) == board.owners.has(province) }
  claim every province in 1..=max_provinces { is_one_piece(board.grid, owners, province) }

  if trades.size > 0 { provinces_survive(board, trades[..trades.size - 1]) }
}

// How many hexagons a province has beyond its target. It keeps one, even if its target is none.
pub spec fn excess(owners: [Owner], targets: [Size], province: Owner) -> Int {
  require targets.size == owner_count

  owners.count(owner => owner == province) - max(targets[province], 1)
}

// The rules allow the trade. It's from the sea or a province that has too many, and to the sea or a
// province that has too few.
pub spec fn helps(board: Board, targets: [Size], cell: Size, taker: Owner) -> Bool {
  require targets.size == owner_count and cell < board.owners.size

  giver = board.owners[cell]
  (giver == sea or excess(board.owners, targets, giver) > 0)
    and (taker == sea or excess(board.owners, targets, taker) < 0)
    and refusal_of(board.grid, board.owners, cell, taker) is none
}

pub spec fn no_trade_helps(board: Board, targets: [Size]) -> Bool {
  require targets.size == owner_count

  every cell in 0..board.owners.size {
    every taker in 0..owner_count { not helps(board, targets, cell, taker) }
  }
}
