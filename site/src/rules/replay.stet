// Says what a list of trades does to the owners of the cells. Only claims use this.
import ./board { Trade, refusal_of }
import ./grid { Grid }
import ./pieces { Owner }

pub spec fn is_allowed(grid: Grid, owners: [Owner], trade: Trade) -> Bool {
  trade.cell < owners.size and refusal_of(grid, owners, trade.cell, trade.taker) is none
}

// The owners once each trade in turn has been made, or passed over if the rules refuse it then.
pub spec fn replayed(grid: Grid, start: [Owner], trades: [Trade]) -> [Owner] {
  claim result.size == start.size

  last = trades.last() else return start
  before = replayed(grid, start, trades[..trades.size - 1])
  if is_allowed(grid, before, last) { before.with_item_at(last.cell, last.taker) } else { before }
}
