// Who owns each hexagon. Only the functions here can change that, so no trade by the provinces or
// by a person can break the rules.
import json { Json }
import ./grid { Grid }
import ./pieces { Owner, is_one_piece, is_whole, max_provinces, owns, sea }
import ./replay { replayed }

pub data Trade { cell: Size, taker: Owner }
pub Trade is Json

pub type Refusal = off_the_map | owned_already | not_on_border | last_hexagon | would_split

// There's one entry in `owners` for each cell, so none can have two owners, or be left without one.
pub type Board { pub readonly grid: Grid, pub readonly owners: List<Owner> }
  claim @owners.size == @grid.size()
  claim every province in 1..=max_provinces { is_one_piece(@grid, @owners, province) }
  claim every cell, owner in @owners { owner == sea or @grid.is_inside_rim(cell) }

// A board that's all sea.
pub fn Board.new(grid: Grid) -> Board {
  claim result.grid == grid and every owner in result.owners { owner == sea }

  Board { grid, owners: List.filled(grid.size(), sea) }
}

// Gives a province that has no land its first hexagon, out of the sea.
pub fn Board.found(edit self, province: Owner, cell: Size) {
  require cell < @owners.size and @grid.is_inside_rim(cell)
  require @owners[cell] == sea and not @owners.has(province)
  claim @grid == old @grid and @owners == (old @owners).with_item_at(cell, province)

  @owners[cell] = province
}

pub fn Board.borders_on(self, cell: Int, owner: Owner) -> Bool {
  claim result
    == any other in 0..@owners.size { @owners[other] == owner and @grid.touch(cell, other) }

  for side in 0..6 {
    if @owners.get(@grid.neighbor(cell, side)) == owner { return true }
  }

  false
}

// Why the rules refuse a trade, or none if they allow it. The first reason that applies is given.
pub spec fn refusal_of(grid: Grid, owners: [Owner], cell: Size, taker: Owner) -> Refusal? {
  require cell < owners.size

  (giver, traded) = (owners[cell], owners.with_item_at(cell, taker))
  if not grid.is_inside_rim(cell) { return Refusal.off_the_map }
  if giver == taker { return Refusal.owned_already }
  if not any other in 0..owners.size { owners[other] == taker and grid.touch(cell, other) } {
    return Refusal.not_on_border
  }

  if giver == sea { return none }
  if owners.count(owner => owner == giver) == 1 { return Refusal.last_hexagon }
  if not is_one_piece(grid, traded, giver) { return Refusal.would_split }
  none
}

// Hands a cell to `taker`. The sea can give and take too, and only it may be in several pieces.
pub fn Board.trade(edit self, cell: Size, taker: Owner) fails Refusal {
  require cell < @owners.size
  spec giver = (old @owners)[cell]
  spec traded = (old @owners).with_item_at(cell, taker)

  // A trade is refused for just these reasons.
  claim succeeds
    == (@grid.is_inside_rim(cell)
      and giver != taker
      and (old self).borders_on(cell, taker)
      and (giver == sea or (traded.has(giver) and is_one_piece(@grid, traded, giver))))
  claim if fails { identical(self, old self) } else { @grid == old @grid and @owners == traded }

  // The reason that's given is the true one.
  spec refusal = refusal_of(old @grid, old @owners, cell, taker)
  claim succeeds == (refusal is none)
  claim if refusal is some(reason) { fails reason }

  // No province is ever wiped off the map, or brought onto it.
  claim every province in 1..=max_provinces { @owners.has(province) == (old @owners).has(province) }

  owner = @owners[cell]
  if not @grid.is_inside_rim(cell) { fail Refusal.off_the_map }
  if owner == taker { fail Refusal.owned_already }
  if not @borders_on(cell, taker) { fail Refusal.not_on_border }

  @owners[cell] = taker
  if owner == sea { return }
  is_left = @owners.has(owner)
  if is_left and is_whole(@grid, @owners, owner) { return }
  @owners[cell] = owner
  fail if is_left { Refusal.would_split } else { Refusal.last_hexagon }
}

// These may have come from a file, so any that can't be made are left out.
pub fn Board.after(take self, trades: [Trade]) -> Board {
  claim result.grid == old @grid and result.owners == replayed(old @grid, old @owners, trades)

  // Whatever the file says, no province is wiped off the map, and no other appears on it.
  claim every province in 1..=max_provinces {
    result.owners.has(province) == (old @owners).has(province)
  }

  for trade in trades {
    if trade.cell < @owners.size {
      @trade(trade.cell, trade.taker) catch _ { continue }
    }
  }

  self
}
