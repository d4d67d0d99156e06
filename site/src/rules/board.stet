// Who owns each hexagon. Only the functions here can change that, so no trade by the provinces or
// by a person can break the rules.
import json { Json }
import ./grid { Grid }
import ./pieces {
  Owner, Piece, are_kept_apart, is_one_piece, is_whole, owners_of, piece_count, province_of, sea,
}
import ./replay { replayed }

// The cell joins the taker's piece that it touches.
pub data Trade { cell: Size, taker: Owner }
pub Trade is Json

pub type Refusal =
  | off_the_map
  | owned_already
  | not_on_border
  | last_hexagon
  | last_of_piece
  | would_split
  | would_join

// There's one entry in `pieces` for each cell, so none can have two owners, or be left without one.
pub type Board { pub readonly grid: Grid, pub readonly pieces: List<Piece> }
  claim @pieces.size == @grid.size()
  claim every piece in 1..piece_count { is_one_piece(@grid, @pieces, piece) }
  claim are_kept_apart(@grid, @pieces)
  claim every cell, piece in @pieces { piece == sea or @grid.is_inside_rim(cell) }

// A board that's all sea.
pub fn Board.new(grid: Grid) -> Board {
  claim result.grid == grid and every piece in result.pieces { piece == sea }

  Board { grid, pieces: List.filled(grid.size(), sea) }
}

pub fn Board.owners(self) -> List<Owner> { owners_of(@pieces) }

// Gives a piece that has no land its first hexagon, out of the sea.
pub fn Board.found(edit self, piece: Piece, cell: Size) {
  require cell < @pieces.size and @grid.is_inside_rim(cell)
  require @pieces[cell] == sea and not @pieces.has(piece) and not @would_join(cell, piece)
  claim @grid == old @grid and @pieces == (old @pieces).with_item_at(cell, piece)

  @pieces[cell] = piece
}

pub fn Board.borders_on(self, cell: Int, piece: Piece) -> Bool {
  claim result
    == any other in 0..@pieces.size { @pieces[other] == piece and @grid.touch(cell, other) }

  for side in 0..6 {
    if @pieces.get(@grid.neighbor(cell, side)) == piece { return true }
  }

  false
}

// Whether a cell touches another piece of this piece's province.
pub fn Board.would_join(self, cell: Int, piece: Piece) -> Bool {
  claim result == any other in 0..@pieces.size {
    @grid.touch(cell, other)
      and @pieces[other] != piece
      and province_of(@pieces[other]) == province_of(piece)
  }

  for side in 0..6 {
    other = @pieces.get(@grid.neighbor(cell, side)) else continue
    if other != piece and province_of(other) == province_of(piece) { return true }
  }

  false
}

// A piece of the province that touches the cell.
pub fn piece_beside(grid: Grid, pieces: [Piece], cell: Int, province: Owner) -> Piece? {
  claim (result is not none) == touches(grid, pieces, cell, province)
  claim if result is some(piece) {
    province_of(piece) == province
      and any other in 0..pieces.size { pieces[other] == piece and grid.touch(cell, other) }
  }

  for side in 0..6 {
    piece = pieces.get(grid.neighbor(cell, side)) else continue
    if province_of(piece) == province { return piece }
  }

  none
}

spec fn touches(grid: Grid, pieces: [Piece], cell: Int, province: Owner) -> Bool {
  any other in 0..pieces.size {
    province_of(pieces[other]) == province and grid.touch(cell, other)
  }
}

spec fn touches_two(grid: Grid, pieces: [Piece], cell: Int, province: Owner) -> Bool {
  any a in 0..pieces.size {
    any b in 0..pieces.size {
      grid.touch(cell, a)
        and grid.touch(cell, b)
        and pieces[a] != pieces[b]
        and province_of(pieces[a]) == province
        and province_of(pieces[b]) == province
    }
  }
}

// Why the rules refuse a trade, or none if they allow it. The first reason that applies is given.
pub spec fn refusal_of(grid: Grid, pieces: [Piece], cell: Size, taker: Owner) -> Refusal? {
  require cell < pieces.size

  giver = pieces[cell]
  if not grid.is_inside_rim(cell) { return Refusal.off_the_map }
  if province_of(giver) == taker { return Refusal.owned_already }
  if not touches(grid, pieces, cell, taker) { return Refusal.not_on_border }
  if giver != sea {
    if pieces.count(piece => piece == giver) == 1 {
      has_another = pieces.any(piece => piece != giver and province_of(piece) == province_of(giver))
      return if has_another { Refusal.last_of_piece } else { Refusal.last_hexagon }
    }

    if not is_one_piece(grid, pieces.with_item_at(cell, sea), giver) { return Refusal.would_split }
  }

  if touches_two(grid, pieces, cell, taker) { return Refusal.would_join }
  none
}

// The cells once a trade has been made.
pub spec fn traded(grid: Grid, pieces: [Piece], cell: Size, taker: Owner) -> [Piece] {
  require cell < pieces.size

  pieces.with_item_at(cell, piece_beside(grid, pieces, cell, taker) else pieces[cell])
}

// Hands a cell to `taker`. The sea can give and take too, and only it may be in several patches.
pub fn Board.trade(edit self, cell: Size, taker: Owner) fails Refusal {
  require cell < @pieces.size

  // A trade is refused just when the rules have a reason, and that's the reason that's given.
  spec refusal = refusal_of(old @grid, old @pieces, cell, taker)
  claim succeeds == (refusal is none)
  claim if refusal is some(reason) { fails reason }

  // A refusal changes nothing, and a trade changes only its cell.
  claim if fails {
    identical(self, old self)
  } else {
    @grid == old @grid
      and @pieces == traded(@grid, old @pieces, cell, taker)
      and province_of(@pieces[cell]) == taker
  }

  // No piece is ever wiped off the map, or brought onto it.
  claim every piece in 1..piece_count { @pieces.has(piece) == (old @pieces).has(piece) }

  from = @pieces[cell]
  if not @grid.is_inside_rim(cell) { fail Refusal.off_the_map }
  if province_of(from) == taker { fail Refusal.owned_already }
  to = piece_beside(@grid, @pieces, cell, taker) else fail Refusal.not_on_border
  joins = @would_join(cell, to)

  @pieces[cell] = sea
  objection = if from == sea { none } else { objection_to_loss(@grid, @pieces, from) }
  @pieces[cell] = if objection is none and not joins { to } else { from }
  if objection is some(reason) { fail reason }
  if joins { fail Refusal.would_join }
}

// What's wrong with what a piece has left, now that it has lost a cell.
fn objection_to_loss(grid: Grid, pieces: [Piece], giver: Piece) -> Refusal? {
  if pieces.has(giver) {
    return if is_whole(grid, pieces, giver) { none } else { Refusal.would_split }
  }

  has_another = pieces.any(piece => province_of(piece) == province_of(giver))
  if has_another { Refusal.last_of_piece } else { Refusal.last_hexagon }
}

// These may have come from a file, so any that can't be made are left out.
pub fn Board.after(take self, trades: [Trade]) -> Board {
  claim result.grid == old @grid and result.pieces == replayed(old @grid, old @pieces, trades)

  // Whatever the file says, no piece is wiped off the map, and no other appears on it.
  claim every piece in 1..piece_count { result.pieces.has(piece) == (old @pieces).has(piece) }

  for trade in trades {
    if trade.cell < @pieces.size {
      @trade(trade.cell, trade.taker) catch _ { continue }
    }
  }

  self
}
