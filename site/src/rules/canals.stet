// A piece that lies between two pieces of another province can't give its cells to either, since
// that would join them. If it's left with too many, the sea cuts through to it, and takes them.
import ./board { Board }
import ./market { Market }
import ./pieces { Piece, is_whole, piece_count, province_of, sea }
import ./point { Point }
import ./trading { imbalance, settle }

// Each canal is tried on a copy of the market, and is kept only if it helps.
pub fn drain(edit market: Market) {
  claim market.opening == old market.opening and market.dues == old market.dues

  for piece in 1..piece_count {
    if market.surplus[piece] <= 0 or not parts_a_province(market, piece) { continue }
    var trial = copy market
    if not dig_canal(edit trial, piece) { continue }
    while trial.surplus[piece] > 0 and trial.pass(piece, sea, Int.max_value()) {}
    settle(edit trial)
    if imbalance(trial) < imbalance(market) { market = trial }
  }
}

fn parts_a_province(market: Market, piece: Piece) -> Bool {
  beside = List
    .filled_by(market.borders.width, other => Piece(other))
    .filter(other => market.borders.are_neighbors(piece, other))
  Set.of(beside.map(other => province_of(other))).size < beside.size
}

// Sinks land on the way to a cell that the piece can spare, until the sea has taken one. It follows
// the piece's edge where it can, since a canal across another piece would split it.
fn dig_canal(edit market: Market, piece: Piece) -> Bool {
  grid = market.board.grid
  goals = spare_places(market.board, piece)
  for _ in 0..grid.columns {
    if market.pass(piece, sea, Int.max_value()) { return true }
    coast = List
      .filled_by(grid.size(), cell => Size(cell))
      .filter(cell => market.board.pieces[cell] != sea and market.board.borders_on(cell, sea))
      .map(cell => {
        distance = goals.map(goal => goal.distance_to(grid.center(cell))).min() else 0.0
        (not market.board.borders_on(cell, piece), distance, cell)
      })

    for (_, _, cell) in coast.sorted_by(it => (it.0, it.1)) {
      if market.try_trade(cell, sea) { break }
    }
  }

  false
}

fn spare_places(board: Board, piece: Piece) -> List<Point> {
  var places = List<Point>(), pieces = copy board.pieces
  for cell, it in board.pieces {
    if it != piece { continue }
    pieces[cell] = sea
    if is_whole(board.grid, pieces, piece) { places.push(board.grid.center(cell)) }
    pieces[cell] = piece
  }

  places
}
