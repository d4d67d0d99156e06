// A piece that lies between two pieces of another province can't give its cells to either, since
// that would join them. If it's left with too many, the sea cuts through to it, and takes them.
//
// The sea cuts twice, and `try_canal` digs and judges both. They differ in three things, and each
// decides some worlds' hexagons:
//
//                    The first cut                   The last cut
//   Who gets one     a piece that's over its due,    a province that's over its target,
//                    and parts another province      and goes all the way round an exclave
//   What follows     pieces trade along routes       only direct trades that help
//   What's better    pieces nearer their dues        provinces nearer their targets
import ./board { Board }
import ./grid { Grid }
import ./market { Market }
import ./painting { sheet }
import ./pieces { Owner, Piece, is_whole, mark_patch, owner_count, piece_count, province_of, sea }
import ./point { Point }
import ./replay { excess, no_trade_helps }
import ./trading { finish, gaps_on, imbalance, settle }

// This comes while the pieces are still trading toward their dues.
pub fn make_first_cut(edit market: Market) {
  claim market.opening == old market.opening and market.dues == old market.dues

  for piece in 1..piece_count {
    if market.surplus[piece] <= 0 or not parts_a_province(market, piece) { continue }
    try_canal(
      edit market,
      piece,
      it => imbalance(it),
      (edit trial) => {
        while trial.surplus[piece] > 0 and trial.pass(piece, sea, Int.max_value()) {}
        settle(edit trial)
      },
    )
  }
}

// A ring grows again as hexagons are passed through it to the exclave inside, so no route may
// follow this cut. By now only the targets count, and the dues are no guide. `painted` has the
// painting's pieces.
pub fn make_last_cut(edit market: Market, painted: [Piece], targets: [Size]) {
  require targets.size == owner_count
  proved require no_trade_helps(market.board, targets)
  claim market.opening == old market.opening and no_trade_helps(market.board, targets)
  claim if every id in 1..owner_count { excess(old market.board.pieces, targets, id) <= 0 } {
    identical(market, old market)
  }

  // This goes by who was over before any of these canals was dug.
  gaps = gaps_on(market.board, targets)
  for piece in 1..piece_count {
    if gaps[province_of(piece)] <= 0 or not is_ring(market.board, painted, piece) { continue }
    try_canal(
      edit market,
      piece,
      it => total_gap(it.board, targets),
      (edit trial) => finish(edit trial, targets),
    )
  }
}

// Digs to the piece on a copy of the market, and lets the trading `recover`. The copy is only kept
// if that lessens the `error`.
fn try_canal(
  edit market: Market,
  piece: Piece,
  error: fn(Market) -> Int,
  recover: fn(edit Market),
) {
  var trial = copy market
  if not dig_canal(edit trial, piece) { return }
  recover(edit trial)
  if error(trial) < error(market) { market = trial }
}

fn total_gap(board: Board, targets: [Size]) -> Int { gaps_on(board, targets).sum(gap => gap.abs()) }

// Whether two pieces of one province are beside this piece.
fn parts_a_province(market: Market, piece: Piece) -> Bool {
  beside = List
    .filled_by(market.borders.width, other => Piece(other))
    .filter(other => market.borders.are_neighbors(piece, other))
  Set.of(beside.map(other => province_of(other))).size < beside.size
}

// Two rings that were painted one inside the other may have shrunk into a single one, so a ring in
// the paint counts too.
fn is_ring(board: Board, painted: [Piece], piece: Piece) -> Bool {
  board.pieces.has(piece)
    and (rings_an_exclave(board.grid, board.pieces, piece)
      or rings_an_exclave(sheet, painted, piece))
}

// Whether another province has one piece inside the ring, and one outside it.
fn rings_an_exclave(grid: Grid, pieces: [Piece], ring: Piece) -> Bool {
  // The first cell is on the map's rim.
  is_outside = mark_patch(grid, pieces.map(it => if it == ring { ring } else { Piece(sea) }), 0)
  var inside = Set<Owner>(), outside = Set<Owner>()
  for cell, piece in pieces {
    province = province_of(piece)
    if province == sea or province == province_of(ring) { continue }
    if is_outside[cell] { outside.add(province) } else { inside.add(province) }
  }

  inside.any(province => outside.has(province))
}

// Sinks land on the way to a cell that the piece can spare, until the sea has taken one. It follows
// the piece's edge where it can, since a canal across another piece would split it.
fn dig_canal(edit market: Market, piece: Piece) -> Bool {
  grid = market.board.grid
  goals = spare_places(market.board, piece)
  for _ in 0..grid.columns {
    if market.pass(piece, sea, Int.max_value()) { return true }
    coast = List
      .filled_by(grid.size(), cell => Size(cell))
      .filter(cell => market.board.pieces[cell] != sea and market.board.borders_on(cell, sea))
      .map(cell => {
        distance = goals.map(goal => goal.distance_to(grid.center(cell))).min() else 0.0
        (not market.board.borders_on(cell, piece), distance, cell)
      })

    for (_, _, cell) in coast.sorted_by(it => (it.0, it.1)) {
      if market.try_trade(cell, sea) { break }
    }
  }

  false
}

fn spare_places(board: Board, piece: Piece) -> List<Point> {
  var places = List<Point>(), pieces = copy board.pieces
  for cell, it in board.pieces {
    if it != piece { continue }
    pieces[cell] = sea
    if is_whole(board.grid, pieces, piece) { places.push(board.grid.center(cell)) }
    pieces[cell] = piece
  }

  places
}
