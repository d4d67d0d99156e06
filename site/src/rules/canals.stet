// A piece that lies between two pieces of another province can't give its cells to either, since
// that would join them. If it's left with too many, the sea cuts through to it, and takes them.
import ./board { Board }
import ./grid { Grid }
import ./market { Market }
import ./painting { sheet }
import ./pieces { Owner, Piece, is_whole, mark_patch, owner_count, piece_count, province_of, sea }
import ./point { Point }
import ./replay { excess, no_trade_helps }
import ./survey { holdings }
import ./trading { finish, imbalance, settle }

// Each canal is tried on a copy of the market, and is kept only if it helps.
pub fn drain(edit market: Market) {
  claim market.opening == old market.opening and market.dues == old market.dues

  for piece in 1..piece_count {
    if market.surplus[piece] <= 0 or not parts_a_province(market, piece) { continue }
    var trial = copy market
    if not dig_canal(edit trial, piece) { continue }
    while trial.surplus[piece] > 0 and trial.pass(piece, sea, Int.max_value()) {}
    settle(edit trial)
    if imbalance(trial) < imbalance(market) { market = trial }
  }
}

// A ring grows again as hexagons are passed through it to the exclave inside. So once the trading
// is over, the sea cuts through to any that's left with too many, and nothing more is passed along.
// People's saved trades rely on every other board staying as it is. `painted` has the painting's
// pieces.
pub fn open_rings(edit market: Market, painted: [Piece], targets: [Size]) {
  require targets.size == owner_count
  proved require no_trade_helps(market.board, targets)
  claim market.opening == old market.opening and no_trade_helps(market.board, targets)
  claim if every id in 1..owner_count { excess(old market.board.pieces, targets, id) <= 0 } {
    identical(market, old market)
  }

  gaps = gaps_on(market.board, targets)
  for piece in 1..piece_count {
    if gaps[province_of(piece)] <= 0 or not market.board.pieces.has(piece) { continue }

    // Two rings that were painted one inside the other may have shrunk into a single one.
    is_ring = rings_an_exclave(market.board.grid, market.board.pieces, piece)
      or rings_an_exclave(sheet, painted, piece)
    if not is_ring { continue }
    var trial = copy market
    if not dig_canal(edit trial, piece) { continue }
    finish(edit trial, targets)
    if total_gap(trial.board, targets) < total_gap(market.board, targets) { market = trial }
  }
}

// How many hexagons each province has beyond its target, or beyond the one that it has to keep.
fn gaps_on(board: Board, targets: [Size]) -> List<Int> {
  held = holdings(board.owners())
  List.filled_by(owner_count, id => {
    if id == sea or held[id] == 0 { 0 } else { Int(held[id]) - max(targets[id], 1) }
  })
}

fn total_gap(board: Board, targets: [Size]) -> Int { gaps_on(board, targets).sum(gap => gap.abs()) }

// Whether another province has one piece inside the ring, and one outside it.
fn rings_an_exclave(grid: Grid, pieces: [Piece], ring: Piece) -> Bool {
  // The first cell is on the map's rim.
  is_outside = mark_patch(grid, pieces.map(it => if it == ring { ring } else { Piece(sea) }), 0)
  var inside = Set<Owner>(), outside = Set<Owner>()
  for cell, piece in pieces {
    province = province_of(piece)
    if province == sea or province == province_of(ring) { continue }
    if is_outside[cell] { outside.add(province) } else { inside.add(province) }
  }

  inside.any(province => outside.has(province))
}

fn parts_a_province(market: Market, piece: Piece) -> Bool {
  beside = List
    .filled_by(market.borders.width, other => Piece(other))
    .filter(other => market.borders.are_neighbors(piece, other))
  Set.of(beside.map(other => province_of(other))).size < beside.size
}

// Sinks land on the way to a cell that the piece can spare, until the sea has taken one. It follows
// the piece's edge where it can, since a canal across another piece would split it.
fn dig_canal(edit market: Market, piece: Piece) -> Bool {
  grid = market.board.grid
  goals = spare_places(market.board, piece)
  for _ in 0..grid.columns {
    if market.pass(piece, sea, Int.max_value()) { return true }
    coast = List
      .filled_by(grid.size(), cell => Size(cell))
      .filter(cell => market.board.pieces[cell] != sea and market.board.borders_on(cell, sea))
      .map(cell => {
        distance = goals.map(goal => goal.distance_to(grid.center(cell))).min() else 0.0
        (not market.board.borders_on(cell, piece), distance, cell)
      })

    for (_, _, cell) in coast.sorted_by(it => (it.0, it.1)) {
      if market.try_trade(cell, sea) { break }
    }
  }

  false
}

fn spare_places(board: Board, piece: Piece) -> List<Point> {
  var places = List<Point>(), pieces = copy board.pieces
  for cell, it in board.pieces {
    if it != piece { continue }
    pieces[cell] = sea
    if is_whole(board.grid, pieces, piece) { places.push(board.grid.center(cell)) }
    pieces[cell] = piece
  }

  places
}
