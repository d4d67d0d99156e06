// Finds the best hexagon for one piece to pass to another. Nothing here is trusted: it only makes
// offers, and the board refuses any that would break a rule.
import math { pi }
import ./board { Board, Trade }
import ./borders { Borders }
import ./pieces { Piece, piece_count, province_of, sea }
import ./point { Point }
import ./replay { leads_to }
import ./survey { beyond_goals, goal_for, is_on_edge, piece_sizes }

// What it costs to differ from the painted map. Losing a neighbor is the worst.
pub const lost_border_harm = 4
const other_harm = 1

pub type Market {
  pub readonly board: Board,
  pub readonly dues: List<Size>,
  pub readonly painted: Borders,
  pub readonly borders: Borders,
  // How many cells each piece has beyond its goal. The sea's makes these add up to zero.
  pub readonly surplus: List<Int>,
  pub readonly trades: List<Trade> = [],
  // Once this is false, the sea gives or takes as many cells as it's asked to.
  pub readonly keeps_total: Bool = true,
  shapes: List<Shape>,
  // The board as it was before any trade.
  pub readonly opening: ProofOnly<Board>,
}
  // Whatever the search tries or takes back, its list has just the trades that made its board.
  claim leads_to(@opening, @trades, @board)
  claim @dues.size == piece_count and @surplus.size == piece_count
  claim every piece in 1..piece_count {
    if @board.pieces.has(piece) {
      @surplus[piece] == @board.pieces.count(it => it == piece) - max(@dues[piece], 1)
    }
  }

// A running total of where a piece's cells are.
type Shape { sum: Point = Point {}, cells: F64 = 0.0 }

fn Shape.add(edit self, center: Point, cells: F64) {
  @sum += center * cells
  @cells += cells
}

pub fn Market.new(take board: Board, take painted: Borders, dues: [Size]) -> Market {
  require dues.size == piece_count
  claim result.opening == board and result.dues == dues

  var surplus = beyond_goals(piece_sizes(board.pieces), dues)
  surplus[sea] = -surplus.sum()
  var shapes = List.filled(piece_count, Shape {})
  for cell, piece in board.pieces { shapes[piece].add(board.grid.center(cell), 1.0) }
  borders = Borders.of(board.grid, board.pieces)
  Market { opening: proof_only(board), board, dues, painted, borders, surplus, shapes }
}

pub fn Market.give_up_total(edit self) { @keeps_total = false }

pub fn Market.set_due(edit self, piece: Piece, due: Size) {
  require piece != sea

  rise = Int(goal_for(due)) - goal_for(@dues[piece])
  @dues[piece] = due
  @surplus[piece] -= rise
  @surplus[sea] += rise
}

// Makes the cheapest trade that the board allows, of those that do no more than `most_harm`.
pub fn Market.pass(edit self, giver: Piece, taker: Piece, most_harm: Int) -> Bool {
  offers = @frontier(giver, taker).filter_map(cell => (try @price(cell, taker, most_harm), cell))
  for (_, cell) in offers.sorted_by(offer => offer.0) {
    if @try_trade(cell, taker) { return true }
  }

  false
}

// The price of the cheapest trade from each giver to each taker that has one.
pub fn Market.quotes(self, most_harm: Int) -> Map<(Piece, Piece), F64> {
  (grid, pieces) = (@board.grid, @board.pieces)
  var quotes = Map<(Piece, Piece), F64>()
  for cell, giver in pieces {
    if not grid.is_inside_rim(cell) or not is_on_edge(grid, pieces, cell) { continue }
    ring = @ring(cell)
    for side, taker in ring {
      if taker == giver or ring[..side].has(taker) { continue }
      price = @price(cell, taker, most_harm) else continue
      quotes[(giver, taker)] = min(price, quotes.get((giver, taker)) else price)
    }
  }

  quotes
}

fn Market.price(self, cell: Size, taker: Piece, most_harm: Int) -> F64? {
  if @board.would_join(cell, taker) { return none }
  harm = @harm(cell, taker)
  if harm > most_harm { none } else { 10.0 * F64(harm) + @ugliness(cell, taker) }
}

pub fn Market.try_trade(edit self, cell: Size, taker: Piece) -> Bool {
  giver = @board.pieces[cell]
  if not @board.borders_on(cell, taker) { return false }
  @board.trade(cell, province_of(taker)) catch _ { return false }
  @trades.push(Trade { cell, taker: province_of(taker) })
  @surplus[giver] -= 1
  @surplus[taker] += 1
  @borders.follow_trade(@ring(cell), giver, taker)
  @shapes[giver].add(@board.grid.center(cell), -1.0)
  @shapes[taker].add(@board.grid.center(cell), 1.0)
  true
}

// The giver's cells that touch the taker. They're found from the land, since the sea is large.
pub fn Market.frontier(self, giver: Piece, taker: Piece) -> List<Size> {
  (grid, pieces) = (@board.grid, @board.pieces)
  var cells = List<Size>()
  for cell, piece in pieces {
    if giver != sea {
      if piece == giver and @board.borders_on(cell, taker) { cells.push(cell) }
    } else if piece == taker {
      for side in 0..6 {
        next = grid.neighbor(cell, side)
        if pieces[next] == sea and grid.is_inside_rim(next) { cells.push_unique(Size(next)) }
      }
    }
  }

  cells
}

// The pieces of the six cells round this one.
pub fn Market.ring(self, cell: Size) -> List<Piece> {
  List.filled_by(6, side => @board.pieces[@board.grid.neighbor(cell, side)])
}

// How much further a trade takes the borders from those that were painted. It's less than zero if
// the trade mends one.
pub fn Market.harm(self, cell: Size, taker: Piece) -> Int {
  (giver, ring) = (@board.pieces[cell], @ring(cell))
  var harm = @border_harm(giver, taker, sides_of(ring, giver) - sides_of(ring, taker))
  for side, other in ring {
    if other == giver or other == taker or ring[..side].has(other) { continue }
    harm += @border_harm(giver, other, -sides_of(ring, other))
    harm += @border_harm(taker, other, sides_of(ring, other))
  }

  harm
}

fn Market.border_harm(self, a: Piece, b: Piece, change: Int) -> Int {
  length = @borders.length(a, b)
  @flaw(a, b, length + change > 0) - @flaw(a, b, length > 0)
}

fn Market.flaw(self, a: Piece, b: Piece, are_neighbors: Bool) -> Int {
  if are_neighbors == @painted.are_neighbors(a, b) { return 0 }
  if are_neighbors or a == sea or b == sea { other_harm } else { lost_border_harm }
}

// A good trade shortens the border, and moves a cell from the giver's outskirts to near the taker's
// middle. A bad one pinches the giver, or closes the taker round someone else.
fn Market.ugliness(self, cell: Size, taker: Piece) -> F64 {
  (giver, ring) = (@board.pieces[cell], @ring(cell))
  longer = sides_of(ring, giver) - sides_of(ring, taker)
  pinches = max(count_runs(ring, giver) - 1, 0) + count_runs(ring, taker) - 1
  0.5 * F64(longer)
    + 6.0 * F64(pinches)
    + 2.5 * (@remoteness(cell, taker) - @remoteness(cell, giver))
}

// This is 1 at the edge of a round piece, and everywhere in the sea.
fn Market.remoteness(self, cell: Size, piece: Piece) -> F64 {
  if piece == sea { return 1.0 }
  shape = @shapes[piece]
  radius = (shape.cells * @board.grid.cell_area() / pi).sqrt()
  @board.grid.center(cell).distance_to(shape.sum / shape.cells) / radius
}

fn sides_of(ring: [Piece], piece: Piece) -> Int { ring.count(it => it == piece) }

// How many separate stretches of a ring a piece has.
fn count_runs(ring: [Piece], piece: Piece) -> Int {
  var runs = 0
  for side, it in ring {
    if it == piece and ring[(side + 1) % 6] != piece { runs += 1 }
  }

  runs
}
