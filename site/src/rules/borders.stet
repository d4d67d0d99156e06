// Which pieces are neighbors, and along how many sides of cells. A coast is a border with the sea.
import ./grid { Grid }
import ./pieces { Piece, max_provinces, sea }

// The table is only as wide as the ids on its map need, since most maps have few of them.
pub type Borders { pub readonly width: Int, lengths: List<Int> }

pub fn Borders.of(grid: Grid, pieces: [Piece]) -> Borders { Borders.among(grid, pieces, _ => true) }

// Only the sides between two cells that count are measured.
pub fn Borders.among(grid: Grid, pieces: [Piece], counts: fn(Int) -> Bool) -> Borders {
  width: Int = max(pieces.max() else sea, max_provinces) + 1
  var borders = Borders { width, lengths: List.filled(width * width, 0) }
  for cell, piece in pieces {
    // Three sides are enough, since the other three belong to the cells before this one too.
    for side in 0..3 {
      next = grid.neighbor(cell, side)
      other = pieces.get(next) else continue
      if other != piece and counts(cell) and counts(next) { borders.lengthen(piece, other, 1) }
    }
  }

  borders
}

pub fn Borders.length(self, a: Piece, b: Piece) -> Int { @lengths[a * @width + b] }

pub fn Borders.are_neighbors(self, a: Piece, b: Piece) -> Bool { @length(a, b) > 0 }

// Follows the trade of a cell, whose six neighbors are in the pieces of `ring`.
pub fn Borders.follow_trade(edit self, ring: [Piece], giver: Piece, taker: Piece) {
  for other in ring {
    @lengthen(giver, other, -1)
    @lengthen(taker, other, 1)
  }
}

fn Borders.lengthen(edit self, a: Piece, b: Piece, sides: Int) {
  if a == b { return }
  @lengths[a * @width + b] += sides
  @lengths[b * @width + a] += sides
}

// Each pair of pieces that are neighbors, once.
pub fn Borders.pairs(self) -> List<(Piece, Piece)> {
  var found = List<(Piece, Piece)>()
  for a in sea + 1..@width {
    for b in a + 1..@width {
      if @are_neighbors(a, b) { found.push((a, b)) }
    }
  }

  found
}

// What became of the painted map's pairs of neighbors, and which pairs are new.
pub data Comparison {
  kept: List<(Piece, Piece)>,
  lost: List<(Piece, Piece)>,
  gained: List<(Piece, Piece)>,
}

pub fn compare(painted: Borders, now: Borders) -> Comparison {
  Comparison {
    kept: painted.pairs().filter(((a, b)) => now.are_neighbors(a, b)),
    lost: painted.pairs().filter(((a, b)) => not now.are_neighbors(a, b)),
    gained: now.pairs().filter(((a, b)) => not painted.are_neighbors(a, b)),
  }
}
