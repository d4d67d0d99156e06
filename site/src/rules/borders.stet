// Which pieces are neighbors, and along how many sides of cells. A coast is a border with the sea.
import ./grid { Grid }
import ./pieces { Owner, Piece, max_provinces, province_of, sea, undivided }

// The table is only as wide as the ids on its map need, since most maps have few of them.
pub type Borders { pub readonly width: Int, lengths: List<Int> }

pub fn Borders.of(grid: Grid, pieces: [Piece]) -> Borders { Borders.among(grid, pieces, _ => true) }

// All of a province's land counts as its first piece.
pub fn Borders.of_provinces(grid: Grid, owners: [Owner]) -> Borders {
  Borders.of(grid, undivided(owners))
}

// Only the sides between two cells that count are measured.
pub fn Borders.among(grid: Grid, pieces: [Piece], counts: fn(Int) -> Bool) -> Borders {
  width: Int = max(pieces.max() else sea, max_provinces) + 1
  var borders = Borders { width, lengths: List.filled(width * width, 0) }
  for cell, piece in pieces {
    // Three sides are enough, since the other three belong to the cells before this one too.
    for side in 0..3 {
      next = grid.neighbor(cell, side)
      other = pieces.get(next) else continue
      if other != piece and counts(cell) and counts(next) { borders.lengthen(piece, other, 1) }
    }
  }

  borders
}

pub fn Borders.length(self, a: Piece, b: Piece) -> Int { @lengths[a * @width + b] }

pub fn Borders.are_neighbors(self, a: Piece, b: Piece) -> Bool { @length(a, b) > 0 }

// Follows the trade of a cell, whose six neighbors are in the pieces of `ring`.
pub fn Borders.follow_trade(edit self, ring: [Piece], giver: Piece, taker: Piece) {
  for other in ring {
    @lengthen(giver, other, -1)
    @lengthen(taker, other, 1)
  }
}

fn Borders.lengthen(edit self, a: Piece, b: Piece, sides: Int) {
  if a == b { return }
  @lengths[a * @width + b] += sides
  @lengths[b * @width + a] += sides
}

// Each pair of pieces that are neighbors, once.
pub fn Borders.pairs(self) -> List<(Piece, Piece)> {
  var found = List<(Piece, Piece)>()
  for a in sea + 1..@width {
    for b in a + 1..@width {
      if @are_neighbors(a, b) { found.push((a, b)) }
    }
  }

  found
}

// What became of the painted map's pairs of neighbors, and which pairs are new. They're pairs of
// pieces, or of provinces.
pub data Comparison<Id> { kept: List<(Id, Id)>, lost: List<(Id, Id)>, gained: List<(Id, Id)> }

pub fn compare(painted: Borders, now: Borders) -> Comparison<Piece> {
  Comparison {
    kept: painted.pairs().filter(((a, b)) => now.are_neighbors(a, b)),
    lost: painted.pairs().filter(((a, b)) => not now.are_neighbors(a, b)),
    gained: now.pairs().filter(((a, b)) => not painted.are_neighbors(a, b)),
  }
}

// Both sets of borders have to be from `Borders.of_provinces`.
pub fn compare_provinces(painted: Borders, now: Borders) -> Comparison<Owner> {
  Comparison { kept, lost, gained } = compare(painted, now)
  Comparison { kept: as_provinces(kept), lost: as_provinces(lost), gained: as_provinces(gained) }
}

fn as_provinces(pairs: [(Piece, Piece)]) -> List<(Owner, Owner)> {
  pairs.map(((a, b)) => (province_of(a), province_of(b)))
}
