// Numbers the provinces' pieces, says what it means for one to be whole, and finds out whether it
// is.
import ./grid { Grid }

pub const max_provinces = 24

// A cell's owner is a province's id, or else the sea.
pub type Owner = Int where 0 <= it <= max_provinces
pub const sea: Owner = 0
pub const owner_count = max_provinces + 1

// The most pieces that one province keeps.
pub const max_pieces = 8
pub const piece_count = max_provinces * max_pieces + 1

// One of a province's pieces, or else the sea. A first piece has its province's id, the second
// pieces come after all of those, and so on.
pub type Piece = Int where 0 <= it < piece_count

pub fn piece_of(province: Owner, rank: Int) -> Piece {
  require province != sea and 0 <= rank < max_pieces
  claim province_of(result) == province and rank_of(result) == rank

  Piece(province + max_provinces * rank)
}

pub fn province_of(piece: Piece) -> Owner {
  if piece == sea { sea } else { Owner((piece - 1) % max_provinces + 1) }
}

// A first piece's rank is 0.
pub fn rank_of(piece: Piece) -> Int { (piece - 1) / max_provinces }

// Each cell's province.
pub fn owners_of(pieces: [Piece]) -> List<Owner> { pieces.map(piece => province_of(piece)) }

// Counts all of each province's land as its first piece.
pub fn undivided(owners: [Owner]) -> List<Piece> { owners.map(owner => Piece(owner)) }

// No two pieces of one province touch.
pub spec fn are_kept_apart(grid: Grid, pieces: [Piece]) -> Bool {
  every a in 0..pieces.size {
    every b in 0..pieces.size {
      if grid.touch(a, b) and province_of(pieces[a]) == province_of(pieces[b]) {
        pieces[a] == pieces[b]
      }
    }
  }
}

pub spec fn owns(pieces: [Piece], piece: Piece, cell: Int) -> Bool {
  0 <= cell < pieces.size and pieces[cell] == piece
}

pub spec fn is_marked(marks: [Bool], cell: Int) -> Bool { 0 <= cell < marks.size and marks[cell] }

// None of the piece's marked cells touches one of its unmarked cells.
pub spec fn is_cut_off(grid: Grid, pieces: [Piece], piece: Piece, marks: [Bool]) -> Bool {
  every a in 0..pieces.size {
    every b in 0..pieces.size {
      if pieces[a] == piece and pieces[b] == piece and grid.touch(a, b) {
        is_marked(marks, a) == is_marked(marks, b)
      }
    }
  }
}

// There's no way to mark some of the piece's cells, and not all, so that they're cut off from
// the rest.
pub spec fn is_one_piece(grid: Grid, pieces: [Piece], piece: Piece) -> Bool {
  every marks: List<Bool> {
    if is_cut_off(grid, pieces, piece, marks) {
      every a in 0..pieces.size {
        every b in 0..pieces.size {
          if pieces[a] == piece and pieces[b] == piece {
            is_marked(marks, a) == is_marked(marks, b)
          }
        }
      }
    }
  }
}

// Marks the patch that `start` is in, which is every cell that can be walked to from there without
// leaving its piece.
pub fn mark_patch(grid: Grid, pieces: [Piece], start: Size) -> List<Bool> {
  require start < pieces.size
  claim result.size == pieces.size and result[start]
  claim is_cut_off(grid, pieces, pieces[start], result)
  claim is_tied_to(grid, pieces, start, result)

  piece = pieces[start]
  var reached = List.filled(pieces.size, false)
  var waiting: List<Int> = [start]
  reached[start] = true
  while waiting.pop() is some(cell) {
    // A cell that has been reached is still waiting, or its piece's cells round it are reached.
    invariant every other in waiting { is_marked(reached, other) }
    invariant every a in 0..pieces.size {
      if reached[a] and not waiting.has(a) { is_surrounded(grid, pieces, piece, reached, a) }
    }

    for side in 0..6 {
      next = grid.neighbor(cell, side)
      if 0 <= next < pieces.size and pieces[next] == piece and not reached[next] {
        reached[next] = true
        waiting.push(next)
      }
    }
  }

  reached
}

// Each cell that's reached is in the same piece as `start`, and can't be cut off from it.
pub spec fn is_tied_to(grid: Grid, pieces: [Piece], start: Size, reached: [Bool]) -> Bool {
  require start < pieces.size

  (every cell in 0..reached.size {
    if reached[cell] { owns(pieces, pieces[start], cell) }
  })
    and every marks: List<Bool> {
      if is_cut_off(grid, pieces, pieces[start], marks) {
        every cell in 0..reached.size {
          if reached[cell] { is_marked(marks, cell) == is_marked(marks, start) }
        }
      }
    }
}

spec fn is_surrounded(
  grid: Grid,
  pieces: [Piece],
  piece: Piece,
  reached: [Bool],
  cell: Int,
) -> Bool {
  every other in 0..pieces.size {
    if pieces[other] == piece and grid.touch(cell, other) { is_marked(reached, other) }
  }
}

pub fn is_whole(grid: Grid, pieces: [Piece], piece: Piece) -> Bool {
  claim result == is_one_piece(grid, pieces, piece)

  start = pieces.find(piece) else return true
  reached = mark_patch(grid, pieces, Size(start))
  for cell, it in pieces {
    if it == piece and not reached[cell] { return false }
  }

  true
}
