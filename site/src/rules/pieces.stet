// Says what it means for a province to be in one piece, and finds out whether it is.
import ./grid { Grid }

pub const max_provinces = 24

// A cell's owner is a province's id, or else the sea.
pub type Owner = Int where 0 <= it <= max_provinces
pub const sea: Owner = 0

// The most pieces that one province keeps.
pub const max_pieces = 8
pub const piece_count = max_provinces * max_pieces + 1

// One of a province's pieces, or else the sea. A first piece has its province's id, the second
// pieces come after all of those, and so on.
pub type Piece = Int where 0 <= it < piece_count

pub fn piece_of(province: Owner, rank: Int) -> Piece {
  require province != sea and 0 <= rank < max_pieces
  claim province_of(result) == province and rank_of(result) == rank

  Piece(province + max_provinces * rank)
}

pub fn province_of(piece: Piece) -> Owner {
  if piece == sea { sea } else { Owner((piece - 1) % max_provinces + 1) }
}

// A first piece's rank is 0.
pub fn rank_of(piece: Piece) -> Int { (piece - 1) / max_provinces }

// Each cell's province.
pub fn owners_of(pieces: [Piece]) -> List<Owner> { pieces.map(piece => province_of(piece)) }

pub spec fn owns(owners: [Owner], province: Owner, cell: Int) -> Bool {
  0 <= cell < owners.size and owners[cell] == province
}

pub spec fn is_marked(marks: [Bool], cell: Int) -> Bool { 0 <= cell < marks.size and marks[cell] }

// None of the province's marked cells touches one of its unmarked cells.
pub spec fn is_cut_off(grid: Grid, owners: [Owner], province: Owner, marks: [Bool]) -> Bool {
  every a in 0..owners.size {
    every b in 0..owners.size {
      if owners[a] == province and owners[b] == province and grid.touch(a, b) {
        is_marked(marks, a) == is_marked(marks, b)
      }
    }
  }
}

// There's no way to mark some of the province's cells, and not all, so that they're cut off from
// the rest.
pub spec fn is_one_piece(grid: Grid, owners: [Owner], province: Owner) -> Bool {
  every marks: List<Bool> {
    if is_cut_off(grid, owners, province, marks) {
      every a in 0..owners.size {
        every b in 0..owners.size {
          if owners[a] == province and owners[b] == province {
            is_marked(marks, a) == is_marked(marks, b)
          }
        }
      }
    }
  }
}

// Marks every cell that can be walked to from `start` without leaving its owner's land.
pub fn piece_at(grid: Grid, owners: [Owner], start: Size) -> List<Bool> {
  require start < owners.size
  claim result.size == owners.size and result[start]
  claim is_cut_off(grid, owners, owners[start], result)
  claim is_tied_to(grid, owners, start, result)

  province = owners[start]
  var reached = List.filled(owners.size, false)
  var waiting: List<Int> = [start]
  reached[start] = true
  while waiting.pop() is some(cell) {
    // A cell that has been reached is still waiting, or its province's cells round it are reached.
    invariant every other in waiting { is_marked(reached, other) }
    invariant every a in 0..owners.size {
      if reached[a] and not waiting.has(a) { is_surrounded(grid, owners, province, reached, a) }
    }

    for side in 0..6 {
      next = grid.neighbor(cell, side)
      if 0 <= next < owners.size and owners[next] == province and not reached[next] {
        reached[next] = true
        waiting.push(next)
      }
    }
  }

  reached
}

// Each cell that's reached has the same owner as `start`, and can't be cut off from it.
pub spec fn is_tied_to(grid: Grid, owners: [Owner], start: Size, reached: [Bool]) -> Bool {
  require start < owners.size

  (every cell in 0..reached.size {
    if reached[cell] { owns(owners, owners[start], cell) }
  })
    and every marks: List<Bool> {
      if is_cut_off(grid, owners, owners[start], marks) {
        every cell in 0..reached.size {
          if reached[cell] { is_marked(marks, cell) == is_marked(marks, start) }
        }
      }
    }
}

spec fn is_surrounded(
  grid: Grid,
  owners: [Owner],
  province: Owner,
  reached: [Bool],
  cell: Int,
) -> Bool {
  every other in 0..owners.size {
    if owners[other] == province and grid.touch(cell, other) { is_marked(reached, other) }
  }
}

pub fn is_whole(grid: Grid, owners: [Owner], province: Owner) -> Bool {
  claim result == is_one_piece(grid, owners, province)

  start = owners.find(province) else return true
  reached = piece_at(grid, owners, Size(start))
  for cell, owner in owners {
    if owner == province and not reached[cell] { return false }
  }

  true
}
