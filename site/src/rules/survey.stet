// Measures the provinces and their pieces on a honeycomb. Each list here has an entry for every
// owner, or for every piece, by its id.
import ./grid { Grid }
import ./pieces { Owner, Piece, owner_count, piece_count, sea }
import ./point { Point }

// How many cells each owner has.
pub fn holdings(owners: [Owner]) -> List<Size> {
  claim result.size == owner_count
  claim every id in 0..owner_count { result[id] == owners.count(owner => owner == id) }

  var counts = List.filled(owner_count, Size(0))
  for owner in owners { counts[owner] += 1 }
  counts
}

// How many cells each piece has.
pub fn piece_sizes(pieces: [Piece]) -> List<Size> {
  claim result.size == piece_count
  claim every id in 0..piece_count { result[id] == pieces.count(piece => piece == id) }

  var counts = List.filled(piece_count, Size(0))
  for piece in pieces { counts[piece] += 1 }
  counts
}

// What a province trades toward, given its target, or a piece, given its due. Each keeps its last
// hexagon, so 0 counts as 1.
pub fn goal_for(target: Size) -> Size { max(target, 1) }

// How many cells each province or each piece has beyond its goal. It's 0 for the sea, and for any
// that isn't on the board.
pub fn beyond_goals(held: [Size], targets: [Size]) -> List<Int> {
  require held.size == targets.size

  List.filled_by(held.size, id => {
    if id == sea or held[id] == 0 { 0 } else { Int(held[id]) - goal_for(targets[id]) }
  })
}

// A piece's heart is the cell that's deepest inside it. Unlike its centroid, that's always on
// its own land. A tie goes to the cell that's nearest the centroid.
pub fn hearts(grid: Grid, pieces: [Piece]) -> List<Int?> {
  claim result.size == piece_count
  claim every id in 0..piece_count { (result[id] is not none) == (id != sea and pieces.has(id)) }

  (depth, middles) = (depths(grid, pieces), centroids(grid, pieces))
  var found = List<Int?>.filled(piece_count, none)
  for cell, piece in pieces {
    if piece == sea { continue }
    best = found[piece] else {
      found[piece] = cell
      continue
    }

    is_nearer =
      grid.center(cell).distance_to(middles[piece]) <= grid.center(best).distance_to(middles[piece])
    if depth[cell] > depth[best] or (depth[cell] == depth[best] and is_nearer) {
      found[piece] = cell
    }
  }

  found
}

fn centroids(grid: Grid, pieces: [Piece]) -> List<Point> {
  counts = piece_sizes(pieces)
  var sums = List.filled(piece_count, Point {})
  for cell, piece in pieces { sums[piece] += grid.center(cell) }
  List.filled_by(piece_count, id => sums[id] / F64(max(counts[id], 1)))
}

// A cell on a piece's edge has a depth of 1, and the sea has none.
fn depths(grid: Grid, pieces: [Piece]) -> List<Int> {
  var depth = List.filled(pieces.size, 0), waiting = Deque<Int>()
  for cell, piece in pieces {
    if piece != sea and is_on_edge(grid, pieces, cell) {
      depth[cell] = 1
      waiting.push_back(cell)
    }
  }

  while waiting.pop_front() is some(cell) {
    for side in 0..6 {
      next = grid.neighbor(cell, side)
      if pieces[next] == pieces[cell] and depth[next] == 0 {
        depth[next] = depth[cell] + 1
        waiting.push_back(next)
      }
    }
  }

  depth
}

pub fn is_on_edge(grid: Grid, pieces: [Piece], cell: Int) -> Bool {
  for side in 0..6 {
    if pieces[grid.neighbor(cell, side)] != pieces[cell] { return true }
  }

  false
}
