// Measures the provinces on a honeycomb. Each list here has an entry for every owner, by its id.
import ./grid { Grid }
import ./pieces { Owner, max_provinces, sea }
import ./point { Point }

pub const owner_count = max_provinces + 1

// How many cells each owner has.
pub fn holdings(owners: [Owner]) -> List<Size> {
  claim result.size == owner_count
  claim every id in 0..owner_count { result[id] == owners.count(owner => owner == id) }

  var counts = List.filled(owner_count, Size(0))
  for owner in owners { counts[owner] += 1 }
  counts
}

// A province's heart is the cell that's deepest inside it. Unlike its centroid, that's always on
// its own land. A tie goes to the cell that's nearest the centroid.
pub fn hearts(grid: Grid, owners: [Owner]) -> List<Int?> {
  claim result.size == owner_count
  claim every id in 0..owner_count { (result[id] is not none) == (id != sea and owners.has(id)) }

  (depth, middles) = (depths(grid, owners), centroids(grid, owners))
  var found = List<Int?>.filled(owner_count, none)
  for cell, owner in owners {
    if owner == sea { continue }
    best = found[owner] else {
      found[owner] = cell
      continue
    }

    is_nearer =
      grid.center(cell).distance_to(middles[owner]) <= grid.center(best).distance_to(middles[owner])
    if depth[cell] > depth[best] or (depth[cell] == depth[best] and is_nearer) {
      found[owner] = cell
    }
  }

  found
}

fn centroids(grid: Grid, owners: [Owner]) -> List<Point> {
  counts = holdings(owners)
  var sums = List.filled(owner_count, Point {})
  for cell, owner in owners { sums[owner] += grid.center(cell) }
  List.filled_by(owner_count, id => sums[id] / F64(max(counts[id], 1)))
}

// A cell on a province's edge has a depth of 1, and the sea has none.
fn depths(grid: Grid, owners: [Owner]) -> List<Int> {
  var depth = List.filled(owners.size, 0), waiting = Deque<Int>()
  for cell, owner in owners {
    if owner != sea and is_on_edge(grid, owners, cell) {
      depth[cell] = 1
      waiting.push_back(cell)
    }
  }

  while waiting.pop_front() is some(cell) {
    for side in 0..6 {
      next = grid.neighbor(cell, side)
      if owners[next] == owners[cell] and depth[next] == 0 {
        depth[next] = depth[cell] + 1
        waiting.push_back(next)
      }
    }
  }

  depth
}

pub fn is_on_edge(grid: Grid, owners: [Owner], cell: Int) -> Bool {
  for side in 0..6 {
    if owners[grid.neighbor(cell, side)] != owners[cell] { return true }
  }

  false
}
