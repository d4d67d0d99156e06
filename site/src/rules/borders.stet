// Which owners are neighbors, and along how many sides of cells. A coast is a border with the sea.
import ./grid { Grid }
import ./pieces { Owner, sea }
import ./survey { owner_count }

pub type Borders { lengths: List<Int> }

pub fn Borders.of(grid: Grid, owners: [Owner]) -> Borders {
  var borders = Borders { lengths: List.filled(owner_count * owner_count, 0) }
  for cell, owner in owners {
    // Three sides are enough, since the other three belong to the cells before this one too.
    for side in 0..3 {
      if owners.get(grid.neighbor(cell, side)) is some(other) { borders.lengthen(owner, other, 1) }
    }
  }

  borders
}

pub fn Borders.length(self, a: Owner, b: Owner) -> Int { @lengths[a * owner_count + b] }

pub fn Borders.are_neighbors(self, a: Owner, b: Owner) -> Bool { @length(a, b) > 0 }

// Follows the trade of a cell, whose six neighbors have the owners in `ring`.
pub fn Borders.follow_trade(edit self, ring: [Owner], giver: Owner, taker: Owner) {
  for other in ring {
    @lengthen(giver, other, -1)
    @lengthen(taker, other, 1)
  }
}

fn Borders.lengthen(edit self, a: Owner, b: Owner, sides: Int) {
  if a == b { return }
  @lengths[a * owner_count + b] += sides
  @lengths[b * owner_count + a] += sides
}

// Each pair of provinces that are neighbors, once.
pub fn Borders.pairs(self) -> List<(Owner, Owner)> {
  var found = List<(Owner, Owner)>()
  for a in sea + 1..owner_count {
    for b in a + 1..owner_count {
      if @are_neighbors(a, b) { found.push((a, b)) }
    }
  }

  found
}

// What became of the painted map's pairs of neighbors, and which pairs are new.
pub data Comparison {
  kept: List<(Owner, Owner)>,
  lost: List<(Owner, Owner)>,
  gained: List<(Owner, Owner)>,
}

pub fn compare(painted: Borders, now: Borders) -> Comparison {
  Comparison {
    kept: painted.pairs().filter(((a, b)) => now.are_neighbors(a, b)),
    lost: painted.pairs().filter(((a, b)) => not now.are_neighbors(a, b)),
    gained: now.pairs().filter(((a, b)) => not painted.are_neighbors(a, b)),
  }
}
