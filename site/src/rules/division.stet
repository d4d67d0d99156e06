// Decides which of each province's painted pieces stay, and how many hexagons each is due.
import ./apportion { apportion }
import ./borders { Borders }
import ./painting { Painting, sheet }
import ./pieces {
  Owner, Piece, max_pieces, max_provinces, owner_count, piece_of, province_of, rank_of, sea,
}

pub type Division {
  // The painting, by piece. A province that gathers has all its paint in its first piece. Other
  // paint that's left out is sea here.
  pub readonly cells: List<Piece>,
  // For each province, by its id: what its pieces that stay are due, in order of rank.
  pub readonly dues: List<List<Size>>,
  // For each province, by its id: how many of its pieces don't stay.
  pub readonly left_out: List<Int>,
}
  claim @dues.size == owner_count and every shares in @dues { shares.size <= max_pieces }

pub fn Division.new(painting: Painting, targets: [Size]) -> Division {
  require targets.size == owner_count

  // Every painted province keeps a piece, and the dues of its pieces add up to its target.
  claim every province in 1..=max_provinces {
    if painting.cells.has(province) {
      result.dues[province].size > 0 and result.dues[province].sum() == targets[province]
    } else {
      result.dues[province].is_empty()
    }
  }

  patches = ranked_patches(painting)
  dues = List.filled_by(owner_count, id => {
    if id == sea or not painting.cells.has(id) { return List<Size>() }
    dues_for(patches[id].map(patch => patch.size), targets[id])
  })

  var cells = List<Piece>.filled(painting.cells.size, sea)
  for province in 1..=max_provinces {
    staying = dues[province].size
    for rank, patch in patches[province] {
      if staying > 1 and rank >= staying { break }
      for cell in patch {
        cells[cell] = piece_of(province, if staying > 1 { rank } else { 0 })
      }
    }
  }

  left_out = List.filled_by(owner_count, id => Int(patches[id].size) - dues[id].size)
  Division { cells, dues, left_out }
}

pub fn Division.keeps(self, piece: Piece) -> Bool {
  piece != sea and rank_of(piece) < @dues[province_of(piece)].size
}

pub fn Division.keeps_several(self) -> Bool { @dues.any(shares => shares.size > 1) }

pub fn Division.due(self, piece: Piece) -> Size {
  if @keeps(piece) { @dues[province_of(piece)][rank_of(piece)] } else { 0 }
}

// The neighbors that each piece tries to keep. Paint that's left out is no neighbor, and no coast.
pub fn Division.borders(self, painting: Painting) -> Borders {
  Borders.among(sheet, @cells, cell => @cells[cell] != sea or painting.cells[cell] == sea)
}

// The pieces that were painted with only the sea round them, of the provinces that keep several.
pub fn Division.islands(self, painting: Painting) -> Set<Piece> {
  var islands = Set.of(@cells.filter(piece => @dues[province_of(piece)].size > 1))
  for (a, b) in @borders(painting).pairs() {
    for piece in [a, b] { _ = islands.swap_remove(piece) }
  }

  islands
}

// A piece's exact share of the target is at least one hexagon, and it ranks in the first eight.
spec fn qualifies(areas: [Size], rank: Int, target: Size) -> Bool {
  0 <= rank < min(areas.size, 8) and areas[rank] * target >= areas.sum()
}

// What the pieces that stay are due, given the areas of them all. A province that gathers has one
// due, which is its whole target.
fn dues_for(areas: [Size], target: Size) -> List<Size> {
  require areas.sum() > 0 and areas.is_sorted_by(area => -Int(area))
  claim 1 <= result.size <= max_pieces and result.sum() == target

  // If two qualify, then just those that qualify stay, and they share the target by area.
  claim (result.size > 1) == (qualifies(areas, 0, target) and qualifies(areas, 1, target))
  claim if result.size > 1 {
    result.size <= areas.size
      and result == apportion(areas[..result.size], target)
      and every rank in 0..areas.size { (rank < result.size) == qualifies(areas, rank, target) }
  }

  // No piece stays only to be due nothing.
  claim if result.size > 1 {
    every due in result { due >= 1 }
  }

  (whole, candidates) = (areas.sum(), areas.first_items(max_pieces))
  staying = candidates.find_where(area => Int(area) * target < whole) else candidates.size
  if staying < 2 { [target] } else { apportion(areas[..staying], target) }
}

// The cells of a connected patch of one province's paint.
type Patch = List<Int>

// Each province's patches, by its id, largest first. They're found in reading order, which settles
// a tie.
fn ranked_patches(painting: Painting) -> List<List<Patch>> {
  var patches = List.filled(owner_count, List<Patch>()), unseen = copy painting.cells
  for start, owner in painting.cells {
    if unseen[start] != sea { patches[owner].push(take_patch(edit unseen, start)) }
  }

  for edit own in patches { own.sort_by(patch => -Int(patch.size)) }
  patches
}

// Takes a patch off the map. Unlike `mark_patch`, this costs no more than the patch's size, and a
// painting can have thousands of them.
fn take_patch(edit owners: List<Owner>, start: Int) -> Patch {
  province = replace(edit owners[start], sea)
  var patch: Patch = [start], done = 0
  while done < patch.size {
    for side in 0..6 {
      next = sheet.neighbor(patch[done], side)
      if owners[next] == province {
        owners[next] = sea
        patch.push(next)
      }
    }

    done += 1
  }

  patch
}
