// Cracks the swollen map into hexagons. Each goes to the province that it lies on, so the counts
// are only roughly right until the provinces have traded.
import ./board { Board }
import ./grid { Grid }
import ./painting { Painting, sheet }
import ./pieces { Owner, max_provinces, province_of, sea, undivided }
import ./point { Point, map_height, map_width }
import ./survey { hearts }
import ./swell { Swell }
import ./world { Total }

// A few specks of land would otherwise need millions of tiny cells for the sea between them.
const least_land = 0.15 * map_width * map_height

// A grid in which `total` cells cover about as much as the painted land, with some sea to spare.
fn grid_for(painting: Painting, total: Total) -> Grid {
  land = F64(painting.cells.count(owner => owner != sea)) * sheet.cell_area()
  var grid = Grid.with_cell_area(max(land, least_land) / F64(total))

  // Each province may keep a hexagon that it isn't due.
  while room_in(grid) < total + total / 4 + max_provinces { grid.columns += 1 }
  grid
}

fn room_in(grid: Grid) -> Int {
  List.filled_by(grid.size(), cell => cell).count(cell => grid.is_inside_rim(cell))
}

pub fn crack(painting: Painting, swell: Swell, total: Total) -> Board {
  claim every province in 1..=max_provinces {
    result.pieces.has(province) == painting.cells.has(province)
  }

  grid = grid_for(painting, total)
  beneath = List.filled_by(grid.size(), cell => {
    if grid.is_inside_rim(cell) { painting.owner_at(swell.origin(grid.center(cell))) } else { sea }
  })

  // Each province starts from its heart, so even one that's smaller than a hexagon gets one.
  var board = Board(grid)
  for id, heart in hearts(sheet, undivided(painting.cells)) {
    invariant every province in 1..=max_provinces {
      board.pieces.has(province) == (province < id and painting.cells.has(province))
    }

    cell = heart else continue

    // allow(slow-guard): It runs once for each province.
    board.found(id, nearest_free_cell(board, swell.carry(sheet.center(cell))))
  }

  spread(edit board, (cell, province) => beneath[cell] == province)

  // Land that's cut off from its province's heart goes to whoever is beside it, or else sinks.
  spread(edit board, (cell, _) => beneath[cell] != sea)
  board
}

fn nearest_free_cell(board: Board, point: Point) -> Size {
  free = List
    .filled_by(board.pieces.size, cell => Size(cell))
    .filter(cell => board.pieces[cell] == sea and board.grid.is_inside_rim(cell))
  free.min_by(cell => board.grid.center(cell).distance_to(point))
    else panic("a grid has more room than there are provinces")
}

// Grows all the provinces at the same pace, into the free cells that they may take.
fn spread(edit board: Board, may_take: fn(Int, Owner) -> Bool) {
  claim every province in 1..=max_provinces {
    board.pieces.has(province) == (old board.pieces).has(province)
  }

  var waiting = Deque<Int>()
  for cell, owner in board.pieces {
    if owner != sea { waiting.push_back(cell) }
  }

  while waiting.pop_front() is some(cell) {
    province = board.pieces[cell]
    for side in 0..6 {
      next = board.grid.neighbor(cell, side)
      if board.pieces[next] != sea or not may_take(next, province) { continue }
      board.trade(Size(next), province) catch _ { panic("free land can always be taken") }
      waiting.push_back(next)
    }
  }
}
