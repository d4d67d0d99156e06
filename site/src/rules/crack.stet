// Cracks the swollen map into hexagons. Each goes to the piece that it lies on, so the counts
// are only roughly right until the pieces have traded.
import ./board { Board }
import ./division { Division }
import ./grid { Grid }
import ./painting { Painting, sheet }
import ./pieces { Piece, max_provinces, piece_count, province_of, sea }
import ./point { Point, map_height, map_width }
import ./survey { hearts }
import ./swell { Swell }
import ./world { Total }

// A few specks of land would otherwise need millions of tiny cells for the sea between them.
const least_land = 0.15 * map_width * map_height

// A grid in which `total` cells cover about as much as the painted land, with some sea to spare.
fn grid_for(painting: Painting, division: Division, total: Total) -> Grid {
  land = F64(painting.cells.count(owner => owner != sea)) * sheet.cell_area()
  var grid = Grid.with_cell_area(max(land, least_land) / F64(total))

  // Each province may keep a hexagon that it isn't due.
  // And each later piece needs a ring of cells between itself and the others of its province.
  moats = division.dues.sum(dues => 6 * max(Int(dues.size) - 1, 0))
  while room_in(grid) < total + total / 4 + max_provinces + moats { grid.columns += 1 }
  grid
}

fn room_in(grid: Grid) -> Int {
  List.filled_by(grid.size(), cell => cell).count(cell => grid.is_inside_rim(cell))
}

pub fn crack(painting: Painting, division: Division, swell: Swell, total: Total) -> Board {
  claim every piece in 1..piece_count { result.pieces.has(piece) == division.keeps(piece) }

  grid = grid_for(painting, division, total)
  beneath = List.filled_by(grid.size(), cell => {
    if grid.is_inside_rim(cell) { sheet.cell_at(swell.origin(grid.center(cell))) } else { none }
  })

  islands = division.islands(painting)

  // Each piece starts from its heart, so even one that's smaller than a hexagon gets one.
  var board = Board(grid)
  painted_hearts = hearts(sheet, division.cells)
  for id in 1..piece_count {
    invariant every piece in 1..piece_count {
      board.pieces.has(piece) == (piece < id and division.keeps(piece))
    }

    if not division.keeps(id) { continue }
    heart = painted_hearts[id] else panic("a piece that stays has paint")

    // allow(slow-guard): It runs once for each piece.
    board.found(id, nearest_free_cell(board, islands, id, swell.carry(sheet.center(heart))))
  }

  spread(
    edit board,
    islands,
    (cell, piece) => beneath[cell] is some(at) and division.cells[at] == piece,
  )

  // Land that's left out, or cut off from its piece's heart, goes to whoever is beside it, or else
  // sinks.
  spread(edit board, islands, (cell, _) => beneath[cell] is some(at) and painting.cells[at] != sea)
  board
}

fn nearest_free_cell(board: Board, islands: Set<Piece>, piece: Piece, point: Point) -> Size {
  free = List
    .filled_by(board.pieces.size, cell => Size(cell))
    .filter(cell => board.pieces[cell] == sea and board.grid.is_inside_rim(cell))
    .filter(cell => not board.would_join(cell, piece))

  // It's worth a short way to keep an island clear.
  nearest = free.min_by(cell => {
    detour = if crowds_island(board, islands, cell, piece) {
      1.5 * board.grid.spacing()
    } else {
      0.0
    }

    board.grid.center(cell).distance_to(point) + detour
  })

  nearest else panic("a grid has room for every piece, and a ring round those of a province")
}

// Whether giving a cell to a piece would make one of the islands touch other land.
fn crowds_island(board: Board, islands: Set<Piece>, cell: Int, piece: Piece) -> Bool {
  for side in 0..6 {
    other = board.pieces[board.grid.neighbor(cell, side)]
    if other != sea and other != piece and (islands.has(piece) or islands.has(other)) {
      return true
    }
  }

  false
}

// Grows all the pieces at the same pace, into the free cells that they may take.
fn spread(edit board: Board, islands: Set<Piece>, may_take: fn(Int, Piece) -> Bool) {
  claim every piece in 1..piece_count { board.pieces.has(piece) == (old board.pieces).has(piece) }

  var waiting = Deque<Int>()
  for cell, piece in board.pieces {
    if piece != sea { waiting.push_back(cell) }
  }

  while waiting.pop_front() is some(cell) {
    piece = board.pieces[cell]
    for side in 0..6 {
      next = board.grid.neighbor(cell, side)
      if board.pieces[next] != sea or not may_take(next, piece) { continue }
      if board.would_join(next, piece) or crowds_island(board, islands, next, piece) { continue }
      board.trade(Size(next), province_of(piece)) catch _ { panic("free land can always be taken") }
      waiting.push_back(next)
    }
  }
}
