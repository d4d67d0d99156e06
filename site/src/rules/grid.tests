fn inside_cells(grid: Grid) -> List<Int> {
  List.filled_by(grid.size(), cell => cell).filter(cell => grid.is_inside_rim(cell))
}

// The proofs only know of cells' numbers, so this ties those to what's drawn.
test "a cell's neighbors are just the cells that are drawn against it" {
  columns = each(6, 11, 24)
  grid = Grid { columns }
  for cell in inside_cells(grid) {
    nearby = List.filled_by(grid.size(), other => other).filter(other => {
      other != cell and grid.center(other).distance_to(grid.center(cell)) < 1.1 * grid.spacing()
    })

    expect List.filled_by(6, side => grid.neighbor(cell, Side(side))).sorted() == nearby
  }
}

// Only six cells can be that near, so on every grid that the page makes, these are all of them.
test "on any grid, a cell's six neighbors are one cell's width away" {
  set_time_limit(120s)
  for columns in 3..=161 {
    grid = Grid { columns }
    for cell in inside_cells(grid) {
      for side in 0..6 {
        next = grid.neighbor(cell, side)
        gap = grid.center(next).distance_to(grid.center(cell))
        expect 0 <= next < grid.size() and gap.is_near(grid.spacing(), 0.001)
      }
    }
  }
}

test "a side is shared with the neighbor that it faces" {
  side = each(0..6)
  grid = Grid { columns: 11 }
  edge_middle = corners[side].toward(corners[(side + 1) % 6], 0.5) * grid.spacing()
  beyond = grid.center(35) + edge_middle * 2.0
  expect beyond.distance_to(grid.center(grid.neighbor(35, Side(side)))) < 0.001
}

test "a cell is found from its center, and from just inside each corner" {
  columns = each(7, 30)
  grid = Grid { columns }
  for cell in inside_cells(grid) {
    expect grid.cell_at(grid.center(cell)) == cell
    for corner in corners {
      expect grid.cell_at(grid.center(cell) + corner * (0.98 * grid.spacing())) == cell
    }
  }
}

test "no cell is found far from the point, wherever that is" (x: F64, y: F64) {
  (grid, point) = (Grid { columns: 30 }, Point { x, y })
  if grid.cell_at(point) is some(cell) {
    expect grid.center(cell).distance_to(point) < 0.58 * grid.spacing()
  }
}

expect Grid.with_cell_area(400.0).cell_area().is_near(400.0, 10.0)

test "steps reach every cell inside the rim and no other" {
  grid = Grid { columns: each(6, 11, 24) }
  var reached: List<Int> = [inside_cells(grid)[0]], next = 0
  while next < reached.size {
    cell = reached[next]
    for heading in Heading.all { reached.push_unique(grid.step(cell, heading)) }
    next += 1
  }

  expect reached.sorted() == inside_cells(grid)
}

test "a walk to the south keeps straight, and one to the north comes back" {
  grid = Grid { columns: 11 }
  below = grid.step(grid.step(35, :south), :south)
  expect grid.center(below).x == grid.center(35).x and grid.center(below).y > grid.center(35).y
  expect grid.step(grid.step(below, :north), :north) == 35
}
