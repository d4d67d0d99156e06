import ./ledger { targets_for }
import ./pieces { owner_count }
import ./survey { holdings }
import ./world { Recipe }
import ./worlds { census_of }

fn cracked(painting: Painting, people: [Size], total: Total) -> Board {
  census = census_of(people)
  targets = targets_for(Recipe { painting, census, total, least: 0 })
  crack(painting, Division(painting, targets), Swell(painting, census), total)
}

fn is_near(point: Point, x: F64, y: F64, radius: F64) -> Bool {
  point.distance_to(Point { x, y }) < radius
}

test "two equal halves get about half of the hexagons each, on their own sides" {
  halves = Painting.of(point => {
    if not is_near(point, 480.0, 330.0, 250.0) { sea } else if point.x < 480.0 { 1 } else { 2 }
  })

  board = cracked(halves, [500, 500], 400)
  for id in 1..=2 { expect (holdings(board.owners())[id] - 200).abs() < 20 }
  for cell, owner in board.owners() {
    if owner != sea {
      expect (board.grid.center(cell).x - 480.0) * (F64(owner) - 1.5) > -3.0
    }
  }
}

test "specks that lie under the same hexagon get one each" {
  specks = Painting.of(point => {
    if not is_near(point, 480.0, 330.0, 10.0) { sea } else if point.x < 480.0 { 1 } else { 2 }
  })

  expect holdings(cracked(specks, [1, 1], 50).owners())[1..3] == [1, 1]
}

fn two_islands(west_radius: F64) -> Painting {
  Painting.of(point => {
    is_land = is_near(point, 150.0, 200.0, west_radius) or is_near(point, 650.0, 330.0, 200.0)
    if is_land { 1 } else { sea }
  })
}

test "a province that's painted in two pieces cracks into them, where they were" {
  board = cracked(two_islands(60.0), [1], 300)
  expect board.pieces.has(1) and board.pieces.has(25)
  for cell, piece in board.pieces {
    expect piece == sea or piece == if board.grid.center(cell).x > 400.0 { 1 } else { 25 }
  }
}

test "a province with only one piece that's large enough to stay gathers on the roomier one" {
  board = cracked(two_islands(8.0), [1], 300)
  for cell, owner in board.owners() { expect owner == sea or board.grid.center(cell).x > 400.0 }
}

test "there's room for every hexagon, even if the whole sheet is land" {
  (land, total) = (Painting.of(_ => 1), each(50, 51, 200, 1500))
  expect room_in(grid_for(land, Division(land, List.filled(owner_count, Size(total))), total))
    > total
}
