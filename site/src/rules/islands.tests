// How provinces cool that are painted in pieces.
import ./board { Board }
import ./borders { Borders }
import ./drawn { patches_of }
import ./expectations { expect_replay_allowed, expect_targets_met }
import ./painting { sheet }
import ./pieces { Owner, Piece, max_provinces, sea }
import ./point { Point }
import ./survey { hearts }
import ./worlds {
  archipelago_world, blank_sea, chain_world, cooled, division_of, exclave_world, gull_isle,
  gull_world, paint_disc, river_world,
}

// The size of each of a province's patches, and where its middle is, from west to east.
fn patches_in(board: Board, province: Owner) -> List<(Int, Point)> {
  patches_of(board, province)
    .map(patch => {
      var sum = Point {}
      for cell in patch { sum += board.grid.center(cell) }
      (Int(patch.size), sum / F64(patch.size))
    })
    .sorted_by(patch => patch.1.x)
}

fn neighbors_on(board: Board) -> List<(Piece, Piece)> {
  Borders.of(board.grid, board.pieces).pairs()
}

test "Gull Isle's three islands stay islands, each near its paint and with its due" {
  cooling = cooled(gull_world())
  expect_targets_met(cooling)
  expect_replay_allowed(cooling)
  patches = patches_in(cooling.settled, gull_isle)
  expect patches.map(patch => patch.0) == [7, 2, 5]
  painted_hearts = hearts(sheet, division_of(gull_world()).cells)
  for i, piece in [8, 56, 32] {
    heart = sheet.center(painted_hearts[piece] else panic("it isn't painted"))
    expect patches[i].1.distance_to(cooling.swell.carry(heart)) < 30.0
  }

  expect not neighbors_on(cooling.settled).any(((a, b)) => [a, b].any(it => it % 24 == gull_isle))
}

test "an island that's just off another province's coast stays an island" {
  var world = blank_sea([("Main", 60), ("Isles", 40)], each(50, 100, 300))
  paint_disc(edit world, 1, 200, 400, 330)
  paint_disc(edit world, 2, 90, 820, 150)
  paint_disc(edit world, 2, 40, each(650, 660), 400)
  cooling = cooled(world)
  expect_targets_met(cooling)
  expect neighbors_on(cooling.cracked).is_empty() and neighbors_on(cooling.settled).is_empty()
}

test "an empire keeps both banks of the river that cuts it in two" {
  board = cooled(river_world()).settled
  ([(north, high), (south, low)], [(river, middle)]) = (
    patches_in(board, 1).sorted_by(patch => patch.1.y),
    patches_in(board, 2),
  ) else panic("there should be three patches")
  expect (north, river, south) == (20, 20, 10) and high.y < middle.y < low.y
  expect neighbors_on(board) == [(1, 2), (2, 25)]
}

test "eight islands of a chain all grow to their dues" {
  expect patches_in(cooled(chain_world()).settled, 1).map(patch => patch.0)
    == [13, 13, 13, 13, 12, 12, 12, 12]
}

test "an exclave stays inside its neighbor" {
  board = cooled(exclave_world()).settled
  expect patches_in(board, 1).map(patch => patch.0) == [92, 8]
  expect neighbors_on(board) == [(1, 2), (2, 25)]
  expect not Borders.of(board.grid, board.pieces).are_neighbors(25, sea)
}

test "a lifted target decides which pieces stay, and what they're due" {
  var world = gull_world()
  expect patches_in(cooled(world, total: 200).settled, gull_isle).size == 2
  world.least = 10
  expect patches_in(cooled(world, total: 200).settled, gull_isle).map(patch => patch.0) == [5, 2, 3]
}

test "24 provinces keep eight islands each" {
  set_time_limit(120s)
  cooling = cooled(archipelago_world())
  expect cooling.targets[1..] == List.filled(12, Size(63)) + List.filled(12, Size(62))
  expect_targets_met(cooling)
  expect neighbors_on(cooling.settled).is_empty()
  for board in [cooling.cracked, cooling.settled] {
    for id in 1..=max_provinces { expect patches_of(board, id).size == 8 }
  }
}
