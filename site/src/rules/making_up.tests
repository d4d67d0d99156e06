import ./survey { holdings }
import ./world { World }
import ./worlds { blank_sea, cooled, division_of, paint_disc }

// Seven small islands, close together, which have to grow a great deal. The first is in the middle.
fn huddle() -> World {
  var world = blank_sea([("Huddle", 1)], 600)
  paint_disc(edit world, 1, 24, 480, 330)
  for (x, y) in [(64, 0), (32, 55), (-32, 55), (-64, 0), (-32, -55), (32, -55)] {
    paint_disc(edit world, 1, 22, 480 + x, 330 + y)
  }

  world
}

test "a province's other pieces share what one that's walled in can't have" {
  world = huddle()
  settled = cooled(world).settled
  (dues, held) = (division_of(world).dues[1], piece_sizes(settled.pieces))
  expect holdings(settled.owners())[1] == 600 and held[1] < dues[0] / 2
  for rank in 1..7 {
    expect (Int(held[piece_of(1, rank)]) - (600 - held[1]) / 6).abs() <= 5
  }
}
