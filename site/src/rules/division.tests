import random
import ./pieces { mark_patch, undivided }
import ./point { Point }
import ./world { World }
import ./worlds {
  blank_sea, chain_world, division_of, gull_isle, gull_world, paint_disc, set_people,
}

fn gull_pieces(world: World) -> (List<Size>, Int) {
  division = division_of(world)
  (division.dues[gull_isle], division.left_out[gull_isle])
}

test "fewer of Gull Isle's pieces stay as its target falls" {
  var world = gull_world()
  expect gull_pieces(world) == ([7, 5, 2], 1)
  world.total = 200
  expect gull_pieces(world) == ([3, 2], 2)
  world.total = 50
  expect gull_pieces(world) == ([1], 3)
  world.total = 600
  set_people(edit world, gull_isle, 0)
  expect gull_pieces(world) == ([0], 3)
}

fn piece_painted_at(division: Division, x: Int, y: Int) -> Piece {
  division.cells[sheet.cell_at(Point { x: F64(x), y: F64(y) }) else panic("that's on the rim")]
}

test "of ten equal islands the first eight stay, and the first four get the spare hexagons" {
  division = division_of(chain_world())
  expect division.dues[1] == [13, 13, 13, 13, 12, 12, 12, 12] and division.left_out[1] == 2
  expect List.filled_by(10, i => piece_painted_at(division, 75 + 90 * i, 330))
    == [1, 25, 49, 73, 97, 121, 145, 169, sea, sea]
}

test "a tie goes to the piece in the higher row, before the one that's further left" {
  var world = blank_sea([("Twins", 1)], 51)
  paint_disc(edit world, 1, 5, 120, 416)
  paint_disc(edit world, 1, 5, 720, 208)
  division = division_of(world)
  expect division.dues[1] == [26, 25] and piece_painted_at(division, 720, 208) == 1
}

// A share of exactly one is enough, and the pieces that are left out count toward the whole.
expect dues_for([90, 10], 10) == [9, 1]
expect dues_for([91, 10], 10) == [10]
expect dues_for([89, 10, 2], 10) == [10]
expect dues_for([5, 5, 5], 2) == [2]

// A slow model, from the rules' own words. It gives each piece's cells, in order of rank.
fn model_pieces(painting: Painting, province: Owner) -> List<List<Bool>> {
  var found = List<List<Bool>>()
  for cell, owner in painting.cells {
    if owner == province and not found.any(piece => piece[cell]) {
      found.push(mark_patch(sheet, undivided(painting.cells), cell))
    }
  }

  found.sorted_by(piece => (-Int(piece.count(it => it)), piece.find(true) else 0))
}

fn model_dues(areas: [Int], target: Int) -> List<Int> {
  staying = areas.first_items(8).filter(area => area * target >= areas.sum())
  if staying.size < 2 { return [target] }
  var dues = staying.map(area => area * target / staying.sum())
  by_remainder = List
    .filled_by(staying.size, rank => rank)
    .sorted_by(rank => (-(staying[rank] * target % staying.sum()), rank))
  for rank in by_remainder[..target - dues.sum()] { dues[rank] += 1 }
  dues
}

test "any painting is divided as the slow model says" (seed: u32, targets: [u8; 2]) {
  set_time_limit(120s)
  var rng = random.new(seed), painting = Painting.blank()
  for _ in 0..2 + rng.below(30) {
    at = Point { x: 60.0 * F64(rng.below(16)), y: 52.0 * F64(rng.below(12)) }
    painting.stroke(at, at, [7.0, 20.0, 20.0, 70.0][rng.below(4)], Owner(rng.below(3)))
  }

  division = Division(painting, [Size(0), targets[0], targets[1]] + List.filled(22, Size(0)))
  for province in 1..=2 {
    pieces = model_pieces(painting, province)
    areas = pieces.map(piece => Int(piece.count(it => it)))
    dues = if pieces.is_empty() { List<Int>() } else { model_dues(areas, targets[province - 1]) }
    expect division.dues[province].map(due => Int(due)) == dues
    expect division.left_out[province] == pieces.size - dues.size
    for rank, piece in pieces {
      id = if dues.size == 1 {
        province
      } else if rank < dues.size {
        province + 24 * rank
      } else {
        0
      }

      for cell, is_in in piece {
        if is_in { expect division.cells[cell] == id }
      }
    }
  }
}
