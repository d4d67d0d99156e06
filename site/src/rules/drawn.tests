// Lets tests draw a small map as text.
import ./board { Board }
import ./grid { Grid }
import ./pieces { Owner, sea }

const small_grid = Grid { columns: 14 }

// The cell for a character's line and position in a picture.
pub fn cell_at(row: Int, position: Int) -> Size {
  Size(((row + 2) * (2 * small_grid.columns - 1) + position + 4) / 2)
}

// Rows end with a slash, and each is half a cell to the side of the one above, as in " a a/a b a".
// Province 1 is an a, province 2 is a b, and so on. A dot is the sea.
pub fn drawn(picture: Str) -> (Grid, List<Owner>) {
  var owners = List.filled(small_grid.size(), sea)
  for row, line in picture.split('/').list() {
    for position, letter in line.bytes {
      if letter is 'a'..='x' { owners[cell_at(row, position)] = Owner(Int(letter) - 96) }
    }
  }

  (small_grid, owners)
}

// Builds a picture's board by its own rules, so each province has to be drawn in one piece.
pub fn board_of(picture: Str) -> Board {
  (grid, owners) = drawn(picture)
  var board = Board(grid)
  for _ in 0..picture.size {
    for cell, owner in owners {
      if board.owners[cell] == owner { continue }
      if not board.owners.has(owner) { board.found(owner, cell) }
      if board.owners[cell] == sea and board.borders_on(cell, owner) { board.trade(cell, owner) }
    }
  }

  expect board.owners == owners
  board
}
