// Lets tests draw a small map as text, and read a board back.
import ./board { Board }
import ./grid { Grid }
import ./pieces { Owner, Piece, piece_of, province_of, sea }

const small_grid = Grid { columns: 14 }

// The cell for a character's line and position in a picture.
pub fn cell_at(row: Int, position: Int) -> Size {
  Size(((row + 2) * (2 * small_grid.columns - 1) + position + 4) / 2)
}

// Rows end with a slash, and each is half a cell to the side of the one above, as in " a a/a b a".
// Province 1 is an a, province 2 is a b, and so on. A dot is the sea.
pub fn drawn(picture: Str) -> (Grid, List<Owner>) {
  var owners = List.filled(small_grid.size(), sea)
  for row, line in picture.split('/').list() {
    for position, letter in line.bytes {
      if letter is 'a'..='x' { owners[cell_at(row, position)] = Owner(Int(letter) - 96) }
    }
  }

  (small_grid, owners)
}

// The same, where a capital letter is its province's second piece.
pub fn drawn_pieces(picture: Str) -> (Grid, List<Piece>) {
  ((grid, firsts), (_, owners)) = (drawn(picture), drawn(picture.lower_ascii()))
  pieces = List.filled_by(owners.size, cell => {
    if owners[cell] == firsts[cell] { Piece(owners[cell]) } else { piece_of(owners[cell], 1) }
  })

  (grid, pieces)
}

// Builds a picture's board by its own rules, so each piece has to be drawn as one patch.
pub fn board_of(picture: Str) -> Board {
  (grid, pieces) = drawn_pieces(picture)
  var board = Board(grid)
  for _ in 0..picture.size {
    for cell, piece in pieces {
      if board.pieces[cell] == piece { continue }
      if not board.pieces.has(piece) { board.found(piece, cell) }
      if board.pieces[cell] == sea and board.borders_on(cell, piece) {
        board.trade(cell, province_of(piece))
      }
    }
  }

  expect board.pieces == pieces
  board
}

// Finds a province's patches by where its cells are drawn, and not by their numbers.
pub fn patches_of(board: Board, province: Owner) -> List<List<Int>> {
  var patches = List<List<Int>>()
  for cell, owner in board.owners() {
    if owner != province { continue }
    var joined: List<Int> = [cell], apart = List<List<Int>>()
    for patch in patches {
      is_near = patch.any(other => {
        board.grid.center(other).distance_to(board.grid.center(cell)) < 1.1 * board.grid.spacing()
      })

      if is_near { joined.extend(patch) } else { apart.push(patch) }
    }

    patches = apart + [joined]
  }

  patches
}

// A piece's cells that touch another piece, from the top of the map down.
pub fn cells_beside(board: Board, piece: Piece, other: Piece) -> List<Size> {
  List
    .filled_by(board.pieces.size, cell => Size(cell))
    .filter(cell => board.pieces[cell] == piece and board.borders_on(cell, other))
}
