// A province's target comes before its pieces' dues. If one piece is walled in, the others make up
// what they can.
import ./apportion { apportion }
import ./market { Market }
import ./pieces { Owner, Piece, max_pieces, max_provinces, piece_of }
import ./survey { piece_sizes }
import ./trading { settle }

pub fn make_up(edit market: Market, targets: [Size]) {
  claim market.opening == old market.opening

  held = piece_sizes(market.board.pieces)
  divided = List
    .filled_by(max_provinces, i => pieces_on_board(held, Owner(i + 1)))
    .filter(pieces => pieces.size > 1)
  if divided.all(pieces => pieces.all(piece => market.surplus[piece] == 0)) { return }

  // A piece may be off its due only because another is stuck, and the total has been kept.
  market.give_up_total()
  settle(edit market)

  // Each round may find that another piece is walled in too.
  var walled_in = Set<Piece>()
  for _ in 1..max_pieces {
    before = copy market.dues
    for pieces in divided {
      share_gap(edit market, pieces, targets[pieces[0]], edit walled_in)
    }

    if market.dues == before { return }
    settle(edit market)
  }
}

fn pieces_on_board(held: [Size], province: Owner) -> List<Piece> {
  List.filled_by(max_pieces, rank => piece_of(province, rank)).filter(piece => held[piece] > 0)
}

// Lets each of a province's pieces keep what it has. Those that aren't walled in share what the
// province still has to gain or lose, by size.
fn share_gap(edit market: Market, pieces: [Piece], target: Size, edit walled_in: Set<Piece>) {
  claim market.opening == old market.opening

  held = piece_sizes(market.board.pieces)
  gap = Int(target) - pieces.sum(piece => Int(held[piece]))
  for piece in pieces {
    if market.surplus[piece] * gap < 0 { walled_in.add(piece) }
  }

  // A piece can't lose its last hexagon.
  weights = pieces.map(piece => {
    Size(if walled_in.has(piece) { 0 } else if gap < 0 { held[piece] - 1 } else { held[piece] })
  })

  if gap == 0 or weights.sum() == 0 { return }
  shares = apportion(weights, Size(if gap > 0 { gap } else { min(-gap, weights.sum()) }))
  for i, piece in pieces {
    market.set_due(piece, if gap > 0 { held[piece] + shares[i] } else { held[piece] - shares[i] })
  }
}
