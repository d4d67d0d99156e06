// Cools a painted map into hexagons, and keeps what happened on the way, so that it can be
// replayed.
import ./board { Board, Trade, piece_beside }
import ./borders { Borders }
import ./canals { make_first_cut, make_last_cut }
import ./crack { crack }
import ./division { Division }
import ./ledger { targets_for }
import ./making_up { make_up }
import ./market { Market }
import ./mending { mend }
import ./painting { sheet }
import ./pieces { Piece, are_kept_apart, is_one_piece, max_provinces, owner_count, piece_count }
import ./replay { leads_to, no_trade_helps, pieces_survive, replayed }
import ./swell { Swell }
import ./trading { finish, settle }
import ./world { Recipe }

pub type Cooling {
  pub readonly targets: List<Size>,
  // These go by province.
  pub readonly painted_borders: Borders,
  pub readonly swell: Swell,
  pub readonly cracked: Board,
  pub readonly trades: List<Trade>,
  pub readonly settled: Board,
}
  claim leads_to(@cracked, @trades, @settled)
  // A province only ends off its target if the rules refuse every trade that would help it.
  claim @targets.size == owner_count and no_trade_helps(@settled, @targets)

// A map that nobody lives on can't be shared out.
pub fn cool(recipe: Recipe) -> Cooling? {
  claim (result is none) == (recipe.census.sum() == 0)
  claim if result is some(cooling) {
    cooling.targets == targets_for(recipe) and cooling.targets.sum() == recipe.total
  }

  // Every piece that stays is on both boards, and no other is.
  spec divided = Division(recipe.painting, targets_for(recipe))
  claim if result is some(cooling) {
    every piece in 1..piece_count {
      cooling.cracked.pieces.has(piece) == divided.keeps(piece)
        and cooling.settled.pieces.has(piece) == divided.keeps(piece)
    }
  }

  // Every painted province is on both boards, and no other is.
  claim if result is some(cooling) {
    every province in 1..=max_provinces {
      cooling.cracked.owners().has(province) == recipe.painting.cells.has(province)
        and cooling.settled.owners().has(province) == recipe.painting.cells.has(province)
    }
  }

  if recipe.census.sum() == 0 { return none }
  painting = recipe.painting
  (targets, swell) = (targets_for(recipe), Swell(painting, recipe.census))
  division = Division(painting, targets)
  cracked = crack(painting, division, swell, recipe.total)
  dues = List.filled_by(piece_count, piece => division.due(piece))
  var market = Market(cracked, division.borders(painting), dues)
  trade_out(edit market, division, targets)
  proof pieces_survive(cracked, market.trades)
  proof provinces_follow_pieces(division, cracked)
  proof provinces_follow_pieces(division, market.board)
  Cooling {
    targets,
    swell,
    cracked,
    painted_borders: Borders.of_provinces(sheet, painting.cells),
    trades: market.trades,
    settled: market.board,
  }
}

// Each step takes up what those before it couldn't do. A saved world's trades rely on its hexagons,
// which depend on this order, and pinned_boards.tests will tell if they move.
fn trade_out(edit market: Market, division: Division, targets: [Size]) {
  require targets.size == owner_count
  claim market.opening == old market.opening and no_trade_helps(market.board, targets)

  // The pieces trade toward their dues, which is all that most maps need.
  settle(edit market)

  // The cracking and those trades may have parted neighbors, or brought strangers together.
  mend(edit market)

  // Mending may have opened a way for a province that was walled in.
  settle(edit market)

  // A piece that parts two of another province's may have had nobody to give to.
  make_first_cut(edit market)

  // A piece that's still off its due is stuck, so its province's other pieces make that up.
  make_up(edit market, targets)

  // From here on only the provinces' targets count, and not the dues or the total.
  finish(edit market, targets)

  // A ring may have grown again since the first cut, as hexagons were passed through it.
  make_last_cut(edit market, division.cells, targets)
}

// A board that has just the pieces that stay has just the provinces that keep any.
proof fn provinces_follow_pieces(division: Division, board: Board) {
  require every piece in 1..piece_count { board.pieces.has(piece) == division.keeps(piece) }
  claim every province in 1..=max_provinces {
    board.owners().has(province) == (division.dues[province].size > 0)
  }
}

// Which piece each cell was in once this many trades had been made.
pub fn Cooling.pieces_after(self, count: Size) -> List<Piece> {
  // This writes the cells without asking a board, which is quick enough for every frame. They're
  // still the ones that the rules would give.
  claim result == replayed(@cracked.grid, @cracked.pieces, @trades.first_items(count))
  claim if count == 0 { result == @cracked.pieces }
  claim if count >= @trades.size { result == @settled.pieces }
  claim are_kept_apart(@cracked.grid, result)
  claim every piece in 1..piece_count {
    result.has(piece) == @cracked.pieces.has(piece) and is_one_piece(@cracked.grid, result, piece)
  }

  var pieces = copy @cracked.pieces
  for trade in @trades.first_items(count) {
    pieces[trade.cell] = piece_beside(@cracked.grid, pieces, trade.cell, trade.taker)
      else panic("the rules allowed the trade")
  }

  // These are a board's cells after some trades, and no trades can break a piece or remove one.
  proof pieces_survive(@cracked, @trades.first_items(count))
  pieces
}
