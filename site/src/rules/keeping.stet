// Trades by hand were made on one board, and would mean nothing on another.
import ./board { Board }
import ./cooling { cool }
import ./division { Division }
import ./ledger { targets_for }
import ./world { World, differ_only_in_trades }

// `made_on` is how the provinces had settled before the world changed.
pub fn drop_stale_trades(edit world: World, made_on: Board?) {
  spec settled = cool(old world.recipe())?.settled
  spec is_same = settled is some(now)
    and made_on is some(before)
    and now.grid == before.grid
    and now.owners() == before.owners()

  // They all stay on the very same board, and all go on any other.
  claim if is_same { world.trades == old world.trades } else { world.trades.is_empty() }

  // Nothing else is lost.
  claim differ_only_in_trades(world, old world)

  cooling = cool(world.recipe())
  if cooling is some(cooled) and made_on is some(before) and look_alike(cooled.settled, before) {
    return
  }

  world.trades.clear()
}

// A trade names a province and not a piece, so it doesn't matter how the pieces rank.
fn look_alike(a: Board, b: Board) -> Bool { a.grid == b.grid and a.owners() == b.owners() }

// Whether a world's trades were made before pieces were kept, on a board that it no longer has.
pub fn has_outdated_trades(world: World) -> Bool {
  not world.knows_pieces
    and not world.trades.is_empty()
    and Division(world.painting, targets_for(world.recipe())).keeps_several()
}

// A world from the browser's storage or a file, as this page would have saved it.
pub fn up_to_date(take world: World) -> World {
  spec dues = Division(old world.painting, targets_for(old world.recipe())).dues

  // An old world's trades all go if some province now keeps several pieces. Any others all stay.
  claim if not old world.knows_pieces and any shares in dues { shares.size > 1 } {
    result.trades.is_empty()
  } else {
    result.trades == old world.trades
  }

  // Nothing else is lost, and the trades that are made from now on won't be.
  claim differ_only_in_trades(result, old world) and result.knows_pieces

  if has_outdated_trades(world) { world.trades.clear() }
  world.knows_pieces = true
  world
}
