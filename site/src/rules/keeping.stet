// Trades by hand were made on one board, and would mean nothing on another.
import ./board { Board }
import ./cooling { cool }
import ./world { World }

// `made_on` is how the provinces had settled before the world changed.
pub fn drop_stale_trades(edit world: World, made_on: Board?) {
  spec settled = cool(old world.painting, old world.census(), old world.total)?.settled
  spec is_same = settled is some(now)
    and made_on is some(before)
    and now.grid == before.grid
    and now.owners() == before.owners()

  // They all stay on the very same board, and all go on any other.
  claim if is_same { world.trades == old world.trades } else { world.trades.is_empty() }

  // Nothing else is lost.
  claim world.painting == old world.painting and identical(world.provinces, old world.provinces)
  claim world.total == old world.total and world.figure_name == old world.figure_name

  cooling = cool(world.painting, world.census(), world.total)
  if cooling is some(cooled) and made_on is some(before) and look_alike(cooled.settled, before) {
    return
  }

  world.trades.clear()
}

// A trade names a province and not a piece, so it doesn't matter how the pieces rank.
fn look_alike(a: Board, b: Board) -> Bool { a.grid == b.grid and a.owners() == b.owners() }
