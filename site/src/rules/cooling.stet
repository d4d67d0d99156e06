// Cools a painted map into hexagons, and keeps what happened on the way, so that it can be
// replayed.
import ./board { Board, Trade }
import ./borders { Borders }
import ./crack { crack }
import ./ledger { targets_for }
import ./market { Market }
import ./mending { mend }
import ./painting { Painting, sheet }
import ./pieces { Owner }
import ./swell { Swell }
import ./trading { settle }
import ./world { Total }

pub data Cooling {
  targets: List<Size>,
  painted_borders: Borders,
  swell: Swell,
  cracked: Board,
  trades: List<Trade>,
  settled: Board,
}

// `people` is a world's census. A map that nobody lives on can't be shared out.
pub fn cool(painting: Painting, people: [Size], total: Total) -> Cooling? {
  claim (result is none) == (people.sum() == 0)
  claim if result is some(cooling) {
    cooling.targets == targets_for(people, total) and cooling.targets.sum() == total
  }

  if people.sum() == 0 { return none }
  (targets, swell) = (targets_for(people, total), Swell(painting, people))
  cracked = crack(painting, swell, total)
  var market = Market(cracked, Borders.of(sheet, painting.cells), targets)
  settle(edit market)
  mend(edit market)
  Cooling {
    targets,
    swell,
    cracked,
    painted_borders: market.painted,
    trades: market.trades,
    settled: market.board,
  }
}

// Who owned each cell once this many trades had been made.
pub fn Cooling.owners_after(self, count: Size) -> List<Owner> {
  var owners = copy @cracked.owners
  for trade in @trades.first_items(count) { owners[trade.cell] = trade.taker }
  owners
}
