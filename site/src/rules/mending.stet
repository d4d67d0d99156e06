// Tries to put right the borders that cracking and trading upset. Each repair is tried on a copy of
// the market, and is kept only if the pieces can then trade back to the counts that they had.
import ./borders { compare }
import ./market { Market, lost_border_harm }
import ./pieces { Piece }
import ./trading { balance, imbalance }

// A longer bridge would be a tentacle, which looks worse than the lost border does.
const longest_bridge = 3

// A wild scribble can have hundreds of flaws, and mending them all would hang the page.
const most_repairs = 12

pub fn mend(edit market: Market) {
  claim market.opening == old market.opening and market.dues == old market.dues

  flaws = compare(market.painted, market.borders)
  for (a, b) in flaws.lost.first_items(most_repairs) {
    _ = join(edit market, a, b) or join(edit market, b, a)
  }

  for (a, b) in flaws.gained.first_items(most_repairs) {
    _ = part(edit market, a, b) or part(edit market, b, a)
  }
}

// Has `builder` take the cells between itself and `other`.
fn join(edit market: Market, builder: Piece, other: Piece) -> Bool {
  var trial = copy market
  for cell in bridge(market, builder, other) {
    if not trial.try_trade(cell, builder) { return false }
  }

  keep_if_better(edit market, trial)
}

// The fewest cells that lead from `builder` to `other`, or none if they're too far apart.
fn bridge(market: Market, builder: Piece, other: Piece) -> List<Size> {
  board = market.board
  var paths = List<List<Size>>(), seen = Set<Size>()
  for piece in 0..market.borders.width {
    if piece == builder or piece == other { continue }
    for cell in market.frontier(piece, builder) { paths.push([cell]) }
  }

  for _ in 0..longest_bridge {
    var longer = List<List<Size>>()
    for path in paths {
      end = path[path.size - 1]
      if seen.has(end) or not board.grid.is_inside_rim(end) { continue }
      if board.borders_on(end, other) { return path }
      seen.add(end)
      for side in 0..6 { longer.push(path + [Size(board.grid.neighbor(end, side))]) }
    }

    paths = longer
  }

  []
}

// Has a third piece take those of the giver's cells that touch `other`.
fn part(edit market: Market, giver: Piece, other: Piece) -> Bool {
  for third in 0..market.borders.width {
    is_beside_both =
      market.borders.are_neighbors(third, giver) and market.borders.are_neighbors(third, other)
    if not is_beside_both { continue }
    var trial = copy market
    for _ in 0..longest_bridge {
      for cell in trial.frontier(giver, other) { _ = trial.try_trade(cell, third) }
    }

    if keep_if_better(edit market, trial) { return true }
  }

  false
}

fn keep_if_better(edit market: Market, take trial: Market) -> Bool {
  if total_harm(trial) >= total_harm(market) { return false }
  balance(edit trial, 0)
  is_better = imbalance(trial) <= imbalance(market) and total_harm(trial) < total_harm(market)
  if is_better { market = trial }
  is_better
}

fn total_harm(market: Market) -> Int {
  flaws = compare(market.painted, market.borders)
  flaws.lost.size * lost_border_harm + flaws.gained.size
}
