// Decides who trades with whom. A piece that's short may be far from any that has too much, so
// hexagons are passed along a route, and those in the middle of it end up even.
import ./board { Board }
import ./market { Market, lost_border_harm }
import ./pieces { Piece, owner_count, province_of, sea }
import ./replay { excess, helps, no_trade_helps }
import ./survey { beyond_goals, holdings }

// Trades until every piece has its due, or no route would help. It only upsets a border
// once there's no other way.
pub fn settle(edit market: Market) {
  claim market.opening == old market.opening and market.dues == old market.dues

  for most_harm in [0, lost_border_harm - 1, Int.max_value()] { balance(edit market, most_harm) }

  // A neighbor that has one hexagon can't pass it on until it's been given another. So a piece
  // that's walled in by those can only grow by routes that start from the end that has too much.
  if imbalance(market) > 0 { balance(edit market, Int.max_value(), givers_lead: true) }
}

// Routes keep the total. If a province is stuck, that leaves another off its target to match, so
// this lets each one take from the sea or give to it, whatever the total comes to.
pub fn finish(edit market: Market, targets: [Size]) {
  require targets.size == owner_count
  claim market.opening == old market.opening and market.dues == old market.dues
  claim no_trade_helps(market.board, targets)

  while helpful_pair(market, targets) is some((giver, taker)) {
    if not market.pass(giver, taker, Int.max_value()) { panic("the board just allowed a trade") }
  }
}

// A giver and a taker who can trade, and bring each province among them nearer its target.
fn helpful_pair(market: Market, targets: [Size]) -> (Piece, Piece)? {
  require targets.size == owner_count
  claim result is not none or no_trade_helps(market.board, targets)

  (board, gaps) = (market.board, gaps_on(market.board, targets))
  var trial = copy board
  for cell, piece in board.pieces {
    // A refusal leaves the board as it was, so one copy does for every try.
    invariant identical(trial, board)

    giver = province_of(piece)
    if giver != sea and gaps[giver] <= 0 { continue }
    for taker in 0..owner_count {
      invariant every tried in 0..taker { not helps(board, targets, cell, tried) }

      if taker != sea and gaps[taker] >= 0 { continue }
      trial.trade(cell, taker) catch _ { continue }
      return (piece, trial.pieces[cell])
    }
  }

  none
}

// How far each province is above its target, by its id.
pub fn gaps_on(board: Board, targets: [Size]) -> List<Int> {
  require targets.size == owner_count
  claim result.size == owner_count
  claim every id in 1..owner_count {
    result[id]
      == if board.pieces.any(it => province_of(it) == id) {
        excess(board.pieces, targets, id)
      } else {
        0
      }
  }

  beyond_goals(holdings(board.owners()), targets)
}

// How far the pieces are from their dues, in all.
pub fn imbalance(market: Market) -> Int {
  market.surplus[if market.keeps_total { sea } else { sea + 1 }..].sum(it => it.abs())
}

// A border that had nothing to pass may have something after other trades, so this tries again for
// as long as that helps.
pub fn balance(edit market: Market, most_harm: Int, givers_lead: Bool = false) {
  loop {
    before = imbalance(market)
    var stuck = Set<(Piece, Piece)>()
    while take_turns(edit market, edit stuck, most_harm, givers_lead) {}
    if imbalance(market) >= before { return }
  }
}

// Gives each piece a turn, so that they all change together. Returns false if none had a route.
// A turn either lessens the imbalance, or adds a giver and a taker to `stuck`, so the turns end.
fn take_turns(
  edit market: Market,
  edit stuck: Set<(Piece, Piece)>,
  most_harm: Int,
  givers_lead: Bool,
) -> Bool {
  var quotes = market.quotes(most_harm), has_tried = false
  quotes.retain((pair, _) => not stuck.has(pair))
  for piece in 0..market.borders.width {
    surplus = market.surplus[piece]
    has_turn = if givers_lead { surplus > 0 } else { surplus != 0 and piece != sea }
    if not has_turn { continue }
    for (giver, taker) in route(market, piece, quotes) {
      has_tried = true
      if not market.pass(giver, taker, most_harm) {
        stuck.add((giver, taker))
        break
      }
    }
  }

  has_tried
}

// The givers and takers on the cheapest way from `start` to a piece whose need is the opposite, by
// Dijkstra's algorithm. It's empty if there's no way.
fn route(market: Market, start: Piece, quotes: Map<(Piece, Piece), F64>) -> List<(Piece, Piece)> {
  var open = Map<Piece, Way>(), visited = Set<Piece>()
  open[start] = Way {}
  while open.keys().min_by(piece => open[piece].cost) is some(here) {
    way = open.swap_remove(here) else panic("the key was just found")
    is_open_sea = here == sea and start != sea and not market.keeps_total
    if is_open_sea or market.surplus[here] * market.surplus[start] < 0 { return way.steps }
    visited.add(here)
    for next in 0..market.borders.width {
      step = if market.surplus[start] > 0 { (here, next) } else { (next, here) }
      if visited.has(next) { continue }
      cost = way.cost + toll(step, quotes.get(step) else continue)
      if open.get(next) is some(known) and known.cost <= cost { continue }
      open[next] = Way { cost, steps: way.steps + [step] }
    }
  }

  []
}

data Way { cost: F64 = 0.0, steps: List<(Piece, Piece)> = [] }

// Every step costs something, and moving the coast costs more.
fn toll(step: (Piece, Piece), price: F64) -> F64 {
  (if step.0 == sea or step.1 == sea { 1.0 } else { 0.5 }) + (price.clamp(-10.0, 60.0) / 1.5).exp()
}
