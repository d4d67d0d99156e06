// Decides who trades with whom. A province that's short may be far from any that has too much, so
// hexagons are passed along a route, and those in the middle of it end up even.
import ./market { Market, lost_border_harm }
import ./pieces { Owner, sea }
import ./replay { helps, no_trade_helps }
import ./survey { owner_count }

// Trades until every province meets its target, or no route would help. It only upsets a border
// once there's no other way.
pub fn settle(edit market: Market) {
  claim market.opening == old market.opening and market.targets == old market.targets

  for most_harm in [0, lost_border_harm - 1, Int.max_value()] { balance(edit market, most_harm) }

  // A neighbor that has one hexagon can't pass it on until it's been given another. So a province
  // that's walled in by those can only grow by routes that start from the end that has too much.
  if imbalance(market) > 0 { balance(edit market, Int.max_value(), givers_lead: true) }
}

// Routes keep the total. If a province is stuck, that leaves another off its target to match, so
// this lets each one take from the sea or give to it, whatever the total comes to.
pub fn finish(edit market: Market) {
  claim market.opening == old market.opening and market.targets == old market.targets
  claim no_trade_helps(market.board, market.targets)

  while helpful_pair(market) is some((giver, taker)) {
    if not market.pass(giver, taker, Int.max_value()) { panic("the board just allowed a trade") }
  }
}

// A giver and a taker who can trade, and bring each province among them nearer its target.
fn helpful_pair(market: Market) -> (Owner, Owner)? {
  claim result is not none or no_trade_helps(market.board, market.targets)

  var trial = copy market.board
  for cell, giver in market.board.owners {
    // A refusal leaves the board as it was, so one copy does for every try.
    invariant identical(trial, market.board)

    if giver != sea and market.surplus[giver] <= 0 { continue }
    for taker in 0..owner_count {
      invariant every tried in 0..taker { not helps(market.board, market.targets, cell, tried) }

      if taker != sea and market.surplus[taker] >= 0 { continue }
      trial.trade(cell, taker) catch _ { continue }
      return (giver, taker)
    }
  }

  none
}

pub fn imbalance(market: Market) -> Int { market.surplus.sum(it => it.abs()) }

// A border that had nothing to pass may have something after other trades, so this tries again for
// as long as that helps.
pub fn balance(edit market: Market, most_harm: Int, givers_lead: Bool = false) {
  loop {
    before = imbalance(market)
    var stuck = Set<(Owner, Owner)>()
    while take_turns(edit market, edit stuck, most_harm, givers_lead) {}
    if imbalance(market) >= before { return }
  }
}

// Gives each province a turn, so that they all change together. Returns false if none had a route.
// A turn either lessens the imbalance, or adds a giver and a taker to `stuck`, so the turns end.
fn take_turns(
  edit market: Market,
  edit stuck: Set<(Owner, Owner)>,
  most_harm: Int,
  givers_lead: Bool,
) -> Bool {
  var quotes = market.quotes(most_harm), has_tried = false
  quotes.retain((pair, _) => not stuck.has(pair))
  for owner in 0..owner_count {
    surplus = market.surplus[owner]
    has_turn = if givers_lead { surplus > 0 } else { surplus != 0 and owner != sea }
    if not has_turn { continue }
    for (giver, taker) in route(market, owner, quotes) {
      has_tried = true
      if not market.pass(giver, taker, most_harm) {
        stuck.add((giver, taker))
        break
      }
    }
  }

  has_tried
}

// The givers and takers on the cheapest way from `start` to an owner whose need is the opposite, by
// Dijkstra's algorithm. It's empty if there's no way.
fn route(market: Market, start: Owner, quotes: Map<(Owner, Owner), F64>) -> List<(Owner, Owner)> {
  var open = Map<Owner, Way>(), visited = Set<Owner>()
  open[start] = Way {}
  while open.keys().min_by(owner => open[owner].cost) is some(here) {
    way = open.swap_remove(here) else panic("the key was just found")
    if market.surplus[here] * market.surplus[start] < 0 { return way.steps }
    visited.add(here)
    for next in 0..owner_count {
      step = if market.surplus[start] > 0 { (here, next) } else { (next, here) }
      if visited.has(next) { continue }
      cost = way.cost + toll(step, quotes.get(step) else continue)
      if open.get(next) is some(known) and known.cost <= cost { continue }
      open[next] = Way { cost, steps: way.steps + [step] }
    }
  }

  []
}

data Way { cost: F64 = 0.0, steps: List<(Owner, Owner)> = [] }

// Every step costs something, and moving the coast costs more.
fn toll(step: (Owner, Owner), price: F64) -> F64 {
  (if step.0 == sea or step.1 == sea { 1.0 } else { 0.5 }) + (price.clamp(-10.0, 60.0) / 1.5).exp()
}
