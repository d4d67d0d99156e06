// Decides who trades with whom. A province that's short may be far from any that has too much, so
// hexagons are passed along a route, and those in the middle of it end up even.
import ./market { Market, lost_border_harm }
import ./pieces { Owner, sea }
import ./survey { owner_count }

// Trades until every province meets its target, or no allowed trade would help. It only upsets a
// border once there's no other way.
pub fn settle(edit market: Market) {
  for most_harm in [0, lost_border_harm - 1, Int.max_value()] { balance(edit market, most_harm) }
}

pub fn imbalance(market: Market) -> Int { market.surplus.sum(it => it.abs()) }

// A border that had nothing to pass may have something after other trades, so this tries again for
// as long as that helps.
pub fn balance(edit market: Market, most_harm: Int) {
  loop {
    before = imbalance(market)
    var stuck = Set<(Owner, Owner)>()
    while take_turns(edit market, edit stuck, most_harm) {}
    if imbalance(market) >= before { return }
  }
}

// Gives each province a turn, so that they all change together. Returns false if none had a route.
// A turn either lessens the imbalance, or adds a giver and a taker to `stuck`, so the turns end.
fn take_turns(edit market: Market, edit stuck: Set<(Owner, Owner)>, most_harm: Int) -> Bool {
  var has_tried = false
  for province in sea + 1..owner_count {
    if market.surplus[province] == 0 { continue }
    for (giver, taker) in route(market, province, stuck) {
      has_tried = true
      if not market.pass(giver, taker, most_harm) {
        stuck.add((giver, taker))
        break
      }
    }
  }

  has_tried
}

// The givers and takers on the cheapest way from `start` to an owner whose need is the opposite, by
// Dijkstra's algorithm. It's empty if there's no way.
fn route(market: Market, start: Owner, stuck: Set<(Owner, Owner)>) -> List<(Owner, Owner)> {
  var open = Map<Owner, Way>(), visited = Set<Owner>()
  open[start] = Way {}
  while open.keys().min_by(owner => open[owner].cost) is some(here) {
    way = open.swap_remove(here) else panic("the key was just found")
    if market.surplus[here] * market.surplus[start] < 0 { return way.steps }
    visited.add(here)
    for next in 0..owner_count {
      step = if market.surplus[start] > 0 { (here, next) } else { (next, here) }
      if visited.has(next) or not market.borders.are_neighbors(here, next) or stuck.has(step) {
        continue
      }

      cost = way.cost + toll(market, here, next)
      if open.get(next) is some(known) and known.cost <= cost { continue }
      open[next] = Way { cost, steps: way.steps + [step] }
    }
  }

  []
}

data Way { cost: F64 = 0.0, steps: List<(Owner, Owner)> = [] }

// A long border is better to trade across than a short one, and moving the coast is a last resort.
fn toll(market: Market, a: Owner, b: Owner) -> F64 {
  (if a == sea or b == sea { 2.5 } else { 1.0 }) + 4.0 / F64(market.borders.length(a, b))
}
