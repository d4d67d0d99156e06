// The world that's being made, what follows from it, and the ways to change it.
import /site/src/rules/board { Refusal, Trade }
import /site/src/rules/cooling { cool }
import /site/src/rules/division { Division }
import /site/src/rules/keeping { drop_stale_trades, up_to_date }
import /site/src/rules/ledger { targets_for }
import /site/src/rules/lifting { Lifting }
import /site/src/rules/painting { Painting }
import /site/src/rules/world { Least, Province, ProvinceId, Total, World }
import ./dropped_trades
import ./history
import ./saving
import ./selection

pub live world = saving.world

// Cooling is slow, so it reads the recipe and not the world, and isn't done again for a new name or
// color.
live recipe = @world.recipe()
pub live painting = @recipe.painting
pub live census = @recipe.census

pub live can_cool = @census.sum() > 0
pub live lifting = Lifting(@recipe)
pub live targets = targets_for(@recipe)
pub live division = Division(@painting, @targets)
pub live cooling = cool(@recipe)

live trades = @world.trades
pub live board = @cooling.map(it => it.settled.after(@trades))

// Makes one step that can be undone.
pub fn change(make_change: fn(edit World)) {
  var next = saving.newest_world()
  make_change(edit next)

  // A stroke only waits for a cooling if there are trades at stake.
  if next.trades.is_empty() or next.recipe() == @recipe { return history.step_to(next) }

  before = copy @world
  drop_stale_trades(edit next, @cooling?.settled)
  history.step_to(next)
  if next.trades.is_empty() { dropped_trades.keep_and_tell(before) }
}

pub fn replace_world(next: World) {
  dropped_trades.tell_if_outdated(next)
  history.swap_in(up_to_date(next))
}

pub fn change_province(id: ProvinceId, make_change: fn(edit Province)) {
  change((edit it) => {
    var province = copy (it.province(id) else return)
    make_change(edit province)
    it.update_province(province)
  })
}

pub fn set_total(hexagons: Total) { change((edit it) => it.total = hexagons) }
pub fn set_least(least: Least) { change((edit it) => it.least = least) }

pub fn add_province() {
  change((edit it) => selection.select(it.add_province("") else return))
}

pub fn paint(make_change: fn(edit Painting)) {
  change((edit it) => {
    var next = copy it.painting
    make_change(edit next)
    it.repaint(next)
  })
}

pub fn trade(cell: Size, taker: ProvinceId) fails Refusal {
  saving.read_again()
  var trial = copy (@board else return)
  trial.trade(cell, taker)
  change((edit it) => it.trades.push(Trade { cell, taker }))
}
