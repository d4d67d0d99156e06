// A change to the world keeps all the trades that were made by hand, or drops them and says so.
import test_tabs { BrowserTab, wait }
import ./helpers {
  column, drag_on_map, drawn_hexagons, enter, hexagon_at, messages, open_page, saved_world, summary,
}
import ./rules/board { Trade }
import ./rules/samples { sample_world }
import ./rules/world { Province, World }
import ./rules/worlds { cooled }

with test_tabs

const five_dropped = "The board has changed, so your 5 trades were dropped. Undo brings them back."
const one_dropped = "The board has changed, so your 1 trade was dropped. Undo brings it back."

// These hand hexagons of The Horns to Crownhold.
fn trades_in(world: World, count: Int) -> List<Trade> {
  var board = cooled(world).settled, trades = List<Trade>()
  for cell in reverse 0..board.pieces.size {
    if board.pieces[cell] != 4 { continue }
    board.trade(cell, 1) catch _ { continue }
    trades.push(Trade { cell, taker: 1 })
    if trades.size == count { return trades }
  }

  panic("The Horns can't spare that many")
}

fn trade_by_hand(tab: BrowserTab, world: World, count: Int) {
  tab.click("Traded")
  tab.click("Trade")
  for trade in trades_in(world, count) { tab.click(hexagon_at(trade.cell)) }
}

fn open_and_trade(count: Int) -> BrowserTab {
  tab = open_page()
  trade_by_hand(tab, sample_world(), count)
  tab
}

// What Crownhold and The Horns have, and how far off that is.
fn standings(tab: BrowserTab) -> List<Text> {
  (counts, differences) = (column(tab, 5), column(tab, 6))
  [0, 3].map(row => "{counts[row]} ({differences[row]})")
}

fn expect_five_trades(tab: BrowserTab) {
  expect standings(tab) == ["143 (+5)", "20 (−5)"] and tab.is_visible("Take back 5 trades")
}

test "a population that leaves the board as it was keeps the trades, and nothing is said" {
  set_time_limit(120s)
  tab = open_and_trade(5)
  enter(tab, "Population", "1384001")
  expect_five_trades(tab)
  expect messages(tab).is_empty()
  tab.reload()
  tab.click("Traded")
  expect_five_trades(tab)
  expect column(tab, 2)[0] == "1,384,001" and messages(tab).is_empty()
}

test "a population that changes the board drops the trades and says so, until it's undone" {
  set_time_limit(120s)
  tab = open_and_trade(5)
  enter(tab, "Population", "2000000")
  expect messages(tab) == [five_dropped] and standings(tab) == ["181 (0)", "22 (0)"]
  tab.click("Undo")
  expect column(tab, 2)[0] == "1,384,000"
  expect_five_trades(tab)
}

test "a least that lifts nobody keeps the hexagons and the trades, and nothing is said" {
  set_time_limit(120s)
  tab = open_and_trade(5)
  before = drawn_hexagons(tab)
  enter(tab, "Least per province", "10")
  expect saved_world(tab).least == 10 and drawn_hexagons(tab) == before
  expect_five_trades(tab)
  expect messages(tab).is_empty() and not summary(tab).any(it => it.starts_with("Lifted"))
}

test "a least that changes the board drops the trades, and one Undo brings back both" {
  set_time_limit(120s)
  tab = open_page()
  enter(tab, "Hexagons in all", "200")
  trade_by_hand(tab, saved_world(tab), 5)
  enter(tab, "Least per province", "10")
  expect messages(tab) == [five_dropped] and standings(tab) == ["43 (0)", "10 (0)"]
  tab.click("Undo")
  expect tab.value("Least per province") == "0" and tab.is_visible("Take back 5 trades")
  expect standings(tab) == ["51 (+5)", "3 (−5)"]
}

test "a fill tells of dropped trades at Painted, and a further stroke says nothing" {
  set_time_limit(120s)
  tab = open_and_trade(1)
  tab.click("Painted")
  tab.click("Fill")
  drag_on_map(tab, (135.0, 560.0), (135.0, 560.0))
  expect messages(tab) == [one_dropped] and tab.value("Melt or cool") == "0"
  tab.click("Brush")
  drag_on_map(tab, (500.0, 340.0), (600.0, 320.0))
  expect messages(tab) == [one_dropped]
  wait(20s)
  drag_on_map(tab, (600.0, 320.0), (700.0, 320.0))
  expect messages(tab).is_empty()
}

test "a change to the board says nothing if there were no trades" {
  tab = open_page()
  enter(tab, "Hexagons in all", "700")
  expect column(tab, 4)[0] == "161" and messages(tab).is_empty()
}

// The sample, with few enough hexagons to be quick, and five trades.
fn traded_world() -> World {
  var world = sample_world()
  world.total = 300
  world.trades = trades_in(world, 5)
  world
}

type Change =
  | one_more_person
  | many_more_people
  | total
  | total_by_slider
  | idle_least
  | lifting_least
  | dab
  | stroke
  | sinking
  | fill
  | removal
  | name
  | figure
  | unpainted_province

fn make(tab: BrowserTab, change: Change) {
  match change {
    :one_more_person => enter(tab, "Population", "1384001")
    :many_more_people => enter(tab, "Population", "9000000")
    :total => enter(tab, "Hexagons in all", "301")
    :total_by_slider => tab.type("More or fewer hexagons", "100")
    :idle_least => enter(tab, "Least per province", "6")
    :lifting_least => enter(tab, "Least per province", "10")
    :dab => {
      tab.click("Sea")
      tab.type("Width", "6")
      drag_on_map(tab, (240.0, 240.0), (240.0, 240.0))
    }
    :stroke => drag_on_map(tab, (500.0, 340.0), (700.0, 320.0))
    :sinking | :fill => {
      tab.click(if change == :fill { "Fill" } else { "Sea" })
      drag_on_map(tab, (600.0, 320.0), (700.0, 320.0))
    }
    :removal => tab.click("Remove Crownhold")
    :name => enter(tab, "Name", "Queenhold")
    :figure => enter(tab, "Harvest per person", "7")
    :unpainted_province => tab.click("Add a province")
  }
}

test "every kind of change keeps the trades on the very same board, or drops them and says so" {
  set_time_limit(120s)
  (before, change) = (traded_world(), each(Change.all))
  tab = open_page(world: before)
  make(tab, change)
  after = saved_world(tab)
  expect after != before
  if cooled(after).settled == cooled(before).settled {
    expect change is :one_more_person | :idle_least | :dab | :name | :figure | :unpainted_province
    expect after.trades == before.trades and messages(tab).is_empty()
  } else {
    expect change is not :one_more_person | :idle_least | :dab
    expect after.trades.is_empty() and messages(tab) == [five_dropped]
  }

  tab.click("Undo")
  expect saved_world(tab) == before and tab.is_disabled("Undo")
}

test "the trades are dropped if the map can no longer cool" {
  var world = traded_world()
  for province in copy world.provinces[1..] {
    world.update_province(Province { ..province, people: 0 })
  }

  tab = open_page(world: world)
  enter(tab, "Population", "0")
  expect saved_world(tab).trades.is_empty() and messages(tab) == [five_dropped]
}

test "an entry that's saved by a reload doesn't take the trades without a word" {
  set_time_limit(120s)
  tab = open_and_trade(5)
  tab.type("Population", "2000000")
  tab.reload()
  expect column(tab, 2)[0] == "2,000,000" and messages(tab) == [five_dropped]
  tab.click("Undo")
  tab.click("Traded")
  expect_five_trades(tab)
}

type Leaving = reload | switch_apps | close | close_beside_another_tab

// Gives the tab that they come back to.
fn leave_and_return(tab: BrowserTab, way: Leaving) -> BrowserTab {
  match way {
    :reload => tab.reload()
    :switch_apps => {
      tab.hide()
      wait(1m)
      tab.show()
    }
    :close => {
      tab.close()
      return open_page()
    }
    :close_beside_another_tab => {
      other = open_page()
      tab.close()
      return other
    }
  }

  tab
}

test "someone who leaves as their trades are dropped is told when they're back, and can undo it" {
  set_time_limit(120s)
  first = open_page(world: traded_world())
  first.type("Population", "9000000")
  if each(false, true) { first.press("tab") }
  tab = leave_and_return(first, each(Leaving.all))
  expect column(tab, 2)[0] == "9,000,000" and messages(tab) == [five_dropped]
  tab.click("Undo")
  expect saved_world(tab) == traded_world() and tab.is_disabled("Undo")
}

test "someone who has had time to read of a drop, or has gone on working, isn't told again" {
  set_time_limit(120s)
  tab = open_page(world: traded_world())
  enter(tab, "Population", "9000000")
  match each("read", "undo", "edit") {
    "read" => wait(3s)
    "undo" => tab.click("Undo")
    else => enter(tab, "Name", "Queenhold")
  }

  tab.reload()
  expect messages(tab).is_empty() and tab.is_disabled("Undo")
}

test "a browser that has no room to save still tells of dropped trades, and Undo still works" {
  tab = open_page(world: traded_world())
  tab.set_storage_full(true)
  enter(tab, "Population", "9000000")
  expect messages(tab) == [five_dropped]
  tab.click("Undo")
  tab.click("Traded")
  expect tab.is_visible("Take back 5 trades")
}
