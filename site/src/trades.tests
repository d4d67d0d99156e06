// A change to the world keeps all the trades that were made by hand, or drops them and says so.
import test_tabs { BrowserTab, css, wait }
import ./helpers { column, drag_on_map, enter, open_page }
import ./rules/board { Board, Trade }
import ./rules/cooling { cool }
import ./rules/samples { ember_coast }
import ./rules/world { World }

with test_tabs

const five_dropped = "The board has changed, so your 5 trades were dropped. Undo brings them back."
const one_dropped = "The board has changed, so your 1 trade was dropped. Undo brings it back."

fn messages(tab: BrowserTab) -> List<Text> { tab.texts(css(".toast")) }

fn settled(world: World) -> Board? { cool(world.painting, world.census(), world.total)?.settled }

// These hand hexagons of The Horns to Crownhold.
fn trades_in(world: World, count: Int) -> List<Trade> {
  var board = settled(world) else panic("nobody lives there"), trades = List<Trade>()
  for cell in reverse 0..board.owners.size {
    if board.owners[cell] != 4 { continue }
    board.trade(cell, 1) catch _ { continue }
    trades.push(Trade { cell, taker: 1 })
    if trades.size == count { return trades }
  }

  panic("The Horns can't spare that many")
}

fn open_and_trade(count: Int) -> BrowserTab {
  tab = open_page()
  tab.click("Traded")
  tab.click("Trade")
  for trade in trades_in(ember_coast(), count) {
    tab.click(css(".column[data-cell='{trade.cell}'] .top"))
  }

  tab
}

// What Crownhold and The Horns have, and how far off that is.
fn standings(tab: BrowserTab) -> List<Text> {
  (counts, differences) = (column(tab, 5), column(tab, 6))
  [0, 3].map(row => "{counts[row]} ({differences[row]})")
}

fn expect_five_trades(tab: BrowserTab) {
  expect standings(tab) == ["143 (+5)", "20 (−5)"] and tab.is_visible("Take back 5 trades")
}

test "a population that leaves the board as it was keeps the trades, and nothing is said" {
  set_time_limit(120s)
  tab = open_and_trade(5)
  enter(tab, "Population", "1384001")
  expect_five_trades(tab)
  expect messages(tab).is_empty()
  tab.reload()
  tab.click("Traded")
  expect_five_trades(tab)
  expect column(tab, 2)[0] == "1,384,001" and messages(tab).is_empty()
}

test "one that changes the board drops them and says so, and one Undo brings it all back" {
  set_time_limit(120s)
  tab = open_and_trade(5)
  enter(tab, "Population", "2000000")
  expect messages(tab) == [five_dropped] and standings(tab) == ["181 (0)", "22 (0)"]
  tab.click("Undo")
  expect column(tab, 2)[0] == "1,384,000"
  expect_five_trades(tab)
}

test "a fill says so while the painting is showing, and a further stroke says nothing" {
  set_time_limit(120s)
  tab = open_and_trade(1)
  tab.click("Painted")
  tab.click("Fill")
  drag_on_map(tab, (135.0, 560.0), (135.0, 560.0))
  expect messages(tab) == [one_dropped] and tab.value("Melt or cool") == "0"
  tab.click("Brush")
  drag_on_map(tab, (500.0, 340.0), (600.0, 320.0))
  expect messages(tab) == [one_dropped]
  wait(20s)
  drag_on_map(tab, (600.0, 320.0), (700.0, 320.0))
  expect messages(tab).is_empty()
}

test "nothing is said if there were no trades" {
  tab = open_page()
  enter(tab, "Hexagons in all", "700")
  expect column(tab, 4)[0] == "161" and messages(tab).is_empty()
}
