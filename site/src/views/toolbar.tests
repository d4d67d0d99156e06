import test_tabs { BrowserTab, css }
import /site/src/helpers { column, drag_on_map, enter, hexagon_at, hexagons_of, open_page, summary }
import /site/src/rules/board { Refusal, Trade }
import /site/src/rules/samples { sample_world }
import /site/src/rules/worlds { cooled }

with test_tabs

// Finds one of the giver's hexagons in the sample whose trade would end in this way.
fn cell_for(giver: Int, taker: Int, wanted: Refusal?) -> Size {
  settled = cooled(sample_world()).settled
  for cell, owner in settled.owners() {
    if owner != giver { continue }
    var board = copy settled, refusal: Refusal? = none
    board.trade(cell, taker) catch reason { refusal = reason }
    if refusal == wanted { return cell }
  }

  panic("there's no such hexagon")
}

fn hexagon_for(giver: Int, taker: Int, wanted: Refusal?) -> Text {
  hexagon_at(cell_for(giver, taker, wanted))
}

fn ready_to_trade() -> BrowserTab {
  tab = open_page()
  tab.click("Traded")
  tab.click("Trade")
  tab
}

test "a trade by hand puts both provinces off target, until it's taken back" {
  tab = ready_to_trade()
  tab.click(hexagon_for(2, 1, none))
  expect hexagons_of(tab, 1) == 139 and hexagons_of(tab, 2) == 75
  expect column(tab, 6)[..3] == ["+1", "−1", "0"]
  expect tab.texts(css(".label"))[..3] == ["Crownhold +1", "Barleyvale −1", "Reedmere"]
  expect summary(tab)[1] == "The map has 600 hexagons, and 2 provinces are off target."
  tab.click("Take back 1 trade")
  expect column(tab, 6).all(it => it == "0")
}

test "a trade that would split a province is refused, and the page says why" {
  tab = ready_to_trade()
  tab.click(hexagon_for(4, 1, :would_split))
  expect tab.is_visible("Refused: that would break The Horns into pieces.")
  tab.click(hexagon_for(8, 1, :not_on_border))
  expect tab.is_visible("Refused: that hexagon doesn't touch Crownhold.")
  expect hexagons_of(tab, 1) == 138 and tab.is_disabled("Undo")
}

test "a hexagon that's clicked twice is traded once" {
  tab = ready_to_trade()
  tab.double_click(hexagon_for(2, 1, none))
  expect hexagons_of(tab, 1) == 139 and tab.is_visible("Take back 1 trade")
}

test "a trade outlasts a new name, a melt and a reload, but not a new board" {
  set_time_limit(120s)
  tab = ready_to_trade()
  tab.click(hexagon_for(2, 1, none))
  enter(tab, "Name", "Queenhold")
  tab.reload()
  tab.click("Raised")
  expect column(tab, 6)[..2] == ["+1", "−1"]
  enter(tab, "Population", "2000000")
  expect column(tab, 6)[..2] == ["0", "0"]
  tab.click("Undo")
  expect column(tab, 6)[..2] == ["+1", "−1"]
}

test "with Look, a click selects a province and trades nothing" {
  tab = open_page()
  tab.click("Traded")
  tab.click(hexagon_for(2, 1, none))
  expect tab.value("Name") == "Barleyvale" and tab.is_disabled("Undo")
}

// The sample, as a file might have it.
fn open_with_trades(trades: [Trade]) -> BrowserTab {
  var world = sample_world()
  world.trades = trades
  tab = open_page(world: world)
  tab.click("Traded")
  tab
}

test "of a saved world's trades, only those that the rules allow are made" {
  set_time_limit(120s)
  tab = open_with_trades([
    Trade { cell: cell_for(4, 1, :would_split), taker: 1 },
    Trade { cell: cell_for(8, 1, :not_on_border), taker: 1 },
    Trade { cell: cell_for(2, 1, none), taker: 1 },
    Trade { cell: cell_for(2, 1, none), taker: 24 },
    Trade { cell: 999_999, taker: 1 },
  ])

  expect column(tab, 6) == ["+1", "−1", "0", "0", "0", "0", "0", "0", "0", "0", "0"]
  expect hexagons_of(tab, 1) == 139 and tab.count(css(".column")) == 600
}

test "a new total or a new stroke drops the trades, and a province that isn't painted doesn't" {
  set_time_limit(120s)
  tab = open_with_trades([Trade { cell: cell_for(2, 1, none), taker: 1 }])
  tab.click("Add a province")
  enter(tab, "Population", "5")
  tab.click("Crownhold")
  tab.click("Traded")
  expect tab.is_visible("Take back 1 trade")

  if each(true, false) {
    enter(tab, "Hexagons in all", "601")
  } else {
    tab.click("Paint the map")
    drag_on_map(tab, (500.0, 340.0), (600.0, 320.0))
    tab.click("Traded")
  }

  expect not tab.is_visible("Take back 1 trade") and column(tab, 6).all(it => it == "0")
}
