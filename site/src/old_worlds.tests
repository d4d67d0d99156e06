// Worlds that were saved before pieces were kept, or before there was a least, still open.
import json
import test_tabs { BrowserTab, css, wait }
import ./helpers { column, enter, messages, open_file, open_page, saved_world }
import ./rules/board { Trade }
import ./rules/world { World }
import ./rules/worlds { gull_world, speck_world }

with test_tabs

const five_dropped = "Islands now keep their own hexagons, so your 5 trades were dropped."

// As the old page wrote it. On its boards, these cells could go from The Horns to Crownhold.
fn old_text(take world: World, trades: Size = 5) -> Text {
  world.trades = [474, 473, 470, 469, 468][..trades].map(cell => Trade { cell, taker: 1 })
  text = json.encode(world).replace(`,"knows_pieces":true`, "").replace(`,"least":0`, "")
  expect not text.contains("knows_pieces") and not text.contains("least")
  text
}

// The page finds it in the browser's storage, or is given it as a file.
fn open_old(text: Str, is_file: Bool = false) -> BrowserTab {
  tab = open_page(prepare: blank => if not is_file { blank.store(:local, "world", text) })
  if is_file { open_file(tab, text) }
  tab
}

test "trades that were made before a province kept its islands are dropped, and that's said once" {
  set_time_limit(120s)
  tab = open_old(old_text(gull_world()), is_file: each(false, true))
  expect messages(tab) == [five_dropped] and saved_world(tab) == gull_world()
  tab.click("Traded")
  expect column(tab, 6).all(it => it == "0")
  tab.reload()
  expect messages(tab).is_empty()
}

test "an old world's one dropped trade is told of, and nothing is said if it had none" {
  tab = open_old(old_text(gull_world(), trades: 0))
  expect messages(tab).is_empty()
  tab.close()
  expect messages(open_old(old_text(gull_world(), trades: 1)))
    == ["Islands now keep their own hexagons, so your 1 trade was dropped."]
}

test "an old world in which every province gathers keeps its trades, and nothing is said" {
  set_time_limit(120s)
  tab = open_old(old_text(speck_world()), is_file: each(false, true))
  expect messages(tab).is_empty()
  enter(tab, "Name", "Queenhold")
  tab.reload()
  tab.click("Traded")
  expect column(tab, 6)[..4] == ["+5", "0", "0", "−5"] and tab.is_visible("Take back 5 trades")
}

test "a world from before there was a least has none, and keeps its hexagons and its trades" {
  set_time_limit(120s)

  // The rules' tests pin its board, on which these could go from The Horns to Crownhold.
  var world = gull_world()
  world.total = 200
  world.trades = [170, 169, 143, 142, 141].map(cell => Trade { cell, taker: 1 })
  text = json.encode(world).replace(`,"least":0`, "")
  expect not text.contains("least")

  tab = open_old(text, is_file: each(false, true))
  tab.click("Traded")
  expect tab.value("Least per province") == "0" and messages(tab).is_empty()
  expect tab.is_visible("Take back 5 trades")
  expect column(tab, 5) == ["51", "25", "14", "3", "19", "22", "30", "5", "10", "7", "14"]
  for trade in world.trades {
    expect tab.attribute(css(".column[data-cell='{trade.cell}']"), "data-province") == "1"
  }
}

test "an old world's dropped trades are told of in a tab that was hidden, or missed the save" {
  (tab, is_hidden) = (open_page(), each(true, false))
  if is_hidden { tab.hide() }
  tab.store(:local, "world", old_text(gull_world()), is_heard: is_hidden)
  wait(1m)
  if is_hidden { tab.show() } else { enter(tab, "Name", "Queenhold") }
  expect messages(tab) == [five_dropped] and saved_world(tab).trades.is_empty()
}

test "Undo and Redo don't bring old trades onto the new board" {
  set_time_limit(120s)

  // The old page had just dropped these, and was closed before it could say so.
  tab = open_page(prepare: blank => {
    blank.store(:local, "world", old_text(speck_world(), trades: 0))
    blank.store(:local, "before-drop", old_text(gull_world()))
  })

  expect messages(tab) == [five_dropped]
  for step in ["Undo", "Redo", "Undo"] { tab.click(step) }
  expect saved_world(tab) == gull_world() and messages(tab) == [five_dropped]
}
