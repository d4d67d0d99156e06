// What the page says and does for provinces that are painted in pieces.
import test_tabs { BrowserTab, css }
import ./helpers {
  column, enter, hexagon_at, hexagons_of, messages, open_file, open_page, pick, points_in, standing,
  store_world, summary,
}
import ./rules/board { Trade }
import ./rules/drawn { cells_beside }
import ./rules/worlds {
  chain_world, cooled, exclave_world, gull_world, moat_world, paint_disc, river_world, set_people,
}

with test_tabs

fn remark(tab: BrowserTab) -> Text { tab.texts(css(".remark"))[0] }

fn losses(tab: BrowserTab) -> List<Text> { summary(tab).filter(it => it.starts_with("Left out")) }

fn open_gull_isle() -> BrowserTab {
  tab = open_page(world: gull_world())
  tab.click("Gull Isle")
  tab
}

test "the page says what each piece is due and what's left out, at every stage" {
  set_time_limit(120s)
  tab = open_gull_isle()
  for stage in ["Painted", "Swollen", "Cracked", "Traded", "Raised"] {
    tab.click(stage)
    expect remark(tab) == "Its 3 pieces are due 7, 5 and 2 hexagons."
    expect losses(tab) == ["Left out: 1 piece of Gull Isle."]
  }

  expect standing(tab, 7) == ["14", "14", "0"] and hexagons_of(tab, 8) == 14
}

test "selecting a province outlines all its pieces" {
  tab = open_gull_isle()
  tab.click("Traded")

  // All but the middle one of the largest island's seven are on a coast.
  expect tab.count(css(".column[data-province='8'] .outline")) == 13
  expect tab.count(css(".outline")) == 13
}

test "the summary lists more pieces as left out, as their province's target falls" {
  set_time_limit(120s)
  tab = open_gull_isle()
  tab.click("Traded")
  enter(tab, "Hexagons in all", "200")
  expect remark(tab) == "Its 2 pieces are due 3 and 2 hexagons."
  expect standing(tab, 7) == ["5", "5", "0"] and losses(tab) == ["Left out: 2 pieces of Gull Isle."]

  enter(tab, "Hexagons in all", "50")
  expect standing(tab, 7) == ["1", "1", "0"] and losses(tab) == ["Left out: 3 pieces of Gull Isle."]
  place = (tab.attribute(css(".column[data-province='8']"), "transform") else "")
  [at] = points_in(place.replace("translate(", "").replace(")", "")) else panic("it's nowhere")
  expect at.x < 200.0 and at.y > 480.0

  enter(tab, "Hexagons in all", "600")
  enter(tab, "Population", "0")
  expect standing(tab, 7) == ["0", "1", "+1"]
  expect losses(tab) == ["Left out: 3 pieces of Gull Isle."]
}

test "pieces that are left out are listed in order of id, whatever the order of the rows" {
  var world = gull_world()
  world.remove_province(3)
  _ = world.add_province("Reedmere")
  paint_disc(edit world, 3, 50, 520, 500)
  paint_disc(edit world, 3, 5, 60, 52)
  set_people(edit world, 8, 0)
  expect losses(open_page(world: world))
    == ["Left out: 1 piece of Reedmere; 3 pieces of Gull Isle."]
}

test "no piece is listed as left out if every piece stays, or if the map can't cool" {
  tab = open_page(world: river_world())
  expect losses(tab).is_empty() and remark(tab) == "Its 2 pieces are due 20 and 10 hexagons."
  store_world(tab, chain_world())
  expect losses(tab) == ["Left out: 2 pieces of Chain."]
  enter(tab, "Population", "0")
  expect summary(tab).is_empty()
}

test "an entry that leaves pieces out doesn't move the button that's being clicked" {
  set_time_limit(120s)
  tab = open_page(world: river_world())
  tab.resize(each(1400, 390), 900)
  tab.click(each("Painted", "Traded"))
  tab.type("Population", "5")
  tab.click("Add a province")
  expect column(tab, 1).size == 3 and losses(tab) == ["Left out: 1 piece of Empire."]
}

fn open_exclave() -> BrowserTab {
  tab = open_page(world: exclave_world())
  tab.click("Traded")
  tab.click("Trade")
  tab
}

// West's second piece.
const exclave = 25

test "a bridge from an exclave to the rest of its province is refused at its last hexagon" {
  set_time_limit(120s)
  (tab, board) = (open_exclave(), cooled(exclave_world()).settled)
  var cell = (board.pieces.find(exclave) else panic("there's no exclave")) - 1, handed = 0
  while not board.borders_on(cell, 1) {
    tab.click(hexagon_at(cell))
    (cell, handed) = (cell - 1, handed + 1)
  }

  expect handed > 0 and messages(tab).is_empty()
  tab.click(hexagon_at(cell))
  expect messages(tab) == ["Refused: that would join two pieces of West."]
  expect tab.attribute(css(".column[data-cell='{cell}']"), "data-province") == "2"
  expect column(tab, 6) == ["+{handed}", "−{handed}"]
}

test "an exclave keeps its last hexagon, and the trades outlast a reload and a file" {
  set_time_limit(120s)
  (tab, board) = (open_exclave(), cooled(exclave_world()).settled)
  tab.click("East")
  for cell, piece in board.pieces {
    if piece == exclave { tab.click(hexagon_at(cell)) }
  }

  expect messages(tab) == ["Refused: that's the last hexagon of this piece of West."]
  expect tab.texts(css(".label")) == ["West −7", "East +7"]
  expect (tab.attribute(css(".label", text: "West −7"), "x") else "").to_int() is some(120..=440)

  tab.reload()
  tab.click("Traded")
  expect column(tab, 6) == ["−7", "+7"]
  pick(tab, "Save to a file")
  pick(tab, "Blank sea")
  open_file(tab, tab.downloads()[0].body)
  tab.click("Traded")
  expect column(tab, 6) == ["−7", "+7"] and messages(tab).is_empty()
}

test "a moat that the sea has cut through to is on target, and its saved trades are a file's" {
  set_time_limit(120s)
  var world = moat_world([70, 40, 22], 10_000, 600)
  tab = open_page(world: world)
  tab.click("Traded")
  expect column(tab, 5) == ["594", "6"] and hexagons_of(tab, 2) == 6
  expect summary(tab)[1] == "The map has 600 hexagons, and every province is on target."

  // Moat's hexagons all still part Empire's pieces, but it can take one that's beside it.
  board = cooled(world).settled
  for cell, piece in board.pieces {
    if piece == 2 { world.trades.push(Trade { cell, taker: 1 }) }
  }

  world.trades.push(Trade { cell: cells_beside(board, 1, 2)[0], taker: 2 })
  store_world(tab, world)
  expect column(tab, 6) == ["−1", "+1"] and messages(tab).is_empty()
}
