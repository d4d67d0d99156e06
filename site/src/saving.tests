// Nothing that a person has made may be lost.
import json
import test_tabs { BrowserTab, open_tab }
import ./helpers { column, enter }
import ./rules/painting { Painting }
import ./rules/samples { ember_coast }
import ./rules/world { Province, World }

with test_tabs

// Another tab's work, which a tab that's frozen in the background doesn't hear of.
fn save_unheard(tab: BrowserTab) {
  var world = ember_coast()
  world.figure_name = "Dragons"
  world.update_province(Province { ..world.provinces[0], color: world.provinces[1].color })
  world.repaint(Painting.of(point => if point.y > 600.0 {
    8
  } else {
    world.painting.owner_at(point)
  }))

  tab.store(:local, "world", json.encode(world), is_heard: false)
}

fn saved_world(tab: BrowserTab) -> World {
  json.decode<World>(tab.stored(:local, "world") else panic("nothing is saved"))
}

test "a tab that missed another's work doesn't erase it" {
  tab = open_tab("/")
  save_unheard(tab)
  enter(tab, "Name", "Queenhold")
  expect saved_world(tab).figure_name == "Dragons" and column(tab, 1)[0] == "Queenhold"
}
