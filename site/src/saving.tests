// Nothing that a person has made may be lost.
import json
import test_tabs { BrowserTab, open_blank_tab, open_tab, wait }
import ./helpers {
  column, drag_on_map, enter, open_file, open_page, pick, saved_world, store_world,
}
import ./rules/painting { Painting }
import ./rules/point { Point }
import ./rules/samples { random_world, sample_world }
import ./rules/world { Province }

with test_tabs

// Another tab's work, which a tab that's frozen in the background doesn't hear of.
fn save_unheard(tab: BrowserTab) {
  var world = sample_world()
  world.figure_name = "Dragons"
  world.update_province(Province { ..world.provinces[0], color: world.provinces[1].color })
  world.repaint(Painting.of(point => if point.y > 600.0 {
    8
  } else {
    world.painting.owner_at(point)
  }))

  store_world(tab, world, is_heard: false)
}

test "a tab that missed another's work doesn't erase it" {
  tab = open_tab("/")
  save_unheard(tab)
  enter(tab, "Name", "Queenhold")
  expect saved_world(tab).figure_name == "Dragons" and column(tab, 1)[0] == "Queenhold"
}

type EditKind = name | population | total | add | remove | stroke | undo | redo

test "no kind of edit in a tab that missed another's work touches anything else" {
  set_time_limit(120s)
  (tab, kind) = (open_page(), each(EditKind.all))
  enter(tab, "Harvest per person", "2")
  if kind == :redo { tab.click("Undo") }
  save_unheard(tab)
  match kind {
    :name => enter(tab, "Name", "Queenhold")
    :population => enter(tab, "Population", "5")
    :total => enter(tab, "Hexagons in all", "77")
    :add => tab.click("Add a province")
    :remove => tab.click("Remove Crownhold")
    :stroke => drag_on_map(tab, (750.0, 70.0), (880.0, 70.0))
    :undo => tab.click("Undo")
    :redo => tab.click("Redo")
  }

  world = saved_world(tab)
  expect world.figure_name == "Dragons"
  expect world.painting.owner_at(Point { x: 480.0, y: 630.0 }) == 8
  expect world.provinces[0].color == sample_world().provinces[1].color
}

test "a tab that missed another's work shows it as soon as it's looked at" {
  tab = open_tab("/")
  tab.focus("Height shows")
  tab.hide()
  save_unheard(tab)
  tab.show()
  expect tab.is_visible("Dragons") and saved_world(tab).figure_name == "Dragons"
}

test "edits that can't be saved still add up, and can be undone" {
  tab = open_tab("/")
  tab.set_storage_full(each(false, true))
  enter(tab, "Name", "Queenhold")
  tab.set_storage_full(true)
  enter(tab, "Population", "5")
  tab.hide()
  tab.show()
  enter(tab, "Harvest per person", "7")
  expect [1, 2, 3].map(number => column(tab, number)[0]) == ["Queenhold", "5", "7"]
  tab.click("Undo")
  expect [1, 2, 3].map(number => column(tab, number)[0]) == ["Queenhold", "5", "1.8"]
}

test "one slip in the World menu doesn't lose a world for good" {
  tab = open_tab("/")
  enter(tab, "Name", "Queenhold")
  pick(tab, "Random world")
  tab.reload()
  expect column(tab, 1)[0] == "Queenhold"
}

const ways_to_replace = ["Blank sea", "Random world", "Sample world", "Open a saved world"]

fn replace_by(tab: BrowserTab, way: Str) {
  if way != "Open a saved world" { return pick(tab, way) }
  open_file(tab, json.encode(random_world(1)))
}

type Past = just_edited | reloaded | edited_since_saving | brought_back

test "a world that's in no file is only replaced once its maker has said yes" {
  set_time_limit(120s)
  tab = open_tab("/")
  enter(tab, "Name", "Queenhold")
  match each(Past.all) {
    :just_edited => {}
    :reloaded => tab.reload()
    :edited_since_saving => {
      pick(tab, "Save to a file")
      enter(tab, "Population", "5")
    }
    :brought_back => {
      pick(tab, "Blank sea")
      tab.click("Replace it")
      tab.click("Undo")
    }
  }

  made = saved_world(tab)
  for way in ways_to_replace {
    replace_by(tab, way)
    expect saved_world(tab) == made
    tab.click("Keep it")
    expect saved_world(tab) == made
  }

  replace_by(tab, "Open a saved world")
  tab.click("Replace it")
  expect saved_world(tab) == random_world(1)
}

test "nobody is asked about a world that they haven't changed, or have saved to a file" {
  set_time_limit(120s)
  tab = open_tab("/")
  for way in ways_to_replace { replace_by(tab, way) }
  expect saved_world(tab) == random_world(1)
  enter(tab, "Name", "Queenhold")
  pick(tab, "Save to a file")
  pick(tab, "Sample world")
  expect saved_world(tab) == sample_world()
}

const unreadable = "The world that's saved in this browser can't be read, so this is the sample."

test "a saved world that can't be read is offered as a file, before an edit takes its place" {
  set_time_limit(120s)
  damaged = json.encode(random_world(1)).replace(`"total":600`, `"total":6000`)
  tab = open_blank_tab()
  tab.set_frame_rate(2)
  tab.store(:local, "world", damaged)
  tab.visit("/")
  wait(1m)
  expect tab.is_visible(unreadable)
  enter(tab, "Name", "Queenhold")
  tab.click("Download it")
  expect tab.downloads()[0].text() == damaged
  tab.reload()
  expect not tab.is_visible(unreadable)
}

test "the browser asks before closing a page whose world it couldn't save, and only then" {
  (tab, is_full) = (open_tab("/"), each(true, false))
  tab.set_storage_full(true)
  enter(tab, "Name", "Queenhold")
  tab.set_storage_full(is_full)
  enter(tab, "Population", "5")
  tab.reload()
  expect tab.browser_messages().has("Leave site?") == is_full
}
