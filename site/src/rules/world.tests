import json
import ./point { Point }

fn two_provinces() -> World {
  var world = World()
  for name in ["West", "East"] { _ = world.add_province(name) }
  world.repaint(Painting.of(point => if point.x < 300.0 { 1 } else { 2 }))
  world
}

test "a province that's removed sinks, and its id is used again" {
  var world = two_provinces()
  world.remove_province(1)
  expect world.painting.owner_at(Point { x: 100.0, y: 100.0 }) == sea
  expect world.painting.owner_at(Point { x: 500.0, y: 100.0 }) == 2
  expect world.add_province("New") == 1
}

test "a world has room for 24 provinces" {
  var world = World {}
  for id in 1..=24 { expect world.add_province("Another") == id }
  expect world.add_province("One more") is none
}

test "only painted provinces are counted" {
  var world = two_provinces()
  _ = world.add_province("Nowhere")
  expect world.census()[..4] == [0, 100_000, 100_000, 0]
}

test "a world reads back as it was saved" {
  expect json.try_decode<World>(json.encode(two_provinces())) == two_provinces()
}

expect json.try_decode<World>(`{"painting": {"cells": [1, 2]}}`) is none

test "a saved world is refused if some of its land has no province" {
  expect json.try_decode<World>(json.encode(two_provinces()).replace(`"id":2`, `"id":3`)) is none
}

test "a world that was saved with no least has 0, and one that's out of range is refused" {
  text = json.encode(two_provinces())
  expect text.contains(`"least":0,`)
  expect World.from_file(text.replace(`"least":0,`, "")) == two_provinces()
  expect World.from_file(text.replace(`"least":0`, `"least":` + each("11", "-1", "2.5"))) is none
}

test "any world opens from its file, just as it was" (
  names: List<Text>,
  is_painted: Bool,
  total: Total,
  least: Least,
  trades: List<Trade>,
) {
  var world = if is_painted { two_provinces() } else { World() }
  for name in names { _ = world.add_province(name) }
  (world.total, world.least, world.trades) = (total, least, trades)
  expect World.from_file(json.encode(world)) == world
}

expect World.from_file(each(`{}`, `{"total": 60}`, `{"provinces": []}`, `[]`)) is none
