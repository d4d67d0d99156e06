const pillars = [
  Pillar { foot: Point { x: 10.0, y: 10.0 }, height: 150.0 },
  Pillar { foot: Point { x: 950.0, y: 40.0 }, height: 0.0 },
  Pillar { foot: Point { x: 900.0, y: 650.0 }, height: 80.0 },
]

test "every pillar is in the picture, whichever way it's turned" {
  camera = Camera.framing(pillars, 30.0 * F64(each(-6..6)))
  for pillar in pillars {
    for end in [camera.project(pillar.foot, 0.0), camera.project(pillar.foot, pillar.height)] {
      expect 0.0 < end.x < map_width and 0.0 < end.y < map_height
    }
  }
}

test "from overhead, each place is drawn where it was painted" {
  overhead = Camera.framing(pillars, 70.0).approach(0.0)
  for pillar in pillars { expect overhead.project(pillar.foot, 0.0) == pillar.foot }
}

test "a view is only drawn back for a pillar that would be out of it" {
  camera = Camera.framing(pillars, 30.0 * F64(each(-6..6)))
  expect camera.widened_for(pillars + [Pillar { ..pillars[0], height: 170.0 }], 30.0) == camera
  tower = Pillar { ..pillars[1], height: 900.0 }
  wider = camera.widened_for(pillars + [tower], 30.0)
  expect 0.0 < wider.project(tower.foot, tower.height).y < 15.0
}
