import ./point { map_middle }
import ./worlds { census_of }

// A city with a radius of 50, in the middle of a countryside with a radius of 200.
fn swell_of(city: Size, countryside: Size) -> Swell {
  painting = Painting.of(point => {
    distance = point.distance_to(map_middle)
    if distance < 50.0 { 1 } else if distance < 200.0 { 2 } else { sea }
  })

  Swell(painting, census_of([city, countryside]))
}

fn radius_after(swell: Swell, radius: F64) -> F64 {
  swell.carry(map_middle + Point { x: radius }).distance_to(swell.carry(map_middle))
}

test "a crowded city spreads, and the coast stays where it is" {
  // The city is 15 times as crowded. That to the power of 0.7 is 6.66, which gives it
  // 6.66 / (6.66 + 15) of the land, and so a radius of 111.
  swell = swell_of(1000, 1000)
  expect radius_after(swell, 50.0).is_near(111.0, 6.0)
  expect radius_after(swell, 200.0).is_near(200.0, 3.0)
}

test "land that's evenly peopled doesn't move" {
  expect radius_after(swell_of(1000, 15_000), 50.0).is_near(50.0, 1.0)
}

test "a place can be traced back to where it came from" {
  swell = swell_of(1000, 1000)
  for offset in [Point { x: 30.0 }, Point { x: -70.0, y: 90.0 }, Point { y: 250.0 }] {
    expect swell.origin(swell.carry(map_middle + offset)).distance_to(map_middle + offset) < 1.0
  }
}
