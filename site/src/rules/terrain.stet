// Paints a natural-looking map from a few circles.
import ./painting { Painting, sheet }
import ./pieces { Owner, mark_patch, sea, undivided }
import ./point { Point }
import ./survey { hearts }

// A province claims the land within about `reach` of its site.
pub data Site { at: Point, reach: F64 }

// The first site is province 1. Noise bends the circles into coasts and borders.
pub fn paint_sites(sites: [Site], seed: Int) -> Painting {
  rough = Painting.of(point => {
    bend = Point { x: rough_noise(point, seed), y: rough_noise(point, seed + 1) }
    owner_near(sites, point + bend * 40.0, 0.5 + 0.3 * rough_noise(point * 2.2, seed + 2))
  })

  without_specks(rough)
}

// Noise leaves specks off the coast, which would put a province in pieces for no reason that shows.
fn without_specks(painting: Painting) -> Painting {
  cells = undivided(painting.cells)
  mainlands =
    hearts(sheet, cells).map(heart => mark_patch(sheet, cells, Size(heart else return none)))
  Painting.of(point => {
    cell = sheet.cell_at(point) else return sea
    owner = painting.cells[cell]
    if mainlands[owner] is some(mainland) and mainland[cell] { owner } else { sea }
  })
}

// Each site raises the ground round it. Where two meet their slopes add up, which closes the gap.
fn owner_near(sites: [Site], point: Point, sea_level: F64) -> Owner {
  var owner = sea, highest = 0.0, ground = 0.0
  for index, site in sites {
    height = ((site.reach - point.distance_to(site.at)) / 30.0).exp()
    ground += height
    if height > highest { (owner, highest) = (Owner(index + 1), height) }
  }

  if ground > max(sea_level, 0.2) { owner } else { sea }
}

// Large bays, with smaller coves in them.
fn rough_noise(point: Point, seed: Int) -> F64 {
  noise(point / 130.0, seed)
    + 0.5 * noise(point / 52.0, seed + 10)
    + 0.2 * noise(point / 21.0, seed + 20)
}

// A smooth surface between -1 and 1, with a hill or a hollow about every unit.
fn noise(point: Point, seed: Int) -> F64 {
  (left, top) = (point.x.floor(), point.y.floor())
  (across, down) = (smooth(point.x - left), smooth(point.y - top))
  upper = mix(scatter(left, top, seed), scatter(left + 1.0, top, seed), across)
  lower = mix(scatter(left, top + 1.0, seed), scatter(left + 1.0, top + 1.0, seed), across)
  mix(upper, lower, down)
}

// A number between -1 and 1 that looks random, and is always the same for the same arguments.
fn scatter(x: F64, y: F64, seed: Int) -> F64 {
  wave = (x * 127.1 + y * 311.7 + F64(seed) * 74.7).sin() * 43758.5453
  (wave - wave.floor()) * 2.0 - 1.0
}

fn smooth(part: F64) -> F64 { part * part * (3.0 - 2.0 * part) }
fn mix(from: F64, to: F64, part: F64) -> F64 { from + (to - from) * part }
