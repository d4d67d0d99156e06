// Worlds to start from.
import math { pi }
import random
import ./point { Point, map_height, map_middle, map_width }
import ./terrain { Site, paint_sites }
import ./world { Figure, People, Province, World }

table Sample | title: Str      | x: F64 | y: F64 | reach: F64 | people: People | harvest: Figure {
  capital    | "Crownhold"     | 487.0  | 355.0  | 40.0       | 1_384_000      | 1.8
  vale       | "Barleyvale"    | 385.0  | 305.0  | 62.0       | 756_000        | 9.5
  fen        | "Reedmere"      | 520.0  | 495.0  | 52.0       | 423_000        | 3.2
  peaks      | "The Horns"     | 500.0  | 195.0  | 56.0       | 247_000        | 3.6
  downs      | "Clover Downs"  | 385.0  | 450.0  | 56.0       | 571_000        | 3.9
  coast      | "Saffron Coast" | 775.0  | 490.0  | 52.0       | 648_000        | 2.4
  port       | "Port Lantern"  | 272.0  | 430.0  | 30.0       | 902_000        | 1.1
  isle       | "Gull Isle"     | 135.0  | 560.0  | 14.0       | 135_000        | 2.7
  north      | "Frostmark"     | 300.0  | 150.0  | 66.0       | 289_000        | 8.6
  desert     | "Glass Desert"  | 675.0  | 290.0  | 116.0      | 214_000        | 0.8
  wood       | "Elderwood"     | 205.0  | 305.0  | 66.0       | 431_000        | 4.9
}

// The sample, which is what a first visit shows.
pub fn sample_world() -> World {
  var world = World()
  sites = Sample.all.map(it => Site { at: Point { x: it.x, y: it.y }, reach: it.reach })
  for sample in Sample.all {
    add_inhabited(edit world, sample.title, sample.people, sample.harvest)
  }

  world.repaint(paint_sites(sites, 3))
  world
}

pub fn blank_world() -> World {
  var world = World()
  _ = world.add_province("")
  world
}

fn add_inhabited(edit world: World, name: Str, people: People, figure: Figure) {
  id = world.add_province(name) else panic("a sample has too many provinces")
  province = copy (world.province(id) else panic("the province was just added"))
  world.update_province(Province { ..province, people, figure })
}

const name_starts = [
  "Ash", "Bram", "Cinder", "Dun", "Ever", "Fal", "Gale", "Hazel", "Iron", "Kings", "Lark", "Moss",
  "Nor", "Oak", "Raven", "Salt", "Thorn", "Wyn",
]

const name_ends = ["mark", "dale", "wick", "moor", "haven", "reach", "fell", "ford", "holm", "mere"]

// The same seed always gives the same world. Small provinces tend to be the crowded ones.
pub fn random_world(seed: Int) -> World {
  var rng = random.new(seed), world = World()
  sites = scatter_sites(edit rng)
  for index, start in rng.sample(name_starts, sites.size) {
    thousands = (0.4 + 1.6 * rng.float()) * 120_000.0 / sites[index].reach.pow(1.5)
    people = People(thousands.to_int_clamped(10, 2500) * 1000)
    harvest = Figure(F64(5 + rng.below(90)) / 10.0)
    add_inhabited(edit world, "{start}{name_ends[rng.below(name_ends.size)]}", people, harvest)
  }

  world.repaint(paint_sites(sites, rng.below(1000)))
  world
}

// Sets each site against an earlier one, where there's room for it.
fn scatter_sites(edit rng: random.Rng) -> List<Site> {
  wanted = 9 + rng.below(7)
  var sites: List<Site> = [Site { at: map_middle, reach: 55.0 }]
  for _ in 0..500 {
    (beside, reach) = (sites[rng.below(sites.size)], 24.0 + 66.0 * rng.float())
    angle = 2.0 * pi * rng.float()
    at = beside.at + Point { x: angle.cos(), y: angle.sin() } * (beside.reach + reach + 8.0)
    margin = reach + 75.0
    fits = margin < at.x < map_width - margin
      and margin < at.y < map_height - margin
      and sites.all(other => other.at.distance_to(at) > other.reach + reach)
    if fits and sites.size < wanted { sites.push(Site { at, reach }) }
  }

  sites
}
