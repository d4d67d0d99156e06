// All that a worldbuilder makes. It's one value, so that it can be saved and undone.
import colors { Color }
import fields
import json { Json }
import ./board { Trade }
import ./painting { Painting }
import ./pieces { Owner, max_provinces, owner_count, sea }

pub const fewest_hexagons = 50
pub const most_hexagons = 1500

pub const total_range = "Choose from 50 to 1,500 hexagons."
pub const least_range = "Choose from 0 to 10 hexagons."
pub const people_range = "Enter a whole number from 0 to 100 billion."
pub const figure_range = "Enter a number from 0 to a billion."

pub type Total = Int where fewest_hexagons <= it <= most_hexagons
pub type Least = Int where 0 <= it <= 10
pub type ProvinceId = Int where 1 <= it <= max_provinces
pub type People = Int where 0 <= it <= 100_000_000_000
pub type Figure = F64 where 0.0 <= it <= 1_000_000_000.0

const most_people: People = 100_000_000_000

pub data Province { key id: ProvinceId, name: Text, color: Color, people: People, figure: Figure }

pub type World {
  pub readonly painting: Painting = Painting.blank(),
  pub readonly provinces: List<Province> = [],
  pub total: Total = 600,
  // A painted province whose exact share is below this gets this many hexagons.
  pub least: Least = 0,
  pub figure_name: Text = "Harvest per person",
  // These are made by hand, after the provinces have finished their own.
  pub trades: List<Trade> = [],
  // It's false for a world that was saved when every province gathered on one piece.
  pub knows_pieces: Bool = false,
}
  // allow(slow-guard): There are only 24 ids, so a long list fails by its 25th province.
  claim every i in 0..@provinces.size {
    every j in 0..i { @provinces[i].id != @provinces[j].id }
  }
  // All the land belongs to a province.
  // allow(slow-guard): By the claim above, the inner loop is short.
  claim every owner in @painting.cells { owner == sea or @provinces.any(it => it.id == owner) }

pub Province is Json, fields.Fields
pub World is Json

const pigments: [u32; max_provinces] = [
  0xe0654f, 0xe9c46a, 0x5aa9a0, 0x8f7fc9, 0x8fb866, 0xe8955a, 0x6a9bd1, 0xd583a6, 0xb9c7cf,
  0xb08a5e, 0x4f9668, 0xc4a5e0, 0x86d0dc, 0xb85573, 0xc9cf6b, 0x6674c0, 0xf0b5a0, 0x8a9a8c,
  0xd19b32, 0x9ed8b0, 0xa560b0, 0x3f8aa8, 0xe6dcc0, 0xa85a3c,
]

// The color that a province starts with.
fn color_for(id: ProvinceId) -> Color {
  pigment = pigments[id - 1]
  colors.rgb(u8.wrap(pigment >> 16), u8.wrap(pigment >> 8), u8.wrap(pigment))
}

// A world that's all sea.
pub fn World.new() -> World { World { knows_pieces: true } }

// Each part of a world has a default, so any JSON object would read as one. A painting is the sign
// that this page wrote it.
data PaintedFile { painting: Painting }
PaintedFile is Json

pub fn World.from_file(text: Str) -> World? {
  if json.try_decode<PaintedFile>(text) is none { none } else { json.try_decode<World>(text) }
}

pub fn World.province(self, id: Owner) -> read Province? {
  @provinces.first_where(it => it.id == id)
}

// Returns none if the world is full.
pub fn World.add_province(edit self, name: Str) -> ProvinceId? {
  for id in 1..=max_provinces {
    if @provinces.any(province => province.id == id) { continue }
    @provinces.push(Province { id, name, color: color_for(id), people: 100_000, figure: 1.0 })
    return id
  }

  none
}

// Replaces the province that has the same id.
pub fn World.update_province(edit self, province: Province) {
  claim @painting == old @painting and @provinces.size == (old @provinces).size
  claim every i, before in old @provinces {
    identical(@provinces[i], if before.id == province.id { province } else { before })
  }

  if @provinces.find_where(it => it.id == province.id) is some(at) { @provinces[at] = province }
}

pub fn World.remove_province(edit self, id: ProvinceId) {
  // Nobody else loses their row, or any of their land.
  claim identical(@provinces, (old @provinces).filter(province => province.id != id))
  claim @painting.cells == (old @painting.cells).map(owner => if owner == id { sea } else { owner })

  @provinces.retain(province => province.id != id)
  @painting.keep_only(@provinces.map(province => Owner(province.id)))
}

pub fn World.repaint(edit self, take painting: Painting) {
  painting.keep_only(@provinces.map(province => Owner(province.id)))
  @painting = painting
}

// The worlds are the same, but for their trades and what they know of the board that those are on.
pub spec fn differ_only_in_trades(a: World, b: World) -> Bool {
  identical(a, World { ..b, trades: a.trades, knows_pieces: a.knows_pieces })
}

// It has an entry for every owner, and no more people than a world can have.
pub fn is_census(people: [Size]) -> Bool {
  people.size == owner_count and people.sum() <= people.size * most_people
}

// Each owner's people, by its id. A province that hasn't been painted has no share of the map, so
// its people aren't counted.
pub fn World.census(self) -> List<Size> {
  claim never panics
  claim terminates
  claim is_census(result) and result[sea] == 0
  claim every province in @provinces {
    result[province.id] == if @painting.cells.has(province.id) { province.people } else { 0 }
  }

  claim every id in 1..=max_provinces {
    result[id] == 0 or any province in @provinces { province.id == id }
  }

  var people = List.filled(owner_count, Size(0))
  for province in @provinces {
    if @painting.cells.has(province.id) { people[province.id] = province.people }
  }

  people
}

// All that a cooling depends on. Worlds that have the same recipe cool to the same board, so the
// page compares recipes to see whether a change puts someone's trades at stake.
pub data Recipe { painting: Painting, census: List<Size>, total: Total, least: Least }
  where is_census(census)

pub fn World.recipe(self) -> Recipe {
  claim never panics
  claim terminates
  claim result.painting == @painting and result.census == @census()
  claim result.total == @total and result.least == @least

  Recipe { painting: @painting, census: @census(), total: @total, least: @least }
}
