// How each province stands against its target.
import fields
import ./apportion { apportion }
import ./lifting { Lifting }
import ./painting { Painting }
import ./pieces { Owner }
import ./survey { holdings, owner_count }
import ./world { Least, Province, Total, World }

// `hexagons` and `difference` are none until the map has cracked.
pub data Standing { province: Province, target: Int, hexagons: Int?, difference: Int? }

pub Standing is fields.Fields

// Each owner's target, by its id. They're all zero if nobody lives on the map.
pub fn targets_for(painting: Painting, census: [Size], total: Total, least: Least) -> List<Size> {
  require census.size == owner_count
  claim result.size == census.size
  claim if census.sum() > 0 { result.sum() == total }
  claim if census.sum() == 0 {
    every target in result { target == 0 }
  }

  // If nobody is lifted, the whole total is shared by people.
  spec lifted = Lifting(painting, census, total, least).is_lifted
  claim if census.sum() > 0 and not lifted.has(true) { result == apportion(census, total) }

  if census.sum() == 0 { return List.filled(census.size, Size(0)) }
  lifting = Lifting(painting, census, total, least)
  var targets = apportion(lifting.people, lifting.hexagons)
  for id, is_lifted in lifting.is_lifted {
    if is_lifted { targets[id] = lifting.least }
  }

  targets
}

pub fn standings(provinces: [Province], targets: [Size], owners: [Owner]?) -> List<Standing> {
  require targets.size == owner_count
  claim result.size == provinces.size
  claim every i, province in provinces {
    result[i].province == province and result[i].target == targets[province.id]
  }

  // The count is of the hexagons that are really there, and the difference is exact.
  claim if owners is some(cells) {
    every i, province in provinces {
      result[i].hexagons == cells.count(owner => owner == province.id)
        and result[i].difference
          == cells.count(owner => owner == province.id) - targets[province.id]
    }
  }

  claim if owners is none {
    every row in result { row.hexagons is none and row.difference is none }
  }

  held = owners.map(cells => holdings(cells))
  provinces.map(province => {
    target: Int = targets[province.id]
    counts = held else return Standing { province, target, hexagons: none, difference: none }
    hexagons: Int = counts[province.id]
    Standing { province, target, hexagons, difference: hexagons - target }
  })
}

// No target goes to the sea or to an id that has no row, so those in the table add up to the total.
pub proof fn table_adds_up(world: World, owners: [Owner]?) {
  require world.census().sum() > 0

  spec targets = targets_for(world.painting, world.census(), world.total, world.least)
  spec rows = standings(world.provinces, targets, owners)
  claim rows.sum(row => row.target) == world.total

  // A province that isn't painted has no target.
  claim every row in rows { row.target == 0 or world.painting.cells.has(row.province.id) }

  sum_by_province(world.provinces, targets)
}

proof fn sum_by_province(provinces: [Province], amounts: [Size]) {
  require amounts.size == owner_count
  require every i in 0..provinces.size {
    every j in 0..i { provinces[i].id != provinces[j].id }
  }

  require every id in 0..owner_count {
    amounts[id] == 0 or any province in provinces { province.id == id }
  }

  claim provinces.sum(province => Int(amounts[province.id])) == amounts.sum()

  if provinces.last() is some(last) {
    (others, rest) = (provinces[..provinces.size - 1], amounts.with_item_at(last.id, 0))
    sum_by_province(others, rest)
  }
}
