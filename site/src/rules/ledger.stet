// How each province stands against its target.
import fields
import ./apportion { apportion }
import ./lifting { Lifting, is_province_on }
import ./pieces { Owner, owner_count }
import ./survey { holdings }
import ./world { Province, Recipe, World }

// `hexagons` and `difference` are none until the map has cracked.
pub data Standing { province: Province, target: Int, hexagons: Int?, difference: Int? }

pub Standing is fields.Fields

// Each owner's target, by its id. They're all zero if nobody lives on the map.
pub fn targets_for(recipe: Recipe) -> List<Size> {
  spec painting = recipe.painting
  spec census = recipe.census
  spec total = recipe.total
  claim never panics
  claim terminates
  claim result.size == census.size
  claim if census.sum() > 0 { result.sum() == total }
  claim if census.sum() == 0 {
    every target in result { target == 0 }
  }

  // A lifted province gets just the least, and the others share what's left by people.
  spec lift = Lifting(recipe)
  claim if census.sum() > 0 {
    every id in 0..owner_count {
      result[id]
        == if lift.is_lifted[id] { lift.least } else { apportion(lift.people, lift.hexagons)[id] }
    }
  }

  // If nobody is lifted, the whole total is shared by people.
  claim if census.sum() > 0 and not lift.is_lifted.has(true) { result == apportion(census, total) }

  // No painted province is left below the least, or is beaten by one that has fewer people.
  claim every id in 0..owner_count {
    if census.sum() > 0 and is_province_on(painting, id) { result[id] >= lift.least }
  }

  claim every i in 0..owner_count {
    every j in 0..owner_count {
      if is_province_on(painting, i) and census[i] > census[j] { result[i] >= result[j] }
    }
  }

  claim every id in 0..owner_count {
    if census[id] == 0 and not is_province_on(painting, id) { result[id] == 0 }
  }

  if recipe.census.sum() == 0 { return List.filled(owner_count, Size(0)) }
  lifting = Lifting(recipe)
  var targets = apportion(lifting.people, lifting.hexagons)
  spec shares = targets

  // An exact share that isn't below the least can't be rounded to below it.
  prove every id in 0..owner_count {
    if lifting.people[id] * lifting.hexagons >= lifting.least * lifting.people.sum() {
      shares[id] >= lifting.least
    }
  }

  for id, is_lifted in lifting.is_lifted {
    invariant targets.size == owner_count
    invariant targets.sum()
      == lifting.hexagons + lifting.least * lifting.is_lifted[..id].count(it => it)
    invariant every i in 0..owner_count {
      targets[i] == if i < id and lifting.is_lifted[i] { lifting.least } else { shares[i] }
    }

    if is_lifted { targets[id] = lifting.least }
  }

  targets
}

pub fn standings(provinces: [Province], targets: [Size], owners: [Owner]?) -> List<Standing> {
  require targets.size == owner_count
  claim result.size == provinces.size
  claim every i, province in provinces {
    result[i].province == province and result[i].target == targets[province.id]
  }

  // The count is of the hexagons that are really there, and the difference is exact.
  claim if owners is some(cells) {
    every i, province in provinces {
      result[i].hexagons == cells.count(owner => owner == province.id)
        and result[i].difference
          == cells.count(owner => owner == province.id) - targets[province.id]
    }
  }

  claim if owners is none {
    every row in result { row.hexagons is none and row.difference is none }
  }

  held = owners.map(cells => holdings(cells))
  provinces.map(province => {
    target: Int = targets[province.id]
    counts = held else return Standing { province, target, hexagons: none, difference: none }
    hexagons: Int = counts[province.id]
    Standing { province, target, hexagons, difference: hexagons - target }
  })
}

// No target goes to the sea or to an id that has no row, so those in the table add up to the total.
pub proof fn table_adds_up(world: World, owners: [Owner]?) {
  require world.census().sum() > 0

  spec targets = targets_for(world.recipe())
  spec rows = standings(world.provinces, targets, owners)
  claim rows.sum(row => row.target) == world.total

  // A province that isn't painted has no target.
  claim every row in rows { row.target == 0 or world.painting.cells.has(row.province.id) }

  sum_by_province(world.provinces, targets)
}

proof fn sum_by_province(provinces: [Province], amounts: [Size]) {
  require amounts.size == owner_count
  require every i in 0..provinces.size {
    every j in 0..i { provinces[i].id != provinces[j].id }
  }

  require every id in 0..owner_count {
    amounts[id] == 0 or any province in provinces { province.id == id }
  }

  claim provinces.sum(province => Int(amounts[province.id])) == amounts.sum()

  if provinces.last() is some(last) {
    (others, rest) = (provinces[..provinces.size - 1], amounts.with_item_at(last.id, 0))
    sum_by_province(others, rest)
  }
}
