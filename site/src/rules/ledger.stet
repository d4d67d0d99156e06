// How each province stands against its target.
import fields
import ./apportion { apportion }
import ./pieces { Owner }
import ./survey { holdings, owner_count }
import ./world { Province }

// `hexagons` and `difference` are none until the map has cracked.
pub data Standing { province: Province, target: Int, hexagons: Int?, difference: Int? }

pub Standing is fields.Fields

// Each owner's target, by its id. They're all zero if nobody lives on the map.
pub fn targets_for(census: [Size], total: Size) -> List<Size> {
  claim result.size == census.size
  claim if census.sum() > 0 { result == apportion(census, total) and result.sum() == total }

  if census.sum() == 0 { List.filled(census.size, Size(0)) } else { apportion(census, total) }
}

pub fn standings(provinces: [Province], targets: [Size], owners: [Owner]?) -> List<Standing> {
  require targets.size == owner_count
  claim result.size == provinces.size
  claim every i, province in provinces {
    result[i].province == province and result[i].target == targets[province.id]
  }

  // The count is of the hexagons that are really there, and the difference is exact.
  claim if owners is some(cells) {
    every i, province in provinces {
      result[i].hexagons == cells.count(owner => owner == province.id)
        and result[i].difference
          == cells.count(owner => owner == province.id) - targets[province.id]
    }
  }

  held = owners.map(cells => holdings(cells))
  provinces.map(province => {
    target: Int = targets[province.id]
    counts = held else return Standing { province, target, hexagons: none, difference: none }
    hexagons: Int = counts[province.id]
    Standing { province, target, hexagons, difference: hexagons - target }
  })
}
