// Decides which provinces are lifted to the least, and what that leaves for the others to share.
import ./painting { Painting }
import ./pieces { sea }
import ./survey { owner_count }
import ./world { Least, Total }

// Each list has an entry for every owner, by its id.
pub type Lifting {
  // It's lower than the world's own if the total has no room for that.
  pub readonly least: Size,
  pub readonly is_lifted: List<Bool>,
  // The people of the provinces that aren't lifted, and the hexagons that those share.
  pub readonly people: List<Size>,
  pub readonly hexagons: Size,
}

pub fn Lifting.new(painting: Painting, census: [Size], total: Total, wanted: Least) -> Lifting {
  require census.size == owner_count

  is_painted = List.filled_by(owner_count, id => id != sea and painting.cells.has(id))

  // The targets have to add up to the total, and that comes before the least.
  painted = is_painted.count(it => it)
  least = Size(if painted * wanted > total { total / painted } else { wanted })

  var is_lifted = List.filled(owner_count, false), people: List<Size> = census
  var hexagons: Size = total
  loop {
    everyone = people.sum()
    id = List.filled_by(owner_count, id => id).first_where(id => {
      is_painted[id] and not is_lifted[id] and Int(people[id]) * hexagons < Int(least) * everyone
    }) else return Lifting { least, is_lifted, people, hexagons }

    (is_lifted[id], people[id]) = (true, 0)
    hexagons -= least
  }
}
