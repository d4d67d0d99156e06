// Decides which provinces are lifted to the least, and what that leaves for the others to share.
import ./painting { Painting }
import ./pieces { owner_count, sea }
import ./world { Recipe }

// Each list has an entry for every owner, by its id.
pub type Lifting {
  // It's lower than the world's own if the total has no room for that.
  pub readonly least: Size,
  pub readonly is_lifted: List<Bool>,
  // The people of the provinces that aren't lifted, and the hexagons that those share.
  pub readonly people: List<Size>,
  pub readonly hexagons: Size,
}
  claim @is_lifted.size == owner_count and @people.size == owner_count

pub spec fn is_province_on(painting: Painting, id: Int) -> Bool {
  id != sea and painting.cells.any(owner => owner == id)
}

spec fn is_anyone_below(recipe: Recipe, least: Int) -> Bool {
  any id, people in recipe.census {
    is_province_on(recipe.painting, id) and people * recipe.total < least * recipe.census.sum()
  }
}

pub fn Lifting.new(recipe: Recipe) -> Lifting {
  claim never panics
  claim terminates

  // The least is the one that's wanted, or else the most that every painted province can have.
  spec provinces = range_list(0, owner_count).count(id => is_province_on(recipe.painting, id))
  claim result.least <= recipe.least and result.least * provinces <= recipe.total
  claim result.least == recipe.least or (result.least + 1) * provinces > recipe.total

  // The others share what's left, and some of them have people if anyone does.
  claim result.hexagons == recipe.total - result.least * result.is_lifted.count(it => it)
  claim every id in 0..owner_count {
    result.people[id] == if result.is_lifted[id] { 0 } else { recipe.census[id] }
  }

  claim (result.people.sum() > 0) == (recipe.census.sum() > 0)
    and result.people.sum() <= recipe.census.sum()

  // A painted province is lifted just if its exact share, at the others' rate, is below the least.
  claim every id in 0..owner_count {
    result.is_lifted[id]
      == (is_province_on(recipe.painting, id)
        and recipe.census[id] * result.hexagons < result.least * result.people.sum())
  }

  // Nobody is lifted unless someone's exact share of the whole total is below the least.
  claim result.is_lifted.has(true) == is_anyone_below(recipe, result.least)

  Recipe { painting, census, total, least: wanted } = recipe

  // These are the painted provinces that haven't been lifted.
  var is_sharing = List.filled_by(owner_count, id => id != sea and painting.cells.has(id))

  // The targets have to add up to the total, and that comes before the least.
  painted = is_sharing.count(it => it)
  prove painted == provinces
  least = Size(if painted * wanted > total { total / painted } else { wanted })

  var is_lifted = List.filled(owner_count, false), people: List<Size> = census
  var hexagons: Size = total
  while first_below(is_sharing, people, hexagons, least) is some(next) {
    invariant is_sharing.size == owner_count and is_lifted.size == owner_count
    invariant people.size == owner_count and (people.sum() > 0) == (census.sum() > 0)
    invariant people.sum() <= census.sum()
    invariant hexagons == total - least * is_lifted.count(it => it)
    invariant hexagons >= least * is_sharing.count(it => it)
    invariant every id in 0..owner_count {
      is_sharing[id] == (is_province_on(painting, id) and not is_lifted[id])
        and people[id] == if is_lifted[id] { 0 } else { census[id] }
    }

    invariant every id in 0..owner_count {
      if is_lifted[id] {
        is_province_on(painting, id) and census[id] * hexagons < least * people.sum()
      }
    }

    invariant if is_lifted.has(true) {
      is_anyone_below(recipe, least)
    } else {
      people == census and hexagons == total
    }

    spec everyone = people.sum()

    // There's room to lift it, so it can't be the last that has people.
    prove is_sharing.count(it => it) >= 1
    prove hexagons >= least
    prove people[next] < everyone
    prove every id in 0..owner_count {
      if census[id] * hexagons < least * everyone {
        census[id] * (hexagons - least) < least * (everyone - people[next])
      }
    } by {
      stays_below(census[id], people[next], everyone, hexagons, least)
    }

    (is_sharing[next], is_lifted[next], people[next]) = (false, true, 0)
    hexagons -= least
  }

  Lifting { least, is_lifted, people, hexagons }
}

pub fn Lifting.lifts_anyone(self) -> Bool { @is_lifted.has(true) }

// The first of those that are sharing whose exact share is below the least.
fn first_below(is_sharing: [Bool], people: [Size], hexagons: Int, least: Int) -> Int? {
  everyone = people.sum()
  for id, count in people {
    if is_sharing[id] and hexagons * count < least * everyone { return id }
  }

  none
}

// Lifting a province gives it more than its share, so it raises nobody else's.
proof fn stays_below(people: Int, lifted: Int, everyone: Int, hexagons: Int, least: Int) {
  require people >= 0 and 0 <= lifted < everyone and 0 <= least <= hexagons
  require lifted * hexagons < least * everyone
  claim if people * hexagons < least * everyone {
    people * (hexagons - least) < least * (everyone - lifted)
  }
}
