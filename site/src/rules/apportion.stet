// Shares out hexagons in proportion to people, by the method of largest remainders.

// How far a share falls short of the exact one. It's multiplied by `everyone` to keep it a whole
// number, so a shortfall of `everyone` is one hexagon.
spec fn shortfall(people: Int, share: Int, total: Int, everyone: Int) -> Int {
  people * total - share * everyone
}

// A place's exact share is this whole number, and a remainder that's out of all the people.
spec fn rounded_down(people: [Size], place: Int, total: Size) -> Int {
  require 0 <= place < people.size and people.sum() > 0

  people[place] * total / people.sum()
}

spec fn remainder(people: [Size], place: Int, total: Size) -> Int {
  require 0 <= place < people.size and people.sum() > 0

  people[place] * total % people.sum()
}

// Each hexagon in turn goes to whoever is owed the most, and to the earliest if there's a tie.
pub fn apportion(people: [Size], total: Size) -> List<Size> {
  require 0 < people.sum() <= Int.max_value() / (total + 1)
  claim never panics
  claim terminates
  claim result.size == people.size and result.sum() == total

  // Every share is the exact one, rounded up or down.
  claim every i in 0..people.size {
    shortfall(people[i], result[i], total, people.sum()).abs() < people.sum()
  }

  // A place that's rounded up has a larger remainder than any that's rounded down, or has the same
  // remainder and comes earlier.
  claim every up in 0..people.size {
    every down in 0..people.size {
      if result[up] > rounded_down(people, up, total)
          and result[down] == rounded_down(people, down, total) {
        remainder(people, up, total) > remainder(people, down, total)
          or (remainder(people, up, total) == remainder(people, down, total) and up < down)
      }
    }
  }

  // Nobody is beaten by a place that has fewer people, and an empty place gets nothing.
  claim every i in 0..people.size {
    every j in 0..people.size {
      if people[i] > people[j] { result[i] >= result[j] }
    }
  }

  claim every i in 0..people.size {
    if people[i] == 0 { result[i] == 0 }
  }

  everyone: Int = people.sum()
  var shares = List.filled(people.size, Size(0))
  var owed: List<Int> = people.map(count => Int(count) * total)
  for given in 0..total {
    invariant shares.size == people.size and owed.size == people.size
    invariant shares.sum() == given and owed.sum() == (total - given) * everyone
    invariant every i in 0..people.size {
      owed[i] == shortfall(people[i], shares[i], total, everyone) and owed[i] > -everyone
    }

    // Nobody who has been served is more than a hexagon ahead of anyone else, or a whole hexagon
    // ahead of an earlier place.
    invariant every i in 0..people.size {
      every j in 0..people.size {
        (if shares[i] > 0 { owed[j] <= owed[i] + everyone })
          and (if shares[i] > 0 and j < i { owed[j] < owed[i] + everyone })
          and (if people[i] > people[j] { shares[i] >= shares[j] })
      }
    }

    next = owed.find_max_by(amount => amount) else panic("there are people, so there's a place")
    shares[next] += 1
    owed[next] -= everyone
  }

  shares
}
