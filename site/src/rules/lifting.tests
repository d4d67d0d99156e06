import ./world { Least, Total }
import ./worlds { census_of }

// A stripe for each of the first provinces.
fn painting_with(provinces: Int) -> Painting {
  Painting.of(point => {
    id = 1 + (point.x / 40.0).to_int_clamped()
    if 1 <= id <= min(provinces, 24) { id } else { sea }
  })
}

fn lifting_of(people: [Size], total: Total, least: Least) -> Lifting {
  Lifting(Recipe { painting: painting_with(people.size), census: census_of(people), total, least })
}

fn lifted(lifting: Lifting) -> List<Int> {
  List.filled_by(owner_count, id => id).filter(id => lifting.is_lifted[id])
}

test "lifting one province can bring another below the least" {
  // The third's share is 5.2 at first, and 4.76 once the fourth has its five.
  lifting = lifting_of([600_000, 280_000, 104_000, 16_000], 50, 5)
  expect lifted(lifting) == [3, 4]
  expect lifting.people.sum() == 880_000 and lifting.hexagons == 40
}

test "lifting goes by the exact share, and not the rounded one" {
  expect lifted(lifting_of([900, 100], 50, 5)).is_empty()
  expect lifted(lifting_of([901, 100], 50, 5)) == [2]
}

test "a painted province with no people is lifted, unless the least is 0 or nobody lives there" {
  expect lifted(lifting_of([0, 7], 50, 1)) == [1]
  expect lifted(lifting_of([0, 7], 50, 0)).is_empty()
  expect lifted(lifting_of([0, 0], 50, 10)).is_empty()
  expect lifted(lifting_of([], 50, 10)).is_empty()
}

test "a least that just fits is kept, and the largest province still isn't lifted" {
  lifting = lifting_of([1, 2, 5, 4, 3], 50, 10)
  expect lifting.least == 10 and lifted(lifting) == [1, 2, 4, 5]
  expect lifting.people.sum() == 5 and lifting.hexagons == 10
}

test "a least that doesn't fit is lowered to the most that every province can have" {
  expect lifting_of([1, 2, 5, 4, 3, 6], each(54, 59), 10).least == 9
  expect lifting_of(List.filled(24, Size(1)), 50, 3).least == 2
}
