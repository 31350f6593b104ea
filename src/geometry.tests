import ./fixtures { at }

test "a distance is a straight line in three dimensions" {
  expect distance(at(1, 1), at(4, -3)) == 5
  expect distance(at(0, 0, 6), at(2, 3, 0)) == 7
  expect distance(at(0.1, -0.0), at(0.1, 0)) == 0
}

test "a distance is rounded to the nearest micrometer" {
  expect distance(at(0, 0), at(1, 1)) == 1.414
  expect distance(at(0, 0), at(2, 3)) == 3.606
}

test "the farthest points can be measured" {
  far = at(max_coordinate, max_coordinate, max_coordinate)
  expect distance(far, -far) == 3_464_101.615
}

test "a distance agrees with exact arithmetic" (a: [i16; 3], b: [i16; 3]) {
  from = at(F64(a[0]), F64(a[1]), F64(a[2]))
  to = at(F64(b[0]), F64(b[1]), F64(b[2]))
  squared = [0, 1, 2].sum(axis => ((Int(b[axis]) - a[axis]) * 1000).pow(2))
  half_micrometers = (4 * squared).isqrt()
  expect distance(from, to).units == (half_micrometers + 1) / 2
}

// Up to half a meter, in micrometers.
type Fine = Int where -500_000 <= it <= 500_000

fn offset_from(origin: F64, micrometers: [Fine]) -> Point {
  place = micrometers.map(amount => origin + F64(amount) / 1000.0)
  at(place[0], place[1], place[2])
}

test "a distance between fractions is the nearest micrometer, even far from the origin" (
  a: [Fine; 3],
  b: [Fine; 3],
) {
  origin = each(0.0, 999_000.0)
  (from, to) = (offset_from(origin, a), offset_from(origin, b))

  // A distance that's within the floats' error of a half may round either way.
  exact = F64([0, 1, 2].sum(axis => (b[axis] - a[axis]).pow(2))).sqrt()
  expect (F64(distance(from, to).units) - exact).abs() <= 0.500001
}

test "a chain's length follows every leg" {
  expect chain_length([at(0, 0), at(3, 4), at(3, 4), at(3, 4, 10), at(3, 4)]) == 25
}
