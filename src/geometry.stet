// Places on the part and the distances between them, in millimeters.

pub data Vector { x: F64, y: F64, z: F64 }
pub Vector is vector

// A kilometer. Some bound is needed to keep distances from overflowing.
pub const max_coordinate = 1_000_000.0

pub type Point = Vector
  where it.x.abs() <= max_coordinate
    and it.y.abs() <= max_coordinate
    and it.z.abs() <= max_coordinate

// Distances are rounded to a micrometer as they're measured. Sums of them are then exact, and don't
// depend on the order of adding, as sums of floats would.
pub type Millimeters = Decimal(3)

pub fn distance(a: Point, b: Point) -> Millimeters {
  claim never panics
  claim result >= 0

  // It's the straight line to the nearest micrometer. The extra 0.0001 is for the floats' rounding.
  claim (F64(result.units) - 1000.0 * straight_line(a, b)).abs() <= 0.5001

  // This is the diagonal of the box around the two points, so its floats are the same whichever
  // point comes first.
  high = Vector { x: max(a.x, b.x), y: max(a.y, b.y), z: max(a.z, b.z) }
  low = Vector { x: min(a.x, b.x), y: min(a.y, b.y), z: min(a.z, b.z) }
  micrometers = ((high - low).norm() * 1000.0).round()
  Millimeters.units(micrometers.to_int() else panic("points are at most a few kilometers apart"))
}

spec fn straight_line(a: Point, b: Point) -> F64 {
  (x, y, z) = (apart(a.x, b.x), apart(a.y, b.y), apart(a.z, b.z))
  (x * x + y * y + z * z).sqrt()
}

spec fn apart(a: F64, b: F64) -> F64 { max(a, b) - min(a, b) }

fn Vector.norm(self) -> F64 { (@x * @x + @y * @y + @z * @z).sqrt() }

// A computed coordinate is often off in its last digits, so places aren't compared with ==.
pub fn is_same_place(a: Point, b: Point) -> Bool {
  claim if a == b { result }

  prove if a == b { straight_line(a, b) == 0.0 }
  distance(a, b) == 0
}

// This is several times quicker than `distance`, for ruling out most of a long list of points.
pub fn is_far_along_an_axis(a: Point, b: Point) -> Bool {
  claim if result { distance(a, b) > 1 }

  proof diagonal_is_longest(apart(a.x, b.x), apart(a.y, b.y), apart(a.z, b.z))
  (a.x - b.x).abs() > 2.0 or (a.y - b.y).abs() > 2.0 or (a.z - b.z).abs() > 2.0
}

// A move of the torch with the arc off.
pub data Gap { offset: Vector, length: Millimeters }

pub fn gap(from: Point, to: Point) -> Gap {
  claim result.length == distance(from, to)
  claim result.offset == Vector { x: to.x - from.x, y: to.y - from.y, z: to.z - from.z }

  // Following the offset brings the torch to the next start, and not away from it.
  claim (from.x + result.offset.x - to.x).abs() <= 1e-6
    and (from.y + result.offset.y - to.y).abs() <= 1e-6
    and (from.z + result.offset.z - to.z).abs() <= 1e-6

  Gap { offset: to - from, length: distance(from, to) }
}

pub fn chain_length(points: [Point]) -> Millimeters {
  claim result.units == micrometers_along(points)

  var length: Millimeters = 0
  for i, point in points {
    if i > 0 { length += distance(points[i - 1], point) }
  }

  length
}

pub spec fn micrometers_along(points: [Point]) -> Int {
  if points.size < 2 { return 0 }
  last = points.size - 1
  micrometers_along(points[..last]) + distance(points[last - 1], points[last]).units
}

// No move of a micrometer or more along an axis is counted as nothing.
pub proof fn a_move_counts(a: Point, b: Point) {
  require max(apart(a.x, b.x), max(apart(a.y, b.y), apart(a.z, b.z))) >= 0.001

  claim distance(a, b) > 0

  diagonal_is_longest(apart(a.x, b.x), apart(a.y, b.y), apart(a.z, b.z))
  prove straight_line(a, b) >= 0.0009
}

proof fn diagonal_is_longest(x: F64, y: F64, z: F64) {
  require 0.0 <= x <= 3e6, 0.0 <= y <= 3e6, 0.0 <= z <= 3e6

  claim (x * x + y * y + z * z).sqrt() + 1e-6 >= max(x, max(y, z))
}

proof fn distance_is_symmetric(a: Point, b: Point) { claim distance(a, b) == distance(b, a) }

proof fn first_leg_splits_off(points: [Point]) {
  require points.size >= 2

  claim micrometers_along(points)
    == distance(points[0], points[1]).units + micrometers_along(points[1..])

  if points.size > 2 { first_leg_splits_off(points[..points.size - 1]) }
}

pub proof fn reversing_keeps_length(points: [Point]) {
  claim micrometers_along(points.reversed()) == micrometers_along(points)

  if points.size >= 2 {
    last = points.size - 1
    reversing_keeps_length(points[..last])
    first_leg_splits_off(points.reversed())
    prove identical(points.reversed()[1..], points[..last].reversed())
    distance_is_symmetric(points[last], points[last - 1])
  }
}
