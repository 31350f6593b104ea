// A seam as it's drawn.
import unicode
import ./geometry { Millimeters, Point, chain_length, distance, is_same_place, micrometers_along }

pub type Chain = List<Point> where it.size >= 2

pub type Seam {
  pub readonly name: Text,
  pub readonly points: Chain,
  // Corners are places rather than positions in the chain. So a closed seam that's marked at one
  // end has a corner at both, and reversing the points can't move a corner.
  pub readonly corners: List<Point>,
  pub readonly length: Millimeters,
}
  claim @length.units == micrometers_along(@points)

pub fn Seam.new(take name: Text, take points: Chain, take corners: List<Point>) -> Seam {
  length = chain_length(points)
  Seam { name, points, corners, length }
}

pub fn Seam.first(self) -> Point { @points[0] }

pub fn Seam.last(self) -> Point { @points[@points.size - 1] }

pub fn Seam.has_corner_at(self, place: Point) -> Bool {
  claim result == any corner in @corners { distance(corner, place) == 0 }
  claim if @corners.has(place) { result }

  @corners.any(corner => is_same_place(corner, place))
}

// Names count as the same if they differ only in case, or in the kind or number of spaces in a gap.
pub fn name_key(name: Str) -> Text { unicode.name_key(unicode.words(name).join(" ")) }
