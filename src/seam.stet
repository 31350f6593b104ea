// A seam as it's drawn.
import ./geometry { Millimeters, Point, chain_length, micrometers_along }

pub type Chain = List<Point> where it.size >= 2

pub type Seam {
  pub readonly name: Text,
  pub readonly points: Chain,
  // Its points that are marked `corner`. Every seam's marks count, so ask `Corners` about an end.
  pub readonly marks: List<Point>,
  pub readonly length: Millimeters,
  // Whether it has a `oneway` line, which keeps it from being turned round to save travel.
  pub readonly is_one_way: Bool,
}
  claim @length.units == micrometers_along(@points)

pub fn Seam.new(
  take name: Text,
  take points: Chain,
  take marks: List<Point>,
  is_one_way: Bool,
) -> Seam {
  length = chain_length(points)
  Seam { name, points, marks, length, is_one_way }
}

pub fn Seam.first(self) -> Point { @points[0] }

pub fn Seam.last(self) -> Point { @points[@points.size - 1] }
