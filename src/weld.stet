// A seam with the direction in which the robot runs it.
import ./geometry { Point, distance, micrometers_along, reversing_keeps_length }
import ./seam { Seam }

pub type Weld { pub readonly seam: Frozen<Seam>, pub readonly is_reversed: Bool }
  // The arc never stops on a corner while the seam's other end isn't one.
  claim if @seam.corners.has(@stop()) { @seam.corners.has(@start()) }

// `torch` is where the last weld stopped, if there was one.
pub fn Weld.new(take seam: Frozen<Seam>, torch: Point?) -> Weld {
  claim identical(result.seam, seam)

  // When the corners leave a choice, the torch goes to the nearer end.
  claim if torch is some(from)
      and seam.has_corner_at(seam.first()) == seam.has_corner_at(seam.last()) {
    distance(from, result.start()) <= distance(from, result.stop())
  }

  is_reversed = match (seam.has_corner_at(seam.first()), seam.has_corner_at(seam.last())) {
    (true, false) => false
    (false, true) => true
    else => torch is some(from) and distance(from, seam.last()) < distance(from, seam.first())
  }

  Weld { seam, is_reversed }
}

pub fn Weld.start(self) -> Point {
  if @is_reversed { @seam.last() } else { @seam.first() }
}

pub fn Weld.stop(self) -> Point {
  if @is_reversed { @seam.first() } else { @seam.last() }
}

// The points in the order that the torch passes them.
pub fn Weld.path(self) -> List<Point> {
  claim identical(result, @seam.points) or identical(result, @seam.points.reversed())
  claim micrometers_along(result) == @seam.length.units
  claim identical(result[0], @start()) and identical(result[result.size - 1], @stop())

  // No crater lands on a corner without warning.
  claim if @seam.corners.has(result[result.size - 1]) { @needs_run_off_tab() }

  proof reversing_keeps_length(@seam.points)
  if @is_reversed { @seam.points.reversed() } else { @seam.points }
}

pub fn Weld.needs_run_off_tab(self) -> Bool {
  claim result
    == (@seam.corners.has(@seam.points[0])
      and @seam.corners.has(@seam.points[@seam.points.size - 1]))

  @seam.has_corner_at(@stop())
}
