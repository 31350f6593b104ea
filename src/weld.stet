// A seam with the direction in which the robot runs it.
import ./geometry { Point, distance, micrometers_along, reversing_keeps_length }
import ./seam { Seam }

pub type Weld { pub readonly seam: Frozen<Seam>, pub readonly is_reversed: Bool }
  // The arc never stops on a corner while the seam's other end isn't one.
  claim if @seam.has_corner_at(@stop()) { @seam.has_corner_at(@start()) }

// `torch` is where the last weld stopped, if there was one.
pub fn Weld.new(take seam: Frozen<Seam>, torch: Point?) -> Weld {
  claim identical(result.seam, seam)

  claim starts_at_nearer_end(result, torch)

  is_reversed = match (seam.has_corner_at(seam.first()), seam.has_corner_at(seam.last())) {
    (true, false) => false
    (false, true) => true
    else => torch is some(from) and distance(from, seam.last()) < distance(from, seam.first())
  }

  Weld { seam, is_reversed }
}

// When the corners leave a choice, the torch goes to the nearer end. On a tie, or with no earlier
// weld, the seam runs as drawn.
pub spec fn starts_at_nearer_end(weld: Weld, torch: Point?) -> Bool {
  if weld.seam.has_corner_at(weld.start()) != weld.seam.has_corner_at(weld.stop()) { return true }
  from = torch else return not weld.is_reversed
  if weld.is_reversed {
    distance(from, weld.start()) < distance(from, weld.stop())
  } else {
    distance(from, weld.start()) <= distance(from, weld.stop())
  }
}

pub fn Weld.start(self) -> Point {
  if @is_reversed { @seam.last() } else { @seam.first() }
}

pub fn Weld.stop(self) -> Point {
  if @is_reversed { @seam.first() } else { @seam.last() }
}

// The points in the order that the torch passes them.
pub fn Weld.path(self) -> List<Point> {
  claim identical(result, if @is_reversed { @seam.points.reversed() } else { @seam.points })
  claim micrometers_along(result) == @seam.length.units
  claim identical(result[0], @start()) and identical(result[result.size - 1], @stop())

  // No crater lands on a corner without warning, or too near one to measure the difference.
  claim if @seam.corners.has(result[result.size - 1]) { @needs_run_off_tab() }
  claim every corner in @seam.corners {
    distance(corner, result[result.size - 1]) > 0 or @needs_run_off_tab()
  }

  proof reversing_keeps_length(@seam.points)
  if @is_reversed { @seam.points.reversed() } else { @seam.points }
}

pub fn Weld.needs_run_off_tab(self) -> Bool {
  claim result
    == (@seam.has_corner_at(@seam.points[0])
      and @seam.has_corner_at(@seam.points[@seam.points.size - 1]))

  @seam.has_corner_at(@stop())
}
