// A seam with the direction in which the robot runs it.
import ./corners { Corners }
import ./geometry { Point, distance, micrometers_along, reversing_keeps_length }
import ./seam { Seam }

pub type Weld {
  pub readonly seam: Frozen<Seam>,
  pub readonly is_reversed: Bool,
  pub readonly needs_run_off_tab: Bool,
  // Whether it may run either way. It's kept so that `follow` needn't ask the corners again.
  pub readonly has_choice: Bool,
}

// The whole rule for a seam's direction, in its order of priority. `torch` is where the weld before
// it stopped, if there was one.
spec fn has_right_direction(weld: Weld, corners: Corners, torch: Point?) -> Bool {
  // If just one end is a corner, the arc starts there, so that its crater is at the other.
  if corners.is_near(weld.start()) != corners.is_near(weld.stop()) {
    return corners.is_near(weld.start())
  }

  // Otherwise a one-way seam runs as drawn.
  if weld.seam.is_one_way { return not weld.is_reversed }

  // Any other starts at the end that's nearer to the torch. With no torch or a tie, it's as drawn.
  from = torch else return not weld.is_reversed
  if weld.is_reversed {
    distance(from, weld.start()) < distance(from, weld.stop())
  } else {
    distance(from, weld.start()) <= distance(from, weld.stop())
  }
}

// The arc never stops on a corner while the seam's other end isn't one, and the seam is flagged
// exactly when both are.
pub spec fn avoids_corners(weld: Weld, corners: Corners) -> Bool {
  if corners.is_near(weld.stop()) {
    corners.is_near(weld.start()) and weld.needs_run_off_tab
  } else {
    not weld.needs_run_off_tab
  }
}

// All that's claimed of a weld: its direction, its crater and tab, and what it keeps for `follow`.
pub spec fn obeys_the_rules(weld: Weld, corners: Corners, torch: Point?) -> Bool {
  ends_are_alike = corners.is_near(weld.start()) == corners.is_near(weld.stop())
  has_right_direction(weld, corners, torch)
    and avoids_corners(weld, corners)
    and weld.has_choice == (ends_are_alike and not weld.seam.is_one_way)
}

pub fn Weld.new(take seam: Frozen<Seam>, corners: Corners, torch: Point?) -> Weld {
  claim identical(result.seam, seam) and obeys_the_rules(result, corners, torch)

  (first_is_corner, last_is_corner) = (corners.is_near(seam.first()), corners.is_near(seam.last()))
  has_choice = first_is_corner == last_is_corner and not seam.is_one_way
  is_reversed = match (first_is_corner, last_is_corner) {
    (true, false) => false
    (false, true) => true  // Keeping the crater off a corner comes before `oneway`.
    else => has_choice and is_last_end_nearer(seam, torch)
  }

  Weld { seam, is_reversed, needs_run_off_tab: first_is_corner and last_is_corner, has_choice }
}

// Chooses the direction again, now that the weld before this one stops at `torch`.
pub fn Weld.follow(edit self, torch: Point?) {
  if @has_choice { @is_reversed = is_last_end_nearer(@seam, torch) }
}

fn is_last_end_nearer(seam: Seam, torch: Point?) -> Bool {
  torch is some(from) and distance(from, seam.last()) < distance(from, seam.first())
}

pub fn Weld.is_against_one_way(self) -> Bool { @seam.is_one_way and @is_reversed }

pub fn Weld.start(self) -> Point {
  if @is_reversed { @seam.last() } else { @seam.first() }
}

pub fn Weld.stop(self) -> Point {
  if @is_reversed { @seam.first() } else { @seam.last() }
}

// The points in the order that the torch passes them.
pub fn Weld.path(self) -> List<Point> {
  claim identical(result, if @is_reversed { @seam.points.reversed() } else { @seam.points })
  claim micrometers_along(result) == @seam.length.units
  claim identical(result[0], @start()) and identical(result[result.size - 1], @stop())

  proof reversing_keeps_length(@seam.points)
  if @is_reversed { @seam.points.reversed() } else { @seam.points }
}
