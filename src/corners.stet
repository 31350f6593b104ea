// The part's corners, whichever seams mark them.
import ./geometry { Millimeters, Point, distance, is_far_along_an_axis }
import ./seam { Seam }

// A crater has to be at least this far from every mark.
const clearance: Millimeters = 1

// It's frozen because the order holds it, and that's copied at every key.
pub type Corners { marks: Frozen<List<Point>> }

pub fn Corners.new(seams: [Frozen<Seam>]) -> Corners {
  claim every place: Point { result.is_near(place) == is_near_a_mark(seams, place) }

  Corners { marks: Frozen.of(seams.flat_map(seam => seam.marks)) }
}

// This looks at every mark, so ask once for each end of a weld, and keep the answer.
pub fn Corners.is_near(self, place: Point) -> Bool {
  @marks.any(mark => not is_far_along_an_axis(mark, place) and distance(mark, place) < clearance)
}

pub spec fn is_near_a_mark(seams: [Frozen<Seam>], place: Point) -> Bool {
  any seam in seams {
    any mark in seam.marks { distance(mark, place).units < 1000 }
  }
}
