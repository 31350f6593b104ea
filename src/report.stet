// The finished order as text, with each seam's points in the order that the torch passes them.
import ./corners { Corners }
import ./geometry { Point, gap }
import ./order { Order }
import ./weld { Weld, avoids_corners }
import ./wording

pub fn text(order: Order) -> Text {
  claim result == entries(order.welds, order.corners) + "Total travel {order.travel()} mm\n"

  var report = ""
  for index, weld in order.welds {
    if order.gap_before(index) is some(move) { report.add("{wording.travel(move)}\n") }
    add_weld(edit report, index + 1, weld)
  }

  report.add("Total travel {order.travel()} mm\n")
  report
}

fn add_weld(edit report: Text, number: Int, weld: Weld) {
  claim every corners: Corners {
    if avoids_corners(weld, corners) { report == old report + entry(number, weld, corners) }
  }

  report.add("{number}. {weld.seam.name}: {wording.direction(weld)}, {wording.length(weld)}")
  if weld.is_against_one_way() { report.add(", {wording.one_way_flag}") }
  report.add(if weld.needs_run_off_tab { ", {wording.tab_flag}\n" } else { "\n" })
  add_points(edit report, weld.path())
}

fn add_points(edit report: Text, points: [Point]) {
  claim report == old report + point_lines(points)

  for point in points { report.add(point_line(point)) }
}

// The robot goes to these, so they have more places than on the screen. They never have an
// exponent, which a controller may not read.
fn point_line(point: Point) -> Text { "  {wording.coordinates(point, 6, " ")}\n" }

// Every weld once and in order, each after the move that leads to it.
spec fn entries(welds: [Weld], corners: Corners) -> [u8] {
  last = welds.last() else return []
  earlier = welds[..welds.size - 1]
  before = earlier.last() else return entry(1, last, corners)
  entries(earlier, corners)
    + "{wording.travel(gap(before.stop(), last.start()))}\n"
    + entry(welds.size, last, corners)
}

// The word for the direction and the one-way warning go with the order of the points below them,
// and the tab with the marks.
spec fn entry(number: Int, weld: Weld, corners: Corners) -> [u8] {
  seam = weld.seam
  (word, points) = if weld.is_reversed {
    ("reversed", seam.points.reversed())
  } else {
    ("as drawn", seam.points)
  }

  has_two_corners = corners.is_near(points[0]) and corners.is_near(points[points.size - 1])
  "{number}. {seam.name}: {word}, {seam.length} mm long"
    + (if seam.is_one_way and weld.is_reversed { ", against its one-way direction" } else { "" })
    + (if has_two_corners { ", needs a run-off tab\n" } else { "\n" })
    + point_lines(points)
}

spec fn point_lines(points: [Point]) -> [u8] { points.flat_map(point => point_line(point).bytes) }
