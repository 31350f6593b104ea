// The finished order as text, with each seam's points in the order that the torch passes them.
import ./order { Order }
import ./wording

pub fn text(order: Order) -> Text {
  var report = ""
  for index, weld in order.welds {
    if order.gap_before(index) is some(gap) { report.add("{wording.travel(gap)}\n") }

    report.add("{index + 1}. {weld.seam.name}: {wording.direction_and_length(weld)}")
    report.add(if weld.needs_run_off_tab() { ", {wording.tab_flag}\n" } else { "\n" })

    // The robot goes to these, so they aren't rounded as they are on the screen.
    for point in weld.path() { report.add("  {point.x} {point.y} {point.z}\n") }
  }

  report.add("Total travel {order.travel()} mm\n")
  report
}
