import ./fixtures { at, seam_of }

fn web() -> Frozen<Seam> { seam_of("web", "0 0 corner, 100 0") }

fn lug() -> Frozen<Seam> { seam_of("lug", "130 90, 130 40 corner") }

fn rib() -> Frozen<Seam> { seam_of("rib", "0 5, 125 78") }

fn order_of(seams: [Frozen<Seam>]) -> Order {
  var order = Order(Corners(seams))
  for seam in seams { _ = order.insert(order.welds.size, seam) }
  order
}

test "there's no travel before the second seam" {
  expect order_of([]).travel() == 0 and order_of([lug()]).travel() == 0
  expect order_of([lug()]).gap_before(0) is none
}

test "travel runs from each stop to the next start, after any reversal" {
  order = order_of([web(), lug(), rib()])
  expect order.gap_before(1) == Gap { offset: at(30, 40), length: 50 }
  expect order.gap_before(2) == Gap { offset: at(-5, -12), length: 13 }
  expect order.travel() == 63
}

test "a seam is refused a second time, but can come back once it's removed" {
  var order = order_of([web(), lug()])
  expect not order.insert(each(0..=2), web()) and not order.insert(2, lug())
  order.remove(1)
  expect order.names() == ["web"] and order.travel() == 0
  expect order.insert(1, lug()) and order.travel() == 50
}

fn Order.reversals(self) -> List<Bool> { @welds.map(weld => weld.is_reversed) }

test "a change turns the later seams round, as far as one whose corner decides" {
  rungs = List.filled_by(
    5,
    i => seam_of("rung {i}", "0 {i}0, 9 {i}0{if i == 3 { " corner" } else { "" }}"),
  )
  var order = order_of(rungs)
  expect order.reversals() == [false, true, false, true, false]

  order.remove(0)
  expect order.reversals() == [false, true, true, false]
  expect order.insert(1, rungs[0]) and order.reversals() == [false, true, false, true, false]
}
