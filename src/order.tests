import ./fixtures { at, seam_of }

fn web() -> Frozen<Seam> { seam_of("web", "0 0 corner, 100 0") }

fn lug() -> Frozen<Seam> { seam_of("lug", "130 90, 130 40 corner") }

fn rib() -> Frozen<Seam> { seam_of("rib", "0 5, 125 78") }

fn order_of(seams: [Frozen<Seam>]) -> Order {
  var order = Order(Corners(seams))
  for seam in seams { _ = order.append(seam) }
  order
}

test "there's no travel before the second seam" {
  expect order_of([]).travel() == 0 and order_of([lug()]).travel() == 0
  expect order_of([lug()]).gap_before(0) is none
}

test "travel runs from each stop to the next start, after any reversal" {
  order = order_of([web(), lug(), rib()])
  expect order.gap_before(1) == Gap { offset: at(30, 40), length: 50 }
  expect order.gap_before(2) == Gap { offset: at(-5, -12), length: 13 }
  expect order.travel() == 63
}

test "a seam is refused a second time, but can come back once it's removed" {
  var order = order_of([web(), lug()])
  expect not order.append(web()) and not order.append(lug())
  expect order.remove_last()?.seam.name == "lug" and order.travel() == 0
  expect order.append(lug()) and order.travel() == 50
}

test "an empty order has nothing to remove" {
  var order = order_of([])
  expect order.remove_last() is none
}
