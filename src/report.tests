import ./fixtures { seam_of }

test "a reversed seam has all of its points backwards, and unrounded" {
  web = seam_of("web", "0 0 0, 3 4 0, 3 4 1.00025 corner")
  lug = seam_of("lug", "9 0 0 corner, -2 0 0 corner")
  var order = Order(Corners([web, lug]))
  _ = order.append(web)
  _ = order.append(lug)
  expect text(order) == """
    1. web: reversed, 6.000 mm long
      3 4 1.00025
      3 4 0
      0 0 0
    travel 2.000 mm by (-2, 0, 0)
    2. lug: reversed, 11.000 mm long, needs a run-off tab
      -2 0 0
      9 0 0
    Total travel 2.000 mm

    """
}

expect text(Order(Corners([]))) == "Total travel 0.000 mm\n"

test "a printed point reads back as exactly the same place" (point: Point) {
  numbers = point_line(point).words().map(word => word.to_float())
  expect numbers == [some(point.x), some(point.y), some(point.z)]
}
