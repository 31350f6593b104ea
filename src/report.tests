import ./fixtures { printed_after, seam_of }

test "a reversed seam has all of its points backwards, and unrounded" {
  web = seam_of("web", "0 0 0, 3 4 0, 3 4 1.00025 corner")
  lug = seam_of("lug", "9 0 0 corner, -2 0 0 corner")
  var order = Order(Corners([web, lug]))
  _ = order.append(web)
  _ = order.append(lug)
  expect text(order) == """
    1. web: reversed, 6.000 mm long
      3 4 1.00025
      3 4 0
      0 0 0
    travel 2.000 mm by (-2, 0, 0)
    2. lug: reversed, 11.000 mm long, needs a run-off tab
      -2 0 0
      9 0 0
    Total travel 2.000 mm

    """
}

expect text(Order(Corners([]))) == "Total travel 0.000 mm\n"

test "a point is printed in plain decimals, though it's drawn with exponents" {
  lines = printed_after("seam a, -1.2e-14 1e-7, 12.3456789 0.00001, 1e6 -2.50", "a\r").lines()
  expect lines[1..4] == ["  0 0 0", "  12.345679 0.00001 0", "  1000000 -2.5 0"]
  expect printed_after("seam a, 50 -1.2e-14, 0 0", "a\r").lines()[1] == "  50 0 0"
}

test "a printed point reads back as exactly the same place" (point: Point) {
  numbers = point_line(point).words().map(word => word.to_float())
  expect numbers == [some(point.x), some(point.y), some(point.z)]
}
