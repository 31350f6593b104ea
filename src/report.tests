import ./fixtures { at, seam_of }
import ./screen { printed_after }

test "a reversed seam has all of its points backwards, and finer than on the screen" {
  web = seam_of("web", "0 0 0, 3 4 0, 3 4 1.00025 corner")
  lug = seam_of("lug", "9 0 0 corner, -2 0 0 corner")
  var order = Order(Corners([web, lug]))
  _ = order.insert(0, web)
  _ = order.insert(1, lug)
  expect text(order) == """
    1. web: reversed, 6.000 mm long
      3 4 1.00025
      3 4 0
      0 0 0
    travel 2.000 mm by (-2, 0, 0)
    2. lug: reversed, 11.000 mm long, needs a run-off tab
      -2 0 0
      9 0 0
    Total travel 2.000 mm

    """
}

test "a one-way riser is welded upward, though its top is nearer" {
  part = "seam top, 0 0 200, 100 0 200, seam riser, oneway, 100 5 0, 100 5 200"
  expect printed_after(part, "top\rriser\r") == """
    1. top: as drawn, 100.000 mm long
      0 0 200
      100 0 200
    travel 200.062 mm by (0, 5, -200)
    2. riser: as drawn, 200.000 mm long
      100 5 0
      100 5 200
    Total travel 200.062 mm

    """
}

test "a seam that's only named oneway is turned round" {
  part = "seam a, 0 0, 100 0, seam oneway, 0 10, 100 10, seam c, 0 20, 100 20"
  printed = printed_after(part, "a\roneway\r")
  expect printed.contains("2. oneway: reversed") and printed.ends_with("Total travel 10.000 mm\n")
}

expect text(Order(Corners([]))) == "Total travel 0.000 mm\n"

test "a point is printed in plain decimals, though it's drawn with exponents" {
  lines = printed_after("seam a, -1.2e-14 1e-7, 12.3456789 0.00001, 1e6 -2.50", "a\r").lines()
  expect lines[1..4] == ["  0 0 0", "  12.345679 0.00001 0", "  1000000 -2.5 0"]
  expect printed_after("seam a, 50 -1.2e-14, 0 0", "a\r").lines()[1] == "  50 0 0"
}

// It has no exponent, no zeros that it doesn't need, at most six places, and no sign if it's 0.
fn is_plain_decimal(number: Str) -> Bool {
  (whole, fraction) = number.trim_prefix("-").cut('.')
  millimeters = whole.parse_digits(10) else return false
  if number == "-0" or whole != "{millimeters}" { return false }
  places = fraction else return true
  places.parse_digits(10) is not none and places.size <= 6 and not places.ends_with("0")
}

fn check_printing(point: Point) {
  numbers = point_line(point).words().list()
  expect numbers.size == 3
  for axis, drawn in [point.x, point.y, point.z] {
    expect is_plain_decimal(numbers[axis])

    // It's the nearest millionth, give or take the floats' error in reading it back.
    expect numbers[axis].to_float() is some(read) and (read - drawn).abs() <= 0.5e-6 + 1e-10
  }
}

test "any point is printed as the nearest plain decimals" (point: Point) { check_printing(point) }

test "points of each size, from a kilometer down, print as the nearest decimals" (
  digits: [i32; 3],
) {
  for power in 0..24 {
    place = digits.map(n => F64(n) / 2_147_483_648.0 * 1e6 / 10.0.powi(power))
    check_printing(at(place[0], place[1], place[2]))
  }
}

test "a point that's nearly whole, or at a limit, prints as the nearest decimals" {
  size = each(0.0, 1e-300, 4.9e-7, 5e-7, 5.1e-7, 0.9999996, 100.0000004, 999_999.9999996, 1e6)
  check_printing(at(size, -size))
}
