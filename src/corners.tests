import ./screen { printed_after }

test "a seam doesn't stop on its neighbor's corner, whether or not that's in the order" {
  part = "seam a, 0 0, 9 0, seam b, 9 0 corner, 9 9"
  expect printed_after(part, "a\r") == """
    1. a: reversed, 9.000 mm long
      9 0 0
      0 0 0
    Total travel 0.000 mm

    """
  expect printed_after(part, "a\rb\r") == """
    1. a: reversed, 9.000 mm long
      9 0 0
      0 0 0
    travel 9.000 mm by (9, 0, 0)
    2. b: as drawn, 9.000 mm long
      9 0 0
      9 9 0
    Total travel 9.000 mm

    """
}

test "each side of a frame needs a tab, though each joint is marked only once" {
  frame = "seam s1, 0 0 corner, 100 0, seam s2, 100 0 corner, 100 100,"
    + "seam s3, 100 100 corner, 0 100, seam s4, 0 100 corner, 0 0"
  lines = printed_after(frame, "s1\rs2\rs3\rs4\r").lines().map(line => Text(line))
  for side in 1..=4 {
    expect lines.has("{side}. s{side}: as drawn, 100.000 mm long, needs a run-off tab")
  }

  expect lines.last() == "Total travel 0.000 mm"
}

// The line that's printed above a seam's points, if it's picked alone.
fn heading(part: Str, name: Str) -> Text { printed_after(part, "{name}\r").lines()[0] }

test "a ring needs a tab if it ends less than 1 mm from its marked start" {
  ring = "seam ring, 50 0 corner, 0 50, -50 0, 0 -50"
  expect heading("{ring}, 50 0.999", "ring")
    == "1. ring: as drawn, 283.554 mm long, needs a run-off tab"
  expect heading("{ring}, 50 1", "ring") == "1. ring: as drawn, 283.554 mm long"
}

test "a mark in the middle of another seam counts, in three dimensions" {
  part = "seam bend, 0 0 0, 40 0 0 corner, 40 40 0, seam post, 40 0 60"
  expect heading("{part}, 40 0.3 0.4", "post") == "1. post: reversed, 59.601 mm long"
  expect heading("{part}, 40 0.6 0.8", "post") == "1. post: as drawn, 59.203 mm long"
}

test "the distance to a mark is rounded to 0.001 mm before it's compared" {
  part = "seam bend, 0 5, 0 0 corner, -5 0, seam web, 9 0"
  expect heading("{part}, 0.9994 0", "web") == "1. web: reversed, 8.001 mm long"
  expect heading("{part}, 0.9996 0", "web") == "1. web: as drawn, 8.000 mm long"
}
