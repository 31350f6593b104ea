import random
import ./fixtures { at, with_any_endings }
import ./screen { printed_after }

fn mistake_in(text: Str) -> (Int, Problem)? {
  _ = parse(text) catch mistake { return (mistake.line_number, mistake.problem) }
  none
}

test "seams are read with their points and corners" {
  seams = parse("# A bracket\nseam web\n  0 0 5 corner\n  1.5 -2 5\n\nseam lug\n3 3 3\n4 4 4")
  expect seams == [
    Seam("web", [at(0, 0, 5), at(1.5, -2, 5)], [at(0, 0, 5)], is_one_way: false),
    Seam("lug", [at(3, 3, 3), at(4, 4, 4)], [], is_one_way: false),
  ]
}

test "a flat drawing can leave out Z" {
  expect parse("seam web\n0 0\n1 2 corner")[0].points == [at(0, 0), at(1, 2)]
}

test "a file from Windows is read, and a name can have spaces or a #" {
  expect parse("\u{feff}seam\trib  #2 \r\n0\t0\r\n1\t2 corner\r\n")[0].name == "rib #2"
}

test "a CR by itself ends a comment, and counts as a line" {
  text = "seam a\n0 0\n5 0\n# note\r9 0 corner\n".replace("\n", each("\n", "\r"))
  expect printed_after(text, "a\r").lines()[..4]
    == ["1. a: reversed, 9.000 mm long", "  9 0 0", "  5 0 0", "  0 0 0"]
  expect mistake_in(text.replace("9 0 corner", "9 x")) == (5, :bad_point)
  expect parse(text.replace("9 0 corner", "oneway"))[0].is_one_way
}

test "all the rest of a seam line is the name" {
  name = each("weld #3", "top corner", "web 0 0 corner")
  seam = parse("seam {name}\n0 0\n1 1")[0]
  expect seam.name == name and seam.points.size == 2 and seam.marks.is_empty()
}

test "names that differ by an invisible character are different" {
  expect parse("seam rib\n0 0\n1 1\nseam rib\u{200b}\n2 2\n3 3").size == 2
}

test "a bad name is refused" {
  expect mistake_in("seam\n0 0\n1 1") == (1, :no_name)
  expect mistake_in("seam a\x1b[2J\n0 0\n1 1") == (1, :unprintable_name)
  expect mistake_in("seam web\n0 0\n1 1\nseam WEB\n2 2\n3 3") == (4, :repeated_name)
}

test "names that differ only in their spaces are refused" {
  name = each("rib  1", "rib\t1", "rib\u{a0}1", "rib 1\u{a0}", "rib \u{2009}1")
  expect mistake_in("seam rib 1\n0 0\n1 1\nseam {name}\n2 2\n3 3") == (4, :repeated_name)
}

test "a seam that goes nowhere is refused at its name" {
  points = each("", "1 1\n", "1 1\n1 1 corner\n", "0.3 1\n0.30000000000000004 1\n")
  expect mistake_in("\nseam a\n{points}") == (2, :too_short)
  expect mistake_in("\nseam a\n{points}seam b\n0 0\n1 1") == (2, :too_short)
}

test "a line that isn't a point is refused" {
  line =
    each("1", "1 2 3 4", "1 2 corne", "corner", "corner 1 2", "1,5 2", "nan 0", "inf 0", "1e999 0")
  expect mistake_in("seam a\n0 0\n{line}") == (3, :bad_point)
}

test "a point has to be in a seam, in range and like the others" {
  expect mistake_in("0 0") == (1, :point_before_seam)
  expect mistake_in("seam a\n-1000000 1000000\n1 1") is none
  expect mistake_in("seam a\n0 0 0\n0 0 -1000000.1") == (3, :too_far)
  expect mistake_in("seam a\n0 0 0\n1 1 1\nseam b\n2 2") == (5, :mixed_dimensions)
}

test "`oneway` marks just its own seam, wherever it is and however often" {
  line = each("oneway\n", " \toneway \t\r\n")
  (before, between, after) = (each("", line), each("", line), each("", line + line))
  seams =
    parse("seam a\n0 0\n1 0\nseam b\n{before}0 1 corner\n{between}3 5\n{after}seam c\n0 2\n1 2")
  expect seams == [
    Seam("a", [at(0, 0), at(1, 0)], [], is_one_way: false),
    Seam("b", [at(0, 1), at(3, 5)], [at(0, 1)], is_one_way: before + between + after != ""),
    Seam("c", [at(0, 2), at(1, 2)], [], is_one_way: false),
  ]
}

test "`oneway` in a name or a comment marks nothing" {
  name = each("oneway", "riser oneway")
  seam = parse("seam {name}\n# oneway\n0 0\n1 1")[0]
  expect seam.name == name and not seam.is_one_way
}

test "`oneway` has to be in a seam, alone on its line and in lower case" {
  expect mistake_in("oneway\nseam a\n0 0\n100 0") == (1, :one_way_before_seam)

  line = each(
    "oneway up",
    "100 0 oneway",
    "Oneway",
    "one-way",
    "oneway oneway",
    "oneway corner",
    "oneway # up",
    "\u{a0}oneway",
  )
  expect mistake_in("seam a\n0 0\n{line}\n100 0") == (3, :bad_point)
}

test "`oneway` isn't one of a seam's two points" {
  expect mistake_in("seam a\noneway\n0 0\noneway") == (1, :too_short)
}

test "an empty drawing is refused" { expect mistake_in(each("", "# Later\n")) == (1, :no_seams) }

test "any text is either read or refused" (text: Text) {
  _ = mistake_in(text)
  _ = mistake_in("seam a\n0 0\n{text}")
}

data DrawnPoint { place: Point, is_corner: Bool }

// Each seam goes from the origin through its points, 30 times over, and ends somewhere else.
fn lines_of(seams: [List<DrawnPoint>]) -> List<Text> {
  var lines: List<Text> = ["seam first", "0 0 0", "1 0 0"]
  for number, points in seams {
    lines.extend(["", "# The next one", "seam rib {number}", "0 0 0"])
    for _ in 0..30 {
      for DrawnPoint { place, is_corner } in points {
        lines.push("{place.x} {place.y} {place.z} {if is_corner { "corner" } else { "" }}")
      }
    }

    lines.push("1 0 0")
  }

  lines
}

type FewPoints = List<DrawnPoint> where it.size <= 3

test "a drawing is accepted with any points that are in range" (drawn: [FewPoints; 3]) {
  seams = parse(lines_of(drawn).join(each("\n", "\r\n")))
  expect seams.size == 4
  for number, points in drawn {
    seam = seams[number + 1]
    expect seam.name == "rib {number}" and seam.points.size == 30 * points.size + 2
    expect seam.points[1..=points.size] == points.map(point => point.place)
    expect seam.marks.size == 30 * points.count(point => point.is_corner)
  }
}

test "a mistake is reported at its own line, wherever that is" {
  var lines = lines_of([[DrawnPoint { place: at(1, 2, 3), is_corner: true }], []])
  (line, problem) =
    each(("1 2 x", Problem.bad_point), ("1 2", :mixed_dimensions), ("2e6 0 0", :too_far))
  index = each(2..=lines.size)
  lines.insert(index, line)
  expect mistake_in(lines.join("\n")) == (index + 1, problem)
}

test "a drawing means the same whichever ending each line has" (seed: u64) {
  var rng = random.new(seed), lines: List<Str> = [each("", "\u{feff}", "\u{feff}# A part")]
  others = ["", "", " ", "# note", "#", "oneway", "5 5", "7 1 corner "]
  for heading in ["seam a", "seam rib 1 ", "seam #3"] {
    lines.extend([heading, "0 0", "9 0"])
    for _ in 0..rng.below(5) { lines.push(others[rng.below(others.size)]) }
  }

  expect parse(with_any_endings(lines, edit rng)) == parse(lines.join("\n"))

  index = rng.between(1, lines.size)
  lines.insert(index, "9 x")
  expect mistake_in(with_any_endings(lines, edit rng)) == (index + 1, :bad_point)
}
