import random
import ./corners { Corners }
import ./fixtures { seams_named, with_any_endings }

fn part() -> List<Seam> { seams_named(["a", "rib 1", "Côté", "#3"]) }

fn messages(names: Str) -> List<Text> {
  _ = parse(names, part()) catch bad { return bad.lines.map(line => line.message()) }
  []
}

test "names are compared apart from case and spacing, and blank lines are skipped" {
  expect parse("#3\r\n\r\n \u{a0}\t\nCÔTÉ \n\tRIB \u{a0}1\r\na", part()) == [3, 2, 1, 0]
  expect parse(each("", "\n", " \r\n"), part()).is_empty()
}

test "a name is never matched loosely, and there are no comments" {
  name = each("rib", "rib1", "1 rib", "cote", "# a", "a # first")
  expect messages(" {name}\r\n") == ["line 1: the drawing has no seam named {name}"]
}

test "every bad line is listed, and blank ones are counted" {
  expect messages("\nx\nRIB  1\n\nrib 1\nx\nRib 1\n") == [
    "line 2: the drawing has no seam named x",
    "line 5: rib 1 is already on line 3",
    "line 6: the drawing has no seam named x",
    "line 7: rib 1 is already on line 3",
  ]
}

test "a byte order mark is skipped, unless it's part of the first name" {
  expect parse("\u{feff}rib 1\r\na\r\n", part()) == [1, 0] and parse("\u{feff}", part()).is_empty()
  expect parse("\u{feff}a\na\n", seams_named(["a", "\u{feff}a"])) == [1, 0]
}

test "an order reads back as it was written, however odd its names" (seed: u64) {
  var rng = random.new(seed), names = List<Text>()
  pieces = ["a", "É", "e\u{301}", "ß", "#", " ", "\u{a0}", "\u{feff}", "\u{200b}", "seam"]
  for _ in 0..12 {
    name = List.filled_by(rng.between(1, 3), _ => pieces[rng.below(pieces.size)]).join("")
    if not name_key(name).is_empty() and names.all(other => name_key(other) != name_key(name)) {
      names.push(name)
    }
  }

  seams = seams_named(names)
  var positions = List.filled_by(seams.size, position => Size(position))
  rng.shuffle(edit positions)
  positions.truncate(rng.between(0, seams.size))

  var order = Order(Corners([]))
  for row, position in positions { _ = order.insert(row, Frozen.of(seams[position])) }
  expect parse(text(order), seams) == positions
}

test "an order file means the same whichever ending each line has" (seed: u64) {
  var rng = random.new(seed), lines: List<Str> = ["a", "RIB 1 ", "Côté", "#3", "", "", " "]
  rng.shuffle(edit lines)
  mark = each("", "\u{feff}")
  expect parse(mark + with_any_endings(lines, edit rng), part()) == parse(lines.join("\n"), part())

  index = rng.between(0, lines.size)
  lines.insert(index, "x")
  expect messages(mark + with_any_endings(lines, edit rng))
    == ["line {index + 1}: the drawing has no seam named x"]
}
