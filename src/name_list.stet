// An order as it's saved, which is one seam's name on each line.
import unicode
import ./order { Order }
import ./seam { Seam, name_key }

pub type Problem = unknown(name: Text) | repeated(name: Text, first_line: Int)
pub data BadLine { line_number: Int, problem: Problem }
pub data BadLines { lines: List<BadLine> }

pub fn BadLine.message(self) -> Text {
  match @problem {
    :unknown(name) => "line {@line_number}: the drawing has no seam named {name}"
    :repeated(name, first_line) => "line {@line_number}: {name} is already on line {first_line}"
  }
}

pub fn text(order: Order) -> Text {
  var names = ""
  for weld in order.welds { names.add("{weld.seam.name}\n") }
  names
}

pub spec fn are_different_positions(positions: [Size], count: Int) -> Bool {
  every i, position in positions {
    position < count and every j in 0..i { positions[j] != position }
  }
}

// Returns the positions in `seams` of those that are named.
pub fn parse(names: Str, seams: [Seam]) -> List<Size> {
  claim if succeeds { are_different_positions(result, seams.size) }

  var by_key = Map<Text, Size>()
  for position, seam in seams { by_key[name_key(seam.name)] = position }

  // Some editors begin a file with a byte order mark, but a name can begin with one too.
  begins_with_name = by_key.has(name_key(names.cut('\n').0))
  body = if begins_with_name { names } else { names.trim_prefix("\u{feff}") }
  lines = body.split('\n').list()

  var positions = List<Size>(), first_lines = Map<Size, Int>(), bad = List<BadLine>()
  for index, line in lines {
    (key, line_number) = (name_key(line), index + 1)
    if key.is_empty() { continue }

    position = by_key.get(key) else {
      bad.push(BadLine { line_number, problem: :unknown(unicode.trim(line)) })
      continue
    }

    if first_lines.get(position) is some(first_line) {
      bad.push(BadLine { line_number, problem: :repeated(seams[position].name, first_line) })
    } else {
      first_lines[position] = line_number
      positions.push(position)
    }
  }

  if not bad.is_empty() { fail BadLines { lines: bad } }
  positions
}
