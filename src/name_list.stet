// An order as it's saved, which is one seam's name on each line.
import unicode
import ./line_endings { with_line_feeds }
import ./names { are_different_positions, fits_a_line, have_different_names, name_key }
import ./order { Order }
import ./seam { Seam }
import ./weld { Weld }

pub type Problem = unknown(name: Text) | repeated(name: Text, first_line: Int)
pub data BadLine { line_number: Int, problem: Problem }
pub data BadLines { lines: List<BadLine> }

pub fn BadLine.message(self) -> Text {
  match @problem {
    :unknown(name) => "line {@line_number}: the drawing has no seam named {name}"
    :repeated(name, first_line) => "line {@line_number}: {name} is already on line {first_line}"
  }
}

pub fn text(order: Order) -> Text {
  claim result == name_lines(order.welds)

  var names = ""
  for weld in order.welds { names.add("{weld.seam.name}\n") }

  names
}

spec fn name_lines(welds: [Weld]) -> [u8] {
  last = welds.last() else return []
  name_lines(welds[..welds.size - 1]) + last.seam.name.bytes + ['\n']
}

// Returns the positions in `seams` of those that are named.
pub fn parse(names: Str, seams: [Seam]) -> List<Size> {
  spec lines = lines_of(with_line_feeds(names), seams)
  claim succeeds == are_all_good(lines, seams)
  claim if succeeds { are_different_positions(result, seams.size) }
  claim if succeeds { are_named(result, seams, keys_in(lines)) }

  find_seams(lines_of(with_line_feeds(names), seams), seams)
}

fn lines_of(names: Str, seams: [Seam]) -> List<Str> {
  var lines = names.split('\n').list()

  // Some editors begin a file with a byte order mark, but a name can begin with one too.
  if lines[0].strip_prefix("\u{feff}") is some(rest) {
    key = name_key(lines[0])
    if not seams.any(seam => name_key(seam.name) == key) { lines[0] = rest }
  }

  lines
}

spec fn keys_in(lines: [Str]) -> [Text] {
  lines.map(line => name_key(line)).filter(key => not key.is_empty())
}

spec fn are_named(positions: [Size], seams: [Seam], keys: [Text]) -> Bool {
  positions.size == keys.size and every i, position in positions {
    position < seams.size and name_key(seams[position].name) == keys[i]
  }
}

// Each line is blank, or has a seam's name that no earlier line has.
spec fn are_all_good(lines: [Str], seams: [Seam]) -> Bool {
  every i, line in lines {
    name_key(line).is_empty()
      or ((any seam in seams { name_key(seam.name) == name_key(line) })
        and every j in 0..i { name_key(lines[j]) != name_key(line) })
  }
}

fn positions_by_key(seams: [Seam]) -> Map<Text, Size> {
  claim every key, position in result {
    position < seams.size and name_key(seams[position].name) == key
  }

  claim every seam in seams { result.has(name_key(seam.name)) }

  var by_key = Map<Text, Size>()
  for position, seam in seams { by_key[name_key(seam.name)] = position }

  by_key
}

fn find_seams(lines: [Str], seams: [Seam]) -> List<Size> {
  claim if succeeds { are_different_positions(result, seams.size) }
  claim if succeeds { are_named(result, seams, keys_in(lines)) }
  claim succeeds == are_all_good(lines, seams)

  by_key = positions_by_key(seams)
  var positions = List<Size>(), first_lines = Map<Text, Int>(), bad = List<BadLine>()
  for index, line in lines {
    invariant are_different_positions(positions, seams.size)
    invariant every position in positions { first_lines.has(name_key(seams[position].name)) }
    invariant every key, number in first_lines {
      1 <= number <= index and name_key(lines[number - 1]) == key
    }

    invariant bad.is_empty() == are_all_good(lines[..index], seams)
    invariant if bad.is_empty() { are_named(positions, seams, keys_in(lines[..index])) }

    (key, line_number) = (name_key(line), index + 1)
    if key.is_empty() { continue }

    position = by_key.get(key) else {
      bad.push(BadLine { line_number, problem: :unknown(unicode.trim(line)) })
      continue
    }

    if first_lines.get(key) is some(first_line) {
      bad.push(BadLine { line_number, problem: :repeated(seams[position].name, first_line) })
    } else {
      first_lines[key] = line_number
      positions.push(position)
    }
  }

  if not bad.is_empty() { fail BadLines { lines: bad } }
  positions
}

// A saved order reopens with the same seams in the same sequence.
pub proof fn reads_back(order: Order, seams: [Seam]) {
  require have_different_names(seams) and every seam in seams { fits_a_line(seam.name) }
  require every weld in order.welds {
    any seam in seams { seam.name == weld.seam.name }
  }

  claim parse(text(order), seams) succeeds
  claim parse(text(order), seams).size == order.welds.size
  claim every i, position in parse(text(order), seams) {
    seams[position].name == order.welds[i].seam.name
  }

  splits_into_names(order.welds)

  // The last line feed leaves an empty line after it, which is the only one that's skipped.
  spec lines = lines_of(text(order), seams)
  prove lines.size == order.welds.size + 1 and lines[order.welds.size] == ""
  prove every i, weld in order.welds { lines[i] == weld.seam.name }
  no_line_is_skipped(lines[..order.welds.size])
  prove keys_in(lines) == keys_in(lines[..order.welds.size])
}

proof fn no_line_is_skipped(lines: [Str]) {
  require every line in lines { not name_key(line).is_empty() }

  claim keys_in(lines) == lines.map(line => name_key(line))

  if lines.size > 0 { no_line_is_skipped(lines[..lines.size - 1]) }
}

proof fn splits_into_names(welds: [Weld]) {
  require every weld in welds { fits_a_line(weld.seam.name) }

  claim not name_lines(welds).has('\r')
  claim name_lines(welds).parts('\n').size == welds.size + 1
  claim name_lines(welds).parts('\n')[welds.size].size == 0
  claim every i, weld in welds { name_lines(welds).parts('\n')[i] == weld.seam.name.bytes }

  if welds.size > 0 { splits_into_names(welds[..welds.size - 1]) }
}
