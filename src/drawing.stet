// Reads a drawing's text. README.md describes the format.
import ./geometry { Point, Vector, is_same_place }
import ./line_endings { with_line_feeds }
import ./names { fits_a_line, have_different_names, name_key }
import ./seam { Seam }
import ./sketch { Sketch, sketch_of, sketches_in, place_in, with_point }

pub table Problem     | message: LogLine {
  no_seams            | "the drawing has no seams"
  no_name             | "the seam has no name"
  unprintable_name    | "the name has a control character"
  repeated_name       | "an earlier seam has this name"
  too_short           | "a seam needs at least two different points"
  point_before_seam   | "expected `seam NAME` before any points"
  one_way_before_seam | "expected `seam NAME` before `oneway`"
  bad_point           | "expected `seam NAME`, `oneway`, or a point as `X Y [Z] [corner]`"
  too_far             | "a coordinate is beyond 1,000,000 mm"
  mixed_dimensions    | "either every point has a Z or none does"
}

pub data Mistake { line_number: Int, problem: Problem }

// A seam whose points are still being read.
type Draft {
  line_number: Int,
  name: Text,
  points: List<Point> = [],
  marks: List<Point> = [],
  is_one_way: Bool = false,
}

type Reader {
  seams: List<Seam> = [],
  name_keys: Set<Text> = Set(),
  draft: Draft? = none,
  has_z: Bool? = none,
}
  claim have_different_names(@seams)
  claim every seam in @seams {
    @name_keys.has(name_key(seam.name)) and fits_a_line(seam.name)
  }
  claim if @draft is some(draft) {
    @name_keys.has(name_key(draft.name))
      and fits_a_line(draft.name)
      and every seam in @seams { name_key(seam.name) != name_key(draft.name) }
  }

spec fn sketches_of(seams: [Seam]) -> [Sketch] {
  seams.map(seam => sketch_of(seam.name, seam.points, seam.marks, seam.is_one_way))
}

spec fn Reader.sketches(self) -> [Sketch] {
  draft = @draft else return sketches_of(@seams)
  sketches_of(@seams) + [draft.sketch()]
}

spec fn Draft.sketch(self) -> Sketch { sketch_of(@name, @points, @marks, @is_one_way) }

pub fn parse(text: Str) -> List<Seam> {
  // The seams are those of the text, in its order, each with just its own lines' points and marks.
  // One is one-way exactly when a line of its own says so.
  claim if succeeds {
    identical(sketches_of(result), sketches_in(with_line_feeds(text).lines()))
  }

  claim if succeeds { result.size > 0 and have_different_names(result) }
  claim if succeeds {
    every seam in result { fits_a_line(seam.name) }
  }

  var reader = Reader {}
  plain_text = with_line_feeds(text)
  lines = plain_text.lines()
  for index, line in lines {
    invariant identical(reader.sketches(), sketches_in(lines[..index]))
    invariant reader.draft is not none or reader.seams.is_empty()

    line_number = index + 1
    words = line.words().list()
    first = words.first() else continue
    if first.starts_with("#") { continue }

    if first == "seam" {
      reader.end_seam()
      name = words[1..].join(" ")
      reader.begin_seam(name, line_number) catch problem { fail Mistake { line_number, problem } }
    } else if words is ["oneway"] {
      reader.mark_one_way() catch problem { fail Mistake { line_number, problem } }
    } else {
      reader.add_point(words) catch problem { fail Mistake { line_number, problem } }
    }
  }

  reader.end_seam()
  if reader.seams.is_empty() { fail Mistake { line_number: 1, problem: :no_seams } }
  reader.seams
}

fn Reader.begin_seam(edit self, name: Str, line_number: Int) {
  claim identical(@seams, old @seams)
  claim if succeeds { identical(@draft, some(Draft { line_number, name })) }

  key = name_key(name)
  if key.is_empty() { fail Problem.no_name }
  if name.chars.any(char => char.is_unsafe_to_print()) { fail Problem.unprintable_name }
  proof ascii_is_a_char(name, '\n')
  proof ascii_is_a_char(name, '\r')
  if not @name_keys.add(key) { fail Problem.repeated_name }
  @draft = Draft { line_number, name }
}

proof fn ascii_is_a_char(name: Str, byte: u8) {
  require byte < 128

  claim if name.bytes.has(byte) { name.chars.any(char => Int(char) == byte) }

  if name.bytes.find(byte) is some(at) {
    utf8_chars_join(name.bytes[..at], name.bytes[at..])

    // The byte is the first character of the rest of the name.
    prove utf8_chars(name.bytes[at..])[0] == byte

    // So it's the character that follows all of those before it.
    prove utf8_chars(name)[utf8_chars(name.bytes[..at]).size] == byte
  }
}

fn Reader.mark_one_way(edit self) {
  edit draft = @draft else fail Problem.one_way_before_seam
  draft.is_one_way = true
}

fn Reader.add_point(edit self, words: [Str]) {
  claim identical(@seams, old @seams)
  claim if succeeds {
    old @draft is some(before)
      and @draft is some(after)
      and identical(after.sketch(), with_point(before.sketch(), words.map(word => word.bytes)))
  }

  is_corner = words.last() == "corner"
  coordinates = if is_corner { words[..words.size - 1] } else { words }
  point = parse_point(coordinates)
  edit draft = @draft else fail Problem.point_before_seam

  // Otherwise a point that had lost one of its three numbers would pass for a flat one.
  has_z = coordinates.size == 3
  if @has_z == some(not has_z) { fail Problem.mixed_dimensions }
  @has_z = has_z

  draft.points.push(point)
  if is_corner { draft.marks.push(point) }
}

fn Reader.end_seam(edit self) {
  claim if succeeds {
    @draft is none and identical(sketches_of(@seams), (old self).sketches())
  }

  Draft { line_number, name, points, marks, is_one_way } = @draft.take() else return
  if points.size < 2 or points.all(point => is_same_place(point, points[0])) {
    fail Mistake { line_number, problem: :too_short }
  }

  @seams.push(Seam(name, points, marks, is_one_way))
}

fn parse_point(words: [Str]) -> Point {
  claim if succeeds {
    2 <= words.size <= 3 and identical(result, place_in(words.map(word => word.bytes)))
  }

  numbers = words.map(word => word.to_float() else fail Problem.bad_point)
  place = match numbers {
    [x, y] => Vector { x, y, z: 0.0 }
    [x, y, z] => Vector { x, y, z }
    else => fail Problem.bad_point
  }

  Point.of(place) else fail Problem.too_far
}
