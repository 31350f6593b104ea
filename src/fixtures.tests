// Drawings and seams that the tests share.
import random
import ./drawing
import ./geometry { Point, Vector }
import ./seam { Seam }

pub fn at(x: F64, y: F64, z: F64 = 0.0) -> Point { Vector { x, y, z } }

// Takes the lines of a drawing with commas between them, to keep a test's seams short.
pub fn seams_of(lines: Str) -> List<Seam> {
  drawing.parse(lines.replace(",", "\n")) catch mistake {
    panic("the test's drawing has a mistake: {mistake}")
  }
}

pub fn seam_of(name: Str, points: Str) -> Frozen<Seam> {
  Frozen.of(seams_of("seam {name}, {points}")[0])
}

// For tests in which the points don't matter.
pub fn seams_named(names: [Text]) -> List<Seam> {
  seams_of(names.map(name => "seam {name}, 0 0, 9 0").join(","))
}

pub const bracket_text: Str = embed "../examples/bracket.seams"

pub fn bracket() -> List<Seam> {
  drawing.parse(bracket_text) catch mistake { panic("the example has a mistake: {mistake}") }
}

// Gives each line any of the three endings, though the last may have none.
pub fn with_any_endings(lines: [Str], edit rng: random.Rng) -> Text {
  var text = ""
  for index, line in lines {
    text.add(line)
    if index == lines.size - 1 and rng.chance(0.25) { break }

    // An LF straight after a CR would be part of that ending.
    text.add(["\r", "\r\n", "\n"][rng.below(if text.ends_with("\r") { 2 } else { 3 })])
  }

  text
}
