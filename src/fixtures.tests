// Helpers that the tests share.
import ./drawing
import ./geometry { Point, Vector }
import ./seam { Seam }

pub fn at(x: F64, y: F64, z: F64 = 0.0) -> Point { Vector { x, y, z } }

// Takes the lines of a drawing with commas between them, to keep a test's seams short.
pub fn seam_of(name: Str, points: Str) -> Frozen<Seam> {
  seams = drawing.parse("seam {name}\n{points.replace(",", "\n")}") catch mistake {
    panic("the test's seam has a mistake: {mistake}")
  }

  Frozen.of(seams[0])
}

const bracket_text: Str = embed "../examples/bracket.seams"

pub fn bracket() -> List<Seam> {
  drawing.parse(bracket_text) catch mistake { panic("the example has a mistake: {mistake}") }
}
