// How welds and gaps are put into words.
import ./geometry { Gap, Vector }
import ./weld { Weld }

pub const tab_flag: Str = "needs a run-off tab"
pub const one_way_flag: Str = "against its one-way direction"

pub fn direction(weld: Weld) -> Str {
  if weld.is_reversed { "reversed" } else { "as drawn" }
}

// The screen says that a seam is one-way whichever way it runs.
pub fn direction_on_screen(weld: Weld) -> Text {
  if weld.seam.is_one_way { "{direction(weld)}, one-way" } else { direction(weld) }
}

pub fn length(weld: Weld) -> Text { "{weld.seam.length} mm long" }

pub fn travel(gap: Gap) -> Text { "travel {gap.length} mm by {vector(gap.offset)}" }

// Rounding hides the noise in a difference of floats, such as 0.3 - 0.1.
pub fn vector(value: Vector) -> Text { "({coordinates(value, 3, ", ")})" }

pub fn coordinates(value: Vector, places: Int, separator: Str) -> Text {
  [value.x, value.y, value.z].map(number => rounded(number, places)).join(separator)
}

fn rounded(number: F64, places: Int) -> Text {
  text = number.to_fixed(places).without_trailing_zeros()
  if text == "-0" { "0" } else { text }
}

expect vector(Vector { x: 0.3 - 0.1, y: -0.0001, z: -100.0 }) == "(0.2, 0, -100)"
