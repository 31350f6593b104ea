// A seam as it's drawn.
import unicode
import ./geometry { Millimeters, Point, chain_length, micrometers_along }

pub type Chain = List<Point> where it.size >= 2

pub type Seam {
  pub readonly name: Text,
  pub readonly points: Chain,
  // The places that this seam marks. They count for every seam, so ask `Corners` about an end.
  pub readonly corners: List<Point>,
  pub readonly length: Millimeters,
  // Whether it has a `oneway` line, which keeps it from being turned round to save travel.
  pub readonly is_one_way: Bool,
}
  claim @length.units == micrometers_along(@points)

pub fn Seam.new(
  take name: Text,
  take points: Chain,
  take corners: List<Point>,
  is_one_way: Bool,
) -> Seam {
  length = chain_length(points)
  Seam { name, points, corners, length, is_one_way }
}

pub fn Seam.first(self) -> Point { @points[0] }

pub fn Seam.last(self) -> Point { @points[@points.size - 1] }

// Such a name can be saved as a line, which won't be taken for a blank one.
pub spec fn fits_a_line(name: Str) -> Bool {
  not name.has('\n') and not name.has('\r') and not name_key(name).is_empty()
}

// Names count as the same if they differ only in case, or in the kind or number of spaces in a gap.
pub fn name_key(name: Str) -> Text {
  if name.is_empty() { return "" }  // Proofs need this, and can't see into the library.
  with_plain_i(unicode.name_key(unicode.words(name).join(" ")))
}

const dot_above: Char = '\u{307}'

// Turkish pairs I with ı and İ with i, and other languages pair I with i, so all four count as one.
// In `key`, which is in lower case, İ is an i with a dot above, and other accents may come between.
fn with_plain_i(take key: Text) -> Text {
  if not key.chars.any(char => char == 'ı' or char == dot_above) { return key }

  var plain = "", is_on_i = false
  for char in unicode.nfd(key.replace("ı", "i")).chars {
    if unicode.category(char) is not :nonspacing_mark { is_on_i = char == 'i' }
    if not (is_on_i and char == dot_above) { plain.push_char(char) }
  }

  unicode.nfc(plain)
}
