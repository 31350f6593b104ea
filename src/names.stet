// The rules for seams' names, which the drawing, the order file and the search all go by.
import unicode
import ./seam { Seam }

// Names count as the same if they differ only in case, or in the kind or number of spaces in a gap.
pub fn name_key(name: Str) -> Text {
  if name.is_empty() { return "" }  // Proofs need this, and can't see into the library.
  with_plain_i(unicode.name_key(unicode.words(name).join(" ")))
}

const dot_above: Char = '\u{307}'

// Turkish pairs I with ı and İ with i, and other languages pair I with i, so all four count as one.
// In `key`, which is in lower case, İ is an i with a dot above, and other accents may come between.
fn with_plain_i(take key: Text) -> Text {
  if not key.chars.any(char => char == 'ı' or char == dot_above) { return key }

  var plain = "", is_on_i = false
  for char in unicode.nfd(key.replace("ı", "i")).chars {
    if unicode.category(char) is not :nonspacing_mark { is_on_i = char == 'i' }
    if not (is_on_i and char == dot_above) { plain.push_char(char) }
  }

  unicode.nfc(plain)
}

// Such a name can be saved as a line, which won't be taken for a blank one.
pub spec fn fits_a_line(name: Str) -> Bool {
  not name.has('\n') and not name.has('\r') and not name_key(name).is_empty()
}

pub spec fn have_different_names(seams: [Seam]) -> Bool {
  every i in 0..seams.size {
    every j in 0..i { name_key(seams[i].name) != name_key(seams[j].name) }
  }
}

// These pick from `count` seams, and pick none twice. So if the seams have different names, no name
// is repeated.
pub spec fn are_different_positions(positions: [Size], count: Int) -> Bool {
  every i, position in positions {
    position < count and every j in 0..i { positions[j] != position }
  }
}
