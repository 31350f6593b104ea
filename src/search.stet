// Ranks seams' names against what has been typed.
import text_search
import unicode
import extra/fuzzy
import ./seam { name_key }

pub type Index { names: List<Text>, position_by_key: Map<Text, Size> }

pub fn Index.new(names: [Text]) -> Index {
  var position_by_key = Map<Text, Size>()
  for position, name in names { position_by_key[name_key(name)] = position }

  // A name can be typed without its accents too, unless that spells another name.
  for position, name in names {
    if not name.is_ascii() {
      _ = position_by_key.get_or_insert(text_search.fold(name_key(name)), position)
    }
  }

  Index { names: names.map(name => spell_out(name).text), position_by_key }
}

// Returns the positions of the names that match, the best first.
pub fn Index.rank(self, typed: Str) -> List<Size> {
  var ranked = query(typed).best_match_indexes(@names, @names.size)

  // A query's words match in any order, so "rib 2 1" could otherwise lose to "rib 1 2".
  if @named_in_full(typed) is some(exact) and ranked.find(exact) is some(place) {
    ranked.insert(0, ranked.remove(place))
  }

  ranked
}

fn Index.named_in_full(self, typed: Str) -> Size? {
  key = name_key(typed)
  @position_by_key.get(key) else @position_by_key.get(text_search.fold(key))
}

// Returns the byte offsets of the characters in `name` that matched.
pub fn matched_offsets(name: Str, typed: Str) -> List<Size> {
  spelling = spell_out(name)
  var offsets = query(typed).match_offsets(spelling.text).map(offset => spelling.origins[offset])
  offsets.dedup()
  offsets
}

// The matcher only splits at plain spaces. And a capital would make it match by case, which never
// tells two seams apart.
fn query(typed: Str) -> fuzzy.Query {
  fuzzy.query(unicode.lower(spell_out(unicode.words(typed).join(" ")).text))
}

// For each byte of `text`, `origins` has the offset of the character that it came from.
type Spelling { text: Text = "", origins: List<Size> = [] }

// The matcher compares a letter at a time, so one such as ß, whose capital is SS, is written out.
// Other letters keep their case, since a capital inside a name ranks as the start of a word.
fn spell_out(written: Str) -> Spelling {
  var spelling = Spelling {}
  for (offset, char) in unicode.char_indices(written) {
    letter = written[offset..offset + char.utf8_size()]
    if letter.is_ascii() or unicode.fold_full(letter) == unicode.lower(letter) {
      spelling.text.add(letter)
    } else {
      spelling.text.add(unicode.fold_full(letter))
    }

    spelling.origins.grow_to(spelling.text.size, offset)
  }

  spelling
}
