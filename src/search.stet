// Ranks seams' names against what has been typed.
import text_search
import unicode
import extra/fuzzy
import ./seam { name_key }

pub type Index { names: List<Text>, keys: List<Keys> }

// What a name, or what's typed, is compared by.
type Keys { accented: Text, bare: Text }

fn Keys.new(name: Str) -> Keys {
  accented = name_key(name)
  Keys { bare: text_search.fold(accented), accented }
}

pub spec fn Index.name_keys(self) -> [Text] { @keys.map(keys => keys.accented) }

pub fn Index.new(names: [Text]) -> Index {
  claim result.name_keys().size == names.size
  claim every i, name in names { result.name_keys()[i] == name_key(name) }

  Index { names: names.map(name => spell_out(name).text), keys: names.map(name => Keys(name)) }
}

// Returns the position of the name that's typed in full, apart from case and spacing.
pub fn Index.find(self, typed: Str) -> Size? {
  claim result == @name_keys().find(name_key(typed))

  wanted = name_key(typed)
  @keys.find_where(keys => keys.accented == wanted)
}

// Returns the positions of the names that match, the best first.
pub fn Index.rank(self, typed: Str) -> List<Size> {
  claim if @find(typed) is some(named) { result.first() == named }

  // A name that's typed in full comes first, and next any that differ from it only in accents. A
  // query's words match in any order, so "rib 2 1" could otherwise lose to "rib 1 2".
  var ranked = query(typed).best_match_indexes(@names, @names.size)
  wanted = Keys(typed)
  if not wanted.accented.is_empty() {
    ranked.sort_by_int(position => if @keys[position].bare == wanted.bare { 0 } else { 1 })
  }

  if @find(typed) is some(named) {
    ranked.retain(position => position != named)
    ranked.insert(0, named)
  }

  ranked
}

// Returns the byte offsets of the characters in `name` that matched.
pub fn matched_offsets(name: Str, typed: Str) -> List<Size> {
  spelling = spell_out(name)
  var offsets = query(typed).match_offsets(spelling.text).map(offset => spelling.origins[offset])
  offsets.dedup()
  offsets
}

// The matcher only splits at plain spaces. And a capital would make it match by case, which never
// tells two seams apart.
fn query(typed: Str) -> fuzzy.Query {
  fuzzy.query(unicode.lower(spell_out(unicode.words(typed).join(" ")).text))
}

// For each byte of `text`, `origins` has the offset of the character that it came from.
type Spelling { text: Text = "", origins: List<Size> = [] }

// The matcher compares a letter at a time, so one such as ß, whose capital is SS, is written out.
// Other letters keep their case, since a capital inside a name ranks as the start of a word.
fn spell_out(written: Str) -> Spelling {
  var spelling = Spelling {}
  for (offset, char) in unicode.char_indices(written) {
    letter = written[offset..offset + char.utf8_size()]
    if letter.is_ascii() or unicode.fold_full(letter) == unicode.lower(letter) {
      spelling.text.add(letter)
    } else {
      spelling.text.add(unicode.fold_full(letter))
    }

    spelling.origins.grow_to(spelling.text.size, offset)
  }

  spelling
}
