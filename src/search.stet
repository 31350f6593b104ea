// Ranks seams' names against what has been typed.
import text_search
import unicode
import extra/fuzzy
import ./seam { name_key }

pub type Index { names: List<Text>, keys: List<Keys> }

// What a name, or what's typed, is compared by.
type Keys { accented: Text, bare: Text }

fn Keys.new(name: Str) -> Keys {
  accented = name_key(name)
  Keys { bare: text_search.fold(accented), accented }
}

const word_ends = ascii_set(" -_")

fn Keys.words(self) -> List<Str> {
  @bare.split_in(word_ends).filter(word => not word.is_empty())
}

pub spec fn Index.name_keys(self) -> [Text] { @keys.map(keys => keys.accented) }

pub fn Index.new(names: [Text]) -> Index {
  claim result.name_keys().size == names.size
  claim every i, name in names { result.name_keys()[i] == name_key(name) }

  Index { names: names.map(name => spell_out(name).text), keys: names.map(name => Keys(name)) }
}

// Returns the position of the name that's typed in full, apart from case and spacing.
pub fn Index.find(self, typed: Str) -> Size? {
  claim result == @name_keys().find(name_key(typed))

  wanted = name_key(typed)
  @keys.find_where(keys => keys.accented == wanted)
}

// Returns the positions of the names that match, the best first.
pub fn Index.rank(self, typed: Str) -> List<Size> {
  claim if @find(typed) is some(named) { result.first() == named }

  // The matcher scores each typed word by itself, anywhere in the name, so "rib 2 1" could lose to
  // "rib 1 2". Its order only decides between names of the same standing.
  var ranked = query(typed).best_match_indexes(@names, @names.size)
  wanted = Keys(typed)
  if not wanted.accented.is_empty() {
    typed_words = wanted.words()
    groups = ranked.group_by(position => standing(@keys[position].bare, wanted.bare, typed_words))
    ranked = groups.keys().sorted().flat_map(key => groups[key])
  }

  if @find(typed) is some(named) {
    ranked.retain(position => position != named)
    ranked.insert(0, named)
  }

  ranked
}

// The lowest comes first: a name that's typed in full but for its accents, then those that the
// typed words begin, and then the rest. In the middle group, the leftmost whole word wins.
fn standing(name: Str, typed: Str, typed_words: [Str]) -> (Int, List<Bool>) {
  if name == typed { return (0, []) }
  starts = word_starts(name, typed_words) else return (2, [])
  (1, starts.map(start => not start.is_whole))
}

// The bytes at the start of a name's word that a typed word matches.
data WordStart { from: Size, to: Size, is_whole: Bool }

// Returns none unless there are typed words, and each begins the word in the same place in the
// name. Both are bare of case and accents.
fn word_starts(name: Str, typed_words: [Str]) -> List<WordStart>? {
  if typed_words.is_empty() { return none }

  var starts = List<WordStart>(), end: Size = 0
  for typed in typed_words {
    from = name.bytes.skip(end, word_ends)
    end = from + (name.bytes[from..].find_in(word_ends) else name.size - from)
    if not name.bytes[from..end].starts_with(typed) { return none }
    starts.push(WordStart { from, to: from + typed.size, is_whole: from + typed.size == end })
  }

  starts
}

// Returns the byte offsets of the characters in `name` that matched.
pub fn matched_offsets(name: Str, typed: Str) -> List<Size> {
  (spelling, bare) = (spell_out(name), spell_bare(name))
  var offsets = query(typed).match_offsets(spelling.text).map(offset => spelling.origins[offset])
  if not offsets.is_empty() and word_starts(bare.text, Keys(typed).words()) is some(starts) {
    offsets = starts.flat_map(start => copy bare.origins[start.from..start.to])
  }

  offsets.dedup()
  offsets
}

// The matcher only splits at plain spaces. And a capital would make it match by case, which never
// tells two seams apart.
fn query(typed: Str) -> fuzzy.Query {
  fuzzy.query(unicode.lower(spell_out(unicode.words(typed).join(" ")).text))
}

// For each byte of `text`, `origins` has the offset of the character that it came from.
type Spelling { text: Text = "", origins: List<Size> = [] }

// The matcher compares a letter at a time, so one such as ß, whose capital is SS, is written out.
// Other letters keep their case, since a capital inside a name ranks as the start of a word.
fn spell_out(written: Str) -> Spelling {
  var spelling = Spelling {}
  for (offset, char) in unicode.char_indices(written) {
    letter = written[offset..offset + char.utf8_size()]
    if letter.is_ascii() or unicode.fold_full(letter) == unicode.lower(letter) {
      spelling.text.add(letter)
    } else {
      spelling.text.add(unicode.fold_full(letter))
    }

    spelling.origins.grow_to(spelling.text.size, offset)
  }

  spelling
}

// Has the same words as the bare key. It goes by graphemes, to keep each letter with its accents.
fn spell_bare(written: Str) -> Spelling {
  var spelling = Spelling {}, offset: Size = 0
  for letter in unicode.graphemes(written) {
    // A key has no space at its ends.
    if unicode.trim(letter) != letter { spelling.text.push(' ') }
    spelling.text.add(Keys(letter).bare)
    spelling.origins.grow_to(spelling.text.size, offset)
    offset += letter.size
  }

  spelling
}
