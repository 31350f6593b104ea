// Ranks seams' names against what has been typed, and finds the letters to light.
import text_search
import unicode
import extra/fuzzy
import ./names { name_key }

// Each list has one form of every name, in the drawing's order. What's typed is put into the same
// three forms, to be compared with them.
pub type Index {
  // A key has no case or extra spaces. It says whether the name is typed in full.
  pub readonly keys: List<Text>,
  // A bare form is a key without its accents. It says which other group the name is ranked in.
  bare_forms: List<Text>,
  // The fuzzy matcher reads these. It says whether the name matches at all, and settles ties.
  fuzzy_forms: List<Text>,
}

pub fn Index.new(names: [Text]) -> Index {
  claim result.keys.size == names.size
  claim every i, name in names { result.keys[i] == name_key(name) }

  keys = names.map(name => name_key(name))
  bare_forms = keys.map(key => bare_form(key))
  Index { keys, bare_forms, fuzzy_forms: names.map(name => traced_fuzzy_form(name).text) }
}

// Returns the position of the name that's typed in full, apart from case and spacing.
pub fn Index.find(self, typed: Str) -> Size? {
  claim result == @keys.find(name_key(typed))

  wanted = name_key(typed)
  @keys.find_where(key => key == wanted)
}

// Returns the positions of the names that match, in the groups that README.md lists.
pub fn Index.rank(self, typed: Str) -> List<Size> {
  claim if @find(typed) is some(named) { result.first() == named }

  // The matcher scores each typed word by itself, anywhere in the name, so "rib 2 1" could lose to
  // "rib 1 2". That's why its order only counts within a group.
  by_score = fuzzy_query(typed).best_match_indexes(@fuzzy_forms, @fuzzy_forms.size)
  (key, named) = (name_key(typed), @find(typed))
  if key.is_empty() and named is none { return by_score }  // This is the drawing's order.

  bare = bare_form(key)
  typed_words = words_of(bare)
  in_full: List<Size> = if named is some(position) { [position] } else { [] }
  var with_other_accents = List<Size>(), begun = Map<List<Bool>, List<Size>>(), rest = List<Size>()
  for position in by_score {
    if position == named { continue }

    if @bare_forms[position] == bare {
      with_other_accents.push(position)
    } else if word_starts(@bare_forms[position], typed_words) is some(starts) {
      begun.get_or_insert(starts.map(start => start.is_whole), []).push(position)
    } else {
      rest.push(position)
    }
  }

  // `begun` is keyed by which words are typed whole. Going from the left, a whole one comes ahead.
  begun_in_order = begun.keys().sorted().reversed().flat_map(are_whole => begun[are_whole])
  in_full + with_other_accents + begun_in_order + rest
}

// Returns the byte offsets of the characters in `name` that matched.
pub fn matched_offsets(name: Str, typed: Str) -> List<Size> {
  (scored, bare) = (traced_fuzzy_form(name), traced_bare_form(name))
  var offsets = fuzzy_query(typed).match_offsets(scored.text).map(offset => scored.origins[offset])
  typed_bare = bare_form(name_key(typed))
  if not offsets.is_empty() and word_starts(bare.text, words_of(typed_bare)) is some(starts) {
    offsets = starts.flat_map(start => copy bare.origins[start.from..start.to])
  }

  offsets.dedup()
  offsets
}

// The bytes at the start of a name's word that a typed word matches.
data WordStart { from: Size, to: Size, is_whole: Bool }

// Returns none unless there are typed words, and each begins the word in the same place in the
// name. Both are in their bare forms.
fn word_starts(name: Str, typed_words: [Str]) -> List<WordStart>? {
  if typed_words.is_empty() { return none }

  var starts = List<WordStart>(), end: Size = 0
  for typed in typed_words {
    (from, to) = try next_word(name, end)
    if not name.bytes[from..to].starts_with(typed) { return none }
    starts.push(WordStart { from, to: from + typed.size, is_whole: from + typed.size == to })
    end = to
  }

  starts
}

fn words_of(bare: Str) -> List<Str> {
  var words = List<Str>(), end: Size = 0
  while next_word(bare, end) is some((from, to)) {
    words.push(bare[from..to])
    end = to
  }

  words
}

const word_ends = ascii_set(" -_")

// Returns the offsets at which the first word after `offset` begins and ends.
fn next_word(bare: Str, offset: Size) -> (Size, Size)? {
  from = bare.bytes.skip(offset, word_ends)
  if from == bare.size { return none }
  (from, from + (bare.bytes[from..].find_in(word_ends) else bare.size - from))
}

fn bare_form(key: Str) -> Text { text_search.fold(key) }

// The matcher only splits at plain spaces. And a capital would make it match by case, which never
// tells two seams apart.
fn fuzzy_query(typed: Str) -> fuzzy.Query {
  fuzzy.query(unicode.lower(traced_fuzzy_form(unicode.words(typed).join(" ")).text))
}

// A form of a name that can be traced back to it, to light its letters. For each byte of `text`,
// `origins` has the offset of the character that it came from.
type Traced { text: Text = "", origins: List<Size> = [] }

// The matcher compares a letter at a time, so one such as ß, whose capital is SS, is written out.
// Other letters keep their case, since a capital inside a name ranks as the start of a word.
fn traced_fuzzy_form(written: Str) -> Traced {
  var form = Traced {}
  for (offset, char) in unicode.char_indices(written) {
    letter = written[offset..offset + char.utf8_size()]
    if letter.is_ascii() or unicode.fold_full(letter) == unicode.lower(letter) {
      form.text.add(letter)
    } else {
      form.text.add(unicode.fold_full(letter))
    }

    form.origins.grow_to(form.text.size, offset)
  }

  form
}

// Has the same words as `bare_form`. It goes by graphemes, to keep each letter with its accents.
fn traced_bare_form(written: Str) -> Traced {
  var form = Traced {}, offset: Size = 0
  for letter in unicode.graphemes(written) {
    // A key has no space at its ends.
    if unicode.trim(letter) != letter { form.text.push(' ') }
    form.text.add(bare_form(name_key(letter)))
    form.origins.grow_to(form.text.size, offset)
    offset += letter.size
  }

  form
}
