// A plain model of matching, on an alphabet that's small enough for random names to match often.
import random

// Each letter as it's written, and as it's matched. The last has its accent as a second character.
const alphabet: [(Str, Str); 11] = [
  ("a", "a"),
  ("A", "a"),
  ("b", "b"),
  ("B", "b"),
  ("1", "1"),
  ("-", "-"),
  (" ", " "),
  ("e", "e"),
  ("é", "e"),
  ("É", "e"),
  ("e\u{301}", "e"),
]

pub fn random_letters(edit rng: random.Rng, most: Int) -> Text {
  var letters = ""
  for _ in 0..=rng.below(most) { letters.add(alphabet[rng.below(alphabet.size)].0) }
  letters
}

// Drops the case and the accents.
pub fn plain(text: Str) -> Text {
  var result = text.lower_ascii()
  for (written, matched) in alphabet { result = result.replace(written, matched) }
  result
}

pub fn spelled(text: Str) -> Text { plain(text).words().list().join(" ") }

// Accents still tell two names apart.
pub fn is_same_name(a: Str, b: Str) -> Bool {
  keys = [a, b].map(name => name.lower_ascii().replace("É", "é").replace("e\u{301}", "é"))
  keys[0].words().list() == keys[1].words().list()
}

// A name matches if it has each typed word's letters in order.
pub fn matches(name: Str, typed: Str) -> Bool {
  letters = plain(name)
  plain(typed).words().all(word => {
    var found = 0
    for letter in letters.bytes {
      if word.get(found) == letter { found += 1 }
    }

    found == word.size
  })
}

expect matches("Côté-B1", "1 tE") and not matches("ab", "ba") and not matches("ab", "aa")

pub fn words(text: Str) -> List<Text> {
  plain(text).replace("-", " ").replace("_", " ").words().map(word => Text(word))
}

// Each typed word begins the word in the same place in the name.
pub fn begins(name: Str, typed: Str) -> Bool {
  (have, wanted) = (words(name), words(typed))
  0 < wanted.size <= have.size
    and List.filled_by(wanted.size, i => have[i].starts_with(wanted[i])).all(is_begun => is_begun)
}

// Whether `a` has to be offered before `b`, whatever their scores.
pub fn comes_ahead(a: Str, b: Str, typed: Str) -> Bool {
  if spelled(b) == spelled(typed) { return is_same_name(a, typed) }
  if spelled(a) == spelled(typed) { return true }
  if not begins(a, typed) or not begins(b, typed) { return begins(a, typed) }
  for i, word in words(typed) {
    (is_whole_in_a, is_whole_in_b) = (words(a)[i] == word, words(b)[i] == word)
    if is_whole_in_a != is_whole_in_b { return is_whole_in_a }
  }

  false
}
