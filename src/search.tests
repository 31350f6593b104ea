import random
import ./spelling { begins, comes_ahead, matches, plain, random_letters, spelled, words }

fn ranked(names: List<Text>, typed: Str) -> List<Text> {
  Index(names).rank(typed).map(position => names[position])
}

test "a name matches if it has the letters in order, and word starts rank higher" {
  expect ranked(["angle", "lug", "gusset-left"], "gl").first() == "gusset-left"
  expect ranked(["angle", "lug", "gusset-left"], "lg") == ["lug"]
  expect ranked(["angle", "lug"], "z").is_empty()
}

test "with nothing typed, the names are in the drawing's order" {
  expect ranked(["web-front", "lug", "boss"], each("", " ")) == ["web-front", "lug", "boss"]
}

test "a name matches in any case" {
  expect ranked(["lug", "Web"], each("web", "WEB", "wEb")) == ["Web"]
}

test "a name that's typed in full comes first" {
  names: List<Text> = [
    "rib 1 2", "rib 2 1", "rib 10", "rib 1", "a-b", "ab", "cote", "Côté", "İç", "ΟΔΟΣ", "οδοσ2",
    "Straße",
  ]
  for name in names { expect ranked(names, name).first() == name }
}

test "the offsets are those of the letters that matched" {
  expect matched_offsets("gusset-left", "GL") == [0, 7]
  expect matched_offsets("côté", "te") == [3, 4]
}

test "a name that's typed in full comes first with other spacing or accents" {
  expect ranked(["rib 1 2", "rib 2 1"], each("rib  2 1", " rib 2 1 ", "rïb 2 1"))[0] == "rib 2 1"
  expect ranked(["rib 1 2", "rib\u{a0}2 1"], "rib 2 1")[0] == "rib\u{a0}2 1"
  expect ranked(["Côté 1 2", "Côté 2 1"], each("cote 2 1", "côte 2 1"))[0] == "Côté 2 1"
}

test "of two names that differ by an accent, the one that was typed comes first" {
  names: List<Text> = each(["cote", "côté"], ["côté", "cote"])
  for name in names { expect ranked(names, name)[0] == name }
}

// No two of these are the same even without their accents.
fn random_names(edit rng: random.Rng, count: Int) -> List<Text> {
  var names = List<Text>(), seen = Set.of<Text>([""])
  while names.size < count {
    name = random_letters(edit rng, 7).words().list().join(" ")
    if seen.add(spelled(name)) { names.push(name) }
  }

  names
}

test "the matches are the names that have the letters, each once and the best first" (seed: u64) {
  // The library switches to other code at 256 names.
  var rng = random.new(seed)
  names = random_names(edit rng, each(20, 300))
  typed = random_letters(edit rng, 4)
  found = ranked(names, typed)
  expect found.sorted() == names.filter(name => matches(name, typed)).sorted()

  in_full = found.count(name => spelled(name) == spelled(typed))
  expect found[..in_full].all(name => spelled(name) == spelled(typed))

  begun = found[in_full..].count(name => begins(name, typed))
  expect found[in_full..in_full + begun].all(name => begins(name, typed))

  scores = found[in_full + begun..].map(name => fuzzy.query(plain(typed)).score(name))
  expect scores.reversed().map(score => score else panic("it matched")).is_sorted()
}

test "any name comes first when it's typed in full, however it's written" (seed: u64) {
  var rng = random.new(seed)
  names = random_names(edit rng, 40)
  index = Index(names)
  for position, name in names {
    for typed in [copy name, plain(name), name.upper_ascii(), name.replace(" ", "  ") + " "] {
      expect index.rank(typed).first() == position
    }
  }
}

test "any name that a drawing can have comes first when it's typed in full" (
  written: Text,
  other: Text,
) {
  name = written.words().list().join(" ")
  if name_key(name).is_empty() or name.chars.any(char => char.is_unsafe_to_print()) { return }
  if name_key(other) == name_key(name) { return }
  expect ranked([other, name + "2", name], name).first() == name
}

test "letters that begin a name beat the same ones scattered in it" (seed: u64) {
  var rng = random.new(seed)
  letters = random_letters(edit rng, 4).replace(" ", "a").replace("-", "b")
  scattered = "z" + plain(letters).char_list().map(char => "{char}z").join("")
  leading = letters + "z".repeat(scattered.size)
  expect ranked([scattered, leading], letters) == [leading, scattered]
}

test "the lit letters spell what was typed, and no more" (seed: u64) {
  var rng = random.new(seed)
  typed = random_letters(edit rng, 4)
  for name in random_names(edit rng, 20) {
    offsets = matched_offsets(name, typed)
    expect offsets.is_sorted() and Set.of(offsets).size == offsets.size
    if not matches(name, typed) {
      expect offsets.is_empty()
      continue
    }

    lit = plain(offsets.map(offset => "{name[offset..].char_list()[0]}").join(""))
    if begins(name, typed) {
      expect lit == words(typed).join("")
      continue
    }

    // Two words may share a letter.
    wanted = plain(typed).replace(" ", "")
    expect matches(lit, typed) and lit.size <= wanted.size
    expect lit.bytes.all(letter => wanted.has(letter))
  }
}

test "case doesn't matter where a letter's capital is two letters" {
  expect ranked(["Stossblech 1", "Stoß 1"], each("STOSS 1", "stoss 1", "stoß 1"))[0] == "Stoß 1"
  expect ranked(["Stoßblech 1", "STOSS 1"], "stoß 1")[0] == "STOSS 1"
  expect ranked(["Steg", "T-Stoß"], "OSS") == ["T-Stoß"]
  expect matched_offsets("Fuß 1", "USS1") == [1, 2, 5]
}

// Every letter that has another case, or another way to be encoded with its accents.
fn variable_letters() -> List<Text> {
  var found = List<Text>()
  for code in 0..0x20000 {
    char = Char.of(u32(code)) else continue
    text = "{char}"
    if unicode.is_letter(char) and spellings_of(text).any(other => other != text) {
      found.push(text)
    }
  }

  found
}

fn spellings_of(text: Str) -> [Text; 4] {
  [unicode.upper(text), unicode.lower(text), unicode.fold_full(text), unicode.nfd(text)]
}

test "any letter is found and lit in each of its spellings, and the other way around" {
  var missed = List<Text>()
  for letter in variable_letters() {
    for other in spellings_of(letter) {
      for (written, typed) in [(letter[..], other[..]), (other[..], letter[..])] {
        name = "1{written}2"
        if ranked([name], "1{typed}2").is_empty() or not matched_offsets(name, "1{typed}2").has(1) {
          missed.push("{written} by {typed}")
        }
      }
    }
  }

  expect missed.is_empty()
}

test "a capital inside a name ranks as the start of a word" {
  expect ranked(["webfront1", "WebFront2"], "wf")[0] == "WebFront2"
  expect ranked(["ребролев1", "РеброЛев2"], "рл")[0] == "РеброЛев2"
}

test "any kind of space separates the typed words" {
  for code in 0..0x10000 {
    space = Char.of(u32(code)) else continue
    if not space.is_space() { continue }

    expect ranked(["rib\u{a0}10", "rib 1"], "rib{space}1") == ["rib 1", "rib\u{a0}10"]
    expect ranked(["web", "lug"], "{space}") == ["web", "lug"]
    expect matched_offsets("rib 1", "1{space}r") == [0, 4]
  }
}

test "every name that's typed in full but for its accents beats the other matches" {
  names: List<Text> = ["côté 1 2", "côte 2 1", "côté 2 1"]
  expect ranked(names, "cote 2 1") == ["côte 2 1", "côté 2 1", "côté 1 2"]
  expect ranked(names, "côté 2 1") == ["côté 2 1", "côte 2 1", "côté 1 2"]
}

test "a name that's only an accent isn't taken as typed when nothing is" {
  expect ranked(["web", "\u{301}"], "") == ["web", "\u{301}"]
}

// These are short and have few letters, so many differ only in their accents or their words' order.
fn similar_names(edit rng: random.Rng) -> List<Text> {
  words = ["e", "é", "è", "b", "eb", "éb"]
  var names: List<Text> = ["\u{301}"]
  for _ in 0..30 {
    names.push_unique(List.filled_by(rng.between(1, 3), _ => words[rng.below(6)]).join(" "))
  }

  rng.shuffle(edit names)
  names
}

test "among similar names, the typed one is first, and next those with other accents" (seed: u64) {
  var rng = random.new(seed)
  names = similar_names(edit rng)
  expect ranked(names, "") == names

  for typed in names.filter(name => name != "\u{301}") {
    found = ranked(names, typed)
    alike = names.filter(name => plain(name.replace("è", "e")) == plain(typed.replace("è", "e")))
    expect found[0] == typed and found[..alike.size].sorted() == alike.sorted()
  }
}

// The words begin one another, and a dot or a slash doesn't end one.
fn random_words(edit rng: random.Rng, most: Int) -> Text {
  pool = ["b", "B", "bé", "BE", "be\u{301}a", "aB", "1", "1", "11", "1.b", "b/1"]
  gaps = [" ", " ", " ", "-", "_", " - "]
  var text = if rng.chance(0.1) { "_" } else { "" }
  for index in 0..rng.between(1, most) {
    if index > 0 { text.add(gaps[rng.below(gaps.size)]) }
    text.add(pool[rng.below(pool.size)])
  }

  if rng.chance(0.1) { text + "-" } else { text }
}

fn worded_names(edit rng: random.Rng) -> List<Text> {
  var names = List<Text>(), seen = Set<Text>()
  for _ in 0..60 {
    name = random_words(edit rng, 4)
    if seen.add(name_key(name)) { names.push(name) }
  }

  names
}

test "names that the typed words begin come ahead, and ties go by the scores" (seed: u64) {
  var rng = random.new(seed)
  names = worded_names(edit rng)
  typed = random_words(edit rng, 3)
  by_score = fuzzy.query(plain(typed)).best_match_indexes(names, names.size).map(at => names[at])
  var expected = copy by_score
  expected.sort_with((a, b) => a != b and comes_ahead(a, b, typed))
  expect ranked(names, typed) == expected
}

// Returns each word's lit letters, with a star for each of the others.
fn lit_words(name: Str, typed: Str) -> List<Text> {
  offsets = matched_offsets(name, typed)
  var shown = ""
  for (offset, char) in unicode.char_indices(name) {
    letter = plain("{char}").replace("\u{301}", "")
    if char is ' ' | '-' | '_' {
      shown.add(if offsets.has(offset) { "!" } else { " " })
    } else {
      shown.add(if offsets.has(offset) { letter } else { "*".repeat(letter.size) })
    }
  }

  shown.words().map(word => Text(word))
}

test "in a name that the typed words begin, just the starts of those words are lit" (seed: u64) {
  var rng = random.new(seed)
  typed = random_words(edit rng, 2)
  for name in worded_names(edit rng).filter(name => matches(name, typed) and begins(name, typed)) {
    var expected = List<Text>()
    for i, word in words(name) {
      expected.push((words(typed).get(i) else "").pad_end(word.size, '*'))
    }

    expect lit_words(name, typed) == expected
  }
}

test "the start of a word is found and lit in any script, however it's encoded" {
  (word, start) = each(("Stoß", "STOS"), ("йод", "Й"), ("한글", "한"), ("がわ", "が"), ("ᾳβ", "ΑΙ"))
  gap = each(" ", "\u{a0}", "_", "\u{2011}", " \u{301}")
  first = each(unicode.nfc(word), unicode.nfd(word))
  name = "{first}{gap}{first}"
  expect ranked(["{word} x", name], "{start} {start}") == [name, "{word} x"]

  offsets = matched_offsets(name, "{start} {start}")
  (before, after) = (offsets[..offsets.size / 2], offsets[offsets.size / 2..])
  expect before[0] == 0 and after == before.map(offset => offset + first.size + gap.size)
}

test "any letter makes the same name in each of its spellings" {
  var missed = List<Text>()
  for letter in variable_letters() {
    index = Index(["1{letter}2"])
    for other in spellings_of(letter) {
      if index.find("1{other}2") is none { missed.push("{letter} by {other}") }
    }
  }

  expect missed == []
}

// Each list has the ways to write one letter. The last two have a dot above that does count.
fn dotted_letters() -> List<List<Text>> {
  var letters = ["", "\u{301}", "\u{323}", "\u{328}"].map(accent => {
    ["I", "ı", "İ", "i", "i\u{307}"].flat_map(letter => {
      [unicode.nfc(letter + accent), unicode.nfd(letter + accent)]
    })
  })

  letters.extend([["z", "Z"], ["ż", "Ż", "z\u{307}"], ["ş\u{307}", "Ş\u{307}"]])
  letters
}

type DottedLetter = Int where 0 <= it < 7
type DottedName = List<DottedLetter> where 1 <= it.size <= 3

test "I, ı, İ and i are one letter, and other accents still tell names apart" (
  drawn: DottedName,
  wanted: DottedName,
  seed: u64,
) {
  var rng = random.new(seed)
  letters = dotted_letters()
  written = [drawn, drawn, wanted, wanted].map(name => {
    name.map(letter => letters[letter][rng.below(letters[letter].size)]).join("")
  })

  index = Index([written[0]])
  expect index.find(written[1]) == 0
  expect (index.find(written[2]) == 0) == (drawn == wanted)
  expect index.rank(written[2]) == Index([written[1]]).rank(written[3])
  expect matched_offsets(written[0], written[2]) == matched_offsets(written[0], written[3])
}
