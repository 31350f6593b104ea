fn ranked(names: List<Text>, typed: Str) -> List<Text> {
  Index(names).rank(typed).map(position => names[position])
}

test "a name matches if it has the letters in order, and word starts rank higher" {
  expect ranked(["angle", "lug", "gusset-left"], "gl").first() == "gusset-left"
  expect ranked(["angle", "lug", "gusset-left"], "lg") == ["lug"]
  expect ranked(["angle", "lug"], "z").is_empty()
}

test "with nothing typed, the names are in the drawing's order" {
  expect ranked(["web-front", "lug", "boss"], each("", " ")) == ["web-front", "lug", "boss"]
}

test "case doesn't matter" {
  expect ranked(["lug", "Web"], each("web", "WEB", "wEb")) == ["Web"]
}

test "a name that's typed in full comes first" {
  names: List<Text> = [
    "rib 1 2", "rib 2 1", "rib 10", "rib 1", "a-b", "ab", "cote", "Côté", "İç", "ΟΔΟΣ", "οδοσ2",
    "Straße",
  ]
  for name in names { expect ranked(names, name).first() == name }
}

test "the offsets are those of the letters that matched" {
  expect matched_offsets("gusset-left", "GL") == [0, 7]
  expect matched_offsets("côté", "te") == [3, 4]
}

test "a name that's typed in full comes first with other spacing or accents" {
  expect ranked(["rib 1 2", "rib 2 1"], each("rib  2 1", " rib 2 1 ", "rïb 2 1"))[0] == "rib 2 1"
  expect ranked(["rib 1 2", "rib\u{a0}2 1"], "rib 2 1")[0] == "rib\u{a0}2 1"
  expect ranked(["Côté 1 2", "Côté 2 1"], each("cote 2 1", "côte 2 1"))[0] == "Côté 2 1"
}

test "of two names that differ by an accent, the one that was typed comes first" {
  names: List<Text> = each(["cote", "côté"], ["côté", "cote"])
  for name in names { expect ranked(names, name)[0] == name }
}
