import random
import ./fixtures { bracket, seams_named }

fn Picker.offered(self) -> List<Text> { @matches.map(position => @seams[position].name) }

test "the best match is inserted, and isn't offered again until it's removed" {
  var picker = Picker(bracket())
  picker.search("web")
  expect picker.offered() == ["web-back", "web-front"]

  picker.insert_selected()
  expect picker.order.names() == ["web-back"] and picker.typed == "" and picker.seams_left() == 5

  picker.search("web")
  expect picker.offered() == ["web-front"]

  picker.remove_previous()
  expect picker.order.names().is_empty() and picker.offered() == ["web-back", "web-front"]
}

test "nothing is inserted if nothing matches" {
  var picker = Picker(bracket())
  picker.search("zz")
  picker.insert_selected()
  expect picker.order.names().is_empty() and picker.typed == "zz" and picker.preview() is none
}

test "the preview is the weld that's inserted" {
  var picker = Picker(bracket())
  while picker.preview() is some(weld) {
    picker.insert_selected()
    expect picker.order.welds.last() == weld
  }

  expect picker.seams_left() == 0
}

test "the selected match is inserted, and the selection goes back to the top" {
  var picker = Picker(bracket())
  picker.search("gusset")
  picker.select(1)
  picker.insert_selected()
  expect picker.order.names() == ["gusset-right"] and picker.selected == 0
}

test "a full name and Enter insert that seam or nothing, among similar names" (seed: u64) {
  var rng = random.new(seed), names = List<Text>()
  words = ["e", "é", "ß", "e1", "1", "e\u{200b}"]
  for _ in 0..12 {
    names.push_unique(List.filled_by(rng.between(1, 2), _ => words[rng.below(6)]).join(" "))
  }

  var picker = Picker(seams_named(names))
  var expected = List<Text>()
  for _ in 0..20 {
    name = names[rng.below(names.size)]
    spellings = [
      copy name,
      name.upper_ascii().replace("é", "E\u{301}").replace("ß", "SS"),
      " {name.replace(" ", "\u{a0} ")} ",
    ]
    picker.search(spellings[rng.below(3)])
    picker.insert_selected()
    expected.push_unique(name)
    expect picker.order.names() == expected
  }
}
