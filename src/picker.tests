import ./fixtures { bracket }

fn Picker.offered(self) -> List<Text> { @matches.map(position => @seams[position].name) }

fn Picker.ordered(self) -> List<Text> { @order.welds.map(weld => weld.seam.name) }

test "the best match is appended, and isn't offered again until it's removed" {
  var picker = Picker(bracket())
  picker.search("web")
  expect picker.offered() == ["web-back", "web-front"]

  picker.append_selected()
  expect picker.ordered() == ["web-back"] and picker.typed == "" and picker.seams_left() == 5

  picker.search("web")
  expect picker.offered() == ["web-front"]

  picker.remove_last()
  expect picker.ordered().is_empty() and picker.offered() == ["web-back", "web-front"]
}

test "nothing is appended if nothing matches" {
  var picker = Picker(bracket())
  picker.search("zz")
  picker.append_selected()
  expect picker.ordered().is_empty() and picker.typed == "zz" and picker.preview() is none
}

test "the preview is the weld that's appended" {
  var picker = Picker(bracket())
  while picker.preview() is some(weld) {
    picker.append_selected()
    expect picker.order.welds.last() == weld
  }

  expect picker.seams_left() == 0
}

test "the selected match is appended, and the selection goes back to the top" {
  var picker = Picker(bracket())
  picker.search("gusset")
  picker.select(1)
  picker.append_selected()
  expect picker.ordered() == ["gusset-right"] and picker.selected == 0
}
