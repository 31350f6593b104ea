// Compares whole sessions, from the drawing's text through the keys to the printed order, with a
// plain model that shares no code with the program.
import extra/term_ui as ui
import ./drawing
import ./picker { Picker }
import ./report
import ./view

// A small grid makes ties, closed seams and shared ends common.
type Coordinate = Int where -2 <= it <= 2
data Mark { x: Coordinate, y: Coordinate, is_corner: Bool }
type Marks = List<Mark> where 2 <= it.size <= 4

const names: [Str; 4] = ["rib", "rib 1", "rib 10", "web"]
type Which = Int where 0 <= it < 4
type Step = pick(Which) | remove
type Steps = List<Step> where it.size <= 12

data Laid { which: Which, path: List<Mark>, is_reversed: Bool }

fn micrometers(a: Mark, b: Mark) -> Int {
  squared = ((b.x - a.x).pow(2) + (b.y - a.y).pow(2)) * 1_000_000
  ((4 * squared).isqrt() + 1) / 2
}

fn in_millimeters(amount: Int) -> Text { "{amount / 1000}.{(amount % 1000).zero_pad(3)} mm" }

fn end_of(path: [Mark]) -> Mark { path[path.size - 1] }

fn stops_on_corner(path: [Mark]) -> Bool {
  path.any(mark => mark.is_corner and micrometers(mark, end_of(path)) == 0)
}

// Tries both directions, and keeps the first that's best for the crater and then for the travel.
fn lay(which: Which, marks: [Mark], earlier: [Laid]) -> Laid {
  ways = [
    Laid { which, path: marks, is_reversed: false },
    Laid { which, path: marks.reversed(), is_reversed: true },
  ]
  ways.min_by(way => {
    travel = if earlier.last() is some(last) {
      micrometers(end_of(last.path), way.path[0])
    } else {
      0
    }

    (stops_on_corner(way.path), travel)
  }) else panic("there are two ways")
}

fn expected_report(order: [Laid]) -> Text {
  var text = "", total = 0
  for index, laid in order {
    path = laid.path
    if index > 0 {
      (from, to) = (end_of(order[index - 1].path), path[0])
      total += micrometers(from, to)
      text.add(
        "travel {in_millimeters(micrometers(from, to))} by ({to.x - from.x}, {to.y - from.y}, 0)\n"
      )
    }

    var length = 0
    for i in 1..path.size { length += micrometers(path[i - 1], path[i]) }
    direction = if laid.is_reversed { "reversed" } else { "as drawn" }
    tab = if stops_on_corner(path) and stops_on_corner(path.reversed()) {
      ", needs a run-off tab"
    } else {
      ""
    }

    text.add("{index + 1}. {names[laid.which]}: {direction}, {in_millimeters(length)} long{tab}\n")
    for mark in path { text.add("  {mark.x} {mark.y} 0\n") }
  }

  text + "Total travel {in_millimeters(total)}\n"
}

fn drawing_text(seams: [Marks]) -> Text {
  var text = ""
  for which, marks in seams {
    text.add("seam {names[which]}\n")
    for mark in marks {
      text.add("{mark.x} {mark.y} {if mark.is_corner { "corner" } else { "" }}\n")
    }
  }

  text
}

fn goes_nowhere(marks: [Mark]) -> Bool { marks.all(mark => micrometers(mark, marks[0]) == 0) }

fn with_detour(marks: Marks) -> Marks {
  detour = Mark { x: if marks[0].x == 0 { 1 } else { 0 }, y: marks[0].y, is_corner: false }
  [marks[0], detour, marks[1]]
}

test "a session gives the order that the model does" (drawn: [Marks; 4], steps: Steps) {
  if drawn.any(marks => goes_nowhere(marks)) {
    expect drawing.parse(drawing_text(drawn)) fails drawing.Mistake { problem: :too_short, .. }
  }

  // Such seams are generated often, so they're given a detour and the session goes ahead.
  seams = drawn.map(marks => if goes_nowhere(marks) { with_detour(marks) } else { marks })

  var picker = Picker(drawing.parse(drawing_text(seams))), session = ui.Session.new((80, 24))
  var order = List<Laid>()
  for step in steps {
    match step {
      // Typing a used name could match another seam, and the model doesn't rank.
      :pick(which) if order.any(laid => laid.which == which) => continue
      :pick(which) => {
        session.send_keys("{names[which]}\r")
        order.push(lay(which, seams[which], order))
      }
      :remove => {
        session.send_keys("\x7f")
        _ = order.pop()
      }
    }
  }

  frame = session.render((edit provider) => with ui.View = edit provider { view.show(edit picker) })
  expected = expected_report(order)
  expect report.text(picker.order) == expected
  expect frame.text().contains(expected.lines().last() else panic("there's a total"))
}
