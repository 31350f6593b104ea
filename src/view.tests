import random
import ./fixtures { bracket, seams_named, seams_of }
import ./keys {
  backspace, ctrl_h, ctrl_u, down, end, escape, home, left, page_down, page_up, right, tab, up,
}
import ./screen { Screen }

fn order_after(keys: Str) -> List<Text> {
  var screen = Screen(bracket())
  _ = screen.press(keys)
  screen.ordered()
}

test "the screen shows the matches, the order, its travel and its tabs" {
  var screen = Screen(bracket(), (80, 19))
  expect screen.press("wf\rwb\rlug\rg").text() == """
    ╭ Seams: 3 left ───────────╮╭ Order ───────────────────────────────────────────╮
    │ g                        ││ 1. web-front                                     │
    │ ──────────────────────── ││    as drawn, 200.000 mm long                     │
    │ gusset-left              ││    (20, 60, 0) → (220, 60, 0)                    │
    │ gusset-right             ││ travel 10.000 mm by (0, 10, 0)                   │
    │                          ││ 2. web-back                                      │
    │                          ││    reversed, 200.000 mm long                     │
    │                          ││    (220, 70, 0) → (20, 70, 0)                    │
    │                          ││ travel 144.309 mm by (80, -5, 120)               │
    │                          ││ 3. lug                                           │
    │                          ││    as drawn, 40.000 mm long                      │
    │                          ││    (100, 65, 120) → (140, 65, 120)               │
    │                          ││    needs a run-off tab                           │
    │                          ││ ──────────────────────────────────────────────── │
    │                          ││ Total travel 154.309 mm                          │
    ╰──────────────────────────╯╰──────────────────────────────────────────────────╯
    Next: gusset-left, reversed, travel 89.582 mm
    Enter insert  Backspace delete letter  PgUp/PgDn scroll  Ctrl-D finish
    Left/Right/Home/End move in the letters  Ctrl-S save
    """
}

test "the letters that matched are lit" {
  var screen = Screen(bracket())
  runs = screen.press("gl").runs().flat_map(row => row)
  lit_runs = runs.filter(run => run.style.color == lit.color)
  expect lit_runs.map(run => run.text) == ["g", "l"]
}

test "Enter inserts the best match, or the one that the arrows chose" {
  expect order_after("lug\rgr\r") == ["lug", "gusset-right"]
  expect order_after("gus{down}\r") == ["gusset-right"]
  expect order_after("{down}{down}web\r") == ["web-back"]
}

test "Enter can't insert a seam twice, or one that doesn't match" {
  expect order_after("boss\rboss\r") == ["boss"]
  expect order_after("zz\r").is_empty()
  expect order_after("\r".repeat(9)).size == 6
}

fn screen_with_ribs() -> Screen {
  Screen(seams_of("seam base, 0 0, 9 0, seam rib 1, 1 0, 1 9, seam rib 10, 2 0, 2 9"), (80, 14))
}

// The seams are drawn in this order, and in another run backwards.
fn screen_with(names: [Text]) -> Screen {
  Screen(seams_named(if each(false, true) { names.reversed() } else { copy names }))
}

fn picked(names: [Text], typed: Str) -> List<Text> {
  var screen = screen_with(names)
  _ = screen.press("{typed}\r")
  screen.ordered()
}

test "typing the start of a name inserts that seam" {
  expect picked(["rib 1 left", "rib 1 right"], each("rib 1 r", "rib 1 ri")) == ["rib 1 right"]
  expect picked(["bracket top", "bracket bottom"], "bracket b") == ["bracket bottom"]
  expect picked(["frame-back", "frame-front"], "FRAME F") == ["frame-front"]
}

test "a typed space stands for an underscore, but a typed hyphen has to be in the name" {
  names: List<Text> = ["rib_1_left", "rib_1_right"]
  expect picked(names, each("rib 1 r", "rib_1_r")) == ["rib_1_right"]
  expect picked(names, "rib-1-r").is_empty()
}

test "a typed word goes with the name's word in the same place" {
  pass = each(1, 2)
  expect picked(["rib 1 pass 2", "rib 2 pass 1", "rib 2 pass 2"], "rib 2 p {pass}")
    == ["rib 2 pass {pass}"]
}

test "a word that's typed whole beats one that's only begun, going from the left" {
  expect picked(["rib 1 bottom", "rib 10 top"], each("rib 1", "rib 1 ")) == ["rib 1 bottom"]
  expect picked(["rib-1-bottom", "rib-10-top"], "rib-1") == ["rib-1-bottom"]
  expect picked(["rib 1 right", "rib 10 r"], "rib 1 r") == ["rib 1 right"]
}

test "the starts of a name's words are lit, and other matches are still on offer" {
  var screen = screen_with(["rib 1 left", "rib 1 right"])
  frame = screen.press("rib 1 r")
  lit_runs = frame.runs()[3].filter(run => run.style.color == lit.color)
  expect lit_runs.map(run => run.text) == ["rib", "1", "r"]
  expect frame.text().lines()[3].contains("rib 1 right")
  expect frame.text().lines()[4].contains("rib 1 left")
}

test "a name that's typed again inserts nothing, and can be typed on" {
  var screen = screen_with_ribs()
  shown = screen.press("base\rrib 1\rRIB  1").text()
  expect screen.press("\r").text() == shown and screen.ordered() == ["base", "rib 1"]
  expect shown == """
    ╭ Seams: 1 left ───────────╮╭ Order ───────────────────────────────────────────╮
    │ RIB  1                   ││ 1. base                                          │
    │ ──────────────────────── ││    as drawn, 9.000 mm long                       │
    │ rib 1 is already number  ││    (0, 0, 0) → (9, 0, 0)                         │
    │ 2 in the order.          ││ travel 8.000 mm by (-8, 0, 0)                    │
    │                          ││ 2. rib 1                                         │
    │                          ││    as drawn, 9.000 mm long                       │
    │                          ││    (1, 0, 0) → (1, 9, 0)                         │
    │                          ││ ──────────────────────────────────────────────── │
    │                          ││ Total travel 8.000 mm                            │
    ╰──────────────────────────╯╰──────────────────────────────────────────────────╯

    Enter insert  Backspace delete letter  PgUp/PgDn scroll  Ctrl-D finish
    Left/Right/Home/End move in the letters  Ctrl-S save
    """

  _ = screen.press("0\r")
  expect screen.ordered() == ["base", "rib 1", "rib 10"]
  expect screen.press("base").text().contains("base is already number 1")
}

test "a used Turkish name that's typed in its other case inserts nothing" {
  (word, typed) = each(("DİKİŞ", "dikiş 1"), ("IŞIK", "ışık 1"))
  var screen = screen_with(["{word} 1", "{word} 10"])
  shown = screen.press("{typed}\r{typed}\r").text()
  expect screen.ordered() == ["{word} 1"]
  expect shown.contains("{word} 1 is already") and shown.contains("1 in the order.")
}

test "a name can be typed again once it's removed, and part of one matches as usual" {
  var screen = screen_with_ribs()
  _ = screen.press("rib 1\r{backspace}rib 1\r")
  expect screen.ordered() == ["rib 1"]

  _ = screen.press("r1\r")
  expect screen.ordered() == ["rib 1", "rib 10"]
}

test "Backspace removes the seam before the insertion point, unless there's a letter to delete" {
  key = each(backspace, ctrl_h)
  expect order_after("lug\rboss\r{key}") == ["lug"]
  expect order_after("lug\rbx{key}oss\r") == ["lug", "boss"]
  expect order_after("lug\rb{key}") == ["lug"]
  expect order_after("lug\r{key}{key}lug\r") == ["lug"]
}

test "Esc clears the letters" {
  var screen = Screen(bracket())
  expect screen.press("zz").text().contains("No seam that's left")
  expect screen.press(escape).text().contains("web-front") and screen.state.picker.typed == ""
}

test "the preview follows the highlighted match" {
  var screen = Screen(bracket())
  expect screen.press("").text().contains("Next: web-front, as drawn\n")
  expect screen.press(down).text().contains("Next: web-back, reversed\n")
  expect screen.press("lug").text().contains("Next: lug, as drawn, needs a run-off tab\n")
}

test "`one-way` follows the direction, even where a corner has reversed it" {
  seams = seams_of("seam riser, oneway, 0 0, 0 9 corner, seam lug, oneway, 5 0 corner, 0 9")
  var screen = Screen(seams)
  expect screen.press("").text().contains("Next: riser, reversed, one-way\n")

  shown = screen.press("\r").text()
  expect shown.contains("reversed, one-way, 9.000 mm long")
  expect shown.contains("Next: lug, as drawn, one-way, needs a run-off tab, travel 5.000 mm\n")
}

test "a reversed one-way seam's warning looks like a run-off tab's" {
  seams = seams_of("seam riser, oneway, 0 0, 0 9 corner, seam lug, 5 0 corner, 0 9")
  var screen = Screen(seams)
  runs = screen.press("\r\r").runs().flat_map(row => row)
  expect runs.filter(run => run.style == warning).map(run => run.text.trim_end())
    == ["against its one-way direction", "needs a run-off tab"]
}

test "a long order scrolls, and a change brings its end back into view" {
  var screen = Screen(bracket(), (80, 12))
  expect screen.press("\r".repeat(5)).text().contains("5. lug")
  expect screen.press(page_up.repeat(3)).text().contains("1. web-front")
  expect screen.press(page_down.repeat(3)).text().contains("5. lug")
  expect screen.press(page_up.repeat(3) + "\r").text().contains("6. boss")
  expect screen.press(page_up.repeat(3) + backspace).text().contains("5. lug")
}

test "paging skips no row, even on a short screen" {
  var screen = Screen(bracket(), (80, each(8..15)))
  var seen = screen.press("\r".repeat(6)).text()
  for _ in 0..24 { seen.add(screen.press(page_up).text()) }
  expect seen.contains(wording.tab_flag) and bracket().all(seam => seen.contains(". {seam.name}"))
}

type Choices = List<u8> where it.size <= 40

test "whatever is pressed, each seam is either in the order or on offer" (choices: Choices) {
  keys = [
    "\r",
    "\r",
    backspace,
    down,
    up,
    page_up,
    tab,
    ctrl_u,
    "g",
    "e",
    " ",
    "é",
    left,
    right,
    home,
    end,
  ]
  var screen = Screen(bracket())
  for choice in choices { _ = screen.press(keys[choice % keys.size]) }
  _ = screen.press(escape)

  offered = screen.state.picker.matches.map(position => screen.state.picker.seams[position].name)
  expect (screen.ordered() + offered).sorted() == bracket().map(seam => seam.name).sorted()
}

test "a screen of any size can be drawn" (columns: u8, rows: u8) {
  var screen = Screen(bracket(), (Int(columns), Int(rows)))
  _ = screen.press("wf\rlug\rg")
}

fn check_scrolling(seed: u64) {
  var rng = random.new(seed)

  // Long names wrap, in the order and on the line for the next seam.
  part = List.filled_by(12, i => "seam {i}{" long".repeat(rng.below(20))}, 0 {i}, 9 {i}").join(",")
  var screen = Screen(seams_of(part), (80, rng.between(9, 30)))
  _ = screen.press("\r".repeat(6))

  keys = ["\r", "\r", backspace, left, left, right, home, end, page_up, page_down]
  for _ in 0..20 {
    before = (screen.state.picker.insertion_point, screen.ordered())
    shown = screen.press(keys[rng.below(keys.size)]).text()
    if (screen.state.picker.insertion_point, screen.ordered()) != before {
      is_at_end = screen.state.picker.insertion_point == screen.ordered().size
      expect shown.contains("> next seam goes here") != is_at_end
    }
  }
}

test "the insertion point is in view after it moves or the order changes" (seed: u64) {
  check_scrolling(seed)
}

test "the insertion point stays in view when a longer preview shortens the list" {
  check_scrolling(14094500168820943016)
}

test "the seam before the insertion point is in view with it" {
  var screen = Screen(bracket(), (80, 15))
  shown = screen.press("\r".repeat(6) + each(left.repeat(3), home + right.repeat(3))).text()
  expect shown.contains("3. gusset-left") and shown.contains("> next seam goes here")
}

test "the screen shows the insertion point, and the next seam's travel from there" {
  var screen = Screen(bracket(), (80, 16))
  expect screen.press("wf\rlug\r{left}").text() == """
    ╭ Seams: 4 left ───────────╮╭ Order ───────────────────────────────────────────╮
    │ Type part of a name      ││ 1. web-front                                     │
    │ ──────────────────────── ││    as drawn, 200.000 mm long                     │
    │ web-back                 ││    (20, 60, 0) → (220, 60, 0)                    │
    │ gusset-left              ││ > next seam goes here                            │
    │ gusset-right             ││ travel 144.309 mm by (-80, 5, 120)               │
    │ boss                     ││ 2. lug                                           │
    │                          ││    reversed, 40.000 mm long                      │
    │                          ││    (140, 65, 120) → (100, 65, 120)               │
    │                          ││    needs a run-off tab                           │
    │                          ││ ──────────────────────────────────────────────── │
    │                          ││ Total travel 144.309 mm                          │
    ╰──────────────────────────╯╰──────────────────────────────────────────────────╯
    Next: web-back, reversed, travel 10.000 mm
    Enter insert  Backspace remove previous seam  PgUp/PgDn scroll  Ctrl-D finish
    Left/Right/Home/End move the insertion point  Ctrl-S save
    """
}

test "with letters typed, Left, Right, Home and End move in the letters" {
  var screen = Screen(bracket())
  _ = screen.press("wf\rwb\r{left}us{home}g{right}{right}{left}s{end}e")
  expect screen.state.picker.typed == "gusse" and screen.state.picker.insertion_point == 1
}
