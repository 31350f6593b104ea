// One-way seams and their warnings, with the real main.
import server/scenarios { read_file, write_file }
import ./keys { ctrl_d, home }
import ./machine { messages, open, ordered, pane, press, with_part }

const one_way_part = "seam a\n0 0\n100 0\nseam b\noneway\n0 10\n100 10\nseam c\n0 20\n100 20\n"

const one_way_order = """
  1. a: as drawn, 100.000 mm long
    0 0 0
    100 0 0
  travel 100.499 mm by (-100, 10, 0)
  2. b: as drawn, 100.000 mm long
    0 10 0
    100 10 0
  travel 10.000 mm by (0, 10, 0)
  3. c: reversed, 100.000 mm long
    100 20 0
    0 20 0
  Total travel 110.499 mm

  """

test "a one-way seam runs as drawn, wherever its line is" with scenarios {
  with_part(() => {
    lines = each(
      "oneway\n0 10\n100 10\n",
      "0 10\noneway\n100 10\n",
      "0 10\n100 10\noneway\n",
      "oneway\n0 10\noneway\n100 10\noneway\n",
    )
    write_file("part.seams", "seam a\n0 0\n100 0\nseam b\n{lines}seam c\n0 20\n100 20\n")
    app = open("")
    expect press(app, "a\rb").contains("Next: b, as drawn, one-way, travel 100.499 mm")
    expect pane(press(app, "\r"), 1)[4..6] == ["2. b", "as drawn, one-way, 100.000 mm long"]

    app.type_text("c\r" + ctrl_d)
    expect app.wait_for_exit(1s) == 0 and app.stdout() == one_way_order
  })
}

test "a reopened one-way seam isn't turned round by a seam that's put before it" with scenarios {
  with_part(() => {
    write_file("part.seams", one_way_part)
    write_file("job.order", "b\nc\n")
    app = open()
    expect ordered(press(app, "")) == "1. b as drawn 2. c reversed Total travel 10.000 mm"

    app.type_text(home + "a\r" + ctrl_d)
    expect app.wait_for_exit(1s) == 0 and app.stdout() == one_way_order
    expect read_file("job.order") == "a\nb\nc\n"
  })
}

test "whether a saved seam is one-way comes from today's drawing" with scenarios {
  with_part(() => {
    write_file("part.seams", one_way_part)
    write_file("job.order", "a\nb\nc\n")
    app = open()
    app.type_text(ctrl_d)
    expect app.wait_for_exit(1s) == 0 and app.stdout() == one_way_order

    write_file("part.seams", one_way_part.replace("oneway\n", ""))
    screen = press(open(), "")
    expect ordered(screen) == "1. a as drawn 2. b reversed 3. c as drawn Total travel 20.000 mm"
    expect not screen.contains("one-way")
  })
}

const riser_part = "seam top\n0 5 200\n100 5 200 corner\nseam riser\noneway\n100 5 0\n100 5 200\n"

test "a one-way seam that a corner reverses has a warning in all three places" with scenarios {
  with_part(() => {
    write_file("part.seams", riser_part)
    app = open("")
    expect pane(press(app, "riser\rtop\r"), 1)[..5] == [
      "1. riser",
      "reversed, one-way, 200.000 mm long",
      "(100, 5, 200) → (100, 5, 0)",
      "against its one-way direction",
      "travel 200.000 mm by (0, 0, 200)",
    ]

    app.type_text(ctrl_d)
    expect app.wait_for_exit(1s) == 0
    expect messages(app) == ["seam-order: riser is welded against its one-way direction"]
    expect app.stdout() == """
      1. riser: reversed, 200.000 mm long, against its one-way direction
        100 5 200
        100 5 0
      travel 200.000 mm by (0, 0, 200)
      2. top: reversed, 100.000 mm long
        100 5 200
        0 5 200
      Total travel 200.000 mm

      """
  })
}

test "a one-way warning comes after a failed save, and before the seams left out" with scenarios {
  with_part(() => {
    write_file("part.seams", riser_part)
    app = open("--order new/job.order")
    app.type_text("riser\r" + ctrl_d)
    expect app.wait_for_exit(1s) == 1
    expect app.stdout().lines()[0]
      == "1. riser: reversed, 200.000 mm long, against its one-way direction"
    expect messages(app) == [
      "seam-order: can't save the order: new/job.order: no such file or folder",
      "seam-order: riser is welded against its one-way direction",
      "seam-order: the order leaves out 1 of 2 seams",
    ]
  })
}

test "a one-way seam with a corner at each end runs as drawn, and only needs a tab" with scenarios {
  with_part(() => {
    write_file("part.seams", riser_part.replace("100 5 0\n", "100 5 0 corner\n"))
    app = open("")
    expect not press(app, "riser\rtop\r").contains("against")

    app.type_text(ctrl_d)
    expect app.wait_for_exit(1s) == 0 and messages(app).is_empty()
    expect app.stdout().lines()[0] == "1. riser: as drawn, 200.000 mm long, needs a run-off tab"
  })
}
