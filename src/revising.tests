// Opens and changes orders with the real main.
import server/scenarios { read_file, write_file }
import ./fixtures { bracket_text }
import ./keys { backspace, ctrl_d, ctrl_s, down, end, escape, f5, home, left, right, up }
import ./machine { abc_part, messages, offered, open, ordered, part, press, printed, with_part }

test "the README's first example prints its order and its warning" with scenarios {
  with_part(() => {
    write_file("part.seams", bracket_text)
    app = open("")
    app.type_text("wf\rwb\rlug\r" + ctrl_d)
    expect app.wait_for_exit(1s) == 0
    expect messages(app) == ["seam-order: the order leaves out 3 of 6 seams"]
    expect app.stdout() == """
      1. web-front: as drawn, 200.000 mm long
        20 60 0
        220 60 0
      travel 10.000 mm by (0, 10, 0)
      2. web-back: reversed, 200.000 mm long
        220 70 0
        20 70 0
      travel 144.309 mm by (80, -5, 120)
      3. lug: as drawn, 40.000 mm long, needs a run-off tab
        100 65 120
        140 65 120
      Total travel 154.309 mm

      """
  })
}

test "an order is opened, and a seam is put into its middle" with scenarios {
  with_part(() => {
    write_file("job.order", " A\r\n\r\nc\r\nRIB  1\r\n")
    app = open()
    opened = press(app, "")
    expect opened.contains("Total travel 120.499 mm") and not opened.contains("unsaved")
    expect ordered(press(app, left + left)).starts_with("1. a as drawn > next seam goes here 2. c ")
    expect press(app, "b").contains("Next: b, reversed, travel 10.000 mm")

    app.type_text("\r" + ctrl_d)
    expect app.wait_for_exit(1s) == 0
    expect printed(app)
      == "1. a: as drawn 2. b: reversed 3. c: as drawn 4. rib 1: reversed Total travel 30.000 mm"
    expect read_file("job.order") == "a\nb\nc\nrib 1\n"
  })
}

test "an order file can have any line endings, and is saved with LF" with scenarios {
  with_part(() => {
    write_file("job.order", "b\ra\r\nc\n")
    app = open()
    expect ordered(press(app, "")).starts_with("1. b as drawn 2. a reversed 3. c as drawn Total")

    app.type_text(ctrl_d)
    expect app.wait_for_exit(1s) == 0 and read_file("job.order") == "b\na\nc\n"
  })
}

test "a Turkish name is opened in either case, and is saved as drawn" with scenarios {
  with_part(() => {
    write_file("part.seams", "seam DİKİŞ 1\n0 0\n9 0\nseam DİKİŞ 10\n0 5\n9 5\n")
    write_file("job.order", "dikiş 1\n")
    app = open()
    app.type_text(ctrl_d)
    expect app.wait_for_exit(1s) == 0 and read_file("job.order") == "DİKİŞ 1\n"
    expect printed(app) == "1. DİKİŞ 1: as drawn Total travel 0.000 mm"
  })
}

test "an order is changed at its start without --order" with scenarios {
  with_part(() => {
    app = open("")
    expect ordered(press(app, "a\rb\rc\r" + home + left + backspace))
      == "> next seam goes here 1. a as drawn 2. b reversed 3. c as drawn Total travel 20.000 mm"
    expect offered(press(app, "c")).join(" ") == "c is already number 3 in the order."

    _ = press(app, escape)
    expect ordered(press(app, right + backspace))
      == "> next seam goes here 1. b as drawn 2. c reversed Total travel 10.000 mm"
    expect ordered(press(app, end + "a\r"))
      == "1. b as drawn 2. c reversed 3. a as drawn Total travel 30.000 mm"

    screen = press(app, ctrl_s)
    expect screen.contains("To save, start with --order FILE.") and not screen.contains("unsaved")
    expect not press(app, each("b", left, up, f5)).contains("To save")

    app.type_text(ctrl_d)
    expect app.wait_for_exit(1s) == 0 and scenarios.count_files_containing("b\nc\n") == 0
  })
}

test "moving the insertion point keeps the highlighted match" with scenarios {
  with_part(() => {
    write_file("part.seams", abc_part)
    app = open("")
    app.type_text("a\r" + down + home + "\r" + ctrl_d)
    expect app.wait_for_exit(1s) == 0
    expect app.stdout() == """
      1. c: as drawn, 100.000 mm long
        0 20 0
        100 20 0
      travel 20.000 mm by (0, -20, 0)
      2. a: reversed, 100.000 mm long
        100 0 0
        0 0 0
      Total travel 20.000 mm

      """
  })
}

test "directions and travel come from today's drawing" with scenarios {
  with_part(() => {
    write_file("job.order", "a\nc\n")
    write_file("part.seams", part.replace("100 0\n", "100 0 corner\n") + "seam e\n0 40\n100 40\n")
    screen = press(open(), "")
    expect ordered(screen) == "1. a reversed 2. c as drawn Total travel 20.000 mm"
    expect offered(screen) == ["b", "rib 1", "e"]
  })
}

fn refusal(file: Str) -> Text {
  result = scenarios.run_command("part.seams --order {file}")
  expect result.exit_code == 1 and result.stdout.is_empty()
  result.stderr
}

test "every bad line is listed, and the file is untouched" with scenarios {
  with_part(() => {
    names = "a\nrib 7\nrib 1\nr1\nRIB 1\n"
    write_file("job.order", names)
    expect refusal("job.order") == """
      seam-order: job.order: line 2: the drawing has no seam named rib 7
      seam-order: job.order: line 4: the drawing has no seam named r1
      seam-order: job.order: line 5: rib 1 is already on line 3

      """
    expect read_file("job.order") == names
  })
}

test "the drawing is refused as its own order" with scenarios {
  with_part(() => {
    expect refusal("part.seams").lines()[0]
      == "seam-order: part.seams: line 1: the drawing has no seam named seam a"
    expect read_file("part.seams") == part
  })
}

test "a file that can't be read isn't taken for an empty order" with scenarios {
  with_part(() => {
    write_file("folder/latin.order", [u8(0xf4), '\n'])
    file = each("folder", "folder/latin.order", "part.seams/job.order")
    message = refusal(file)
    expect message.starts_with("seam-order: {file}") and message.lines().size == 1
  })
}
