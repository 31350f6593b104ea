// Opens, changes and saves orders with the real main, on a simulated machine.
import random
import extra/tui
import server/scenarios { HostProcess, read_file, read_file_bytes, start_command, write_file }
import ./keys {
  backspace, ctrl_c, ctrl_d, ctrl_s, down, end, escape, f5, home, left, page_up, right, tab, up,
}
import ./main

const part = "seam a\n0 0\n100 0\nseam b\n0 10\n100 10\nseam c\n0 20\n100 20\n"
  + "seam rib 1\n0 30\n100 30 corner\n"

fn with_part(scene: fn()) {
  scenarios.run(main.main, autostart: false, files: [("part.seams", part)], scene)
}

fn open(options: Str = "--order job.order") -> HostProcess {
  app = start_command("part.seams {options}", has_piped_output: true, has_terminal: true)
  scenarios.wait(1s)
  app
}

// Returns the screen after these keys.
fn press(app: HostProcess, keys: Str) -> Text {
  app.type_text(keys)
  scenarios.wait(1s)
  var pane = tui.Pane.new(80, 24, 0)
  _ = pane.push(app.terminal_output().bytes)
  pane.frame(0).text()
}

// The lines in one of the screen's two panes.
fn pane(screen: Str, side: Int) -> List<Text> {
  screen.lines()
    .filter_map(line => line.split_text("│").get(1 + 2 * side).map(cell => Text(cell.trim())))
    .filter(line => not line.is_empty() and not line.starts_with("─"))
}

fn offered(screen: Str) -> List<Text> { pane(screen, 0).split_off(1) }

// The order on the screen, without its lengths, points and gaps.
fn ordered(screen: Str) -> Text {
  pane(screen, 1)
    .filter(line => not line.starts_with("travel") and not line.starts_with("("))
    .map(line => Text(line.cut(',').0))
    .join(" ")
}

// The printed order, without its points and gaps.
fn printed(app: HostProcess) -> Text {
  app.stdout()
    .lines()
    .filter(line => not line.starts_with("travel") and not line.starts_with(" "))
    .map(line => Text(line.cut(',').0))
    .join(" ")
}

test "an order is opened, and a seam is put into its middle" with scenarios {
  with_part(() => {
    write_file("job.order", " A\r\n\r\nc\r\nRIB  1\r\n")
    app = open()
    opened = press(app, "")
    expect opened.contains("Total travel 120.499 mm") and not opened.contains("unsaved")
    expect ordered(press(app, left + left)).starts_with("1. a as drawn > next seam goes here 2. c ")
    expect press(app, "b").contains("Next: b, reversed, travel 10.000 mm")

    app.type_text("\r" + ctrl_d)
    expect app.wait_for_exit(1s) == 0
    expect printed(app)
      == "1. a: as drawn 2. b: reversed 3. c: as drawn 4. rib 1: reversed Total travel 30.000 mm"
    expect read_file("job.order") == "a\nb\nc\nrib 1\n"
  })
}

test "an order file can have any line endings, and is saved with LF" with scenarios {
  with_part(() => {
    write_file("job.order", "b\ra\r\nc\n")
    app = open()
    expect ordered(press(app, "")).starts_with("1. b as drawn 2. a reversed 3. c as drawn Total")

    app.type_text(ctrl_d)
    expect app.wait_for_exit(1s) == 0 and read_file("job.order") == "b\na\nc\n"
  })
}

test "a Turkish name is opened in either case, and is saved as drawn" with scenarios {
  with_part(() => {
    write_file("part.seams", "seam DİKİŞ 1\n0 0\n9 0\nseam DİKİŞ 10\n0 5\n9 5\n")
    write_file("job.order", "dikiş 1\n")
    app = open()
    app.type_text(ctrl_d)
    expect app.wait_for_exit(1s) == 0 and read_file("job.order") == "DİKİŞ 1\n"
    expect printed(app) == "1. DİKİŞ 1: as drawn Total travel 0.000 mm"
  })
}

test "an order is changed at its start without --order" with scenarios {
  with_part(() => {
    app = open("")
    expect ordered(press(app, "a\rb\rc\r" + home + left + backspace))
      == "> next seam goes here 1. a as drawn 2. b reversed 3. c as drawn Total travel 20.000 mm"
    expect offered(press(app, "c")).join(" ") == "c is already number 3 in the order."

    _ = press(app, escape)
    expect ordered(press(app, right + backspace))
      == "> next seam goes here 1. b as drawn 2. c reversed Total travel 10.000 mm"
    expect ordered(press(app, end + "a\r"))
      == "1. b as drawn 2. c reversed 3. a as drawn Total travel 30.000 mm"

    screen = press(app, ctrl_s)
    expect screen.contains("To save, start with --order FILE.") and not screen.contains("unsaved")
    expect not press(app, each("b", left, up, f5)).contains("To save")

    app.type_text(ctrl_d)
    expect app.wait_for_exit(1s) == 0 and scenarios.count_files_containing("b\nc\n") == 0
  })
}

test "directions and travel come from today's drawing" with scenarios {
  with_part(() => {
    write_file("job.order", "a\nc\n")
    write_file("part.seams", part.replace("100 0\n", "100 0 corner\n") + "seam e\n0 40\n100 40\n")
    screen = press(open(), "")
    expect ordered(screen) == "1. a reversed 2. c as drawn Total travel 20.000 mm"
    expect offered(screen) == ["b", "rib 1", "e"]
  })
}

const one_way_part = "seam a\n0 0\n100 0\nseam b\noneway\n0 10\n100 10\nseam c\n0 20\n100 20\n"

const one_way_order = """
  1. a: as drawn, 100.000 mm long
    0 0 0
    100 0 0
  travel 100.499 mm by (-100, 10, 0)
  2. b: as drawn, 100.000 mm long
    0 10 0
    100 10 0
  travel 10.000 mm by (0, 10, 0)
  3. c: reversed, 100.000 mm long
    100 20 0
    0 20 0
  Total travel 110.499 mm

  """

test "a one-way seam runs as drawn, wherever its line is" with scenarios {
  with_part(() => {
    lines = each(
      "oneway\n0 10\n100 10\n",
      "0 10\noneway\n100 10\n",
      "0 10\n100 10\noneway\n",
      "oneway\n0 10\noneway\n100 10\noneway\n",
    )
    write_file("part.seams", "seam a\n0 0\n100 0\nseam b\n{lines}seam c\n0 20\n100 20\n")
    app = open("")
    expect press(app, "a\rb").contains("Next: b, as drawn, one-way, travel 100.499 mm")
    expect pane(press(app, "\r"), 1)[4..6] == ["2. b", "as drawn, one-way, 100.000 mm long"]

    app.type_text("c\r" + ctrl_d)
    expect app.wait_for_exit(1s) == 0 and app.stdout() == one_way_order
  })
}

test "a reopened one-way seam isn't turned round by a seam that's put before it" with scenarios {
  with_part(() => {
    write_file("part.seams", one_way_part)
    write_file("job.order", "b\nc\n")
    app = open()
    expect ordered(press(app, "")) == "1. b as drawn 2. c reversed Total travel 10.000 mm"

    app.type_text(home + "a\r" + ctrl_d)
    expect app.wait_for_exit(1s) == 0 and app.stdout() == one_way_order
    expect read_file("job.order") == "a\nb\nc\n"
  })
}

test "whether a saved seam is one-way comes from today's drawing" with scenarios {
  with_part(() => {
    write_file("part.seams", one_way_part)
    write_file("job.order", "a\nb\nc\n")
    app = open()
    app.type_text(ctrl_d)
    expect app.wait_for_exit(1s) == 0 and app.stdout() == one_way_order

    write_file("part.seams", one_way_part.replace("oneway\n", ""))
    screen = press(open(), "")
    expect ordered(screen) == "1. a as drawn 2. b reversed 3. c as drawn Total travel 20.000 mm"
    expect not screen.contains("one-way")
  })
}

const riser_part = "seam top\n0 5 200\n100 5 200 corner\nseam riser\noneway\n100 5 0\n100 5 200\n"

// What the program wrote to the terminal after it had closed its screen.
fn messages(app: HostProcess) -> List<Text> {
  after = app.terminal_output().split_text("\x1b[?1049l").last() else panic("there's a last part")
  var pane = tui.Pane.new(200, 24, 0)
  _ = pane.push(after.bytes)
  pane.frame(0).text().lines().filter(line => not line.is_blank()).map(line => Text(line.trim()))
}

test "a one-way seam that a corner reverses has a warning in all three places" with scenarios {
  with_part(() => {
    write_file("part.seams", riser_part)
    app = open("")
    expect pane(press(app, "riser\rtop\r"), 1)[..5] == [
      "1. riser",
      "reversed, one-way, 200.000 mm long",
      "(100, 5, 200) → (100, 5, 0)",
      "against its one-way direction",
      "travel 200.000 mm by (0, 0, 200)",
    ]

    app.type_text(ctrl_d)
    expect app.wait_for_exit(1s) == 0
    expect messages(app) == ["seam-order: riser is welded against its one-way direction"]
    expect app.stdout() == """
      1. riser: reversed, 200.000 mm long, against its one-way direction
        100 5 200
        100 5 0
      travel 200.000 mm by (0, 0, 200)
      2. top: reversed, 100.000 mm long
        100 5 200
        0 5 200
      Total travel 200.000 mm

      """
  })
}

test "with a corner at each end, it runs as drawn and only needs a tab" with scenarios {
  with_part(() => {
    write_file("part.seams", riser_part.replace("100 5 0\n", "100 5 0 corner\n"))
    app = open("")
    expect not press(app, "riser\rtop\r").contains("against")

    app.type_text(ctrl_d)
    expect app.wait_for_exit(1s) == 0 and messages(app).is_empty()
    expect app.stdout().lines()[0] == "1. riser: as drawn, 200.000 mm long, needs a run-off tab"
  })
}

fn refusal(file: Str) -> Text {
  result = scenarios.run_command("part.seams --order {file}")
  expect result.exit_code == 1 and result.stdout.is_empty()
  result.stderr
}

test "every bad line is listed, and the file is untouched" with scenarios {
  with_part(() => {
    names = "a\nrib 7\nrib 1\nr1\nRIB 1\n"
    write_file("job.order", names)
    expect refusal("job.order") == """
      seam-order: job.order: line 2: the drawing has no seam named rib 7
      seam-order: job.order: line 4: the drawing has no seam named r1
      seam-order: job.order: line 5: rib 1 is already on line 3

      """
    expect read_file("job.order") == names
  })
}

test "the drawing is refused as its own order" with scenarios {
  with_part(() => {
    expect refusal("part.seams").lines()[0]
      == "seam-order: part.seams: line 1: the drawing has no seam named seam a"
    expect read_file("part.seams") == part
  })
}

test "a file that can't be read isn't taken for an empty order" with scenarios {
  with_part(() => {
    write_file("folder/latin.order", [u8(0xf4), '\n'])
    file = each("folder", "folder/latin.order", "part.seams/job.order")
    message = refusal(file)
    expect message.starts_with("seam-order: {file}") and message.lines().size == 1
  })
}

test "an order is saved, changed, abandoned and reopened" with scenarios {
  with_part(() => {
    app = open()
    expect not press(app, "").contains("unsaved")
    expect press(app, "a\rc\r").contains("unsaved") and read_file("job.order") is none
    expect not press(app, ctrl_s).contains("unsaved")
    expect press(app, "b\r").contains("unsaved")
    expect not press(app, backspace).contains("unsaved")

    app.type_text("b\r" + ctrl_c)
    expect app.wait_for_exit(1s) == 130 and app.stdout().is_empty()
    expect read_file("job.order") == "a\nc\n"

    again = open()
    again.type_text(ctrl_d)
    expect again.wait_for_exit(1s) == 0
    expect printed(again) == "1. a: as drawn 2. c: reversed Total travel 20.000 mm"
    expect again.terminal_output().contains("the order leaves out 2 of 4 seams")
  })
}

test "the same seams in another sequence are unsaved, until they're put back" with scenarios {
  with_part(() => {
    write_file("job.order", "a\nb\n")
    app = open()
    expect not press(app, home + right + end).contains("unsaved")
    expect press(app, backspace + home + "b\r").contains("unsaved")
    expect not press(app, backspace + end + "b\r").contains("unsaved")
  })
}

test "saving leaves the letters and the insertion point" with scenarios {
  with_part(() => {
    write_file("job.order", "A\r\nC")
    app = open()
    expect press(app, left + "ri") == press(app, ctrl_s) and read_file("job.order") == "a\nc\n"

    _ = press(app, "\r" + ctrl_s)
    expect read_file("job.order") == "a\nrib 1\nc\n"
  })
}

test "a signal leaves the file as it was last saved" with scenarios {
  with_part(() => {
    app = open()
    _ = press(app, "a\r" + ctrl_s + "b\r")
    app.signal(each(:term, :hup, :int, :kill))
    expect app.wait_for_exit(10s) is not none and read_file("job.order") == "a\n"
  })
}

test "a save that fails says why, and can be tried again" with scenarios {
  with_part(() => {
    app = open("--order new/job.order")
    failed = press(app, "a\r" + ctrl_s)
    expect failed.contains("Can't save: new/job.order: no such file or folder")
    expect failed.contains("unsaved") and not failed.contains("Another Ctrl-S")

    next = press(app, "b")
    expect not next.contains("Can't save") and next.contains("unsaved")

    write_file("new/other", "")
    saved = press(app, ctrl_s)
    expect not saved.contains("Can't save") and not saved.contains("unsaved")
    expect read_file("new/job.order") == "a\n"
  })
}

test "Ctrl-D still prints an order that it can't save" with scenarios {
  with_part(() => {
    app = open("--order new/job.order")
    app.type_text("a\r" + ctrl_s + ctrl_d)
    expect app.wait_for_exit(1s) == 1 and printed(app) == "1. a: as drawn Total travel 0.000 mm"
    expect app.terminal_output()
      .contains("seam-order: can't save the order: new/job.order: no such file or folder")
  })
}

test "Ctrl-D saves an order that it can't print" with scenarios {
  with_part(() => {
    app = open()
    app.close_output()
    app.type_text("a\r" + ctrl_d)
    expect app.wait_for_exit(1s) == 1 and read_file("job.order") == "a\n"
  })
}

test "a name like a comment is saved, and so is an empty order" with scenarios {
  with_part(() => {
    write_file("part.seams", part + "seam #3\n0 50\n100 50\n")
    app = open()
    app.type_text("#3\r" + ctrl_d)
    expect app.wait_for_exit(1s) == 0 and read_file("job.order") == "#3\n"

    again = open()
    expect ordered(press(again, "")) == "1. #3 as drawn Total travel 0.000 mm"
    again.type_text(backspace + ctrl_d)
    expect again.wait_for_exit(1s) == 0 and read_file("job.order") == ""
  })
}

// Opens an order file that has `a`, and then changes it from elsewhere.
fn open_and_change() -> HostProcess {
  write_file("job.order", "a\n")
  app = open()
  write_file("job.order", "c\nb\na\n")
  app
}

test "Ctrl-D leaves a file that has changed, and still prints" with scenarios {
  with_part(() => {
    app = open_and_change()
    app.type_text(each("", ctrl_s) + ctrl_d)
    expect app.wait_for_exit(1s) == 1 and printed(app) == "1. a: as drawn Total travel 0.000 mm"
    expect messages(app)[0] == "seam-order: can't save the order: job.order: the file has changed"
    expect read_file("job.order") == "c\nb\na\n"
  })
}

test "a file that was deleted is written again" with scenarios {
  with_part(() => {
    app = open_and_change()
    scenarios.remove_file("job.order")
    app.type_text(ctrl_d)
    expect app.wait_for_exit(1s) == 0 and read_file("job.order") == "a\n"
  })
}

test "Ctrl-S only replaces a changed file as the very next key after a refusal" with scenarios {
  with_part(() => {
    app = open_and_change()
    for keys in ["b\r" + ctrl_s, left + ctrl_s] {
      screen = press(app, keys)
      expect screen.contains("Can't save: job.order: the file has changed")
      expect screen.contains("Another Ctrl-S will replace the file.") and screen.contains("unsaved")
      expect read_file("job.order") == "c\nb\na\n"
    }

    saved = press(app, ctrl_s)
    expect not saved.contains("Can't save") and not saved.contains("unsaved")
    expect read_file("job.order") == "a\nb\n"

    app.type_text(end + "c\r" + ctrl_d)
    expect app.wait_for_exit(1s) == 0 and read_file("job.order") == "a\nb\nc\n"
  })
}

test "the second Ctrl-S replaces a file that has changed again, but only once" with scenarios {
  with_part(() => {
    app = open_and_change()
    _ = press(app, ctrl_s)
    write_file("job.order", "b\n")
    expect not press(app, ctrl_s).contains("Can't save") and read_file("job.order") == "a\n"

    write_file("job.order", "c\n")
    expect press(app, ctrl_s).contains("has changed") and read_file("job.order") == "c\n"
  })
}

test "an order can be saved to /dev/null again and again" with scenarios {
  with_part(() => {
    app = open("--order /dev/null")
    app.type_text("a\r" + ctrl_s + ctrl_d)
    expect app.wait_for_exit(1s) == 0
  })
}

// The first four can be opened, and two of those differ only in how they're written.
fn random_contents(edit rng: random.Rng, kinds: Int) -> List<u8>? {
  match rng.below(kinds) {
    0 => none
    1 => copy "".bytes
    2 => copy "a\n".bytes
    3 => copy "A\r\n".bytes
    4 => copy "b\n".bytes
    else => concat([[u8(0xf4)], "\n"])
  }
}

fn put_order_file(contents: List<u8>?) {
  if contents is some(bytes) {
    write_file("job.order", bytes)
  } else {
    scenarios.remove_file("job.order")
  }
}

test "a save never replaces someone else's change unless it's told to" (seed: u64) with scenarios {
  with_part(() => {
    var rng = random.new(seed), was_just_refused = false
    var on_disk = random_contents(edit rng, 4)
    var known = copy on_disk, has_a = on_disk is some(bytes) and not bytes.is_empty()
    put_order_file(on_disk)
    app = open()
    for step in 0..=12 {
      order = if has_a { "a\n" } else { "" }
      is_safe = on_disk is none or on_disk == known
      match if step == 12 { -1 } else { rng.below(7) } {
        -1 => {
          app.type_text(ctrl_d)
          expect app.wait_for_exit(1s) == if is_safe { 0 } else { 1 }
          if is_safe { on_disk = copy order.bytes }
        }
        0..=1 => {
          on_disk = random_contents(edit rng, 6)
          put_order_file(on_disk)
        }
        2..=4 => {
          was_just_refused = not is_safe and not was_just_refused
          screen = press(app, ctrl_s)
          expect screen.contains("Can't save") == was_just_refused
          expect screen.contains("Another Ctrl-S") == was_just_refused
          if not was_just_refused { (on_disk, known) = (copy order.bytes, copy order.bytes) }
        }
        5 => {
          _ = press(app, if has_a { backspace } else { "a\r" })
          (has_a, was_just_refused) = (not has_a, false)
        }
        else => {
          other_keys = [right, escape, down, page_up, f5, tab]
          expect not press(app, other_keys[rng.below(other_keys.size)]).contains("Another Ctrl-S")
          was_just_refused = false
        }
      }

      expect read_file_bytes("job.order") == on_disk
    }
  })
}

test "whatever fails, the file has all of the old order or all of the new" with scenarios {
  with_part(() => {
    (before, after) = ("rib 1\nc\n", "b\nrib 1\nc\na\n")
    write_file("job.order", before)
    app = open()
    _ = press(app, "a\r" + home + "b\r")

    keys = each(ctrl_s + ctrl_c, ctrl_d)
    code = simulate(() => {
      app.type_text(keys)
      app.wait_for_exit(1m)
    })

    scenarios.power_loss()
    expect read_file("job.order") == after or (read_file("job.order") == before and code != 0)
    expect read_file("part.seams") == part
  })
}

test "of two programs that save at once, one is refused and the other's order is kept"
    with scenarios {
  with_part(() => {
    if each(false, true) { write_file("job.order", "") }
    (first, second) = (open(), open())
    _ = press(first, "a\rb\rc\r")
    _ = press(second, "rib 1\r")
    codes = simulate(only: [], () => {
      first.type_text(ctrl_d)
      second.type_text(ctrl_d)
      (first.wait_for_exit(1m), second.wait_for_exit(1m))
    })

    expect codes is (some(0), some(1)) | (some(1), some(0))
    expect read_file("job.order") == if codes.0 == 0 { "a\nb\nc\n" } else { "rib 1\n" }
  })
}
