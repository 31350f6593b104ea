// Saves orders with the real main, while disks fail and others change the file.
import random
import server/scenarios { HostProcess, read_file, read_file_bytes, write_file }
import ./keys {
  backspace, ctrl_c, ctrl_d, ctrl_s, down, end, escape, f5, home, left, page_up, right, tab,
}
import ./machine { abc_part, messages, open, ordered, part, press, printed, with_part }

test "an order is saved, changed, abandoned and reopened" with scenarios {
  with_part(() => {
    app = open()
    expect not press(app, "").contains("unsaved")
    expect press(app, "a\rc\r").contains("unsaved") and read_file("job.order") is none
    expect not press(app, ctrl_s).contains("unsaved")
    expect press(app, "b\r").contains("unsaved")
    expect not press(app, backspace).contains("unsaved")

    app.type_text("b\r" + ctrl_c)
    expect app.wait_for_exit(1s) == 130 and app.stdout().is_empty()
    expect read_file("job.order") == "a\nc\n"

    again = open()
    again.type_text(ctrl_d)
    expect again.wait_for_exit(1s) == 0
    expect printed(again) == "1. a: as drawn 2. c: reversed Total travel 20.000 mm"
    expect again.terminal_output().contains("the order leaves out 2 of 4 seams")
  })
}

test "Ctrl-D makes a missing file even for an empty order" with scenarios {
  with_part(() => {
    write_file("part.seams", abc_part)
    app = open()
    app.type_text(ctrl_d)
    expect app.wait_for_exit(1s) == 0 and app.stdout() == "Total travel 0.000 mm\n"
    expect messages(app) == ["seam-order: the order leaves out 3 of 3 seams"]
    expect read_file("job.order") == ""
  })
}

test "Ctrl-C doesn't make a missing file" with scenarios {
  with_part(() => {
    app = open()
    app.type_text("a\r" + ctrl_c)
    expect app.wait_for_exit(1s) == 130 and app.stdout().is_empty() and messages(app).is_empty()
    expect read_file("job.order") is none
  })
}

test "the same seams in another sequence are unsaved, until they're put back" with scenarios {
  with_part(() => {
    write_file("job.order", "a\nb\n")
    app = open()
    expect not press(app, home + right + end).contains("unsaved")
    expect press(app, backspace + home + "b\r").contains("unsaved")
    expect not press(app, backspace + end + "b\r").contains("unsaved")
  })
}

test "saving leaves the letters and the insertion point" with scenarios {
  with_part(() => {
    write_file("job.order", "A\r\nC")
    app = open()
    expect press(app, left + "ri") == press(app, ctrl_s) and read_file("job.order") == "a\nc\n"

    _ = press(app, "\r" + ctrl_s)
    expect read_file("job.order") == "a\nrib 1\nc\n"
  })
}

test "a signal leaves the file as it was last saved" with scenarios {
  with_part(() => {
    app = open()
    _ = press(app, "a\r" + ctrl_s + "b\r")
    app.signal(each(:term, :hup, :int, :kill))
    expect app.wait_for_exit(10s) is not none and read_file("job.order") == "a\n"
  })
}

test "a save that fails says why, and can be tried again" with scenarios {
  with_part(() => {
    app = open("--order new/job.order")
    failed = press(app, "a\r" + ctrl_s)
    expect failed.contains("Can't save: new/job.order: no such file or folder")
    expect failed.contains("unsaved") and not failed.contains("Another Ctrl-S")

    next = press(app, "b")
    expect not next.contains("Can't save") and next.contains("unsaved")

    write_file("new/other", "")
    saved = press(app, ctrl_s)
    expect not saved.contains("Can't save") and not saved.contains("unsaved")
    expect read_file("new/job.order") == "a\n"
  })
}

test "Ctrl-D still prints an order that it can't save" with scenarios {
  with_part(() => {
    app = open("--order new/job.order")
    app.type_text("a\r" + ctrl_s + ctrl_d)
    expect app.wait_for_exit(1s) == 1 and printed(app) == "1. a: as drawn Total travel 0.000 mm"
    expect app.terminal_output()
      .contains("seam-order: can't save the order: new/job.order: no such file or folder")
  })
}

test "Ctrl-D saves an order that it can't print" with scenarios {
  with_part(() => {
    app = open()
    app.close_output()
    app.type_text("a\r" + ctrl_d)
    expect app.wait_for_exit(1s) == 1 and read_file("job.order") == "a\n"
  })
}

test "a name like a comment is saved, and so is an empty order" with scenarios {
  with_part(() => {
    write_file("part.seams", part + "seam #3\n0 50\n100 50\n")
    app = open()
    app.type_text("#3\r" + ctrl_d)
    expect app.wait_for_exit(1s) == 0 and read_file("job.order") == "#3\n"

    again = open()
    expect ordered(press(again, "")) == "1. #3 as drawn Total travel 0.000 mm"
    again.type_text(backspace + ctrl_d)
    expect again.wait_for_exit(1s) == 0 and read_file("job.order") == ""
  })
}

// Opens an order file that has `a`, and then changes it from elsewhere.
fn open_and_change() -> HostProcess {
  write_file("job.order", "a\n")
  app = open()
  write_file("job.order", "c\nb\na\n")
  app
}

test "Ctrl-D leaves a file that has changed, and still prints" with scenarios {
  with_part(() => {
    app = open_and_change()
    app.type_text(each("", ctrl_s) + ctrl_d)
    expect app.wait_for_exit(1s) == 1 and printed(app) == "1. a: as drawn Total travel 0.000 mm"
    expect messages(app)[0] == "seam-order: can't save the order: job.order: the file has changed"
    expect read_file("job.order") == "c\nb\na\n"
  })
}

test "a file has changed even if it now has just what would be saved" with scenarios {
  with_part(() => {
    write_file("job.order", "a\n")
    app = open()
    write_file("job.order", "a\nb\n")
    app.type_text("b\r" + ctrl_d)
    expect app.wait_for_exit(1s) == 1
    expect messages(app)[0] == "seam-order: can't save the order: job.order: the file has changed"
    expect printed(app) == "1. a: as drawn 2. b: reversed Total travel 10.000 mm"
  })
}

test "a file that was deleted is written again" with scenarios {
  with_part(() => {
    app = open_and_change()
    scenarios.remove_file("job.order")
    app.type_text(ctrl_d)
    expect app.wait_for_exit(1s) == 0 and read_file("job.order") == "a\n"
  })
}

test "Ctrl-S only replaces a changed file as the very next key after a refusal" with scenarios {
  with_part(() => {
    app = open_and_change()
    for keys in ["b\r" + ctrl_s, left + ctrl_s] {
      screen = press(app, keys)
      expect screen.contains("Can't save: job.order: the file has changed")
      expect screen.contains("Another Ctrl-S will replace the file.") and screen.contains("unsaved")
      expect read_file("job.order") == "c\nb\na\n"
    }

    saved = press(app, ctrl_s)
    expect not saved.contains("Can't save") and not saved.contains("unsaved")
    expect read_file("job.order") == "a\nb\n"

    app.type_text(end + "c\r" + ctrl_d)
    expect app.wait_for_exit(1s) == 0 and read_file("job.order") == "a\nb\nc\n"
  })
}

test "the second Ctrl-S replaces a file that has changed again, but only once" with scenarios {
  with_part(() => {
    app = open_and_change()
    _ = press(app, ctrl_s)
    write_file("job.order", "b\n")
    expect not press(app, ctrl_s).contains("Can't save") and read_file("job.order") == "a\n"

    write_file("job.order", "c\n")
    expect press(app, ctrl_s).contains("has changed") and read_file("job.order") == "c\n"
  })
}

test "an order can be saved to /dev/null again and again" with scenarios {
  with_part(() => {
    app = open("--order /dev/null")
    app.type_text("a\r" + ctrl_s + ctrl_d)
    expect app.wait_for_exit(1s) == 0
  })
}

// The first four can be opened, and two of those differ only in how they're written.
fn random_contents(edit rng: random.Rng, kinds: Int) -> List<u8>? {
  match rng.below(kinds) {
    0 => none
    1 => copy "".bytes
    2 => copy "a\n".bytes
    3 => copy "A\r\n".bytes
    4 => copy "b\n".bytes
    else => concat([[u8(0xf4)], "\n"])
  }
}

fn put_order_file(contents: List<u8>?) {
  if contents is some(bytes) {
    write_file("job.order", bytes)
  } else {
    scenarios.remove_file("job.order")
  }
}

test "a save never replaces someone else's change unless it's told to" (seed: u64) with scenarios {
  with_part(() => {
    var rng = random.new(seed), was_just_refused = false
    var on_disk = random_contents(edit rng, 4)
    var known = copy on_disk, has_a = on_disk is some(bytes) and not bytes.is_empty()
    put_order_file(on_disk)
    app = open()
    for step in 0..=12 {
      order = if has_a { "a\n" } else { "" }
      is_safe = on_disk is none or on_disk == known
      match if step == 12 { -1 } else { rng.below(7) } {
        -1 => {
          app.type_text(ctrl_d)
          expect app.wait_for_exit(1s) == if is_safe { 0 } else { 1 }
          if is_safe { on_disk = copy order.bytes }
        }
        0..=1 => {
          on_disk = random_contents(edit rng, 6)
          put_order_file(on_disk)
        }
        2..=4 => {
          was_just_refused = not is_safe and not was_just_refused
          screen = press(app, ctrl_s)
          expect screen.contains("Can't save") == was_just_refused
          expect screen.contains("Another Ctrl-S") == was_just_refused
          if not was_just_refused { (on_disk, known) = (copy order.bytes, copy order.bytes) }
        }
        5 => {
          _ = press(app, if has_a { backspace } else { "a\r" })
          (has_a, was_just_refused) = (not has_a, false)
        }
        else => {
          other_keys = [right, escape, down, page_up, f5, tab]
          expect not press(app, other_keys[rng.below(other_keys.size)]).contains("Another Ctrl-S")
          was_just_refused = false
        }
      }

      expect read_file_bytes("job.order") == on_disk
    }
  })
}

test "whatever fails, the file has all of the old order or all of the new" with scenarios {
  with_part(() => {
    (before, after) = ("rib 1\nc\n", "b\nrib 1\nc\na\n")
    write_file("job.order", before)
    app = open()
    _ = press(app, "a\r" + home + "b\r")

    keys = each(ctrl_s + ctrl_c, ctrl_d)
    code = simulate(() => {
      app.type_text(keys)
      app.wait_for_exit(1m)
    })

    scenarios.power_loss()
    expect read_file("job.order") == after or (read_file("job.order") == before and code != 0)
    expect read_file("part.seams") == part
  })
}

test "of two programs that save at once, one is refused and the other's order is kept"
    with scenarios {
  with_part(() => {
    if each(false, true) { write_file("job.order", "") }
    (first, second) = (open(), open())
    _ = press(first, "a\rb\rc\r")
    _ = press(second, "rib 1\r")
    codes = simulate(only: [], () => {
      first.type_text(ctrl_d)
      second.type_text(ctrl_d)
      (first.wait_for_exit(1m), second.wait_for_exit(1m))
    })

    expect codes is (some(0), some(1)) | (some(1), some(0))
    expect read_file("job.order") == if codes.0 == 0 { "a\nb\nc\n" } else { "rib 1\n" }
  })
}
