// These tests run the real main on a fake terminal. `run_as_written` is there because the program
// would rightly keep running if the key or the signal that ends it were lost.
import sockets { FakeSignals }
import system { FakeDisk, FakeEnv, FakeLog, FakeStdin, FakeStdout }
import unix { FakeTerminal }
import ./keys { ctrl_c, ctrl_d }

const part = "seam web\n0 0\n100 0 corner\nseam lug\n30 40 corner\n30 90 corner\n"

fn disk_with_part() -> FakeDisk {
  var disk = FakeDisk.new()
  disk.files["part.seams"] = copy part.bytes
  disk
}

with Env = FakeEnv { vars: Map(), arguments: ["part.seams"] },
  Fs, Disk = disk_with_part(),
  Log = FakeLog.new(),
  Signals = FakeSignals.new(),
  Stdin = FakeStdin { input: [], stays_open: true },
  Stdout, Console = FakeStdout.new(),
  Terminal = FakeTerminal.new()

test "seams are picked until Ctrl-D, and the terminal is put back" {
  run_as_written()
  Stdin.after(1s, "w\rl\r")
  Stdin.after(2s, ctrl_d)
  expect main() == 0 and Terminal.mode is :normal
  expect Stdout.out.contains("100.000 mm long") and Stdout.out.contains("Total travel 50.000 mm")
  expect Stdout.out.ends_with("  30 40 0\n  30 90 0\nTotal travel 50.000 mm\n")
    and Log.lines.is_empty()
}

test "an unfinished order is printed with a warning" {
  run_as_written()
  Stdin.after(1s, "w\r{ctrl_d}")
  expect main() == 0 and Log.lines == ["seam-order: the order leaves out 1 of 2 seams"]
  expect Stdout.out.contains("1. web: reversed")
}

test "Ctrl-C isn't a success, and prints no order" {
  run_as_written()
  Stdin.after(1s, "w\r{ctrl_c}")
  expect main() == 130 and not Stdout.out.contains("1. web:")
}

test "the terminal is put back after SIGTERM" {
  run_as_written()
  Signals.after(1s, :term)
  _ = main()
  expect Terminal.mode is :normal and Signals.exit_signal == :term
}

test "a signal discards the order" {
  run_as_written()
  signal = each(unix.SignalKind.term, :hup)
  Stdin.after(1s, "w\r")
  Signals.after(2s, signal)
  expect main() != 0 and Signals.exit_signal == signal
  expect Stdout.out.contains("100.000 mm long") and not Stdout.out.contains("1. web:")
}

test "an order that can't be printed isn't a success" {
  var picker = Picker(drawing.parse(part))
  picker.insert_selected()
  Stdout.lost = true
  expect print_order(picker) == 1
  expect Log.lines.size == 1 and Log.lines[0].starts_with("seam-order: can't print the order: ")
}

test "each one-way seam that's reversed is named, even if the print then fails" {
  seams = drawing.parse(
    "seam rib 1\noneway\n0 0\n9 0 corner\nseam web\n0 5\n9 0\nseam up\noneway\n9 0\n9 9\n"
      + "seam rib 2\noneway\n0 9\n9 0\nseam unused\noneway\n0 7\n9 0\n"
  )
  Stdout.lost = each(false, true)
  expect print_order(Picker(seams, [3, 1, 2, 0])) == if Stdout.lost { 1 } else { 0 }
  expect Log.lines.size == 3
    and Log.lines[..2] == [
      "seam-order: rib 2 is welded against its one-way direction",
      "seam-order: rib 1 is welded against its one-way direction",
    ]
}

test "a wrong command line exits with 2" {
  Env.arguments = each([], ["part.seams", "other.seams"], ["--fast", "part.seams"])
  expect main() == 2 and Stdout.out.is_empty()
}

test "a drawing that isn't UTF-8 is refused" {
  Fs.files["part.seams"] = concat(["seam c", [u8(0xf4)], "te\n0 0\n1 1\n"])
  expect main() == 1 and Log.lines.any(line => line.contains("UTF-8")) and Stdout.out.is_empty()
}

test "a mistake in the drawing is reported with its line" {
  run_as_written()
  Fs.files["part.seams"] = copy "seam web\n0 0\n1 1\nseam web\n".bytes
  expect main() == 1 and Log.lines == ["seam-order: line 4: an earlier seam has this name"]
}

test "a drawing with a Turkish name in both its cases is refused" {
  run_as_written()
  Fs.files["part.seams"] = copy "seam dikiş 1\n0 0\n1 1\nseam DİKİŞ 1\n2 2\n3 3\n".bytes
  Stdin.after(1s, ctrl_c)
  expect main() == 1 and Log.lines == ["seam-order: line 4: an earlier seam has this name"]
}

test "a misplaced or misspelled `oneway` is reported with its line" {
  not_a_line = "expected `seam NAME`, `oneway`, or a point as `X Y [Z] [corner]`"
  (text, message) = each(
    ("oneway\nseam a\n0 0\n100 0\n", "line 1: expected `seam NAME` before `oneway`"),
    ("seam a\noneway up\n0 0\n100 0\n", "line 2: {not_a_line}"),
    ("seam a\n0 0\n100 0 oneway\n", "line 3: {not_a_line}"),
    ("seam a\n0 0\nOneway\n100 0\n", "line 3: {not_a_line}"),
  )
  Fs.files["part.seams"] = copy text.bytes
  expect main() == 1 and Log.lines == ["seam-order: {message}"] and Stdout.out.is_empty()
}

test "a missing drawing is reported" {
  _ = Fs.files.swap_remove("part.seams")
  expect main() == 1 and Log.lines.any(line => line.contains("no such file"))
}

test "the lack of a terminal is reported" {
  Terminal.attached = false
  expect main() == 1 and Log.lines.any(line => line.contains("can't use the terminal"))
}
