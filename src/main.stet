// seam-order DRAWING [--order FILE]
//
// Lets a welding cell's programmer put a drawing's seams in order, and then saves and prints it.
import cli
import io
import screen_io { ScreenIo }
import system { unquoted_line }
import terminal
import extra/term_ui as ui
import ./drawing
import ./name_list
import ./names { have_different_names }
import ./order_file { OrderFile, why_not_saved }
import ./picker { Picker }
import ./report
import ./seam { Seam }
import ./view
import ./wording

// Picks the order in which a robot welds the seams in DRAWING, and prints it at Ctrl-D.
data Options {
  drawing: cli.File,
  order: cli.File?,  // start with the order in FILE, and save it there
}

Options is cli.Cli { drawing as "DRAWING", order as "--order FILE" }

// How long the program has to finish after a signal such as SIGTERM.
const time_to_stop = 5s

// Writes a line to standard error.
fn warn(message: LogLine) { Log.line("seam-order: {message}") }

// Returns the exit code for a failure, after saying what it was.
fn report_failure(message: LogLine) -> u8 {
  warn(message)
  1
}

// Returns none, after saying why, if there's an order file that can't be read or has bad lines.
fn starting_state(take seams: List<Seam>, order: cli.File?) -> view.State? {
  proved require have_different_names(seams)

  claim if result is some(state) and state.file is some(file) {
    not file.differs_from(state.picker.order)
  }

  named = order else return view.State { picker: Picker(seams) }
  (file, positions) = OrderFile.open(named.path(), seams) catch e {
    match e {
      io.Error(error) => warn(unquoted_line(error.unquoted()))
      name_list.BadLines(bad) => for line in bad.lines {
        warn(unquoted_line("{named.text()}: {line.message()}"))
      }
    }

    return none
  }

  view.State { picker: Picker(seams, positions), file }
}

fn run_on_screen(edit state: view.State) -> ui.Ending {
  // Standard output may be the file that the order is to go in.
  (ending, received) = terminal.take_over_output(() => {
    terminal.full_screen(time_to_stop, screen => with ScreenIo = screen.io() {
      ui.run(edit state, (edit draft, edit provider) => with ui.View = edit provider {
        view.show(edit draft)
      })
    })
  })

  // This takes effect when main returns.
  if received is some(signal) { Signals.exit_with_signal(signal) }
  ending
}

fn print_order(picker: Picker) -> u8 {
  claim if result == 0 { io.printed() == report.text(picker.order).bytes }

  // There's a warning for each one-way seam that runs backwards, one if seams are left out, and no
  // others.
  spec backwards = picker.order.welds.count(weld => weld.seam.is_one_way and weld.is_reversed)
  claim if result == 0 {
    Log.line.calls.size == backwards + if picker.seams_left() > 0 { 1 } else { 0 }
  }

  // These come first, since a print that fails or is stopped may still have put out such a seam.
  for weld in picker.order.welds {
    if weld.is_against_one_way() {
      warn(unquoted_line("{weld.seam.name} is welded {wording.one_way_flag}"))
    }
  }

  io.write_stdout(report.text(picker.order)) catch e {
    return report_failure("can't print the order: {e}")
  }

  left = picker.seams_left()
  if left > 0 {
    warn("the order leaves out {left} of {picker.seams.size} seams")
  }

  0
}

// The order is printed even if it can't be saved, so that the work isn't lost.
fn finish(edit state: view.State) -> u8 {
  claim print_order called
  claim if result == 0 {
    print_order returned 0 and ((old state).file is none or OrderFile.save returned _)
  }

  claim before OrderFile.save(_, order, replaces_changes) {
    identical(order, old state.picker.order) and not replaces_changes
  }

  claim before print_order(picker) { identical(picker, old state.picker) }

  var save_code: u8 = 0
  if edit state.file is some(file) {
    file.save(state.picker.order) catch e {
      save_code = report_failure("can't save the order: {unquoted_line(why_not_saved(e))}")
    }
  }

  max(save_code, print_order(state.picker))
}

fn main() -> u8 {
  // An abandoned order is never printed, and a finished one is printed if the exit code is 0.
  claim before report.text(_) { run_on_screen returned :quit }
  claim if result == 0 {
    after run_on_screen(_) returned :quit { print_order returned 0 }
      and after run_on_screen(_) returned :quit { finish returned 0 }
  }

  // Nothing is written but by a save, and there's none after Ctrl-C or a signal.
  claim never uses files except [files.read, OrderFile.save]
  claim never uses OrderFile.save except [run_on_screen, finish]
  claim before finish(_) { run_on_screen returned :quit }

  // Apart from --help, there's no other way to succeed.
  claim if result == 0 { print_order returned 0 or cli.report called }

  options = cli.read<Options>("seam-order") catch e { return cli.report(e) }
  text = io.read_text(options.drawing.path()) catch e { return report_failure("{e}") }
  seams = drawing.parse(text) catch mistake {
    return report_failure("line {mistake.line_number}: {mistake.problem.message}")
  }

  var state = starting_state(seams, options.order) else return 1
  ending = run_on_screen(edit state) catch e {
    return report_failure("can't use the terminal: {e}")
  }

  match ending {
    :quit => finish(edit state)
    :interrupted => 130  // as a shell reports Ctrl-C
  }
}
