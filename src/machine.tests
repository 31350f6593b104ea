// Runs the real main on a simulated machine, and reads what it shows and prints.
import extra/tui
import server/scenarios { HostProcess, start_command }
import ./main

pub const abc_part = "seam a\n0 0\n100 0\nseam b\n0 10\n100 10\nseam c\n0 20\n100 20\n"
pub const part = abc_part + "seam rib 1\n0 30\n100 30 corner\n"

pub fn with_part(scene: fn()) {
  scenarios.run(main.main, autostart: false, files: [("part.seams", part)], scene)
}

pub fn open(options: Str = "--order job.order") -> HostProcess {
  app = start_command("part.seams {options}", has_piped_output: true, has_terminal: true)
  scenarios.wait(1s)
  app
}

// Returns the screen after these keys.
pub fn press(app: HostProcess, keys: Str) -> Text {
  app.type_text(keys)
  scenarios.wait(1s)
  var pane = tui.Pane.new(80, 24, 0)
  _ = pane.push(app.terminal_output().bytes)
  pane.frame(0).text()
}

// The lines in one of the screen's two panes.
pub fn pane(screen: Str, side: Int) -> List<Text> {
  screen.lines()
    .filter_map(line => line.split_text("│").get(1 + 2 * side).map(cell => Text(cell.trim())))
    .filter(line => not line.is_empty() and not line.starts_with("─"))
}

pub fn offered(screen: Str) -> List<Text> { pane(screen, 0).split_off(1) }

// The order on the screen, without its lengths, points and gaps.
pub fn ordered(screen: Str) -> Text {
  pane(screen, 1)
    .filter(line => not line.starts_with("travel") and not line.starts_with("("))
    .map(line => Text(line.cut(',').0))
    .join(" ")
}

// The printed order, without its points and gaps.
pub fn printed(app: HostProcess) -> Text {
  app.stdout()
    .lines()
    .filter(line => not line.starts_with("travel") and not line.starts_with(" "))
    .map(line => Text(line.cut(',').0))
    .join(" ")
}

// What the program wrote to the terminal after it had closed its screen.
pub fn messages(app: HostProcess) -> List<Text> {
  after = app.terminal_output().split_text("\x1b[?1049l").last() else panic("there's a last part")
  var pane = tui.Pane.new(200, 24, 0)
  _ = pane.push(after.bytes)
  pane.frame(0).text().lines().filter(line => not line.is_blank()).map(line => Text(line.trim()))
}
