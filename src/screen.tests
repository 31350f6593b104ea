// Runs the view with no terminal.
import extra/term_ui as ui
import extra/tui
import ./fixtures { seams_of }
import ./picker { Picker }
import ./report
import ./seam { Seam }
import ./view

pub type Screen { pub readonly state: view.State, session: ui.Session }

// It starts with an empty order and no order file. `size` is the columns and the rows.
pub fn Screen.new(take seams: List<Seam>, size: (Int, Int) = (80, 24)) -> Screen {
  Screen { state: view.State { picker: Picker(seams) }, session: ui.Session.new(size) }
}

// Returns what's shown after these keys.
pub fn Screen.press(edit self, keys: Str) -> tui.Frame {
  @session.send_keys(keys)
  @session.render((edit provider) => with ui.View = edit provider { view.show(edit @state) })
}

pub fn Screen.ordered(self) -> List<Text> { @state.picker.order.names() }

// The order that Ctrl-D would print.
pub fn Screen.printed(self) -> Text { report.text(@state.picker.order) }

// Takes a drawing as `seams_of` does.
pub fn printed_after(lines: Str, keys: Str) -> Text {
  var screen = Screen(seams_of(lines))
  _ = screen.press(keys)
  screen.printed()
}
