// What the screen shows, and what each key does.
import extra/term_ui as ui
import ./seam { Seam }

pub fn show(seams: [Seam]) {
  ui.panel(
    "Seams",
    () => ui.scroll_list(
      "seams",
      seams.size,
      row => ui.label("{seams[row].name}  {seams[row].length} mm"),
    ),
  )
  if ui.is_pressed(:char('d'), mods: :ctrl, help: "finish") { ui.quit() }
  ui.key_help()
}
