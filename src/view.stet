// What the screen shows, and what each key does.
import io
import extra/term_ui as ui
import extra/tui { Style, StyledRange }
import ./geometry { distance }
import ./order { Order, has_one_more }
import ./order_file { OrderFile, why_not_saved }
import ./picker { Picker }
import ./search
import ./wording

const lit = Style { color: :yellow, bold: true, underline: true }
const marker = Style { color: :green, bold: true }
const muted = Style { dim: true }
const warning = Style { color: :red, bold: true }

pub data State {
  picker: Picker,
  file: OrderFile? = none,
  // Why Ctrl-S didn't save, if it was the last key.
  refusal: Refusal? = none,
}

pub type Refusal = no_file | failed(io.Error)

// After a save is refused because the file has changed, another Ctrl-S replaces it.
fn offers_to_replace(refusal: Refusal?) -> Bool {
  refusal is some(:failed(error)) and error.reason is :changed
}

pub fn show(edit state: State) {
  // Only a key changes the order, saves it or finishes.
  claim never uses Order.insert except [handle_key]
  claim never uses Order.remove except [handle_key]
  claim never uses files except [handle_save_key]
  claim never uses ui.quit except [handle_key]
  claim if handle_key never called { identical(state.picker.order, old state.picker.order) }

  ui.intercept_keys(event => handle_save_key(edit state, event))
  edit picker = state.picker
  ui.intercept_keys(event => handle_key(edit picker, event))
  ui.row(() => {
    ui.panel("Seams: {picker.seams_left()} left", width: :percent(36), padding: (1, 0), () => {
      search_box(edit picker)
      ui.separator()
      match_list(edit picker)
    })

    is_unsaved = state.file is some(file) and file.differs_from(picker.order)
    title = if is_unsaved { "Order: unsaved" } else { "Order" }
    ui.panel(title, width: :fill, padding: (1, 0), () => order_list(picker))
  })

  if state.refusal is some(refusal) { ui.text(notice(refusal), style: warning) }
  if offers_to_replace(state.refusal) {
    ui.text("Another Ctrl-S will replace the file.", style: warning)
  }

  preview_line(picker)
  help_lines(picker)
}

// Sees every key first, since any of them clears the last refusal. Returns true for Ctrl-S.
fn handle_save_key(edit state: State, event: tui.Event) -> Bool {
  claim identical(state.picker, old state.picker)
  claim never uses files except [OrderFile.save]
  claim (OrderFile.save called)
    == (event is :key(:char('s'), :ctrl) and (old state).file is not none)
  claim before OrderFile.save(_, order) { identical(order, old state.picker.order) }

  // Someone else's change is only replaced by the very next key after a save was refused for it.
  claim before OrderFile.save(_, _, replaces_changes) {
    replaces_changes == offers_to_replace(old state.refusal)
  }

  claim offers_to_replace(state.refusal)
    == (OrderFile.save failed io.Error { reason: :changed, .. })

  replaces_changes = offers_to_replace(state.refusal)
  state.refusal = none
  if event is not :key(:char('s'), :ctrl) { return false }

  if edit state.file is some(file) {
    file.save(state.picker.order, replaces_changes) catch e { state.refusal = :failed(e) }
  } else {
    state.refusal = :no_file
  }

  true
}

fn notice(refusal: Refusal) -> Text {
  match refusal {
    :no_file => "To save, start with --order FILE."
    :failed(error) => "Can't save: {why_not_saved(error)}"
  }
}

// Takes the keys that the search box would otherwise get. Returns false for the rest.
fn handle_key(edit picker: Picker, event: tui.Event) -> Bool {
  spec before = (old picker).order.welds
  spec at = (old picker).insertion_point
  spec is_enter = event is :key(:enter, :plain)
  spec is_backspace = event is :key(:backspace, :plain) | :key(:char('h'), :ctrl)
  spec inserts = is_enter and not (old picker).matches.is_empty()
  spec removes = is_backspace and (old picker).typed.is_empty() and at > 0

  // Enter inserts the selected match, Backspace removes the seam before the insertion point unless
  // there's a letter to delete, and no other key changes the order.
  claim if inserts {
    has_one_more(before, picker.order.welds, at)
      and identical(
        picker.order.welds[at].seam,
        (old picker).seams[(old picker).matches[(old picker).selected]],
      )
  }

  claim if removes { has_one_more(picker.order.welds, before, at - 1) }
  claim if not inserts and not removes { identical(picker.order.welds, before) }

  // Only Ctrl-D finishes.
  claim (ui.quit called) == (event is :key(:char('d'), :ctrl))

  match event {
    // Some terminals send Backspace as Ctrl-H.
    :key(:backspace, :plain) | :key(:char('h'), :ctrl) if picker.typed.is_empty() =>
      picker.remove_previous()
    :key(:left, :plain) if picker.typed.is_empty() =>
      picker.move_to(max(picker.insertion_point - 1, 0))
    :key(:right, :plain) if picker.typed.is_empty() =>
      picker.move_to(min(picker.insertion_point + 1, picker.order.welds.size))
    :key(:home, :plain) if picker.typed.is_empty() => picker.move_to(0)
    :key(:end, :plain) if picker.typed.is_empty() => picker.move_to(picker.order.welds.size)
    :key(:enter, :plain) => picker.insert_selected()
    :key(:escape, :plain) => picker.search("")
    :key(:char('d'), :ctrl) => ui.quit()
    else => return false
  }

  true
}

fn search_box(edit picker: Picker) {
  var typed = copy picker.typed
  _ = ui.text_input("search", edit typed, placeholder: "Type part of a name")
  if typed != picker.typed { picker.search(typed) }
}

fn match_list(edit picker: Picker) {
  if picker.matches.is_empty() { ui.text(why_no_match(picker), style: muted) }

  selected = ui.list("matches", picker.matches.size, picker.selected, takes_focus: false, row => {
    seam = picker.match_at(row) else panic("the list has a row for each match")
    ui.styled_text(lit_name(seam.name, picker.typed))
  })

  picker.select(selected)
}

fn why_no_match(picker: Picker) -> Text {
  if picker.repeated_row() is some(row) {
    "{picker.order.welds[row].seam.name} is already number {row + 1} in the order."
  } else if picker.seams_left() == 0 {
    "Every seam is in the order."
  } else {
    "No seam that's left matches."
  }
}

fn lit_name(name: Str, typed: Str) -> List<tui.Run> {
  // A character takes the style of its first byte.
  ranges = search.matched_offsets(name, typed)
    .map(start => StyledRange { start, end: start + 1, style: lit })
  tui.styled_runs(name, ranges)
}

fn order_list(picker: Picker) {
  (count, at) = (picker.order.welds.size, picker.insertion_point)
  ui.with_size((_, rows) => {
    ui.intercept_keys(event => turn_page(event, rows))
    ui.scroll_list("order", count, follows_end: true, takes_focus: false, row => {
      if row == at { ui.text("> next seam goes here", style: marker) }
      order_item(picker.order, row)
    })

    // The order changes at the insertion point, so that has to be in view even after paging. The
    // same key can make the preview wrap, and the list's new height is only known a pass later.
    place = if at == count { "end of {count}" } else { "{at} of {count} in {rows}" }
    if ui.has_changed("place", place) { scroll_to_middle(at, count, rows) }
  })

  ui.separator()
  ui.label("Total travel {picker.order.travel()} mm", style: Style { bold: true })
}

// Scrolls so that the seams on both sides of the insertion point can be seen.
fn scroll_to_middle(at: Size, count: Size, rows: Size) {
  ui.scroll_to("order", at)

  // That's the top, unless too few seams follow to fill the list. Each has at least four rows.
  most_rows_above = max(rows - 4 * (count - at), 0)
  if most_rows_above < rows / 2 { ui.scroll_by("order", most_rows_above - rows / 2) }
}

// Takes the page keys, which the list of matches would otherwise get.
fn turn_page(event: tui.Event, rows: Int) -> Bool {
  match event {
    :key(:page_up, :plain) => ui.scroll_by("order", -rows)
    :key(:page_down, :plain) => ui.scroll_by("order", rows)
    else => return false
  }

  true
}

fn order_item(order: Order, row: Size) {
  weld = order.welds[row]
  if order.gap_before(row) is some(gap) {
    ui.text(wording.travel(gap), style: Style { color: :cyan })
  }

  ui.text("{row + 1}. {weld.seam.name}", style: Style { bold: true })
  ui.column(padding: (3, 0), () => {
    ui.text("{wording.direction_on_screen(weld)}, {wording.length(weld)}")
    ui.text("{wording.vector(weld.start())} → {wording.vector(weld.stop())}", style: muted)
    if weld.needs_run_off_tab { ui.text(wording.tab_flag, style: warning) }
    if weld.is_against_one_way() { ui.text(wording.one_way_flag, style: warning) }
  })
}

// Says what Enter would add, so that matches can be compared before one is chosen.
fn preview_line(picker: Picker) {
  weld = picker.preview() else return ui.label("")
  var facts = "Next: {weld.seam.name}, {wording.direction_on_screen(weld)}"
  if weld.needs_run_off_tab { facts.add(", {wording.tab_flag}") }
  if picker.order.torch_before(picker.insertion_point) is some(from) {
    facts.add(", travel {distance(from, weld.start())} mm")
  }

  ui.text(facts)
}

fn help_lines(picker: Picker) {
  (erases, moves) = if picker.typed.is_empty() {
    ("remove previous seam", "the insertion point")
  } else {
    ("delete letter", "in the letters")
  }

  ui.text("Enter insert  Backspace {erases}  PgUp/PgDn scroll  Ctrl-D finish", style: muted)
  ui.text("Left/Right/Home/End move {moves}  Ctrl-S save", style: muted)
}
