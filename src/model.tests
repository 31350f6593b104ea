// Compares whole sessions, from the drawing's text through the keys to the printed order, with a
// plain model that shares no code with the program.
import random
import extra/term_ui as ui
import extra/tui
import ./drawing
import ./keys
import ./name_list
import ./picker { Picker }
import ./report
import ./screen { Screen }
import ./spelling

// A small grid makes ties, closed seams and shared ends common.
type Cell = Int where -2 <= it <= 2
data Spot { x: Cell, y: Cell, z: Cell, is_corner: Bool }
type Spots = List<Spot> where 2 <= it.size <= 6

// How large the grid's cells are and where its middle is, in micrometers. The last three have
// diagonals that round to 0.999 or 1.000 mm, on either side of a corner's limit.
table Grid     | spacing: Int | origin: Int {
  whole        | 1000         | 0
  tenths       | 100          | 0
  micrometers  | 1            | 0
  uneven       | 12_345       | -7_007
  at_the_limit | 300          | 999_999_400
  thirds       | 333          | 0
  cubes        | 577          | -500
  squares      | 707          | 123_456
}

// A point of a seam, in micrometers, which may be marked as a corner.
data DrawnPoint { x: Int, y: Int, z: Int, is_corner: Bool }
type DrawnPoints = List<DrawnPoint>
data Drawn { points: DrawnPoints, is_one_way: Bool }

const names: [Str; 6] = ["rib", "rib 1", "rib 10", "web", "Wébé 1-B", "1 rib"]
type Which = Int where 0 <= it < 6

table Move | key: Str {
  left     | keys.left
  right    | keys.right
  home     | keys.home
  end      | keys.end
}

type Step = pick(Which) | remove | move(Move)
type Steps = List<Step> where it.size <= 12

data Laid {
  which: Which,
  path: List<DrawnPoint>,
  is_reversed: Bool,
  needs_tab: Bool,
  is_against: Bool,
}

fn micrometers(a: DrawnPoint, b: DrawnPoint) -> Int {
  squared = (b.x - a.x).pow(2) + (b.y - a.y).pow(2) + (b.z - a.z).pow(2)
  ((4 * squared).isqrt() + 1) / 2
}

fn in_millimeters(amount: Int) -> Text { "{amount / 1000}.{(amount % 1000).zero_pad(3)} mm" }

// In millimeters, with no more places than it needs.
fn coordinate(amount: Int) -> Text {
  var digits = "{amount.abs() / 1000}.{(amount.abs() % 1000).zero_pad(3)}"
  while digits.ends_with("0") { _ = digits.pop() }
  "{if amount < 0 { "-" } else { "" }}{digits.trim_suffix(".")}"
}

fn coordinates(amounts: [Int], between: Str) -> Text {
  amounts.map(amount => coordinate(amount)).join(between)
}

fn travel_line(from: DrawnPoint, to: DrawnPoint) -> Text {
  offset = coordinates([to.x - from.x, to.y - from.y, to.z - from.z], ", ")
  "travel {in_millimeters(micrometers(from, to))} by ({offset})"
}

fn end_of(path: [DrawnPoint]) -> DrawnPoint { path[path.size - 1] }

fn stops_on_corner(path: [DrawnPoint], seams: [Drawn]) -> Bool {
  seams.any(
    seam => seam.points.any(point => point.is_corner and micrometers(point, end_of(path)) < 1000)
  )
}

// Tries both directions, and keeps the first that's best for the crater, then for running a one-way
// seam as drawn, and then for the travel.
fn lay(which: Which, seams: [Drawn], earlier: [Laid]) -> Laid {
  Drawn { points, is_one_way } = seams[which]
  needs_tab = stops_on_corner(points, seams) and stops_on_corner(points.reversed(), seams)
  ways = [
    Laid { which, path: points, is_reversed: false, needs_tab, is_against: false },
    Laid { which, path: points.reversed(), is_reversed: true, needs_tab, is_against: is_one_way },
  ]
  ways.min_by(way => {
    travel = if earlier.last() is some(last) {
      micrometers(end_of(last.path), way.path[0])
    } else {
      0
    }

    (stops_on_corner(way.path, seams), way.is_against, travel)
  }) else panic("there are two ways")
}

// Picks the same seams again in sequence, from an empty order.
fn picked_afresh(order: [Laid], seams: [Drawn]) -> List<Laid> {
  var again = List<Laid>()
  for laid in order { again.push(lay(laid.which, seams, again)) }
  again
}

fn Laid.direction(self) -> Str {
  if @is_reversed { "reversed" } else { "as drawn" }
}

fn Laid.length(self) -> Text {
  var length = 0
  for i in 1..@path.size { length += micrometers(@path[i - 1], @path[i]) }
  "{in_millimeters(length)} long"
}

fn total_line(order: [Laid]) -> Text {
  var total = 0
  for i in 1..order.size {
    total += micrometers(end_of(order[i - 1].path), order[i].path[0])
  }

  "Total travel {in_millimeters(total)}"
}

fn expected_report(order: [Laid]) -> Text {
  var text = ""
  for index, laid in order {
    if index > 0 {
      text.add("{travel_line(end_of(order[index - 1].path), laid.path[0])}\n")
    }

    text.add("{index + 1}. {names[laid.which]}: {laid.direction()}, {laid.length()}")
    if laid.needs_tab { text.add(", needs a run-off tab") }
    if laid.is_against { text.add(", against its one-way direction") }
    text.add("\n")
    for point in laid.path {
      text.add("  {coordinates([point.x, point.y, point.z], " ")}\n")
    }
  }

  text + "{total_line(order)}\n"
}

fn on_grid(spots: [Spot], grid: Grid, is_flat: Bool) -> DrawnPoints {
  spots.map(spot => DrawnPoint {
    x: grid.origin + spot.x * grid.spacing,
    y: -grid.origin + spot.y * grid.spacing,
    z: if is_flat { 0 } else { grid.origin + spot.z * grid.spacing },
    is_corner: spot.is_corner,
  })
}

fn drawing_text(seams: [Drawn], is_flat: Bool) -> Text {
  var text = ""
  for which, seam in seams {
    text.add("seam {names[which]}\n")
    for index, point in seam.points {
      if index == which { text.add("\n  # 1 1 corner\r\n") }
      if seam.is_one_way and index == which % 3 { text.add("  oneway\n") }

      place: List<Int> = if is_flat { [point.x, point.y] } else { [point.x, point.y, point.z] }
      text.add("{coordinates(place, " ")} {if point.is_corner { "corner" } else { "" }}\n")
    }

    if seam.is_one_way and which >= 2 { text.add("oneway\t\r\n") }
  }

  text
}

fn goes_nowhere(points: [DrawnPoint]) -> Bool {
  points.all(point => micrometers(point, points[0]) == 0)
}

// Seams that go nowhere are generated often, so they're given a detour and the session goes ahead.
fn with_detour(points: DrawnPoints) -> DrawnPoints {
  if not goes_nowhere(points) { return points }
  detour = DrawnPoint { ..points[0], x: points[0].x - 1000, is_corner: false }
  [points[0], detour, points[1]]
}

test "a session gives the order that the model does" (
  spots: [Spots; 6],
  are_one_way: [Bool; 6],
  grid: Grid,
  is_flat: Bool,
  steps: Steps,
) {
  drawn = List.filled_by(6, i => Drawn {
    points: on_grid(spots[i], grid, is_flat),
    is_one_way: are_one_way[i],
  })

  if drawn.any(seam => goes_nowhere(seam.points)) {
    expect drawing.parse(drawing_text(drawn, is_flat)) fails drawing.Mistake {
      problem: :too_short,
      ..,
    }
  }

  seams = drawn.map(seam => Drawn { ..seam, points: with_detour(seam.points) })
  parsed = drawing.parse(drawing_text(seams, is_flat))
  var model = Model { seams }, pressed = ""
  for step in steps {
    match step {
      :pick(which) if model.order.any(laid => laid.which == which) =>
        pressed.add("{names[which]}\r" + keys.backspace.repeat(names[which].char_count()))
      :pick(which) => {
        pressed.add("{names[which]}\r")
        model.insert(which)
      }
      :remove => {
        pressed.add(keys.backspace)
        model.remove()
      }
      :move(move) => {
        pressed.add(move.key)
        model.move(move)
      }
    }
  }

  var screen = Screen(parsed)
  frame = screen.press(pressed)
  expect screen.printed() == expected_report(model.order)
  expect frame.text().contains(total_line(model.order))

  opened = name_list.parse(name_list.text(screen.state.picker.order), parsed)
  expect report.text(Picker(parsed, opened).order) == expected_report(model.order)
}

// What the programmer sees, read back from the screen.
data Sight {
  offered: List<Text>,
  notice: Text,
  lit: List<Text>,
  highlighted: Text,
  order: List<Text>,
  next: Text,
}

fn look(frame: tui.Frame) -> Sight {
  lines = frame.text().lines()
  panes = lines[1..lines.size - 4].map(line => line.split_text("│").map(cell => cell.trim()))
  listed = panes[2..].map(row => Text(row[1]))
  offered = listed.filter(name => names.has(name))
  notice = listed[offered.size..].join(" ").trim()
  lit = frame.runs()[3..3 + offered.size]
    .map(row => row.filter(run => run.style.underline).map(run => run.text).join(""))
  order =
    panes.map(row => Text(row[3])).filter(line => not line.is_empty() and not line.starts_with("─"))
  highlighted = ui.highlighted_text(frame).trim()
  Sight { offered, notice, lit, highlighted, order, next: lines[lines.size - 3] }
}

// The model doesn't rank, so it takes the order of the matches from the screen, once that's
// checked.
type Model {
  seams: List<Drawn>,
  order: List<Laid> = [],
  at: Size = 0,
  typed: Text = "",
  row: Size = 0,
}

fn Model.next_weld(self, offered: [Text]) -> Laid? {
  name = try offered.get(@row)
  which = names.find(name) else panic("only names are offered")
  lay(which, @seams, @order[..@at])
}

fn Model.insert(edit self, which: Which) {
  @order.insert(@at, lay(which, @seams, []))
  @order = picked_afresh(@order, @seams)
  @at += 1
}

fn Model.remove(edit self) {
  if @at == 0 { return }
  @at -= 1
  _ = @order.remove(@at)
  @order = picked_afresh(@order, @seams)
}

fn Model.move(edit self, move: Move) {
  match move {
    :left => if @at > 0 { @at -= 1 }
    :right => if @at < @order.size { @at += 1 }
    :home => @at = 0
    :end => @at = @order.size
  }
}

fn Model.retype(edit self, take typed: Text) { (@typed, @row) = (typed, 0) }

fn Model.press(edit self, pressed: Str, offered: [Text]) {
  if Move.all.first_where(move => move.key == pressed) is some(move) { return @move(move) }

  match pressed {
    "\r" => if @next_weld(offered) is some(laid) {
      @insert(laid.which)
      @retype("")
    }
    keys.backspace => {
      var typed = copy @typed
      if typed.pop() is none { @remove() }
      @retype(typed)
    }
    keys.escape => @retype("")
    keys.up => @row = max(@row - 1, 0)
    keys.down => if @row + 1 < offered.size { @row += 1 }
    else => @retype(@typed + pressed)
  }
}

fn Model.direction(self, laid: Laid) -> Text {
  "{laid.direction()}{if @seams[laid.which].is_one_way { ", one-way" } else { "" }}"
}

fn Model.order_pane(self) -> List<Text> {
  var lines = List<Text>()
  for index, laid in @order {
    if index == @at { lines.push("> next seam goes here") }
    if index > 0 {
      lines.push(travel_line(end_of(@order[index - 1].path), laid.path[0]))
    }

    ends = [laid.path[0], end_of(laid.path)].map(end => coordinates([end.x, end.y, end.z], ", "))
    lines.push("{index + 1}. {names[laid.which]}")
    lines.push("{@direction(laid)}, {laid.length()}")
    lines.push("({ends[0]}) → ({ends[1]})")
    if laid.needs_tab { lines.push("needs a run-off tab") }
    if laid.is_against { lines.push("against its one-way direction") }
  }

  lines + [total_line(@order)]
}

fn Model.preview_line(self, offered: [Text]) -> Text {
  laid = @next_weld(offered) else return ""
  var line = "Next: {names[laid.which]}, {@direction(laid)}"
  if laid.needs_tab { line.add(", needs a run-off tab") }
  if @order[..@at].last() is some(last) {
    line.add(", travel {in_millimeters(micrometers(end_of(last.path), laid.path[0]))}")
  }

  line
}

fn Model.check(self, sight: Sight) {
  left = names.filter(name => not @order.any(laid => names[laid.which] == name))
  repeated = @order.find_where(laid => spelling.is_same_name(names[laid.which], @typed))
  wanted = left.filter(name => repeated is none and spelling.matches(name, @typed))
  expect sight.offered.sorted() == wanted.map(name => Text(name)).sorted()
  if @typed.is_blank() { expect sight.offered == left.map(name => Text(name)) }
  if wanted.first_where(name => spelling.spelled(name) == spelling.spelled(@typed)) is some(name) {
    expect sight.offered[0] == name
  }

  for row in 1..sight.offered.size {
    expect not spelling.comes_ahead(sight.offered[row], sight.offered[row - 1], @typed)
  }

  expect sight.notice
    == if repeated is some(index) {
      "{names[@order[index].which]} is already number {index + 1} in the order."
    } else if left.is_empty() {
      "Every seam is in the order."
    } else if wanted.is_empty() {
      "No seam that's left matches."
    } else {
      ""
    }

  letters = @typed.replace(" ", "").char_count()
  for row, lit in sight.lit {
    if spelling.begins(sight.offered[row], @typed) {
      expect spelling.plain(lit) == spelling.words(@typed).join("")
    } else {
      expect spelling.matches(lit, @typed) and lit.char_count() <= letters
    }
  }

  expect sight.highlighted == (sight.offered.get(@row) else "")
  expect sight.order == @order_pane()
  expect sight.next == @preview_line(sight.offered)
}

fn random_seam(edit rng: random.Rng, grid: Grid) -> Drawn {
  // Half the seams have no marks, since otherwise most ends would be near one.
  mark_chance = if rng.chance(0.5) { 0.4 } else { 0.0 }
  var spots = List<Spot>()
  for _ in 0..rng.between(2, 4) {
    (x, y, z) = (rng.between(-1, 1), rng.between(-2, 2), rng.between(0, 1))
    spots.push(Spot { x, y, z, is_corner: rng.chance(mark_chance) })
  }

  Drawn { points: with_detour(on_grid(spots, grid, false)), is_one_way: rng.chance(0.25) }
}

// Enter and Esc come often, so that the order gets long and the letters usually match something.
fn random_keys(edit rng: random.Rng) -> Str {
  match rng.below(13) {
    0..=2 => "\r"
    3..=4 => keys.backspace
    5 => keys.escape
    6 => keys.up
    7..=8 => keys.down
    9 => names[rng.below(names.size)]
    10 => ["RIB", " Rib  1 ", "rib1", "wéb", "WÉBÉ 1-b", "webe 1-b"][rng.below(6)]
    else => ["r", "B", "1", "0", "é", " ", "ri", "wb"][rng.below(8)]
  }
}

test "after each key, the screen shows what the model does" (seed: u64, grid: Grid) {
  set_time_limit(120s)

  var rng = random.new(seed), seams = List<Drawn>()
  for _ in names { seams.push(random_seam(edit rng, grid)) }

  var screen = Screen(drawing.parse(drawing_text(seams, false)), (120, 40))
  var model = Model { seams }, pressed: Str = ""
  for _ in 0..40 {
    sight = look(screen.press(pressed))
    model.check(sight)
    expect screen.printed() == expected_report(model.order)

    // The model has no cursor in the letters, so it only moves when there are none.
    moves = model.typed.is_empty() and rng.chance(0.3)
    pressed = if moves { Move.all[rng.below(4)].key } else { random_keys(edit rng) }
    model.press(pressed, sight.offered)
  }
}
