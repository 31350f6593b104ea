import ./fixtures { at, seam_of }

// The weld of a seam that's the only one in its drawing.
fn weld_alone(seam: Frozen<Seam>, torch: Point?) -> Weld { Weld(seam, Corners([seam]), torch) }

test "the arc starts on the only corner, wherever the torch is" {
  torch: Point? = each(none, at(0, 0), at(9, 5))
  for points in ["0 0 corner, 9 0, 9 5", "9 5, 9 0, 0 0 corner"] {
    weld = weld_alone(seam_of("web", points), torch)
    expect weld.path() == [at(0, 0), at(9, 0), at(9, 5)] and not weld.needs_run_off_tab
  }
}

test "a seam with a corner at each end needs a tab, and starts at the nearer one" {
  seam = seam_of("lug", "0 0 corner, 9 0 corner")
  expect weld_alone(seam, none).needs_run_off_tab
  expect weld_alone(seam, at(8, 0)).needs_run_off_tab
    and weld_alone(seam, at(8, 0)).start() == at(9, 0)
}

test "a corner in the middle doesn't decide the direction" {
  seam = seam_of("gusset", "0 0, 5 5 corner, 10 0")
  expect not weld_alone(seam, at(4, 0)).is_reversed and weld_alone(seam, at(6, 0)).is_reversed
  expect not weld_alone(seam, none).needs_run_off_tab
}

test "the first seam, or a tie, runs as drawn" {
  seam = seam_of("web", "10 0, 0 0")
  expect not weld_alone(seam, none).is_reversed and not weld_alone(seam, at(5, 7)).is_reversed
}

test "a closed seam needs a tab even if only one of its ends is marked" {
  points = each("0 0 corner, 9 0, 9 9, 0 0", "0 0, 9 0, 9 9, -0 0.0 corner")
  expect weld_alone(seam_of("boss", points), none).needs_run_off_tab
}

test "a seam doesn't stop where it has already turned a corner" {
  weld = weld_alone(seam_of("loop", "0 0, 5 0 corner, 9 0, 9 9, 5 0"), none)
  expect weld.stop() == at(0, 0) and not weld.needs_run_off_tab
}

test "an end is on a corner even if the drawing has a rounding error there" {
  // This closes where a sine and a cosine put it.
  boss = seam_of("boss", "50 0 corner, 0 50 corner, -50 0 corner, 50 -1.2246467991473532e-14")
  expect weld_alone(boss, none).needs_run_off_tab

  weld = weld_alone(seam_of("loop", "-5 0, 0.3 0 corner, 9 0, 9 9, 0.30000000000000004 0"), none)
  expect weld.stop() == at(-5, 0) and not weld.needs_run_off_tab
}

test "an end is on a corner until it's a millimeter away" {
  for x in [0.001, 0.01, 0.999, 1.0] {
    weld = weld_alone(seam_of("boss", "0 0 corner, 9 0, 9 9, {x} 0"), none)
    expect weld.stop() == at(x, 0) and weld.needs_run_off_tab == (x < 1.0)
  }
}

test "a one-way seam runs as drawn wherever the torch is, and has a tab as any other does" {
  torch: Point? = each(none, at(0, 0), at(5, 7), at(10, 0))
  (points, needs_tab) =
    each(("0 0, 10 0", false), ("0 0 corner, 10 0", false), ("0 0 corner, 10 0 corner", true))
  var weld = weld_alone(seam_of("riser", "oneway, {points}"), torch)
  expect weld.path() == [at(0, 0), at(10, 0)] and weld.needs_run_off_tab == needs_tab

  weld.follow(at(10, 0))
  expect not weld.is_reversed
}

test "a one-way seam is reversed to keep its crater off a corner, whichever seam marks that" {
  torch: Point? = each(none, at(0, 0), at(10, 0))
  (own, other) = each(("corner", ""), ("", "corner"))
  riser = seam_of("riser", "oneway, 0 0, 10 0 {own}")
  var weld = Weld(riser, Corners([riser, seam_of("web", "10 0.5 {other}, 10 9")]), torch)
  expect weld.path() == [at(10, 0), at(0, 0)] and not weld.needs_run_off_tab

  weld.follow(at(0, 0))
  expect weld.is_reversed
}
