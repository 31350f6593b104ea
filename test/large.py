#!/usr/bin/env python3
"""Runs the built program, PROGRAM, on a very large drawing, with its output going to a file."""
from on_terminal import CTRL_D, run

RIBS = 100_000
POINTS = 500_000
PICKED_RIBS = 200

with open("large.seams", "w") as drawing:
    drawing.write("seam spine\n")
    drawing.writelines(f"{x} 0\n" for x in range(POINTS))
    drawing.write(f"{POINTS} 0 corner\n")
    drawing.writelines(f"seam rib-{x}\n{x} 3 corner\n{x} 0\n" for x in range(RIBS))

session = run(["large.seams"], f"{RIBS + 1} left", b"spine\r" + b"\r" * PICKED_RIBS + CTRL_D)
assert f"leaves out {RIBS - PICKED_RIBS} of {RIBS + 1} seams".encode() in session.shown

lines = session.printed
assert lines[0] == f"1. spine: reversed, {POINTS}.000 mm long"
assert lines[1 : POINTS + 2] == [f"  {x} 0 0" for x in range(POINTS, -1, -1)]
assert len(lines) == POINTS + 2 + 4 * PICKED_RIBS + 1

# It's 3 mm from the spine to the first rib, and the square root of 10 from each rib to the next.
micrometers = 3000 + 3162 * (PICKED_RIBS - 1)
assert lines[-1] == f"Total travel {micrometers // 1000}.{micrometers % 1000:03} mm"
