#!/usr/bin/env python3
"""Times the built program, PROGRAM, on 100,000 seams whose marks are just clear of every end."""
from on_terminal import CTRL_D, run

RIBS = 100_000
PICKED_RIBS = 50

# This is the slowest case, since every mark has to be measured. The very last mark is the only one
# that's near an end, and it's near the last point of every rib.
with open("crowded.seams", "w") as drawing:
    drawing.writelines(f"seam rib-{n}\n-1.1 0\n0 {n}e-6 corner\n1.1 0\n" for n in range(RIBS))
    drawing.write("seam web\n9 9\n2 0 corner\n")


def session(keys):
    return run(["crowded.seams"], f"{RIBS + 1} left", keys + CTRL_D)


to_open = session(b"").seconds
assert to_open < 1, f"it took {to_open:.2f} s to open"

picked = session(b"\r" * PICKED_RIBS)
per_key = (picked.seconds - to_open) / PICKED_RIBS
assert per_key < 0.1, f"it took {per_key:.2f} s for each key"

headings = [line for line in picked.printed if "rib-" in line]
assert headings == [f"{n + 1}. rib-{n}: reversed, 2.200 mm long" for n in range(PICKED_RIBS)]
