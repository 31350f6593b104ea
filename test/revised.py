#!/usr/bin/env python3
"""Times the built program, PROGRAM, as it opens an order of 5,000 seams and changes its start."""
from on_terminal import BACKSPACE, CTRL_C, CTRL_D, CTRL_S, HOME, RIGHT, run

RIBS = 5_000
CHANGES = 51

# No mark is near an end, so each end is compared with all of them, and the ribs zigzag. Removing
# the first then turns every other one round.
with open("revised.seams", "w") as drawing:
    for n in range(RIBS):
        drawing.write(f"seam rib {n}\n0 {n}\n30 {n} corner\n60 {n} corner\n90 {n}\n")

with open("revised.order", "w") as order:
    order.writelines(f"RIB {n}\r\n" for n in range(RIBS))


def session(keys, exit_code):
    return run(["revised.seams", "--order", "revised.order"], "Total travel", keys, exit_code)


to_open = session(CTRL_C, 130).seconds
assert to_open < 1, f"it took {to_open:.2f} s to open"

# A real terminal would take Ctrl-S to pause its output, if the program let it.
keys = HOME + (RIGHT + BACKSPACE) * CHANGES + CTRL_S + CTRL_C
per_change = (session(keys, 130).seconds - to_open) / CHANGES
assert per_change < 0.05, f"it took {per_change:.2f} s for each change"

kept = range(CHANGES, RIBS)
with open("revised.order", newline="") as order:
    assert order.read() == "".join(f"rib {n}\n" for n in kept)

printed = session(HOME + b"rib 0\r" + CTRL_D, 0).printed
headings = [line for line in printed if "rib" in line]
assert headings == [
    f"{row + 1}. rib {n}: {'reversed' if row % 2 else 'as drawn'}, 90.000 mm long"
    for row, n in enumerate([0, *kept])
]
