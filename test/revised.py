#!/usr/bin/env python3
"""Times the built program, PROGRAM, as it opens an order of 5,000 seams and changes its start."""
import fcntl
import os
import pty
import signal
import struct
import termios

RIBS = 5_000
CHANGES = 51
HOME, RIGHT, BACKSPACE = b"\x1b[H", b"\x1b[C", b"\x7f"
CTRL_C, CTRL_D, CTRL_S = b"\x03", b"\x04", b"\x13"

signal.alarm(50)  # A hang fails the test.

# No mark is near an end, so each end is compared with all of them, and the ribs zigzag. Removing
# the first then turns every other one round.
with open("revised.seams", "w") as drawing:
    for n in range(RIBS):
        drawing.write(f"seam rib {n}\n0 {n}\n30 {n} corner\n60 {n} corner\n90 {n}\n")

with open("revised.order", "w") as order:
    order.writelines(f"RIB {n}\r\n" for n in range(RIBS))


def seconds_for(keys, exit_code):
    """Returns the processor time of a session, which a busy machine doesn't add much to."""
    child, terminal = pty.fork()
    if child == 0:
        fcntl.ioctl(0, termios.TIOCSWINSZ, struct.pack("HHHH", 24, 80, 0, 0))
        os.dup2(os.open("revised.txt", os.O_WRONLY | os.O_CREAT | os.O_TRUNC, 0o644), 1)
        os.execv(os.environ["PROGRAM"], ["seam-order", "revised.seams", "--order", "revised.order"])

    shown = b""
    while b"Total travel" not in shown:
        shown += os.read(terminal, 65536)

    os.write(terminal, keys)
    try:
        while chunk := os.read(terminal, 65536):
            shown += chunk
    except OSError:
        pass  # Linux reports the end of a terminal's output as an error.

    _, status, usage = os.wait4(child, 0)
    assert os.waitstatus_to_exitcode(status) == exit_code, shown[-500:]
    return usage.ru_utime + usage.ru_stime


to_open = seconds_for(CTRL_C, 130)
assert to_open < 1, f"it took {to_open:.2f} s to open"

# A real terminal would take Ctrl-S to pause its output, if the program let it.
keys = HOME + (RIGHT + BACKSPACE) * CHANGES + CTRL_S + CTRL_C
per_change = (seconds_for(keys, 130) - to_open) / CHANGES
assert per_change < 0.05, f"it took {per_change:.2f} s for each change"

kept = range(CHANGES, RIBS)
with open("revised.order", newline="") as order:
    assert order.read() == "".join(f"rib {n}\n" for n in kept)

seconds_for(HOME + b"rib 0\r" + CTRL_D, 0)
with open("revised.txt") as printed:
    headings = [line for line in printed.read().splitlines() if "rib" in line]

assert headings == [
    f"{row + 1}. rib {n}: {'reversed' if row % 2 else 'as drawn'}, 90.000 mm long"
    for row, n in enumerate([0, *kept])
]
