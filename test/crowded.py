#!/usr/bin/env python3
"""Times the built program, PROGRAM, on 100,000 seams whose marks are just clear of every end."""
import fcntl
import os
import pty
import signal
import struct
import termios

RIBS = 100_000
PICKED_RIBS = 50

signal.alarm(50)  # A hang fails the test.

# This is the slowest case, since every mark has to be measured. The very last mark is the only one
# that's near an end, and it's near the last point of every rib.
with open("crowded.seams", "w") as drawing:
    drawing.writelines(f"seam rib-{n}\n-1.1 0\n0 {n}e-6 corner\n1.1 0\n" for n in range(RIBS))
    drawing.write("seam web\n9 9\n2 0 corner\n")


def seconds_for(keys):
    """Returns the processor time of a session, which a busy machine doesn't add much to."""
    child, terminal = pty.fork()
    if child == 0:
        fcntl.ioctl(0, termios.TIOCSWINSZ, struct.pack("HHHH", 24, 80, 0, 0))
        os.dup2(os.open("crowded.txt", os.O_WRONLY | os.O_CREAT | os.O_TRUNC, 0o644), 1)
        os.execv(os.environ["PROGRAM"], ["seam-order", "crowded.seams"])

    shown = b""
    while f"{RIBS + 1} left".encode() not in shown:
        shown += os.read(terminal, 65536)

    os.write(terminal, keys + b"\x04")
    try:
        while chunk := os.read(terminal, 65536):
            shown += chunk
    except OSError:
        pass  # Linux reports the end of a terminal's output as an error.

    _, status, usage = os.wait4(child, 0)
    assert status == 0, shown[-500:]
    return usage.ru_utime + usage.ru_stime


to_open = seconds_for(b"")
assert to_open < 1, f"it took {to_open:.2f} s to open"

per_key = (seconds_for(b"\r" * PICKED_RIBS) - to_open) / PICKED_RIBS
assert per_key < 0.1, f"it took {per_key:.2f} s for each key"

with open("crowded.txt") as order:
    headings = [line for line in order.read().splitlines() if "rib-" in line]

assert headings == [f"{n + 1}. rib-{n}: reversed, 2.200 mm long" for n in range(PICKED_RIBS)]
