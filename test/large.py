#!/usr/bin/env python3
"""Runs the built program, PROGRAM, on a very large drawing, with its output going to a file."""
import fcntl
import os
import pty
import signal
import struct
import termios

RIBS = 100_000
POINTS = 500_000
PICKED_RIBS = 200

signal.alarm(50)  # A hang fails the test.

with open("large.seams", "w") as drawing:
    drawing.write("seam spine\n")
    drawing.writelines(f"{x} 0\n" for x in range(POINTS))
    drawing.write(f"{POINTS} 0 corner\n")
    drawing.writelines(f"seam rib-{x}\n{x} 3 corner\n{x} 0\n" for x in range(RIBS))

child, terminal = pty.fork()
if child == 0:
    fcntl.ioctl(0, termios.TIOCSWINSZ, struct.pack("HHHH", 24, 80, 0, 0))
    os.dup2(os.open("order.txt", os.O_WRONLY | os.O_CREAT, 0o644), 1)
    os.execv(os.environ["PROGRAM"], ["seam-order", "large.seams"])

shown = b""
while f"{RIBS + 1} left".encode() not in shown:
    shown += os.read(terminal, 65536)

os.write(terminal, b"spine\r" + b"\r" * PICKED_RIBS + b"\x04")
try:
    while chunk := os.read(terminal, 65536):
        shown += chunk
except OSError:
    pass  # Linux reports the end of a terminal's output as an error.

assert os.waitpid(child, 0)[1] == 0, shown[-500:]
assert f"leaves out {RIBS - PICKED_RIBS} of {RIBS + 1} seams".encode() in shown

with open("order.txt") as order:
    lines = order.read().splitlines()

assert lines[0] == f"1. spine: reversed, {POINTS}.000 mm long"
assert lines[1 : POINTS + 2] == [f"  {x} 0 0" for x in range(POINTS, -1, -1)]
assert len(lines) == POINTS + 2 + 4 * PICKED_RIBS + 1

# It's 3 mm from the spine to the first rib, and the square root of 10 from each rib to the next.
micrometers = 3000 + 3162 * (PICKED_RIBS - 1)
assert lines[-1] == f"Total travel {micrometers // 1000}.{micrometers % 1000:03} mm"
