#!/usr/bin/env python3
"""Has the built program, PROGRAM, save through a symbolic link, on a real disk."""
import os
from pathlib import Path

from on_terminal import CTRL_D, run

Path("linked.seams").write_text("seam a\n0 0\n100 0\nseam b\n0 10\n100 10\n")
target = Path("target.order")
target.write_text("a\n")
target.chmod(0o640)
os.symlink(target, "link.order")

run(["linked.seams", "--order", "link.order"], "Total travel", b"b\r" + CTRL_D)

assert os.readlink("link.order") == "target.order"
assert target.read_bytes() == b"a\nb\n" and target.stat().st_mode & 0o777 == 0o640
