#!/usr/bin/env python3
"""Opens a chain of twenty cables with the most pins allowed, shorts it, writes its checklist, and
reads it again."""
import json
from pathlib import Path

import rigs
import session

PINS, CABLES = 999, 20


def powered(name, power_role):
    # The first ten pins carry power, and the rest are signals.
    labels = [f"{power_role if n <= 10 else 'signal'} N{n}" for n in range(1, PINS + 1)]
    return rigs.equipment(name, {"J1": PINS}, rigs.on("J1", labels))


pairs = {f"A:{n}": n + 1 for n in range(1, PINS, 2)}
cables = [rigs.cable(f"C{n}", PINS, pairs=pairs) for n in range(CABLES)]
file = Path("large.json")
rigs.write(file, rigs.chain(powered("Top", "supply"), cables, powered("End", "load")))
sound = file.read_text()

with session.opened(file) as press:
    press(b"", b"None found.")
    press(b"\x1b[C", b"Path of C0.A:1")
    press(b"w, B:2\r", b"Top.J1:1 (supply N1) reaches Top.J1:2 (supply N2)")
    press(b"b", b"large.checklist.txt")

assert json.loads(file.read_text())["parts"][1]["wires"]["A:1"] == "B:1, B:2"
assert f"[ ] C0.A:{PINS} to C{CABLES - 1}.B:{PINS}  (N{PINS})" in Path("large.checklist.txt").read_text()

# The short is mended outside, and the file is read again.
with session.opened(file) as press:
    press(b"", b"Short")
    press(b"f", b"large.json hasn't changed.")
    file.write_text(sound)
    press(b"f", b"None found.")

assert file.read_text() == sound
