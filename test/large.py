#!/usr/bin/env python3
"""Opens a chain of twenty cables with the most pins allowed, shorts it, writes its checklist, and
reads it again."""
import json

import session

PINS, CABLES = 999, 20
NUMBERS = range(1, PINS + 1)


def equipment(name, power_role):
    # The first ten pins carry power, and the rest are signals.
    labels = {f"J1:{n}": f"{power_role if n <= 10 else 'signal'} N{n}" for n in NUMBERS}
    return dict(name=name, kind="equipment", connectors={"J1": PINS}, wires={}, labels=labels, pairs={})


def cable(name):
    wires = {f"A:{n}": f"B:{n}" for n in NUMBERS}
    pairs = {f"A:{n}": n + 1 for n in range(1, PINS, 2)}
    return dict(name=name, kind="cable", connectors={"A": PINS, "B": PINS}, wires=wires, labels={}, pairs=pairs)


names = [f"C{n}" for n in range(CABLES)]
parts = [equipment("Top", "supply"), *map(cable, names), equipment("Sub", "load")]
plugs = ["Top.J1", *(f"{name}.{end}" for name in names for end in "AB"), "Sub.J1"]
sound = json.dumps(dict(parts=parts, mates=dict(zip(plugs[::2], plugs[1::2]))))
with open("large.json", "w") as file:
    file.write(sound)

with session.opened("large.json") as press:
    press(b"", b"None found.")
    press(b"\x1b[C", b"Path of C0.A:1")
    press(b"w, B:2\r", b"Top.J1:1 (supply N1) reaches Top.J1:2 (supply N2)")
    press(b"b", b"large.checklist.txt")

with open("large.json") as file:
    assert json.load(file)["parts"][1]["wires"]["A:1"] == "B:1, B:2"
with open("large.checklist.txt") as file:
    assert f"[ ] C0.A:{PINS} to C{CABLES - 1}.B:{PINS}  (N{PINS})" in file.read()

# The short is mended outside, and the file is read again.
with session.opened("large.json") as press:
    press(b"", b"Short")
    press(b"f", b"large.json hasn't changed.")
    with open("large.json", "w") as file:
        file.write(sound)
    press(b"f", b"None found.")

with open("large.json") as file:
    assert file.read() == sound
