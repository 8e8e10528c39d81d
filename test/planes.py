#!/usr/bin/env python3
"""Opens the largest ground planes, wrongly named, writes the checklist and edits a pin."""
import json

import session

PINS, HALF = 998, 499
NUMBERS = range(1, PINS + 1)

# Each takes a tenth of a second or so. This leaves room for a slow machine.
MOST_SECONDS = 2

PLANES = {
    f"J1:{first}": ", ".join(f"J1:{n}" for n in range(first + 1, first + HALF)) for first in [1, HALF + 1]
}


def halves(first, second):
    return [first] * HALF + [second] * HALF


def equipment(name, labels, wires=PLANES):
    labels = {f"J1:{n}": label for n, label in zip(NUMBERS, labels)}
    return dict(name=name, kind="equipment", connectors={"J1": PINS}, wires=wires, labels=labels, pairs={})


def cable(name):
    wires = {f"A:{n}": f"B:{n}" for n in NUMBERS}
    return dict(name=name, kind="cable", connectors={"A": PINS, "B": PINS}, wires=wires, labels={}, pairs={})


def check(top, cables, end, flag, count):
    plugs = ["Top.J1", *(f"{part['name']}.{plug}" for part in cables for plug in "AB"), "End.J1"]
    with open("planes.json", "w") as file:
        json.dump(dict(parts=[top, *cables, end], mates=dict(zip(plugs[::2], plugs[1::2]))), file)

    with session.opened("planes.json") as press:
        assert press(b"", f"Problems: {count}".encode()) < MOST_SECONDS
        assert press(b"b", b"planes.checklist.txt") < MOST_SECONDS
        assert press(b"s!\r", b"Path of Top.J1:2") < MOST_SECONDS

    with open("planes.checklist.txt") as file:
        assert file.read().count(f"\n  {flag}: ") == count


top = equipment("Top", halves("signal AGND", "signal DGND"))
misnamed = equipment("End", halves("signal DGND", "signal SHIELD"))
crossed = equipment("End", halves("signal DGND", "signal AGND"))
check(top, [cable("Tether")], misnamed, "Wrong signal", PINS)
check(top, [cable("Tether")], crossed, "Crossed pair", PINS)
