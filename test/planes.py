#!/usr/bin/env python3
"""Opens the largest ground planes, wrongly named, writes the checklist and edits a pin."""
import itertools
import json

import session

PINS, HALF = 998, 499
NUMBERS = range(1, PINS + 1)

# Each takes a tenth of a second or so. This leaves room for a slow machine.
MOST_SECONDS = 2

PLANES = {
    f"J1:{first}": ", ".join(f"J1:{n}" for n in range(first + 1, first + HALF)) for first in [1, HALF + 1]
}
STRINGS = {f"J1:{n}": f"J1:{n + 1}" for n in NUMBERS if n % HALF != 0}
FIRST_PLANE = {"J1:1": PLANES["J1:1"]}


def halves(first, second):
    """A name with {} in it is numbered, so that each of its pins has a different label."""
    return [label.format(n) for label in [first, second] for n in range(HALF)]


def equipment(name, labels, wires=PLANES):
    labels = {f"J1:{n}": label for n, label in zip(NUMBERS, labels)}
    return dict(name=name, kind="equipment", connectors={"J1": PINS}, wires=wires, labels=labels, pairs={})


def cable(name, labels=()):
    wires = {f"A:{n}": f"B:{n}" for n in NUMBERS}
    labels = {f"{plug}:{n}": label for plug in "AB" for n, label in zip(NUMBERS, labels)}
    return dict(name=name, kind="cable", connectors={"A": PINS, "B": PINS}, wires=wires, labels=labels, pairs={})


def check(top, cables, end, flag=None, count=""):
    plugs = ["Top.J1", *(f"{part['name']}.{plug}" for part in cables for plug in "AB"), "End.J1"]
    with open("planes.json", "w") as file:
        json.dump(dict(parts=[top, *cables, end], mates=dict(zip(plugs[::2], plugs[1::2]))), file)

    with session.opened("planes.json") as press:
        assert press(b"", f"Problems: {count}".encode()) < MOST_SECONDS
        assert press(b"b", b"planes.checklist.txt") < MOST_SECONDS
        assert press(b"s!\r", b"Path of Top.J1:2") < MOST_SECONDS

    with open("planes.checklist.txt") as file:
        assert flag is None or file.read().count(f"\n  {flag}: ") == count


top = equipment("Top", halves("signal AGND", "signal DGND"))
misnamed = equipment("End", halves("signal DGND", "signal SHIELD"))
crossed = equipment("End", halves("signal DGND", "signal AGND"))
check(top, [cable("Tether")], misnamed, "Wrong signal", PINS)
check(top, [cable("Tether")], crossed, "Crossed pair", PINS)

# It's as quick through many cables, even if they're labeled too.
names = [f"C{n}" for n in range(10)]
check(top, [cable(name) for name in names], crossed, "Crossed pair", PINS)
drawn = [cable(name, halves("signal AGND", "signal DGND")) for name in names[:3]]
check(top, drawn, misnamed, "Wrong signal", PINS)

# And if each plane is traced from a test socket, which isn't an end of the crossed pairs.
tapped = equipment("Top", halves("signal AGND", "signal DGND"), {**PLANES, "J2:1": "J1:1", "J2:2": f"J1:{HALF + 1}"})
tapped["connectors"]["J2"] = 2
tapped["labels"].update({"J2:1": "signal AGND", "J2:2": "signal DGND"})
check(tapped, [cable(name) for name in names], crossed, "Crossed pair", PINS)

# And however the pins are joined, whether they have a few wrong names or many.
NAMINGS = [
    ("signal AGND", "signal DGND", "signal DGND", "signal SHIELD"),
    ("signal AGND", "signal DGND", "signal DGND", "signal AGND"),
    ("signal A{}", "signal B{}", "signal B{}", "signal C{}"),
    ("signal A{}", "signal DGND", "signal DGND", "signal C{}"),
    ("signal AGND", "signal B{}", "signal B{}", "signal AGND"),
    ("signal TXA", "signal TXB", "input RXB", "input RXC"),
]
for wires, naming in itertools.product([PLANES, STRINGS, FIRST_PLANE, {}], NAMINGS):
    print(naming)
    check(equipment("Top", halves(*naming[:2]), wires), [cable("Tether")], equipment("End", halves(*naming[2:]), wires))
