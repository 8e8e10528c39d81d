#!/usr/bin/env python3
"""Opens the largest ground planes, wrongly named, writes the checklist and edits a pin."""
import itertools
from pathlib import Path

import rigs
import session

PINS, HALF = 998, 499

PLANES = {
    f"J1:{first}": ", ".join(f"J1:{n}" for n in range(first + 1, first + HALF)) for first in [1, HALF + 1]
}
STRINGS = rigs.strung("J1", 1, HALF) | rigs.strung("J1", HALF + 1, PINS)
FIRST_PLANE = {"J1:1": PLANES["J1:1"]}


def halves(first, second):
    """A name with {} in it is numbered, so that each of its pins has a different label."""
    return [label.format(n) for label in [first, second] for n in range(HALF)]


def grounded(name, first, second, wires=PLANES):
    return rigs.equipment(name, {"J1": PINS}, rigs.on("J1", halves(first, second)), wires)


def check(top, cables, end, flag=None, count=""):
    rigs.write("planes.json", rigs.chain(top, cables, end))
    with session.opened("planes.json", is_timed=True) as press:
        press(b"", f"Problems: {count}".encode())
        press(b"b", b"planes.checklist.txt")
        press(b"s!\r", b"Path of Top.J1:2")

    checklist = Path("planes.checklist.txt").read_text()
    assert flag is None or checklist.count(f"\n  {flag}: ") == count


top = grounded("Top", "signal AGND", "signal DGND")
misnamed = grounded("End", "signal DGND", "signal SHIELD")
crossed = grounded("End", "signal DGND", "signal AGND")
tether = rigs.cable("Tether", PINS)
check(top, [tether], misnamed, "Wrong signal", PINS)
check(top, [tether], crossed, "Crossed pair", PINS)

# It's as quick through many cables, even if they're labeled too.
many = [rigs.cable(f"C{n}", PINS) for n in range(10)]
check(top, many, crossed, "Crossed pair", PINS)
drawn = [rigs.cable(f"C{n}", PINS, halves("signal AGND", "signal DGND")) for n in range(3)]
check(top, drawn, misnamed, "Wrong signal", PINS)

# And if each plane is traced from a test socket, which isn't an end of the crossed pairs.
tapped = grounded("Top", "signal AGND", "signal DGND", PLANES | {"J2:1": "J1:1", "J2:2": f"J1:{HALF + 1}"})
tapped["connectors"]["J2"] = 2
tapped["labels"] |= rigs.on("J2", ["signal AGND", "signal DGND"])
check(tapped, many, crossed, "Crossed pair", PINS)

# And however the pins are joined, whether they have a few wrong names or many.
NAMINGS = [
    ("signal AGND", "signal DGND", "signal DGND", "signal SHIELD"),
    ("signal AGND", "signal DGND", "signal DGND", "signal AGND"),
    ("signal A{}", "signal B{}", "signal B{}", "signal C{}"),
    ("signal A{}", "signal DGND", "signal DGND", "signal C{}"),
    ("signal AGND", "signal B{}", "signal B{}", "signal AGND"),
    ("signal TXA", "signal TXB", "input RXB", "input RXC"),
]
for wires, naming in itertools.product([PLANES, STRINGS, FIRST_PLANE, {}], NAMINGS):
    print(naming)
    check(grounded("Top", *naming[:2], wires), [tether], grounded("End", *naming[2:], wires))
