#!/usr/bin/env python3
"""Opens two rails of many supply pins that are bridged once, writes the checklist and edits a pin."""
import json

import session

# Each takes some hundredths of a second. This leaves room for a slow machine.
MOST_SECONDS = 2

for pins in [500, 999]:
    rails = {"J1": "24V", "J2": "GND"}
    wires = {f"{plug}:{n}": f"{plug}:{n + 1}" for plug in rails for n in range(1, pins)}
    wires[f"J1:{pins}"] = "J2:1"
    labels = {f"{plug}:{n}": f"supply {name}" for plug, name in rails.items() for n in range(1, pins + 1)}
    connectors = {plug: pins for plug in rails}
    rack = dict(name="Rack", kind="equipment", connectors=connectors, wires=wires, labels=labels, pairs={})
    with open("rails.json", "w") as file:
        json.dump(dict(parts=[rack], mates={}), file)

    short = f"Short: Rack.J1:{pins} (supply 24V) reaches Rack.J2:1 (supply GND)"
    with session.opened("rails.json") as press:
        assert press(b"", short.encode()) < MOST_SECONDS
        assert press(b"b", b"rails.checklist.txt") < MOST_SECONDS
        assert press(b"-", b"Rack.J1:2 (supply 24V) reaches Rack.J1:1 (spare)") < MOST_SECONDS

    with open("rails.checklist.txt") as file:
        checklist = file.read()
    assert "the tables have 1 problem." in checklist and short in checklist
