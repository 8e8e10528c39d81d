#!/usr/bin/env python3
"""Opens one chain of the most pins that a connector can have, each with a different label."""
import json

import session

PINS = 999

# Each takes a tenth of a second at most. This leaves room for a slow machine.
MOST_SECONDS = 2

for label, problem in [
    ("output N{}", "Outputs clash: Rack.J1:1 (output N1) reaches Rack.J1:2 (output N2)"),
    ("input RX{}", "No output: Rack.J1:1 (input RX1) reaches no output"),
    ("load 0-{}V", "No supply: Rack.J1:1 (load 0-1V) reaches no supply"),
]:
    wires = {f"J1:{n}": f"J1:{n + 1}" for n in range(1, PINS)}
    labels = {f"J1:{n}": label.format(n) for n in range(1, PINS + 1)}
    rack = dict(name="Rack", kind="equipment", connectors={"J1": PINS}, wires=wires, labels=labels, pairs={})
    with open("chain.json", "w") as file:
        json.dump(dict(parts=[rack], mates={}), file)

    with session.opened("chain.json") as press:
        assert press(b"", problem.encode()) < MOST_SECONDS
        assert press(b"b", b"chain.checklist.txt") < MOST_SECONDS

    with open("chain.checklist.txt") as file:
        checklist = file.read()
    assert "the tables have 1 problem." in checklist and problem in checklist
