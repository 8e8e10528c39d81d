#!/usr/bin/env python3
"""Opens one chain of the most pins that a connector can have, each with a different label."""
from pathlib import Path

import rigs
import session

PINS = 999

for label, problem in [
    ("output N{}", "Outputs clash: Rack.J1:1 (output N1) reaches Rack.J1:2 (output N2)"),
    ("input RX{}", "No output: Rack.J1:1 (input RX1) reaches no output"),
    ("load 0-{}V", "No supply: Rack.J1:1 (load 0-1V) reaches no supply"),
]:
    labels = rigs.on("J1", [label.format(n) for n in range(1, PINS + 1)])
    rack = rigs.equipment("Rack", {"J1": PINS}, labels, rigs.strung("J1", 1, PINS))
    rigs.write("chain.json", rigs.alone(rack))

    with session.opened("chain.json", is_timed=True) as press:
        press(b"", problem.encode())
        press(b"b", b"chain.checklist.txt")

    checklist = Path("chain.checklist.txt").read_text()
    assert "the tables have 1 problem." in checklist and problem in checklist
