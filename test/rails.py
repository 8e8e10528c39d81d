#!/usr/bin/env python3
"""Opens two rails of many supply pins that are bridged once, writes the checklist and edits a pin."""
from pathlib import Path

import rigs
import session

for pins in [500, 999]:
    wires = rigs.strung("J1", 1, pins) | rigs.strung("J2", 1, pins) | {f"J1:{pins}": "J2:1"}
    labels = rigs.on("J1", ["supply 24V"] * pins) | rigs.on("J2", ["supply GND"] * pins)
    rigs.write("rails.json", rigs.alone(rigs.equipment("Rack", {"J1": pins, "J2": pins}, labels, wires)))

    short = f"Short: Rack.J1:{pins} (supply 24V) reaches Rack.J2:1 (supply GND)"
    with session.opened("rails.json", is_timed=True) as press:
        press(b"", short.encode())
        press(b"b", b"rails.checklist.txt")
        press(b"-", b"Rack.J1:2 (supply 24V) reaches Rack.J1:1 (spare)")

    checklist = Path("rails.checklist.txt").read_text()
    assert "the tables have 1 problem." in checklist and short in checklist
