"""Builds and writes designs, for the scripts beside this file."""
import json


def on(plug, labels):
    """Gives these labels to a connector's pins, from the first."""
    return {f"{plug}:{n}": label for n, label in enumerate(labels, 1)}


def strung(plug, first, last):
    """Wires each of these pins to the next."""
    return {f"{plug}:{n}": f"{plug}:{n + 1}" for n in range(first, last)}


def equipment(name, connectors, labels, wires={}):
    return dict(name=name, kind="equipment", connectors=connectors, wires=wires, labels=labels, pairs={})


def cable(name, pins, labels=(), pairs={}):
    """It's wired straight through, and has the same labels at both ends."""
    wires = {f"A:{n}": f"B:{n}" for n in range(1, pins + 1)}
    labels = on("A", labels) | on("B", labels)
    return dict(name=name, kind="cable", connectors={"A": pins, "B": pins}, wires=wires, labels=labels, pairs=pairs)


def alone(part):
    return dict(parts=[part], mates={})


def chain(top, cables, end):
    """Plugs the cables into one another, between the J1s of two pieces of equipment."""
    between = [f"{part['name']}.{plug}" for part in cables for plug in "AB"]
    plugs = [f"{top['name']}.J1", *between, f"{end['name']}.J1"]
    return dict(parts=[top, *cables, end], mates=dict(zip(plugs[::2], plugs[1::2])))


def write(file, design):
    with open(file, "w") as out:
        json.dump(design, out)
