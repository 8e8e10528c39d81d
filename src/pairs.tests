import ./helpers { add, connector, label, mate, pair, part, pin, tethered, wire }

const straight = "A:1-B:1 A:2-B:2 A:3-B:3 A:4-B:4"

// Gives each separation as the two ends of its path.
fn separated(design: Design) -> List<Text> {
  separations(design, design.nets())
    .map(path => "{design.pin_name(path[0])} {design.pin_name(path[path.size - 1])}")
}

// Top sends a pair of signals on pins 1 and 2.
fn with_signals(wires: Str) -> Design {
  var design = tethered(wires)
  label(edit design, "Top.J1", "signal TX+, signal TX-")
  pair(edit design, "Top.J1", [(1, 2)])
  design
}

test "a pair may move to other pins, and through a cable with no pairs marked" {
  var design = with_signals("A:1-B:3 A:2-B:4")
  pair(edit design, "End.J1", [(3, 4)])
  expect separated(design).is_empty()
  pair(edit design, each("Tether.A", "Tether.B"), [(1, 2), (3, 4)])
  expect separated(design).is_empty()
}

test "a pair is split if its legs are twisted with other wires, though every pin rings out" {
  var design = with_signals(straight)
  pair(edit design, "Tether.B", [(1, 3), (2, 4)])
  expect separated(design) == ["Top.J1:1 Tether.B:1", "Tether.B:1 Top.J1:1", "Tether.B:2 Top.J1:2"]
}

test "a cable whose two ends disagree about its pairs is split, with no labels at all" {
  var design = Design.new()
  add(edit design, "Tether", :cable, 3)
  wire(edit design, "Tether", "A:1-B:1 A:2-B:3 A:3-B:2")
  pair(edit design, "Tether.A", [(1, 2)])
  pair(edit design, "Tether.B", [(1, 2)])
  expect separated(design) == ["Tether.A:1 Tether.B:1", "Tether.B:1 Tether.A:1"]
}

test "a pair of signals is split if it takes the plain wires of a cable that has pairs" {
  var design = with_signals(straight)
  pair(edit design, "Tether.A", [(3, 4)])
  expect separated(design) == ["Top.J1:1 Tether.A:1"]
}

// Pin 1 of Top goes to Y.B alone, and pin 2 goes to both Y.B and Y.C.
fn branching() -> Design {
  var design = Design.new()
  add(edit design, "Top", :equipment, 2)
  add(edit design, "Y", :splice, 2)
  mate(edit design, "Top.J1", "Y.A")
  wire(edit design, "Y", "A:1-B:1 A:2-B:2 A:2-C:2")
  pair(edit design, "Top.J1", [(1, 2)])
  design
}

test "a leg may not branch off alone, unless it's a shared supply or return" {
  var design = branching()
  expect separated(design) == ["Top.J1:2 Y.C:2"]
  label(edit design, "Top.J1", "supply GND", first: 2)
  expect separated(design).is_empty()
}

test "a supply and its return may not go separate ways" {
  var design = branching()
  label(edit design, "Top.J1", "supply 24V, supply GND")
  design.set_wires(pin(design, "Y.B:2"), [])
  expect separated(design) == ["Top.J1:1 Y.B:1"]
}

// Top sends 24V on pin 1, paired with its return on pin 2.
fn with_power(wires: Str) -> Design {
  var design = tethered(wires)
  label(edit design, "Top.J1", "supply 24V, supply GND")
  pair(edit design, "Top.J1", [(1, 2)])
  design
}

test "neither leg of a power pair may be twisted with another wire, nor both" {
  var design = with_power(straight)
  pair(edit design, "Tether.A", [(1, 3)])
  expect separated(design) == ["Top.J1:1 Tether.A:1"]
  pair(edit design, "Tether.A", [(2, 4)])
  expect separated(design) == ["Top.J1:1 Tether.A:1"]
  design.unpair(pin(design, "Tether.A:1"))
  expect separated(design) == ["Top.J1:2 Tether.A:2"]
}

test "it may be in equipment, or in a part that also twists the two legs together" {
  var design = with_power(straight)
  pair(edit design, "Tether.A", [(1, 3)])
  if each(true, false) {
    design.set_kind(part(design, "Tether"), :equipment)
  } else {
    pair(edit design, "Tether.B", [(1, 2)])
  }

  expect separated(design).is_empty()
}

test "the path goes on past a connector where the leg also has an unpaired pin" {
  var design = with_power(straight + " A:2-A:4")
  design.set_wires(pin(design, "Tether.B:4"), [])
  for end in ["Tether.A", "Tether.B"] { pair(edit design, end, [(2, 3)]) }
  expect separated(design) == ["Top.J1:2 Tether.B:2"]
}

test "a leg that's twisted with itself is away from its partner, but isn't a split of its own" {
  var design = with_power(straight + " A:1-A:3")
  pair(edit design, "Tether.A", [(1, 3)])
  expect separated(design) == ["Top.J1:1 Tether.A:1"]
  design.unpair(pin(design, "Top.J1:1"))
  expect separated(design).is_empty()
}

test "a pin has one partner" {
  var design = tethered("")
  pair(edit design, "Tether.A", [(1, 2), (1, 3)])
  expect not design.partners.has(pin(design, "Tether.A:2"))
  expect design.pair(pin(design, "Tether.A:4"), each(3, 4, 5)) fails _
  expect design.set_pin_count(connector(design, "Tether.A"), 2) fails _
}
