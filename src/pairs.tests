import ./helpers { add, connector, facing, found, label, mate, pair, part, pin, tethered, wire }
import ./wiring { PinNumber }

const straight = "A:1-B:1 A:2-B:2 A:3-B:3 A:4-B:4"

// Gives each separation as the two ends of its path.
fn separated(design: Design) -> List<Text> {
  separations(design, design.nets())
    .map(path => "{design.pin_name(path[0])} {design.pin_name(path[path.size - 1])}")
}

// Top sends a pair of signals on pins 1 and 2.
fn with_signals(wires: Str) -> Design {
  var design = tethered(wires)
  label(edit design, "Top.J1", "signal TX+, signal TX-")
  pair(edit design, "Top.J1", [(1, 2)])
  design
}

// Top sends 24V on pin 1, paired with its return on pin 2.
fn with_power(wires: Str) -> Design {
  var design = tethered(wires)
  label(edit design, "Top.J1", "supply 24V, supply GND")
  pair(edit design, "Top.J1", [(1, 2)])
  design
}

// Pin 1 of Top goes to Y.B alone, and pin 2 goes to both Y.B and Y.C.
fn branching() -> Design {
  var design = Design.new()
  add(edit design, "Top", :equipment, 2)
  add(edit design, "Y", :splice, 2)
  mate(edit design, "Top.J1", "Y.A")
  wire(edit design, "Y", "A:1-B:1 A:2-B:2 A:2-C:2")
  pair(edit design, "Top.J1", [(1, 2)])
  design
}

test "a pin has one partner" {
  var design = tethered("")
  pair(edit design, "Tether.A", [(1, 2), (1, 3)])
  expect not design.partners.has(pin(design, "Tether.A:2"))
  expect design.pair(pin(design, "Tether.A:4"), each(3, 4, 5)) fails _
  expect design.set_pin_count(connector(design, "Tether.A"), 2) fails _
}

// Pairs of signals, or with no labels

test "a split pair says where its legs part" {
  var design = tethered("A:1-B:1 A:2-B:2")
  for end in ["Top.J1", "End.J1"] { label(edit design, end, "signal TX+, signal TX-") }
  pair(edit design, "Top.J1", [(1, 2)])
  pair(edit design, "Tether.A", [(1, 3)])
  expect found(design)[0] == "Split pair: Top.J1:1 (signal TX+) parts from pin 2 at Tether.A:1"
}

test "a pair may move to other pins, and through a cable with no pairs marked" {
  var design = with_signals("A:1-B:3 A:2-B:4")
  pair(edit design, "End.J1", [(3, 4)])
  expect separated(design).is_empty()
  pair(edit design, each("Tether.A", "Tether.B"), [(1, 2), (3, 4)])
  expect separated(design).is_empty()
}

test "a pair is split if its legs are twisted with other wires, though every pin rings out" {
  var design = with_signals(straight)
  pair(edit design, "Tether.B", [(1, 3), (2, 4)])
  expect separated(design) == ["Top.J1:1 Tether.B:1", "Tether.B:1 Top.J1:1", "Tether.B:2 Top.J1:2"]
}

test "a cable whose two ends disagree about its pairs is split, with no labels at all" {
  var design = Design.new()
  add(edit design, "Tether", :cable, 3)
  wire(edit design, "Tether", "A:1-B:1 A:2-B:3 A:3-B:2")
  pair(edit design, "Tether.A", [(1, 2)])
  pair(edit design, "Tether.B", [(1, 2)])
  expect separated(design) == ["Tether.A:1 Tether.B:1", "Tether.B:1 Tether.A:1"]
}

test "a pair of signals is split if it takes the plain wires of a cable that has pairs" {
  var design = with_signals(straight)
  pair(edit design, "Tether.A", [(3, 4)])
  expect separated(design) == ["Top.J1:1 Tether.A:1"]
}

// Pairs that carry power

test "a leg may not branch off alone, unless it's a shared supply or return" {
  var design = branching()
  expect separated(design) == ["Top.J1:2 Y.C:2"]
  label(edit design, "Top.J1", "supply GND", first: 2)
  expect separated(design).is_empty()
}

test "a supply and its return may not go separate ways" {
  var design = branching()
  label(edit design, "Top.J1", "supply 24V, supply GND")
  design.set_wires(pin(design, "Y.B:2"), [])
  expect separated(design) == ["Top.J1:1 Y.B:1"]
}

test "a ground that two rails share isn't a split" {
  var design = facing(
    "supply 24V, supply GND, supply 12V, supply GND",
    "load 24V, load GND, load 12V, load GND",
  )
  wire(edit design, "Top", "J1:2-J1:4")
  both: List<(PinNumber, PinNumber)> = [(1, 2), (3, 4)]
  (in_tether, at_end) =
    each((both[..], both[..]), (both[..1], both[..]), (both[..0], both[..]), (both[..], both[1..]))
  pair(edit design, "Top.J1", both)
  for end in ["Tether.A", "Tether.B"] { pair(edit design, end, in_tether) }
  pair(edit design, "End.J1", at_end)
  expect found(design).is_empty()
}

test "a power pair is split if a cable twists one leg with another wire and leaves the other loose" {
  third = each("spare", "signal TRIG")
  var design = facing("supply 24V, supply GND, {third}", "load 24V, load GND, {third}")
  for end in ["Top.J1", "End.J1"] { pair(edit design, end, [(1, 2)]) }
  for end in ["Tether.A", "Tether.B"] { pair(edit design, end, [(1, 3)]) }
  expect found(design) == ["Split pair: Top.J1:1 (supply 24V) parts from pin 2 at Tether.A:1"]
  for end in ["Tether.A", "Tether.B"] { pair(edit design, end, [(1, 2)]) }
  expect found(design).is_empty()
}

test "neither leg of a power pair may be twisted with another wire, nor both" {
  var design = with_power(straight)
  pair(edit design, "Tether.A", [(1, 3)])
  expect separated(design) == ["Top.J1:1 Tether.A:1"]
  pair(edit design, "Tether.A", [(2, 4)])
  expect separated(design) == ["Top.J1:1 Tether.A:1"]
  design.unpair(pin(design, "Tether.A:1"))
  expect separated(design) == ["Top.J1:2 Tether.A:2"]
}

test "a power leg may be twisted with another wire in equipment, or in a part that pairs both legs" {
  var design = with_power(straight)
  pair(edit design, "Tether.A", [(1, 3)])
  if each(true, false) {
    design.set_kind(part(design, "Tether"), :equipment)
  } else {
    pair(edit design, "Tether.B", [(1, 2)])
  }

  expect separated(design).is_empty()
}

test "a split's path goes on past a connector where the leg also has an unpaired pin" {
  var design = with_power(straight + " A:2-A:4")
  design.set_wires(pin(design, "Tether.B:4"), [])
  for end in ["Tether.A", "Tether.B"] { pair(edit design, end, [(2, 3)]) }
  expect separated(design) == ["Top.J1:2 Tether.B:2"]
}

test "a leg that's twisted with itself is away from its partner, but isn't a split of its own" {
  var design = with_power(straight + " A:1-A:3")
  pair(edit design, "Tether.A", [(1, 3)])
  expect separated(design) == ["Top.J1:1 Tether.A:1"]
  design.unpair(pin(design, "Top.J1:1"))
  expect separated(design).is_empty()
}
