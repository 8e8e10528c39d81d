import ./helpers {
  add, connector, facing, found, label, lander, mate, part, powered, tethered, wire,
}
import ./problems

// Tether has the labels of Top and End on its own pins too, and lacks the wire from A:1 to B:1.
fn with_a_wire_forgotten(labels: Str) -> Design {
  var design = facing(labels, labels)
  for end in ["Tether.A", "Tether.B"] { label(edit design, end, labels) }
  design.set_wires(helpers.pin(design, "Tether.A:1"), [])
  design
}

// Chains that stop short

test "a missing wire is a dead end from both sides" {
  expect found(powered("A:1-B:1")) == [
    "Dead end: Top.J1:2 (supply GND) stops at Tether.A:2",
    "Dead end: End.J1:2 (load GND) stops at Tether.B:2",
  ]
}

test "a live branch that stops is flagged, though the other branch arrives" {
  expect found(powered("A:1-B:1 A:2-B:2 A:1-B:4"))
    == ["Dead end: Top.J1:1 (supply 24V) stops at End.J1:4"]
}

test "doubled power wires that end at one contact of an open plug are a dead end" {
  var design = tethered("A:1-B:1 A:2-B:1")
  label(edit design, "Top.J1", "supply 24V, supply 24V")
  design.unmate(connector(design, "End.J1"))
  expect found(design) == ["Dead end: Top.J1:1 (supply 24V) stops at Tether.B:1"]
}

test "a splice's open branch is a dead end, in whatever shape its pins are joined" {
  var design = powered("A:2-B:2")
  _ = design.add_connector(part(design, "Tether"), "C", 1)
  wire(edit design, "Tether", each("A:1-B:1 A:1-C:1", "A:1-C:1 C:1-B:1", "A:1-B:1 A:1-C:1 C:1-B:1"))
  expect found(design) == ["Dead end: Top.J1:1 (supply 24V) stops at Tether.C:1"]
}

test "an unlabeled wire may end at an open plug or a spare, but not at a bare contact" {
  var design = tethered("A:4-B:4")
  expect found(design)
    == ["Dead end: End.J1:4 stops at Top.J1:4", "Dead end: Top.J1:4 stops at End.J1:4"]
  label(edit design, "Top.J1", "spare", first: 4)
  design.unmate(connector(design, "End.J1"))
  expect found(design).is_empty()
}

test "outputs and inputs count as signals for dead ends" {
  var design = facing("output RTS", "input CTS")
  design.unmate(connector(design, "End.J1"))
  expect found(design) == [
    "Dead end: Top.J1:1 (output RTS) stops at Tether.B:1",
    "Dead end: End.J1:1 (input CTS) goes nowhere",
  ]
}

// Labeled pins that lack their wire

test "labels on a cable don't hide its missing wire, mated or not" {
  var design = with_a_wire_forgotten("signal CANH, signal CANL"), unplugged = copy design
  dead_ends: List<Text> = [
    "Dead end: Tether.A:1 (signal CANH) goes nowhere",
    "Dead end: Tether.B:1 (signal CANH) goes nowhere",
  ]
  expect found(design) == dead_ends

  for end in ["Top.J1", "End.J1"] { unplugged.unmate(connector(design, end)) }
  expect found(unplugged).filter(problem => problem.contains("Tether")) == dead_ends

  wire(edit design, "Tether", "A:1-B:1")
  expect found(design).is_empty()
}

test "a splice's unwired branch is a dead end though it's labeled, unless it's a spare" {
  var design = Design.new()
  add(edit design, "Y", :splice, 1)
  wire(edit design, "Y", "A:1-B:1")
  for (plug, device) in [("A", "Top"), ("B", "Camera"), ("C", "Lamp")] {
    add(edit design, device, :equipment, 1)
    mate(edit design, "Y.{plug}", "{device}.J1")
    label(edit design, "Y.{plug}", "supply 24V")
    label(edit design, "{device}.J1", if device == "Top" { "supply 24V" } else { "load 24V" })
  }

  expect found(design) == ["Dead end: Y.C:1 (supply 24V) goes nowhere"]
  for pin in design.pins() { design.set_label(pin, :spare, "") }
  expect found(design).is_empty()
}

test "no supply and no output wait while a labeled pin lacks its wire" {
  name = each("load 24V", "input RXD")
  expect found(with_a_wire_forgotten(name))
    == ["Dead end: Tether.A:1 ({name}) goes nowhere", "Dead end: Tether.B:1 ({name}) goes nowhere"]
}

test "a chain with a labeled pin that lacks its wire keeps its other flags" {
  var design = with_a_wire_forgotten("signal CANH")
  design.clear_label(helpers.pin(design, "Top.J1:1"))
  label(edit design, "End.J1", "signal CANL")
  expect found(design) == [
    "Wrong signal: Tether.B:1 (signal CANH) reaches End.J1:1 (signal CANL)",
    "Dead end: Tether.A:1 (signal CANH) goes nowhere",
    "Dead end: Tether.A:1 (signal CANH) stops at Top.J1:1",
    "Dead end: Tether.B:1 (signal CANH) goes nowhere",
  ]
}

test "an unwired pin is no dead end if its label has no twin, is a spare or is on equipment" {
  var design = lander()
  label(edit design, "Y.A", "load 12V", first: 7)
  for end in ["Tether.A", "Tether.B"] { label(edit design, end, "spare", first: 8) }
  expect problems.find(design).map(problem => problem.kind)
    == [:wrong_power, :crossed_pair, :crossed_pair]

  var boxed = with_a_wire_forgotten("signal CANH")
  boxed.set_kind(part(boxed, "Tether"), :equipment)
  expect found(boxed).is_empty()
}
