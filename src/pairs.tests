import ./helpers { add, chain, connector, label, mate, pair, pin, wire }

const straight = "A:1-B:1 A:2-B:2 A:3-B:3 A:4-B:4"

// Gives each separation as the two ends of its path.
fn separated(design: Design) -> List<Text> {
  separations(design, design.nets())
    .map(path => "{design.pin_name(path[0])} {design.pin_name(path[path.size - 1])}")
}

// Top sends a pair of signals on pins 1 and 2.
fn with_signals(wires: Str) -> Design {
  var design = chain(wires)
  label(edit design, "Top.J1", :signal, "1=TX+ 2=TX-")
  pair(edit design, "Top.J1", [(1, 2)])
  design
}

test "a pair may move to other pins, and through a cable with no pairs marked" {
  var design = with_signals("A:1-B:3 A:2-B:4")
  pair(edit design, "Sub.J1", [(3, 4)])
  expect separated(design).is_empty()
  pair(edit design, each("Lead.A", "Lead.B"), [(1, 2), (3, 4)])
  expect separated(design).is_empty()
}

test "a pair is split if its legs are twisted with other wires, though every pin rings out" {
  var design = with_signals(straight)
  pair(edit design, "Lead.B", [(1, 3), (2, 4)])
  expect separated(design) == ["Top.J1:1 Lead.B:1", "Lead.B:1 Top.J1:1", "Lead.B:2 Top.J1:2"]
}

test "a cable whose two ends disagree about its pairs is split, with no labels at all" {
  var design = Design.new()
  add(edit design, "Lead", :cable, 3)
  wire(edit design, "Lead", "A:1-B:1 A:2-B:3 A:3-B:2")
  pair(edit design, "Lead.A", [(1, 2)])
  pair(edit design, "Lead.B", [(1, 2)])
  expect separated(design) == ["Lead.A:1 Lead.B:1", "Lead.B:1 Lead.A:1"]
}

test "a pair of signals is split if it takes the plain wires of a cable that has pairs" {
  var design = with_signals(straight)
  pair(edit design, "Lead.A", [(3, 4)])
  expect separated(design) == ["Top.J1:1 Lead.A:1"]
}

// Pin 1 of Top goes to Y.B alone, and pin 2 goes to both Y.B and Y.C.
fn branching() -> Design {
  var design = Design.new()
  add(edit design, "Top", :equipment, 2)
  add(edit design, "Y", :splice, 2)
  mate(edit design, "Top.J1", "Y.A")
  wire(edit design, "Y", "A:1-B:1 A:2-B:2 A:2-C:2")
  pair(edit design, "Top.J1", [(1, 2)])
  design
}

test "a leg may not branch off alone, unless it's a shared supply or return" {
  var design = branching()
  expect separated(design) == ["Top.J1:2 Y.C:2"]
  label(edit design, "Top.J1", :supply, "2=GND")
  expect separated(design).is_empty()
}

test "a supply and its return may not go separate ways" {
  var design = branching()
  label(edit design, "Top.J1", :supply, "1=24V 2=GND")
  design.set_wires(pin(design, "Y.B:2"), [])
  expect separated(design) == ["Top.J1:1 Y.B:1"]
}

// NOTES.md has this as an open question.
test "one leg of a power pair may be twisted with another wire, but not both" {
  var design = chain(straight)
  label(edit design, "Top.J1", :supply, "1=24V 2=GND")
  pair(edit design, "Top.J1", [(1, 2)])
  pair(edit design, "Lead.A", [(1, 3)])
  expect separated(design).is_empty()
  pair(edit design, "Lead.A", [(2, 4)])
  expect separated(design) == ["Top.J1:1 Lead.A:1"]
}

test "a pin has one partner" {
  var design = chain("")
  pair(edit design, "Lead.A", [(1, 2), (1, 3)])
  expect not design.partners.has(pin(design, "Lead.A:2"))
  expect design.pair(pin(design, "Lead.A:4"), each(3, 4, 5)) fails _
  expect design.set_pin_count(connector(design, "Lead.A"), 2) fails _
}
