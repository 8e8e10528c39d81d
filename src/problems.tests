// Each finder has its own tests. These are of the list as a whole, and of unequal plugs.
import ./helpers { add, connector, facing, found, label, powered, tethered, wire }

expect found(powered("A:1-B:1 A:2-B:2")).is_empty()
expect found(Design.new()).is_empty()

test "a short comes first, once, with its full path" {
  design = powered("A:1-B:1 A:2-B:2 B:1-B:2")
  expect found(design) == [
    "Short: Top.J1:1 (supply 24V) reaches Top.J1:2 (supply GND)",
    "Wrong power: Top.J1:1 (supply 24V) reaches End.J1:2 (load GND)",
    "Wrong power: Top.J1:2 (supply GND) reaches End.J1:1 (load 24V)",
  ]
  expect find(design)[0].path.map(pin => design.pin_name(pin))
    == ["Top.J1:1", "Tether.A:1", "Tether.B:1", "Tether.B:2", "Tether.A:2", "Top.J1:2"]
}

test "plugs with different pin counts are flagged once, and don't hide a short" {
  var design = tethered("A:1-A:2")
  label(edit design, "Top.J1", "supply 24V, supply GND")
  design.set_pin_count(connector(design, "Top.J1"), 2)
  expect found(design) == [
    "Short: Top.J1:1 (supply 24V) reaches Top.J1:2 (supply GND)",
    "Plugs differ: Tether.A (4 pins) mates with Top.J1 (2 pins)",
  ]
}

test "a signal with no second end, and loads with no supply, are flagged" {
  var design = Design.new()
  add(edit design, "Box", :equipment, 4)
  label(edit design, "Box.J1", "signal TX, load 5V, load 5V, spare")
  wire(edit design, "Box", "J1:2-J1:3")
  expect found(design) == [
    "No supply: Box.J1:2 (load 5V) reaches no supply",
    "Dead end: Box.J1:1 (signal TX) goes nowhere",
  ]
}

test "a load doesn't drive an input" {
  expect found(facing("input RXD", "load 5V")) == [
    "Wrong signal: End.J1:1 (load 5V) reaches Top.J1:1 (input RXD)",
    "No supply: End.J1:1 (load 5V) reaches no supply",
    "No output: Top.J1:1 (input RXD) reaches no output",
  ]
}
