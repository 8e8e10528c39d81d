import ./helpers { add, bridged_rails, facing, found, label, mate, part, powered, tethered, wire }
import ./problems { find }

// Shorts

test "each two of three shorted supplies are flagged, unless they share a name" {
  var design = tethered("A:1-A:2 A:2-A:3")
  label(edit design, "Top.J1", "supply 5V, supply 12V, supply 5v")
  expect find(design).count(problem => problem.kind is :short) == 3
  label(edit design, "Top.J1", "supply 5V, supply 5V", first: 2)
  expect find(design).count(problem => problem.kind is :short) == 0
}

test "differently named supplies are a short, whatever their volts" {
  var design = facing("supply 12V, supply 24V", "load 9-36V, load 18-36V")
  expect found(design).is_empty()
  wire(edit design, "Tether", "A:1-A:2")
  expect found(design) == [
    "Short: Top.J1:1 (supply 12V) reaches Top.J1:2 (supply 24V)",
    "Wrong power: Top.J1:1 (supply 12V) reaches End.J1:2 (load 18-36V)",
  ]
  expect found(facing("supply 24V", "supply 24.0V"))
    == ["Short: End.J1:1 (supply 24.0V) reaches Top.J1:1 (supply 24V)"]
}

test "a bridge between two rails is one short, and one wrong power for each load" {
  design = bridged_rails()
  expect found(design) == [
    "Short: Top.J1:4 (supply 24V) reaches Top.J1:5 (supply GND)",
    "Wrong power: Top.J1:4 (supply 24V) reaches End.J1:5 (load GND)",
    "Wrong power: Top.J1:4 (supply 24V) reaches End.J1:6 (load GND)",
    "Wrong power: Top.J1:4 (supply 24V) reaches End.J1:7 (load GND)",
    "Wrong power: Top.J1:4 (supply 24V) reaches End.J1:8 (load GND)",
    "Wrong power: Top.J1:5 (supply GND) reaches End.J1:4 (load 24V)",
    "Wrong power: Top.J1:5 (supply GND) reaches End.J1:1 (load 24V)",
    "Wrong power: Top.J1:5 (supply GND) reaches End.J1:2 (load 24V)",
    "Wrong power: Top.J1:5 (supply GND) reaches End.J1:3 (load 24V)",
  ]
  expect find(design)[0].path.map(pin => design.pin_name(pin))
    == ["Top.J1:4", "Tether.A:4", "Tether.B:4", "Tether.B:5", "Tether.A:5", "Top.J1:5"]
}

test "shorts on separate chains are flagged separately, though they have the same names" {
  var design = facing(
    "supply 24V, supply GND, supply 24V, supply GND",
    "load 24V, load GND, load 24V, load GND",
  )
  wire(edit design, "Tether", "A:1-A:2 A:3-A:4")
  expect found(design) == [
    "Short: Top.J1:1 (supply 24V) reaches Top.J1:2 (supply GND)",
    "Short: Top.J1:3 (supply 24V) reaches Top.J1:4 (supply GND)",
    "Wrong power: Top.J1:1 (supply 24V) reaches End.J1:2 (load GND)",
    "Wrong power: Top.J1:2 (supply GND) reaches End.J1:1 (load 24V)",
    "Wrong power: Top.J1:3 (supply 24V) reaches End.J1:4 (load GND)",
    "Wrong power: Top.J1:4 (supply GND) reaches End.J1:3 (load 24V)",
  ]
}

test "of equally short paths, a short takes the first start in the tables, and then the first end" {
  var design = Design.new()
  add(edit design, "Top", :equipment, 1)
  add(edit design, "End", :equipment, 4)
  _ = design.add_connector(part(design, "Top"), "J2", 4)
  mate(edit design, "Top.J2", "End.J1")
  label(edit design, "Top.J2", "supply GND", first: 2)
  label(edit design, "End.J1", "supply 24V")
  label(edit design, "End.J1", "supply GND", first: 3)
  wire(edit design, "End", "J1:1-J1:2 J1:1-J1:4 J1:4-J1:3")
  expect found(design)[0] == "Short: End.J1:1 (supply 24V) reaches Top.J2:2 (supply GND)"

  label(edit design, "Top.J2", "supply 24V", first: 4)
  expect found(design)[0] == "Short: Top.J2:4 (supply 24V) reaches End.J1:3 (supply GND)"
}

// Wrong power

test "reversed power is flagged" {
  expect found(powered("A:1-B:2 A:2-B:1")) == [
    "Wrong power: Top.J1:1 (supply 24V) reaches End.J1:2 (load GND)",
    "Wrong power: Top.J1:2 (supply GND) reaches End.J1:1 (load 24V)",
  ]
}

test "power on a signal or a spare is flagged, even if the names match" {
  var design = powered("A:1-B:1 A:2-B:2")
  label(edit design, "End.J1", each("signal 24V", "spare"))
  expect find(design).map(problem => problem.kind) == [:wrong_power]
}

test "outputs and inputs count as signals for wrong power" {
  label = each("input CTS from RTS", "input 24V", "output 24V")
  expect found(facing("supply 24V", label))
    == ["Wrong power: Top.J1:1 (supply 24V) reaches End.J1:1 ({label})"]
}

test "a supply feeds a range that holds all its volts, ends included" {
  supply = each("9V", "36.0V", "24V MAIN", "22-29.4V", "9-36V")
  expect found(facing("supply {supply}", "load 9-36V")).is_empty()
}

test "only the first word of a supply's name gives its volts, and a range's ends may be equal" {
  expect found(facing("supply 24V MAIN", "load 24-24V")).is_empty()
  expect found(facing(each("supply 24V RTN", "supply 24V AC"), "load 9-36V")).is_empty()
  expect found(facing("supply RTN 24V", "load 9-36V"))
    == ["Wrong power: Top.J1:1 (supply RTN 24V) reaches End.J1:1 (load 9-36V)"]
}

test "a load gets wrong power unless it has the supply's name or a range that holds its volts" {
  (supply, load) = each(
    ("8.999V", "9-36V"),
    ("48V", "9-36V"),
    ("30-42V", "9-36V"),
    ("-12V", "9-36V"),
    ("24v", "9-36V"),
    ("GND", "9-36V"),
    ("24V", "36-9V"),
    ("24.0V", "24V"),
    ("24V MAIN", "24V"),
    ("24V", "9-36V MAIN"),
  )
  expect found(facing("supply {supply}", "load {load}"))
    == ["Wrong power: Top.J1:1 (supply {supply}) reaches End.J1:1 (load {load})"]
}
