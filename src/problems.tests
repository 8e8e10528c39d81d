import ./helpers {
  add, bridged_rails, connector, facing, label, lander, mate, pair, part, tethered, triggered, wire,
}
import ./wiring { PinNumber }
import ./wording

fn found(design: Design) -> List<Text> {
  find(design).map(problem => "{problem.kind.title}: {wording.describe(design, problem)}")
}

// Top supplies 24V and GND on pins 1 and 2, and End takes them on the same pins.
fn powered(wires: Str) -> Design {
  var design = tethered(wires)
  label(edit design, "Top.J1", "supply 24V, supply GND")
  label(edit design, "End.J1", "load 24V, load GND")
  design
}

expect found(powered("A:1-B:1 A:2-B:2")).is_empty()
expect found(Design.new()).is_empty()

test "a short comes first, once, with its full path" {
  design = powered("A:1-B:1 A:2-B:2 B:1-B:2")
  expect found(design) == [
    "Short: Top.J1:1 (supply 24V) reaches Top.J1:2 (supply GND)",
    "Wrong power: Top.J1:1 (supply 24V) reaches End.J1:2 (load GND)",
    "Wrong power: Top.J1:2 (supply GND) reaches End.J1:1 (load 24V)",
  ]
  expect find(design)[0].path.map(pin => design.pin_name(pin))
    == ["Top.J1:1", "Tether.A:1", "Tether.B:1", "Tether.B:2", "Tether.A:2", "Top.J1:2"]
}

test "each two of three shorted supplies are flagged, unless they share a name" {
  var design = tethered("A:1-A:2 A:2-A:3")
  label(edit design, "Top.J1", "supply 5V, supply 12V, supply 5v")
  expect find(design).count(problem => problem.kind is :short) == 3
  label(edit design, "Top.J1", "supply 5V, supply 5V", first: 2)
  expect find(design).count(problem => problem.kind is :short) == 0
}

test "a bridge between two rails is one short, and one wrong power for each load" {
  design = bridged_rails()
  expect found(design) == [
    "Short: Top.J1:4 (supply 24V) reaches Top.J1:5 (supply GND)",
    "Wrong power: Top.J1:4 (supply 24V) reaches End.J1:5 (load GND)",
    "Wrong power: Top.J1:4 (supply 24V) reaches End.J1:6 (load GND)",
    "Wrong power: Top.J1:4 (supply 24V) reaches End.J1:7 (load GND)",
    "Wrong power: Top.J1:4 (supply 24V) reaches End.J1:8 (load GND)",
    "Wrong power: Top.J1:5 (supply GND) reaches End.J1:4 (load 24V)",
    "Wrong power: Top.J1:5 (supply GND) reaches End.J1:1 (load 24V)",
    "Wrong power: Top.J1:5 (supply GND) reaches End.J1:2 (load 24V)",
    "Wrong power: Top.J1:5 (supply GND) reaches End.J1:3 (load 24V)",
  ]
  expect find(design)[0].path.map(pin => design.pin_name(pin))
    == ["Top.J1:4", "Tether.A:4", "Tether.B:4", "Tether.B:5", "Tether.A:5", "Top.J1:5"]
}

test "separate chains are flagged separately, though they have the same names" {
  var design = facing(
    "supply 24V, supply GND, supply 24V, supply GND",
    "load 24V, load GND, load 24V, load GND",
  )
  wire(edit design, "Tether", "A:1-A:2 A:3-A:4")
  expect found(design) == [
    "Short: Top.J1:1 (supply 24V) reaches Top.J1:2 (supply GND)",
    "Short: Top.J1:3 (supply 24V) reaches Top.J1:4 (supply GND)",
    "Wrong power: Top.J1:1 (supply 24V) reaches End.J1:2 (load GND)",
    "Wrong power: Top.J1:2 (supply GND) reaches End.J1:1 (load 24V)",
    "Wrong power: Top.J1:3 (supply 24V) reaches End.J1:4 (load GND)",
    "Wrong power: Top.J1:4 (supply GND) reaches End.J1:3 (load 24V)",
  ]
}

test "of equally short paths, a short takes the first start in the tables, and then the first end" {
  var design = Design.new()
  add(edit design, "Top", :equipment, 1)
  add(edit design, "End", :equipment, 4)
  _ = design.add_connector(part(design, "Top"), "J2", 4)
  mate(edit design, "Top.J2", "End.J1")
  label(edit design, "Top.J2", "supply GND", first: 2)
  label(edit design, "End.J1", "supply 24V")
  label(edit design, "End.J1", "supply GND", first: 3)
  wire(edit design, "End", "J1:1-J1:2 J1:1-J1:4 J1:4-J1:3")
  expect found(design)[0] == "Short: End.J1:1 (supply 24V) reaches Top.J2:2 (supply GND)"

  label(edit design, "Top.J2", "supply 24V", first: 4)
  expect found(design)[0] == "Short: Top.J2:4 (supply 24V) reaches End.J1:3 (supply GND)"
}

test "reversed power is flagged" {
  expect found(powered("A:1-B:2 A:2-B:1")) == [
    "Wrong power: Top.J1:1 (supply 24V) reaches End.J1:2 (load GND)",
    "Wrong power: Top.J1:2 (supply GND) reaches End.J1:1 (load 24V)",
  ]
}

test "power on a signal or a spare is flagged, even if the names match" {
  var design = powered("A:1-B:1 A:2-B:2")
  label(edit design, "End.J1", each("signal 24V", "spare"))
  expect find(design).map(problem => problem.kind) == [:wrong_power]
}

test "a signal has to arrive at a pin of the same name" {
  var design = tethered("A:1-B:1 A:2-B:2 A:3-B:3")
  label(edit design, "Top.J1", "signal CLK, signal DATA, signal SYNC")
  label(edit design, "End.J1", "signal CLK, signal RESET, spare")
  expect found(design) == [
    "Wrong signal: Top.J1:2 (signal DATA) reaches End.J1:2 (signal RESET)",
    "Wrong signal: Top.J1:3 (signal SYNC) reaches End.J1:3 (spare)",
  ]
}

test "a missing wire is a dead end from both sides" {
  expect found(powered("A:1-B:1")) == [
    "Dead end: Top.J1:2 (supply GND) stops at Tether.A:2",
    "Dead end: End.J1:2 (load GND) stops at Tether.B:2",
  ]
}

test "a live branch that stops is flagged, though the other branch arrives" {
  expect found(powered("A:1-B:1 A:2-B:2 A:1-B:4"))
    == ["Dead end: Top.J1:1 (supply 24V) stops at End.J1:4"]
}

test "doubled power wires that end at one contact of an open plug are a dead end" {
  var design = tethered("A:1-B:1 A:2-B:1")
  label(edit design, "Top.J1", "supply 24V, supply 24V")
  design.unmate(connector(design, "End.J1"))
  expect found(design) == ["Dead end: Top.J1:1 (supply 24V) stops at Tether.B:1"]
}

test "a splice's open branch is a dead end, in whatever shape its pins are joined" {
  var design = powered("A:2-B:2")
  _ = design.add_connector(part(design, "Tether"), "C", 1)
  wire(edit design, "Tether", each("A:1-B:1 A:1-C:1", "A:1-C:1 C:1-B:1", "A:1-B:1 A:1-C:1 C:1-B:1"))
  expect found(design) == ["Dead end: Top.J1:1 (supply 24V) stops at Tether.C:1"]
}

test "an unlabeled wire may end at an open plug or a spare, but not at a bare contact" {
  var design = tethered("A:4-B:4")
  expect found(design)
    == ["Dead end: End.J1:4 stops at Top.J1:4", "Dead end: Top.J1:4 stops at End.J1:4"]
  label(edit design, "Top.J1", "spare", first: 4)
  design.unmate(connector(design, "End.J1"))
  expect found(design).is_empty()
}

// Tether has the labels of Top and End on its own pins too, and lacks the wire from A:1 to B:1.
fn with_a_wire_forgotten(labels: Str) -> Design {
  var design = facing(labels, labels)
  for end in ["Tether.A", "Tether.B"] { label(edit design, end, labels) }
  design.set_wires(helpers.pin(design, "Tether.A:1"), [])
  design
}

test "labels on a cable don't hide its missing wire, mated or not" {
  var design = with_a_wire_forgotten("signal CANH, signal CANL"), unplugged = copy design
  dead_ends: List<Text> = [
    "Dead end: Tether.A:1 (signal CANH) goes nowhere",
    "Dead end: Tether.B:1 (signal CANH) goes nowhere",
  ]
  expect found(design) == dead_ends

  for end in ["Top.J1", "End.J1"] { unplugged.unmate(connector(design, end)) }
  expect found(unplugged).filter(problem => problem.contains("Tether")) == dead_ends

  wire(edit design, "Tether", "A:1-B:1")
  expect found(design).is_empty()
}

test "a splice's unwired branch is a dead end though it's labeled, unless it's a spare" {
  var design = Design.new()
  add(edit design, "Y", :splice, 1)
  wire(edit design, "Y", "A:1-B:1")
  for (plug, device) in [("A", "Top"), ("B", "Camera"), ("C", "Lamp")] {
    add(edit design, device, :equipment, 1)
    mate(edit design, "Y.{plug}", "{device}.J1")
    label(edit design, "Y.{plug}", "supply 24V")
    label(edit design, "{device}.J1", if device == "Top" { "supply 24V" } else { "load 24V" })
  }

  expect found(design) == ["Dead end: Y.C:1 (supply 24V) goes nowhere"]
  for pin in design.pins() { design.set_label(pin, :spare, "") }
  expect found(design).is_empty()
}

test "no supply and no output wait for such a wire" {
  name = each("load 24V", "input RXD")
  expect found(with_a_wire_forgotten(name))
    == ["Dead end: Tether.A:1 ({name}) goes nowhere", "Dead end: Tether.B:1 ({name}) goes nowhere"]
}

test "a chain that lacks such a wire keeps its other flags" {
  var design = with_a_wire_forgotten("signal CANH")
  design.clear_label(helpers.pin(design, "Top.J1:1"))
  label(edit design, "End.J1", "signal CANL")
  expect found(design) == [
    "Wrong signal: Tether.B:1 (signal CANH) reaches End.J1:1 (signal CANL)",
    "Dead end: Tether.A:1 (signal CANH) goes nowhere",
    "Dead end: Tether.A:1 (signal CANH) stops at Top.J1:1",
    "Dead end: Tether.B:1 (signal CANH) goes nowhere",
  ]
}

test "any other label on an unwired pin is taken at its word" {
  var design = lander()
  label(edit design, "Y.A", "load 12V", first: 7)
  for end in ["Tether.A", "Tether.B"] { label(edit design, end, "spare", first: 8) }
  expect find(design).map(problem => problem.kind) == [:wrong_power, :crossed_pair, :crossed_pair]

  var boxed = with_a_wire_forgotten("signal CANH")
  boxed.set_kind(part(boxed, "Tether"), :equipment)
  expect found(boxed).is_empty()
}

test "a signal with no second end, and loads with no supply, are flagged" {
  var design = Design.new()
  add(edit design, "Box", :equipment, 4)
  label(edit design, "Box.J1", "signal TX, load 5V, load 5V, spare")
  wire(edit design, "Box", "J1:2-J1:3")
  expect found(design) == [
    "No supply: Box.J1:2 (load 5V) reaches no supply",
    "Dead end: Box.J1:1 (signal TX) goes nowhere",
  ]
}

test "plugs with different pin counts are flagged once, and don't hide a short" {
  var design = tethered("A:1-A:2")
  label(edit design, "Top.J1", "supply 24V, supply GND")
  design.set_pin_count(connector(design, "Top.J1"), 2)
  expect found(design) == [
    "Short: Top.J1:1 (supply 24V) reaches Top.J1:2 (supply GND)",
    "Plugs differ: Tether.A (4 pins) mates with Top.J1 (2 pins)",
  ]
}

test "two signals that change places are a crossed pair, but three that rotate aren't" {
  var design = tethered("A:1-B:2 A:2-B:1 A:3-B:3")
  for end in ["Top.J1", "End.J1"] {
    label(edit design, end, "signal TX+, signal TX-, signal SYNC")
  }

  expect found(design) == [
    "Crossed pair: Top.J1:1 (signal TX+) reaches End.J1:2 (signal TX-)",
    "Crossed pair: Top.J1:2 (signal TX-) reaches End.J1:1 (signal TX+)",
  ]

  label(edit design, "End.J1", "signal SYNC")
  label(edit design, "End.J1", "signal TX+", first: 3)
  expect find(design).map(problem => problem.kind) == [:wrong_signal, :wrong_signal, :wrong_signal]
}

test "a split pair says where its legs part" {
  var design = tethered("A:1-B:1 A:2-B:2")
  for end in ["Top.J1", "End.J1"] { label(edit design, end, "signal TX+, signal TX-") }
  pair(edit design, "Top.J1", [(1, 2)])
  pair(edit design, "Tether.A", [(1, 3)])
  expect found(design)[0] == "Split pair: Top.J1:1 (signal TX+) parts from pin 2 at Tether.A:1"
}

test "a power pair is split if a cable twists one leg with another wire and leaves the other loose" {
  third = each("spare", "signal TRIG")
  var design = facing("supply 24V, supply GND, {third}", "load 24V, load GND, {third}")
  for end in ["Top.J1", "End.J1"] { pair(edit design, end, [(1, 2)]) }
  for end in ["Tether.A", "Tether.B"] { pair(edit design, end, [(1, 3)]) }
  expect found(design) == ["Split pair: Top.J1:1 (supply 24V) parts from pin 2 at Tether.A:1"]
  for end in ["Tether.A", "Tether.B"] { pair(edit design, end, [(1, 2)]) }
  expect found(design).is_empty()
}

test "a ground that two rails share isn't a split" {
  var design = facing(
    "supply 24V, supply GND, supply 12V, supply GND",
    "load 24V, load GND, load 12V, load GND",
  )
  wire(edit design, "Top", "J1:2-J1:4")
  both: List<(PinNumber, PinNumber)> = [(1, 2), (3, 4)]
  (in_tether, at_end) =
    each((both[..], both[..]), (both[..1], both[..]), (both[..0], both[..]), (both[..], both[1..]))
  pair(edit design, "Top.J1", both)
  for end in ["Tether.A", "Tether.B"] { pair(edit design, end, in_tether) }
  pair(edit design, "End.J1", at_end)
  expect found(design).is_empty()
}

test "a signal swapped with a spare, or a load with a load, isn't a crossed pair" {
  var design = tethered("A:1-B:2 A:2-B:1")
  labels = each("signal ONE, spare", "load ONE, load TWO")
  for end in ["Top.J1", "End.J1"] { label(edit design, end, labels) }
  expect find(design).filter(problem => problem.kind.is_fault).map(problem => problem.kind)
    == [:wrong_signal, :wrong_signal]
}

test "a pair is crossed at each device, whichever end a leg is traced from" {
  var design = tethered("A:1-B:2 A:2-B:1")
  add(edit design, "Bus", :equipment, 2)
  _ = design.add_connector(part(design, "Tether"), "C", 2)
  wire(edit design, "Tether", "A:1-C:1 A:2-C:2")
  mate(edit design, "Tether.C", "Bus.J1")
  for end in ["Top.J1", "End.J1", "Bus.J1"] { label(edit design, end, "signal TX+, signal TX-") }

  // This link makes Top.J1:1 the middle of its net, which is then traced from End.
  wire(edit design, "Top", "J1:1-J1:3")
  expect found(design) == [
    "Crossed pair: Top.J1:2 (signal TX-) reaches End.J1:1 (signal TX+)",
    "Crossed pair: End.J1:2 (signal TX-) reaches Top.J1:1 (signal TX+)",
    "Crossed pair: End.J1:2 (signal TX-) reaches Bus.J1:1 (signal TX+)",
    "Dead end: End.J1:2 (signal TX-) stops at Tether.A:3",
  ]
}

// Tether crosses the pair, and also brings each leg out to a socket of its own on Tap.
fn tapped(first: Str, second: Str) -> Design {
  var design = Design.new()
  _ = design.add_part("Tap", :equipment, [("J1", 1), ("J2", 1)])
  add(edit design, "Top", :equipment, 2)
  add(edit design, "End", :equipment, 2)
  _ = design.add_part("Tether", :splice, [("A", 2), ("B", 2), ("C", 1), ("D", 1)])
  wire(edit design, "Tether", "A:1-B:2 A:2-B:1 A:1-C:1 A:2-D:1")
  for (plug, socket) in [("A", "Top.J1"), ("B", "End.J1"), ("C", "Tap.J1"), ("D", "Tap.J2")] {
    mate(edit design, "Tether.{plug}", socket)
  }

  for end in ["Top.J1", "End.J1"] { label(edit design, end, "signal TX+, signal TX-") }
  label(edit design, "Tap.J1", "signal {first}")
  label(edit design, "Tap.J2", "signal {second}")
  design
}

test "a pair is crossed between two devices, though its legs are traced from a third" {
  expect found(tapped("TX+", "TX-")) == [
    "Crossed pair: Top.J1:1 (signal TX+) reaches End.J1:2 (signal TX-)",
    "Crossed pair: Top.J1:2 (signal TX-) reaches End.J1:1 (signal TX+)",
  ]
}

test "a crossed pair and a third name on the same legs are each flagged once" {
  expect found(tapped("MON+", "MON-")) == [
    "Crossed pair: Top.J1:1 (signal TX+) reaches End.J1:2 (signal TX-)",
    "Crossed pair: End.J1:1 (signal TX+) reaches Top.J1:2 (signal TX-)",
    "Wrong signal: Tap.J1:1 (signal MON+) reaches Top.J1:1 (signal TX+)",
    "Wrong signal: Tap.J2:1 (signal MON-) reaches End.J1:1 (signal TX+)",
  ]
}

test "a supply feeds a range that holds all its volts, ends included" {
  supply = each("9V", "36.0V", "24V MAIN", "22-29.4V", "9-36V")
  expect found(facing("supply {supply}", "load 9-36V")).is_empty()
}

test "only the first word of a supply's name gives its volts, and a range's ends may be equal" {
  expect found(facing("supply 24V MAIN", "load 24-24V")).is_empty()
  expect found(facing(each("supply 24V RTN", "supply 24V AC"), "load 9-36V")).is_empty()
  expect found(facing("supply RTN 24V", "load 9-36V"))
    == ["Wrong power: Top.J1:1 (supply RTN 24V) reaches End.J1:1 (load 9-36V)"]
}

test "any other load gets wrong power" {
  (supply, load) = each(
    ("8.999V", "9-36V"),
    ("48V", "9-36V"),
    ("30-42V", "9-36V"),
    ("-12V", "9-36V"),
    ("24v", "9-36V"),
    ("GND", "9-36V"),
    ("24V", "36-9V"),
    ("24.0V", "24V"),
    ("24V MAIN", "24V"),
    ("24V", "9-36V MAIN"),
  )
  expect found(facing("supply {supply}", "load {load}"))
    == ["Wrong power: Top.J1:1 (supply {supply}) reaches End.J1:1 (load {load})"]
}

test "differently named supplies are a short, whatever their volts" {
  var design = facing("supply 12V, supply 24V", "load 9-36V, load 18-36V")
  expect found(design).is_empty()
  wire(edit design, "Tether", "A:1-A:2")
  expect found(design) == [
    "Short: Top.J1:1 (supply 12V) reaches Top.J1:2 (supply 24V)",
    "Wrong power: Top.J1:1 (supply 12V) reaches End.J1:2 (load 18-36V)",
  ]
  expect found(facing("supply 24V", "supply 24.0V"))
    == ["Short: End.J1:1 (supply 24.0V) reaches Top.J1:1 (supply 24V)"]
}

test "loads with no supply agree if one supply could feed both" {
  load = each("24V", "5-12V", "36-48V", "24V MAIN")
  expect found(facing("load {load}", "load 9-36V"))
    == ["No supply: Top.J1:1 (load {load}) reaches no supply"]
}

test "if none could, that's a wrong signal as well" {
  (top, end) = each(("5V", "9-36V"), ("GND", "9-36V"), ("5-8.999V", "9-36V"), ("24V", "24V MAIN"))
  expect found(facing("load {top}", "load {end}")) == [
    "Wrong signal: Top.J1:1 (load {top}) reaches End.J1:1 (load {end})",
    "No supply: Top.J1:1 (load {top}) reaches no supply",
  ]
}

test "two loads that disagree are flagged, though both fit the range that the chain starts at" {
  var design = Design.new()
  add(edit design, "Box", :equipment, 4)
  label(edit design, "Box.J1", "load 9-36V, load 12V, load 24V, load 12V")
  wire(edit design, "Box", "J1:1-J1:2 J1:2-J1:3 J1:3-J1:4")
  expect found(design) == [
    "Wrong signal: Box.J1:2 (load 12V) reaches Box.J1:3 (load 24V)",
    "No supply: Box.J1:1 (load 9-36V) reaches no supply",
  ]
}

test "outputs and inputs count as signals for wrong power" {
  label = each("input CTS from RTS", "input 24V", "output 24V")
  expect found(facing("supply 24V", label))
    == ["Wrong power: Top.J1:1 (supply 24V) reaches End.J1:1 ({label})"]
}

test "and for dead ends" {
  var design = facing("output RTS", "input CTS")
  design.unmate(connector(design, "End.J1"))
  expect found(design) == [
    "Dead end: Top.J1:1 (output RTS) stops at Tether.B:1",
    "Dead end: End.J1:1 (input CTS) goes nowhere",
  ]
}

test "outputs and inputs can be a crossed pair, and a split one" {
  var design = facing("output TX+, output TX-, spare", "input RX-, input RX+, spare")
  expect found(design) == [
    "Crossed pair: Top.J1:1 (output TX+) reaches End.J1:1 (input RX-)",
    "Crossed pair: Top.J1:2 (output TX-) reaches End.J1:2 (input RX+)",
  ]

  label(edit design, "End.J1", "input RX+, input RX-")
  expect found(design).is_empty()

  pair(edit design, "Top.J1", [(1, 2)])
  for end in ["Tether.A", "Tether.B"] { pair(edit design, end, [(1, 3)]) }
  expect find(design).map(problem => problem.kind) == [:split_pair, :split_pair]

  var plain = copy design
  for end in ["Top.J1", "End.J1"] { label(edit plain, end, "signal TX+, signal TX-") }
  expect find(design) == find(plain)
}

test "it's no crossed pair if exchanging ends would mend only one chain" {
  expect find(facing("output TX+, output TX-", "input RX-, input CTS")).map(problem => problem.kind)
    == [:wrong_signal, :wrong_signal]
}

test "an output or an input passes against a label that it matches" {
  (top, end) = each(
    ("output RTS", "input CTS from RTS"),
    ("output RTS", "signal RTS"),
    ("signal RTS", "input CTS from RTS"),
  )
  expect found(facing(top, end)).is_empty()
}

test "and is a wrong signal against any other" {
  (top, end) = each(
    ("output RTS", "input CTS"),
    ("output CTS", "input CTS from RTS"),
    ("output TXD", "signal RXD"),
    ("signal TXD", "signal RXD"),
    ("output RTS", "spare"),
  )
  expect found(facing(top, end)) == ["Wrong signal: Top.J1:1 ({top}) reaches End.J1:1 ({end})"]
}

test "one output may drive many inputs, and a chain has one clash however many outputs it has" {
  var design = triggered()
  expect found(design).is_empty()
  label(edit design, "S2.J1", "output SYNC")
  label(edit design, "S3.J1", "output TRIG")
  label(edit design, "S1.J1", each("input TRIG", "input CTS", "spare"))
  expect found(design) == ["Outputs clash: Top.J1:1 (output TRIG) reaches S2.J1:1 (output SYNC)"]
}

test "outputs clash even where a supply reaches them" {
  var design = triggered()
  label(edit design, "S1.J1", "supply 5V")
  label(edit design, "S2.J1", "output TRIG")
  expect find(design).map(problem => problem.kind)
    == [:wrong_power, :wrong_power, :wrong_power, :outputs_clash]
}

test "outputs of one name may be joined by their own part's wires, and by nothing else" {
  var inside = facing("output TXD, output TXD", "input RXD, input RXD"), outside = copy inside
  wire(edit inside, "Top", "J1:1-J1:2")
  expect found(inside).is_empty()

  wire(edit outside, "Tether", "A:1-A:2")
  expect found(outside) == ["Outputs clash: Top.J1:1 (output TXD) reaches Top.J1:2 (output TXD)"]
  wire(edit outside, "Top", "J1:1-J1:2")
  expect found(outside).is_empty()

  label(edit inside, "Top.J1", "output TXD, output RTS")
  expect found(inside) == ["Outputs clash: Top.J1:1 (output TXD) reaches Top.J1:2 (output RTS)"]
}

test "of outputs that are as near, a clash names the first in the tables" {
  var design = Design.new()
  add(edit design, "Box", :equipment, 5)
  label(edit design, "Box.J1", "output A, input A, input A, output B, output C")
  wire(edit design, "Box", "J1:1-J1:2 J1:2-J1:5 J1:1-J1:3 J1:3-J1:4")
  expect found(design) == ["Outputs clash: Box.J1:1 (output A) reaches Box.J1:4 (output B)"]
}

test "inputs that only reach each other have no output, once their dead ends are mended" {
  var design = facing("input RXD, spare", "input CTS, spare")
  expect found(design) == ["No output: Top.J1:1 (input RXD) reaches no output"]
  _ = design.add_connector(part(design, "Tether"), "C", 1)
  wire(edit design, "Tether", "A:1-C:1")
  expect found(design) == ["Dead end: Top.J1:1 (input RXD) stops at Tether.C:1"]
}

test "no output names the first input in the tables, wherever the chain starts" {
  var design = Design.new()
  add(edit design, "Box", :equipment, 5)
  label(edit design, "Box.J1", "input A, input B, input B, input A, input A")
  wire(edit design, "Box", "J1:1-J1:4 J1:1-J1:5 J1:2-J1:3")
  expect found(design) == [
    "No output: Box.J1:1 (input A) reaches no output",
    "No output: Box.J1:2 (input B) reaches no output",
  ]
}

test "a load doesn't drive an input" {
  expect found(facing("input RXD", "load 5V")) == [
    "Wrong signal: End.J1:1 (load 5V) reaches Top.J1:1 (input RXD)",
    "No supply: End.J1:1 (load 5V) reaches no supply",
    "No output: Top.J1:1 (input RXD) reaches no output",
  ]
}
