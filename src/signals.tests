import ./helpers { add, facing, found, label, mate, pair, part, tethered, wire }
import ./problems { find }

// Tether crosses the pair, and also brings each leg out to a socket of its own on Tap.
fn tapped(first: Str, second: Str) -> Design {
  var design = Design.new()
  _ = design.add_part("Tap", :equipment, [("J1", 1), ("J2", 1)])
  add(edit design, "Top", :equipment, 2)
  add(edit design, "End", :equipment, 2)
  _ = design.add_part("Tether", :splice, [("A", 2), ("B", 2), ("C", 1), ("D", 1)])
  wire(edit design, "Tether", "A:1-B:2 A:2-B:1 A:1-C:1 A:2-D:1")
  for (plug, socket) in [("A", "Top.J1"), ("B", "End.J1"), ("C", "Tap.J1"), ("D", "Tap.J2")] {
    mate(edit design, "Tether.{plug}", socket)
  }

  for end in ["Top.J1", "End.J1"] { label(edit design, end, "signal TX+, signal TX-") }
  label(edit design, "Tap.J1", "signal {first}")
  label(edit design, "Tap.J2", "signal {second}")
  design
}

// Wrong signals

test "a signal has to arrive at a pin of the same name" {
  var design = tethered("A:1-B:1 A:2-B:2 A:3-B:3")
  label(edit design, "Top.J1", "signal CLK, signal DATA, signal SYNC")
  label(edit design, "End.J1", "signal CLK, signal RESET, spare")
  expect found(design) == [
    "Wrong signal: Top.J1:2 (signal DATA) reaches End.J1:2 (signal RESET)",
    "Wrong signal: Top.J1:3 (signal SYNC) reaches End.J1:3 (spare)",
  ]
}

test "an output or an input passes against a label that it matches" {
  (top, end) = each(
    ("output RTS", "input CTS from RTS"),
    ("output RTS", "signal RTS"),
    ("signal RTS", "input CTS from RTS"),
  )
  expect found(facing(top, end)).is_empty()
}

test "an output, an input or a signal is a wrong signal against a label that it doesn't match" {
  (top, end) = each(
    ("output RTS", "input CTS"),
    ("output CTS", "input CTS from RTS"),
    ("output TXD", "signal RXD"),
    ("signal TXD", "signal RXD"),
    ("output RTS", "spare"),
  )
  expect found(facing(top, end)) == ["Wrong signal: Top.J1:1 ({top}) reaches End.J1:1 ({end})"]
}

test "loads with no supply agree if one supply could feed both" {
  load = each("24V", "5-12V", "36-48V", "24V MAIN")
  expect found(facing("load {load}", "load 9-36V"))
    == ["No supply: Top.J1:1 (load {load}) reaches no supply"]
}

test "loads that no one supply could feed are a wrong signal, besides having no supply" {
  (top, end) = each(("5V", "9-36V"), ("GND", "9-36V"), ("5-8.999V", "9-36V"), ("24V", "24V MAIN"))
  expect found(facing("load {top}", "load {end}")) == [
    "Wrong signal: Top.J1:1 (load {top}) reaches End.J1:1 (load {end})",
    "No supply: Top.J1:1 (load {top}) reaches no supply",
  ]
}

test "two loads that disagree are flagged, though both fit the range that the chain starts at" {
  var design = Design.new()
  add(edit design, "Box", :equipment, 4)
  label(edit design, "Box.J1", "load 9-36V, load 12V, load 24V, load 12V")
  wire(edit design, "Box", "J1:1-J1:2 J1:2-J1:3 J1:3-J1:4")
  expect found(design) == [
    "Wrong signal: Box.J1:2 (load 12V) reaches Box.J1:3 (load 24V)",
    "No supply: Box.J1:1 (load 9-36V) reaches no supply",
  ]
}

// Crossed pairs

test "two signals that change places are a crossed pair, but three that rotate aren't" {
  var design = tethered("A:1-B:2 A:2-B:1 A:3-B:3")
  for end in ["Top.J1", "End.J1"] {
    label(edit design, end, "signal TX+, signal TX-, signal SYNC")
  }

  expect found(design) == [
    "Crossed pair: Top.J1:1 (signal TX+) reaches End.J1:2 (signal TX-)",
    "Crossed pair: Top.J1:2 (signal TX-) reaches End.J1:1 (signal TX+)",
  ]

  label(edit design, "End.J1", "signal SYNC")
  label(edit design, "End.J1", "signal TX+", first: 3)
  expect find(design).map(problem => problem.kind) == [:wrong_signal, :wrong_signal, :wrong_signal]
}

test "outputs and inputs can be a crossed pair, and a split one" {
  var design = facing("output TX+, output TX-, spare", "input RX-, input RX+, spare")
  expect found(design) == [
    "Crossed pair: Top.J1:1 (output TX+) reaches End.J1:1 (input RX-)",
    "Crossed pair: Top.J1:2 (output TX-) reaches End.J1:2 (input RX+)",
  ]

  label(edit design, "End.J1", "input RX+, input RX-")
  expect found(design).is_empty()

  pair(edit design, "Top.J1", [(1, 2)])
  for end in ["Tether.A", "Tether.B"] { pair(edit design, end, [(1, 3)]) }
  expect find(design).map(problem => problem.kind) == [:split_pair, :split_pair]

  var plain = copy design
  for end in ["Top.J1", "End.J1"] { label(edit plain, end, "signal TX+, signal TX-") }
  expect find(design) == find(plain)
}

test "a signal swapped with a spare, or a load with a load, isn't a crossed pair" {
  var design = tethered("A:1-B:2 A:2-B:1")
  labels = each("signal ONE, spare", "load ONE, load TWO")
  for end in ["Top.J1", "End.J1"] { label(edit design, end, labels) }
  expect find(design).filter(problem => problem.kind.is_fault).map(problem => problem.kind)
    == [:wrong_signal, :wrong_signal]
}

test "two chains aren't a crossed pair if exchanging ends would mend only one" {
  expect find(facing("output TX+, output TX-", "input RX-, input CTS")).map(problem => problem.kind)
    == [:wrong_signal, :wrong_signal]
}

test "a pair is crossed at each device, whichever end a leg is traced from" {
  var design = tethered("A:1-B:2 A:2-B:1")
  add(edit design, "Bus", :equipment, 2)
  _ = design.add_connector(part(design, "Tether"), "C", 2)
  wire(edit design, "Tether", "A:1-C:1 A:2-C:2")
  mate(edit design, "Tether.C", "Bus.J1")
  for end in ["Top.J1", "End.J1", "Bus.J1"] { label(edit design, end, "signal TX+, signal TX-") }

  // This link makes Top.J1:1 the middle of its net, which is then traced from End.
  wire(edit design, "Top", "J1:1-J1:3")
  expect found(design) == [
    "Crossed pair: Top.J1:2 (signal TX-) reaches End.J1:1 (signal TX+)",
    "Crossed pair: End.J1:2 (signal TX-) reaches Top.J1:1 (signal TX+)",
    "Crossed pair: End.J1:2 (signal TX-) reaches Bus.J1:1 (signal TX+)",
    "Dead end: End.J1:2 (signal TX-) stops at Tether.A:3",
  ]
}

test "a pair is crossed between two devices, though its legs are traced from a third" {
  expect found(tapped("TX+", "TX-")) == [
    "Crossed pair: Top.J1:1 (signal TX+) reaches End.J1:2 (signal TX-)",
    "Crossed pair: Top.J1:2 (signal TX-) reaches End.J1:1 (signal TX+)",
  ]
}

test "a crossed pair and a third name on the same legs are each flagged once" {
  expect found(tapped("MON+", "MON-")) == [
    "Crossed pair: Top.J1:1 (signal TX+) reaches End.J1:2 (signal TX-)",
    "Crossed pair: End.J1:1 (signal TX+) reaches Top.J1:2 (signal TX-)",
    "Wrong signal: Tap.J1:1 (signal MON+) reaches Top.J1:1 (signal TX+)",
    "Wrong signal: Tap.J2:1 (signal MON-) reaches End.J1:1 (signal TX+)",
  ]
}
