import ./helpers { chain, label, wire }

fn found(design: Design) -> List<Text> {
  find(design).map(problem => "{problem.kind.title}: {problem.describe(design)}")
}

// Top supplies 24V and GND on pins 1 and 2, and Sub takes them on the same pins.
fn powered(wires: Str) -> Design {
  var design = chain(wires)
  label(edit design, "Top.J1", :supply, "1=24V 2=GND")
  label(edit design, "Sub.J1", :load, "1=24V 2=GND")
  design
}

expect found(powered("A:1-B:1 A:2-B:2")).is_empty()
expect found(Design.new()).is_empty()

test "a short comes first, once, with its full path" {
  design = powered("A:1-B:1 A:2-B:2 B:1-B:2")
  expect found(design) == [
    "Short: Top.J1:1 (supply 24V) reaches Top.J1:2 (supply GND)",
    "Wrong power: Top.J1:1 (supply 24V) reaches Sub.J1:2 (load GND)",
    "Wrong power: Top.J1:2 (supply GND) reaches Sub.J1:1 (load 24V)",
  ]
  expect find(design)[0].path.map(pin => design.pin_name(pin))
    == ["Top.J1:1", "Lead.A:1", "Lead.B:1", "Lead.B:2", "Lead.A:2", "Top.J1:2"]
}

test "each two of three shorted supplies are flagged, unless they share a name" {
  var design = chain("A:1-A:2 A:2-A:3")
  label(edit design, "Top.J1", :supply, "1=5V 2=12V 3=5v")
  expect find(design).count(problem => problem.kind is :short) == 3
  label(edit design, "Top.J1", :supply, "2=5V 3=5V")
  expect find(design).count(problem => problem.kind is :short) == 0
}

test "reversed power is flagged" {
  expect found(powered("A:1-B:2 A:2-B:1")) == [
    "Wrong power: Top.J1:1 (supply 24V) reaches Sub.J1:2 (load GND)",
    "Wrong power: Top.J1:2 (supply GND) reaches Sub.J1:1 (load 24V)",
  ]
}

test "power on a signal or a spare is flagged, even if the names match" {
  var design = powered("A:1-B:1 A:2-B:2")
  label(edit design, "Sub.J1", each(:signal, :spare), "1=24V")
  expect find(design).map(problem => problem.kind) == [:wrong_power]
}
