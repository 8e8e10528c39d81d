import ./helpers { add, connector, mate, part, pin, tethered, wire }

fn reached(design: Design, start: Str) -> List<Text> {
  net.Net.of(design.wiring, pin(design, start)).pins().map(found => design.pin_name(found))
}

test "two connectors that swap names keep their own wires and plugs" {
  var design = tethered("A:1-B:2")
  (a, b) = (connector(design, "Tether.A"), connector(design, "Tether.B"))
  design.rename_connector(a, "for now")
  design.rename_connector(b, " A ")
  design.rename_connector(a, "B")
  expect reached(design, "Top.J1:1") == ["Top.J1:1", "Tether.B:1", "Tether.A:2", "End.J1:2"]
}

test "a connector's name has to be readable, and its own" {
  var design = tethered("")
  name = each("", "  ", "b", "J.1", "J:1", "J,1", "J\x1b[1m")
  expect design.rename_connector(connector(design, "Tether.A"), name) fails Refusal { .. }
  expect design == tethered("")
}

test "a name may change its case, but not become another part's" {
  var design = tethered("")
  design.rename_part(part(design, "Tether"), "TETHER")
  expect design.rename_part(part(design, "Top"), "tether") fails Refusal { .. }
  expect design.parts.values().map(part => part.name) == ["Top", "TETHER", "End"]
}

test "a part that's refused leaves nothing behind" {
  var design = Design.new()
  expect design.add_part("Y", :splice, [("A", 2), ("a", 2)]) fails Refusal { .. }
  expect design.add_part("Y", :splice, []) fails Refusal { .. }
  expect design.parts.is_empty() and design.wiring.pin_counts.is_empty()
}

test "one bad end refuses a whole list of wires" {
  var design = tethered("A:1-B:1")
  (from, good) = (pin(design, "Tether.A:1"), pin(design, "Tether.B:2"))
  bad = each(from, pin(design, "End.J1:1"), Pin { ..good, number: 5 })
  expect design.set_wires(from, [good, bad]) fails Refusal { .. }
  expect design == tethered("A:1-B:1")

  design.set_wires(from, [good])
  expect design.wiring.wired_to(from) == [good]
}

test "wiring straight through fills in around a crossover" {
  var design = tethered("A:2-B:3")
  design.wire_straight(connector(design, "Tether.A"), connector(design, "Tether.B"))
  expect design == tethered("A:2-B:3 A:1-B:1 A:4-B:4")
}

test "a connector mates with only one other" {
  var design = tethered("")
  add(edit design, "Spare", :cable, 4)
  expect mate(edit design, "Spare.A", "Top.J1") fails Refusal {
    reason: "Top.J1 already mates with Tether.A.",
  }

  expect mate(edit design, "Spare.A", "Spare.A") fails Refusal { .. }
}

test "a connector can't shrink past a pin that's in use" {
  var design = tethered("A:1-B:3")
  expect design.set_pin_count(connector(design, "Tether.B"), 2) fails Refusal { .. }
  design.set_pin_count(connector(design, "Tether.B"), 3)
  expect reached(design, "End.J1:4") == ["End.J1:4"]
}

test "a removed part is unplugged, and one with the same name starts afresh" {
  var design = tethered("A:1-B:1")
  design.remove_part(part(design, "Tether"))
  add(edit design, "Tether", :cable, 4)
  expect reached(design, "Top.J1:1").size == 1 and reached(design, "Tether.A:1").size == 1
  expect design.remove_connector(connector(design, "Top.J1")) fails Refusal { .. }
}

expect parse_pin_number(" 999 ") == 999
expect parse_pin_number(each("0", "1000", "x", "", "99999999999999999999")) fails Refusal { .. }
