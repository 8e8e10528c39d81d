import ./helpers { add, chain, connector, mate, part, pin, wire }

fn reached(design: Design, start: Str) -> List<Text> {
  net.Net.of(design.wiring, pin(design, start)).pins().map(found => design.pin_name(found))
}

test "two connectors that swap names keep their own wires and plugs" {
  var design = chain("A:1-B:2")
  (a, b) = (connector(design, "Lead.A"), connector(design, "Lead.B"))
  design.rename_connector(a, "for now")
  design.rename_connector(b, " A ")
  design.rename_connector(a, "B")
  expect reached(design, "Top.J1:1") == ["Top.J1:1", "Lead.B:1", "Lead.A:2", "Sub.J1:2"]
}

test "a connector's name has to be readable, and its own" {
  var design = chain("")
  name = each("", "  ", "b", "J.1", "J:1", "J,1", "J\x1b[1m")
  expect design.rename_connector(connector(design, "Lead.A"), name) fails Refusal { .. }
  expect design == chain("")
}

test "a name may change its case, but not become another part's" {
  var design = chain("")
  design.rename_part(part(design, "Lead"), "LEAD")
  expect design.rename_part(part(design, "Top"), "lead") fails Refusal { .. }
  expect design.parts.values().map(part => part.name) == ["Top", "LEAD", "Sub"]
}

test "a part that's refused leaves nothing behind" {
  var design = Design.new()
  expect design.add_part("Y", :splice, [("A", 2), ("a", 2)]) fails Refusal { .. }
  expect design.add_part("Y", :splice, []) fails Refusal { .. }
  expect design.parts.is_empty() and design.wiring.pin_counts.is_empty()
}

test "one bad end refuses a whole list of wires" {
  var design = chain("A:1-B:1")
  (from, good) = (pin(design, "Lead.A:1"), pin(design, "Lead.B:2"))
  bad = each(from, pin(design, "Sub.J1:1"), Pin { ..good, number: 5 })
  expect design.set_wires(from, [good, bad]) fails Refusal { .. }
  expect design == chain("A:1-B:1")

  design.set_wires(from, [good])
  expect design.wiring.wired_to(from) == [good]
}

test "wiring straight through fills in around a crossover" {
  var design = chain("A:2-B:3")
  design.wire_straight(connector(design, "Lead.A"), connector(design, "Lead.B"))
  expect design == chain("A:2-B:3 A:1-B:1 A:4-B:4")
}

test "a connector mates with only one other" {
  var design = chain("")
  add(edit design, "Spare", :cable, 4)
  expect mate(edit design, "Spare.A", "Top.J1") fails Refusal {
    reason: "Top.J1 already mates with Lead.A.",
  }

  expect mate(edit design, "Spare.A", "Spare.A") fails Refusal { .. }
}

test "a connector can't shrink past a pin that's in use" {
  var design = chain("A:1-B:3")
  expect design.set_pin_count(connector(design, "Lead.B"), 2) fails Refusal { .. }
  design.set_pin_count(connector(design, "Lead.B"), 3)
  expect reached(design, "Sub.J1:4") == ["Sub.J1:4"]
}

test "a removed part is unplugged, and one with the same name starts afresh" {
  var design = chain("A:1-B:1")
  design.remove_part(part(design, "Lead"))
  add(edit design, "Lead", :cable, 4)
  expect reached(design, "Top.J1:1").size == 1 and reached(design, "Lead.A:1").size == 1
  expect design.remove_connector(connector(design, "Top.J1")) fails Refusal { .. }
}

expect parse_pin_number(" 999 ") == 999
expect parse_pin_number(each("0", "1000", "x", "", "99999999999999999999")) fails Refusal { .. }
