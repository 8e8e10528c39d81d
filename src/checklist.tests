import ./helpers { add, chain, connector, label, mate, pin, wire }

test "each part is tested alone and then in its harness, with no equipment" {
  var design = chain("A:1-B:1 A:2-B:3")
  add(edit design, "Swap", :adapter, 4)
  wire(edit design, "Swap", "A:1-B:1 A:3-B:2")
  design.unmate(connector(design, "Sub.J1"))
  mate(edit design, "Lead.B", "Swap.A")
  mate(edit design, "Swap.B", "Sub.J1")
  label(edit design, "Top.J1", :supply, "1=24V 2=GND")
  label(edit design, "Sub.J1", :load, "1=24V 2=GND")
  expect write(design, "rig") == """
    BENCH CHECKLIST: rig

    Tested by ______________________   Date ______________

    Unplug all equipment, and use a continuity meter.
    A:2-4 means each of pins 2, 3 and 4 of connector A.


    1. Lead, by itself

       SHOULD show a connection
       [ ] A:1 to B:1  (24V)
       [ ] A:2 to B:3  (GND)

       Should NOT show a connection
       [ ] A:1 to A:2-4, B:2, B:4
       [ ] A:2 to A:3-4, B:2, B:4
       [ ] A:3 to A:4, B:2, B:4
       [ ] A:4 to B:2, B:4
       [ ] B:2 to B:4


    2. Swap, by itself

       SHOULD show a connection
       [ ] A:1 to B:1  (24V)
       [ ] A:3 to B:2  (GND)

       Should NOT show a connection
       [ ] A:1 to A:2-4, B:3-4
       [ ] A:2 to A:3-4, B:3-4
       [ ] A:3 to A:4, B:3-4
       [ ] A:4 to B:3-4
       [ ] B:3 to B:4


    3. Lead + Swap, plugged together
       Plug Lead.B into Swap.A.

       SHOULD show a connection
       [ ] Lead.A:1 to Swap.B:1  (24V)
       [ ] Lead.A:2 to Swap.B:2  (GND)

       Should NOT show a connection
       [ ] Lead.A:1 to Lead.A:2-4, Swap.B:3-4
       [ ] Lead.A:2 to Lead.A:3-4, Swap.B:3-4
       [ ] Lead.A:3 to Lead.A:4, Swap.B:3-4
       [ ] Lead.A:4 to Swap.B:3-4
       [ ] Swap.B:3 to Swap.B:4

    """
}

test "a loop through the equipment or a plug isn't expected of a cable by itself" {
  var design = chain("A:1-B:1 A:2-B:2")
  wire(edit design, "Sub", "J1:1-J1:2")
  add(edit design, "Ring", :cable, 1)
  mate(edit design, "Ring.A", "Ring.B")
  page = write(design, "rig")
  expect page.contains("   [ ] A:1 to A:2-4, B:3-4\n")
  expect page.contains("NOT show a connection\n   [ ] A:1 to B:1\n\n\n3. Ring, plugged together")
}

test "open problems come before the readings" {
  var design = chain("A:1-A:2")
  label(edit design, "Top.J1", :supply, "1=24V 2=GND")
  expect write(design, "rig").cut_text("1. Lead").0.contains("Short: Top.J1:1 (supply 24V) reaches")
}

test "a long list wraps between its entries" {
  entries = List.filled(3, "x".repeat(30))
  expect wrapped("to ", entries) == "to {entries[0]}, {entries[1]},\n   {entries[2]}\n"
}

type End = Int where 0 <= it < 9

fn splice(wires: [(End, End)]) -> Design {
  var design = Design.new()
  add(edit design, "Y", :splice, 3)
  pins = design.pins()
  for (from, to) in wires {
    if from != to { design.add_wire(pins[from], pins[to]) }
  }

  design
}

fn rings(built: Design, from: Str, to: Str) -> Bool {
  net.Net.of(built.wiring, pin(built, "Y.{from}")).has(pin(built, "Y.{to}"))
}

// Follows the printed page with a meter, as a technician would.
fn passes(built: Design, page: Str) -> Bool {
  var should_ring = true
  for line in page.lines() {
    if line.contains("NOT") { should_ring = false }
    (from, some(targets)) =
      (line.strip_prefix("   [ ] ") else continue).cut_text(" to ") else panic("{line}")
    for target in targets.split_text(", ") {
      (plug, some(numbers)) = target.cut(':') else panic("{target}")
      (first, last) = numbers.cut('-')
      for number in design.parse_pin_number(first)..=design.parse_pin_number(last else first) {
        if rings(built, from, "{plug}:{number}") != should_ring { return false }
      }
    }
  }

  true
}

test "hardware passes the printed page exactly when it connects the pins that the table does" (
  common: List<(End, End)>,
  left_out: (End, End)?,
  added: (End, End)?,
) {
  var listed = copy common.first_items(6), made = copy listed
  if left_out is some(ends) { listed.push(ends) }
  if added is some(ends) { made.push(ends) }
  (drawn, built) = (splice(listed), splice(made))

  names = drawn.pins().map(each_pin => drawn.short_pin_name(each_pin))
  is_same = names.all(a => names.all(b => rings(drawn, a, b) == rings(built, a, b)))
  expect passes(built, write(drawn, "splice")) == is_same
}
