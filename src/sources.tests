import ./helpers { add, facing, found, label, part, wire }

test "inputs that only reach each other have no output, once their dead ends are mended" {
  var design = facing("input RXD, spare", "input CTS, spare")
  expect found(design) == ["No output: Top.J1:1 (input RXD) reaches no output"]
  _ = design.add_connector(part(design, "Tether"), "C", 1)
  wire(edit design, "Tether", "A:1-C:1")
  expect found(design) == ["Dead end: Top.J1:1 (input RXD) stops at Tether.C:1"]
}

test "no output names the first input in the tables, wherever the chain starts" {
  var design = Design.new()
  add(edit design, "Box", :equipment, 5)
  label(edit design, "Box.J1", "input A, input B, input B, input A, input A")
  wire(edit design, "Box", "J1:1-J1:4 J1:1-J1:5 J1:2-J1:3")
  expect found(design) == [
    "No output: Box.J1:1 (input A) reaches no output",
    "No output: Box.J1:2 (input B) reaches no output",
  ]
}
