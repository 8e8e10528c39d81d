import ./helpers { add, facing, found, label, triggered, wire }
import ./problems { find }

test "one output may drive many inputs, and a chain has one clash however many outputs it has" {
  var design = triggered()
  expect found(design).is_empty()
  label(edit design, "S2.J1", "output SYNC")
  label(edit design, "S3.J1", "output TRIG")
  label(edit design, "S1.J1", each("input TRIG", "input CTS", "spare"))
  expect found(design) == ["Outputs clash: Top.J1:1 (output TRIG) reaches S2.J1:1 (output SYNC)"]
}

test "outputs clash even where a supply reaches them" {
  var design = triggered()
  label(edit design, "S1.J1", "supply 5V")
  label(edit design, "S2.J1", "output TRIG")
  expect find(design).map(problem => problem.kind)
    == [:wrong_power, :wrong_power, :wrong_power, :outputs_clash]
}

test "outputs of one name may be joined by their own part's wires, and by nothing else" {
  var inside = facing("output TXD, output TXD", "input RXD, input RXD"), outside = copy inside
  wire(edit inside, "Top", "J1:1-J1:2")
  expect found(inside).is_empty()

  wire(edit outside, "Tether", "A:1-A:2")
  expect found(outside) == ["Outputs clash: Top.J1:1 (output TXD) reaches Top.J1:2 (output TXD)"]
  wire(edit outside, "Top", "J1:1-J1:2")
  expect found(outside).is_empty()

  label(edit inside, "Top.J1", "output TXD, output RTS")
  expect found(inside) == ["Outputs clash: Top.J1:1 (output TXD) reaches Top.J1:2 (output RTS)"]
}

test "of outputs that are as near, a clash names the first in the tables" {
  var design = Design.new()
  add(edit design, "Box", :equipment, 5)
  label(edit design, "Box.J1", "output A, input A, input A, output B, output C")
  wire(edit design, "Box", "J1:1-J1:2 J1:2-J1:5 J1:1-J1:3 J1:3-J1:4")
  expect found(design) == ["Outputs clash: Box.J1:1 (output A) reaches Box.J1:4 (output B)"]
}
