import ./checklist
import ./desk { Desk }
import ./helpers { facing, lander, shows }
import ./keys { clear, down, left, right, up }
import ./saved

// A checklist's readings, without the names that are noted beside them.
fn probes(page: Str) -> List<Text> {
  page.lines().filter(line => line.contains("[ ]")).map(line => Text(line.cut_text("  (").0))
}

// A pin's keys

test "labels and pairs are set down the table, and x clears a pin" {
  var desk = Desk.new(lander())
  screen = desk.press(right + "v48V\rlRTN\rp{clear}7\rsA\r-")
  expect shows(screen, [
    "supply 48V",
    "load RTN",
    "3 B:3          7    signal A",
    "4 B:4               spare",
  ])
  expect not desk.press(up + up + "x").contains("B:3          7")
  expect desk.press("=\r").contains("8 B:8")
}

test "o and i label an output and an input, which are shown and saved in those words" {
  var desk = Desk.new(facing("spare, spare", "spare, spare"))
  expect shows(desk.press("oTXD\riRXD\r"), ["output TXD", "input RXD"])
  file = saved.encode(desk.screen.app.design())
  expect shows(file, [`"J1:1": "output TXD"`, `"J1:2": "input RXD"`])
}

test "a blank answer removes a label, and the cursor goes on to the next pin" {
  var desk = Desk.new(lander())
  screen = desk.press("{left}l{clear}\r")
  expect shows(screen, ["Path of Lamp.J1:2", "Problems: 4"]) and not screen.contains("load 12V")
  expect screen.contains("Dead end: Lander.J1:1 (supply 24V) stops at Lamp.J1:1")
  expect not screen.contains("Wrong power")
}

test "a pin's key says so if the cursor is on a heading" {
  var desk = Desk.new(lander())
  key = each("w", "v", "l", "o", "i", "s", "-", "p", "x")
  expect desk.press(up + key).contains("Move onto a pin first.")
}

test "Enter on a heading does nothing" {
  var desk = Desk.new(lander())
  before = desk.press(up)
  expect desk.press("\r") == before
}

// A connector's keys, and a part's

test "renaming a connector or a part changes only the names on the screen" {
  var desk = Desk.new(lander())
  before = desk.press(right)
  after = desk.press("r{clear}Z\rR{clear}Umbili\r")
  expect after.replace("Umbili", "Tether").replace("Z", "A") == before
  expect desk.press("r{clear}b\r").contains("Umbili already has a connector called b.")
}

test "a connector can be added, shrunk and deleted" {
  var desk = Desk.new(lander())
  expect desk.press("d" + "y").contains("A part needs at least one connector.")
  expect shows(desk.press("cJ2\r3\r" + down + down), ["J2: 3 pins, open", "Path of Lander.J2:3"])
  expect desk.press("#1\r").contains("J2: 1 pin, open")
  expect desk.press("dn").contains("J2: 1 pin")
  expect not desk.press("dy").contains("J2")
  expect desk.press("kc").contains("Lander (cable)")
}

test "every part can be deleted, and undo brings them all back" {
  var desk = Desk.new(lander())
  before = desk.press("")
  expect desk.press("Dy".repeat(6)).contains("There are no parts yet.")
  expect desk.press("u".repeat(6)) == before
}

// Undo

test "an edit is flagged at once, and undo and redo take the flag with them" {
  var desk = Desk.new(lander())
  screen = desk.press(right + "w, A:2\r")
  expect screen.contains("Short: Lander.J1:1 (supply 24V) reaches Lander.J1:2 (supply GND)")
  expect not desk.press(right + "u").contains("Short")
  expect desk.press("").contains("Path of Tether.A:1")
  expect desk.press("U").contains("Short")
  expect desk.press("U").contains("nothing to redo")
  expect not desk.press(down).contains("nothing to redo")
}

test "an answer that changes nothing isn't a step to undo" {
  var desk = Desk.new(lander())
  expect desk.press(right + "w\rs\rp\ru").contains("nothing to undo")
}

test "clearing a pin that has already lost its wire isn't a step to undo" {
  var desk = Desk.new(lander())
  desk.press(right + "x" + down.repeat(9))
  expect desk.press("x").contains("Path of Tether.B:1") and desk.screen.app.revision == 1
}

test "undo goes back 200 steps" {
  var app = Desk.new(lander()).screen.app
  first = app.design().pins()[0]
  for step in 0..=200 {
    app.change(design => design.set_label(first, :supply, "{step}"))
  }

  for _ in 0..200 { app.undo() }
  expect app.design().labels[first].name == "0"
  expect app.undo() fails Refusal { .. }
}

// Whole jobs

test "a rig can be entered from nothing" {
  var desk = Desk.new(Design.new())
  expect desk.press("").contains("There are no parts yet.")
  desk.press("neBattery\r2\rv24V\rvGND\r")
  desk.press("neLamp\r2\rl24V\rlGND\r")
  expect shows(desk.press("ncLead\r2\rw2\rw1\r{up}m"), ["Lead.A mates with", "Battery.J1, 2 pins"])
  screen = desk.press("\r" + down.repeat(3) + "mlam\r")
  expect screen.contains("Wrong power: Battery.J1:1 (supply 24V) reaches Lamp.J1:2 (load GND)")
  expect shows(desk.press("m\r"), ["B: 2 pins, open", "stops at Lead.B:2"])
}

test "the keys in README.md mend the example, and its checklist has the lines that are shown" {
  var desk = Desk.new(lander())
  expect shows(desk.press(right + right), ["Path of Y.A:1", "B:1, C:1"])
  expect desk.press("w{clear}B:1\r").contains("Path of Y.A:2")
  expect not desk.press("").contains("Wrong power")
  expect desk.press(down.repeat(5)).contains("Path of Y.A:7")
  screen = desk.press("wC:1\r")
  expect screen.contains("Problems: 2") and screen.count("Crossed pair") == 2
  expect desk.press(right + down + down).contains("Path of Pigtail.A:3")
  expect desk.press("w{clear}B:1\r").contains("Path of Pigtail.A:4")
  expect desk.press("w{clear}B:2\r").contains("None found.")

  page = checklist.write(desk.screen.app.design(), "lander")
  expect page.contains("""
    4. Tether + Y + Pigtail, plugged together
       Plug Tether.B into Y.A.
       Plug Y.B into Pigtail.A.

       SHOULD show a connection
       [ ] Tether.A:1 to Pigtail.B:6  (24V)
       [ ] Tether.A:2 to Y.C:2  (GND)
    """)
  expect page.contains("Should NOT show a connection\n   [ ] Tether.A:1 to Tether.A:2-8, Y.C:3\n")
}

test "the example can be mended with Enter for w, a small letter and bare pin numbers" {
  var desk = Desk.new(lander())
  desk.press(right.repeat(2) + "w{clear}B:1\r" + down.repeat(5) + "\rc:1\r")
  expect desk.press("").contains("Problems: 2")
  expect desk.press(right + down.repeat(2) + "w{clear}1\rw{clear}2\r").contains("None found.")
}

test "a serial lead passes, and has two problems if TXD is joined to TXD" {
  design = facing(
    "supply 24V, supply GND, output TXD, input RXD",
    "load 9-36V, load GND, input RXD, output TXD",
  )
  var desk = Desk.new(design)
  expect desk.press("").contains("None found.")
  expect Desk.new(saved.decode(saved.encode(design))).problems().is_empty()

  clash = "Outputs clash: Top.J1:3 (output TXD) reaches End.J1:3 (output TXD)"
  undriven = "No output: Top.J1:4 (input RXD) reaches no output"
  screen = desk.press("{left}{down}{down}o{clear}TXD\ri{clear}RXD\r")
  expect shows(screen, ["Problems: 2", "! {clash}", "? {undriven}"])

  // The checklist begins with them, and asks for the same readings as before.
  (page, before) =
    (checklist.write(desk.screen.app.design(), "rig"), checklist.write(design, "rig"))
  expect page.contains("\n  {clash}\n  {undriven}\n\n\n1. Tether")
  expect probes(page) == probes(before)

  expect desk.press("uu").contains("None found.")
}
