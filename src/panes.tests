import random
import ./checklist
import ./design { Design }
import ./desk { Desk }
import ./helpers { add, bridged_rails, facing, label, lander, mate, shows, triggered, wire }
import ./keys { back_tab, clear, click, down, escape, left, right, some_keys, up, wheel_down }
import ./rigs

// The pins that the path pane lists, from the top down.
fn pins_in_path(screen: Str) -> List<Text> {
  screen.lines().filter_map(line => {
    pane = try line.cut_text("││").1
    words = pane.cut_text("(also").0.words().list()
    at = try words.find_where(word => word == "from" or word == "plug" or word == "wire")
    Text(words[at + 1])
  })
}

// A move between the panes, an action of the mouse, or any other key.
fn any_input(edit rng: random.Rng) -> Text {
  (column, row) = (1 + rng.below(120), 1 + rng.below(24))
  match rng.below(8) {
    0 => "\t"
    1 | 2 => back_tab
    3 => click(column, row)
    4 => wheel_down(column, row)
    5 => [up, down, left, "\r"][rng.below(4)]
    else => some_keys[rng.below(some_keys.size)]
  }
}

// Top feeds 24V to a string of splices. Each has a sensor on C, and the last has End on B.
fn sensor_string(tees: Int) -> Design {
  var design = Design.new(), socket = "Top.J1"
  add(edit design, "Top", :equipment, 1)
  label(edit design, socket, "supply 24V")
  for number in 1..=tees {
    (tee, sensor) = ("Tee{number}", "S{number}")
    add(edit design, tee, :splice, 1)
    wire(edit design, tee, "A:1-B:1 A:1-C:1")
    add(edit design, sensor, :equipment, 1)
    label(edit design, "{sensor}.J1", "load 24V")
    mate(edit design, socket, "{tee}.A")
    mate(edit design, "{tee}.C", "{sensor}.J1")
    socket = "{tee}.B"
  }

  add(edit design, "End", :equipment, 1)
  label(edit design, "End.J1", "load 24V")
  mate(edit design, socket, "End.J1")
  design
}

// The tabs and the table

test "the current part's tab is in view, however narrow the screen" {
  var desk = Desk.new(lander(), (30, 24))
  expect desk.press(right.repeat(5)).lines()[0].contains("Lamp")
}

test "the table has each pin's wires, its pair and what it carries" {
  var desk = Desk.new(lander())
  expect shows(desk.press(right), ["A: 8 pins, mates Lander.J1", "!   3 B:3          4    (TX+)"])
}

test "a connector's heading lists the plugs that mate" {
  var desk = Desk.new(lander())
  expect shows(desk.press(up), ["Tether.B mates Y.A", "Y.C mates Lamp.J1"])
}

test "every supply pin of a shorted chain is marked, though few are on a listed path" {
  design = bridged_rails()
  var desk = Desk.new(design)
  screen = desk.press("")
  expect screen.contains("Problems: 9")
  for number in 1..=8 { expect screen.contains("│!   {number} ") }
  expect checklist.write(design, "rig").contains("the tables have 9 problems.")
}

test "every output of a chain with a clash is marked, though one is off the listed path" {
  var design = triggered()
  label(edit design, "S2.J1", "output SYNC")
  label(edit design, "S3.J1", "output TRIG")
  var desk = Desk.new(design)
  expect shows(desk.press(left), ["S3 (equipment)", "│!   1 ", "Problems: 1"])
  expect shows(desk.press(left + left), ["S1 (equipment)", "│    1 "])
}

// The path

test "moving onto a pin shows its whole path, and no other pins" {
  var desk = Desk.new(lander())
  screen = desk.press(right + down.repeat(4))
  expect shows(screen, ["Path of Tether.A:5", "from Lander.J1:5 signal RX+", "wire Pigtail.B:3"])
  expect screen.contains("plug Camera.J1:3 signal RX+") and not screen.contains("Lamp.J1:2")
}

test "a path starts at an output, else a signal, else an input" {
  (top, end) = each(("signal A", "output A"), ("input A", "signal A"), ("spare", "input A"))
  var desk = Desk.new(facing(top, end))
  expect desk.press("").contains("from End.J1:1 {end}")
}

test "the table follows the cursor along a path" {
  var desk = Desk.new(lander())
  expect shows(desk.press("\t" + down.repeat(7)), ["Pigtail (adapter)", "Path of Pigtail.A:1"])
}

test "a string of twenty sensors runs straight down, and no line wraps at 80 columns" {
  var desk = Desk.new(sensor_string(20), (80, 130))
  lines = desk.press("")
    .lines()
    .filter_map(line => line.cut_text("││").1.map(pane => Text(pane.trim_suffix("│").trim_end())))
    .filter(line => not line.is_empty())
  expect lines[..7] == [
    "from Top.J1:1 supply 24V",
    "plug Tee1.A:1",
    "├ wire Tee1.C:1",
    "│ plug S1.J1:1 load 24V",
    "wire Tee1.B:1",
    "plug Tee2.A:1",
    "├ wire Tee2.C:1",
  ]

  // The last tee's two branches are equal, so they keep their order.
  expect lines.last_items(4)
    == ["├ wire Tee20.B:1", "│ plug End.J1:1 load 24V", "wire Tee20.C:1", "plug S20.J1:1 load 24V"]
  expect lines.size == desk.screen.app.design().pins().size
}

test "the screen shows each pin's connections, and each problem with its whole path" (seed: u64) {
  set_time_limit(120s)
  var rng = random.new(seed)
  design = rigs.rig(edit rng)
  colors = rigs.colors(design, rigs.matings(design))
  var desk = Desk.new(design, (160, 64))
  for pin, color in colors {
    desk.screen.app.move_to(:pin(pin))
    connected = colors.filter((_, other) => other == color).keys()
    expect pins_in_path(desk.press("")).sorted()
      == connected.map(other => design.pin_name(other)).sorted()
  }

  found = problems.find(design)
  expect desk.press("")
    .contains(if found.is_empty() { "None found." } else { "Problems: {found.size}" })
  for at, problem in found {
    screen = desk.press(if at == 0 { "\t\t" } else { down })
    expect screen.contains("{problem.kind.title}: {wording.describe(design, problem)}")
    expect pins_in_path(screen) == problem.path.map(pin => design.pin_name(pin))
  }
}

// The problems

test "a problem shows its own path, which can be walked" {
  var desk = Desk.new(lander())
  screen = desk.press("\t\t")
  expect shows(screen, ["Problems: 4", "╭ Wrong power", "wire Y.C:1"])
    and not screen.contains("Y.B:1")
  expect shows(desk.press("\r" + down), ["Tether (cable)", "╭ Wrong power"])
  expect desk.press(escape).contains("Path of Tether.A:1")
}

test "the table's cursor goes to a problem's first pin when its path gets the focus" {
  way_in = each("\t\t{back_tab}", click(10, 19) + click(50, 3))
  var desk = Desk.new(lander())
  desk.press(left + down)
  expect shows(desk.press(way_in), ["Lander (equipment)", "╭ Wrong power"])
  expect desk.session.focused_name() == "path"

  var expected = copy desk.screen.app.design()
  expected.clear_label(helpers.pin(expected, "Lander.J1:1"))
  desk.press("x")
  expect desk.screen.app.design() == expected
}

test "a problem's path doesn't pull back a cursor that's sent elsewhere" {
  (keys, expected) = each(
    (down.repeat(3) + right, "Path of Pigtail.A:1"),
    ("u", "Path of Lamp.J1:2"),
    ("-", "Path of Lander.J1:2"),
    ("v\r", "Path of Lander.J1:2"),
    ("neBox\r1\r", "Path of Box.J1:1"),
    ("cJ2\r1\r", "Path of Lander.J2:1"),
    (click(10, 7), "Path of Lander.J1:3"),
    (wheel_down(10, 7), "Path of Lander.J1:2"),
  )

  var desk = Desk.new(lander())
  desk.press("{left}{down}p1\r\t\t{back_tab}")
  expect desk.press(keys).contains(expected)
}

test "leaving a problem for another part or an edit shows the cursor's path again" {
  var desk = Desk.new(lander())
  expect desk.press("\t\t" + each(right, "-", "p{clear}2\r")).contains("╭ Path of")
  expect desk.session.focused_name() == "table"
}

test "however the path pane got the focus, edits go to the pin that it highlights" (seed: u64) {
  set_time_limit(120s)
  var rng = random.new(seed), desk = Desk.new(lander(), (120, 24))
  desk.press("")
  for _ in 0..40 {
    desk.session.send_keys(any_input(edit rng))
    frame = desk.frame()
    if desk.session.focused_name() != "path" { continue }

    design = desk.screen.app.design()
    some(:pin(pin)) = desk.screen.app.cursor else panic("the cursor isn't on a pin")
    highlighted = ui.highlighted_text(frame).cut_text("(also").0.words().list()
    expect highlighted.has(design.pin_name(pin))

    part = design.parts[design.part_of(pin.connector)]
    expect frame.text().contains("╭ {part.name} ({part.kind.name})")
  }
}
