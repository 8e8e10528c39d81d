// A Session runs the view with no terminal.
import random
import extra/tui
import ./checklist
import ./design { Design }
import ./helpers {
  Step, add, bridged_rails, edited, facing, label, lander, mate, shows, triggered, wire,
}
import ./keys { back_tab, clear, click, down, escape, left, right, up, wheel_down }
import ./problems
import ./rigs
import ./saved
import ./wording

type Desk { screen: Screen, session: ui.Session }

fn Desk.new(design: Design, size: (Int, Int) = (80, 24)) -> Desk {
  Desk { screen: Screen { app: App.new(design) }, session: ui.Session.new(size) }
}

fn Desk.frame(edit self) -> tui.Frame {
  @session.render((edit provider) => with ui.View = edit provider { _ = show(edit @screen) })
}

// Types the keys, and returns the screen.
fn Desk.press(edit self, keys: Str) -> ignorable Text {
  @session.send_keys(keys)
  @frame().text()
}

test "moving onto a pin shows its whole path, and no other pins" {
  var desk = Desk.new(lander())
  screen = desk.press(right + down.repeat(4))
  expect shows(screen, ["Path of Tether.A:5", "from Lander.J1:5 signal RX+", "wire Pigtail.B:3"])
  expect screen.contains("plug Camera.J1:3 signal RX+") and not screen.contains("Lamp.J1:2")
}

test "the table has each pin's wires, its pair and what it carries" {
  var desk = Desk.new(lander())
  expect shows(desk.press(right), ["A: 8 pins, mates Lander.J1", "!   3 B:3          4    (TX+)"])
}

test "the table follows the cursor along a path" {
  var desk = Desk.new(lander())
  expect shows(desk.press("\t" + down.repeat(7)), ["Pigtail (adapter)", "Path of Pigtail.A:1"])
}

test "a problem shows its own path, which can be walked" {
  var desk = Desk.new(lander())
  screen = desk.press("\t\t")
  expect shows(screen, ["Problems: 4", "╭ Wrong power", "wire Y.C:1"])
    and not screen.contains("Y.B:1")
  expect shows(desk.press("\r" + down), ["Tether (cable)", "╭ Wrong power"])
  expect desk.press(escape).contains("Path of Tether.A:1")
}

test "the table's cursor goes to a problem's first pin when its path gets the focus" {
  way_in = each("\t\t{back_tab}", click(10, 19) + click(50, 3))
  var desk = Desk.new(lander())
  desk.press(left + down)
  expect shows(desk.press(way_in), ["Lander (equipment)", "╭ Wrong power"])
  expect desk.session.focused_name() == "path"

  var expected = copy desk.screen.app.design()
  expected.clear_label(helpers.pin(expected, "Lander.J1:1"))
  desk.press("x")
  expect desk.screen.app.design() == expected
}

test "a problem's path doesn't pull back a cursor that's sent elsewhere" {
  (keys, expected) = each(
    (down.repeat(3) + right, "Path of Pigtail.A:1"),
    ("u", "Path of Lamp.J1:2"),
    ("-", "Path of Lander.J1:2"),
    ("v\r", "Path of Lander.J1:2"),
    ("neBox\r1\r", "Path of Box.J1:1"),
    ("cJ2\r1\r", "Path of Lander.J2:1"),
    (click(10, 7), "Path of Lander.J1:3"),
    (wheel_down(10, 7), "Path of Lander.J1:2"),
  )

  var desk = Desk.new(lander())
  desk.press("{left}{down}p1\r\t\t{back_tab}")
  expect desk.press(keys).contains(expected)
}

test "leaving a problem for another part or an edit shows the cursor's path again" {
  var desk = Desk.new(lander())
  expect desk.press("\t\t" + each(right, "-", "p{clear}2\r")).contains("╭ Path of")
  expect desk.session.focused_name() == "table"
}

test "a pin's key says so if the cursor is on a heading" {
  var desk = Desk.new(lander())
  key = each("w", "v", "l", "o", "i", "s", "-", "p", "x")
  expect desk.press(up + key).contains("Move onto a pin first.")
}

test "Enter on a heading does nothing" {
  var desk = Desk.new(lander())
  before = desk.press(up)
  expect desk.press("\r") == before
}

test "a connector's heading lists the plugs that mate" {
  var desk = Desk.new(lander())
  expect shows(desk.press(up), ["Tether.B mates Y.A", "Y.C mates Lamp.J1"])
}

test "the current part's tab is in view, however narrow the screen" {
  var desk = Desk.new(lander(), (30, 24))
  expect desk.press(right.repeat(5)).lines()[0].contains("Lamp")
}

test "an edit is flagged at once, and undo and redo take the flag with them" {
  var desk = Desk.new(lander())
  screen = desk.press(right + "w, A:2\r")
  expect screen.contains("Short: Lander.J1:1 (supply 24V) reaches Lander.J1:2 (supply GND)")
  expect not desk.press(right + "u").contains("Short")
  expect desk.press("").contains("Path of Tether.A:1")
  expect desk.press("U").contains("Short")
  expect desk.press("U").contains("nothing to redo")
  expect not desk.press(down).contains("nothing to redo")
}

test "every supply pin of a shorted chain is marked, though few are on a listed path" {
  design = bridged_rails()
  var desk = Desk.new(design)
  screen = desk.press("")
  expect screen.contains("Problems: 9")
  for number in 1..=8 { expect screen.contains("│!   {number} ") }
  expect checklist.write(design, "rig").contains("the tables have 9 problems.")
}

test "every output of a chain with a clash is marked, though one is off the listed path" {
  var design = triggered()
  label(edit design, "S2.J1", "output SYNC")
  label(edit design, "S3.J1", "output TRIG")
  var desk = Desk.new(design)
  expect shows(desk.press(left), ["S3 (equipment)", "│!   1 ", "Problems: 1"])
  expect shows(desk.press(left + left), ["S1 (equipment)", "│    1 "])
}

test "the example's mistakes can be mended from the keyboard" {
  var desk = Desk.new(lander())
  desk.press(right.repeat(2) + "w{clear}B:1\r" + down.repeat(5) + "\rc:1\r")
  expect desk.press("").contains("Problems: 2")
  expect desk.press(right + down.repeat(2) + "w{clear}1\rw{clear}2\r").contains("None found.")
}

test "a refused answer can be corrected or dropped, and its letters aren't commands" {
  var desk = Desk.new(lander())
  expect shows(desk.press(right + "w{clear}qux:1\r"), ["Tether has no connector qux.", "qux:1"])
  expect desk.press("{clear}9\r").contains("Tether.B has no pin 9.")
  expect not desk.press(escape).contains("is wired to")
  expect desk.screen.app.revision == 0 and not desk.session.has_quit()
}

test "labels and pairs are set down the table, and x clears a pin" {
  var desk = Desk.new(lander())
  screen = desk.press(right + "v48V\rlRTN\rp{clear}7\rsA\r-")
  expect shows(screen, [
    "supply 48V",
    "load RTN",
    "3 B:3          7    signal A",
    "4 B:4               spare",
  ])
  expect not desk.press(up + up + "x").contains("B:3          7")
  expect desk.press("=\r").contains("8 B:8")
}

test "a blank answer removes a label, and the cursor goes on to the next pin" {
  var desk = Desk.new(lander())
  screen = desk.press("{left}l{clear}\r")
  expect shows(screen, ["Path of Lamp.J1:2", "Problems: 4"]) and not screen.contains("load 12V")
  expect screen.contains("Dead end: Lander.J1:1 (supply 24V) stops at Lamp.J1:1")
  expect not screen.contains("Wrong power")
}

test "o and i label an output and an input, which are shown and saved in those words" {
  var desk = Desk.new(facing("spare, spare", "spare, spare"))
  expect shows(desk.press("oTXD\riRXD\r"), ["output TXD", "input RXD"])
  file = saved.encode(desk.screen.app.design())
  expect shows(file, [`"J1:1": "output TXD"`, `"J1:2": "input RXD"`])
}

test "the prompt for a load mentions a range, and the others keep their hints" {
  (key, hint) = each(
    ("l", "a range of volts such as 9-36V."),
    ("i", "RXD matches TXD"),
    (each("v", "o", "s"), "have the same name."),
  )
  var desk = Desk.new(lander())
  expect desk.press(key).contains(hint)
}

test "a path starts at an output, else a signal, else an input" {
  (top, end) = each(("signal A", "output A"), ("input A", "signal A"), ("spare", "input A"))
  var desk = Desk.new(facing(top, end))
  expect desk.press("").contains("from End.J1:1 {end}")
}

// A checklist's readings, without the names that are noted beside them.
fn probes(page: Str) -> List<Text> {
  page.lines().filter(line => line.contains("[ ]")).map(line => Text(line.cut_text("  (").0))
}

test "a serial lead passes, and has two problems if TXD is joined to TXD" {
  design = facing(
    "supply 24V, supply GND, output TXD, input RXD",
    "load 9-36V, load GND, input RXD, output TXD",
  )
  var desk = Desk.new(design)
  expect desk.press("").contains("None found.")
  expect Desk.new(saved.decode(saved.encode(design))).problems().is_empty()

  clash = "Outputs clash: Top.J1:3 (output TXD) reaches End.J1:3 (output TXD)"
  undriven = "No output: Top.J1:4 (input RXD) reaches no output"
  screen = desk.press("{left}{down}{down}o{clear}TXD\ri{clear}RXD\r")
  expect shows(screen, ["Problems: 2", "! {clash}", "? {undriven}"])

  // The checklist begins with them, and asks for the same readings as before.
  (page, before) =
    (checklist.write(desk.screen.app.design(), "rig"), checklist.write(design, "rig"))
  expect page.contains("\n  {clash}\n  {undriven}\n\n\n1. Tether")
  expect probes(page) == probes(before)

  expect desk.press("uu").contains("None found.")
}

test "an answer that changes nothing isn't a step to undo" {
  var desk = Desk.new(lander())
  expect desk.press(right + "w\rs\rp\ru").contains("nothing to undo")
}

test "undo goes back 200 steps" {
  var app = Desk.new(lander()).screen.app
  first = app.design().pins()[0]
  for step in 0..=200 {
    app.change(design => design.set_label(first, :supply, "{step}"))
  }

  for _ in 0..200 { app.undo() }
  expect app.design().labels[first].name == "0"
  expect app.undo() fails Refusal { .. }
}

test "a rig can be entered from nothing" {
  var desk = Desk.new(Design.new())
  expect desk.press("").contains("There are no parts yet.")
  desk.press("neBattery\r2\rv24V\rvGND\r")
  desk.press("neLamp\r2\rl24V\rlGND\r")
  expect shows(desk.press("ncLead\r2\rw2\rw1\r{up}m"), ["Lead.A mates with", "Battery.J1, 2 pins"])
  screen = desk.press("\r" + down.repeat(3) + "mlam\r")
  expect screen.contains("Wrong power: Battery.J1:1 (supply 24V) reaches Lamp.J1:2 (load GND)")
  expect shows(desk.press("m\r"), ["B: 2 pins, open", "stops at Lead.B:2"])
}

test "typing a plug's whole name mates that plug, though an earlier name contains it" {
  var desk = Desk.new(Design.new())
  desk.press("ncBattery\r2\rnsY\r2\rneLamp\r2\r")
  expect desk.press("mY.A\r").contains("J1: 2 pins, mates Y.A")
}

test "typing the name of a plug that's taken doesn't mate another in its place" {
  var desk = Desk.new(lander())
  screen = desk.press("ncBattery\r8\rneProbe\r8\rmY.A\r")
  expect shows(screen, ["J1: 8 pins, open", "Y.A already mates with Tether.B."])
}

test "typing a plug's whole name mates that plug, and not one whose name is only like it" {
  (one, other) = each(("Masse", "Maße"), ("C\u{e2}ble", "Ca\u{302}ble"))
  (parts, named) = (each([one, other], [other, one]), each(one, other))
  var design = Design.new()
  for name in ["Top", parts[0], parts[1]] { add(edit design, name, :equipment, 1) }

  var desk = Desk.new(saved.decode(saved.encode(design)))
  desk.press("m{each("{named}.J1", "{named}.J1".lower_ascii())}\r")
  mate(edit design, "Top.J1", "{named}.J1")
  expect desk.screen.app.design() == design
}

test "a like spelling still finds a plug if no other has that name" {
  var design = Design.new()
  for name in ["Top", "Grosse Masse", "Maße"] { add(edit design, name, :equipment, 1) }
  var desk = Desk.new(design)
  expect desk.press("mMASSE.J1\r").contains("J1: 1 pin, mates Maße.J1")
}

// Parts and connectors whose names contain one another, in any order, with some of them mated.
fn nested_names(edit rng: random.Rng) -> Design {
  var design = Design.new(), parts = ["Y", "Battery", "C1", "DC1"], plugs = ["J1", "J10"]
  rng.shuffle(edit parts)
  for name in parts {
    rng.shuffle(edit plugs)
    _ = design.add_part(name, :cable, plugs.map(plug => (plug, 2)))
  }

  var ids = design.plugs()
  rng.shuffle(edit ids)
  for at in 0..rng.below(3) { design.mate(ids[2 * at], ids[2 * at + 1]) }
  design
}

// Each of these spells one piece of a name in ways that some comparison takes to be the same.
const spellings = [
  ["a", "\u{e2}", "a\u{302}", "\u{c2}"],
  ["ss", "ß", "SS", "\u{1e9e}"],
  ["fi", "\u{fb01}", "Fİ", "fi\u{307}"],
]

// Parts and connectors with whichever of those spellings are accepted, and some of them mated.
fn like_names(edit rng: random.Rng) -> Design {
  var design = Design.new()
  (for_parts, for_plugs) = (spellings[rng.below(3)], spellings[rng.below(3)])
  for _ in 0..4 {
    owner = design.add_part("M{for_parts[rng.below(4)]}", :equipment, [("J", 1)]) catch _ {
      continue
    }

    for _ in 0..3 {
      _ = design.add_connector(owner, "J{for_plugs[rng.below(4)]}", 1) catch _ { continue }
    }
  }

  var ids = design.plugs()
  rng.shuffle(edit ids)
  if rng.below(2) == 0 { design.mate(ids[0], ids[1]) }
  design
}

fn expect_named_plug_to_mate(before: Design, edit rng: random.Rng) {
  ids = before.plugs()
  (plug, named) = (ids[rng.below(ids.size)], ids[rng.below(ids.size)])
  name = before.connector_name(named)

  var desk = Desk.new(before)
  desk.screen.app.move_to(:heading(plug))
  desk.press("m{if rng.below(2) == 0 { name } else { name.lower_ascii() }}\r")
  if named == plug or before.wiring.mates.has(named) {
    expect desk.screen.app.design() == before
  } else {
    expect desk.screen.app.design().wiring.mates.get(plug) == named
  }
}

test "a plug that's named in full is mated if it's free, and else nothing changes" (seed: u64) {
  set_time_limit(120s)
  var rng = random.new(seed)
  before = nested_names(edit rng)
  expect_named_plug_to_mate(before, edit rng)
}

test "so it is among any names that are accepted as different, which a file keeps apart" (
  seed: u64,
) {
  set_time_limit(120s)
  var rng = random.new(seed)
  before = saved.decode(saved.encode(like_names(edit rng)))
  for _ in 0..4 { expect_named_plug_to_mate(before, edit rng) }
}

test "renaming a connector or a part changes only the names on the screen" {
  var desk = Desk.new(lander())
  before = desk.press(right)
  after = desk.press("r{clear}Z\rR{clear}Umbili\r")
  expect after.replace("Umbili", "Tether").replace("Z", "A") == before
  expect desk.press("r{clear}b\r").contains("Umbili already has a connector called b.")
}

test "a connector can be added, shrunk and deleted" {
  var desk = Desk.new(lander())
  expect desk.press("d" + "y").contains("A part needs at least one connector.")
  expect shows(desk.press("cJ2\r3\r" + down + down), ["J2: 3 pins, open", "Path of Lander.J2:3"])
  expect desk.press("#1\r").contains("J2: 1 pin, open")
  expect desk.press("dn").contains("J2: 1 pin")
  expect not desk.press("dy").contains("J2")
  expect desk.press("kc").contains("Lander (cable)")
}

test "every part can be deleted, and undo brings them all back" {
  var desk = Desk.new(lander())
  before = desk.press("")
  expect desk.press("Dy".repeat(6)).contains("There are no parts yet.")
  expect desk.press("u".repeat(6)) == before
}

test "the help fits a small terminal" {
  var desk = Desk.new(lander())
  screen = desk.press("?")
  expect shows(screen, ["THIS PIN", "a loose end is marked ?"])
  expect shows(screen, ["╭ Keys", "o  label it an output", "i  label it an input"])
  expect shows(screen, ["f  read the file again", "╰{"─".repeat(72)}╯"])
}

const some_keys = [
  up,
  down,
  right,
  escape,
  "\t",
  "\r",
  clear,
  "u",
  "U",
  "x",
  "-",
  "y",
  "n",
  "d",
  "m",
  "w",
  "?",
  "w{clear}2\r",
  "w{clear}A:1,B:3\r",
  "v{clear}5V\r",
  "s{clear}TX+\r",
  "o{clear}TX+\r",
  "i{clear}RX+\r",
  "l\r",
  "p{clear}1\r",
  "=\r",
  "m\r",
  "m{down}\r",
  "#1\r",
  "#9\r",
  "r1\r",
  "R1\r",
  "dy",
  "Dy",
  "cZ\r2\r",
  "nsS\r2\r",
  "ke",
]

// Each problem in words, followed by every pin of its path.
fn Desk.problems(self) -> List<Text> {
  design = @screen.app.design()
  @screen.app.sheet.problems.map(problem => {
    path = problem.path.map(pin => design.pin_name(pin)).join(" ")
    "{problem.kind.title}: {wording.describe(design, problem)}, by {path}"
  })
}

// The screen with the cursor on each row of each part, tall enough that the table doesn't scroll.
fn Desk.tour(edit self) -> List<Text> {
  @session.resize((100, 60))
  @screen.app.selected_problem = 0
  var screens = List<Text>()
  for part in @screen.app.design().parts.keys() {
    @screen.app.open_part(part)
    for row in @screen.app.rows() {
      @screen.app.move_to(row)
      screens.push(@press(""))
    }
  }

  if screens.is_empty() { [@press("")] } else { screens }
}

// Nothing that's shown or written may depend on which edits led to the design.
fn expect_same_when_reopened(edit desk: Desk) {
  // These close any dialog, and then go back to the table.
  for _ in 0..2 { desk.press(escape) }

  expect_same_as_opening(edit desk, saved.encode(desk.screen.app.design()))
}

fn expect_same_as_opening(edit desk: Desk, file: Str) {
  var fresh = Desk.new(saved.decode(file))
  expect desk.problems() == fresh.problems()
  expect saved.encode(fresh.screen.app.design()) == file
  expect checklist.write(desk.screen.app.design(), "rig")
    == checklist.write(fresh.screen.app.design(), "rig")

  (screens, fresh_screens) = (desk.tour(), fresh.tour())
  expect screens.size == fresh_screens.size
  for at, screen in screens { expect screen == fresh_screens[at] }
}

test "whatever is typed, the screen agrees with a fresh copy of the file" (
  choices: List<u8>,
  is_tiny: Bool,
) {
  set_time_limit(120s)
  var desk = Desk.new(lander(), if is_tiny { (9, 4) } else { (80, 24) })
  for choice in choices.first_items(25) { desk.press(some_keys[choice % some_keys.size]) }
  expect_same_when_reopened(edit desk)
}

// A move between the panes, an action of the mouse, or any other key.
fn any_input(edit rng: random.Rng) -> Text {
  (column, row) = (1 + rng.below(120), 1 + rng.below(24))
  match rng.below(8) {
    0 => "\t"
    1 | 2 => back_tab
    3 => click(column, row)
    4 => wheel_down(column, row)
    5 => [up, down, left, "\r"][rng.below(4)]
    else => some_keys[rng.below(some_keys.size)]
  }
}

test "however the path pane got the focus, edits go to the pin that it highlights" (seed: u64) {
  set_time_limit(120s)
  var rng = random.new(seed), desk = Desk.new(lander(), (120, 24))
  desk.press("")
  for _ in 0..40 {
    desk.session.send_keys(any_input(edit rng))
    frame = desk.frame()
    if desk.session.focused_name() != "path" { continue }

    design = desk.screen.app.design()
    some(:pin(pin)) = desk.screen.app.cursor else panic("the cursor isn't on a pin")
    highlighted = ui.highlighted_text(frame).cut_text("(also").0.words().list()
    expect highlighted.has(design.pin_name(pin))

    part = design.parts[design.part_of(pin.connector)]
    expect frame.text().contains("╭ {part.name} ({part.kind.name})")
  }
}

test "the order of the edits doesn't show" {
  var desk = Desk.new(lander())
  keys = each(
    "{right}w{clear}B:8, B:7\rw{clear}B:8, B:7\r",     // two equal paths, the later typed first
    "{right}w, A:7\r{left}xv5V\r",                     // the first supply is labeled last
    "neBox\r3\r{right}cJ2\r2\rmbox\r",                 // the first part gets the newest connector
    "{left}{left}#7\r{right}{right}#9\rm\rmtether\r",  // the first unequal plug is mated last
  )

  desk.press(keys)
  expect desk.screen.app.revision >= 2
  expect_same_when_reopened(edit desk)
}

// Rigs that are entered in any order have many more ties between paths than the example does.
test "however a design was entered, the screen agrees with a fresh copy of the file" (
  steps: List<Step>,
) {
  set_time_limit(120s)
  var desk = Desk.new(edited(steps))
  expect_same_when_reopened(edit desk)
}

test "whatever was open before, starting over with a file agrees with opening it afresh" (
  choices: List<u8>,
  before: List<Step>,
  after: List<Step>,
) {
  set_time_limit(120s)
  var desk = Desk.new(edited(before))
  for choice in choices.first_items(10) { desk.press(some_keys[choice % some_keys.size]) }
  desk.press(escape)
  desk.press(escape)

  file = saved.encode(edited(after))
  desk.screen.app.start_over(saved.decode(file))
  desk.press("")
  expect_same_as_opening(edit desk, file)
}

test "clearing a pin that has already lost its wire isn't a step to undo" {
  var desk = Desk.new(lander())
  desk.press(right + "x" + down.repeat(9))
  expect desk.press("x").contains("Path of Tether.B:1") and desk.screen.app.revision == 1
}

// The pins that the path pane lists, from the top down.
fn pins_in_path(screen: Str) -> List<Text> {
  screen.lines().filter_map(line => {
    pane = try line.cut_text("││").1
    words = pane.cut_text("(also").0.words().list()
    at = try words.find_where(word => word == "from" or word == "plug" or word == "wire")
    Text(words[at + 1])
  })
}

test "the screen shows each pin's connections, and each problem with its whole path" (seed: u64) {
  set_time_limit(120s)
  var rng = random.new(seed)
  design = rigs.rig(edit rng)
  colors = rigs.colors(design, rigs.matings(design))
  var desk = Desk.new(design, (160, 64))
  for pin, color in colors {
    desk.screen.app.move_to(:pin(pin))
    connected = colors.filter((_, other) => other == color).keys()
    expect pins_in_path(desk.press("")).sorted()
      == connected.map(other => design.pin_name(other)).sorted()
  }

  found = problems.find(design)
  expect desk.press("")
    .contains(if found.is_empty() { "None found." } else { "Problems: {found.size}" })
  for at, problem in found {
    screen = desk.press(if at == 0 { "\t\t" } else { down })
    expect screen.contains("{problem.kind.title}: {wording.describe(design, problem)}")
    expect pins_in_path(screen) == problem.path.map(pin => design.pin_name(pin))
  }
}

// Top feeds 24V to a string of splices. Each has a sensor on C, and the last has End on B.
fn sensor_string(tees: Int) -> Design {
  var design = Design.new(), socket = "Top.J1"
  add(edit design, "Top", :equipment, 1)
  label(edit design, socket, "supply 24V")
  for number in 1..=tees {
    (tee, sensor) = ("Tee{number}", "S{number}")
    add(edit design, tee, :splice, 1)
    wire(edit design, tee, "A:1-B:1 A:1-C:1")
    add(edit design, sensor, :equipment, 1)
    label(edit design, "{sensor}.J1", "load 24V")
    mate(edit design, socket, "{tee}.A")
    mate(edit design, "{tee}.C", "{sensor}.J1")
    socket = "{tee}.B"
  }

  add(edit design, "End", :equipment, 1)
  label(edit design, "End.J1", "load 24V")
  mate(edit design, socket, "End.J1")
  design
}

test "a string of twenty sensors runs straight down, and no line wraps at 80 columns" {
  var desk = Desk.new(sensor_string(20), (80, 130))
  lines = desk.press("")
    .lines()
    .filter_map(line => line.cut_text("││").1.map(pane => Text(pane.trim_suffix("│").trim_end())))
    .filter(line => not line.is_empty())
  expect lines[..7] == [
    "from Top.J1:1 supply 24V",
    "plug Tee1.A:1",
    "├ wire Tee1.C:1",
    "│ plug S1.J1:1 load 24V",
    "wire Tee1.B:1",
    "plug Tee2.A:1",
    "├ wire Tee2.C:1",
  ]

  // The last tee's two branches are equal, so they keep their order.
  expect lines.last_items(4)
    == ["├ wire Tee20.B:1", "│ plug End.J1:1 load 24V", "wire Tee20.C:1", "plug S20.J1:1 load 24V"]
  expect lines.size == desk.screen.app.design().pins().size
}
