// Builds designs for tests, and names their pins and problems as the screen does.
import ./design { Design, Kind, PartId, Role }
import ./problems
import ./saved
import ./wiring { ConnectorId, Pin, PinNumber }
import ./wording

pub const lander_file: [u8] = embed "../examples/lander.json"

pub fn lander() -> Design { saved.decode(lander_file) }

pub fn shows(screen: Str, texts: [Str]) -> Bool { texts.all(text => screen.contains(text)) }

// Each problem, as the screen lists it.
pub fn found(design: Design) -> List<Text> {
  problems.find(design).map(problem => "{problem.kind.title}: {wording.describe(design, problem)}")
}

pub fn add(edit design: Design, name: Str, kind: Kind, count: PinNumber) {
  _ = design.add_part(name, kind, kind.first_connectors.map(connector => (connector, count)))
}

pub fn part(design: Design, name: Str) -> PartId {
  design.part_named(name) else panic("there's no part {name}")
}

// Takes a name such as "Tether.A".
pub fn connector(design: Design, name: Str) -> ConnectorId {
  (part_name, some(rest)) = name.cut_last('.') else panic("{name} has no dot")
  design.parse_connector(part(design, part_name), rest)
}

// Takes a name such as "Tether.A:1".
pub fn pin(design: Design, name: Str) -> Pin {
  (part_name, some(rest)) = name.cut_last('.') else panic("{name} has no dot")
  design.parse_pin(part(design, part_name), rest)
}

// Takes wires such as "A:1-B:2 A:2-B:1".
pub fn wire(edit design: Design, part_name: Str, wires: Str) {
  for ends in wires.words() {
    (from, some(to)) = ends.cut('-') else panic("{ends} has no dash")
    design.add_wire(pin(design, "{part_name}.{from}"), pin(design, "{part_name}.{to}"))
  }
}

pub fn mate(edit design: Design, plug: Str, socket: Str) {
  design.mate(connector(design, plug), connector(design, socket))
}

// Takes labels as they're shown, such as "supply 24V, spare", for the pins from `first` on.
pub fn label(edit design: Design, connector_name: Str, labels: Str, first: PinNumber = 1) {
  for at, entry in labels.split(',').list() {
    (word, name) = entry.trim().cut(' ')
    role = Role.from_name(word) else panic("{word} isn't a role")
    design.set_label(pin(design, "{connector_name}:{first + at}"), role, name else "")
  }
}

pub fn pair(edit design: Design, connector_name: Str, pairs: [(PinNumber, PinNumber)]) {
  for (first, second) in pairs { design.pair(pin(design, "{connector_name}:{first}"), second) }
}

// Top.J1 mates with Tether.A, and Tether.B with End.J1. The cable Tether has just these wires.
pub fn tethered(wires: Str, count: PinNumber = 4) -> Design {
  var design = Design.new()
  add(edit design, "Top", :equipment, count)
  add(edit design, "Tether", :cable, count)
  add(edit design, "End", :equipment, count)
  wire(edit design, "Tether", wires)
  mate(edit design, "Top.J1", "Tether.A")
  mate(edit design, "Tether.B", "End.J1")
  design
}

// Top supplies 24V and GND on pins 1 and 2, and End takes them on the same pins.
pub fn powered(wires: Str) -> Design {
  var design = tethered(wires)
  label(edit design, "Top.J1", "supply 24V, supply GND")
  label(edit design, "End.J1", "load 24V, load GND")
  design
}

// Tether is wired straight through, and Top and End have these labels and just that many pins.
pub fn facing(top: Str, end: Str) -> Design {
  var design = tethered("", top.split(',').count())
  design.wire_straight(connector(design, "Tether.A"), connector(design, "Tether.B"))
  label(edit design, "Top.J1", top)
  label(edit design, "End.J1", end)
  design
}

// Top has 24V on pins 1 to 4 and GND on 5 to 8, End has their loads, and Tether bridges the two.
pub fn bridged_rails() -> Design {
  supplies = (List.filled(4, "supply 24V") + List.filled(4, "supply GND")).join(", ")
  var design = facing(supplies, supplies.replace("supply", "load"))
  wire(edit design, "Top", "J1:1-J1:2 J1:1-J1:3 J1:1-J1:4 J1:5-J1:6 J1:5-J1:7 J1:5-J1:8")
  wire(edit design, "Tether", "B:4-B:5")
  design
}

// The splice Y takes Top's one output to S1, S2 and S3, which each have an input for it.
pub fn triggered() -> Design {
  var design = Design.new()
  add(edit design, "Top", :equipment, 1)
  label(edit design, "Top.J1", "output TRIG")
  _ = design.add_part("Y", :splice, [("A", 1), ("B", 1), ("C", 1), ("D", 1)])
  wire(edit design, "Y", "A:1-B:1 A:1-C:1 A:1-D:1")
  mate(edit design, "Top.J1", "Y.A")
  for (plug, sensor) in [("B", "S1"), ("C", "S2"), ("D", "S3")] {
    add(edit design, sensor, :equipment, 1)
    label(edit design, "{sensor}.J1", "input TRIG")
    mate(edit design, "Y.{plug}", "{sensor}.J1")
  }

  design
}

// Generated edits pick from whatever the design has by then.
pub type Pick = Int where 0 <= it < 12
pub type Count = Int where 1 <= it <= 3

pub type Step =
  | add_part(Pick, Kind, Count)
  | rename_part(Pick, Pick)
  | remove_part(Pick)
  | add_connector(Pick, Pick, Count)
  | rename_connector(Pick, Pick)
  | set_pin_count(Pick, Count)
  | remove_connector(Pick)
  | wire(Pick, Pick, Pick)
  | wire_straight(Pick, Pick)
  | cut(Pick, Pick)
  | mate(Pick, Pick)
  | unmate(Pick)
  | label(Pick, Pick, Role, Pick)
  | pair(Pick, Pick, Count)

const odd_names = ["A", "b", "C", "a", "J 1", "3.3V", "x:y", "É", "é", "\"", "1", "Top.J1"]

fn pick<T: Copy>(items: [T], choice: Pick) -> T { items[choice % items.size] }

fn take_step(edit design: Design, step: Step) {
  if step is :add_part(name, kind, count) { return add(edit design, odd_names[name], kind, count) }
  if design.parts.is_empty() { return }

  (parts, plugs) = (design.parts.keys(), design.connectors.keys())
  match step {
    :add_part(_, _, _) => {}
    :rename_part(at, name) => design.rename_part(pick(parts, at), odd_names[name])
    :remove_part(at) => design.remove_part(pick(parts, at))
    :add_connector(at, name, count) =>
      _ = design.add_connector(pick(parts, at), odd_names[name], count)
    :rename_connector(at, name) => design.rename_connector(pick(plugs, at), odd_names[name])
    :set_pin_count(at, count) => design.set_pin_count(pick(plugs, at), count)
    :remove_connector(at) => design.remove_connector(pick(plugs, at))
    :wire(at, from, to) => {
      pins = design.connectors_of(pick(parts, at)).flat_map(id => design.wiring.pins_of(id))
      design.add_wire(pick(pins, from), pick(pins, to))
    }
    :wire_straight(from, to) => design.wire_straight(pick(plugs, from), pick(plugs, to))
    :cut(at, number) => design.set_wires(pick_pin(design, at, number), [])
    :mate(plug, socket) => design.mate(pick(plugs, plug), pick(plugs, socket))
    :unmate(plug) => design.unmate(pick(plugs, plug))
    :label(at, number, role, name) =>
      design.set_label(pick_pin(design, at, number), role, odd_names[name])
    :pair(at, number, partner) => design.pair(pick_pin(design, at, number), partner)
  }
}

fn pick_pin(design: Design, connector: Pick, number: Pick) -> Pin {
  pick(design.wiring.pins_of(pick(design.connectors.keys(), connector)), number)
}

// Makes the edits to a wired chain. Those that are refused change nothing.
pub fn edited(steps: [Step]) -> Design {
  var design = tethered("A:1-B:1 A:2-B:3")
  add(edit design, "Y", :splice, 2)
  for step in steps {
    before = copy design
    take_step(edit design, step) catch _ { expect design == before }
  }

  design
}
