// Makes up whole rigs that are nearly right, and works out their connections in the plainest way.
import random { Rng }
import ./design { Design, Kind, Role }
import ./helpers { add, part }
import ./wiring { ConnectorId, Pin, PinNumber }

// Two pins have the same color if they're connected.
pub type Colors = Map<Pin, Int>

// This shares nothing with the program's search. It repaints one side of each joint.
pub fn colors(design: Design, matings: [(ConnectorId, ConnectorId)]) -> Colors {
  var found = Colors()
  for connector, count in design.wiring.pin_counts {
    for number in 1..=count { found[Pin { connector, number }] = found.size }
  }

  for (from, to) in wires(design) + contacts(design, matings) {
    (kept, painted) = (found[from], found[to])
    for pin in found.keys() {
      if found[pin] == painted { found[pin] = kept }
    }
  }

  found
}

// Each wire, once in each direction.
pub fn wires(design: Design) -> List<(Pin, Pin)> {
  design.wiring.wires.entry_list().flat_map(entry => entry.value.map(end => (entry.key, end)))
}

pub fn contacts(design: Design, matings: [(ConnectorId, ConnectorId)]) -> List<(Pin, Pin)> {
  counts = design.wiring.pin_counts
  matings.flat_map(((plug, socket)) => List.filled_by(min(counts[plug], counts[socket]), at => {
    (Pin { connector: plug, number: at + 1 }, Pin { connector: socket, number: at + 1 })
  }))
}

// Each mating, once in each direction.
pub fn matings(design: Design) -> List<(ConnectorId, ConnectorId)> {
  design.wiring.mates.map((plug, socket) => (plug, socket))
}

const usual_labels: List<(Role, Text)> = [
  (:signal, "TX+"),
  (:signal, "TX-"),
  (:supply, "24V"),
  (:supply, "GND"),
  (:load, "24V"),
  (:load, "GND"),
  (:spare, ""),
]

fn pick<T: Copy>(edit rng: Rng, items: [T]) -> T { items[rng.below(items.size)] }

fn open_plugs(design: Design) -> List<ConnectorId> {
  design.plugs().filter(plug => not design.wiring.mates.has(plug))
}

// Wires a new part straight through, and usually plugs it into the rig.
fn attach(edit design: Design, edit rng: Rng, kind: Kind, count: PinNumber) {
  (name, sockets) = ("P{design.parts.size}", open_plugs(design))
  add(edit design, name, kind, count)
  own = design.connectors_of(part(design, name))
  for far in own[1..] { design.wire_straight(own[0], far) }
  if not sockets.is_empty() and rng.below(8) > 0 { design.mate(own[0], pick(edit rng, sockets)) }
}

fn label_equipment(edit design: Design, edit rng: Rng) {
  first = pick(edit rng, [0, 0, 0, 2, 3])
  for pin in design.pins() {
    owner = design.parts[design.part_of(pin.connector)]
    if owner.kind is not :equipment { continue }
    (role, name) = usual_labels[first + pin.number - 1]
    design.set_label(pin, if role is :supply and owner.name != "P0" { :load } else { role }, name)
  }
}

// Returns a pin, and another or the same one of its connector.
fn pick_two_pins(design: Design, edit rng: Rng) -> (Pin, Pin) {
  // Most pins of the equipment have no wires, so this leans toward those that do.
  pin = pick(edit rng, design.pins() + design.wiring.wires.keys())
  (pin, pick(edit rng, design.wiring.pins_of(pin.connector)))
}

// Leaves a wire out, adds one, or swaps two.
pub fn miswire(edit design: Design, edit rng: Rng) {
  (pin, beside) = pick_two_pins(design, edit rng)
  connector = pick(edit rng, design.connectors_of(design.part_of(pin.connector)))
  match rng.below(4) {
    0 => design.set_wires(pin, [])
    1 => design.add_wire(pin, Pin { ..beside, connector })
    else => {
      (own, others) = (copy design.wiring.wired_to(pin), copy design.wiring.wired_to(beside))
      design.set_wires(pin, others)
      design.set_wires(beside, own)
    }
  }
}

// Makes one of the slips that an engineer might.
fn slip(edit design: Design, edit rng: Rng) {
  (pin, beside) = pick_two_pins(design, edit rng)
  match rng.below(14) {
    0 => {
      (role, name) = pick(edit rng, usual_labels)
      design.set_label(pin, role, name)
    }
    1 => design.clear_label(pin)
    2 => design.pair(pin, beside.number)
    3 => design.set_pin_count(pin.connector, design.wiring.pin_counts[pin.connector] + 1)
    4 => design.mate(pin.connector, pick(edit rng, design.plugs()))
    5 => _ = design.add_connector(design.part_of(pin.connector), "X", 2)
    else => miswire(edit design, edit rng)
  }
}

// A tree of cables, adapters and splices between some equipment, with up to five slips in it.
pub fn rig(edit rng: Rng) -> Design {
  var design = Design.new()
  count = 2 + rng.below(3)
  attach(edit design, edit rng, :equipment, count)
  for _ in 0..=rng.below(3) {
    attach(edit design, edit rng, pick(edit rng, [Kind.cable, :adapter, :splice]), count)
  }

  // A junction box has wires of its own, and may stand between two harnesses.
  if rng.below(4) == 0 {
    design.set_kind(pick(edit rng, design.parts.keys()), :equipment)
  }

  for _ in 0..=rng.below(3) { attach(edit design, edit rng, :equipment, count) }
  if rng.below(6) > 0 { label_equipment(edit design, edit rng) }
  for pin in design.pins() {
    if pin.number is 2 | 4 and rng.below(3) == 0 { design.pair(pin, pin.number - 1) }
  }

  for _ in 0..rng.below(6) {
    slip(edit design, edit rng) catch _ {}  // A slip that's refused leaves the rig as it was.
  }

  design
}

const rail_labels: List<(Role, Text)> = [
  (:supply, "24V"),
  (:supply, "24V"),
  (:supply, "GND"),
  (:supply, "GND"),
  (:supply, "12V"),
  (:spare, ""),
]

// A rig whose supplies take several pins each, with pairs marked at random and a few stray wires.
pub fn power_rig(edit rng: Rng) -> Design {
  var design = Design.new()
  count = 3 + rng.below(4)
  attach(edit design, edit rng, :equipment, count)
  for _ in 0..=rng.below(3) {
    attach(edit design, edit rng, pick(edit rng, Kind.all), count)
  }

  // This connector comes early in the tables, though it's the last to be added.
  top = part(design, "P0")
  late = design.add_connector(top, "X", count)
  if rng.below(2) == 0 {
    design.mate(late, pick(edit rng, open_plugs(design))) catch _ {}
  }

  labels = List.filled_by(count, _ => pick(edit rng, rail_labels))
  for pin in design.pins() {
    owner = design.part_of(pin.connector)
    if design.parts[owner].kind is not :equipment { continue }
    (role, name) = labels[pin.number - 1]
    is_load = role is :supply and owner != top and rng.below(3) > 0
    design.set_label(pin, if is_load { :load } else { role }, name)
  }

  own = design.connectors_of(top).flat_map(id => design.wiring.pins_of(id))
  for _ in 0..2 * own.size {
    (from, to) = (pick(edit rng, own), pick(edit rng, own))
    if from != to and design.labels[from] == design.labels[to] { design.add_wire(from, to) }
  }

  // An edit that's refused leaves the rig as it was.
  for _ in 0..rng.below(12) {
    (pin, beside) = pick_two_pins(design, edit rng)
    design.pair(pin, beside.number) catch _ {}
  }

  for _ in 0..rng.below(4) {
    (pin, beside) = pick_two_pins(design, edit rng)
    design.add_wire(pin, beside) catch _ {}
  }

  design
}

const supply_names = ["24V", "24V MAIN", "12V", "36.0V", "22-29.4V", "9-36V", "5V", "GND"]
const load_names = ["9-36V", "18-36V", "5-12V", "12-24V", "24V", "24V MAIN", "12V", "36-9V"]

// Each line has an output, a signal and two inputs that suit it. Some inputs suit two lines.
const signal_lines = [
  ("TX+", "RX+", "TX+"),
  ("TX-", "RX-", "A from TX-"),
  ("RX+", "RX+", "TX+ from RX+"),
  ("RTS", "CTS from RTS", "RTS"),
]

// The labels that the equipment picks from for one line of the harness.
fn data_sheet_labels(edit rng: Rng) -> List<(Role, Text)> {
  if rng.below(3) > 0 {
    (sent, first, second) = pick(edit rng, signal_lines)
    return [(:output, sent), (:signal, sent), (:input, first), (:input, second)]
  }

  var labels: List<(Role, Text)> = List.filled_by(3, _ => (:load, pick(edit rng, load_names)))
  if rng.below(2) == 0 { labels.push((:supply, pick(edit rng, supply_names))) }
  labels
}

// A rig whose pieces of equipment each have their own names for what a line carries.
pub fn data_sheet_rig(edit rng: Rng) -> Design {
  var design = Design.new()
  count = 2 + rng.below(3)
  attach(edit design, edit rng, :equipment, count)
  for _ in 0..=rng.below(2) {
    attach(edit design, edit rng, pick(edit rng, [Kind.cable, :splice, :splice]), count)
  }

  for _ in 0..open_plugs(design).size { attach(edit design, edit rng, :equipment, count) }
  lines = List.filled_by(count, _ => data_sheet_labels(edit rng))
  for pin in design.pins() {
    if pin.number is 2 | 4 and rng.below(4) == 0 { design.pair(pin, pin.number - 1) }
    if design.parts[design.part_of(pin.connector)].kind is not :equipment { continue }
    line = if rng.below(12) == 0 { pick(edit rng, lines) } else { lines[pin.number - 1] }
    (role, name) = pick(edit rng, line)
    design.set_label(pin, role, name)
  }

  // Some equipment brings a line out on two pins.
  for pin, label in copy design.labels {
    if pin.number == 2 and rng.below(8) == 0 {
      twin = Pin { ..pin, number: 1 }
      design.set_label(twin, label.role, label.name)
      design.add_wire(pin, twin)
    }
  }

  for _ in 0..rng.below(4) {
    slip(edit design, edit rng) catch _ {}  // A slip that's refused leaves the rig as it was.
  }

  design
}

// A rig whose cables, adapters and splices are labeled as their drawings would be, with what each
// pin should carry. Then some of their wires are misplaced or left out.
pub fn drawn_rig(edit rng: Rng) -> Design {
  var design = if rng.below(2) == 0 { rig(edit rng) } else { data_sheet_rig(edit rng) }
  chains = colors(design, matings(design))
  carried = Map.of_pairs(design.labels.map((pin, label) => (chains[pin], label)))
  for pin in design.pins() {
    if design.parts[design.part_of(pin.connector)].kind is :equipment { continue }
    label = carried.get(chains[pin]) else continue
    if rng.below(5) > 0 { design.set_label(pin, label.role, label.name) }
  }

  for _ in 0..=rng.below(3) {
    miswire(edit design, edit rng) catch _ {}  // One that's refused leaves the rig as it was.
  }

  design
}
