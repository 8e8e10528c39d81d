// Builds designs for tests, and names their pins as the screen does.
import ./design { Design, Kind, PartId, Role }
import ./wiring { ConnectorId, Pin, PinNumber }

pub fn add(edit design: Design, name: Str, kind: Kind, count: PinNumber) {
  _ = design.add_part(name, kind, kind.first_connectors.map(connector => (connector, count)))
}

pub fn part(design: Design, name: Str) -> PartId {
  design.part_named(name) else panic("there's no part {name}")
}

// Takes a name such as "Tether.A".
pub fn connector(design: Design, name: Str) -> ConnectorId {
  (part_name, some(rest)) = name.cut_last('.') else panic("{name} has no dot")
  design.parse_connector(part(design, part_name), rest)
}

// Takes a name such as "Tether.A:1".
pub fn pin(design: Design, name: Str) -> Pin {
  (part_name, some(rest)) = name.cut_last('.') else panic("{name} has no dot")
  design.parse_pin(part(design, part_name), rest)
}

// Takes wires such as "A:1-B:2 A:2-B:1".
pub fn wire(edit design: Design, part_name: Str, wires: Str) {
  for ends in wires.words() {
    (from, some(to)) = ends.cut('-') else panic("{ends} has no dash")
    design.add_wire(pin(design, "{part_name}.{from}"), pin(design, "{part_name}.{to}"))
  }
}

pub fn mate(edit design: Design, plug: Str, socket: Str) {
  design.mate(connector(design, plug), connector(design, socket))
}

// Takes labels such as "1=24V 2=GND".
pub fn label(edit design: Design, connector_name: Str, role: Role, labels: Str) {
  for entry in labels.words() {
    (number, name) = entry.cut('=')
    design.set_label(pin(design, "{connector_name}:{number}"), role, name else "")
  }
}

pub fn pair(edit design: Design, connector_name: Str, pairs: [(PinNumber, PinNumber)]) {
  for (first, second) in pairs { design.pair(pin(design, "{connector_name}:{first}"), second) }
}

// Top.J1 mates with Lead.A, and Lead.B with Sub.J1. Each has four pins.
pub fn chain(wires: Str) -> Design {
  var design = Design.new()
  add(edit design, "Top", :equipment, 4)
  add(edit design, "Lead", :cable, 4)
  add(edit design, "Sub", :equipment, 4)
  wire(edit design, "Lead", wires)
  mate(edit design, "Top.J1", "Lead.A")
  mate(edit design, "Lead.B", "Sub.J1")
  design
}
