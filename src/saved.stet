// The file that holds a design. It's JSON that reads like the tables, so that two versions can be
// compared. It's read by making each entry as an edit, so a file can't hold what the screen would
// refuse.
import json { Json }
import ./design { Design, Kind, PartId, Refusal, Role, refusal }
import ./unreadable
import ./wiring { ConnectorId, PinNumber }

// `mates` has entries such as "Top.J1": "Tether.A".
data SavedDesign { parts: List<SavedPart>, mates: Map<Text, Text> }

data SavedPart {
  name: Text,
  kind: Text,
  connectors: Map<Text, PinNumber>,  // "A": 8
  wires: Map<Text, Text>,            // "A:1": "B:1, C:1"
  labels: Map<Text, Text>,           // "A:1": "supply 24V"
  pairs: Map<Text, PinNumber>,       // "A:3": 4
}

SavedDesign is Json { is_saved = true }

pub fn encode(design: Design) -> Text {
  var mates = Map<Text, Text>()
  for plug in design.plugs() {
    if design.later_mate(plug) is some(socket) {
      mates[design.connector_name(plug)] = design.connector_name(socket)
    }
  }

  parts = design.parts.keys().map(part => saved_part(design, part))
  json.pretty(json.encode(SavedDesign { parts, mates })) + "\n"
}

// Each wire and each pair is listed once, under its earlier pin.
fn saved_part(design: Design, part: PartId) -> SavedPart {
  var saved = SavedPart {
    name: design.parts[part].name,
    kind: design.parts[part].kind.name,
    connectors: Map(),
    wires: Map(),
    labels: Map(),
    pairs: Map(),
  }

  for connector in design.connectors_of(part) {
    saved.connectors[design.connectors[connector].name] = design.wiring.pin_counts[connector]
    for pin in design.wiring.pins_of(connector) {
      name = design.short_pin_name(pin)
      ends = design.wiring.wired_to(pin).filter(end => pin < end)
      if not ends.is_empty() { saved.wires[name] = design.pin_list(ends) }
      if design.labels.get(pin) is some(label) { saved.labels[name] = label.describe() }
      if design.partners.get(pin) is some(partner) and pin < partner {
        saved.pairs[name] = partner.number
      }
    }
  }

  saved
}

pub fn decode(bytes: [u8]) -> Design {
  saved = json.decode_saved<SavedDesign>(bytes) catch e {
    fail refusal(unreadable.explain(bytes, e))
  }

  var design = Design.new()
  for index, part in saved.parts {
    add_part(edit design, part) catch e {
      fail refusal("In {unreadable.part_title(index, part.name)}: {e.reason}")
    }
  }

  for plug, socket in saved.mates {
    design.mate(find_connector(design, plug), find_connector(design, socket)) catch e {
      fail refusal("In its mates, at {plug}: {e.reason}")
    }
  }

  design
}

fn add_part(edit design: Design, saved: SavedPart) {
  kind = Kind.from_name(saved.kind) else fail refusal("{saved.kind} isn't a kind of part.")
  part = design.add_part(saved.name, kind, saved.connectors.map((name, count) => (name[..], count)))
  for name, ends in saved.wires {
    pin = design.parse_pin(part, name)
    for end in design.parse_pins(part, ends) { design.add_wire(pin, end) }
  }

  for name, label in saved.labels {
    pin = design.parse_pin(part, name)
    (word, rest) = label.cut(' ')
    role = Role.from_name(word) else fail refusal("{word} isn't a kind of label.")
    if design.labels.has(pin) { fail refusal("{name} has two labels.") }
    if role is :spare and rest is not none { fail refusal("A spare has no name.") }
    design.set_label(pin, role, rest else "")
  }

  for name, partner in saved.pairs {
    pin = design.parse_pin(part, name)
    if design.partners.has(pin) { fail refusal("{name} is in two pairs.") }
    design.pair(pin, partner)
  }
}

fn find_connector(design: Design, name: Str) -> ConnectorId {
  (part_name, some(rest)) = name.cut_last('.') else fail refusal("Write {name} as in Tether.A.")
  part = design.part_named(part_name) else fail refusal("There's no part called {part_name}.")
  design.parse_connector(part, rest)
}
