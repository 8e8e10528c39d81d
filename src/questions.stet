// The edits that need something typed: how each is asked, and what its answer does.
import ./app { App }
import ./design { Design, Kind, PartId, Role, parse_pin_number }
import ./wiring { ConnectorId, Pin }

pub type Question =
  | wires(Pin)
  | straight(ConnectorId)
  | label(Pin, Role)
  | pair(Pin)
  | new_part(Kind)
  | new_part_pins(Kind, name: Text)
  | rename_part(PartId)
  | new_connector(PartId)
  | new_connector_pins(PartId, name: Text)
  | rename_connector(ConnectorId)
  | pin_count(ConnectorId)

// `suggested` is the answer that the input starts with.
pub data Wording { title: Text, hint: Text, suggested: Text = "" }

pub fn Question.wording(self, design: Design) -> Wording {
  match self {
    :wires(pin) => Wording {
      title: "{design.pin_name(pin)} is wired to",
      hint: "Pins of this part, as in B:1, C:4. Blank cuts its wires.",
      suggested: design.pin_list(design.wiring.wired_to(pin)),
    }
    :straight(from) => Wording {
      title: "Wire {design.connector_name(from)} straight through to",
      hint: "Another connector of this part. Pins that are already wired across are skipped.",
      suggested: far_end(design, from).map(id => design.connectors[id].name) else "",
    }
    // What arrives at the pin isn't suggested, since the label is there to check just that.
    :label(pin, role) => Wording {
      title: "Name of the {role.name} at {design.pin_name(pin)}",
      hint: "{naming_hint(role)} Blank removes the label.",
      suggested: design.labels.get(pin).map(label => label.name) else "",
    }
    :pair(pin) => Wording {
      title: "{design.pin_name(pin)} is paired with",
      hint: "The number of another pin of this connector. Blank removes the pair.",
      suggested: design.partners.get(pin).map(partner => "{partner.number}") else "",
    }
    :new_part(kind) => Wording { title: "Name of the new {kind.name}", hint: "Such as Tether." }
    :new_part_pins(kind, name) => Wording {
      title: "Number of pins on {name}",
      hint: "For {kind.first_connectors.join(" and ")}. Later, # resizes a connector and c adds one.",
    }
    :rename_part(part) => rename_wording(design.parts[part].name, design.parts[part].name)
    :new_connector(part) => Wording {
      title: "Name of the new connector on {design.parts[part].name}",
      hint: "Such as J2.",
    }
    :new_connector_pins(_, name) => Wording {
      title: "Number of pins on {name}",
      hint: "They're numbered from 1.",
    }
    :rename_connector(id) => rename_wording(design.connector_name(id), design.connectors[id].name)
    :pin_count(id) => Wording {
      title: "Number of pins on {design.connector_name(id)}",
      hint: "It has {design.wiring.pin_counts[id]} now.",
    }
  }
}

table naming_hint(role: Role) -> Str {
  :input => "RXD matches TXD, and CTS from RTS matches RTS."
  :load  => "Its supply's name, or a range of volts such as 9-36V."
  else   => "Pins that belong together have the same name."
}

fn rename_wording(full_name: Str, name: Str) -> Wording {
  Wording { title: "New name for {full_name}", hint: "The wiring stays as it is.", suggested: name }
}

// Returns the question that follows, if the edit takes more than one.
pub fn Question.answer(self, edit app: App, typed: Str) -> Question? {
  match self {
    :wires(pin) => {
      ends = parse_ends(app.design(), pin, typed)
      if ends != app.design().wiring.wired_to(pin) {
        app.change(design => design.set_wires(pin, ends))
      }

      app.move_to_next_pin()
    }
    :straight(from) => app.change(design => {
      design.wire_straight(from, design.parse_connector(design.part_of(from), typed))
    })
    :label(pin, role) => {
      app.change(design => if typed.is_blank() {
        design.clear_label(pin)
      } else {
        design.set_label(pin, role, typed)
      })

      app.move_to_next_pin()
    }
    :pair(pin) => app.change(design => {
      if typed.is_blank() { design.unpair(pin) } else { design.pair(pin, parse_pin_number(typed)) }
    })
    :new_part(kind) => return :new_part_pins(kind, app.design().free_part_name(typed))
    :new_part_pins(kind, name) => {
      count = parse_pin_number(typed)
      connectors = kind.first_connectors.map(connector => (connector, count))
      app.change(design => _ = design.add_part(name, kind, connectors))
      app.open_part(app.design().part_named(name) else panic("it was just added"))
    }
    :rename_part(part) => app.change(design => design.rename_part(part, typed))
    :new_connector(part) =>
      return :new_connector_pins(part, app.design().free_connector_name(part, typed))
    :new_connector_pins(part, name) => {
      app.change(design => _ = design.add_connector(part, name, parse_pin_number(typed)))
      app.move_to(:pin(Pin { connector: app.design().parse_connector(part, name), number: 1 }))
    }
    :rename_connector(id) => app.change(design => design.rename_connector(id, typed))
    :pin_count(id) => app.change(design => design.set_pin_count(id, parse_pin_number(typed)))
  }

  none
}

// The other connector of a part that has just two.
fn far_end(design: Design, from: ConnectorId) -> ConnectorId? {
  [first, second] = design.connectors_of(design.part_of(from)) else return none
  if first == from { second } else { first }
}

// In a part with two connectors, a bare number is a pin at the far end.
fn parse_ends(design: Design, from: Pin, typed: Str) -> List<Pin> {
  if far_end(design, from.connector) is some(connector) and typed.trim().to_int() is not none {
    return [Pin { connector, number: parse_pin_number(typed) }]
  }

  design.parse_pins(design.part_of(from.connector), typed)
}
