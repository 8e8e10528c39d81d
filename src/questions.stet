// The edits that need something typed: how each is asked, and what its answer does.
import ./app { App }
import ./design { Design, Role, parse_pin_number }
import ./wiring { ConnectorId, Pin }

pub type Question = wires(Pin) | straight(ConnectorId) | label(Pin, Role) | pair(Pin)

// `suggested` is the answer that the input starts with.
pub data Wording { title: Text, hint: Text, suggested: Text = "" }

pub fn Question.wording(self, design: Design) -> Wording {
  match self {
    :wires(pin) => Wording {
      title: "{design.pin_name(pin)} is wired to",
      hint: "Pins of this part, as in B:1, C:4. Blank cuts its wires.",
      suggested: design.pin_list(design.wiring.wired_to(pin)),
    }
    :straight(from) => Wording {
      title: "Wire {design.connector_name(from)} straight through to",
      hint: "Another connector of this part. Pins that are already wired across are skipped.",
      suggested: far_end(design, from).map(id => design.connectors[id].name) else "",
    }
    // What arrives at the pin isn't suggested, since the label is there to check just that.
    :label(pin, role) => Wording {
      title: "Name of the {role.name} at {design.pin_name(pin)}",
      hint: "Pins that belong together have the same name. Blank removes the label.",
      suggested: design.labels.get(pin).map(label => label.name) else "",
    }
    :pair(pin) => Wording {
      title: "{design.pin_name(pin)} is paired with",
      hint: "The number of another pin of this connector. Blank removes the pair.",
      suggested: design.partners.get(pin).map(partner => "{partner.number}") else "",
    }
  }
}

// Returns the question that follows, if the edit takes more than one.
pub fn Question.answer(self, edit app: App, typed: Str) -> Question? {
  match self {
    :wires(pin) => {
      ends = parse_ends(app.design(), pin, typed)
      if ends != app.design().wiring.wired_to(pin) {
        app.change(design => design.set_wires(pin, ends))
      }

      app.move_to_next_pin()
    }
    :straight(from) => app.change(design => {
      design.wire_straight(from, design.parse_connector(design.part_of(from), typed))
    })
    :label(pin, role) => {
      app.change(design => if typed.is_blank() {
        design.clear_label(pin)
      } else {
        design.set_label(pin, role, typed)
      })

      app.move_to_next_pin()
    }
    :pair(pin) => app.change(design => {
      if typed.is_blank() { design.unpair(pin) } else { design.pair(pin, parse_pin_number(typed)) }
    })
  }

  none
}

// The other connector of a part that has just two.
fn far_end(design: Design, from: ConnectorId) -> ConnectorId? {
  [first, second] = design.connectors_of(design.part_of(from)) else return none
  if first == from { second } else { first }
}

// In a part with two connectors, a bare number is a pin at the far end.
fn parse_ends(design: Design, from: Pin, typed: Str) -> List<Pin> {
  if far_end(design, from.connector) is some(connector) and typed.trim().to_int() is not none {
    return [Pin { connector, number: parse_pin_number(typed) }]
  }

  design.parse_pins(design.part_of(from.connector), typed)
}
