// What each flag means, for claims to use. These speak only of labels, pairs and connections, and
// call none of the code that looks for problems, so that one slip can't change both.
import ./design { Design, Role }
import ./net { Net, are_connected }
import ./wiring { Pin }

pub spec fn carries(design: Design, pin: Pin, role: Role) -> Bool {
  any other, label in design.labels {
    label.role == role and are_connected(design.wiring, pin, other)
  }
}

pub spec fn has_power(design: Design, pin: Pin) -> Bool {
  carries(design, pin, :supply) or carries(design, pin, :load)
}

pub spec fn is_live(design: Design, pin: Pin) -> Bool {
  has_power(design, pin) or carries(design, pin, :signal)
}

// Whether a chain stops at this unlabeled pin, and either is live or has run into a bare contact.
pub spec fn stops_short(design: Design, pin: Pin) -> Bool {
  wires = design.wiring.wired_to(pin).size
  not design.labels.has(pin) and match design.wiring.contact(pin) {
    some(opposite) =>
      wires == 0 and (is_live(design, pin) or design.wiring.wired_to(opposite).size > 0)
    none => wires == 1 and is_live(design, pin)
  }
}

// Whether this is a supply, a load or a signal that reaches no other label.
pub spec fn goes_nowhere(design: Design, pin: Pin) -> Bool {
  design.labels.get(pin) is some(label)
    and label.role is not :spare
    and every other, _ in design.labels {
      other == pin or not are_connected(design.wiring, pin, other)
    }
}

// Whether these connected pins have different labels, in a chain that has no supply.
pub spec fn disagree(design: Design, a: Pin, b: Pin) -> Bool {
  design.labels.get(a) is some(first)
    and design.labels.get(b) is some(second)
    and first != second
    and are_connected(design.wiring, a, b)
    and not carries(design, a, :supply)
}

// Whether another chain joins the connectors of these two signals, with them the other way round.
pub spec fn is_crossed(design: Design, from: Pin, to: Pin) -> Bool {
  design.labels.get(from) is some(sent)
    and design.labels.get(to) is some(arrived)
    and sent.role is :signal
    and arrived.role is :signal
    and from.connector != to.connector
    and any near, near_label in design.labels {
      near.connector == from.connector
        and near_label == arrived
        and not are_connected(design.wiring, near, from)
        and any far, far_label in design.labels {
          far.connector == to.connector
            and far_label == sent
            and are_connected(design.wiring, near, far)
        }
    }
}

// Whether `role` says what this pin carries, as the role of its net's start does.
pub spec fn is_source_role(design: Design, pin: Pin, role: Role?) -> Bool {
  carries(design, pin, :supply) == (role is some(:supply))
    and has_power(design, pin) == (role is some(:supply | :load))
    and is_live(design, pin) == (role is some(:supply | :load | :signal))
}

pub proof fn start_tells_what_is_carried(design: Design, traced: Net) {
  require net.is_traced(traced, design.wiring), design.starts_at_source(traced)
  claim every pin: Pin {
    if traced.has(pin) {
      is_source_role(design, pin, design.labels.get(traced.start)?.role)
    }
  }

  net.members_are_connected(design.wiring, traced)
}
