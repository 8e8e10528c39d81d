// What the engineer may rely on when the screen says that no problems were found. This is worded
// without the rules for the flags, so that it doesn't share a mistake in them.
part of problems

pub proof fn a_design_with_no_problems_is_sound(design: Design) {
  require find(design).is_empty()

  // Connected labels have one name and one role, except that a supply may feed a load of its own
  // name or of a range that holds its volts, and so the loads that it feeds may differ. An output
  // may also drive a signal of its name, and both may drive an input that matches.
  claim every a, first in design.labels {
    every b, second in design.labels {
      if are_connected(design.wiring, a, b) {
        match (first.role, second.role) {
          (:supply, :load) => first.name == second.name
            or (volts.of_supply(first.name) is some(given)
              and volts.range_of(second.name) is some(range)
              and range.low <= given.low <= given.high <= range.high)
          (:load, :supply | :load) => true
          (:output | :signal, :output | :signal) => first.name == second.name
          (:input, :output | :signal) => match first.name.cut_text(" from ").1 {
            some(source) => second.name == source
            none => second.name == first.name or second.name == first.name.replace("RX", "TX")
          }
          (:output | :signal | :input, :input) => true
          else => first == second
        }
      }
    }
  } by {
    net.connected_pins_are_alike(design.wiring, a, b)
    prove every one: Pin {
      every other: Pin { not rules.is_clash(design, one, other) }
    }

    prove not rules.disagree(design, a, b) by {
      prove flags_disagreement(find(design), design, a, b)
    }

    prove every source, label in design.labels {
      if label.role is :supply and are_connected(design.wiring, a, source) {
        are_connected(design.wiring, source, a) and are_connected(design.wiring, source, b)
      }
    }

    if rules.carries(design, a, :supply) {
      prove first.role is :supply | :load and second.role is :supply | :load
    }
  }

  // Connected outputs are just one output, which its own part's wires bring to several pins.
  claim every a, first in design.labels {
    every b, second in design.labels {
      if first.role is :output and second.role is :output and are_connected(design.wiring, a, b) {
        rules.are_wired(design, a, b)
      }
    }
  } by {
    prove flags_clash(find(design), design, a, b)
  }

  // Every load is fed, and every supply and signal arrives at another label.
  claim every pin, label in design.labels {
    if label.role is not :spare {
      any other, far in design.labels {
        other != pin
          and are_connected(design.wiring, pin, other)
          and (label.role is not :load or far.role is :supply)
      }
    }
  } by {
    net.connection_is_reflexive(design.wiring, pin)
    prove every end: Pin { not rules.stops_short(design, end) } by {
      prove flags_dead_end(find(design), design, end)
    }

    prove flags_dead_end(find(design), design, pin)
    prove flags_unfed_load(find(design), design, pin)
  }

  // Every input has something to listen to.
  claim every pin, label in design.labels {
    if label.role is :input {
      any other, far in design.labels {
        far.role is :output | :signal and are_connected(design.wiring, pin, other)
      }
    }
  } by {
    net.connection_is_reflexive(design.wiring, pin)
    prove flags_undriven_input(find(design), design, pin)
    prove not rules.carries(design, pin, :supply) by {
      prove every source, far in design.labels {
        far.role is not :supply or not are_connected(design.wiring, pin, source)
      } by {
        if are_connected(design.wiring, pin, source) {
          net.connection_is_mutual(design.wiring, pin, source)
        }
      }
    }
  }

  // No supply, load or signal is left bare at an open plug, unless a label there says so.
  claim every pin, label in design.labels {
    every far: Pin {
      is_open = not design.wiring.mates.has(far.connector)
      if label.role is not :spare and are_connected(design.wiring, far, pin) and is_open {
        design.labels.has(far)
      }
    }
  } by {
    prove not rules.stops_short(design, far) by { prove flags_dead_end(find(design), design, far) }

    if far != pin { net.connected_pin_has_a_joint(design.wiring, far, pin) }
  }

  // If a cable, an adapter or a splice has one label on two connectors, each of those pins has a
  // wire.
  claim every a, first in design.labels {
    every b, second in design.labels {
      part = design.connectors.get(a.connector)?.part
      is_harness = part is some(id) and design.parts.get(id)?.kind != some(:equipment)
      are_two_ends = a.connector != b.connector and design.connectors.get(b.connector)?.part == part
      if is_harness and are_two_ends and first == second and first.role is not :spare {
        design.wiring.wires.has(a)
      }
    }
  } by {
    prove flags_dead_end(find(design), design, a)
  }

  // Wherever a paired signal goes, its partner reaches the same connector.
  claim every pin, partner in design.partners {
    every far: Pin {
      is_signal = design.labels.get(pin)?.role is some(:output | :signal | :input)
      if is_signal and are_connected(design.wiring, pin, far) {
        any near: Pin {
          near.connector == far.connector and are_connected(design.wiring, partner, near)
        }
      }
    }
  } by {
    prove not rules.is_split(design, pin, partner)
    if are_connected(design.wiring, pin, partner) {
      net.connected_pins_are_alike(design.wiring, pin, partner)
    } else {
      prove not rules.has_power(design, pin)
      prove not rules.is_apart(design, far, partner)
    }
  }

  // Where both legs of any pair enter a cable, an adapter or a splice, neither is just twisted with
  // something else. It has an unpaired pin there too, or that part twists the two legs together.
  claim every pin, partner in design.partners {
    every own: Pin {
      every other: Pin {
        part = design.connectors.get(own.connector)?.part
        is_harness = part is some(id) and design.parts.get(id)?.kind != some(:equipment)
        are_legs = are_connected(design.wiring, pin, own)
          and are_connected(design.wiring, partner, other)
          and not are_connected(design.wiring, pin, partner)
        if is_harness and are_legs and own.connector == other.connector {
          (any loose: Pin {
            loose.connector == own.connector
              and are_connected(design.wiring, pin, loose)
              and not design.partners.has(loose)
          })
            or any a, b in design.partners {
              design.connectors.get(a.connector)?.part == part
                and are_connected(design.wiring, pin, a)
                and are_connected(design.wiring, partner, b)
            }
        }
      }
    }
  } by {
    prove not rules.is_split(design, pin, partner)
  }
}
