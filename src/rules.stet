// What each flag means, for claims to use. These speak only of labels, pairs and connections, and
// call none of the code that looks for problems, so that one slip can't change both. All that they
// share with it is how volts are read from a name.
import ./design { Design, Label, Role }
import ./net { Chain, Net, are_connected, is_chain }
import ./volts
import ./wiring { ConnectorId, Pin, Wiring, is_listed }

pub spec fn carries(design: Design, pin: Pin, role: Role) -> Bool {
  any other, label in design.labels {
    label.role == role and are_connected(design.wiring, pin, other)
  }
}

pub spec fn has_power(design: Design, pin: Pin) -> Bool {
  carries(design, pin, :supply) or carries(design, pin, :load)
}

// For wrong power, dead ends and split pairs, outputs and inputs count as signals.
pub spec fn has_signal(design: Design, pin: Pin) -> Bool {
  carries(design, pin, :output) or carries(design, pin, :signal) or carries(design, pin, :input)
}

pub spec fn is_live(design: Design, pin: Pin) -> Bool {
  has_power(design, pin) or has_signal(design, pin)
}

// Whether these are supplies with different names.
pub spec fn is_short(design: Design, a: Pin, b: Pin) -> Bool {
  design.labels.get(a) is some(first)
    and design.labels.get(b) is some(second)
    and first.role is :supply
    and second.role is :supply
    and first.name != second.name
}

// Whether the load has the supply's name, or is a range that holds all of the supply's volts.
pub spec fn may_feed(supply: Str, load: Str) -> Bool {
  supply == load
    or (volts.of_supply(supply) is some(given)
      and volts.range_of(load) is some(range)
      and range.low <= given.low <= range.high
      and range.low <= given.high <= range.high)
}

// Whether `from` is a supply, and `to` is a signal, a spare or a load that it may not feed.
pub spec fn is_wrong_power(design: Design, from: Pin, to: Pin) -> Bool {
  design.labels.get(from) is some(source)
    and design.labels.get(to) is some(target)
    and source.role is :supply
    and (target.role is :output | :signal | :input | :spare
      or (target.role is :load and not may_feed(source.name, target.name)))
}

// Whether a flag that names `named` will do for `pin`. Supply pins stand for one another if they
// have one name and are connected. Any other pin has to be named itself.
pub spec fn stands_for(design: Design, named: Pin, pin: Pin) -> Bool {
  design.labels.get(pin) is some(label)
    and design.labels.get(named) == label
    and if label.role is :supply { are_connected(design.wiring, named, pin) } else { named == pin }
}

// Whether wires alone join these pins. Those are all in one part, since no wire leaves its own.
pub spec fn are_wired(design: Design, from: Pin, to: Pin) -> Bool {
  any chain: Chain {
    path = chain.pins
    path.size > 0
      and path[0] == from
      and path[path.size - 1] == to
      and every i in 1..path.size { is_listed(design.wiring.wires, path[i - 1], path[i]) }
  }
}

pub spec fn has_only_wires(design: Design, unplugged: Wiring) -> Bool {
  every a: Pin {
    every b: Pin {
      unplugged.joins(a, b) == is_listed(design.wiring.wires, a, b)
    }
  }
}

// Whether these are connected outputs, other than two of one name that their own part wires
// together.
pub spec fn is_clash(design: Design, a: Pin, b: Pin) -> Bool {
  design.labels.get(a) is some(first)
    and design.labels.get(b) is some(second)
    and first.role is :output
    and second.role is :output
    and are_connected(design.wiring, a, b)
    and not (first.name == second.name and are_wired(design, a, b))
}

// Whether this is an unbroken path between two outputs that clash.
pub spec fn shows_clash(design: Design, path: [Pin]) -> Bool {
  if path.is_empty() { return false }
  (from, to) = (path[0], path[path.size - 1])
  is_chain(design.wiring, path, from, to) and is_clash(design, from, to)
}

pub spec fn carries_clash(design: Design, pin: Pin) -> Bool {
  any a: Pin {
    any b: Pin {
      are_connected(design.wiring, a, pin) and is_clash(design, a, b)
    }
  }
}

pub spec fn has_smaller_mate(design: Design, plug: ConnectorId) -> Bool {
  counts = design.wiring.pin_counts
  design.wiring.mates.get(plug) is some(socket)
    and (counts.get(socket) else 0) < (counts.get(plug) else 0)
}

// Whether a chain stops at this unlabeled pin, and either is live or has run into a bare contact.
// It stops at any pin that touches nothing, however many wires meet there.
pub spec fn stops_short(design: Design, pin: Pin) -> Bool {
  wires = design.wiring.wired_to(pin).size
  not design.labels.has(pin) and match design.wiring.contact(pin) {
    some(opposite) =>
      wires == 0 and (is_live(design, pin) or design.wiring.wired_to(opposite).size > 0)
    none => wires > 0 and is_live(design, pin)
  }
}

// Whether this is a supply, a load or a signal that reaches no other label.
pub spec fn goes_nowhere(design: Design, pin: Pin) -> Bool {
  design.labels.get(pin) is some(label)
    and label.role is not :spare
    and every other, _ in design.labels {
      other == pin or not are_connected(design.wiring, pin, other)
    }
}

// Whether this pin of a cable, an adapter or a splice has no wire, though another connector of that
// part has a pin with exactly its label. A spare needs none.
pub spec fn lacks_its_wire(design: Design, pin: Pin) -> Bool {
  design.labels.get(pin) is some(label)
    and label.role is not :spare
    and design.wiring.wired_to(pin).is_empty()
    and design.connectors.get(pin.connector)?.part is some(part)
    and design.parts.get(part)?.kind is some(:cable | :adapter | :splice)
    and any other, twin in design.labels {
      twin == label
        and other.connector != pin.connector
        and design.connectors.get(other.connector)?.part == part
    }
}

// Whether this pin's chain has an input, but no output, signal or supply.
pub spec fn lacks_an_output(design: Design, pin: Pin) -> Bool {
  carries(design, pin, :input)
    and not carries(design, pin, :output)
    and not carries(design, pin, :signal)
    and not carries(design, pin, :supply)
}

// Whether a supply that's named for one of these loads feeds the other, or their ranges meet.
pub spec fn could_be_fed_together(first: Str, second: Str) -> Bool {
  may_feed(first, second)
    or may_feed(second, first)
    or (volts.range_of(first) is some(one)
      and volts.range_of(second) is some(other)
      and max(one.low, other.low) <= min(one.high, other.high))
}

// Whether this is an output or a signal of this name, or an input that listens to one.
pub spec fn suits_line(label: Label, name: Str) -> Bool {
  match label.role {
    :output | :signal => name == label.name
    :input => match label.name.cut_text(" from ").1 {
      some(source) => name == source
      none => name == label.name or name == label.name.replace("RX", "TX")
    }
    :supply | :load | :spare => false
  }
}

pub spec fn listens_to(listener: Label, sender: Label) -> Bool {
  listener.role is :input | :signal
    and sender.role is :output | :signal
    and suits_line(listener, sender.name)
}

pub spec fn are_matched(first: Label, second: Label) -> Bool {
  listens_to(first, second) or listens_to(second, first)
}

// Whether these labels don't belong on one chain.
pub spec fn are_at_odds(first: Label, second: Label) -> Bool {
  match (first.role, second.role) {
    (:load, :load) => not could_be_fed_together(first.name, second.name)
    (:input, :input) | (:output, :output) => false
    else => first != second and not are_matched(first, second)
  }
}

// Whether these connected pins have such labels, in a chain that has no supply and no clash.
pub spec fn disagree(design: Design, a: Pin, b: Pin) -> Bool {
  design.labels.get(a) is some(first)
    and design.labels.get(b) is some(second)
    and are_at_odds(first, second)
    and are_connected(design.wiring, a, b)
    and not carries(design, a, :supply)
    and not carries_clash(design, a)
}

// Whether another chain joins the connectors of these two pins, and exchanging ends with it would
// make both match.
pub spec fn is_crossed(design: Design, from: Pin, to: Pin) -> Bool {
  design.labels.get(from) is some(sent)
    and design.labels.get(to) is some(arrived)
    and from.connector != to.connector
    and any near, near_label in design.labels {
      near.connector == from.connector
        and are_matched(near_label, arrived)
        and not are_connected(design.wiring, near, from)
        and any far, far_label in design.labels {
          far.connector == to.connector
            and are_matched(far_label, sent)
            and are_connected(design.wiring, near, far)
        }
    }
}

// Whether a wire on this pin is in no pair at either end, though its part has pairs marked.
pub spec fn has_untwisted_wire(design: Design, pin: Pin) -> Bool {
  part = design.connectors.get(pin.connector)?.part
  (any paired, _ in design.partners { design.connectors.get(paired.connector)?.part == part })
    and not design.partners.has(pin)
    and any end in design.wiring.wired_to(pin) { not design.partners.has(end) }
}

// Whether this pin of one leg of a pair is away from the other leg, which `other` is on.
pub spec fn is_apart(design: Design, pin: Pin, other: Pin) -> Bool {
  is_alone = every near: Pin {
    near.connector != pin.connector or not are_connected(design.wiring, other, near)
  }

  has_other_partner =
    design.partners.get(pin) is some(partner) and not are_connected(design.wiring, other, partner)
  is_signal = has_signal(design, pin) and not has_power(design, pin)
  is_alone or has_other_partner or (is_signal and has_untwisted_wire(design, pin))
}

pub spec fn leaves(design: Design, own: Pin, other: Pin) -> Bool {
  any pin: Pin {
    are_connected(design.wiring, own, pin) and is_apart(design, pin, other)
  }
}

// Whether these legs go different ways. One that carries power may leave by itself.
pub spec fn go_different_ways(design: Design, a: Pin, b: Pin) -> Bool {
  (leaves(design, a, b) and leaves(design, b, a))
    or (leaves(design, a, b) and not has_power(design, a))
    or (leaves(design, b, a) and not has_power(design, b))
}

// Whether this is a connector of a cable, an adapter or a splice that the leg of `other` reaches,
// and that part nowhere pairs it with the leg of `own`.
pub spec fn is_unpaired_in(design: Design, connector: ConnectorId, own: Pin, other: Pin) -> Bool {
  design.connectors.get(connector)?.part is some(part)
    and design.parts.get(part)?.kind is some(:cable | :adapter | :splice)
    and (any near: Pin {
      near.connector == connector and are_connected(design.wiring, other, near)
    })
    and not any near, partner in design.partners {
      design.connectors.get(near.connector)?.part == part
        and are_connected(design.wiring, other, near)
        and are_connected(design.wiring, own, partner)
    }
}

// Whether the leg of `own` is at `pin`, on such a connector, and every pin that it has there is
// paired with something other than the leg of `other`.
pub spec fn is_twisted_away(design: Design, pin: Pin, own: Pin, other: Pin) -> Bool {
  are_connected(design.wiring, own, pin)
    and is_unpaired_in(design, pin.connector, own, other)
    and every near: Pin {
      if near.connector == pin.connector and are_connected(design.wiring, own, near) {
        design.partners.get(near) is some(partner)
          and not are_connected(design.wiring, other, partner)
      }
    }
}

pub spec fn strays(design: Design, own: Pin, other: Pin) -> Bool {
  any pin: Pin { is_twisted_away(design, pin, own, other) }
}

// Whether the legs of these paired pins part.
pub spec fn is_split(design: Design, a: Pin, b: Pin) -> Bool {
  not are_connected(design.wiring, a, b)
    and (go_different_ways(design, a, b) or strays(design, a, b) or strays(design, b, a))
}

// Whether this path leads from a pin of a split pair to where its leg is away from the other. If
// the legs don't go different ways, that's a pin where it's twisted away.
pub spec fn shows_split(design: Design, path: [Pin]) -> Bool {
  if path.is_empty() { return false }
  (from, to) = (path[0], path[path.size - 1])
  design.partners.get(from) is some(partner)
    and is_chain(design.wiring, path, from, to)
    and is_split(design, from, partner)
    and is_apart(design, to, partner)
    and (go_different_ways(design, from, partner) or is_twisted_away(design, to, from, partner))
}

// Whether this path starts at a pair on the same two legs as `a` and `b`, in either order.
pub spec fn starts_on_legs(design: Design, path: [Pin], a: Pin, b: Pin) -> Bool {
  wiring = design.wiring
  path.size > 0
    and design.partners.get(path[0]) is some(partner)
    and ((are_connected(wiring, path[0], a) and are_connected(wiring, partner, b))
      or (are_connected(wiring, path[0], b) and are_connected(wiring, partner, a)))
}

// Whether `role` says what this pin carries, as the role of its net's start does.
pub spec fn is_source_role(design: Design, pin: Pin, role: Role?) -> Bool {
  carries(design, pin, :supply) == (role is some(:supply))
    and has_power(design, pin) == (role is some(:supply | :load))
    and is_live(design, pin) == (role is some(:supply | :load | :output | :signal | :input))
}

pub proof fn start_tells_what_is_carried(design: Design, traced: Net) {
  require net.is_traced(traced, design.wiring), design.starts_at_source(traced)
  claim every pin: Pin {
    if traced.has(pin) {
      is_source_role(design, pin, design.labels.get(traced.start)?.role)
    }
  }

  net.members_are_connected(design.wiring, traced)
}

// It makes no difference at which connector two legs are marked as a pair.
pub proof fn split_is_about_legs(design: Design, a: Pin, b: Pin, c: Pin, d: Pin) {
  require are_connected(design.wiring, a, c), are_connected(design.wiring, b, d)
  claim is_split(design, a, b) == is_split(design, c, d)

  net.connected_pins_are_alike(design.wiring, a, c)
  net.connected_pins_are_alike(design.wiring, b, d)

  // Each step is taken once for each leg.
  prove every pin: Pin { is_apart(design, pin, b) == is_apart(design, pin, d) }
  prove every pin: Pin { is_apart(design, pin, a) == is_apart(design, pin, c) }
  prove leaves(design, a, b) == leaves(design, c, d)
  prove leaves(design, b, a) == leaves(design, d, c)
  prove every pin: Pin {
    is_twisted_away(design, pin, a, b) == is_twisted_away(design, pin, c, d)
  }

  prove every pin: Pin {
    is_twisted_away(design, pin, b, a) == is_twisted_away(design, pin, d, c)
  }

  prove strays(design, a, b) == strays(design, c, d)
  prove strays(design, b, a) == strays(design, d, c)
}

// It makes no difference from which end two signals are seen to have changed places.
pub proof fn crossing_is_mutual(design: Design, a: Pin, b: Pin) {
  claim if are_connected(design.wiring, a, b) and is_crossed(design, a, b) {
    is_crossed(design, b, a)
  }

  if are_connected(design.wiring, a, b) {
    net.connected_pins_are_alike(design.wiring, a, b)
    prove every near: Pin {
      every far: Pin {
        if are_connected(design.wiring, near, far) {
          are_connected(design.wiring, far, near)
            and are_connected(design.wiring, near, a) == are_connected(design.wiring, far, b)
        }
      }
    } by {
      net.connection_is_mutual(design.wiring, near, far)
    }
  }
}

// Wires alone join two pins exactly if they're still connected with every plug open.
pub proof fn wired_means_connected_when_unplugged(
  design: Design,
  unplugged: Wiring,
  a: Pin,
  b: Pin,
) {
  require has_only_wires(design, unplugged)
  claim are_wired(design, a, b) == are_connected(unplugged, a, b)
}

// If any two outputs of a chain clash, then each of its outputs clashes with one of the two.
pub proof fn no_output_escapes_a_clash(
  design: Design,
  unplugged: Wiring,
  first: Pin,
  a: Pin,
  b: Pin,
) {
  require has_only_wires(design, unplugged), is_clash(design, a, b)
  require design.labels.get(first)?.role is some(:output), are_connected(design.wiring, first, a)
  claim is_clash(design, first, a) or is_clash(design, first, b)

  // Suppose that its own part wired it to both under one name.
  wired_means_connected_when_unplugged(design, unplugged, first, a)
  wired_means_connected_when_unplugged(design, unplugged, first, b)

  // Then the two would be wired to each other.
  wired_means_connected_when_unplugged(design, unplugged, a, b)
  if are_connected(unplugged, first, a) { net.connected_pins_are_alike(unplugged, first, a) }
}

pub proof fn clash_takes_two(design: Design, a: Pin, b: Pin) {
  require is_clash(design, a, b)
  claim a != b

  spec chain = Chain { pins: [a] }
  prove chain.pins.size == 1 and chain.pins[0] == a
  prove are_wired(design, a, a)
}
