// Finds pairs whose two legs don't stay together. A leg is the net of one of the pair's pins.
import ./design { Design, PartId, Role }
import ./net { Net, Nets, is_chain }
import ./rules
import ./wiring { ConnectorId, Pin }

// Whether one of these paths shows the split, if this pair has one.
pub spec fn shows_any_split(paths: [List<Pin>], design: Design, pin: Pin, partner: Pin) -> Bool {
  if rules.is_split(design, pin, partner) {
    any path in paths { rules.starts_on_legs(design, path, pin, partner) }
  }
}

// Returns a path for each separated pair, from one of its pins to where that leaves the other.
pub fn separations(design: Design, nets: Nets) -> List<List<Pin>> {
  proved require design.has_nets(nets)
  claim every path in result { rules.shows_split(design, path) }
  claim every pin, partner in design.partners { shows_any_split(result, design, pin, partner) }

  twisted_parts = Set.of(design.partners.keys().map(pin => design.part_of(pin.connector)))
  var checked = Set<(Size, Size)>(), paths = List<List<Pin>>()
  pins = design.pins()
  for at, pin in pins {
    invariant every path in paths { rules.shows_split(design, path) }
    invariant every a, b in design.partners {
      if checked.has(legs_of(nets, a, b)) { shows_any_split(paths, design, a, b) }
    }

    invariant every a in pins[..at] {
      if design.partners.get(a) is some(b) { checked.has(legs_of(nets, a, b)) }
    }

    partner = design.partners.get(pin) else continue

    // The same two legs are usually marked as a pair at several connectors.
    if not checked.add(legs_of(nets, pin, partner)) { continue }
    found = separation(design, nets, twisted_parts, pin)
    prove every a, b in design.partners {
      if legs_of(nets, a, b) == legs_of(nets, pin, partner) and rules.is_split(design, a, b) {
        found is some(path) and rules.starts_on_legs(design, path, a, b)
      }
    } by {
      same_legs_split_alike(design, nets, pin, partner, a, b)
    }

    if found is some(path) { paths.push(path) }
  }

  paths
}

// The numbers of two pins' nets, the lower first.
fn legs_of(nets: Nets, pin: Pin, partner: Pin) -> (Size, Size) {
  (own, other) = (nets.number_of(pin), nets.number_of(partner))
  (min(own, other), max(own, other))
}

spec fn are_twisted_parts(parts: Set<PartId>, design: Design) -> Bool {
  every part: PartId {
    parts.has(part)
      == any pin, _ in design.partners { design.connectors.get(pin.connector)?.part == part }
  }
}

fn separation(design: Design, nets: Nets, twisted_parts: Set<PartId>, pin: Pin) -> List<Pin>? {
  require design.partners.has(pin)
  proved require design.has_nets(nets), are_twisted_parts(twisted_parts, design)
  claim (result is not none) == rules.is_split(design, pin, design.partners[pin])
  claim if result is some(path) {
    rules.shows_split(design, path) and (path[0] == pin or path[0] == design.partners[pin])
  }

  // Two wires that are joined, as for more current, are one leg.
  partner = design.partners[pin]
  if nets.net_of(pin).has(partner) { return none }

  prove not net.are_connected(design.wiring, partner, pin) by {
    if net.are_connected(design.wiring, partner, pin) {
      net.connection_is_mutual(design.wiring, partner, pin)
    }
  }

  first = departure(design, nets, twisted_parts, pin)
  second = departure(design, nets, twisted_parts, partner)

  // Power and its return also serve other circuits, so such a leg may go places without its
  // partner, as long as the partner goes nowhere without it, and it isn't twisted away.
  if first is not none and (second is not none or not is_power(design, nets, pin)) { return first }
  if second is not none and not is_power(design, nets, partner) { return second }
  if first is not none { return twisted_away(design, nets, pin) }
  if second is not none { twisted_away(design, nets, partner) } else { none }
}

fn source_role(design: Design, nets: Nets, pin: Pin) -> Role? {
  proved require design.has_nets(nets), design.wiring.has_pin(pin)
  claim every other: Pin {
    if net.are_connected(design.wiring, pin, other) { rules.is_source_role(design, other, result) }
  }

  claim rules.is_source_role(design, pin, result)

  proof net.connection_is_reflexive(design.wiring, pin)
  proof rules.start_tells_what_is_carried(design, nets.net_of(pin))
  design.labels.get(nets.net_of(pin).start)?.role
}

fn is_power(design: Design, nets: Nets, pin: Pin) -> Bool {
  proved require design.has_nets(nets), design.wiring.has_pin(pin)
  claim result == rules.has_power(design, pin)

  source_role(design, nets, pin) is some(:supply | :load)
}

// Returns the path from this paired pin to the nearest place where it's without its partner.
fn departure(design: Design, nets: Nets, twisted_parts: Set<PartId>, start: Pin) -> List<Pin>? {
  require design.partners.has(start)
  proved require design.has_nets(nets), are_twisted_parts(twisted_parts, design)
  claim (result is not none) == rules.leaves(design, start, design.partners[start])
  claim if result is some(path) {
    path.size > 0
      and is_chain(design.wiring, path, start, path[path.size - 1])
      and rules.is_apart(design, path[path.size - 1], design.partners[start])
  }

  other_leg = nets.net_of(design.partners[start])
  reached_by_other = connectors_on(other_leg)
  is_signal = source_role(design, nets, start) is some(role) and role.is_signal

  leg = Net.of(design.wiring, start)
  pins = leg.pins()
  for at, pin in pins {
    invariant every seen in pins[..at] { not rules.is_apart(design, seen, design.partners[start]) }

    is_alone = not reached_by_other.has(pin.connector)
    has_other_partner = design.partners.get(pin) is some(partner) and not other_leg.has(partner)
    is_untwisted = is_signal and has_untwisted_wire(design, twisted_parts, pin)
    prove is_signal == (rules.has_signal(design, pin) and not rules.has_power(design, pin))
    prove (is_alone or has_other_partner or is_untwisted)
      == rules.is_apart(design, pin, design.partners[start])

    if is_alone or has_other_partner or is_untwisted {
      proof net.path_is_a_chain(design.wiring, leg, [start], pin)
      return leg.path_to(pin)
    }
  }

  none
}

// Returns the path from this paired pin to the nearest connector where a part twists its whole leg
// with other wires, though the partner's leg is there too.
fn twisted_away(design: Design, nets: Nets, start: Pin) -> List<Pin>? {
  require design.partners.has(start)
  proved require design.has_nets(nets)
  claim (result is not none) == rules.strays(design, start, design.partners[start])
  claim if result is some(path) {
    path.size > 0
      and is_chain(design.wiring, path, start, path[path.size - 1])
      and rules.is_twisted_away(design, path[path.size - 1], start, design.partners[start])
  }

  partner = design.partners[start]
  suspects = unpaired_in(design, nets, start, partner)
  if suspects.is_empty() { return none }

  twisted = wholly_paired(design, nets.net_of(start), suspects)
  prove every pin: Pin {
    if net.are_connected(design.wiring, start, pin) {
      twisted.has(pin.connector) == rules.is_twisted_away(design, pin, start, partner)
    }
  } by {
    prove every near, other in design.partners {
      is_here = near.connector == pin.connector and net.are_connected(design.wiring, start, near)
      if is_here and suspects.has(pin.connector) {
        not net.are_connected(design.wiring, partner, other)
      }
    }
  }

  if twisted.is_empty() { return none }

  leg = Net.of(design.wiring, start)
  end = try leg.pins().first_where(pin => twisted.has(pin.connector))
  proof net.path_is_a_chain(design.wiring, leg, [start], end)
  leg.path_to(end)
}

// The connectors that the leg of `other` reaches, in each cable, adapter or splice that nowhere
// pairs it with the leg of `own`.
fn unpaired_in(design: Design, nets: Nets, own: Pin, other: Pin) -> Set<ConnectorId> {
  proved require design.has_nets(nets), design.wiring.has_pin(own), design.wiring.has_pin(other)
  claim every id: ConnectorId {
    result.has(id) == rules.is_unpaired_in(design, id, own, other)
  }

  pairing = parts_that_pair(design, nets.net_of(own), nets.net_of(other))
  reached = connectors_on(nets.net_of(other))
  prove every id in reached { design.connectors.has(id) } by {
    prove every pin: Pin {
      if net.are_connected(design.wiring, other, pin) { design.wiring.has_pin(pin) }
    } by {
      net.connection_is_mutual(design.wiring, other, pin)
      if pin != other { net.connected_pin_has_a_joint(design.wiring, pin, other) }
    }
  }

  var found = Set<ConnectorId>()
  for id in reached {
    invariant every done: ConnectorId {
      found.has(done) == (rules.is_unpaired_in(design, done, own, other) and not _rest.has(done))
    }

    part = design.part_of(id)
    is_unpaired = not design.is_equipment(part) and not pairing.has(part)
    prove is_unpaired == rules.is_unpaired_in(design, id, own, other)
    if is_unpaired { found.add(id) }
  }

  found
}

fn parts_that_pair(design: Design, own_leg: Net, other_leg: Net) -> Set<PartId> {
  claim every part in result {
    any pin, partner in design.partners {
      design.connectors.get(pin.connector)?.part == part
        and other_leg.has(pin)
        and own_leg.has(partner)
    }
  }

  claim every pin, partner in design.partners {
    if other_leg.has(pin) and own_leg.has(partner) { result.has(design.part_of(pin.connector)) }
  }

  var parts = Set<PartId>()
  pins = other_leg.pins()
  for at, pin in pins {
    invariant every seen in pins[..at] {
      if design.partners.get(seen) is some(partner) and own_leg.has(partner) {
        parts.has(design.part_of(seen.connector))
      }
    }

    if design.partners.get(pin) is some(partner) and own_leg.has(partner) {
      parts.add(design.part_of(pin.connector))
    }
  }

  parts
}

// Those of these connectors where the leg has no unpaired pin, which might run with its partner.
fn wholly_paired(design: Design, leg: Net, connectors: Set<ConnectorId>) -> Set<ConnectorId> {
  claim every id: ConnectorId {
    result.has(id)
      == (connectors.has(id) and every pin: Pin {
        pin.connector != id or not leg.has(pin) or design.partners.has(pin)
      })
  }

  var left = copy connectors
  pins = leg.pins()
  for at, pin in pins {
    invariant every id: ConnectorId {
      left.has(id)
        == (connectors.has(id)
          and every seen in pins[..at] { seen.connector != id or design.partners.has(seen) })
    }

    if left.has(pin.connector) and not design.partners.has(pin) { left.swap_remove(pin.connector) }
  }

  left
}

fn connectors_on(leg: Net) -> Set<ConnectorId> {
  claim every id: ConnectorId {
    result.has(id) == any pin: Pin { pin.connector == id and leg.has(pin) }
  }

  Set.of(leg.visits.map(visit => visit.pin.connector))
}

// A wire is twisted with another if it's marked as paired at either end. A part with no pairs
// marked doesn't say how its wires lie.
fn has_untwisted_wire(design: Design, twisted_parts: Set<PartId>, pin: Pin) -> Bool {
  proved require are_twisted_parts(twisted_parts, design)
  claim result == rules.has_untwisted_wire(design, pin)

  twisted_parts.has(design.part_of(pin.connector))
    and not design.partners.has(pin)
    and design.wiring.wired_to(pin).any(end => not design.partners.has(end))
}

proof fn same_legs_split_alike(design: Design, nets: Nets, a: Pin, b: Pin, c: Pin, d: Pin) {
  require design.has_nets(nets), design.partners.get(a) == b, design.partners.get(c) == d
  require legs_of(nets, a, b) == legs_of(nets, c, d), rules.is_split(design, c, d)
  claim rules.is_split(design, a, b)
  claim (net.are_connected(design.wiring, a, c) and net.are_connected(design.wiring, b, d))
    or (net.are_connected(design.wiring, a, d) and net.are_connected(design.wiring, b, c))

  // The two pairs have the same legs, either in the same order or the other way round.
  if nets.number_of(a) == nets.number_of(c) {
    net.same_number_means_connected(design.wiring, nets, a, c)
    net.same_number_means_connected(design.wiring, nets, b, d)
    rules.split_is_about_legs(design, a, b, c, d)
  } else {
    net.same_number_means_connected(design.wiring, nets, a, d)
    net.same_number_means_connected(design.wiring, nets, b, c)
    net.same_number_means_connected(design.wiring, nets, c, d)
    net.same_number_means_connected(design.wiring, nets, d, c)
    rules.split_is_about_legs(design, a, b, d, c)
  }
}
