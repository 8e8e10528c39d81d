// Finds the dead ends: where a chain stops short, a labeled pin lacks its wire, or a label reaches
// no other.
import ./design { Design, Label, PartId }
import ./net { Net, Nets, are_connected, is_chain }
import ./rules
import ./wiring { ConnectorId, Pin }

// There's a path to each dead end. `is_on_net` says which nets have any, by their numbers.
pub data DeadEnds { paths: List<List<Pin>>, is_on_net: List<Bool> }

// Whether this path is unbroken, and ends at this pin.
spec fn ends_at(design: Design, path: [Pin], to: Pin) -> Bool {
  path.size > 0 and is_chain(design.wiring, path, path[0], to)
}

pub spec fn is_real(design: Design, path: [Pin]) -> Bool {
  if path.is_empty() { return false }
  end = path[path.size - 1]
  ends_at(design, path, end)
    and (rules.stops_short(design, end)
      or rules.lacks_its_wire(design, end)
      or rules.goes_nowhere(design, end))
}

// Whether a path ends at this pin, if one has to. A label that reaches no other needs none if its
// chain stops short.
pub spec fn is_listed(paths: [List<Pin>], design: Design, pin: Pin) -> Bool {
  has_no_stop = every end: Pin {
    not (are_connected(design.wiring, pin, end) and rules.stops_short(design, end))
  }

  is_end = rules.stops_short(design, pin) or rules.lacks_its_wire(design, pin)
  if is_end or (rules.goes_nowhere(design, pin) and has_no_stop) {
    any path in paths { ends_at(design, path, pin) }
  }
}

pub spec fn any_ends_on(paths: [List<Pin>], traced: Net) -> Bool {
  any path in paths { path.size > 0 and traced.has(path[path.size - 1]) }
}

pub fn find(design: Design, nets: Nets) -> DeadEnds {
  proved require design.has_nets(nets)
  claim every path in result.paths { is_real(design, path) }
  claim every pin: Pin { is_listed(result.paths, design, pin) }
  claim result.is_on_net.size == nets.all.size
  claim every number, traced in nets.all {
    if result.is_on_net[number] { any_ends_on(result.paths, traced) }
  }

  proof net.every_pin_is_in_a_net(design.wiring, nets)
  prove every pin: Pin {
    if rules.stops_short(design, pin) or design.labels.has(pin) { design.wiring.has_pin(pin) }
  }

  unwired = unwired_pins(design)
  var paths = List<List<Pin>>(), is_on_net = List<Bool>()
  for at, traced in nets.all {
    invariant every path in paths { is_real(design, path) }
    invariant every done in nets.all[..at] {
      every pin: Pin { not done.has(pin) or is_listed(paths, design, pin) }
    }

    invariant is_on_net.size == at
    invariant every number in 0..at {
      if is_on_net[number] { any_ends_on(paths, nets.all[number]) }
    }

    found = paths_on(design, unwired, traced)
    is_on_net.push(not found.is_empty())
    paths.append(found)
  }

  DeadEnds { paths, is_on_net }
}

// Finds where a net stops short or lacks a wire, or else whether it lacks a second label.
fn paths_on(design: Design, unwired: Set<Pin>, traced: Net) -> List<List<Pin>> {
  proved require net.is_traced(traced, design.wiring), design.starts_at_source(traced)
  proved require every pin: Pin { unwired.has(pin) == rules.lacks_its_wire(design, pin) }
  claim every path in result { is_real(design, path) }
  claim every pin: Pin { not traced.has(pin) or is_listed(result, design, pin) }
  claim result.is_empty() or any_ends_on(result, traced)

  proof rules.start_tells_what_is_carried(design, traced)
  proof net.members_are_connected(design.wiring, traced)
  role = design.labels.get(traced.start)?.role
  is_live = role is not none and role is not some(:spare)
  pins = traced.pins()
  ends = pins.filter(pin => unwired.has(pin) or stops_short(design, pin, is_live))
  if not ends.is_empty() {
    found: List<List<Pin>> = ends.map(end => {
      if unwired.has(end) { [end] } else { path_ending_at(design, traced, end) }
    })

    prove every at, path in found {
      ends_at(design, path, ends[at])
        and (rules.stops_short(design, ends[at]) or rules.lacks_its_wire(design, ends[at]))
    }

    prove every end in ends {
      any path in found { ends_at(design, path, end) }
    }

    prove every pin: Pin {
      is_end = rules.stops_short(design, pin) or rules.lacks_its_wire(design, pin)
      if traced.has(pin) { ends.has(pin) == is_end }
    }

    prove traced.has(ends[0]) and ends_at(design, found[0], ends[0])
    return found
  }

  if is_live and pins.all(pin => pin == traced.start or not design.labels.has(pin)) {
    prove rules.goes_nowhere(design, traced.start)
    return [[traced.start]]
  }

  []
}

// A chain may stop at a labeled pin. One that carries nothing may also stop at an open plug, as
// every wire of a loose cable does, but not run into a mated contact with nothing behind it.
fn stops_short(design: Design, pin: Pin, is_live: Bool) -> Bool {
  claim if is_live == rules.is_live(design, pin) { result == rules.stops_short(design, pin) }

  if design.labels.has(pin) { return false }
  is_wired = not design.wiring.wired_to(pin).is_empty()
  opposite = design.wiring.contact(pin) else return is_wired and is_live
  not is_wired and (is_live or not design.wiring.wired_to(opposite).is_empty())
}

// A net may start at its dead end, and then the path comes from its far end.
fn path_ending_at(design: Design, traced: Net, end: Pin) -> List<Pin> {
  proved require net.is_traced(traced, design.wiring), traced.has(end)
  claim result.size > 0 and is_chain(design.wiring, result, result[0], end)

  far = if end == traced.start { traced.visits[traced.visits.size - 1].pin } else { end }
  proof net.path_is_a_chain(design.wiring, traced, [traced.start], far)
  if end == traced.start { traced.path_to(far).reversed() } else { traced.path_to(far) }
}

// The pins of a cable, an adapter or a splice that have no wire, though their label is also on
// another connector of their part.
fn unwired_pins(design: Design) -> Set<Pin> {
  claim every pin: Pin { result.has(pin) == rules.lacks_its_wire(design, pin) }

  bare = design.labels.keys().filter(pin => {
    design.labels[pin].role is not :spare
      and design.wiring.wired_to(pin).is_empty()
      and not design.is_equipment(design.part_of(pin.connector))
  })

  if bare.is_empty() { return Set() }

  holders = connectors_by_label(design)
  var found = Set<Pin>()
  for at, pin in bare {
    invariant every other: Pin {
      found.has(other) == (bare[..at].has(other) and rules.lacks_its_wire(design, other))
    }

    is_lacking = has_twin_elsewhere(design, holders, pin)
    prove is_lacking == rules.lacks_its_wire(design, pin)
    if is_lacking { found.add(pin) }
  }

  found
}

// For each label in each part, the connectors that have it.
type Holders = Map<(PartId, Label), Set<ConnectorId>>

spec fn are_holders(holders: Holders, design: Design) -> Bool {
  (every pin, label in design.labels { is_held(holders, design, pin, label) })
    and has_only_holders(holders, design)
}

spec fn is_held(holders: Holders, design: Design, pin: Pin, label: Label) -> Bool {
  design.connectors.get(pin.connector)?.part is some(part)
    and holders.get((part, label)) is some(plugs)
    and plugs.has(pin.connector)
}

spec fn has_only_holders(holders: Holders, design: Design) -> Bool {
  every key, plugs in holders {
    every plug in plugs {
      design.connectors.get(plug)?.part == key.0
        and any pin, label in design.labels { pin.connector == plug and label == key.1 }
    }
  }
}

fn connectors_by_label(design: Design) -> Holders {
  claim are_holders(result, design)

  var holders = Holders()
  for pin, label in design.labels {
    invariant has_only_holders(holders, design)
    invariant every done, held in design.labels {
      _rest.has(done) or is_held(holders, design, done, held)
    }

    holders.get_or_insert((design.part_of(pin.connector), label), Set()).add(pin.connector)
  }

  holders
}

fn has_twin_elsewhere(design: Design, holders: Holders, pin: Pin) -> Bool {
  proved require are_holders(holders, design), design.labels.has(pin)
  claim result == any other, twin in design.labels {
    twin == design.labels[pin]
      and other.connector != pin.connector
      and design.connectors.get(other.connector)?.part == design.part_of(pin.connector)
  }

  holders[(design.part_of(pin.connector), design.labels[pin])].any(plug => plug != pin.connector)
}
