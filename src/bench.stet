// Plans the bench tests: what's plugged together for each, and which of its pins ring together.
import graph
import ./design { Design, PartId }
import ./net { Net, are_connected }
import ./wiring { ConnectorId, Pin, Wiring }

// One probe stays on `pin`. The other should find a connection at each of `joined`, and none at the
// `pin` of any other group.
pub data Group { pin: Pin, joined: List<Pin> }

// Some parts, the plugs to mate between them, and the pins that a probe can then reach.
pub data Setup {
  parts: List<PartId>,
  matings: List<(ConnectorId, ConnectorId)>,
  groups: List<Group>,
}

pub fn groups(wiring: Wiring, probes: [Pin]) -> List<Group> {
  // A correctly built cable passes.
  claim every group in result {
    every pin in group.joined { are_connected(wiring, group.pin, pin) }
  }

  claim every j in 0..result.size {
    every i in 0..j { not are_connected(wiring, result[i].pin, result[j].pin) }
  }

  // No pin goes untested.
  claim every pin in probes { is_grouped(result, pin) }

  var found = List<Group>(), reached = Set<Pin>()
  for at, pin in probes {
    invariant every group in found {
      every other in group.joined { are_connected(wiring, group.pin, other) }
    }

    invariant every j in 0..found.size {
      every i in 0..j { not are_connected(wiring, found[i].pin, found[j].pin) }
    }

    invariant every group in found {
      every other: Pin {
        if are_connected(wiring, group.pin, other) { reached.has(other) }
      }
    }

    invariant every other in probes {
      if reached.has(other) { is_grouped(found, other) }
    }

    invariant every other in probes[..at] { is_grouped(found, other) }

    if reached.has(pin) { continue }
    traced = Net.of(wiring, pin)
    reached.extend(traced.pins())
    found.push(Group { pin, joined: probes.filter(other => other != pin and traced.has(other)) })
  }

  found
}

pub spec fn is_grouped(groups: [Group], pin: Pin) -> Bool {
  any group in groups { group.pin == pin or group.joined.has(pin) }
}

// First comes each part by itself, and then each harness of parts that plug into one another.
// Equipment stays off the bench, since its electronics would confuse a meter or be harmed by it.
pub fn setups(design: Design) -> List<Setup> {
  var loose = copy design.wiring, plugged = copy design.wiring
  for plug, _ in design.wiring.mates {
    loose.unmate(plug)
    if design.is_equipment(design.part_of(plug)) { plugged.unmate(plug) }
  }

  parts = design.parts.keys().filter(part => not design.is_equipment(part))
  var all = parts.map(part => setup(design, loose, [part])), placed = Set<PartId>()
  for first in parts {
    if placed.has(first) { continue }
    members = graph.reachable([first], part => mated_parts(design, plugged, part))
    placed.add_all(members)
    harness = setup(design, plugged, parts.filter(part => members.has(part)))
    if not harness.matings.is_empty() { all.push(harness) }
  }

  all
}

fn mated_parts(design: Design, wiring: Wiring, part: PartId) -> List<PartId> {
  design.connectors_of(part)
    .filter_map(plug => wiring.mates.get(plug).map(id => design.part_of(id)))
}

fn setup(design: Design, wiring: Wiring, parts: [PartId]) -> Setup {
  var matings = List<(ConnectorId, ConnectorId)>(), probes = List<Pin>()
  for plug in parts.flat_map(part => design.connectors_of(part)) {
    if not wiring.mates.has(plug) {
      probes.append(wiring.pins_of(plug))
    } else if design.later_mate(plug) is some(socket) {
      matings.push((plug, socket))
    }
  }

  Setup { parts, matings, groups: groups(wiring, probes) }
}
