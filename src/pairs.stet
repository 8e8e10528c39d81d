// Finds pairs whose two legs don't stay together. A leg is the net of one of the pair's pins.
import ./design { Design, PartId }
import ./net { Net, Nets }
import ./wiring { Pin }

// Returns a path for each separated pair, from one of its pins to where that leaves the other.
pub fn separations(design: Design, nets: Nets) -> List<List<Pin>> {
  twisted_parts = Set.of(design.partners.keys().map(pin => design.part_of(pin.connector)))
  var checked = Set<(Size, Size)>(), paths = List<List<Pin>>()
  for pin in design.pins() {
    partner = design.partners.get(pin) else continue
    (own, other) = (nets.number_of(pin), nets.number_of(partner))

    // The same two legs are usually marked as a pair at several connectors. Two wires that are
    // joined, as for more current, are one leg.
    if own == other or not checked.add((min(own, other), max(own, other))) { continue }

    first = departure(design, nets, twisted_parts, pin)
    second = departure(design, nets, twisted_parts, partner)

    // Power and its return also serve other circuits, so such a leg may go places without its
    // partner, as long as the partner goes nowhere without it.
    if first is some(path) and (second is not none or not is_power(design, nets.all[own])) {
      paths.push(path)
    } else if second is some(path) and not is_power(design, nets.all[other]) {
      paths.push(path)
    }
  }

  paths
}

fn is_power(design: Design, leg: Net) -> Bool {
  design.labels.get(leg.start)?.role is some(:supply | :load)
}

// Returns the path from this paired pin to the nearest place where it's without its partner.
fn departure(design: Design, nets: Nets, twisted_parts: Set<PartId>, start: Pin) -> List<Pin>? {
  other_leg = nets.net_of(design.partners[start])
  reached_by_other = Set.of(other_leg.visits.map(visit => visit.pin.connector))
  is_signal = design.labels.get(nets.net_of(start).start)?.role is some(:signal)

  leg = Net.of(design.wiring, start)
  for pin in leg.pins() {
    is_alone = not reached_by_other.has(pin.connector)
    has_other_partner = design.partners.get(pin) is some(partner) and not other_leg.has(partner)

    // A part with no pairs marked doesn't say how its wires lie.
    is_untwisted = is_signal
      and twisted_parts.has(design.part_of(pin.connector))
      and has_unpaired_wire(design, pin)
    if is_alone or has_other_partner or is_untwisted { return leg.path_to(pin) }
  }

  none
}

// A wire is twisted with another if it's marked as paired at either end.
fn has_unpaired_wire(design: Design, pin: Pin) -> Bool {
  not design.partners.has(pin)
    and design.wiring.wired_to(pin).any(end => not design.partners.has(end))
}
