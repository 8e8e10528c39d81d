// Finds the wires that a cable, an adapter or a splice lacks, going by the labels on its own pins.
import ./design { Design, Label, PartId }
import ./rules
import ./wiring { ConnectorId, Pin }

// The pins that have no wire, though their label is also on another connector of their part.
pub fn unwired_pins(design: Design) -> Set<Pin> {
  claim every pin: Pin { result.has(pin) == rules.lacks_its_wire(design, pin) }

  bare = design.labels.keys().filter(pin => {
    design.labels[pin].role is not :spare
      and design.wiring.wired_to(pin).is_empty()
      and design.parts[design.part_of(pin.connector)].kind is not :equipment
  })

  if bare.is_empty() { return Set() }

  holders = connectors_by_label(design)
  var found = Set<Pin>()
  for at, pin in bare {
    invariant every other: Pin {
      found.has(other) == (bare[..at].has(other) and rules.lacks_its_wire(design, other))
    }

    is_lacking = has_twin_elsewhere(design, holders, pin)
    prove is_lacking == rules.lacks_its_wire(design, pin)
    if is_lacking { found.add(pin) }
  }

  found
}

// For each label in each part, the connectors that have it.
type Holders = Map<(PartId, Label), Set<ConnectorId>>

spec fn are_holders(holders: Holders, design: Design) -> Bool {
  (every pin, label in design.labels { is_held(holders, design, pin, label) })
    and has_only_holders(holders, design)
}

spec fn is_held(holders: Holders, design: Design, pin: Pin, label: Label) -> Bool {
  design.connectors.get(pin.connector)?.part is some(part)
    and holders.get((part, label)) is some(plugs)
    and plugs.has(pin.connector)
}

spec fn has_only_holders(holders: Holders, design: Design) -> Bool {
  every key, plugs in holders {
    every plug in plugs {
      design.connectors.get(plug)?.part == key.0
        and any pin, label in design.labels { pin.connector == plug and label == key.1 }
    }
  }
}

fn connectors_by_label(design: Design) -> Holders {
  claim are_holders(result, design)

  var holders = Holders()
  for pin, label in design.labels {
    invariant has_only_holders(holders, design)
    invariant every done, held in design.labels {
      _rest.has(done) or is_held(holders, design, done, held)
    }

    holders.get_or_insert((design.part_of(pin.connector), label), Set()).add(pin.connector)
  }

  holders
}

fn has_twin_elsewhere(design: Design, holders: Holders, pin: Pin) -> Bool {
  proved require are_holders(holders, design), design.labels.has(pin)
  claim result == any other, twin in design.labels {
    twin == design.labels[pin]
      and other.connector != pin.connector
      and design.connectors.get(other.connector)?.part == design.part_of(pin.connector)
  }

  holders[(design.part_of(pin.connector), design.labels[pin])].any(plug => plug != pin.connector)
}
