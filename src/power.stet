// Finds each place that a supply reaches and mustn't. A rail is all the supply pins that have one
// name on one chain, and it's flagged as a whole, from whichever of them is nearest.
import ./design { Design, Label, PinPlace }
import ./net { Net, Nets, Visit, are_connected, is_chain }
import ./rules
import ./volts
import ./wiring { Pin }

// `path` leads from `supply` to `reached`.
pub data Fault { supply: Pin, reached: Pin, path: List<Pin> }

// Whether the supply of this name is reported when it reaches a pin with this label. A short has a
// supply at each end, and is reported from the one whose name sorts first.
fn is_reported(supply_name: Str, label: Label) -> Bool {
  match label.role {
    :supply => supply_name < label.name
    :load => not volts.feeds(supply_name, label.name)
    :output | :signal | :input | :spare => true
  }
}

pub spec fn is_fault(design: Design, from: Pin, to: Pin) -> Bool {
  design.labels.get(from) is some(supply)
    and supply.role is :supply
    and design.labels.get(to) is some(label)
    and is_reported(supply.name, label)
    and are_connected(design.wiring, from, to)
}

pub spec fn is_real(design: Design, fault: Fault) -> Bool {
  is_fault(design, fault.supply, fault.reached)
    and is_chain(design.wiring, fault.path, fault.supply, fault.reached)
}

pub spec fn is_listed(faults: [Fault], design: Design, from: Pin, to: Pin) -> Bool {
  any fault in faults {
    rules.stands_for(design, fault.supply, from) and rules.stands_for(design, fault.reached, to)
  }
}

pub fn faults(design: Design, nets: Nets) -> List<Fault> {
  proved require design.has_nets(nets)
  claim every fault in result { is_real(design, fault) }
  claim every a: Pin {
    every b: Pin {
      if is_fault(design, a, b) { is_listed(result, design, a, b) }
    }
  }

  rails = rails_of(design, nets)
  var found = List<Fault>()
  for at, rail in rails {
    invariant every done in rails[..at] {
      every a in done {
        every b: Pin {
          if is_fault(design, a, b) { is_listed(found, design, a, b) }
        }
      }
    }

    found.append(faults_from(design, rail))
  }

  found
}

spec fn is_rail(design: Design, pins: [Pin]) -> Bool {
  pins.size > 0 and design.labels.get(pins[0])?.role is some(:supply) and every a in pins {
    every b in pins { rules.stands_for(design, a, b) }
  }
}

// Each rail has its pins in the order of the tables.
fn rails_of(design: Design, nets: Nets) -> List<List<Pin>> {
  proved require design.has_nets(nets)
  claim every rail in result { is_rail(design, rail) }
  claim every pin, label in design.labels {
    if label.role is :supply {
      any rail in result { rail.has(pin) }
    }
  }

  supplies = design.labels.keys()
    .filter(pin => design.labels[pin].role is :supply)
    .sorted_by(pin => design.place_of_pin(pin))
  var rails = Map<(Size, Label), List<Pin>>()
  for at, pin in supplies {
    invariant every key, rail in rails {
      rail.size > 0 and key.1.role is :supply and every member in rail {
        nets.has(member) and nets.number_of(member) == key.0 and design.labels.get(member) == key.1
      }
    }

    invariant every seen in supplies[..at] {
      rails.get((nets.number_of(seen), design.labels[seen])) is some(rail) and rail.has(seen)
    }

    rails.get_or_insert((nets.number_of(pin), design.labels[pin]), []).push(pin)
  }

  prove every _, rail in rails {
    every a in rail {
      every b in rail { rules.stands_for(design, a, b) }
    }
  } by {
    net.same_number_means_connected(design.wiring, nets, a, b)
  }

  prove every _, rail in rails { is_rail(design, rail) }
  prove every pin, label in design.labels { label.role is not :supply or supplies.has(pin) }
  rails.values()
}

fn faults_from(design: Design, rail: [Pin]) -> List<Fault> {
  proved require is_rail(design, rail)
  claim every fault in result { is_real(design, fault) }
  claim every a in rail {
    every b: Pin {
      if is_fault(design, a, b) { is_listed(result, design, a, b) }
    }
  }

  powered = Net.from_nearest(design.wiring, rail)
  prove every a: Pin {
    every b: Pin {
      if powered.has(a) and powered.has(b) { are_connected(design.wiring, a, b) }
    }
  } by {
    prove every start in rail {
      every pin: Pin {
        are_connected(design.wiring, start, pin) == are_connected(design.wiring, rail[0], pin)
      }
    } by {
      net.connected_pins_are_alike(design.wiring, rail[0], start)
    }

    net.connected_pins_are_alike(design.wiring, rail[0], a)
  }

  ends = pins_to_flag(design, powered, design.labels[rail[0]].name)
  found = ends.map(end => fault_at(design, powered, rail, end))
  prove every at, fault in found { rail.has(fault.supply) and fault.reached == ends[at] }
  prove every a in rail {
    every end in ends {
      any fault in found {
        rules.stands_for(design, fault.supply, a) and fault.reached == end
      }
    }
  }

  prove every a in rail {
    every b: Pin {
      if is_fault(design, a, b) {
        any end in ends { rules.stands_for(design, end, b) }
      }
    }
  }

  found
}

// The pins that the supply of this name mustn't reach, nearest first, with one for each other rail.
fn pins_to_flag(design: Design, powered: Net, name: Str) -> List<Pin> {
  claim every pin in result {
    powered.has(pin) and design.labels.get(pin) is some(label) and is_reported(name, label)
  }

  claim every pin, label in design.labels {
    if powered.has(pin) and is_reported(name, label) {
      any end in result {
        design.labels.get(end) == label and (end == pin or label.role is :supply)
      }
    }
  }

  wrong = powered.visits.filter(
    visit => design.labels.get(visit.pin) is some(label) and is_reported(name, label)
  )
  nearest = nearest_supplies(design, wrong)
  flagged = wrong.filter(visit => {
    label = design.labels[visit.pin]
    label.role is not :supply or nearest[label.name].pin == visit.pin
  })

  prove every pin, label in design.labels {
    if powered.has(pin) and is_reported(name, label) {
      any visit in flagged {
        design.labels.get(visit.pin) == label and (visit.pin == pin or label.role is :supply)
      }
    }
  } by {
    prove any visit in wrong { visit.pin == pin }
    if label.role is :supply { prove flagged.has(nearest[label.name]) }
  }

  flagged.map(visit => visit.pin)
}

fn fault_at(design: Design, powered: Net, rail: [Pin], reached: Pin) -> Fault {
  proved require net.spreads_from(powered.visits, design.wiring, rail), powered.has(reached)
  claim rail.has(result.supply) and result.reached == reached
  claim is_chain(design.wiring, result.path, result.supply, reached)
  claim are_connected(design.wiring, result.supply, reached)

  proof net.path_is_a_chain(design.wiring, powered, rail, reached)
  path = powered.path_to(reached)
  Fault { supply: path[0], reached, path }
}

// For each name, the supply pin that stands for its rail. Of those that are as near, it's the one
// that's reached from the earliest start, and then the one that's first in the tables.
fn nearest_supplies(design: Design, visits: [Visit]) -> Map<Text, Visit> {
  claim every name, best in result {
    visits.has(best) and design.labels.get(best.pin) == Label { role: :supply, name }
  }

  claim every visit in visits {
    if design.labels.get(visit.pin) is some(label) and label.role is :supply {
      result.has(label.name)
    }
  }

  var nearest = Map<Text, Visit>()
  for visit in visits {
    label = design.labels[visit.pin]
    if label.role is not :supply { continue }
    edit best = nearest.get_or_insert(label.name, visit)
    if rank(design, visit) < rank(design, best) { best = visit }
  }

  nearest
}

fn rank(design: Design, visit: Visit) -> (Int, Int, PinPlace) {
  (visit.steps, visit.origin, design.place_of_pin(visit.pin))
}
