// Finds each place that a supply reaches and mustn't. A rail is all the supply pins that have one
// name on one chain, and it's flagged as a whole, from whichever of them is nearest.
import ./design { Design, Label }
import ./net { Net, Nets, Visit, are_connected, is_chain }
import ./rules
import ./wiring { Pin }

// `path` leads from `supply` to `reached`.
pub data Fault { supply: Pin, reached: Pin, path: List<Pin> }

// Whether the supply of this name is reported when it reaches a pin with this label. A short has a
// supply at each end, and is reported from the one whose name sorts first.
fn is_reported(supply_name: Str, label: Label) -> Bool {
  match label.role {
    :supply => supply_name < label.name
    :load => supply_name != label.name
    :signal | :spare => true
  }
}

pub spec fn is_fault(design: Design, from: Pin, to: Pin) -> Bool {
  design.labels.get(from) is some(supply)
    and supply.role is :supply
    and design.labels.get(to) is some(label)
    and is_reported(supply.name, label)
    and are_connected(design.wiring, from, to)
}

pub spec fn is_real(design: Design, fault: Fault) -> Bool {
  is_fault(design, fault.supply, fault.reached)
    and is_chain(design.wiring, fault.path, fault.supply, fault.reached)
}

pub spec fn is_listed(faults: [Fault], design: Design, from: Pin, to: Pin) -> Bool {
  any fault in faults {
    rules.stands_for(design, fault.supply, from) and rules.stands_for(design, fault.reached, to)
  }
}

pub fn faults(design: Design, nets: Nets) -> List<Fault> {
  proved require design.has_nets(nets)
  claim every fault in result { is_real(design, fault) }
  claim every a: Pin {
    every b: Pin {
      if is_fault(design, a, b) { is_listed(result, design, a, b) }
    }
  }

  supplies = design.labels.keys()
    .filter(pin => design.labels[pin].role is :supply)
    .sorted_by(pin => design.place_of_pin(pin))
  rails = supplies.group_by(pin => (nets.number_of(pin), design.labels[pin])).values()
  var found = List<Fault>()
  for at, rail in rails {
    invariant every fault in found { is_real(design, fault) }
    invariant every done in rails[..at] {
      every a in done {
        every b: Pin {
          if is_fault(design, a, b) { is_listed(found, design, a, b) }
        }
      }
    }

    found.append(faults_from(design, rail))
  }

  found
}

spec fn is_rail(design: Design, pins: [Pin]) -> Bool {
  pins.size > 0 and design.labels.get(pins[0])?.role is some(:supply) and every a in pins {
    every b in pins { rules.stands_for(design, a, b) }
  }
}

fn faults_from(design: Design, rail: [Pin]) -> List<Fault> {
  proved require is_rail(design, rail)
  claim every fault in result { is_real(design, fault) }
  claim every a in rail {
    every b: Pin {
      if is_fault(design, a, b) { is_listed(result, design, a, b) }
    }
  }

  powered = Net.from_nearest(design.wiring, rail)
  name = design.labels[rail[0]].name
  wrong = powered.visits.filter(
    visit => design.labels.get(visit.pin) is some(label) and is_reported(name, label)
  )
  nearest = nearest_supplies(design, wrong)
  var found = List<Fault>()
  for visit in wrong {
    label = design.labels[visit.pin]
    if label.role is :supply and nearest[label.name].pin != visit.pin { continue }
    proof net.path_leads_from_a_start(design.wiring, powered, rail, visit.pin)
    path = powered.path_to(visit.pin)
    found.push(Fault { supply: path[0], reached: visit.pin, path })
  }

  found
}

// For each name, the supply pin that stands for its rail. Of those that are as near, it's the one
// that's reached from the earliest start, and then the one that's first in the tables.
fn nearest_supplies(design: Design, visits: [Visit]) -> Map<Text, Visit> {
  var nearest = Map<Text, Visit>()
  for visit in visits {
    label = design.labels[visit.pin]
    if label.role is not :supply { continue }
    edit best = nearest.get_or_insert(label.name, visit)
    if rank(design, visit) < rank(design, best) { best = visit }
  }

  nearest
}

fn rank(design: Design, visit: Visit) -> (Int, Int, ((Int, Int), Int)) {
  (visit.steps, visit.origin, design.place_of_pin(visit.pin))
}
