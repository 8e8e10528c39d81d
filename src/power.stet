// Finds each place that a supply reaches and mustn't.
import ./design { Label }
import ./net { Net, are_connected, is_chain }
import ./wiring { Pin, Wiring }

// `path` leads from `supply` to `reached`.
pub data Fault { supply: Pin, reached: Pin, path: List<Pin> }

// Whether the supply of this name is reported when it reaches a pin with this label. A short has a
// supply at each end, and is reported from the one whose name sorts first.
fn is_reported(supply_name: Str, label: Label) -> Bool {
  match label.role {
    :supply => supply_name < label.name
    :load => supply_name != label.name
    :signal | :spare => true
  }
}

pub spec fn is_fault(wiring: Wiring, labels: Map<Pin, Label>, from: Pin, to: Pin) -> Bool {
  labels.get(from) is some(supply)
    and supply.role is :supply
    and labels.get(to) is some(label)
    and is_reported(supply.name, label)
    and are_connected(wiring, from, to)
}

pub spec fn is_real(wiring: Wiring, labels: Map<Pin, Label>, fault: Fault) -> Bool {
  is_fault(wiring, labels, fault.supply, fault.reached)
    and is_chain(wiring, fault.path, fault.supply, fault.reached)
}

pub spec fn is_listed(faults: [Fault], from: Pin, to: Pin) -> Bool {
  any fault in faults { fault.supply == from and fault.reached == to }
}

pub fn faults(wiring: Wiring, labels: Map<Pin, Label>) -> List<Fault> {
  claim every fault in result { is_real(wiring, labels, fault) }
  claim every a: Pin {
    every b: Pin {
      if is_fault(wiring, labels, a, b) { is_listed(result, a, b) }
    }
  }

  var found = List<Fault>()
  for pin, label in labels {
    invariant every a: Pin {
      every b: Pin {
        if is_fault(wiring, labels, a, b) and not _rest.has(a) { is_listed(found, a, b) }
      }
    }

    if label.role is :supply { found.append(faults_from(wiring, labels, pin)) }
  }

  found
}

fn faults_from(wiring: Wiring, labels: Map<Pin, Label>, supply: Pin) -> List<Fault> {
  require labels.get(supply) is some(own) and own.role is :supply
  claim every fault in result { is_real(wiring, labels, fault) }
  claim every pin: Pin {
    if is_fault(wiring, labels, supply, pin) { is_listed(result, supply, pin) }
  }

  powered = Net.of(wiring, supply)
  pins = powered.pins()
  var found = List<Fault>()
  for at, pin in pins {
    invariant every seen in pins[..at] {
      if is_fault(wiring, labels, supply, seen) { is_listed(found, supply, seen) }
    }

    if labels.get(pin) is some(label) and is_reported(labels[supply].name, label) {
      proof net.path_is_a_chain(wiring, powered, pin)
      found.push(Fault { supply, reached: pin, path: powered.path_to(pin) })
    }
  }

  found
}
