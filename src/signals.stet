// Finds the connected labels that disagree, and says which of those are crossed pairs.
import ./crossings { LabelIndex }
import ./design { Design, Label }
import ./matching
import ./net { Net, Nets, PathFinder, is_chain }
import ./outputs
import ./rules
import ./wiring { ConnectorId, Pin }

// `path` leads from one label to another that disagrees with it.
pub data Fault { is_crossed: Bool, path: List<Pin> }

pub spec fn is_real(design: Design, fault: Fault) -> Bool {
  if fault.path.is_empty() { return false }
  (from, to) = (fault.path[0], fault.path[fault.path.size - 1])
  is_chain(design.wiring, fault.path, from, to)
    and rules.disagree(design, from, to)
    and fault.is_crossed == rules.is_crossed(design, from, to)
}

spec fn ends_at(fault: Fault, to: Pin) -> Bool {
  fault.path.size > 0 and fault.path[fault.path.size - 1] == to
}

// Whether a fault ends at one of these pins, and is a crossed pair if they're one.
pub spec fn is_listed(faults: [Fault], design: Design, a: Pin, b: Pin) -> Bool {
  any fault in faults {
    (ends_at(fault, a) or ends_at(fault, b))
      and (fault.is_crossed or not rules.is_crossed(design, a, b))
  }
}

// `clashing` has the numbers of the nets whose outputs clash.
pub fn faults(design: Design, nets: Nets, clashing: Set<Size>) -> List<Fault> {
  proved require design.has_nets(nets), outputs.are_clashing(clashing, design, nets)
  claim every fault in result { is_real(design, fault) }
  claim every a: Pin {
    every b: Pin {
      if rules.disagree(design, a, b) { is_listed(result, design, a, b) }
    }
  }

  proof net.every_pin_is_in_a_net(design.wiring, nets)
  index = LabelIndex.of(design, nets)
  var found = List<Fault>()
  for at, traced in nets.all {
    invariant every fault in found { is_real(design, fault) }
    invariant every done in nets.all[..at] {
      every a: Pin {
        every b: Pin {
          if done.has(a) and rules.disagree(design, a, b) { is_listed(found, design, a, b) }
        }
      }
    }

    if is_compared(design, nets, clashing, traced) { found.append(faults_on(index, traced)) }
  }

  found
}

// In a net that has a supply, labels that disagree are already flagged as power faults. One whose
// outputs clash waits until that's mended.
fn is_compared(design: Design, nets: Nets, clashing: Set<Size>, traced: Net) -> Bool {
  proved require outputs.are_clashing(clashing, design, nets)
  proved require net.is_traced(traced, design.wiring), design.starts_at_source(traced)
  claim every pin, _ in design.labels {
    if traced.has(pin) { result == has_no_worse_fault(design, pin) }
  }

  proof rules.start_tells_what_is_carried(design, traced)
  prove every pin: Pin {
    if traced.has(pin) {
      rules.carries_clash(design, pin) == rules.carries_clash(design, traced.start)
    }
  } by {
    net.connected_pins_are_alike(design.wiring, traced.start, pin)
  }

  role = design.labels.get(traced.start)?.role else return false
  role is not :supply and not clashing.has(nets.number_of(traced.start))
}

spec fn has_no_worse_fault(design: Design, pin: Pin) -> Bool {
  not rules.carries(design, pin, :supply) and not rules.carries_clash(design, pin)
}

// Finds the labels that disagree with one that's taken as right.
fn faults_on(index: LabelIndex, traced: Net) -> List<Fault> {
  proved require net.is_traced(traced, index.design.wiring)
  proved require every pin, _ in index.design.labels {
    if traced.has(pin) { has_no_worse_fault(index.design, pin) }
  }

  claim every fault in result { is_real(index.design, fault) }
  claim every a: Pin {
    every b: Pin {
      if traced.has(a) and rules.disagree(index.design, a, b) {
        is_listed(result, index.design, a, b)
      }
    }
  }

  design = index.design
  proof net.members_are_connected(design.wiring, traced)
  labeled_pins = traced.pins().filter(pin => design.labels.has(pin))
  prove every a in labeled_pins {
    every b in labeled_pins {
      rules.disagree(design, a, b) == rules.are_at_odds(design.labels[a], design.labels[b])
    }
  }

  right = taken_as_right(design, labeled_pins)
  var found = List<Fault>(), known = Crossings(), paths = PathFinder.new(design.wiring, traced)
  for at, to in labeled_pins {
    invariant every fault in found { is_real(design, fault) }
    invariant every done in labeled_pins[..at] {
      right.has(design.labels[done])
        or any fault in found { is_fault_at(design, right, fault, done) }
    }

    invariant are_crossings(known, design, traced, right)
    invariant identical(paths.wiring, design.wiring)

    label = design.labels[to]
    witness = first_to_disagree(right, label) else continue
    key = (to.connector, label)
    if not known.has(key) { known[key] = first_crossed_with(index, traced, right, to) }

    // A crossed pair's path comes from its other pin, since the witness may be on another branch.
    crossed_with = known[key]
    fault = Fault {
      is_crossed: crossed_with is not none,
      path: paths.between(crossed_with else witness, to),
    }

    prove is_crossing_at(design, traced, right, crossed_with, to)
    prove rules.disagree(design, witness, to) and right.has(design.labels[witness])
    prove is_real(design, fault) and is_fault_at(design, right, fault, to)
    found.push(fault)
  }

  prove every a: Pin {
    every b: Pin {
      if traced.has(a) and rules.disagree(design, a, b) { is_listed(found, design, a, b) }
    }
  } by {
    rules.crossing_is_mutual(design, a, b)
    rules.crossing_is_mutual(design, b, a)
    prove labeled_pins.has(a) and labeled_pins.has(b) and rules.disagree(design, b, a)
    (first, second) = (design.labels[a], design.labels[b])
    prove first != second and not (right.has(first) and right.has(second))
    is_at_b = not right.has(second) and is_told_from(first, second, right)
    prove is_at_b or (not right.has(first) and is_told_from(second, first, right))
    prove any fault in found {
      is_fault_at(design, right, fault, if is_at_b { b } else { a })
    }
  }

  found
}

// Whether this fault ends at `to`, and is a crossed pair if one is to be reported there.
spec fn is_fault_at(design: Design, right: RightLabels, fault: Fault, to: Pin) -> Bool {
  ends_at(fault, to) and every from, sent in design.labels {
    is_told = design.labels.get(to) is some(arrived) and is_told_from(sent, arrived, right)
    if is_told and rules.disagree(design, from, to) and rules.is_crossed(design, from, to) {
      fault.is_crossed
    }
  }
}

// Some labels that agree with each other, each with the first pin that has it.
type RightLabels = Map<Label, Pin>

// Whether they're labels of these pins, and every other label of those disagrees with one of them.
spec fn are_right_for(right: RightLabels, design: Design, pins: [Pin]) -> Bool {
  (every label, pin in right { pins.has(pin) and design.labels.get(pin) == label })
    and (every first, _ in right {
      every second, _ in right { first == second or not rules.are_at_odds(first, second) }
    })
    and every pin in pins {
      design.labels.get(pin) is some(label)
        and (right.has(label) or any other, _ in right { rules.are_at_odds(other, label) })
    }
}

// Takes each label in turn, unless it disagrees with an earlier one that was taken. The first alone
// won't do, since two loads may both fit its range, and yet not each other.
fn taken_as_right(design: Design, pins: [Pin]) -> RightLabels {
  claim are_right_for(result, design, pins)

  var right = RightLabels()
  for at, pin in pins {
    invariant are_right_for(right, design, pins[..at])

    label = design.labels[pin]
    if first_to_disagree(right, label) is none { _ = right.get_or_insert(label, pin) }
  }

  right
}

fn first_to_disagree(right: RightLabels, label: Label) -> Pin? {
  claim match result {
    some(witness) => any other, pin in right { pin == witness and rules.are_at_odds(other, label) }
    none => right.has(label) or every other, _ in right { not rules.are_at_odds(other, label) }
  }

  if right.has(label) { return none }
  for other, pin in right {
    if matching.disagree(other, label) { return pin }
  }

  none
}

// Whether a crossing of these labels is reported from `sent`, so that it isn't listed both ways.
fn is_told_from(sent: Label, arrived: Label, right: RightLabels) -> Bool {
  (Int(sent.role), sent.name[..]) < (Int(arrived.role), arrived.name[..]) or right.has(sent)
}

// Whether `from` is on this net, and a crossed pair is to be reported from there to `to`.
spec fn is_crossing(design: Design, traced: Net, right: RightLabels, from: Pin, to: Pin) -> Bool {
  traced.has(from)
    and design.labels.get(from) is some(sent)
    and design.labels.get(to) is some(arrived)
    and is_told_from(sent, arrived, right)
    and rules.are_at_odds(sent, arrived)
    and rules.is_crossed(design, from, to)
}

// Whether `found` is such a pin, or there's none.
spec fn is_crossing_at(
  design: Design,
  traced: Net,
  right: RightLabels,
  found: Pin?,
  to: Pin,
) -> Bool {
  match found {
    some(from) => is_crossing(design, traced, right, from, to)
    none => every from: Pin { not is_crossing(design, traced, right, from, to) }
  }
}

// What has been found so far on one net. Pins of one connector that have one label, as those of a
// ground plane do, are crossed with the same pin.
type Crossings = Map<(ConnectorId, Label), Pin?>

spec fn are_crossings(known: Crossings, design: Design, traced: Net, right: RightLabels) -> Bool {
  every to, label in design.labels {
    if known.has((to.connector, label)) {
      is_crossing_at(design, traced, right, known[(to.connector, label)], to)
    }
  }
}

// The first pin of the net that `to` is crossed with.
fn first_crossed_with(index: LabelIndex, traced: Net, right: RightLabels, to: Pin) -> Pin? {
  proved require index.design.labels.has(to)
  claim every twin, label in index.design.labels {
    if twin.connector == to.connector and label == index.design.labels[to] {
      is_crossing_at(index.design, traced, right, result, twin)
    }
  }

  design = index.design
  arrived = design.labels[to]
  found = traced.pins().first_where(from => {
    design.labels.get(from) is some(sent)
      and is_told_from(sent, arrived, right)
      and index.is_crossed(from, to)
      and matching.disagree(sent, arrived)
  })

  prove is_crossing_at(design, traced, right, found, to)
  prove every twin, label in design.labels {
    if twin.connector == to.connector and label == arrived {
      is_crossing_at(design, traced, right, found, twin)
    }
  } by {
    prove every from: Pin {
      rules.is_crossed(design, from, twin) == rules.is_crossed(design, from, to)
    }
  }

  found
}
