// Finds the chains that are driven by outputs that clash.
import ./design { Design }
import ./net { Net, Nets, are_connected }
import ./rules
import ./wiring { Pin, Wiring }

// Whether each path shows a clash, and each chain that has one has a path.
pub spec fn are_all_clashes(paths: [List<Pin>], design: Design) -> Bool {
  (every path in paths { rules.shows_clash(design, path) }) and every a: Pin {
    every b: Pin {
      if rules.is_clash(design, a, b) {
        any path in paths { are_connected(design.wiring, path[0], a) }
      }
    }
  }
}

// Returns a path for each such chain, from its first output in the tables to the nearest that
// clashes with it.
pub fn clashes(design: Design, nets: Nets) -> List<List<Pin>> {
  proved require design.has_nets(nets)
  claim are_all_clashes(result, design)

  firsts = first_outputs(design, nets)
  prove every a: Pin {
    every b: Pin {
      if rules.is_clash(design, a, b) {
        any first in firsts {
          are_connected(design.wiring, first, a) and rules.carries_clash(design, first)
        }
      }
    }
  } by {
    rules.clash_takes_two(design, a, b)
    prove every first: Pin {
      if are_connected(design.wiring, first, a) { are_connected(design.wiring, a, first) }
    } by {
      net.connection_is_mutual(design.wiring, first, a)
    }
  }

  if firsts.is_empty() { return [] }

  unplugged = design.wiring.unplugged()
  var paths = List<List<Pin>>()
  for at, first in firsts {
    invariant every path in paths { rules.shows_clash(design, path) }
    invariant every done in firsts[..at] {
      if rules.carries_clash(design, done) {
        any path in paths { path[0] == done }
      }
    }

    if nearest_clash(design, unplugged, first) is some(path) { paths.push(path) }
  }

  paths
}

spec fn is_output(design: Design, pin: Pin) -> Bool {
  design.labels.get(pin)?.role is some(:output)
}

// The first output in the tables of each chain that has several.
fn first_outputs(design: Design, nets: Nets) -> List<Pin> {
  proved require design.has_nets(nets)
  claim every first in result { is_output(design, first) }
  claim every a: Pin {
    every b: Pin {
      if a != b
          and is_output(design, a)
          and is_output(design, b)
          and are_connected(design.wiring, a, b) {
        any first in result { are_connected(design.wiring, first, a) }
      }
    }
  }

  outputs = design.labels.keys()
    .filter(pin => design.labels[pin].role is :output)
    .sorted_by(pin => design.place_of_pin(pin))
  prove every pin: Pin { outputs.has(pin) == is_output(design, pin) }
  prove every pin in outputs { nets.has(pin) }
  chains = outputs.group_by(pin => nets.number_of(pin))
  prove every number, chain in chains {
    chain.size > 0 and every pin in chain { outputs.has(pin) and nets.number_of(pin) == number }
  }

  firsts = chains.values().filter(chain => chain.size > 1).map(chain => chain[0])
  prove every a: Pin {
    every b: Pin {
      if a != b
          and is_output(design, a)
          and is_output(design, b)
          and are_connected(design.wiring, a, b) {
        any first in firsts { are_connected(design.wiring, first, a) }
      }
    }
  } by {
    prove outputs.has(a) and outputs.has(b)
    net.same_number_means_connected(design.wiring, nets, a, b)
    spec chain = chains[nets.number_of(a)]
    prove chain.has(a) and chain.has(b)
    prove chain.size > 1 and chains.values().has(chain)
    prove firsts.has(chain[0])
    net.same_number_means_connected(design.wiring, nets, chain[0], a)
  }

  firsts
}

fn nearest_clash(design: Design, unplugged: Wiring, first: Pin) -> List<Pin>? {
  proved require rules.has_only_wires(design, unplugged), is_output(design, first)
  claim if rules.carries_clash(design, first) { result is not none }
  claim if result is some(path) { rules.shows_clash(design, path) and path[0] == first }

  (driven, own) = (Net.of(design.wiring, first), Net.of(unplugged, first))
  prove every pin: Pin { own.has(pin) == rules.are_wired(design, first, pin) } by {
    rules.wired_means_connected_when_unplugged(design, unplugged, first, pin)
  }

  name = design.labels[first].name
  rivals = driven.visits.filter(visit => {
    design.labels.get(visit.pin) is some(label)
      and label.role is :output
      and not (label.name == name and own.has(visit.pin))
  })

  prove every visit in rivals { rules.is_clash(design, first, visit.pin) }
  prove every pin: Pin {
    if rules.is_clash(design, first, pin) { rivals.size > 0 }
  }

  prove every a: Pin {
    every b: Pin {
      if are_connected(design.wiring, a, first) and rules.is_clash(design, a, b) { rivals.size > 0 }
    }
  } by {
    net.connection_is_mutual(design.wiring, a, first)
    rules.no_output_escapes_a_clash(design, unplugged, first, a, b)
  }

  nearest = try rivals.min_by(visit => (visit.steps, design.place_of_pin(visit.pin)))
  proof net.path_is_a_chain(design.wiring, driven, [first], nearest.pin)
  driven.path_to(nearest.pin)
}

// Whether these are the numbers of the nets whose outputs clash.
pub spec fn are_clashing(numbers: Set<Size>, design: Design, nets: Nets) -> Bool {
  every pin, _ in design.labels {
    nets.has(pin) and numbers.has(nets.number_of(pin)) == rules.carries_clash(design, pin)
  }
}

// The numbers of the nets that these clashes are on.
pub fn clashing_nets(design: Design, nets: Nets, paths: [List<Pin>]) -> Set<Size> {
  proved require design.has_nets(nets), are_all_clashes(paths, design)
  claim are_clashing(result, design, nets)

  numbers = Set.of(paths.map(path => nets.number_of(path[0])))
  prove every pin, _ in design.labels {
    every path in paths {
      (nets.number_of(path[0]) == nets.number_of(pin)) == are_connected(design.wiring, path[0], pin)
    }
  } by {
    net.same_number_means_connected(design.wiring, nets, path[0], pin)
  }

  prove every pin, _ in design.labels {
    every a: Pin {
      every b: Pin {
        if are_connected(design.wiring, a, pin) and rules.is_clash(design, a, b) {
          numbers.has(nets.number_of(pin))
        }
      }
    }
  } by {
    net.connected_pins_are_alike(design.wiring, a, pin)
  }

  numbers
}
