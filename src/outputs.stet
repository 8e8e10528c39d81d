// Finds the chains that are driven by outputs that clash.
import ./design { Design }
import ./net { Net, Nets, are_connected }
import ./rules
import ./wiring { Pin, Wiring }

// Returns a path for each such chain, from its first output in the tables to the nearest that
// clashes with it.
pub fn clashes(design: Design, nets: Nets) -> List<List<Pin>> {
  proved require design.has_nets(nets)
  claim every path in result { rules.shows_clash(design, path) }
  claim every a: Pin {
    every b: Pin {
      if rules.is_clash(design, a, b) {
        any path in result { are_connected(design.wiring, path[0], a) }
      }
    }
  }

  chains = design.labels.keys()
    .filter(pin => design.labels[pin].role is :output)
    .sorted_by(pin => design.place_of_pin(pin))
    .group_by(pin => nets.number_of(pin))
    .values()
    .filter(outputs => outputs.size > 1)
  if chains.is_empty() { return [] }

  unplugged = design.wiring.unplugged()
  chains.filter_map(outputs => nearest_clash(design, unplugged, outputs[0]))
}

fn nearest_clash(design: Design, unplugged: Wiring, first: Pin) -> List<Pin>? {
  (driven, own) = (Net.of(design.wiring, first), Net.of(unplugged, first))
  name = design.labels[first].name
  rivals = driven.visits.filter(visit => {
    design.labels.get(visit.pin) is some(label)
      and label.role is :output
      and not (label.name == name and own.has(visit.pin))
  })

  nearest = try rivals.min_by(visit => (visit.steps, design.place_of_pin(visit.pin)))
  driven.path_to(nearest.pin)
}
