// A design, together with all that's worked out from it for the screen.
import ./design { Design, Role }
import ./net { Net, Nets }
import ./problems { Problem }
import ./wiring { Pin }

pub type Sheet {
  pub readonly design: Design,
  pub readonly problems: List<Problem>,
  nets: Nets,
  marks: Map<Pin, problems.Kind>,
}
  // Nothing here is ever left over from an earlier design.
  claim identical(@problems, problems.find(@design))
  claim identical(@nets, @design.nets())
  claim @nets.is_right_for(@design.wiring)
  claim identical(@marks, marks_for(@design, @nets, @problems))

pub fn Sheet.of(take design: Design) -> Sheet {
  (found, nets) = (problems.find(design), design.nets())
  Sheet { marks: marks_for(design, nets, found), nets, problems: found, design }
}

// The problems come worst first, so a pin keeps the first mark that it gets.
fn marks_for(design: Design, nets: Nets, found: [Problem]) -> Map<Pin, problems.Kind> {
  var marks = Map<Pin, problems.Kind>(), faulty_nets = Set<(Size, Role)>()
  for problem in found {
    // That one is about two connectors, and not about the pins that stand for them.
    if problem.kind is :pin_counts { continue }
    for pin in problem.path { _ = marks.get_or_insert(pin, problem.kind) }

    // One path stands for all the supply pins of its chain, or for all its outputs.
    role: Role = match problem.kind {
      :short | :wrong_power => :supply
      :outputs_clash => :output
      else => continue
    }

    if not faulty_nets.add((nets.number_of(problem.start()), role)) { continue }
    for pin in nets.net_of(problem.start()).pins() {
      if design.labels.get(pin)?.role == role { _ = marks.get_or_insert(pin, problem.kind) }
    }
  }

  marks
}

pub fn Sheet.net_of(self, pin: Pin) -> read Net {
  // Every pin of the design has a net.
  require @design.wiring.has_pin(pin)
  claim never panics

  // Two pins are reported as connected exactly when a chain of wires and mated contacts joins them.
  claim every other: Pin {
    result.has(other) == net.are_connected(@design.wiring, pin, other)
  }

  @nets.net_of(pin)
}

// The worst problem whose path goes through this pin, or for a supply pin, the worst short or wrong
// power on its chain. An output also has its chain's clash.
pub fn Sheet.mark(self, pin: Pin) -> problems.Kind? { @marks.get(pin) }
