// Works out everything that's wrong with a design.
part soundness

import ./dead_ends
import ./design { Design }
import ./net { Nets, are_connected, is_chain }
import ./outputs
import ./pairs
import ./power
import ./rules
import ./signals
import ./sources
import ./volts
import ./wiring { Pin }

// These are in order of harm. A fault is sure to be wrong, while the rest may be unfinished work.
pub table Kind  | title: Str      | is_fault: Bool {
  short         | "Short"         | true
  wrong_power   | "Wrong power"   | true
  outputs_clash | "Outputs clash" | true
  crossed_pair  | "Crossed pair"  | true
  wrong_signal  | "Wrong signal"  | true
  pin_counts    | "Plugs differ"  | true
  split_pair    | "Split pair"    | true
  no_supply     | "No supply"     | false
  no_output     | "No output"     | false
  dead_end      | "Dead end"      | false
}

// `path` leads from where the trouble starts to where it shows.
pub data Problem { kind: Kind, path: List<Pin> }

pub fn Problem.start(self) -> Pin { @path[0] }
pub fn Problem.end(self) -> Pin { @path[@path.size - 1] }

// Whether an unbroken path leads between these pins, or between supply pins that stand for them.
spec fn is_flagged(problems: [Problem], design: Design, kind: Kind, from: Pin, to: Pin) -> Bool {
  any problem in problems {
    path = problem.path
    problem.kind == kind
      and path.size > 0
      and is_chain(design.wiring, path, path[0], path[path.size - 1])
      and rules.stands_for(design, path[0], from)
      and rules.stands_for(design, path[path.size - 1], to)
  }
}

// Whether this problem's path is unbroken, and ends at this pin.
spec fn ends_at(design: Design, problem: Problem, to: Pin) -> Bool {
  problem.path.size > 0 and is_chain(design.wiring, problem.path, problem.path[0], to)
}

spec fn has_dead_end_at(problems: [Problem], design: Design, pin: Pin) -> Bool {
  any problem in problems { problem.kind is :dead_end and ends_at(design, problem, pin) }
}

// One flag will do for a chain, however many of its outputs clash.
spec fn flags_clash(problems: [Problem], design: Design, a: Pin, b: Pin) -> Bool {
  if rules.is_clash(design, a, b) {
    any problem in problems {
      problem.kind is :outputs_clash
        and rules.shows_clash(design, problem.path)
        and are_connected(design.wiring, problem.path[0], a)
    }
  }
}

// Wherever a chain stops short or a pin lacks its wire, that's flagged. A label that reaches no
// other is flagged itself, unless its chain stops short.
spec fn flags_dead_end(problems: [Problem], design: Design, pin: Pin) -> Bool {
  has_no_stop = every end: Pin {
    not (are_connected(design.wiring, pin, end) and rules.stops_short(design, end))
  }

  is_end = rules.stops_short(design, pin) or rules.lacks_its_wire(design, pin)
  if is_end or (rules.goes_nowhere(design, pin) and has_no_stop) {
    has_dead_end_at(problems, design, pin)
  }
}

// Whether this problem leads from one label to another that disagrees, and is called a crossed pair
// exactly if it's one.
spec fn is_signal_fault(design: Design, problem: Problem) -> Bool {
  if problem.path.is_empty() { return false }
  (from, to) = (problem.path[0], problem.path[problem.path.size - 1])
  is_chain(design.wiring, problem.path, from, to)
    and rules.disagree(design, from, to)
    and problem.kind
      == if rules.is_crossed(design, from, to) { :crossed_pair } else { :wrong_signal }
}

// Of two connected labels that disagree, at least one is flagged, and as a crossed pair if they're
// one.
spec fn flags_disagreement(problems: [Problem], design: Design, a: Pin, b: Pin) -> Bool {
  if rules.disagree(design, a, b) {
    any problem in problems {
      is_signal_fault(design, problem)
        and (ends_at(design, problem, a) or ends_at(design, problem, b))
        and (problem.kind is :crossed_pair or not rules.is_crossed(design, a, b))
    }
  }
}

// One flag will do for two legs that are marked as a pair at several connectors.
spec fn flags_split(problems: [Problem], design: Design, pin: Pin, partner: Pin) -> Bool {
  if rules.is_split(design, pin, partner) {
    any problem in problems {
      problem.kind is :split_pair
        and rules.shows_split(design, problem.path)
        and rules.starts_on_legs(design, problem.path, pin, partner)
    }
  }
}

// A load that no supply reaches is flagged for that, or for a dead end.
spec fn flags_unfed_load(problems: [Problem], design: Design, pin: Pin) -> Bool {
  if rules.carries(design, pin, :load) and not rules.carries(design, pin, :supply) {
    any problem in problems {
      problem.kind is :no_supply | :dead_end
        and problem.path.size > 0
        and are_connected(design.wiring, pin, problem.path[problem.path.size - 1])
    }
  }
}

// So is an input that nothing drives, for having no output or for a dead end.
spec fn flags_undriven_input(problems: [Problem], design: Design, pin: Pin) -> Bool {
  if rules.lacks_an_output(design, pin) {
    any problem in problems {
      problem.kind is :no_output | :dead_end
        and problem.path.size > 0
        and are_connected(design.wiring, pin, problem.path[problem.path.size - 1])
    }
  }
}

// Whether the path is unbroken, and what the problem says of its two ends is true.
spec fn is_real(design: Design, problem: Problem) -> Bool {
  if problem.path.is_empty() { return false }
  (from, to) = (problem.path[0], problem.path[problem.path.size - 1])
  is_chain(design.wiring, problem.path, from, to) and match problem.kind {
    :short => rules.is_short(design, from, to)
    :wrong_power => rules.is_wrong_power(design, from, to)
    :outputs_clash => rules.shows_clash(design, problem.path)
    :crossed_pair | :wrong_signal => is_signal_fault(design, problem)
    :pin_counts => rules.has_smaller_mate(design, from.connector)
      and design.wiring.mates.get(from.connector) == to.connector
    :split_pair => rules.shows_split(design, problem.path)
    :no_supply => rules.carries(design, to, :load) and not rules.carries(design, to, :supply)
    :no_output => design.labels.get(to)?.role is some(:input) and rules.lacks_an_output(design, to)
    :dead_end => rules.stops_short(design, to)
      or rules.lacks_its_wire(design, to)
      or rules.goes_nowhere(design, to)
  }
}

// Returns the problems, the worst first.
pub fn find(design: Design) -> List<Problem> {
  // Wherever differently named supplies are connected, a short names both, with an unbroken path.
  claim every a, first in design.labels {
    every b, second in design.labels {
      are_supplies = first.role is :supply and second.role is :supply
      if are_supplies and first.name != second.name and are_connected(design.wiring, a, b) {
        is_flagged(result, design, :short, a, b) or is_flagged(result, design, :short, b, a)
      }
    }
  }

  // Power never reaches a signal, a spare or a load that it may not feed without a flag.
  claim every a, source in design.labels {
    every b, target in design.labels {
      is_wrong = target.role is :output | :signal | :input | :spare
        or (target.role is :load and not rules.may_feed(source.name, target.name))
      if source.role is :supply and is_wrong and are_connected(design.wiring, a, b) {
        is_flagged(result, design, :wrong_power, a, b)
      }
    }
  }

  // Wherever connected outputs clash, their chain is flagged, with an unbroken path between two
  // that do.
  claim every a: Pin {
    every b: Pin { flags_clash(result, design, a, b) }
  }

  // Crossed pairs are flagged, and so are any other labels that disagree.
  claim every a: Pin {
    every b: Pin { flags_disagreement(result, design, a, b) }
  }

  // Every pair whose legs are separated is flagged.
  claim every pin, partner in design.partners { flags_split(result, design, pin, partner) }

  // Every dead end is flagged.
  claim every pin: Pin { flags_dead_end(result, design, pin) }

  claim every pin, _ in design.labels { flags_unfed_load(result, design, pin) }
  claim every pin, _ in design.labels { flags_undriven_input(result, design, pin) }

  // Nothing is flagged that isn't so.
  claim every problem in result { is_real(design, problem) }

  prove every a: Pin {
    every b: Pin {
      if are_connected(design.wiring, a, b) { are_connected(design.wiring, b, a) }
    }
  } by {
    net.connection_is_mutual(design.wiring, a, b)
  }

  nets = design.nets()
  clashes = outputs.clashes(design, nets)
  var problems = power_faults(design, nets)
  problems.append(signal_faults(design, nets, outputs.clashing_nets(design, nets, clashes)))
  problems.append(output_clashes(design, clashes))
  problems.append(unequal_plugs(design))
  problems.append(split_pairs(design, nets))
  problems.append(loose_ends(design, nets))
  problems.sort_by(problem => Int(problem.kind))
  problems
}

// Each of the functions below claims its own share of what `find` does, since the prover can't take
// all the kinds in one step.

fn power_faults(design: Design, nets: Nets) -> List<Problem> {
  proved require design.has_nets(nets)
  claim every problem in result { is_real(design, problem) }
  claim every a: Pin {
    every b, label in design.labels {
      kind: Kind = if label.role is :supply { :short } else { :wrong_power }
      if power.is_fault(design, a, b) { is_flagged(result, design, kind, a, b) }
    }
  }

  faults = power.faults(design, nets).sorted_by(fault => design.place_of_pin(fault.supply))
  prove every a: Pin {
    every b: Pin {
      if power.is_fault(design, a, b) { power.is_listed(faults, design, a, b) }
    }
  }

  faults.map(fault => Problem {
    kind: if design.labels[fault.reached].role is :supply { :short } else { :wrong_power },
    path: fault.path,
  })
}

fn signal_faults(design: Design, nets: Nets, clashing: Set<Size>) -> List<Problem> {
  proved require design.has_nets(nets), outputs.are_clashing(clashing, design, nets)
  claim every problem in result { is_signal_fault(design, problem) }
  claim every a: Pin {
    every b: Pin { flags_disagreement(result, design, a, b) }
  }

  signals.faults(design, nets, clashing).map(fault => Problem {
    kind: if fault.is_crossed { :crossed_pair } else { :wrong_signal },
    path: fault.path,
  })
}

fn output_clashes(design: Design, clashes: [List<Pin>]) -> List<Problem> {
  proved require outputs.are_all_clashes(clashes, design)
  claim every problem in result { is_real(design, problem) }
  claim every a: Pin {
    every b: Pin { flags_clash(result, design, a, b) }
  }

  clashes.map(path => Problem { kind: :outputs_clash, path })
}

fn unequal_plugs(design: Design) -> List<Problem> {
  claim every problem in result { is_real(design, problem) }

  counts = design.wiring.pin_counts
  design.plugs().filter_map(plug => {
    socket = try design.wiring.mates.get(plug)
    if counts[plug] <= counts[socket] { return none }
    path: List<Pin> = [Pin { connector: plug, number: 1 }, Pin { connector: socket, number: 1 }]
    Problem { kind: :pin_counts, path }
  })
}

fn split_pairs(design: Design, nets: Nets) -> List<Problem> {
  proved require design.has_nets(nets)
  claim every problem in result { is_real(design, problem) }
  claim every pin, partner in design.partners { flags_split(result, design, pin, partner) }

  of_kind(:split_pair, pairs.separations(design, nets))
}

fn loose_ends(design: Design, nets: Nets) -> List<Problem> {
  proved require design.has_nets(nets)
  claim every problem in result { is_real(design, problem) }
  claim every pin: Pin { flags_dead_end(result, design, pin) }
  claim every pin, _ in design.labels { flags_unfed_load(result, design, pin) }
  claim every pin, _ in design.labels { flags_undriven_input(result, design, pin) }

  ends = dead_ends.find(design, nets)
  missing = sources.missing(design, nets, ends.is_on_net)
  prove every pin, _ in design.labels {
    sources.is_listed(missing, design, pin)
      or any path in ends.paths { are_connected(design.wiring, pin, path[path.size - 1]) }
  } by {
    net.connection_is_reflexive(design.wiring, pin)
    prove nets.all[nets.number_of(pin)].has(pin)
  }

  stops = of_kind(:dead_end, take ends.paths)
  unfed = missing.unfed_loads.map(load => Problem { kind: :no_supply, path: [load] })
  undriven = missing.undriven_inputs.map(input => Problem { kind: :no_output, path: [input] })
  unfed + undriven + stops
}

// This moves the paths, which `map` would copy.
fn of_kind(kind: Kind, take paths: List<List<Pin>>) -> List<Problem> {
  claim result == (old paths).map(path => Problem { kind, path })

  var problems = List<Problem>()
  for path in take paths { problems.push(Problem { kind, path }) }
  problems
}
