// Works out everything that's wrong with a design.
part soundness

import ./design { Design }
import ./missing_wires
import ./net { Net, Nets, are_connected, is_chain }
import ./outputs
import ./pairs
import ./power
import ./rules
import ./signals
import ./volts
import ./wiring { Pin }

// These are in order of harm. A fault is sure to be wrong, while the rest may be unfinished work.
pub table Kind  | title: Str      | is_fault: Bool {
  short         | "Short"         | true
  wrong_power   | "Wrong power"   | true
  outputs_clash | "Outputs clash" | true
  crossed_pair  | "Crossed pair"  | true
  wrong_signal  | "Wrong signal"  | true
  pin_counts    | "Plugs differ"  | true
  split_pair    | "Split pair"    | true
  no_supply     | "No supply"     | false
  no_output     | "No output"     | false
  dead_end      | "Dead end"      | false
}

// `path` leads from where the trouble starts to where it shows.
pub data Problem { kind: Kind, path: List<Pin> }

// Whether an unbroken path leads between these pins, or between supply pins that stand for them.
spec fn is_flagged(problems: [Problem], design: Design, kind: Kind, from: Pin, to: Pin) -> Bool {
  any problem in problems {
    path = problem.path
    problem.kind == kind
      and path.size > 0
      and is_chain(design.wiring, path, path[0], path[path.size - 1])
      and rules.stands_for(design, path[0], from)
      and rules.stands_for(design, path[path.size - 1], to)
  }
}

// Whether this problem's path is unbroken, and ends at this pin.
spec fn ends_at(design: Design, problem: Problem, to: Pin) -> Bool {
  problem.path.size > 0 and is_chain(design.wiring, problem.path, problem.path[0], to)
}

spec fn has_dead_end_at(problems: [Problem], design: Design, pin: Pin) -> Bool {
  any problem in problems { problem.kind is :dead_end and ends_at(design, problem, pin) }
}

// One flag will do for a chain, however many of its outputs clash.
spec fn flags_clash(problems: [Problem], design: Design, a: Pin, b: Pin) -> Bool {
  if rules.is_clash(design, a, b) {
    any problem in problems {
      problem.kind is :outputs_clash
        and rules.shows_clash(design, problem.path)
        and are_connected(design.wiring, problem.path[0], a)
    }
  }
}

// Wherever a chain stops short or a pin lacks its wire, that's flagged. A label that reaches no
// other is flagged itself, unless its chain stops short.
spec fn flags_dead_end(problems: [Problem], design: Design, pin: Pin) -> Bool {
  has_no_stop = every end: Pin {
    not (are_connected(design.wiring, pin, end) and rules.stops_short(design, end))
  }

  is_end = rules.stops_short(design, pin) or rules.lacks_its_wire(design, pin)
  if is_end or (rules.goes_nowhere(design, pin) and has_no_stop) {
    has_dead_end_at(problems, design, pin)
  }
}

// Whether this problem leads from one label to another that disagrees, and is called a crossed pair
// exactly if it's one.
spec fn is_signal_fault(design: Design, problem: Problem) -> Bool {
  if problem.path.is_empty() { return false }
  (from, to) = (problem.path[0], problem.path[problem.path.size - 1])
  is_chain(design.wiring, problem.path, from, to)
    and rules.disagree(design, from, to)
    and problem.kind
      == if rules.is_crossed(design, from, to) { :crossed_pair } else { :wrong_signal }
}

// Of two connected labels that disagree, at least one is flagged, and as a crossed pair if they're
// one.
spec fn flags_disagreement(problems: [Problem], design: Design, a: Pin, b: Pin) -> Bool {
  if rules.disagree(design, a, b) {
    any problem in problems {
      is_signal_fault(design, problem)
        and (ends_at(design, problem, a) or ends_at(design, problem, b))
        and (problem.kind is :crossed_pair or not rules.is_crossed(design, a, b))
    }
  }
}

// One flag will do for two legs that are marked as a pair at several connectors.
spec fn flags_split(problems: [Problem], design: Design, pin: Pin, partner: Pin) -> Bool {
  if rules.is_split(design, pin, partner) {
    any problem in problems {
      problem.kind is :split_pair
        and rules.shows_split(design, problem.path)
        and rules.starts_on_legs(design, problem.path, pin, partner)
    }
  }
}

// A load that no supply reaches is flagged for that, or for a dead end.
spec fn flags_unfed_load(problems: [Problem], design: Design, pin: Pin) -> Bool {
  if rules.carries(design, pin, :load) and not rules.carries(design, pin, :supply) {
    any problem in problems {
      problem.kind is :no_supply | :dead_end
        and problem.path.size > 0
        and are_connected(design.wiring, pin, problem.path[problem.path.size - 1])
    }
  }
}

// So is an input that nothing drives, for having no output or for a dead end.
spec fn flags_undriven_input(problems: [Problem], design: Design, pin: Pin) -> Bool {
  if rules.lacks_an_output(design, pin) {
    any problem in problems {
      problem.kind is :no_output | :dead_end
        and problem.path.size > 0
        and are_connected(design.wiring, pin, problem.path[problem.path.size - 1])
    }
  }
}

// Whether the path is unbroken, and what the problem says of its two ends is true.
spec fn is_real(design: Design, problem: Problem) -> Bool {
  if problem.path.is_empty() { return false }
  (from, to) = (problem.path[0], problem.path[problem.path.size - 1])
  is_chain(design.wiring, problem.path, from, to) and match problem.kind {
    :short => rules.is_short(design, from, to)
    :wrong_power => rules.is_wrong_power(design, from, to)
    :outputs_clash => rules.shows_clash(design, problem.path)
    :crossed_pair | :wrong_signal => is_signal_fault(design, problem)
    :pin_counts => rules.has_smaller_mate(design, from.connector)
      and design.wiring.mates.get(from.connector) == to.connector
    :split_pair => rules.shows_split(design, problem.path)
    :no_supply => rules.carries(design, to, :load) and not rules.carries(design, to, :supply)
    :no_output => design.labels.get(to)?.role is some(:input) and rules.lacks_an_output(design, to)
    :dead_end => rules.stops_short(design, to)
      or rules.lacks_its_wire(design, to)
      or rules.goes_nowhere(design, to)
  }
}

// Returns the problems, the worst first.
pub fn find(design: Design) -> List<Problem> {
  // Wherever differently named supplies are connected, a short names both, with an unbroken path.
  claim every a, first in design.labels {
    every b, second in design.labels {
      are_supplies = first.role is :supply and second.role is :supply
      if are_supplies and first.name != second.name and are_connected(design.wiring, a, b) {
        is_flagged(result, design, :short, a, b) or is_flagged(result, design, :short, b, a)
      }
    }
  }

  // Power never reaches a signal, a spare or a load that it may not feed without a flag.
  claim every a, source in design.labels {
    every b, target in design.labels {
      is_wrong = target.role is :output | :signal | :input | :spare
        or (target.role is :load and not rules.may_feed(source.name, target.name))
      if source.role is :supply and is_wrong and are_connected(design.wiring, a, b) {
        is_flagged(result, design, :wrong_power, a, b)
      }
    }
  }

  // Wherever connected outputs clash, their chain is flagged, with an unbroken path between two
  // that do.
  claim every a: Pin {
    every b: Pin { flags_clash(result, design, a, b) }
  }

  // Crossed pairs are flagged, and so are any other labels that disagree.
  claim every a: Pin {
    every b: Pin { flags_disagreement(result, design, a, b) }
  }

  // Every pair whose legs are separated is flagged.
  claim every pin, partner in design.partners { flags_split(result, design, pin, partner) }

  // Every dead end is flagged.
  claim every pin: Pin { flags_dead_end(result, design, pin) }

  claim every pin, _ in design.labels { flags_unfed_load(result, design, pin) }
  claim every pin, _ in design.labels { flags_undriven_input(result, design, pin) }

  // Nothing is flagged that isn't so.
  claim every problem in result { is_real(design, problem) }

  prove every a: Pin {
    every b: Pin {
      if are_connected(design.wiring, a, b) { are_connected(design.wiring, b, a) }
    }
  } by {
    net.connection_is_mutual(design.wiring, a, b)
  }

  nets = design.nets()
  faults = power.faults(design, nets).sorted_by(fault => design.place_of_pin(fault.supply))
  var problems = faults.map(fault => Problem {
    kind: if design.labels[fault.reached].role is :supply { :short } else { :wrong_power },
    path: fault.path,
  })

  prove every a: Pin {
    every b, label in design.labels {
      kind: Kind = if label.role is :supply { :short } else { :wrong_power }
      if power.is_fault(design, a, b) { is_flagged(problems, design, kind, a, b) }
    }
  } by {
    prove power.is_listed(faults, design, a, b)
  }

  problems.append(other_problems(design, nets))
  problems.sort_by(problem => Int(problem.kind))
  problems
}

fn other_problems(design: Design, nets: Nets) -> List<Problem> {
  proved require design.has_nets(nets)
  claim every pin: Pin { flags_dead_end(result, design, pin) }
  claim every a: Pin {
    every b: Pin { flags_disagreement(result, design, a, b) }
  }

  claim every a: Pin {
    every b: Pin { flags_clash(result, design, a, b) }
  }

  claim every pin, partner in design.partners { flags_split(result, design, pin, partner) }
  claim every pin, _ in design.labels { flags_unfed_load(result, design, pin) }
  claim every pin, _ in design.labels { flags_undriven_input(result, design, pin) }
  claim every problem in result { is_real(design, problem) }

  clashes = outputs.clashes(design, nets)
  clashing = outputs.clashing_nets(design, nets, clashes)
  var problems = signals.faults(design, nets, clashing).map(fault => Problem {
    kind: if fault.is_crossed { :crossed_pair } else { :wrong_signal },
    path: fault.path,
  })

  problems.append(clashes.map(path => Problem { kind: :outputs_clash, path }))
  problems.append(unequal_plugs(design))
  problems.append(pairs.separations(design, nets).map(path => Problem { kind: :split_pair, path }))
  problems.append(all_loose_ends(design, nets))
  problems
}

fn unequal_plugs(design: Design) -> List<Problem> {
  claim every problem in result { is_real(design, problem) }

  counts = design.wiring.pin_counts
  design.plugs().filter_map(plug => {
    socket = try design.wiring.mates.get(plug)
    if counts[plug] <= counts[socket] { return none }
    path: List<Pin> = [Pin { connector: plug, number: 1 }, Pin { connector: socket, number: 1 }]
    Problem { kind: :pin_counts, path }
  })
}

fn all_loose_ends(design: Design, nets: Nets) -> List<Problem> {
  proved require design.has_nets(nets)
  claim every pin: Pin { flags_dead_end(result, design, pin) }

  claim every pin, _ in design.labels { flags_unfed_load(result, design, pin) }
  claim every pin, _ in design.labels { flags_undriven_input(result, design, pin) }
  claim every problem in result { is_real(design, problem) }

  proof net.every_pin_is_in_a_net(design.wiring, nets)
  prove every pin: Pin {
    if rules.stops_short(design, pin) or design.labels.has(pin) { design.wiring.has_pin(pin) }
  }

  unwired = missing_wires.unwired_pins(design)
  var found = List<Problem>()
  for at, traced in nets.all {
    invariant every done in nets.all[..at] {
      every pin: Pin { not done.has(pin) or flags_dead_end(found, design, pin) }
    }

    invariant every done in nets.all[..at] {
      every pin: Pin { not done.has(pin) or flags_unfed_load(found, design, pin) }
    }

    invariant every done in nets.all[..at] {
      every pin: Pin {
        not done.has(pin) or flags_undriven_input(found, design, pin)
      }
    }

    invariant every problem in found { is_real(design, problem) }

    found.append(loose_ends(design, unwired, traced))
  }

  // A net needn't start at the input that's named for it, so those flags aren't yet in order.
  found.sort_by(problem => if problem.kind is :no_output {
    design.place_of_pin(problem.start())
  } else {
    ((0, 0), 0)
  })

  found
}

// Finds where a net stops short or lacks a wire, or else whether it lacks a second end, a supply or
// an output.
fn loose_ends(design: Design, unwired: Set<Pin>, traced: Net) -> List<Problem> {
  proved require net.is_traced(traced, design.wiring), design.starts_at_source(traced)
  proved require every pin: Pin { unwired.has(pin) == rules.lacks_its_wire(design, pin) }
  claim every pin: Pin { not traced.has(pin) or flags_dead_end(result, design, pin) }
  claim every pin: Pin { not traced.has(pin) or flags_unfed_load(result, design, pin) }
  claim every pin: Pin {
    not traced.has(pin) or flags_undriven_input(result, design, pin)
  }

  claim every problem in result { is_real(design, problem) }

  proof rules.start_tells_what_is_carried(design, traced)
  proof net.members_are_connected(design.wiring, traced)
  role = design.labels.get(traced.start)?.role
  is_live = role is not none and role is not some(:spare)
  pins = traced.pins()
  ends = pins.filter(pin => unwired.has(pin) or is_dead_end(design, pin, is_live))
  if not ends.is_empty() {
    flags = ends.map(end => Problem {
      kind: :dead_end,
      path: if unwired.has(end) { [end] } else { path_ending_at(design, traced, end) },
    })

    prove flags[0].kind is :dead_end and traced.has(flags[0].path[flags[0].path.size - 1])
    prove every at, flag in flags {
      ends_at(design, flag, ends[at])
        and (rules.stops_short(design, ends[at]) or rules.lacks_its_wire(design, ends[at]))
        and flag.kind is :dead_end
    }

    prove every flag in flags { is_real(design, flag) }
    return flags
  }

  prove traced.has(traced.start)
  prove is_chain(design.wiring, [traced.start], traced.start, traced.start)

  if is_live and pins.all(pin => pin == traced.start or not design.labels.has(pin)) {
    prove rules.goes_nowhere(design, traced.start)
    return [Problem { kind: :dead_end, path: [traced.start] }]
  }

  missing_sources(design, traced)
}

fn missing_sources(design: Design, traced: Net) -> List<Problem> {
  proved require net.is_traced(traced, design.wiring), design.starts_at_source(traced)
  claim every pin: Pin { not traced.has(pin) or flags_unfed_load(result, design, pin) }
  claim every pin: Pin {
    not traced.has(pin) or flags_undriven_input(result, design, pin)
  }

  claim every problem in result { is_real(design, problem) }

  proof net.members_are_connected(design.wiring, traced)
  prove traced.has(traced.start)
  var found = List<Problem>()
  if design.labels.get(traced.start)?.role is some(:load) {
    found.push(Problem { kind: :no_supply, path: [traced.start] })
  }

  if undriven_input(design, traced) is some(input) {
    found.push(Problem { kind: :no_output, path: [input] })
  }

  found
}

// The net's first input in the tables, if it has no output, signal or supply.
fn undriven_input(design: Design, traced: Net) -> Pin? {
  proved require net.is_traced(traced, design.wiring)
  claim every pin: Pin {
    if traced.has(pin) { (result is not none) == rules.lacks_an_output(design, pin) }
  }

  claim if result is some(input) {
    traced.has(input) and design.labels.get(input)?.role is some(:input)
  }

  proof net.members_are_connected(design.wiring, traced)
  pins = traced.pins()
  if pins.any(pin => design.labels.get(pin)?.role is some(:output | :signal | :supply)) {
    return none
  }

  inputs = pins.filter(pin => design.labels.get(pin)?.role is some(:input))
  inputs.min_by(pin => design.place_of_pin(pin))
}

// A chain may stop at a labeled pin. One that carries nothing may also stop at an open plug, as
// every wire of a loose cable does, but not run into a mated contact with nothing behind it.
fn is_dead_end(design: Design, pin: Pin, is_live: Bool) -> Bool {
  claim if is_live == rules.is_live(design, pin) { result == rules.stops_short(design, pin) }

  if design.labels.has(pin) { return false }
  is_wired = not design.wiring.wired_to(pin).is_empty()
  opposite = design.wiring.contact(pin) else return is_wired and is_live
  not is_wired and (is_live or not design.wiring.wired_to(opposite).is_empty())
}

// A net may start at its dead end, and then the path comes from its far end.
fn path_ending_at(design: Design, traced: Net, end: Pin) -> List<Pin> {
  proved require net.follows(traced.visits, design.wiring), traced.has(end)
  claim result.size > 0 and is_chain(design.wiring, result, result[0], end)

  proof net.paths_are_chains(design.wiring, traced)
  if end != traced.start { return traced.path_to(end) }
  traced.path_to(traced.visits[traced.visits.size - 1].pin).reversed()
}

pub fn Problem.start(self) -> Pin { @path[0] }
pub fn Problem.end(self) -> Pin { @path[@path.size - 1] }
