// Works out everything that's wrong with a design.
part soundness

import ./design { Design, Label }
import ./matching
import ./missing_wires
import ./net { Net, Nets, are_connected, is_chain }
import ./outputs
import ./pairs
import ./power
import ./rules
import ./volts
import ./wiring { ConnectorId, Pin }

// These are in order of harm. A fault is sure to be wrong, while the rest may be unfinished work.
pub table Kind  | title: Str      | is_fault: Bool {
  short         | "Short"         | true
  wrong_power   | "Wrong power"   | true
  outputs_clash | "Outputs clash" | true
  crossed_pair  | "Crossed pair"  | true
  wrong_signal  | "Wrong signal"  | true
  pin_counts    | "Plugs differ"  | true
  split_pair    | "Split pair"    | true
  no_supply     | "No supply"     | false
  no_output     | "No output"     | false
  dead_end      | "Dead end"      | false
}

// `path` leads from where the trouble starts to where it shows.
pub data Problem { kind: Kind, path: List<Pin> }

// Whether an unbroken path leads between these pins, or between supply pins that stand for them.
spec fn is_flagged(problems: [Problem], design: Design, kind: Kind, from: Pin, to: Pin) -> Bool {
  any problem in problems {
    path = problem.path
    problem.kind == kind
      and path.size > 0
      and is_chain(design.wiring, path, path[0], path[path.size - 1])
      and rules.stands_for(design, path[0], from)
      and rules.stands_for(design, path[path.size - 1], to)
  }
}

// Whether this problem's path is unbroken, and ends at this pin.
spec fn ends_at(design: Design, problem: Problem, to: Pin) -> Bool {
  problem.path.size > 0 and is_chain(design.wiring, problem.path, problem.path[0], to)
}

spec fn has_dead_end_at(problems: [Problem], design: Design, pin: Pin) -> Bool {
  any problem in problems { problem.kind is :dead_end and ends_at(design, problem, pin) }
}

// One flag will do for a chain, however many of its outputs clash.
spec fn flags_clash(problems: [Problem], design: Design, a: Pin, b: Pin) -> Bool {
  if rules.is_clash(design, a, b) {
    any problem in problems {
      problem.kind is :outputs_clash
        and rules.shows_clash(design, problem.path)
        and are_connected(design.wiring, problem.path[0], a)
    }
  }
}

// Wherever a chain stops short or a pin lacks its wire, that's flagged. A label that reaches no
// other is flagged itself, unless its chain stops short.
spec fn flags_dead_end(problems: [Problem], design: Design, pin: Pin) -> Bool {
  has_no_stop = every end: Pin {
    not (are_connected(design.wiring, pin, end) and rules.stops_short(design, end))
  }

  is_end = rules.stops_short(design, pin) or rules.lacks_its_wire(design, pin)
  if is_end or (rules.goes_nowhere(design, pin) and has_no_stop) {
    has_dead_end_at(problems, design, pin)
  }
}

// Whether this problem leads from one label to another that disagrees, and is called a crossed pair
// exactly if it's one.
spec fn is_signal_fault(design: Design, problem: Problem) -> Bool {
  if problem.path.is_empty() { return false }
  (from, to) = (problem.path[0], problem.path[problem.path.size - 1])
  is_chain(design.wiring, problem.path, from, to)
    and rules.disagree(design, from, to)
    and problem.kind
      == if rules.is_crossed(design, from, to) { :crossed_pair } else { :wrong_signal }
}

// Of two connected labels that disagree, at least one is flagged, and as a crossed pair if they're
// one.
spec fn flags_disagreement(problems: [Problem], design: Design, a: Pin, b: Pin) -> Bool {
  if rules.disagree(design, a, b) {
    any problem in problems {
      is_signal_fault(design, problem)
        and (ends_at(design, problem, a) or ends_at(design, problem, b))
        and (problem.kind is :crossed_pair or not rules.is_crossed(design, a, b))
    }
  }
}

// One flag will do for two legs that are marked as a pair at several connectors.
spec fn flags_split(problems: [Problem], design: Design, pin: Pin, partner: Pin) -> Bool {
  if rules.is_split(design, pin, partner) {
    any problem in problems {
      problem.kind is :split_pair
        and rules.shows_split(design, problem.path)
        and rules.starts_on_legs(design, problem.path, pin, partner)
    }
  }
}

// A load that no supply reaches is flagged for that, or for a dead end.
spec fn flags_unfed_load(problems: [Problem], design: Design, pin: Pin) -> Bool {
  if rules.carries(design, pin, :load) and not rules.carries(design, pin, :supply) {
    any problem in problems {
      problem.kind is :no_supply | :dead_end
        and problem.path.size > 0
        and are_connected(design.wiring, pin, problem.path[problem.path.size - 1])
    }
  }
}

// So is an input that nothing drives, for having no output or for a dead end.
spec fn flags_undriven_input(problems: [Problem], design: Design, pin: Pin) -> Bool {
  if rules.lacks_an_output(design, pin) {
    any problem in problems {
      problem.kind is :no_output | :dead_end
        and problem.path.size > 0
        and are_connected(design.wiring, pin, problem.path[problem.path.size - 1])
    }
  }
}

// Whether the path is unbroken, and what the problem says of its two ends is true.
spec fn is_real(design: Design, problem: Problem) -> Bool {
  if problem.path.is_empty() { return false }
  (from, to) = (problem.path[0], problem.path[problem.path.size - 1])
  is_chain(design.wiring, problem.path, from, to) and match problem.kind {
    :short => rules.is_short(design, from, to)
    :wrong_power => rules.is_wrong_power(design, from, to)
    :outputs_clash => rules.shows_clash(design, problem.path)
    :crossed_pair | :wrong_signal => is_signal_fault(design, problem)
    :pin_counts => rules.has_smaller_mate(design, from.connector)
      and design.wiring.mates.get(from.connector) == to.connector
    :split_pair => rules.shows_split(design, problem.path)
    :no_supply => rules.carries(design, to, :load) and not rules.carries(design, to, :supply)
    :no_output => design.labels.get(to)?.role is some(:input) and rules.lacks_an_output(design, to)
    :dead_end => rules.stops_short(design, to)
      or rules.lacks_its_wire(design, to)
      or rules.goes_nowhere(design, to)
  }
}

// Returns the problems, the worst first.
pub fn find(design: Design) -> List<Problem> {
  // Wherever differently named supplies are connected, a short names both, with an unbroken path.
  claim every a, first in design.labels {
    every b, second in design.labels {
      are_supplies = first.role is :supply and second.role is :supply
      if are_supplies and first.name != second.name and are_connected(design.wiring, a, b) {
        is_flagged(result, design, :short, a, b) or is_flagged(result, design, :short, b, a)
      }
    }
  }

  // Power never reaches a signal, a spare or a load that it may not feed without a flag.
  claim every a, source in design.labels {
    every b, target in design.labels {
      is_wrong = target.role is :output | :signal | :input | :spare
        or (target.role is :load and not rules.may_feed(source.name, target.name))
      if source.role is :supply and is_wrong and are_connected(design.wiring, a, b) {
        is_flagged(result, design, :wrong_power, a, b)
      }
    }
  }

  // Wherever connected outputs clash, their chain is flagged, with an unbroken path between two
  // that do.
  claim every a: Pin {
    every b: Pin { flags_clash(result, design, a, b) }
  }

  // Crossed pairs are flagged, and so are any other labels that disagree.
  claim every a: Pin {
    every b: Pin { flags_disagreement(result, design, a, b) }
  }

  // Every pair whose legs are separated is flagged.
  claim every pin, partner in design.partners { flags_split(result, design, pin, partner) }

  // Every dead end is flagged.
  claim every pin: Pin { flags_dead_end(result, design, pin) }

  claim every pin, _ in design.labels { flags_unfed_load(result, design, pin) }
  claim every pin, _ in design.labels { flags_undriven_input(result, design, pin) }

  // Nothing is flagged that isn't so.
  claim every problem in result { is_real(design, problem) }

  prove every a: Pin {
    every b: Pin {
      if are_connected(design.wiring, a, b) { are_connected(design.wiring, b, a) }
    }
  } by {
    net.connection_is_mutual(design.wiring, a, b)
  }

  nets = design.nets()
  faults = power.faults(design, nets).sorted_by(fault => design.place_of_pin(fault.supply))
  var problems = faults.map(fault => Problem {
    kind: if design.labels[fault.reached].role is :supply { :short } else { :wrong_power },
    path: fault.path,
  })

  prove every a: Pin {
    every b, label in design.labels {
      kind: Kind = if label.role is :supply { :short } else { :wrong_power }
      if power.is_fault(design, a, b) { is_flagged(problems, design, kind, a, b) }
    }
  } by {
    prove power.is_listed(faults, design, a, b)
  }

  problems.append(other_problems(design, nets))
  problems.sort_by(problem => Int(problem.kind))
  problems
}

fn other_problems(design: Design, nets: Nets) -> List<Problem> {
  proved require design.has_nets(nets)
  claim every pin: Pin { flags_dead_end(result, design, pin) }
  claim every a: Pin {
    every b: Pin { flags_disagreement(result, design, a, b) }
  }

  claim every a: Pin {
    every b: Pin { flags_clash(result, design, a, b) }
  }

  claim every pin, partner in design.partners { flags_split(result, design, pin, partner) }
  claim every pin, _ in design.labels { flags_unfed_load(result, design, pin) }
  claim every pin, _ in design.labels { flags_undriven_input(result, design, pin) }
  claim every problem in result { is_real(design, problem) }

  clashes = outputs.clashes(design, nets)
  clashing = outputs.clashing_nets(design, nets, clashes)
  var problems = all_wrong_signals(design, nets, clashing)
  problems.append(clashes.map(path => Problem { kind: :outputs_clash, path }))
  problems.append(unequal_plugs(design))
  problems.append(pairs.separations(design, nets).map(path => Problem { kind: :split_pair, path }))
  problems.append(all_loose_ends(design, nets))
  problems
}

fn unequal_plugs(design: Design) -> List<Problem> {
  claim every problem in result { is_real(design, problem) }

  counts = design.wiring.pin_counts
  design.plugs().filter_map(plug => {
    socket = try design.wiring.mates.get(plug)
    if counts[plug] <= counts[socket] { return none }
    path: List<Pin> = [Pin { connector: plug, number: 1 }, Pin { connector: socket, number: 1 }]
    Problem { kind: :pin_counts, path }
  })
}

fn all_wrong_signals(design: Design, nets: Nets, clashing: Set<Size>) -> List<Problem> {
  proved require design.has_nets(nets), outputs.are_clashing(clashing, design, nets)
  claim every problem in result { is_signal_fault(design, problem) }
  claim every a: Pin {
    every b: Pin { flags_disagreement(result, design, a, b) }
  }

  proof net.every_pin_is_in_a_net(design.wiring, nets)
  index = index_of(design.labels, nets)
  var found = List<Problem>()
  for at, traced in nets.all {
    invariant every problem in found { is_signal_fault(design, problem) }
    invariant every done in nets.all[..at] {
      every a: Pin {
        every b: Pin { not done.has(a) or flags_disagreement(found, design, a, b) }
      }
    }

    found.append(wrong_signals(design, nets, index, clashing, traced))
  }

  found
}

// The outputs, signals and inputs, by connector and by each name that their line may have, and then
// by the number of their net.
type LabelIndex = Map<(ConnectorId, Text), Map<Size, List<Pin>>>

spec fn is_index_of(index: LabelIndex, labels: Map<Pin, Label>, nets: Nets) -> Bool {
  (every pin, label in labels { is_filed(index, nets, pin, label) })
    and has_only_labeled(index, labels, nets)
}

spec fn is_filed(index: LabelIndex, nets: Nets, pin: Pin, label: Label) -> Bool {
  every name: Text {
    if rules.suits_line(label, name) { is_under(index, nets, pin, name) }
  }
}

spec fn is_under(index: LabelIndex, nets: Nets, pin: Pin, name: Text) -> Bool {
  nets.has(pin)
    and index.get((pin.connector, name)) is some(by_net)
    and by_net.get(nets.number_of(pin)) is some(pins)
    and pins.has(pin)
}

spec fn has_only_labeled(index: LabelIndex, labels: Map<Pin, Label>, nets: Nets) -> Bool {
  every key, by_net in index {
    every number, pins in by_net {
      every pin in pins {
        pin.connector == key.0
          and labels.has(pin)
          and nets.has(pin)
          and nets.number_of(pin) == number
      }
    }
  }
}

fn index_of(labels: Map<Pin, Label>, nets: Nets) -> LabelIndex {
  proved require every pin, _ in labels { nets.has(pin) }
  claim is_index_of(result, labels, nets)

  var index = LabelIndex()
  for pin, label in labels {
    invariant has_only_labeled(index, labels, nets)
    invariant every done, held in labels { _rest.has(done) or is_filed(index, nets, done, held) }

    spec before = index
    names = matching.line_names(label)
    for at, name in names {
      invariant has_only_labeled(index, labels, nets)
      invariant every done in names[..at] { is_under(index, nets, pin, done) }
      invariant every other: Pin {
        every filed: Text {
          if is_under(before, nets, other, filed) { is_under(index, nets, other, filed) }
        }
      }

      edit by_net = index.get_or_insert((pin.connector, name), Map())
      by_net.get_or_insert(nets.number_of(pin), []).push(pin)
    }
  }

  index
}

// Finds the labels that disagree with one that's taken as right.
fn wrong_signals(
  design: Design,
  nets: Nets,
  index: LabelIndex,
  clashing: Set<Size>,
  traced: Net,
) -> List<Problem> {
  proved require design.has_nets(nets), is_index_of(index, design.labels, nets)
  proved require outputs.are_clashing(clashing, design, nets)
  proved require net.is_traced(traced, design.wiring), design.starts_at_source(traced)
  claim every problem in result { is_signal_fault(design, problem) }
  claim every a: Pin {
    every b: Pin {
      not traced.has(a) or flags_disagreement(result, design, a, b)
    }
  }

  proof rules.start_tells_what_is_carried(design, traced)
  proof net.members_are_connected(design.wiring, traced)
  role = design.labels.get(traced.start)?.role else return []

  // In a net that has a supply, those are already flagged as power faults. One whose outputs clash
  // waits until that's mended.
  if role is :supply or clashing.has(nets.number_of(traced.start)) { return [] }

  labeled_pins = traced.pins().filter(pin => design.labels.has(pin))
  prove every a in labeled_pins {
    every b in labeled_pins {
      rules.disagree(design, a, b) == rules.are_at_odds(design.labels[a], design.labels[b])
    }
  } by {
    prove not rules.carries(design, a, :supply) and not rules.carries_clash(design, traced.start)
    net.connected_pins_are_alike(design.wiring, traced.start, a)
  }

  right = taken_as_right(design, labeled_pins)
  var flags = List<Problem>(), crossings = Crossings(), leg: Net? = none
  for at, to in labeled_pins {
    invariant every flag in flags { is_signal_fault(design, flag) }
    invariant every done in labeled_pins[..at] {
      right.has(design.labels[done]) or any flag in flags { is_flag_for(design, right, flag, done) }
    }

    invariant are_crossings(crossings, design, traced, right) and is_leg(leg, design)

    witness = first_to_disagree(right, design.labels[to]) else continue
    crossed_with = crossing_at(design, nets, index, traced, right, edit crossings, to)
    flags.push(signal_fault(design, traced, right, edit leg, crossed_with, witness, to))
  }

  prove every a: Pin {
    every b: Pin { not traced.has(a) or flags_disagreement(flags, design, a, b) }
  } by {
    if traced.has(a) and rules.disagree(design, a, b) {
      rules.crossing_is_mutual(design, a, b)
      rules.crossing_is_mutual(design, b, a)
      prove labeled_pins.has(a) and labeled_pins.has(b) and rules.disagree(design, b, a)
      (first, second) = (design.labels[a], design.labels[b])
      prove first != second and not (right.has(first) and right.has(second))
      is_at_b = not right.has(second) and is_told_from(first, second, right)
      prove is_at_b or (not right.has(first) and is_told_from(second, first, right))
      prove any flag in flags {
        is_flag_for(design, right, flag, if is_at_b { b } else { a })
      }
    }
  }

  flags
}

// Whether this flag ends at `to`, and is a crossed pair if one is to be reported there.
spec fn is_flag_for(design: Design, right: RightLabels, flag: Problem, to: Pin) -> Bool {
  ends_at(design, flag, to) and every from, sent in design.labels {
    is_told = design.labels.get(to) is some(arrived) and is_told_from(sent, arrived, right)
    if is_told and rules.disagree(design, from, to) and rules.is_crossed(design, from, to) {
      flag.kind is :crossed_pair
    }
  }
}

// Some labels that agree with each other, each with the first pin that has it.
type RightLabels = Map<Label, Pin>

// Whether they're labels of these pins, and every other label of those disagrees with one of them.
spec fn are_right_for(right: RightLabels, design: Design, pins: [Pin]) -> Bool {
  (every label, pin in right { pins.has(pin) and design.labels.get(pin) == label })
    and (every first, _ in right {
      every second, _ in right { first == second or not rules.are_at_odds(first, second) }
    })
    and every pin in pins {
      design.labels.get(pin) is some(label)
        and (right.has(label) or any other, _ in right { rules.are_at_odds(other, label) })
    }
}

// Takes each label in turn, unless it disagrees with an earlier one that was taken. The first alone
// won't do, since two loads may both fit its range, and yet not each other.
fn taken_as_right(design: Design, pins: [Pin]) -> RightLabels {
  claim are_right_for(result, design, pins)

  var right = RightLabels()
  for at, pin in pins {
    invariant are_right_for(right, design, pins[..at])

    label = design.labels[pin]
    if first_to_disagree(right, label) is none { _ = right.get_or_insert(label, pin) }
  }

  right
}

fn first_to_disagree(right: RightLabels, label: Label) -> Pin? {
  claim match result {
    some(witness) => any other, pin in right { pin == witness and rules.are_at_odds(other, label) }
    none => right.has(label) or every other, _ in right { not rules.are_at_odds(other, label) }
  }

  if right.has(label) { return none }
  for other, pin in right {
    if matching.disagree(other, label) { return pin }
  }

  none
}

// Whether `from` is on this net, and a crossed pair is to be reported from there to `to`.
spec fn is_crossing(design: Design, traced: Net, right: RightLabels, from: Pin, to: Pin) -> Bool {
  traced.has(from)
    and design.labels.get(from) is some(sent)
    and design.labels.get(to) is some(arrived)
    and is_told_from(sent, arrived, right)
    and rules.are_at_odds(sent, arrived)
    and rules.is_crossed(design, from, to)
}

// Whether `found` is such a pin, or there's none.
spec fn is_crossing_at(
  design: Design,
  traced: Net,
  right: RightLabels,
  found: Pin?,
  to: Pin,
) -> Bool {
  match found {
    some(from) => is_crossing(design, traced, right, from, to)
    none => every from: Pin { not is_crossing(design, traced, right, from, to) }
  }
}

// What has been found so far on one net. Pins of one connector that have one label, as those of a
// ground plane do, are crossed with the same pin.
type Crossings = Map<(ConnectorId, Label), Pin?>

spec fn are_crossings(
  crossings: Crossings,
  design: Design,
  traced: Net,
  right: RightLabels,
) -> Bool {
  every to, label in design.labels {
    if crossings.has((to.connector, label)) {
      is_crossing_at(design, traced, right, crossings[(to.connector, label)], to)
    }
  }
}

// The first pin of the net that `to` is crossed with.
fn crossing_at(
  design: Design,
  nets: Nets,
  index: LabelIndex,
  traced: Net,
  right: RightLabels,
  edit crossings: Crossings,
  to: Pin,
) -> Pin? {
  proved require design.has_nets(nets), is_index_of(index, design.labels, nets)
  proved require are_crossings(crossings, design, traced, right), design.labels.has(to)
  claim are_crossings(crossings, design, traced, right)
  claim is_crossing_at(design, traced, right, result, to)

  arrived = design.labels[to]
  if crossings.get((to.connector, arrived)) is some(known) { return known }

  found = traced.pins().first_where(from => {
    design.labels.get(from) is some(sent)
      and is_told_from(sent, arrived, right)
      and have_changed_places(design, nets, index, from, to)
      and matching.disagree(sent, arrived)
  })

  prove is_crossing_at(design, traced, right, found, to)
  prove every twin, label in design.labels {
    if twin.connector == to.connector and label == arrived {
      is_crossing_at(design, traced, right, found, twin)
    }
  } by {
    prove every from: Pin {
      rules.is_crossed(design, from, twin) == rules.is_crossed(design, from, to)
    }
  }

  crossings[(to.connector, arrived)] = found
  found
}

// Flags `to`, whose label disagrees with the one at `witness`. If it's crossed with another pin,
// the path comes from there, since the witness may be on a different branch.
fn signal_fault(
  design: Design,
  traced: Net,
  right: RightLabels,
  edit leg: Net?,
  crossed_with: Pin?,
  witness: Pin,
  to: Pin,
) -> Problem {
  proved require net.is_traced(traced, design.wiring), traced.has(witness), is_leg(leg, design)
  proved require rules.disagree(design, witness, to), right.has(design.labels[witness])
  proved require is_crossing_at(design, traced, right, crossed_with, to)
  claim is_signal_fault(design, result) and is_flag_for(design, right, result, to)
  claim is_leg(leg, design)

  proof net.members_are_connected(design.wiring, traced)
  if crossed_with is some(from) {
    return Problem { kind: :crossed_pair, path: path_between(design, traced, edit leg, from, to) }
  }

  Problem { kind: :wrong_signal, path: path_between(design, traced, edit leg, witness, to) }
}

spec fn is_leg(leg: Net?, design: Design) -> Bool {
  if leg is some(last) { net.is_traced(last, design.wiring) }
}

// `leg` keeps the last search that was made here, since many paths in a row start at one pin.
fn path_between(design: Design, traced: Net, edit leg: Net?, from: Pin, to: Pin) -> List<Pin> {
  proved require net.is_traced(traced, design.wiring), are_connected(design.wiring, from, to)
  proved require is_leg(leg, design)
  claim is_chain(design.wiring, result, from, to) and is_leg(leg, design)

  if from == traced.start { return traced.path_to(to) }

  if leg?.start != from { leg = Net.of(design.wiring, from) }
  some(last) = leg else panic("it was just traced")
  proof net.path_is_a_chain(design.wiring, last, to)
  last.path_to(to)
}

// Whether a crossing of these labels is reported from `sent`, so that it isn't listed both ways.
fn is_told_from(sent: Label, arrived: Label, right: RightLabels) -> Bool {
  (Int(sent.role), sent.name[..]) < (Int(arrived.role), arrived.name[..]) or right.has(sent)
}

// Whether another net joins the same two connectors, and exchanging ends would make both match.
fn have_changed_places(design: Design, nets: Nets, index: LabelIndex, from: Pin, to: Pin) -> Bool {
  proved require design.has_nets(nets), is_index_of(index, design.labels, nets)
  claim result == rules.is_crossed(design, from, to)

  (sent, arrived) = (design.labels[from], design.labels[to])
  if not sent.role.is_signal or from.connector == to.connector { return false }

  prove every a, _ in design.labels {
    every b, _ in design.labels {
      (nets.number_of(a) == nets.number_of(b)) == are_connected(design.wiring, a, b)
    }
  } by {
    net.same_number_means_connected(design.wiring, nets, a, b)
  }

  names = matching.line_names(arrived)
  proof matches_are_filed(index, design.labels, nets, arrived, names)
  for at, name in names {
    invariant every done in names[..at] {
      every near: Pin {
        if near.connector == from.connector and is_under(index, nets, near, done) {
          not is_other_leg(design, nets, nets.number_of(near), from, to)
        }
      }
    }

    candidates = index.get((from.connector, name)) else continue
    is_found = candidates.any((number, _) => {
      number != nets.number_of(from)
        and has_match_at(design, nets, index, number, from.connector, arrived)
        and has_match_at(design, nets, index, number, to.connector, sent)
    })

    if is_found { return true }
  }

  false
}

// Whether the net with this number could exchange ends with that of `from` and `to`.
spec fn is_other_leg(design: Design, nets: Nets, number: Size, from: Pin, to: Pin) -> Bool {
  number != nets.number_of(from)
    and reaches_match(design, nets, number, from.connector, design.labels[to])
    and reaches_match(design, nets, number, to.connector, design.labels[from])
}

spec fn reaches_match(
  design: Design,
  nets: Nets,
  number: Size,
  connector: ConnectorId,
  wanted: Label,
) -> Bool {
  any pin, label in design.labels {
    pin.connector == connector
      and rules.are_matched(label, wanted)
      and nets.number_of(pin) == number
  }
}

// A label that matches the wanted one is under one of the names that its line may have.
proof fn matches_are_filed(
  index: LabelIndex,
  labels: Map<Pin, Label>,
  nets: Nets,
  wanted: Label,
  names: [Text],
) {
  require is_index_of(index, labels, nets)
  require every name: Text { names.has(name) == rules.suits_line(wanted, name) }
  claim every pin, label in labels {
    if rules.are_matched(label, wanted) {
      any name in names { is_under(index, nets, pin, name) }
    }
  } by {
    spec shared_name = if rules.listens_to(label, wanted) { wanted.name } else { label.name }
    prove names.has(shared_name) and is_under(index, nets, pin, shared_name)
  }
}

// Whether the net with this number has a label at this connector that matches the wanted one.
fn has_match_at(
  design: Design,
  nets: Nets,
  index: LabelIndex,
  number: Size,
  connector: ConnectorId,
  wanted: Label,
) -> Bool {
  proved require is_index_of(index, design.labels, nets)
  claim result == reaches_match(design, nets, number, connector, wanted)

  names = matching.line_names(wanted)
  proof matches_are_filed(index, design.labels, nets, wanted, names)
  names.any(name => {
    index.get((connector, name)) is some(by_net)
      and by_net.get(number) is some(pins)
      and pins.any(far => matching.matches(design.labels[far], wanted))
  })
}

fn all_loose_ends(design: Design, nets: Nets) -> List<Problem> {
  proved require design.has_nets(nets)
  claim every pin: Pin { flags_dead_end(result, design, pin) }

  claim every pin, _ in design.labels { flags_unfed_load(result, design, pin) }
  claim every pin, _ in design.labels { flags_undriven_input(result, design, pin) }
  claim every problem in result { is_real(design, problem) }

  proof net.every_pin_is_in_a_net(design.wiring, nets)
  prove every pin: Pin {
    if rules.stops_short(design, pin) or design.labels.has(pin) { design.wiring.has_pin(pin) }
  }

  unwired = missing_wires.unwired_pins(design)
  var found = List<Problem>()
  for at, traced in nets.all {
    invariant every done in nets.all[..at] {
      every pin: Pin { not done.has(pin) or flags_dead_end(found, design, pin) }
    }

    invariant every done in nets.all[..at] {
      every pin: Pin { not done.has(pin) or flags_unfed_load(found, design, pin) }
    }

    invariant every done in nets.all[..at] {
      every pin: Pin {
        not done.has(pin) or flags_undriven_input(found, design, pin)
      }
    }

    invariant every problem in found { is_real(design, problem) }

    found.append(loose_ends(design, unwired, traced))
  }

  // A net needn't start at the input that's named for it, so those flags aren't yet in order.
  found.sort_by(problem => if problem.kind is :no_output {
    design.place_of_pin(problem.start())
  } else {
    ((0, 0), 0)
  })

  found
}

// Finds where a net stops short or lacks a wire, or else whether it lacks a second end, a supply or
// an output.
fn loose_ends(design: Design, unwired: Set<Pin>, traced: Net) -> List<Problem> {
  proved require net.is_traced(traced, design.wiring), design.starts_at_source(traced)
  proved require every pin: Pin { unwired.has(pin) == rules.lacks_its_wire(design, pin) }
  claim every pin: Pin { not traced.has(pin) or flags_dead_end(result, design, pin) }
  claim every pin: Pin { not traced.has(pin) or flags_unfed_load(result, design, pin) }
  claim every pin: Pin {
    not traced.has(pin) or flags_undriven_input(result, design, pin)
  }

  claim every problem in result { is_real(design, problem) }

  proof rules.start_tells_what_is_carried(design, traced)
  proof net.members_are_connected(design.wiring, traced)
  role = design.labels.get(traced.start)?.role
  is_live = role is not none and role is not some(:spare)
  pins = traced.pins()
  ends = pins.filter(pin => unwired.has(pin) or is_dead_end(design, pin, is_live))
  if not ends.is_empty() {
    flags = ends.map(end => Problem {
      kind: :dead_end,
      path: if unwired.has(end) { [end] } else { path_ending_at(design, traced, end) },
    })

    prove flags[0].kind is :dead_end and traced.has(flags[0].path[flags[0].path.size - 1])
    prove every at, flag in flags {
      ends_at(design, flag, ends[at])
        and (rules.stops_short(design, ends[at]) or rules.lacks_its_wire(design, ends[at]))
        and flag.kind is :dead_end
    }

    prove every flag in flags { is_real(design, flag) }
    return flags
  }

  prove traced.has(traced.start)
  prove is_chain(design.wiring, [traced.start], traced.start, traced.start)

  if is_live and pins.all(pin => pin == traced.start or not design.labels.has(pin)) {
    prove rules.goes_nowhere(design, traced.start)
    return [Problem { kind: :dead_end, path: [traced.start] }]
  }

  missing_sources(design, traced)
}

fn missing_sources(design: Design, traced: Net) -> List<Problem> {
  proved require net.is_traced(traced, design.wiring), design.starts_at_source(traced)
  claim every pin: Pin { not traced.has(pin) or flags_unfed_load(result, design, pin) }
  claim every pin: Pin {
    not traced.has(pin) or flags_undriven_input(result, design, pin)
  }

  claim every problem in result { is_real(design, problem) }

  proof net.members_are_connected(design.wiring, traced)
  prove traced.has(traced.start)
  var found = List<Problem>()
  if design.labels.get(traced.start)?.role is some(:load) {
    found.push(Problem { kind: :no_supply, path: [traced.start] })
  }

  if undriven_input(design, traced) is some(input) {
    found.push(Problem { kind: :no_output, path: [input] })
  }

  found
}

// The net's first input in the tables, if it has no output, signal or supply.
fn undriven_input(design: Design, traced: Net) -> Pin? {
  proved require net.is_traced(traced, design.wiring)
  claim every pin: Pin {
    if traced.has(pin) { (result is not none) == rules.lacks_an_output(design, pin) }
  }

  claim if result is some(input) {
    traced.has(input) and design.labels.get(input)?.role is some(:input)
  }

  proof net.members_are_connected(design.wiring, traced)
  pins = traced.pins()
  if pins.any(pin => design.labels.get(pin)?.role is some(:output | :signal | :supply)) {
    return none
  }

  inputs = pins.filter(pin => design.labels.get(pin)?.role is some(:input))
  inputs.min_by(pin => design.place_of_pin(pin))
}

// A chain may stop at a labeled pin. One that carries nothing may also stop at an open plug, as
// every wire of a loose cable does, but not run into a mated contact with nothing behind it.
fn is_dead_end(design: Design, pin: Pin, is_live: Bool) -> Bool {
  claim if is_live == rules.is_live(design, pin) { result == rules.stops_short(design, pin) }

  if design.labels.has(pin) { return false }
  is_wired = not design.wiring.wired_to(pin).is_empty()
  opposite = design.wiring.contact(pin) else return is_wired and is_live
  not is_wired and (is_live or not design.wiring.wired_to(opposite).is_empty())
}

// A net may start at its dead end, and then the path comes from its far end.
fn path_ending_at(design: Design, traced: Net, end: Pin) -> List<Pin> {
  proved require net.follows(traced.visits, design.wiring), traced.has(end)
  claim result.size > 0 and is_chain(design.wiring, result, result[0], end)

  proof net.paths_are_chains(design.wiring, traced)
  if end != traced.start { return traced.path_to(end) }
  traced.path_to(traced.visits[traced.visits.size - 1].pin).reversed()
}

pub fn Problem.start(self) -> Pin { @path[0] }
pub fn Problem.end(self) -> Pin { @path[@path.size - 1] }
