// Finds the loads that no supply feeds, and the inputs that nothing drives. A chain that has a dead
// end waits until that's mended.
import ./design { Design }
import ./net { Net, Nets, are_connected }
import ./rules
import ./wiring { Pin }

// Each list has one pin for a chain.
pub data Missing { unfed_loads: List<Pin>, undriven_inputs: List<Pin> }

pub spec fn is_unfed(design: Design, pin: Pin) -> Bool {
  rules.carries(design, pin, :load) and not rules.carries(design, pin, :supply)
}

pub spec fn is_undriven_input(design: Design, pin: Pin) -> Bool {
  design.labels.get(pin)?.role is some(:input) and rules.lacks_an_output(design, pin)
}

// Whether this pin's chain has one of these pins.
pub spec fn reaches_any(design: Design, pin: Pin, others: [Pin]) -> Bool {
  any other in others { are_connected(design.wiring, pin, other) }
}

// Whether this pin's chain is listed for each source that it lacks.
pub spec fn is_listed(missing: Missing, design: Design, pin: Pin) -> Bool {
  (not is_unfed(design, pin) or reaches_any(design, pin, missing.unfed_loads))
    and (not rules.lacks_an_output(design, pin)
      or reaches_any(design, pin, missing.undriven_inputs))
}

pub fn missing(design: Design, nets: Nets, dead_ends: [Pin]) -> Missing {
  proved require design.has_nets(nets)
  claim every load in result.unfed_loads { is_unfed(design, load) }
  claim every input in result.undriven_inputs { is_undriven_input(design, input) }
  claim every pin, _ in design.labels {
    reaches_any(design, pin, dead_ends) or is_listed(result, design, pin)
  }

  proof net.every_pin_is_in_a_net(design.wiring, nets)
  ends = Set.of(dead_ends)
  var found = Missing { unfed_loads: [], undriven_inputs: [] }
  for at, traced in nets.all {
    invariant every load in found.unfed_loads { is_unfed(design, load) }
    invariant every input in found.undriven_inputs { is_undriven_input(design, input) }
    invariant every done in nets.all[..at] {
      every pin: Pin {
        not done.has(pin) or reaches_any(design, pin, dead_ends) or is_listed(found, design, pin)
      }
    }

    proof rules.start_tells_what_is_carried(design, traced)
    proof net.members_are_connected(design.wiring, traced)
    prove traced.has(traced.start)
    if traced.visits.any(visit => ends.has(visit.pin)) { continue }

    // A net starts at its supply if it has one.
    if design.labels.get(traced.start)?.role is some(:load) { found.unfed_loads.push(traced.start) }
    if undriven_input(design, traced) is some(input) { found.undriven_inputs.push(input) }
  }

  // A net needn't start at the input that's named for it, so these aren't yet in order.
  found.undriven_inputs.sort_by(input => design.place_of_pin(input))
  found
}

// The net's first input in the tables, if it has no output, signal or supply.
fn undriven_input(design: Design, traced: Net) -> Pin? {
  proved require net.is_traced(traced, design.wiring)
  claim every pin: Pin {
    if traced.has(pin) { (result is not none) == rules.lacks_an_output(design, pin) }
  }

  claim if result is some(input) {
    traced.has(input) and design.labels.get(input)?.role is some(:input)
  }

  proof net.members_are_connected(design.wiring, traced)
  pins = traced.pins()
  if pins.any(pin => design.labels.get(pin)?.role is some(:output | :signal | :supply)) {
    return none
  }

  inputs = pins.filter(pin => design.labels.get(pin)?.role is some(:input))
  inputs.min_by(pin => design.place_of_pin(pin))
}
