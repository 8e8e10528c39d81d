// Finds the loads that no supply feeds, and the inputs that nothing drives. A chain that has a dead
// end waits until that's mended.
import ./design { Design }
import ./net { Net, Nets, are_connected }
import ./rules
import ./wiring { Pin }

// Each list has one pin for a chain.
pub data Missing { unfed_loads: List<Pin>, undriven_inputs: List<Pin> }

pub spec fn is_unfed(design: Design, pin: Pin) -> Bool {
  rules.carries(design, pin, :load) and not rules.carries(design, pin, :supply)
}

pub spec fn is_undriven_input(design: Design, pin: Pin) -> Bool {
  design.labels.get(pin)?.role is some(:input) and rules.lacks_an_output(design, pin)
}

// Whether this pin's chain has one of these pins.
spec fn reaches_any(design: Design, pin: Pin, others: [Pin]) -> Bool {
  any other in others { are_connected(design.wiring, pin, other) }
}

// Whether this pin's chain is listed for each source that it lacks.
pub spec fn is_listed(missing: Missing, design: Design, pin: Pin) -> Bool {
  (not is_unfed(design, pin) or reaches_any(design, pin, missing.unfed_loads))
    and (not rules.lacks_an_output(design, pin)
      or reaches_any(design, pin, missing.undriven_inputs))
}

// `has_dead_end` goes by the numbers of the nets.
pub fn missing(design: Design, nets: Nets, has_dead_end: [Bool]) -> Missing {
  proved require design.has_nets(nets), has_dead_end.size == nets.all.size
  claim every load in result.unfed_loads { is_unfed(design, load) }
  claim every input in result.undriven_inputs { is_undriven_input(design, input) }
  claim every number, traced in nets.all {
    every pin: Pin {
      has_dead_end[number] or not traced.has(pin) or is_listed(result, design, pin)
    }
  }

  var found = Missing { unfed_loads: [], undriven_inputs: [] }
  for at, traced in nets.all {
    invariant every number in 0..at {
      every pin: Pin {
        has_dead_end[number] or not nets.all[number].has(pin) or is_listed(found, design, pin)
      }
    }

    proof rules.start_tells_what_is_carried(design, traced)
    proof net.members_are_connected(design.wiring, traced)
    prove traced.has(traced.start)

    // A net starts at its supply if it has one, and at an input only if nothing drives that.
    role = design.labels.get(traced.start)?.role
    if has_dead_end[at] or role is not some(:load | :input) { continue }
    if role is some(:load) { found.unfed_loads.push(traced.start) }
    if undriven_input(design, traced) is some(input) { found.undriven_inputs.push(input) }
  }

  // A net needn't start at the input that's named for it, so these aren't yet in order.
  found.undriven_inputs.sort_by(input => design.place_of_pin(input))
  found
}

// The net's first input in the tables, if it has no output, signal or supply.
fn undriven_input(design: Design, traced: Net) -> Pin? {
  proved require net.is_traced(traced, design.wiring)
  claim every pin: Pin {
    if traced.has(pin) { (result is not none) == rules.lacks_an_output(design, pin) }
  }

  claim if result is some(input) {
    traced.has(input) and design.labels.get(input)?.role is some(:input)
  }

  proof net.members_are_connected(design.wiring, traced)
  pins = traced.pins()
  if pins.any(pin => design.labels.get(pin)?.role is some(:output | :signal | :supply)) {
    return none
  }

  inputs = pins.filter(pin => design.labels.get(pin)?.role is some(:input))
  inputs.min_by(pin => design.place_of_pin(pin))
}
