// Follows wires and mated contacts to find what a pin is connected to, and by which path.
import ./wiring { Pin, Wiring }

// Whether `path` leads from `from` to `to`, by a wire or a mated contact at every step.
pub spec fn is_chain(wiring: Wiring, path: [Pin], from: Pin, to: Pin) -> Bool {
  path.size > 0
    and path[0] == from
    and path[path.size - 1] == to
    and every i in 1..path.size { wiring.joins(path[i - 1], path[i]) }
}

pub spec data Chain { pins: List<Pin> }

// What "connected" means in every claim of this program.
pub spec fn are_connected(wiring: Wiring, from: Pin, to: Pin) -> Bool {
  any chain: Chain { is_chain(wiring, chain.pins, from, to) }
}

// A pin that the search found, the position of the pin that led to it, the position of the start
// that it was reached from, and how many steps that took. A start is its own parent.
pub data Visit { pin: Pin, parent: Size, origin: Size, steps: Int }

// All the pins that are connected to `start`, nearest first. The first is `start` itself. If the
// search had several starts, they all come first.
pub type Net {
  pub readonly start: Pin,
  pub readonly visits: List<Visit>,
  positions: Map<Pin, Size>,
}
  claim @visits.size > 0 and @visits[0].pin == @start
  claim every i in 0..@visits.size { @visits[i].parent <= i }
  claim every pin, at in @positions { at < @visits.size and @visits[at].pin == pin }
  claim every visit in @visits { @positions.has(visit.pin) }

// Whether the search began at just these pins, and each later pin is joined to the one that led to
// it. `path_is_a_chain` turns that into a fact about a path.
pub spec fn spreads_from(visits: [Visit], wiring: Wiring, starts: [Pin]) -> Bool {
  starts.size <= visits.size
    and (every i in 0..starts.size { visits[i].pin == starts[i] and visits[i].parent == i })
    and every i in starts.size..visits.size {
      visits[i].parent < i and wiring.joins(visits[visits[i].parent].pin, visits[i].pin)
    }
}

pub fn Net.of(wiring: Wiring, start: Pin) -> Net {
  claim every pin: Pin { result.has(pin) == are_connected(wiring, start, pin) }
  claim result.start == start and spreads_from(result.visits, wiring, [start])

  Net.from_nearest(wiring, [start])
}

// Reaches each pin from the nearest of these starts, or from the first of those that are as near.
pub fn Net.from_nearest(wiring: Wiring, starts: [Pin]) -> Net {
  require not starts.is_empty()
  claim every pin: Pin {
    result.has(pin) == any start in starts { are_connected(wiring, start, pin) }
  }

  claim spreads_from(result.visits, wiring, starts)

  var visits = List<Visit>(), positions = Map<Pin, Size>()
  for at, start in starts {
    invariant visits.size == at and spreads_from(visits, wiring, starts[..at])

    positions[start] = at
    visits.push(Visit { pin: start, parent: at, origin: at, steps: 0 })
  }

  var done = 0
  while done < visits.size {
    invariant 0 <= done <= visits.size and spreads_from(visits, wiring, starts)
    invariant every visit in visits { positions.has(visit.pin) }

    // Each position leads back to its own pin.
    invariant every pin, at in positions { at < visits.size and visits[at].pin == pin }
    invariant every i in 0..done {
      every next: Pin {
        if wiring.joins(visits[i].pin, next) { positions.has(next) }
      }
    }

    current = visits[done]
    neighbors = wiring.neighbors(current.pin)
    for neighbor in neighbors {
      invariant every pin, at in positions { at < visits.size and visits[at].pin == pin }
      invariant every i in 0..done {
        every next: Pin {
          if wiring.joins(visits[i].pin, next) { positions.has(next) }
        }
      }

      if positions.has(neighbor) { continue }
      positions[neighbor] = visits.size
      visits.push(Visit { ..current, pin: neighbor, parent: done, steps: current.steps + 1 })
    }

    done += 1
  }

  prove every pin: Pin {
    if positions.has(pin) {
      any start in starts { are_connected(wiring, start, pin) }
    }
  } by {
    visit_is_connected(wiring, visits, starts, positions[pin])
  }

  prove every start in starts {
    every pin: Pin {
      if are_connected(wiring, start, pin) { positions.has(pin) }
    }
  } by {
    prove every chain: Chain {
      if is_chain(wiring, chain.pins, start, pin) { positions.has(pin) }
    } by {
      chain_stays_inside(wiring, positions, chain.pins, chain.pins.size - 1)
    }
  }

  Net { start: starts[0], visits, positions }
}

pub fn Net.has(self, pin: Pin) -> Bool { @positions.has(pin) }

pub fn Net.pins(self) -> List<Pin> {
  claim every pin: Pin { result.has(pin) == @has(pin) }

  @visits.map(visit => visit.pin)
}

// A shortest chain from a start to this pin.
pub fn Net.path_to(self, pin: Pin) -> List<Pin> {
  require @has(pin)
  claim result == route(@visits, @positions[pin])

  var path: List<Pin> = [], at = @positions[pin]
  while @visits[at].parent < at {
    invariant route(@visits, at) + path.reversed() == route(@visits, @positions[pin])

    path.push(@visits[at].pin)
    at = @visits[at].parent
  }

  path.push(@visits[at].pin)
  path.reverse()
  path
}

// Finds paths between the pins of one net. It keeps its last search, since many paths in a row
// start at one pin.
pub type PathFinder { pub readonly wiring: read Wiring, net: read Net, last_search: Net? = none }
  claim is_traced(@net, @wiring)
  claim if @last_search is some(last) { is_traced(last, @wiring) }

pub fn PathFinder.new(wiring: Wiring, net: Net) -> PathFinder {
  proved require is_traced(net, wiring)
  claim identical(result.wiring, wiring)

  PathFinder { wiring, net }
}

pub fn PathFinder.between(edit self, from: Pin, to: Pin) -> List<Pin> {
  proved require are_connected(@wiring, from, to)
  claim is_chain(@wiring, result, from, to) and identical(@wiring, old @wiring)

  if from == @net.start {
    proof path_is_a_chain(@wiring, @net, [from], to)
    return @net.path_to(to)
  }

  if @last_search?.start != from { @last_search = Net.of(@wiring, from) }
  some(last) = @last_search else panic("it was just traced")
  proof path_is_a_chain(@wiring, last, [from], to)
  last.path_to(to)
}

// The pins of a wiring, sorted into their nets.
pub type Nets { pub readonly all: List<Net>, numbers: Map<Pin, Size> }
  claim every _, number in @numbers { number < @all.size }

// Whether every pin that exists is filed under a net of exactly the pins that it's connected to.
pub spec fn Nets.is_right_for(self, wiring: Wiring) -> Bool {
  @is_right_so_far(wiring) and every pin: Pin { not wiring.has_pin(pin) or @has(pin) }
}

spec fn Nets.is_right_so_far(self, wiring: Wiring) -> Bool {
  (every traced in @all { is_traced(traced, wiring) }) and every pin, number in @numbers {
    is_net_of(@all[number], wiring, pin)
      and every other: Pin { not @all[number].has(other) or @numbers.get(other) == number }
  }
}

pub spec fn is_net_of(net: Net, wiring: Wiring, pin: Pin) -> Bool {
  every other: Pin { net.has(other) == are_connected(wiring, pin, other) }
}

// Whether this is what a search from its start finds.
pub spec fn is_traced(net: Net, wiring: Wiring) -> Bool {
  spreads_from(net.visits, wiring, [net.start]) and is_net_of(net, wiring, net.start)
}

// Whether the net starts at whichever of its pins comes first in `pins`.
pub spec fn starts_first(net: Net, pins: [Pin]) -> Bool {
  any at in 0..pins.size {
    pins[at] == net.start and every i in 0..at { not net.has(pins[i]) }
  }
}

pub fn Nets.of(wiring: Wiring, pins: [Pin]) -> Nets {
  proved require every pin: Pin { not wiring.has_pin(pin) or pins.has(pin) }
  claim result.is_right_for(wiring)
  claim every traced in result.all { starts_first(traced, pins) }

  var nets = Nets { all: [], numbers: Map() }
  for at, pin in pins {
    invariant nets.is_right_so_far(wiring)
    invariant every i in 0..at { nets.has(pins[i]) }
    invariant every traced in nets.all { starts_first(traced, pins) }

    if nets.numbers.has(pin) { continue }
    found = Net.of(wiring, pin)
    prove every visit in found.visits { is_net_of(found, wiring, visit.pin) } by {
      prove every other: Pin { found.has(other) == are_connected(wiring, visit.pin, other) } by {
        connected_pins_reach_the_same(wiring, pin, visit.pin, other)
      }
    }

    prove every filed, _ in nets.numbers { not found.has(filed) } by {
      if found.has(filed) { connection_is_mutual(wiring, pin, filed) }
    }

    number = nets.all.size
    nets.all.push(found)
    spec earlier = nets.numbers
    for done, visit in found.visits {
      invariant every other: Pin {
        nets.numbers.get(other)
          == if any seen in found.visits[..done] { seen.pin == other } {
            number
          } else {
            earlier.get(other)
          }
      }

      nets.numbers[visit.pin] = number
    }

    prove every other: Pin {
      nets.numbers.get(other) == if found.has(other) { number } else { earlier.get(other) }
    }
  }

  nets
}

pub fn Nets.has(self, pin: Pin) -> Bool { @numbers.has(pin) }

// The position in `all` of this pin's net.
pub fn Nets.number_of(self, pin: Pin) -> Size { @numbers[pin] }

pub fn Nets.net_of(self, pin: Pin) -> read Net { @all[@number_of(pin)] }

// The pins on the way from a start to this visit.
spec fn route(visits: [Visit], at: Int) -> [Pin] {
  decreases at

  if not 0 <= at < visits.size { return [] }
  visit = visits[at]
  if visit.parent < at { route(visits, visit.parent) + [visit.pin] } else { [visit.pin] }
}

proof fn route_is_chain(wiring: Wiring, visits: [Visit], starts: [Pin], at: Int) {
  require 0 <= at < visits.size, spreads_from(visits, wiring, starts)
  claim route(visits, at).size > 0 and starts.has(route(visits, at)[0])
  claim is_chain(wiring, route(visits, at), route(visits, at)[0], visits[at].pin)
  decreases at

  if at >= starts.size { route_is_chain(wiring, visits, starts, visits[at].parent) }
}

// The path that's shown for a connected pin really leads there from a start, with no step left out.
pub proof fn path_is_a_chain(wiring: Wiring, net: Net, starts: [Pin], pin: Pin) {
  require spreads_from(net.visits, wiring, starts), net.has(pin)
  claim net.path_to(pin).size > 0 and starts.has(net.path_to(pin)[0])
  claim is_chain(wiring, net.path_to(pin), net.path_to(pin)[0], pin)

  route_is_chain(wiring, net.visits, starts, net.positions[pin])
}

proof fn visit_is_connected(wiring: Wiring, visits: [Visit], starts: [Pin], at: Int) {
  require 0 <= at < visits.size, spreads_from(visits, wiring, starts)
  claim any start in starts { are_connected(wiring, start, visits[at].pin) }

  route_is_chain(wiring, visits, starts, at)
}

proof fn chain_connects(wiring: Wiring, chain: Chain, from: Pin, to: Pin) {
  require is_chain(wiring, chain.pins, from, to)
  claim are_connected(wiring, from, to)
}

// No chain leaves a set of pins that has all the neighbors of its members.
proof fn chain_stays_inside(wiring: Wiring, found: Map<Pin, Size>, path: [Pin], at: Int) {
  require 0 <= at < path.size, found.has(path[0])
  require every i in 1..path.size { wiring.joins(path[i - 1], path[i]) }
  require every a: Pin {
    every b: Pin {
      if found.has(a) and wiring.joins(a, b) { found.has(b) }
    }
  }

  claim found.has(path[at])
  decreases at

  if at > 0 { chain_stays_inside(wiring, found, path, at - 1) }
}

pub proof fn connection_is_reflexive(wiring: Wiring, pin: Pin) {
  claim are_connected(wiring, pin, pin)

  chain_connects(wiring, Chain { pins: [pin] }, pin, pin)
}

// It makes no difference which of two pins the engineer moves onto.
pub proof fn connection_is_mutual(wiring: Wiring, a: Pin, b: Pin) {
  require are_connected(wiring, a, b)
  claim are_connected(wiring, b, a)

  prove every chain: Chain {
    if is_chain(wiring, chain.pins, a, b) { are_connected(wiring, b, a) }
  } by {
    chain_connects(wiring, Chain { pins: chain.pins.reversed() }, b, a)
  }
}

pub proof fn connected_pin_has_a_joint(wiring: Wiring, a: Pin, b: Pin) {
  require a != b, are_connected(wiring, a, b)
  claim any next: Pin { wiring.joins(a, next) }
}

proof fn connections_join_up(wiring: Wiring, a: Pin, b: Pin, c: Pin) {
  require are_connected(wiring, a, b), are_connected(wiring, b, c)
  claim are_connected(wiring, a, c)

  prove every first: Chain {
    every second: Chain {
      if is_chain(wiring, first.pins, a, b) and is_chain(wiring, second.pins, b, c) {
        are_connected(wiring, a, c)
      }
    }
  } by {
    chain_connects(wiring, Chain { pins: first.pins + second.pins[1..] }, a, c)
  }
}

proof fn connected_pins_reach_the_same(wiring: Wiring, a: Pin, b: Pin, other: Pin) {
  require are_connected(wiring, a, b)
  claim are_connected(wiring, a, other) == are_connected(wiring, b, other)

  connection_is_mutual(wiring, a, b)
  if are_connected(wiring, a, other) { connections_join_up(wiring, b, a, other) }

  // The other direction goes through `b`.
  if are_connected(wiring, b, other) { connections_join_up(wiring, a, b, other) }
}

// A net is the same from any of its pins.
pub proof fn members_are_connected(wiring: Wiring, net: Net) {
  require is_traced(net, wiring)
  claim every a: Pin {
    every b: Pin {
      if net.has(a) { net.has(b) == are_connected(wiring, a, b) }
    }
  } by {
    connected_pins_reach_the_same(wiring, net.start, a, b)
  }
}

pub proof fn every_pin_is_in_a_net(wiring: Wiring, nets: Nets) {
  require nets.is_right_for(wiring)
  claim every pin: Pin {
    if wiring.has_pin(pin) {
      any traced in nets.all { traced.has(pin) }
    }
  } by {
    connection_is_reflexive(wiring, pin)
  }
}

pub proof fn connected_pins_are_alike(wiring: Wiring, a: Pin, b: Pin) {
  require are_connected(wiring, a, b)
  claim every other: Pin {
    are_connected(wiring, a, other) == are_connected(wiring, b, other)
      and are_connected(wiring, other, a) == are_connected(wiring, other, b)
  } by {
    connected_pins_reach_the_same(wiring, a, b, other)
    connection_is_mutual(wiring, a, b)
  }
}

pub proof fn same_number_means_connected(wiring: Wiring, nets: Nets, a: Pin, b: Pin) {
  require nets.is_right_for(wiring), nets.has(a), nets.has(b)
  claim (nets.number_of(a) == nets.number_of(b)) == are_connected(wiring, a, b)

  connection_is_reflexive(wiring, b)
}
