// The copper: which pins exist, which are wired together and which connectors mate. There are no
// names here, so nothing that's done to a name can change a connection.

// No real connector comes near this. It keeps a mistyped number from filling the memory.
pub const max_pins = 999

pub type PinNumber = Int where 1 <= it <= max_pins
pub type ConnectorId = distinct Int

pub data Pin { connector: ConnectorId, number: PinNumber }
pub Pin is Ordered

pub type Wiring {
  pub readonly pin_counts: Map<ConnectorId, PinNumber> = Map(),
  pub readonly wires: Map<Pin, List<Pin>> = Map(),
  pub readonly mates: Map<ConnectorId, ConnectorId> = Map(),
}
  // A wire is listed at both of its ends, and a mating at both of its connectors.
  claim every a: Pin {
    every b: Pin { is_listed(@wires, a, b) == is_listed(@wires, b, a) }
  }
  claim every plug, socket in @mates { @mates.get(socket) == plug }
  // No wire is listed twice at one end.
  claim every _, ends in @wires {
    every j in 0..ends.size {
      every i in 0..j { ends[i] != ends[j] }
    }
  }
  // They name only pins and connectors that exist.
  claim every pin, ends in @wires { exists(@pin_counts, pin) and ends.size > 0 }
  claim every plug, _ in @mates { @pin_counts.has(plug) }

pub spec fn exists(pin_counts: Map<ConnectorId, PinNumber>, pin: Pin) -> Bool {
  pin_counts.get(pin.connector) is some(count) and pin.number <= count
}

pub spec fn is_listed(wires: Map<Pin, List<Pin>>, from: Pin, to: Pin) -> Bool {
  wires.get(from) is some(ends) and ends.has(to)
}

// Whether one wire or one mated contact joins these pins.
pub spec fn Wiring.joins(self, a: Pin, b: Pin) -> Bool {
  is_contact = @mates.get(a.connector) == b.connector
    and a.number == b.number
    and a.number <= (@pin_counts.get(a.connector) else 0)
    and b.number <= (@pin_counts.get(b.connector) else 0)
  is_listed(@wires, a, b) or is_contact
}

pub fn Wiring.new() -> Wiring { Wiring {} }

pub fn Wiring.has_pin(self, pin: Pin) -> Bool {
  @pin_counts.get(pin.connector) is some(count) and pin.number <= count
}

pub fn Wiring.pins_of(self, connector: ConnectorId) -> List<Pin> {
  claim every at, pin in result { pin.connector == connector and pin.number == at + 1 }
  claim every pin: Pin {
    result.has(pin) == (pin.connector == connector and @has_pin(pin))
  }

  pins = List.filled_by(@pin_counts[connector], index => Pin { connector, number: index + 1 })
  prove every pin: Pin {
    if pin.connector == connector and @has_pin(pin) { pins[pin.number - 1] == pin }
  }

  pins
}

// The far ends of the wires on this pin.
pub fn Wiring.wired_to(self, pin: Pin) -> [Pin] {
  if @wires.get(pin) is some(ends) { ends } else { [] }
}

// The pin that this one touches, if its connector is mated with one that has such a pin.
pub fn Wiring.contact(self, pin: Pin) -> Pin? {
  opposite = Pin { connector: try @mates.get(pin.connector), number: pin.number }
  if @has_pin(pin) and @has_pin(opposite) { opposite } else { none }
}

pub fn Wiring.neighbors(self, pin: Pin) -> List<Pin> {
  claim every other: Pin { result.has(other) == @joins(pin, other) }
  claim result.size == @wired_to(pin).size + if @contact(pin) is none { 0 } else { 1 }

  var pins = copy @wired_to(pin)
  if @contact(pin) is some(opposite) { pins.push(opposite) }
  pins
}

// Adds the connector if it's new.
pub fn Wiring.set_pin_count(edit self, connector: ConnectorId, count: PinNumber) {
  proved require every pin, _ in @wires { pin.connector != connector or pin.number <= count }

  @pin_counts[connector] = count
}

pub fn Wiring.add_wire(edit self, from: Pin, to: Pin) {
  require @has_pin(from), @has_pin(to)
  claim every a: Pin {
    every b: Pin {
      is_new = (a == from and b == to) or (a == to and b == from)
      is_listed(@wires, a, b) == (is_listed(old @wires, a, b) or is_new)
    }
  }

  claim every a: Pin {
    every b: Pin {
      is_new = (a == from and b == to) or (a == to and b == from)
      @joins(a, b) == ((old self).joins(a, b) or is_new)
    }
  }

  add_end(edit @wires.get_or_insert(from, []), to)
  add_end(edit @wires.get_or_insert(to, []), from)
}

// The ends are kept in order, so that a path doesn't depend on which wire was typed first.
fn add_end(edit ends: List<Pin>, end: Pin) {
  claim ends.has(end) and every pin: Pin { pin == end or ends.has(pin) == (old ends).has(pin) }

  if not ends.has(end) { ends.insert(ends.partition_point(other => other < end), end) }
}

// Removes every wire that ends at this pin.
pub fn Wiring.cut_wires(edit self, pin: Pin) {
  claim every a: Pin {
    every b: Pin {
      is_listed(@wires, a, b) == (is_listed(old @wires, a, b) and a != pin and b != pin)
    }
  }

  ends = @wires.swap_remove(pin) else return
  for at, end in ends {
    invariant every a: Pin {
      every b: Pin {
        is_cut = a == pin or (b == pin and ends[..at].has(a))
        is_listed(@wires, a, b) == (is_listed(old @wires, a, b) and not is_cut)
      }
    }

    invariant every other, rest in @wires { exists(@pin_counts, other) and rest.size > 0 }

    edit others = @wires.get(end) else continue
    others.retain(other => other != pin)
    if others.is_empty() { @wires.swap_remove(end) }
  }
}

pub fn Wiring.mate(edit self, plug: ConnectorId, socket: ConnectorId) {
  require @pin_counts.has(plug), @pin_counts.has(socket)
  require not @mates.has(plug), not @mates.has(socket)

  @mates[plug] = socket
  @mates[socket] = plug
}

// What `id` mates with once `unplugged` is open.
pub spec fn mate_without(
  mates: Map<ConnectorId, ConnectorId>,
  unplugged: ConnectorId,
  id: ConnectorId,
) -> ConnectorId? {
  if id == unplugged or mates.get(id) == unplugged { none } else { mates.get(id) }
}

pub fn Wiring.unmate(edit self, plug: ConnectorId) {
  if @mates.swap_remove(plug) is some(socket) { @mates.swap_remove(socket) }
}

// The same wires, with every connector open.
pub fn Wiring.unplugged(self) -> Wiring {
  claim every a: Pin {
    every b: Pin { result.joins(a, b) == is_listed(@wires, a, b) }
  }

  Wiring { pin_counts: @pin_counts, wires: @wires }
}

pub fn Wiring.remove_connector(edit self, connector: ConnectorId) {
  claim every a: Pin {
    every b: Pin {
      is_kept = a.connector != connector and b.connector != connector
      is_listed(@wires, a, b) == (is_listed(old @wires, a, b) and is_kept)
    }
  }

  claim every id: ConnectorId {
    @pin_counts.get(id) == if id == connector { none } else { (old @pin_counts).get(id) }
  }

  claim every id: ConnectorId { @mates.get(id) == mate_without(old @mates, connector, id) }

  pins = @pins_of(connector)
  for at, pin in pins {
    invariant every a: Pin {
      every b: Pin {
        is_cut = pins[..at].has(a) or pins[..at].has(b)
        is_listed(@wires, a, b) == (is_listed(old @wires, a, b) and not is_cut)
      }
    }

    @cut_wires(pin)
  }

  @unmate(connector)
  @pin_counts.swap_remove(connector)
}
