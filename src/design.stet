// Everything that the engineer has entered: the parts, their connectors, the labels and the wiring.
// Each edit here is either made whole, or refused with nothing changed.
import unicode
import ./net
import ./wiring { ConnectorId, Pin, PinNumber, Wiring, is_listed, max_pins }

pub table Kind | first_connectors: [Str] {
  cable        | ["A", "B"]
  adapter      | ["A", "B"]
  splice       | ["A", "B", "C"]
  equipment    | ["J1"]
}

pub type PartId = distinct Int

pub data Part { name: Text, kind: Kind }
pub data Connector { name: Text, part: PartId }

// What a pin is meant for. A supply gives power, a load takes it, and a spare expects nothing.
// An output drives a line, an input listens, and a signal does both. A net is traced from the pin
// whose role comes first here.
pub table Role | is_signal: Bool {
  supply       | false
  load         | false
  output       | true
  signal       | true
  input        | true
  spare        | false
}

// A spare's name is empty.
pub data Label { role: Role, name: Text }

pub fn Label.describe(self) -> Text {
  if @role is :spare { "spare" } else { "{@role.name} {@name}" }
}

// Keys that sort connectors and pins as the tables show them. Ids of connectors alone are in the
// order that they were added, which a file doesn't keep.
pub data PlugPlace { part: PartId, connector: ConnectorId }
pub data PinPlace { plug: PlugPlace, number: PinNumber }

pub PlugPlace is Ordered
pub PinPlace is Ordered

// Why an edit wasn't made, in words for the engineer.
pub data Refusal { reason: Text }

pub type Design {
  pub readonly parts: Map<PartId, Part> = Map(),
  pub readonly connectors: Map<ConnectorId, Connector> = Map(),
  pub readonly wiring: Wiring = Wiring.new(),
  pub readonly labels: Map<Pin, Label> = Map(),
  pub readonly partners: Map<Pin, Pin> = Map(),
  last_id: Int = 0,
}
  // Each connector has pins and belongs to a part, and no id is given out twice.
  claim every id: ConnectorId { @connectors.has(id) == @wiring.pin_counts.has(id) }
  claim every id, connector in @connectors { @parts.has(connector.part) and Int(id) <= @last_id }
  claim every id, _ in @parts { Int(id) <= @last_id }
  // Labels and pairs name only pins that exist. Wiring says the same of wires and matings.
  claim every pin, _ in @labels { @wiring.has_pin(pin) }
  claim every pin, _ in @partners { @wiring.has_pin(pin) }
  // A pair is two pins of one connector, and is listed under both.
  claim every pin, partner in @partners {
    partner != pin and partner.connector == pin.connector and @partners.get(partner) == pin
  }
  // A wire joins two pins of one part, and a mating joins two connectors.
  claim every a: Pin {
    every b: Pin {
      if is_listed(@wiring.wires, a, b) {
        a != b and @connectors.get(a.connector)?.part == @connectors.get(b.connector)?.part
      }
    }
  }
  claim every plug, socket in @wiring.mates { plug != socket }
  // Each of these edits has its own claims. No other makes or breaks a connection.
  claim every method except [
    set_wires,
    add_wire,
    wire_straight,
    mate,
    unmate,
    set_pin_count,
    remove_connector,
    remove_part,
    drop_connector,
  ] { has_same_joints(old @wiring, @wiring) }

spec fn has_same_joints(before: Wiring, after: Wiring) -> Bool {
  every a: Pin {
    every b: Pin { after.joins(a, b) == before.joins(a, b) }
  }
}

// Whether this design has all that `before` had on the connectors that are left, and nothing new.
spec fn Design.is_what_remains_of(self, before: Design) -> Bool {
  (every id, connector in @connectors {
    before.connectors.get(id) == connector
      and @wiring.pin_counts.get(id) == before.wiring.pin_counts.get(id)
  })
    and (every a: Pin {
      is_left = @connectors.has(a.connector)
      @labels.get(a) == (if is_left { before.labels.get(a) } else { none })
        and @partners.get(a) == (if is_left { before.partners.get(a) } else { none })
    })
    and every a: Pin {
      every b: Pin {
        are_left = @connectors.has(a.connector) and @connectors.has(b.connector)
        @wiring.joins(a, b) == (are_left and before.wiring.joins(a, b))
      }
    }
}

spec fn differs_only_in_wires(before: Design, after: Design) -> Bool {
  identical(after, Design { ..before, wiring: after.wiring })
    and identical(after.wiring.mates, before.wiring.mates)
    and identical(after.wiring.pin_counts, before.wiring.pin_counts)
}

spec fn differs_only_in_matings(before: Design, after: Design) -> Bool {
  identical(after, Design { ..before, wiring: after.wiring })
    and identical(after.wiring.wires, before.wiring.wires)
    and identical(after.wiring.pin_counts, before.wiring.pin_counts)
}

pub fn Design.new() -> Design { Design {} }

pub fn refusal(reason: Str) -> Refusal { Refusal { reason } }

pub fn parse_pin_number(typed: Str) -> PinNumber {
  if typed.trim().to_int() is some(number) and PinNumber.of(number) is some(valid) { return valid }
  fail refusal("Expected a number from 1 to {max_pins}.")
}

pub fn parse_name(typed: Str) -> Text {
  name = unicode.trim(typed)
  if name.is_empty() { fail refusal("A name can't be blank.") }
  if name.chars.any(char => char.is_unsafe_to_print()) {
    fail refusal("A name can't have control characters.")
  }

  name
}

// Parts

pub fn Design.part_named(self, name: Str) -> PartId? {
  for id, part in @parts {
    if unicode.equals_no_case(part.name, name) { return id }
  }

  none
}

// Checks a name for a new part, or for the one that's being renamed.
pub fn Design.free_part_name(self, typed: Str, renamed: PartId? = none) -> Text {
  name = parse_name(typed)
  if @part_named(name) is some(holder) and holder != renamed {
    fail refusal("There's already a part called {name}.")
  }

  name
}

// A part always has a connector, so this takes the names and pin counts of its first ones.
pub fn Design.add_part(
  edit self,
  typed: Str,
  kind: Kind,
  connectors: [(Str, PinNumber)],
) -> PartId {
  name = @free_part_name(typed)
  if connectors.is_empty() { fail refusal("A part needs at least one connector.") }

  @last_id += 1
  part = PartId(@last_id)
  @parts[part] = Part { name, kind }
  for (connector_name, count) in connectors {
    invariant @parts.has(part) and has_same_joints(old @wiring, @wiring)
    invariant every id, was in old @connectors { @connectors.get(id) == was }

    _ = @add_connector(part, connector_name, count) catch refused {
      @remove_part(part)
      fail refused
    }
  }

  part
}

pub fn Design.rename_part(edit self, part: PartId, typed: Str) {
  claim identical(self, Design { ..old self, parts: @parts })

  @parts[part].name = @free_part_name(typed, part)
}

// Any other part is a cable, an adapter or a splice, which has only wires in it.
pub fn Design.is_equipment(self, part: PartId) -> Bool { @parts[part].kind is :equipment }

pub fn Design.set_kind(edit self, part: PartId, kind: Kind) { @parts[part].kind = kind }

pub fn Design.remove_part(edit self, part: PartId) {
  // The part and its connectors go, with whatever ends on them. All the rest stays.
  claim every id: PartId {
    @parts.get(id) == if id == part { none } else { (old @parts).get(id) }
  }

  claim every id, connector in old @connectors { @connectors.has(id) == (connector.part != part) }
  claim @is_what_remains_of(old self)

  plugs = @connectors_of(part)
  for at, plug in plugs {
    invariant @is_what_remains_of(old self) and identical(@parts, old @parts)
    invariant every id, connector in old @connectors {
      connector.part == part or @connectors.has(id)
    }

    invariant every id, connector in @connectors { connector.part != part or plugs[at..].has(id) }

    @drop_connector(plug)
  }

  @parts.retain((id, _) => id != part)
}

// Connectors

pub fn Design.connectors_of(self, part: PartId) -> List<ConnectorId> {
  claim every id: ConnectorId { result.has(id) == (@connectors.get(id)?.part == part) }

  @connectors.filter_map((id, connector) => if connector.part == part { id } else { none })
}

pub fn Design.place_of(self, connector: ConnectorId) -> PlugPlace {
  PlugPlace { part: @part_of(connector), connector }
}

pub fn Design.place_of_pin(self, pin: Pin) -> PinPlace {
  PinPlace { plug: @place_of(pin.connector), number: pin.number }
}

// Every connector, part by part.
pub fn Design.plugs(self) -> List<ConnectorId> {
  claim every id: ConnectorId { result.has(id) == @connectors.has(id) }

  @connectors.keys().sorted_by(id => @place_of(id))
}

// The connector that this one mates with, if that comes later. So each mating is found once.
pub fn Design.later_mate(self, plug: ConnectorId) -> ConnectorId? {
  socket = try @wiring.mates.get(plug)
  if @place_of(plug) < @place_of(socket) { socket } else { none }
}

pub fn Design.part_of(self, connector: ConnectorId) -> PartId { @connectors[connector].part }

pub fn Design.connector_named(self, part: PartId, name: Str) -> ConnectorId? {
  for id, connector in @connectors {
    if connector.part == part and unicode.equals_no_case(connector.name, name) { return id }
  }

  none
}

// Checks a name for a new connector, or for the one that's being renamed.
pub fn Design.free_connector_name(
  self,
  part: PartId,
  typed: Str,
  renamed: ConnectorId? = none,
) -> Text {
  name = parse_name(typed)

  // These separate the pieces of "Tether.A:1, Tether.B:1".
  if name.has('.') or name.has(':') or name.has(',') {
    fail refusal("A connector's name can't have a dot, a colon or a comma.")
  }

  if @connector_named(part, name) is some(holder) and holder != renamed {
    fail refusal("{@parts[part].name} already has a connector called {name}.")
  }

  name
}

pub fn Design.add_connector(edit self, part: PartId, typed: Str, count: PinNumber) -> ConnectorId {
  require @parts.has(part)

  name = @free_connector_name(part, typed)
  @last_id += 1
  connector = ConnectorId(@last_id)
  @connectors[connector] = Connector { name, part }
  @wiring.set_pin_count(connector, count)
  connector
}

pub fn Design.rename_connector(edit self, connector: ConnectorId, typed: Str) {
  // Nothing changes but this connector's name.
  claim identical(self, Design { ..old self, connectors: @connectors })
  claim every id, was in old @connectors {
    @connectors.get(id) is some(now) and now.part == was.part and (id == connector or now == was)
  }

  // What was connected still is, and nothing else is.
  claim every a: Pin {
    every b: Pin {
      net.are_connected(@wiring, a, b) == net.are_connected(old @wiring, a, b)
    }
  }

  @connectors[connector].name = @free_connector_name(@part_of(connector), typed, connector)
}

pub fn Design.set_pin_count(edit self, connector: ConnectorId, count: PinNumber) {
  // No wire, mating, label or pair is lost. Mated pins are joined if both connectors have them.
  claim identical(self, Design { ..old self, wiring: @wiring })
  claim identical(@wiring.wires, old @wiring.wires) and identical(@wiring.mates, old @wiring.mates)
  claim every id, was in old @wiring.pin_counts {
    @wiring.pin_counts.get(id) == if succeeds and id == connector { count } else { was }
  }

  for pin in @wiring.pins_of(connector) {
    if pin.number > count and @is_in_use(pin) {
      fail refusal("Pin {pin.number} is in use. Clear it first.")
    }
  }

  @wiring.set_pin_count(connector, count)
}

fn Design.is_in_use(self, pin: Pin) -> Bool {
  not @wiring.wired_to(pin).is_empty() or @labels.has(pin) or @partners.has(pin)
}

pub fn Design.remove_connector(edit self, connector: ConnectorId) {
  // The connector goes, with whatever ends on it. All the rest stays.
  claim if succeeds {
    every id, _ in old @connectors { @connectors.has(id) == (id != connector) }
  }

  claim @is_what_remains_of(old self) and identical(@parts, old @parts)
  claim if fails { identical(self, old self) }

  if @connectors_of(@part_of(connector)).size == 1 {
    fail refusal("A part needs at least one connector.")
  }

  @drop_connector(connector)
}

fn Design.drop_connector(edit self, connector: ConnectorId) {
  claim every id, _ in old @connectors { @connectors.has(id) == (id != connector) }
  claim @is_what_remains_of(old self) and identical(@parts, old @parts)

  @wiring.remove_connector(connector)
  @connectors.retain((id, _) => id != connector)
  @labels.retain((pin, _) => pin.connector != connector)
  @partners.retain((pin, _) => pin.connector != connector)
}

// Wires and matings

// Whether a wire joins `a` and `b` once `pin` is wired to just these ends.
spec fn is_rewired(before: Wiring, pin: Pin, ends: [Pin], a: Pin, b: Pin) -> Bool {
  if a == pin {
    ends.has(b)
  } else if b == pin {
    ends.has(a)
  } else {
    is_listed(before.wires, a, b)
  }
}

// Makes `ends` the whole list of pins that `pin` is wired to.
pub fn Design.set_wires(edit self, pin: Pin, ends: [Pin]) {
  claim succeeds == every end in ends { (old self).can_wire(pin, end) }
  claim if fails { identical(self, old self) }
  claim differs_only_in_wires(old self, self)
  claim if succeeds {
    every a: Pin {
      every b: Pin {
        is_listed(@wiring.wires, a, b) == is_rewired(old @wiring, pin, ends, a, b)
      }
    }
  }

  for end in ends { @check_wire(pin, end) }
  @wiring.cut_wires(pin)
  for end in ends { @wiring.add_wire(pin, end) }
}

pub fn Design.add_wire(edit self, from: Pin, to: Pin) {
  claim succeeds == (old self).can_wire(from, to)
  claim if fails { identical(self, old self) }
  claim differs_only_in_wires(old self, self)
  claim every a: Pin {
    every b: Pin {
      is_new = succeeds and ((a == from and b == to) or (a == to and b == from))
      is_listed(@wiring.wires, a, b) == (is_listed(old @wiring.wires, a, b) or is_new)
    }
  }

  @check_wire(from, to)
  @wiring.add_wire(from, to)
}

// Whether `a` is a pin of `from`, and `b` is the pin of `to` with the same number.
spec fn faces(wiring: Wiring, from: ConnectorId, to: ConnectorId, a: Pin, b: Pin) -> Bool {
  a.connector == from
    and b.connector == to
    and a.number == b.number
    and wiring.has_pin(a)
    and wiring.has_pin(b)
}

// Whether these pins face each other, and neither has a wire to the other's connector.
spec fn is_gap(wiring: Wiring, from: ConnectorId, to: ConnectorId, a: Pin, b: Pin) -> Bool {
  faces(wiring, from, to, a, b)
    and (every end: Pin {
      not (end.connector == to and is_listed(wiring.wires, a, end))
    })
    and every end: Pin {
      not (end.connector == from and is_listed(wiring.wires, b, end))
    }
}

// Wires 1 to 1, 2 to 2 and so on, wherever both pins exist and neither is already wired to the
// other connector. So the crossovers can be entered first, and this fills in the rest.
pub fn Design.wire_straight(edit self, from: ConnectorId, to: ConnectorId) {
  claim if from != to and (old @connectors).get(from)?.part == (old @connectors).get(to)?.part {
    succeeds
  }

  claim if fails { identical(self, old self) }
  claim differs_only_in_wires(old self, self)
  claim if succeeds {
    every a: Pin {
      every b: Pin {
        is_new = is_gap(old @wiring, from, to, a, b) or is_gap(old @wiring, from, to, b, a)
        is_listed(@wiring.wires, a, b) == (is_listed(old @wiring.wires, a, b) or is_new)
      }
    }
  }

  for at, pin in @wiring.pins_of(from) {
    invariant differs_only_in_wires(old self, self)
    invariant if from == to or @connectors.get(from)?.part != @connectors.get(to)?.part {
      identical(self, old self)
    }

    invariant every a: Pin {
      every b: Pin {
        is_new = is_gap(old @wiring, from, to, a, b) or is_gap(old @wiring, from, to, b, a)
        is_listed(@wiring.wires, a, b)
          == (is_listed(old @wiring.wires, a, b) or (is_new and a.number <= at))
      }
    }

    opposite = Pin { ..pin, connector: to }
    is_taken = @wiring.wired_to(pin).any(end => end.connector == to)
      or @wiring.wired_to(opposite).any(end => end.connector == from)
    if @wiring.has_pin(opposite) and not is_taken { @add_wire(pin, opposite) }
  }
}

spec fn Design.can_wire(self, from: Pin, to: Pin) -> Bool {
  @wiring.has_pin(from)
    and @wiring.has_pin(to)
    and from != to
    and @connectors.get(from.connector)?.part == @connectors.get(to.connector)?.part
}

fn Design.check_wire(self, from: Pin, to: Pin) {
  claim succeeds == @can_wire(from, to)

  @check_pin(from)
  @check_pin(to)
  if from == to { fail refusal("A pin can't be wired to itself.") }
  if @part_of(from.connector) != @part_of(to.connector) {
    fail refusal("A wire stays inside one part. To join two parts, mate their connectors.")
  }
}

fn Design.check_pin(self, pin: Pin) {
  if not @wiring.has_pin(pin) {
    fail refusal("{@connector_name(pin.connector)} has no pin {pin.number}.")
  }
}

pub fn Design.mate(edit self, plug: ConnectorId, socket: ConnectorId) {
  // Any two open connectors can mate. That joins the pins that both have, and changes nothing else.
  claim succeeds
    == (plug != socket
      and not (old @wiring.mates).has(plug)
      and not (old @wiring.mates).has(socket))
  claim if fails { identical(self, old self) }
  claim differs_only_in_matings(old self, self)
  claim if succeeds {
    every a: Pin {
      every b: Pin {
        is_new = faces(@wiring, plug, socket, a, b) or faces(@wiring, plug, socket, b, a)
        @wiring.joins(a, b) == ((old @wiring).joins(a, b) or is_new)
      }
    }
  }

  if plug == socket { fail refusal("A connector can't mate with itself.") }
  for connector in [plug, socket] {
    if @wiring.mates.get(connector) is some(other) {
      fail refusal("{@connector_name(connector)} already mates with {@connector_name(other)}.")
    }
  }

  @wiring.mate(plug, socket)
}

pub fn Design.unmate(edit self, plug: ConnectorId) {
  // Only the contacts of this plug are broken. Every wire stays, even one to the same socket.
  claim differs_only_in_matings(old self, self)
  claim every a: Pin {
    every b: Pin {
      is_elsewhere = a.connector != plug and b.connector != plug
      is_kept = is_elsewhere or is_listed(@wiring.wires, a, b)
      @wiring.joins(a, b) == ((old @wiring).joins(a, b) and is_kept)
    }
  }

  @wiring.unmate(plug)
}

// Labels and pairs

pub fn Design.set_label(edit self, pin: Pin, role: Role, typed: Str) {
  @check_pin(pin)
  @labels[pin] = Label { role, name: if role is :spare { "" } else { parse_name(typed) } }
}

pub fn Design.clear_label(edit self, pin: Pin) { @labels.swap_remove(pin) }

// Pairs this pin with another of its connector, in place of any partner that it had.
pub fn Design.pair(edit self, pin: Pin, number: PinNumber) {
  partner = Pin { ..pin, number }
  @check_pin(pin)
  @check_pin(partner)
  if partner == pin { fail refusal("A pin can't be paired with itself.") }
  if @partners.get(partner) is some(other) and other != pin {
    fail refusal("Pin {number} is already paired with pin {other.number}.")
  }

  @unpair(pin)
  @partners[pin] = partner
  @partners[partner] = pin
}

pub fn Design.unpair(edit self, pin: Pin) {
  if @partners.swap_remove(pin) is some(partner) { @partners.swap_remove(partner) }
}

// Nets

// Every pin, part by part.
pub fn Design.pins(self) -> List<Pin> {
  claim every pin: Pin { result.has(pin) == @wiring.has_pin(pin) }

  @plugs().flat_map(id => @wiring.pins_of(id))
}

// Every net, each starting where a reader would: at its supply if it has one, or else at another
// labeled pin, or else at one of its ends.
pub fn Design.nets(self) -> net.Nets {
  claim @has_nets(result)

  starts = @pins().sorted_by(pin => (@rank(pin), @wiring.neighbors(pin).size))
  net.Nets.of(@wiring, starts)
}

fn Design.rank(self, pin: Pin) -> Int {
  if @labels.get(pin) is some(label) { Int(label.role) } else { Role.all.size }
}

// The name of what one of those nets carries, which is its start's. Spares carry nothing.
pub fn Design.carried_by(self, traced: net.Net) -> Str? {
  from self

  label = try @labels.get(traced.start)
  if label.role is :spare { none } else { label.name }
}

pub spec fn Design.has_nets(self, nets: net.Nets) -> Bool {
  nets.is_right_for(@wiring) and every traced in nets.all { @starts_at_source(traced) }
}

// Whether no pin of the net has a role that comes before its start's.
pub spec fn Design.starts_at_source(self, traced: net.Net) -> Bool {
  every pin, label in @labels {
    if traced.has(pin) {
      @labels.get(traced.start) is some(first) and Int(first.role) <= Int(label.role)
    }
  }
}

// Names as they're shown and typed

// As in "Tether.A".
pub fn Design.connector_name(self, connector: ConnectorId) -> Text {
  "{@parts[@part_of(connector)].name}.{@connectors[connector].name}"
}

// As in "Tether.A:3".
pub fn Design.pin_name(self, pin: Pin) -> Text { "{@connector_name(pin.connector)}:{pin.number}" }

// As in "A:3", for use within one part.
pub fn Design.short_pin_name(self, pin: Pin) -> Text {
  "{@connectors[pin.connector].name}:{pin.number}"
}

// As in "B:1, C:1".
pub fn Design.pin_list(self, pins: [Pin]) -> Text {
  pins.map(pin => @short_pin_name(pin)).join(", ")
}

pub fn Design.parse_connector(self, part: PartId, typed: Str) -> ConnectorId {
  name = unicode.trim(typed)
  @connector_named(part, name) else fail refusal("{@parts[part].name} has no connector {name}.")
}

// Reads what `short_pin_name` writes.
pub fn Design.parse_pin(self, part: PartId, typed: Str) -> Pin {
  (name, some(number)) = typed.cut(':') else fail refusal("Write a pin as in B:3.")
  pin = Pin { connector: @parse_connector(part, name), number: parse_pin_number(number) }
  @check_pin(pin)
  pin
}

// Reads what `pin_list` writes.
pub fn Design.parse_pins(self, part: PartId, typed: Str) -> List<Pin> {
  typed.split(',').filter(entry => not entry.is_blank()).map(entry => @parse_pin(part, entry))
}
