const plug = ConnectorId(1)
const socket = ConnectorId(2)

fn pin(connector: ConnectorId, number: PinNumber) -> Pin { Pin { connector, number } }

// A plug of three pins and a socket of two.
fn two_connectors() -> Wiring {
  var wiring = Wiring.new()
  wiring.set_pin_count(plug, 3)
  wiring.set_pin_count(socket, 2)
  wiring
}

test "a wire is seen once from each end, however often it's added" {
  var wiring = two_connectors()
  wiring.add_wire(pin(plug, 1), pin(socket, 2))
  wiring.add_wire(pin(socket, 2), pin(plug, 1))
  expect wiring.neighbors(pin(plug, 1)) == [pin(socket, 2)]
  expect wiring.neighbors(pin(socket, 2)) == [pin(plug, 1)]
}

test "cutting the wires at a pin leaves the other wires" {
  var wiring = two_connectors()
  wiring.add_wire(pin(plug, 1), pin(socket, 1))
  wiring.add_wire(pin(plug, 2), pin(socket, 1))
  wiring.cut_wires(pin(plug, 1))
  expect wiring.neighbors(pin(plug, 1)).is_empty()
  expect wiring.neighbors(pin(socket, 1)) == [pin(plug, 2)]
}

test "mating joins the pins that both connectors have, until either is unplugged" {
  var wiring = two_connectors()
  wiring.mate(plug, socket)
  expect wiring.neighbors(pin(plug, 2)) == [pin(socket, 2)]
  expect wiring.neighbors(pin(plug, 3)).is_empty()

  wiring.unmate(each(plug, socket))
  expect wiring.mates.is_empty()
}

test "a connector takes its wires and its mating with it" {
  var wiring = two_connectors()
  wiring.add_wire(pin(plug, 3), pin(socket, 1))
  wiring.mate(plug, socket)
  wiring.remove_connector(plug)
  expect wiring.neighbors(pin(socket, 1)).is_empty() and wiring.mates.is_empty()
  expect not wiring.has_pin(pin(plug, 1))
}

test "a pin whose last wire is cut is as if it had never had one" {
  var wiring = two_connectors()
  wiring.add_wire(pin(plug, 1), pin(socket, 2))
  wiring.cut_wires(pin(plug, 1))
  expect wiring == two_connectors()
}
