import ./wiring { ConnectorId, PinNumber }

type Small = Int where 1 <= it <= 4

fn pin(connector: Int, number: PinNumber) -> Pin {
  Pin { connector: ConnectorId(connector), number }
}

test "a path crosses wires and plugs, and takes the short way round a loop" {
  var wiring = Wiring.new()
  for connector in 1..=4 { wiring.set_pin_count(ConnectorId(connector), 3) }
  wiring.add_wire(pin(1, 1), pin(2, 2))
  wiring.mate(ConnectorId(2), ConnectorId(3))
  wiring.add_wire(pin(3, 2), pin(4, 1))
  wiring.add_wire(pin(4, 1), pin(4, 3))
  wiring.add_wire(pin(4, 3), pin(3, 2))

  net = Net.of(wiring, pin(1, 1))
  expect net.path_to(pin(4, 3)) == [pin(1, 1), pin(2, 2), pin(3, 2), pin(4, 3)]
  expect net.path_to(pin(1, 1)) == [pin(1, 1)]
  expect net.pins().size == 5 and not net.has(pin(2, 1))
}

// The model gives every pin a color, and repaints one side whenever two pins are joined.
test "a net has the pins that a plain model joins" (
  counts: [Small; 4],
  wires: List<(Small, Small, Small, Small)>,
  matings: List<(Small, Small)>,
) {
  var wiring = Wiring.new(), joints = List<(Pin, Pin)>(), colors = Map<Pin, Int>()
  for index, count in counts {
    wiring.set_pin_count(ConnectorId(index + 1), count)
    for number in 1..=count { colors[pin(index + 1, number)] = colors.size }
  }

  for (a, a_number, b, b_number) in wires.first_items(8) {
    (from, to) = (pin(a, a_number), pin(b, b_number))
    if not colors.has(from) or not colors.has(to) { continue }
    wiring.add_wire(from, to)
    joints.push((from, to))
  }

  for (a, b) in matings {
    if wiring.mates.has(ConnectorId(a)) or wiring.mates.has(ConnectorId(b)) { continue }
    wiring.mate(ConnectorId(a), ConnectorId(b))
    for number in 1..=min(counts[a - 1], counts[b - 1]) {
      joints.push((pin(a, number), pin(b, number)))
    }
  }

  for (from, to) in joints {
    (kept, painted) = (colors[from], colors[to])
    for other in colors.keys() {
      if colors[other] == painted { colors[other] = kept }
    }
  }

  for start, color in colors {
    expect Set.of(Net.of(wiring, start).pins())
      == Set.of(colors.filter((_, c) => c == color).keys())
  }
}
