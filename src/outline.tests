import random
import ./design { Design }
import ./helpers { Step, add, edited, pin, tethered }

fn drawn(design: Design, lines: [Line]) -> List<Text> {
  lines.map(line => {
    loops = line.loops.map(other => " +{design.pin_name(other)}").join("")
    "{line.lead}{design.pin_name(line.pin)}{loops}"
  })
}

// One net of up to 60 pins, which may be a long string or a bush, and has a few loops.
fn tangle(edit rng: random.Rng) -> Design {
  var design = Design.new()
  add(edit design, "Box", :equipment, 1 + rng.below(60))
  (pins, reach) = (design.pins(), 1 + rng.below(8))
  for at in 1..pins.size {
    design.add_wire(pins[at], pins[at - 1 - rng.below(min(at, reach))])
  }

  for _ in 0..rng.below(3) {
    (from, to) = (pins[rng.below(pins.size)], pins[rng.below(pins.size)])
    if from != to { design.add_wire(from, to) }
  }

  design
}

// A plain model of the layout, for this visit and all that's reached through it.
fn branch(design: Design, traced: Net, at: Size) -> List<Text> {
  var lines: List<Text> = [
    "{if at == 0 { "from" } else { "wire" }} {design.pin_name(traced.visits[at].pin)}",
  ]
  var branches = List<List<Text>>()
  for child in at + 1..traced.visits.size {
    if traced.visits[child].parent == at { branches.push(branch(design, traced, child)) }
  }

  most = branches.map(each_branch => each_branch.size).max() else return lines
  trunk =
    branches.remove(branches.find_last_where(other => other.size == most) else panic("it's there"))
  for side in branches {
    for index, line in side { lines.push("{if index == 0 { "├" } else { "│" }} {line}") }
  }

  lines + trunk
}

test "branches are indented, and a wire that closes a loop is noted at both ends" {
  design = tethered("A:1-B:1 A:1-B:2 B:1-B:2")
  traced = Net.of(design.wiring, pin(design, "Top.J1:1"))
  expect drawn(design, of_net(design.wiring, traced)) == [
    "from Top.J1:1",
    "plug Tether.A:1",
    "├ wire Tether.B:1 +Tether.B:2",
    "│ plug End.J1:1",
    "wire Tether.B:2 +Tether.B:1",
    "plug End.J1:2",
  ]
  expect drawn(design, of_path(design.wiring, traced.path_to(pin(design, "End.J1:2"))))
    == ["from Top.J1:1", "plug Tether.A:1", "wire Tether.B:2", "plug End.J1:2"]
}

test "any pin's outline has exactly the pins that it reaches, once each" (steps: List<Step>) {
  design = edited(steps)
  nets = design.nets()
  for start in design.pins() {
    lines = of_net(design.wiring, nets.all[nets.number_of(start)])
    expect lines.map(line => line.pin).sorted() == Net.of(design.wiring, start).pins().sorted()
  }
}

test "the largest branch goes on last and unindented, so an indent at least halves a net" (
  seed: u64,
) {
  var rng = random.new(seed)
  design = tangle(edit rng)
  pins = design.pins()
  traced = Net.of(design.wiring, pins[rng.below(pins.size)])
  lines = of_net(design.wiring, traced)
  expect lines.map(line => line.pin).sorted() == pins

  deepest = lines.map(line => (line.lead.char_count() - "wire ".size) / 2).max() else 0
  expect 1 << deepest <= pins.size
  expect lines.map(line => "{line.lead}{design.pin_name(line.pin)}") == branch(design, traced, 0)
}
