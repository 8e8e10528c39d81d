import ./design { Design }
import ./helpers { Step, chain, edited, pin }

fn drawn(design: Design, lines: [Line]) -> List<Text> {
  lines.map(line => {
    loops = line.loops.map(other => " +{design.pin_name(other)}").join("")
    "{line.lead}{design.pin_name(line.pin)}{loops}"
  })
}

test "branches are indented, and a wire that closes a loop is noted at both ends" {
  design = chain("A:1-B:1 A:1-B:2 B:1-B:2")
  traced = Net.of(design.wiring, pin(design, "Top.J1:1"))
  expect drawn(design, of_net(design.wiring, traced)) == [
    "from Top.J1:1",
    "plug Lead.A:1",
    "├ wire Lead.B:1 +Lead.B:2",
    "│ plug Sub.J1:1",
    "└ wire Lead.B:2 +Lead.B:1",
    "  plug Sub.J1:2",
  ]
  expect drawn(design, of_path(design.wiring, traced.path_to(pin(design, "Sub.J1:2"))))
    == ["from Top.J1:1", "plug Lead.A:1", "wire Lead.B:2", "plug Sub.J1:2"]
}

test "any pin's outline has exactly the pins that it reaches, once each" (steps: List<Step>) {
  design = edited(steps)
  nets = design.nets()
  for start in design.pins() {
    lines = of_net(design.wiring, nets.all[nets.number_of(start)])
    expect lines.map(line => line.pin).sorted() == Net.of(design.wiring, start).pins().sorted()
  }
}
