// Lays out a net, or one path through it, with a line for each pin.
import ./net { Net }
import ./wiring { Pin, Wiring }

// `lead` draws the branches, and says how the pin is reached from the one above it. `loops` has the
// other pins that it's joined to, which the branches can't show.
pub data Line { lead: Text, pin: Pin, loops: List<Pin> = [] }

fn step(wiring: Wiring, from: Pin, to: Pin) -> Str {
  if wiring.contact(from) == to { "plug " } else { "wire " }
}

const first_lead = "from "

pub fn of_path(wiring: Wiring, path: [Pin]) -> List<Line> {
  List.filled_by(path.size, at => Line {
    lead: if at == 0 { first_lead } else { step(wiring, path[at - 1], path[at]) },
    pin: path[at],
  })
}

// A chain runs straight down, however long it is, and is indented only where it branches.
pub fn of_net(wiring: Wiring, traced: Net) -> List<Line> {
  visits = traced.visits
  var children = List.filled(visits.size, List<Size>())
  for at in 1..visits.size { children[visits[at].parent].push(at) }

  var lines = List<Line>()

  // Each entry has a visit, the lead of its own line, and the margin of the lines below it.
  var pending: List<(Size, Text, Text)> = [(0, first_lead, "")]
  while pending.pop() is some((at, lead, margin)) {
    (pin, below) = (visits[at].pin, children[at])
    drawn = below.map(child => visits[child].pin) + [visits[visits[at].parent].pin]
    lines.push(Line {
      lead,
      pin,
      loops: wiring.neighbors(pin).filter(other => not drawn.has(other)),
    })

    for index, child in reverse below {
      (branch, rail) = branch_marks(index, below.size)
      pending.push((child, margin + branch + step(wiring, pin, visits[child].pin), margin + rail))
    }
  }

  lines
}

fn branch_marks(index: Int, count: Int) -> (Str, Str) {
  if count == 1 { ("", "") } else if index == count - 1 { ("└ ", "  ") } else { ("├ ", "│ ") }
}
