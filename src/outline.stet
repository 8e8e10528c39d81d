// Lays out a net, or one path through it, with a line for each pin.
import ./net { Net, Visit }
import ./wiring { Pin, Wiring }

// `lead` draws the branches, and says how the pin is reached from the one above it. `loops` has the
// other pins that it's joined to, which the branches can't show.
pub data Line { lead: Text, pin: Pin, loops: List<Pin> = [] }

fn step(wiring: Wiring, from: Pin, to: Pin) -> Str {
  if wiring.contact(from) == to { "plug " } else { "wire " }
}

const first_lead = "from "

pub fn of_path(wiring: Wiring, path: [Pin]) -> List<Line> {
  List.filled_by(path.size, at => Line {
    lead: if at == 0 { first_lead } else { step(wiring, path[at - 1], path[at]) },
    pin: path[at],
  })
}

// A chain runs straight down, however long it is. At a fork, the branch with the most pins goes on
// that way, and the others are indented above it.
pub fn of_net(wiring: Wiring, traced: Net) -> List<Line> {
  visits = traced.visits
  children = branches(visits)
  var lines = List<Line>()

  // Each entry has a visit, the lead of its own line, and the margin of the lines below it.
  var pending: List<(Size, Text, Text)> = [(0, first_lead, "")]
  while pending.pop() is some((at, lead, margin)) {
    (pin, below) = (visits[at].pin, children[at])
    drawn = below.map(child => visits[child].pin) + [visits[visits[at].parent].pin]
    lines.push(Line {
      lead,
      pin,
      loops: wiring.neighbors(pin).filter(other => not drawn.has(other)),
    })

    for index, child in reverse below {
      (branch, rail) = if index == below.size - 1 { ("", "") } else { ("├ ", "│ ") }
      pending.push((child, margin + branch + step(wiring, pin, visits[child].pin), margin + rail))
    }
  }

  lines
}

// For each visit, the ones that it led to, with the one that leads to the most pins moved last.
fn branches(visits: [Visit]) -> List<List<Size>> {
  var children = List.filled(visits.size, List<Size>()), sizes = List.filled(visits.size, 1)
  for at in 1..visits.size { children[visits[at].parent].push(at) }

  // A visit comes after its parent, so its size is complete by the time that it's added.
  for at in reverse 1..visits.size { sizes[visits[at].parent] += sizes[at] }

  for edit below in children {
    trunk = below.max_by(child => (sizes[child], child)) else continue
    below.retain(child => child != trunk)
    below.push(trunk)
  }

  children
}
