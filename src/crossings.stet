// Tells whether two labels are a crossed pair, by looking for the chain that they've changed places
// with.
import ./design { Design, Label }
import ./matching
import ./net { Nets, are_connected }
import ./rules
import ./wiring { ConnectorId, Pin }

// A design, with its labels filed so that the other chain is found without a search.
pub type LabelIndex { pub readonly design: read Design, nets: read Nets, lines: Lines }
  claim @design.has_nets(@nets) and is_index_of(@lines, @design.labels, @nets)

pub fn LabelIndex.of(design: Design, nets: Nets) -> LabelIndex {
  proved require design.has_nets(nets)
  claim identical(result.design, design)

  LabelIndex { design, nets, lines: lines_of(design.labels, nets) }
}

// Whether another net joins the same two connectors, and exchanging ends would make both match.
pub fn LabelIndex.is_crossed(self, from: Pin, to: Pin) -> Bool {
  claim result == rules.is_crossed(@design, from, to)

  (sent, arrived) = (@design.labels[from], @design.labels[to])
  if not sent.role.is_signal or from.connector == to.connector { return false }

  prove every a, _ in @design.labels {
    every b, _ in @design.labels {
      (@nets.number_of(a) == @nets.number_of(b)) == are_connected(@design.wiring, a, b)
    }
  } by {
    net.same_number_means_connected(@design.wiring, @nets, a, b)
  }

  names = matching.line_names(arrived)
  proof matches_are_filed(@lines, @design.labels, @nets, arrived, names)
  for at, name in names {
    invariant every done in names[..at] {
      every near: Pin {
        if near.connector == from.connector and is_under(@lines, @nets, near, done) {
          not is_other_leg(@design, @nets, @nets.number_of(near), from, to)
        }
      }
    }

    candidates = @lines.get((from.connector, name)) else continue
    is_found = candidates.any((number, _) => {
      number != @nets.number_of(from)
        and @has_match_at(number, from.connector, arrived)
        and @has_match_at(number, to.connector, sent)
    })

    if is_found { return true }
  }

  false
}

// Whether the net with this number has a label at this connector that matches the wanted one.
fn LabelIndex.has_match_at(self, number: Size, connector: ConnectorId, wanted: Label) -> Bool {
  claim result == reaches_match(@design, @nets, number, connector, wanted)

  names = matching.line_names(wanted)
  proof matches_are_filed(@lines, @design.labels, @nets, wanted, names)
  names.any(name => {
    @lines.get((connector, name)) is some(by_net)
      and by_net.get(number) is some(pins)
      and pins.any(far => matching.matches(@design.labels[far], wanted))
  })
}

// Whether the net with this number could exchange ends with that of `from` and `to`.
spec fn is_other_leg(design: Design, nets: Nets, number: Size, from: Pin, to: Pin) -> Bool {
  number != nets.number_of(from)
    and reaches_match(design, nets, number, from.connector, design.labels[to])
    and reaches_match(design, nets, number, to.connector, design.labels[from])
}

spec fn reaches_match(
  design: Design,
  nets: Nets,
  number: Size,
  connector: ConnectorId,
  wanted: Label,
) -> Bool {
  any pin, label in design.labels {
    pin.connector == connector
      and rules.are_matched(label, wanted)
      and nets.number_of(pin) == number
  }
}

// The outputs, signals and inputs, by connector and by each name that their line may have, and then
// by the number of their net.
type Lines = Map<(ConnectorId, Text), Map<Size, List<Pin>>>

spec fn is_index_of(lines: Lines, labels: Map<Pin, Label>, nets: Nets) -> Bool {
  (every pin, label in labels { is_filed(lines, nets, pin, label) })
    and has_only_labeled(lines, labels, nets)
}

spec fn is_filed(lines: Lines, nets: Nets, pin: Pin, label: Label) -> Bool {
  every name: Text {
    if rules.suits_line(label, name) { is_under(lines, nets, pin, name) }
  }
}

spec fn is_under(lines: Lines, nets: Nets, pin: Pin, name: Text) -> Bool {
  nets.has(pin)
    and lines.get((pin.connector, name)) is some(by_net)
    and by_net.get(nets.number_of(pin)) is some(pins)
    and pins.has(pin)
}

spec fn has_only_labeled(lines: Lines, labels: Map<Pin, Label>, nets: Nets) -> Bool {
  every key, by_net in lines {
    every number, pins in by_net {
      every pin in pins {
        pin.connector == key.0
          and labels.has(pin)
          and nets.has(pin)
          and nets.number_of(pin) == number
      }
    }
  }
}

fn lines_of(labels: Map<Pin, Label>, nets: Nets) -> Lines {
  proved require every pin, _ in labels { nets.has(pin) }
  claim is_index_of(result, labels, nets)

  var lines = Lines()
  for pin, label in labels {
    invariant has_only_labeled(lines, labels, nets)
    invariant every done, held in labels { _rest.has(done) or is_filed(lines, nets, done, held) }

    spec before = lines
    names = matching.line_names(label)
    for at, name in names {
      invariant has_only_labeled(lines, labels, nets)
      invariant every done in names[..at] { is_under(lines, nets, pin, done) }
      invariant every other: Pin {
        every filed: Text {
          if is_under(before, nets, other, filed) { is_under(lines, nets, other, filed) }
        }
      }

      edit by_net = lines.get_or_insert((pin.connector, name), Map())
      by_net.get_or_insert(nets.number_of(pin), []).push(pin)
    }
  }

  lines
}

// A label that matches the wanted one is under one of the names that its line may have.
proof fn matches_are_filed(
  lines: Lines,
  labels: Map<Pin, Label>,
  nets: Nets,
  wanted: Label,
  names: [Text],
) {
  require is_index_of(lines, labels, nets)
  require every name: Text { names.has(name) == rules.suits_line(wanted, name) }
  claim every pin, label in labels {
    if rules.are_matched(label, wanted) {
      any name in names { is_under(lines, nets, pin, name) }
    }
  } by {
    spec shared_name = if rules.listens_to(label, wanted) { wanted.name } else { label.name }
    prove names.has(shared_name) and is_under(lines, nets, pin, shared_name)
  }
}
