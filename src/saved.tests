import ./helpers { Step, chain, edited, label, pair }

// Everything in a design, by name and in no particular order.
fn facts(design: Design) -> Set<Text> {
  var all = Set<Text>()
  for _, part in design.parts { all.add("{part.name} is a {part.kind}") }
  for id, count in design.wiring.pin_counts { all.add("{design.connector_name(id)} has {count}") }
  for a, b in design.wiring.mates {
    all.add("{design.connector_name(a)} mates {design.connector_name(b)}")
  }

  for a, ends in design.wiring.wires {
    for b in ends { all.add("{design.pin_name(a)} wire {design.pin_name(b)}") }
  }

  for a, label in design.labels { all.add("{design.pin_name(a)} is {label}") }
  for a, b in design.partners { all.add("{design.pin_name(a)} pair {design.pin_name(b)}") }
  all
}

test "whatever is edited reads back the same" (steps: List<Step>) {
  design = edited(steps)
  expect facts(decode(encode(design))) == facts(design)
}

const sample = """
  \{
    "parts": [
      \{
        "name": "Lead", "kind": "cable", "connectors": \{"A": 3, "B": 3},
        "wires": \{"A:1": "B:1, B:2"}, "labels": \{"A:1": "supply 24 V"}, "pairs": \{"A:2": 3}
      }
    ],
    "mates": \{"Lead.A": "Lead.B"}
  }
  """

test "the format stays as it is" {
  expect encode(decode(sample)).words().list().join("") == sample.words().list().join("")
}

test "a file that makes no sense is refused, and not read in part" {
  (good, bad) = each(
    (`"cable"`, `"rope"`),
    (`"B": 3`, `"B": 1000`),
    (`"B": 3`, `"B": 3, "b": 3`),
    (`"A": 3, "B": 3`, ""),
    (`B:2"`, `B:4"`),
    (`B:2"`, `C:2"`),
    (`B:2"`, `B:2", "A:1": "B:3"`),
    (`supply 24 V`, `supply`),
    (`supply 24 V`, `spare 24 V`),
    (`supply 24 V`, `power 24 V`),
    (`24 V"`, `24 V", "a:1": "spare"`),
    (`"A:2": 3`, `"A:2": 3, "A:3": 1`),
    (`"Lead.B"`, `"Lead.A"`),
    (`"Lead.B"`, `"Other.B"`),
    (`"Lead.B"`, `"B"`),
    (`"mates"`, `"colors": [], "mates"`),
  )
  expect sample.contains(good)
  expect decode(sample.replace(good, bad)) fails Refusal { .. }
}

expect decode(each("", "\{}", "shopping list")) fails Refusal { .. }
