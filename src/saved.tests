import ./helpers { Step, edited }

const sample = """
  \{
    "parts": [
      \{
        "name": "Lead", "kind": "cable", "connectors": \{"A": 3, "B": 3},
        "wires": \{"A:1": "B:1, B:2"}, "labels": \{"A:1": "supply 24 V"}, "pairs": \{"A:2": 3}
      }
    ],
    "mates": \{"Lead.A": "Lead.B"}
  }
  """

// Everything in a design, by name and in no particular order.
fn facts(design: Design) -> Set<Text> {
  var all = Set<Text>()
  for _, part in design.parts { all.add("{part.name} is a {part.kind}") }
  for id, count in design.wiring.pin_counts { all.add("{design.connector_name(id)} has {count}") }
  for a, b in design.wiring.mates {
    all.add("{design.connector_name(a)} mates {design.connector_name(b)}")
  }

  for a, ends in design.wiring.wires {
    for b in ends { all.add("{design.pin_name(a)} wire {design.pin_name(b)}") }
  }

  for a, label in design.labels { all.add("{design.pin_name(a)} is {label}") }
  for a, b in design.partners { all.add("{design.pin_name(a)} pair {design.pin_name(b)}") }
  all
}

fn reason_for(file: [u8]) -> Text? {
  _ = decode(file) catch e { return e.reason }
  none
}

test "whatever is edited reads back the same" (steps: List<Step>) {
  design = edited(steps)
  expect facts(decode(encode(design))) == facts(design)
}

test "the file's format stays as it is" {
  expect encode(decode(sample)).words().list().join("") == sample.words().list().join("")
}

test "a file that makes no sense is refused, and not read in part" {
  (good, bad) = each(
    (`"cable"`, `"rope"`),
    (`"B": 3`, `"B": 1000`),
    (`"B": 3`, `"B": 3, "b": 3`),
    (`"A": 3, "B": 3`, ""),
    (`B:2"`, `B:4"`),
    (`B:2"`, `C:2"`),
    (`B:2"`, `B:2", "A:1": "B:3"`),
    (`supply 24 V`, `supply`),
    (`supply 24 V`, `spare 24 V`),
    (`supply 24 V`, `power 24 V`),
    (`24 V"`, `24 V", "a:1": "spare"`),
    (`"A:2": 3`, `"A:2": 3, "A:3": 1`),
    (`"Lead.B"`, `"Lead.A"`),
    (`"Lead.B"`, `"Other.B"`),
    (`"Lead.B"`, `"B"`),
    (`"mates"`, `"colors": [], "mates"`),
  )
  expect sample.contains(good)
  expect decode(sample.replace(good, bad)) fails Refusal { .. }
}

expect decode(each("", "\{}", "shopping list")) fails Refusal { .. }

test "a refusal says what's wrong, and where" {
  (good, bad, reason) = each(
    (`"B": 3`, `"B": 1000`, "Lead's entry for connector B under its connectors must be 1 to 999."),
    (`"B": 3`, `"A": 3`, "Lead lists connector A twice under its connectors."),
    (`"kind": "cable",`, "", "Lead's kind is missing."),
    (`"Lead",`, `7,`, `part 1's "name" must be a string.`),
    (`"Lead",`, `" ",`, "In part 1: A name can't be blank."),
    (`B:2"`, `B:4"`, "In Lead: Lead.B has no pin 4."),
    (`"Lead.B"`, `"Lead.A"`, "In its mates, at Lead.A: A connector can't mate with itself."),
    (`"Lead.B"`, `"Lead.B", "Lead.A": "B"`, "it lists plug Lead.A twice under its mates."),
    (`"cable"`, `cable`, "it must be JSON, but has a syntax error at line 4, column 31."),
  )
  expect reason_for(sample.replace(good, bad)) == reason
}

test "whatever byte is changed, a refusal has no escape code or JSON path" (at: Size, byte: u8) {
  var file = copy sample.bytes
  file[at % file.size] = byte
  if reason_for(file) is some(reason) {
    expect "\\*[".bytes.all(junk => junk == byte or not reason.bytes.has(junk))
  }
}
