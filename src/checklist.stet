// Writes the bench checklist, as plain text to print.
import ./bench { Group, Setup }
import ./design { Design }
import ./net { Nets }
import ./problems
import ./wiring { Pin }
import ./wording

const page_width = 78

pub fn write(design: Design, title: Str) -> Text {
  var page = "BENCH CHECKLIST: {title}\n\n"
  page.add("Tested by ______________________   Date ______________\n\n")
  page.add("Unplug all equipment, and use a continuity meter.\n")
  page.add("A:2-4 means each of pins 2, 3 and 4 of connector A.\n")

  flagged = problems.find(design)
  if not flagged.is_empty() {
    page.add("\nWARNING: the tables have {flagged.size.with_noun("problem", "problems")}.")
    page.add(" Hardware that passes will have the same.\n")
    for problem in flagged {
      page.add("  {problem.kind.title}: {wording.describe(design, problem)}\n")
    }
  }

  nets = design.nets()
  for index, setup in bench.setups(design) {
    page.add("\n\n{index + 1}. {heading(design, setup)}\n")
    for (plug, socket) in setup.matings {
      page.add("   Plug {design.connector_name(plug)} into {design.connector_name(socket)}.\n")
    }

    page.add(readings(design, nets, setup))
  }

  page
}

fn heading(design: Design, setup: Setup) -> Text {
  names = setup.parts.map(part => design.parts[part].name).join(" + ")
  if setup.matings.is_empty() { "{names}, by itself" } else { "{names}, plugged together" }
}

fn readings(design: Design, nets: Nets, setup: Setup) -> Text {
  var connected = "", separate = ""
  group_pins = setup.groups.map(group => group.pin)
  for index, group in setup.groups {
    from = name(design, setup, group.pin)
    note = design.carried_by(nets.net_of(group.pin)).map(carried => "  ({carried})") else ""
    for pin in group.joined {
      connected.add("   [ ] {from} to {name(design, setup, pin)}{note}\n")
    }

    later = runs(group_pins[index + 1..]).map(((first, last)) => {
      if first == last {
        name(design, setup, first)
      } else {
        "{name(design, setup, first)}-{last.number}"
      }
    })

    if not later.is_empty() { separate.add(wrapped("   [ ] {from} to ", later)) }
  }

  "\n   SHOULD show a connection\n{or_nothing(connected)}"
    + "\n   Should NOT show a connection\n{or_nothing(separate)}"
}

fn or_nothing(lines: Str) -> Str {
  if lines.is_empty() { "   (nothing to probe)\n" } else { lines }
}

fn name(design: Design, setup: Setup, pin: Pin) -> Text {
  if setup.parts.size == 1 { design.short_pin_name(pin) } else { design.pin_name(pin) }
}

// Returns the first and the last pin of each run of consecutive pins.
fn runs(pins: [Pin]) -> List<(Pin, Pin)> {
  var found = List<(Pin, Pin)>()
  for pin in pins {
    if found.last() is some((first, last))
        and last.connector == pin.connector
        and last.number + 1 == pin.number {
      found[found.size - 1] = (first, pin)
    } else {
      found.push((pin, pin))
    }
  }

  found
}

// Lists the entries after `lead`, and breaks lines only between them.
fn wrapped(lead: Str, entries: [Text]) -> Text {
  indent = lead.char_count()
  var lines = Text(lead), width = indent
  for index, entry in entries {
    if index > 0 {
      fits = width + 2 + entry.char_count() < page_width
      lines.add(if fits { ", " } else { ",\n" + " ".repeat(indent) })
      width = if fits { width + 2 } else { indent }
    }

    lines.add(entry)
    width += entry.char_count()
  }

  lines + "\n"
}
