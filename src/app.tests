import ./design { parse_pin_number }
import ./helpers { Step, connector, edited, pin }

// Takes parts such as "Lead A:4 B:4, Lamp J1:2".
fn with_parts(parts: Str) -> Design {
  var design = Design.new()
  for part in parts.split(',').filter(part => not part.is_empty()) {
    words = part.words().list()
    connectors = words[1..].map(word => {
      (name, count) = word.cut(':')
      (name, parse_pin_number(count else ""))
    })

    _ = design.add_part(words[0], :cable, connectors)
  }

  design
}

// "Lead.B:3" for a pin, and "Lead.B" for a heading.
fn App.place(self) -> Text? {
  match try @cursor {
    :heading(plug) => @design().connector_name(plug)
    :pin(at) => @design().pin_name(at)
  }
}

// Where the cursor goes from this place, when Top and Lead are replaced by these parts.
fn place_after(place: Str, parts: Str) -> Text? {
  before = with_parts("Top J1:4, Lead A:4 B:4")
  var app = App.new(before)
  app.move_to(
    if place.has(':') { :pin(pin(before, place)) } else { :heading(connector(before, place)) }
  )
  app.start_over(with_parts(parts))
  app.place()
}

test "the cursor finds its pin or heading by name, wherever that now is" {
  place = each("Lead.B:3", "Lead.B")
  parts = each("Top J1:4, Lead A:4 B:4", "Lead B:3 A:4, Top J1:4", "Y A:4 B:4, Z B:4, Lead B:9")
  expect place_after(place, parts) == place
}

// Names ignore case.
expect place_after("Lead.B:3", "Top J1:4, LEAD a:4 b:4") == "LEAD.b:3"

// The pin is gone, or its connector, or its part, or every part.
expect place_after("Lead.B:3", "Top J1:4, Lead A:4 B:2") == "Lead.A:1"
expect place_after(each("Lead.B:3", "Lead.B"), "Top B:4, Lead C:4 A:4") == "Lead.C:1"
expect place_after(each("Lead.B:3", "Lead.B"), "Top J1:4, Cord A:4 B:4") == "Top.J1:1"
expect place_after(each("Lead.B:3", "Lead.B"), "") is none

test "starting over from no parts goes to the first pin" {
  var app = App.new(Design.new())
  app.start_over(with_parts("Top J1:4, Lead A:4 B:4"))
  expect app.place() == "Top.J1:1"
}

test "starting over leaves nothing to undo or redo" (before: List<Step>, after: List<Step>) {
  var app = App.new(edited(before))
  for name in ["One", "Two"] {
    app.change(design => _ = design.add_part(name, :cable, [("A", 1)]))
  }

  app.undo()

  app.start_over(edited(after))
  expect app.undo() fails Refusal { .. }
  expect app.redo() fails Refusal { .. }
  expect app.design() == edited(after)
  expect if app.cursor is some(row) { app.rows().has(row) } else { app.design().parts.is_empty() }
}
