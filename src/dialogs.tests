import random
import ./desk { Desk }
import ./helpers { add, lander, mate, shows }
import ./keys { clear, escape, right }
import ./saved

// Parts and connectors whose names contain one another, in any order, with some of them mated.
fn nested_names(edit rng: random.Rng) -> Design {
  var design = Design.new(), parts = ["Y", "Battery", "C1", "DC1"], plugs = ["J1", "J10"]
  rng.shuffle(edit parts)
  for name in parts {
    rng.shuffle(edit plugs)
    _ = design.add_part(name, :cable, plugs.map(plug => (plug, 2)))
  }

  var ids = design.plugs()
  rng.shuffle(edit ids)
  for at in 0..rng.below(3) { design.mate(ids[2 * at], ids[2 * at + 1]) }
  design
}

// Each of these spells one piece of a name in ways that some comparison takes to be the same.
const spellings = [
  ["a", "\u{e2}", "a\u{302}", "\u{c2}"],
  ["ss", "ß", "SS", "\u{1e9e}"],
  ["fi", "\u{fb01}", "Fİ", "fi\u{307}"],
]

// Parts and connectors with whichever of those spellings are accepted, and some of them mated.
fn like_names(edit rng: random.Rng) -> Design {
  var design = Design.new()
  (for_parts, for_plugs) = (spellings[rng.below(3)], spellings[rng.below(3)])
  for _ in 0..4 {
    owner = design.add_part("M{for_parts[rng.below(4)]}", :equipment, [("J", 1)]) catch _ {
      continue
    }

    for _ in 0..3 {
      _ = design.add_connector(owner, "J{for_plugs[rng.below(4)]}", 1) catch _ { continue }
    }
  }

  var ids = design.plugs()
  rng.shuffle(edit ids)
  if rng.below(2) == 0 { design.mate(ids[0], ids[1]) }
  design
}

fn expect_named_plug_to_mate(before: Design, edit rng: random.Rng) {
  ids = before.plugs()
  (plug, named) = (ids[rng.below(ids.size)], ids[rng.below(ids.size)])
  name = before.connector_name(named)

  var desk = Desk.new(before)
  desk.screen.app.move_to(:heading(plug))
  desk.press("m{if rng.below(2) == 0 { name } else { name.lower_ascii() }}\r")
  if named == plug or before.wiring.mates.has(named) {
    expect desk.screen.app.design() == before
  } else {
    expect desk.screen.app.design().wiring.mates.get(plug) == named
  }
}

// Prompts and the help

test "a refused answer can be corrected or dropped, and its letters aren't commands" {
  var desk = Desk.new(lander())
  expect shows(desk.press(right + "w{clear}qux:1\r"), ["Tether has no connector qux.", "qux:1"])
  expect desk.press("{clear}9\r").contains("Tether.B has no pin 9.")
  expect not desk.press(escape).contains("is wired to")
  expect desk.screen.app.revision == 0 and not desk.session.has_quit()
}

test "the prompt for a load mentions a range, and the others keep their hints" {
  (key, hint) = each(
    ("l", "a range of volts such as 9-36V."),
    ("i", "RXD matches TXD"),
    (each("v", "o", "s"), "have the same name."),
  )
  var desk = Desk.new(lander())
  expect desk.press(key).contains(hint)
}

test "the help fits a small terminal" {
  var desk = Desk.new(lander())
  screen = desk.press("?")
  expect shows(screen, ["THIS PIN", "a loose end is marked ?"])
  expect shows(screen, ["╭ Keys", "o  label it an output", "i  label it an input"])
  expect shows(screen, ["f  read the file again", "╰{"─".repeat(72)}╯"])
}

// Choosing a plug to mate

test "typing a plug's whole name mates that plug, though an earlier name contains it" {
  var desk = Desk.new(Design.new())
  desk.press("ncBattery\r2\rnsY\r2\rneLamp\r2\r")
  expect desk.press("mY.A\r").contains("J1: 2 pins, mates Y.A")
}

test "typing the name of a plug that's taken doesn't mate another in its place" {
  var desk = Desk.new(lander())
  screen = desk.press("ncBattery\r8\rneProbe\r8\rmY.A\r")
  expect shows(screen, ["J1: 8 pins, open", "Y.A already mates with Tether.B."])
}

test "typing a plug's whole name mates that plug, and not one whose name is only like it" {
  (one, other) = each(("Masse", "Maße"), ("C\u{e2}ble", "Ca\u{302}ble"))
  (parts, named) = (each([one, other], [other, one]), each(one, other))
  var design = Design.new()
  for name in ["Top", parts[0], parts[1]] { add(edit design, name, :equipment, 1) }

  var desk = Desk.new(saved.decode(saved.encode(design)))
  desk.press("m{each("{named}.J1", "{named}.J1".lower_ascii())}\r")
  mate(edit design, "Top.J1", "{named}.J1")
  expect desk.screen.app.design() == design
}

test "a like spelling still finds a plug if no other has that name" {
  var design = Design.new()
  for name in ["Top", "Grosse Masse", "Maße"] { add(edit design, name, :equipment, 1) }
  var desk = Desk.new(design)
  expect desk.press("mMASSE.J1\r").contains("J1: 1 pin, mates Maße.J1")
}

test "a plug that's named in full is mated if it's free, and else nothing changes" (seed: u64) {
  set_time_limit(120s)
  var rng = random.new(seed)
  before = nested_names(edit rng)
  expect_named_plug_to_mate(before, edit rng)
}

test "a plug that's named in full is mated among names that differ only in spelling" (seed: u64) {
  set_time_limit(120s)
  var rng = random.new(seed)
  before = saved.decode(saved.encode(like_names(edit rng)))
  for _ in 0..4 { expect_named_plug_to_mate(before, edit rng) }
}
