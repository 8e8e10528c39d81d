// A Session runs the view with no terminal.
import ./design { Design }
import ./saved

const lander_file: [u8] = embed "../examples/lander.json"
const up = "\x1b[A"
const down = "\x1b[B"
const right = "\x1b[C"
const escape = "\x1b"

type Desk { app: App, session: ui.Session }

fn Desk.new(design: Design, size: (Int, Int) = (80, 24)) -> Desk {
  Desk { app: App.new(design), session: ui.Session.new(size) }
}

fn lander() -> Desk { Desk.new(saved.decode(lander_file)) }

// Types the keys, and returns the screen.
fn Desk.press(edit self, keys: Str) -> ignorable Text {
  @session.send_keys(keys)
  @session.render((edit provider) => with ui.View = edit provider { show(edit @app) }).text()
}

fn shows(screen: Str, texts: [Str]) -> Bool { texts.all(text => screen.contains(text)) }

test "moving onto a pin shows its whole path, and no other pins" {
  var desk = lander()
  screen = desk.press(right + down.repeat(4))
  expect shows(screen, ["Path of Tether.A:5", "from Lander.J1:5 signal RX+", "wire Pigtail.B:3"])
  expect screen.contains("plug Camera.J1:3 signal RX+") and not screen.contains("Lamp.J1:2")
}

test "the table has each pin's wires, its pair and what it carries" {
  var desk = lander()
  expect shows(desk.press(right), ["A: 8 pins, mates Lander.J1", "!   3 B:3          4    (TX+)"])
}

test "the table follows the cursor along a path" {
  var desk = lander()
  expect shows(desk.press("\t" + down.repeat(5)), ["Pigtail (adapter)", "Path of Pigtail.A:1"])
}

test "a problem shows its own path, which can be walked" {
  var desk = lander()
  screen = desk.press("\t\t")
  expect shows(screen, ["Problems: 4", "╭ Wrong power", "wire Y.C:1"])
    and not screen.contains("Y.B:1")
  expect shows(desk.press("\r" + down), ["Tether (cable)", "╭ Wrong power"])
  expect desk.press(escape).contains("Path of Tether.A:1")
}

test "a connector's heading lists the plugs that mate" {
  var desk = lander()
  expect shows(desk.press(up), ["Tether.B mates Y.A", "Y.C mates Lamp.J1"])
}

test "the current part's tab is in view, however narrow the screen" {
  var desk = Desk.new(saved.decode(lander_file), (30, 24))
  expect desk.press(right.repeat(5)).lines()[0].contains("Lamp")
}
