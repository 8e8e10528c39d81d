import random
import ./design { PartId, parse_pin_number }
import ./helpers { add, connector, label, mate, part, pin, tethered, wire }
import ./rigs { Colors }
import ./wiring { ConnectorId }

// What a technician makes of the printed page.
data Reading { from: Pin, to: Pin, should_ring: Bool, note: Text? }

data Section {
  parts: List<PartId>,
  matings: List<(ConnectorId, ConnectorId)> = [],
  readings: List<Reading> = [],
}

// Reads a name such as "A:2-4" or "Tether.A:2".
fn Section.pins(self, design: Design, name: Str) -> List<Pin> {
  (plug, some(numbers)) = name.cut_last(':') else panic("{name} isn't a pin")
  full = if @parts is [only] { "{design.parts[only].name}.{plug}" } else { Text(plug) }
  (first, last) = numbers.cut('-')
  (low, high) = (parse_pin_number(first), parse_pin_number(last else first))
  List.filled_by(high - low + 1, at => pin(design, "{full}:{low + at}"))
}

fn Section.read_line(edit self, design: Design, line: Str, should_ring: Bool) {
  if line.strip_prefix("   Plug ") is some(rest) {
    (plug, some(socket)) = rest.trim_suffix(".").cut_text(" into ") else panic("{line}")
    return @matings.push((connector(design, plug), connector(design, socket)))
  }

  (reading, note) = (line.strip_prefix("   [ ] ") else return).cut_text("  (")
  (start, some(targets)) = reading.cut_text(" to ") else panic("{line}")
  [from] = @pins(design, start) else panic("{line}")
  for target in targets.split(',') {
    for to in @pins(design, target.trim()) {
      @readings.push(Reading {
        from,
        to,
        should_ring,
        note: note.map(text => Text(text.trim_suffix(")"))),
      })
    }
  }
}

fn read_page(design: Design, page: Str) -> List<Section> {
  var sections = List<Section>(), should_ring = true

  // A line that ends with a comma goes on below.
  for line in page.replace(",\n", ",").lines() {
    if line.strip_prefix("{sections.size + 1}. ") is some(title) {
      names = title.cut_last(',').0.split_text(" + ")
      sections.push(Section { parts: names.map(name => part(design, name)) })
    } else if line.contains("show a connection") {
      should_ring = not line.contains("NOT")
    } else if not sections.is_empty() {
      sections[sections.size - 1].read_line(design, line, should_ring)
    }
  }

  sections
}

// Plugs the hardware together as the section says, and takes its readings with a meter.
fn Section.passes(self, built: Design) -> Bool {
  colors = rigs.colors(built, @matings)
  @readings.all(reading => (colors[reading.from] == colors[reading.to]) == reading.should_ring)
}

// The pins that a probe can reach.
fn Section.open_pins(self, design: Design) -> List<Pin> {
  design.pins().filter(pin => {
    @parts.has(design.part_of(pin.connector))
      and not @matings.any(((plug, socket)) => pin.connector == plug or pin.connector == socket)
  })
}

fn connects_the_same(drawn: Colors, built: Colors, pins: [Pin]) -> Bool {
  pins.all(a => pins.all(b => (drawn[a] == drawn[b]) == (built[a] == built[b])))
}

fn is_on_bench(design: Design, connector: ConnectorId) -> Bool {
  design.parts[design.part_of(connector)].kind is not :equipment
}

fn check_hardware(drawn: Design, sections: [Section], built: Design) {
  for section in sections {
    (wanted, found) = (rigs.colors(drawn, section.matings), rigs.colors(built, section.matings))
    expect section.passes(built) == connects_the_same(wanted, found, section.open_pins(drawn))
  }

  // Whatever the sections are, only hardware that's right gets through them all.
  pins = drawn.pins().filter(pin => is_on_bench(drawn, pin.connector))
  expect sections.all(section => section.passes(built))
    == connects_the_same(rigs.colors(drawn, []), rigs.colors(built, []), pins)
}

fn check_instructions(design: Design, sections: [Section]) {
  (alone, harnesses) = (
    sections.filter(section => section.matings.is_empty()),
    sections.filter(section => not section.matings.is_empty()),
  )
  expect alone.map(section => section.parts)
    == design.parts
      .filter((_, part) => part.kind is not :equipment)
      .keys()
      .map(id => List.filled(1, id))

  // Each plug is mated once, unless it's the equipment's, and a harness is tested whole.
  plugged = harnesses.flat_map(section => section.matings + section.matings.map(((a, b)) => (b, a)))
  expect plugged.sorted()
    == rigs.matings(design)
      .filter(((a, b)) => is_on_bench(design, a) and is_on_bench(design, b))
      .sorted()
  expect harnesses.flat_map(section => section.parts).sorted()
    == Set.of(plugged.map(((plug, _)) => design.part_of(plug))).keys().sorted()

  colors = rigs.colors(design, rigs.matings(design))
  for section in sections {
    open = section.open_pins(design)
    for reading in section.readings {
      expect open.has(reading.from) and open.has(reading.to)
      carried = design.labels.filter(
        (pin, label) => colors[pin] == colors[reading.from] and label.role is not :spare
      )
      expect if reading.note is some(note) {
        carried.any((_, label) => label.name == note)
      } else {
        carried.is_empty() or not reading.should_ring
      }
    }
  }
}

type End = Int where 0 <= it < 9

fn splice(wires: [(End, End)]) -> Design {
  var design = Design.new()
  add(edit design, "Y", :splice, 3)
  pins = design.pins()
  for (from, to) in wires {
    if from != to { design.add_wire(pins[from], pins[to]) }
  }

  design
}

// The page

test "each part is tested alone and then in its harness, with no equipment" {
  var design = tethered("A:1-B:1 A:2-B:3")
  add(edit design, "Swap", :adapter, 4)
  wire(edit design, "Swap", "A:1-B:1 A:3-B:2")
  design.unmate(connector(design, "End.J1"))
  mate(edit design, "Tether.B", "Swap.A")
  mate(edit design, "Swap.B", "End.J1")
  label(edit design, "Top.J1", "supply 24V, supply GND")
  label(edit design, "End.J1", "load 24V, load GND")
  expect write(design, "rig") == """
    BENCH CHECKLIST: rig

    Tested by ______________________   Date ______________

    Unplug all equipment, and use a continuity meter.
    A:2-4 means each of pins 2, 3 and 4 of connector A.


    1. Tether, by itself

       SHOULD show a connection
       [ ] A:1 to B:1  (24V)
       [ ] A:2 to B:3  (GND)

       Should NOT show a connection
       [ ] A:1 to A:2-4, B:2, B:4
       [ ] A:2 to A:3-4, B:2, B:4
       [ ] A:3 to A:4, B:2, B:4
       [ ] A:4 to B:2, B:4
       [ ] B:2 to B:4


    2. Swap, by itself

       SHOULD show a connection
       [ ] A:1 to B:1  (24V)
       [ ] A:3 to B:2  (GND)

       Should NOT show a connection
       [ ] A:1 to A:2-4, B:3-4
       [ ] A:2 to A:3-4, B:3-4
       [ ] A:3 to A:4, B:3-4
       [ ] A:4 to B:3-4
       [ ] B:3 to B:4


    3. Tether + Swap, plugged together
       Plug Tether.B into Swap.A.

       SHOULD show a connection
       [ ] Tether.A:1 to Swap.B:1  (24V)
       [ ] Tether.A:2 to Swap.B:2  (GND)

       Should NOT show a connection
       [ ] Tether.A:1 to Tether.A:2-4, Swap.B:3-4
       [ ] Tether.A:2 to Tether.A:3-4, Swap.B:3-4
       [ ] Tether.A:3 to Tether.A:4, Swap.B:3-4
       [ ] Tether.A:4 to Swap.B:3-4
       [ ] Swap.B:3 to Swap.B:4

    """
}

test "a loop through the equipment or a plug isn't expected of a cable by itself" {
  var design = tethered("A:1-B:1 A:2-B:2")
  wire(edit design, "End", "J1:1-J1:2")
  add(edit design, "Ring", :cable, 1)
  mate(edit design, "Ring.A", "Ring.B")
  page = write(design, "rig")
  expect page.contains("   [ ] A:1 to A:2-4, B:3-4\n")
  expect page.contains("NOT show a connection\n   [ ] A:1 to B:1\n\n\n3. Ring, plugged together")
}

test "open problems come before the readings" {
  var design = tethered("A:1-A:2")
  label(edit design, "Top.J1", "supply 24V, supply GND")
  expect write(design, "rig")
    .cut_text("1. Tether").0
    .contains("Short: Top.J1:1 (supply 24V) reaches")
}

test "a long list wraps between its entries" {
  entries = List.filled(3, "x".repeat(30))
  expect wrapped("to ", entries) == "to {entries[0]}, {entries[1]},\n   {entries[2]}\n"
}

// Following the page with a meter

test "hardware passes the printed page exactly when it connects the pins that the table does" (
  common: List<(End, End)>,
  left_out: (End, End)?,
  added: (End, End)?,
) {
  var listed = copy common.first_items(6), made = copy listed
  if left_out is some(ends) { listed.push(ends) }
  if added is some(ends) { made.push(ends) }
  drawn = splice(listed)
  check_hardware(drawn, read_page(drawn, write(drawn, "splice")), splice(made))
}

test "a rig passes the printed page exactly when it's built right, part by part and as a harness" (
  seed: u64,
  has_long_names: Bool,
) {
  var rng = random.new(seed)
  var drawn = rigs.rig(edit rng)
  if has_long_names {
    for at, id in drawn.parts.keys() { drawn.rename_part(id, "Câble-{at} of 3.5 m") }
  }

  sections = read_page(drawn, write(drawn, "rig"))
  check_instructions(drawn, sections)
  check_hardware(drawn, sections, drawn)

  var built = copy drawn
  for _ in 0..4 {
    rigs.miswire(edit built, edit rng) catch _ {}
    check_hardware(drawn, sections, built)
  }
}

test "no missing or extra wire gets past a harness whose lines wrap" {
  var drawn = Design.new()
  for name in ["Umbilical", "Pigtail"] {
    add(edit drawn, name, :cable, 8)
    wire(edit drawn, name, "A:1-B:1 A:3-B:3 A:5-B:5 A:7-B:7 A:1-A:3 A:5-A:7 B:2-B:4 A:6-B:6")
  }

  mate(edit drawn, "Umbilical.B", "Pigtail.A")
  page = write(drawn, "rig")
  expect page.count(",\n") >= 3
  expect page.lines().filter(line => line.starts_with("   ")).all(line => line.char_count() <= 78)

  sections = read_page(drawn, page)
  pins = drawn.pins().filter(pin => drawn.part_of(pin.connector) == part(drawn, "Pigtail"))
  for at, from in pins {
    for to in pins[..at] {
      var built = copy drawn
      ends = drawn.wiring.wired_to(from)
      built.set_wires(from, if ends.has(to) { ends.filter(end => end != to) } else { ends + [to] })
      check_hardware(drawn, sections, built)
    }
  }
}
