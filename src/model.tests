// Checks every flag against a slow model of the rules in README.md and NOTES.md.
import random
import ./design { Design, Label, Role }
import ./helpers { Step, edited }
import ./problems { Kind, Problem }
import ./rigs { Colors }
import ./sheet { Sheet }
import ./wiring { Pin }

type Model { design: Design, colors: Colors, wires: List<(Pin, Pin)>, contacts: List<(Pin, Pin)> }

fn Model.of(design: Design) -> Model {
  matings = rigs.matings(design)
  Model {
    design,
    colors: rigs.colors(design, matings),
    wires: rigs.wires(design),
    contacts: rigs.contacts(design, matings),
  }
}

fn Model.net(self, pin: Pin) -> List<Pin> {
  @colors.keys().filter(other => @colors[other] == @colors[pin])
}

fn Model.label(self, pin: Pin) -> Label? { @design.labels.get(pin) }

fn Model.labeled(self, pin: Pin) -> List<Pin> {
  @net(pin).filter(other => @label(other) is not none)
}

fn Model.carries(self, pin: Pin, roles: [Role]) -> Bool {
  @net(pin).any(other => @label(other) is some(label) and roles.has(label.role))
}

fn Model.is_live(self, pin: Pin) -> Bool { @has_power(pin) or @has_signal(pin) }

fn Model.has_signal(self, pin: Pin) -> Bool { @carries(pin, [:output, :signal, :input]) }

fn Model.has_power(self, pin: Pin) -> Bool { @carries(pin, [:supply, :load]) }

fn Model.stops_short(self, pin: Pin) -> Bool {
  if @contacts.all(contact => contact.0 != pin) { return @label(pin) is none and @is_live(pin) }
  [(_, next)] = (@wires + @contacts).filter(joint => joint.0 == pin) else return false
  @label(pin) is none and (@is_live(pin) or @wires.any(wire => wire.0 == next))
}

fn Model.has_a_stop(self, pin: Pin) -> Bool { @net(pin).any(other => @stops_short(other)) }

fn Model.lacks_its_wire(self, pin: Pin) -> Bool {
  label = @label(pin) else return false
  home = @design.part_of(pin.connector)
  @design.parts[home].kind is :cable | :adapter | :splice
    and label.role is not :spare
    and @wires.all(wire => wire.0 != pin)
    and @design.connectors_of(home).any(plug => {
      plug != pin.connector and @design.wiring.pins_of(plug).any(other => @label(other) == label)
    })
}

fn Model.is_dead_end(self, pin: Pin) -> Bool {
  @stops_short(pin)
    or @lacks_its_wire(pin)
    or (@is_live(pin) and @labeled(pin) == [pin] and not @has_a_stop(pin))
}

fn Model.lacks_a_supply(self, pin: Pin) -> Bool {
  @carries(pin, [:load])
    and not @carries(pin, [:supply])
    and not @net(pin).any(other => @is_dead_end(other))
}

fn Model.matches(self, a: Pin, b: Pin) -> Bool {
  [(a, b), (b, a)].any(((to, from)) => {
    (some(listener), some(sender)) = (@label(to), @label(from)) else return false
    if sender.role is not :output | :signal { return false }
    if listener.role is :signal { return listener.name == sender.name }
    if listener.role is not :input { return false }
    pieces = listener.name.split_text(" from ").list()
    if pieces.size > 1 { return pieces[1..].join(" from ") == sender.name }
    listener.name == sender.name or listener.name.split_text("RX").list().join("TX") == sender.name
  })
}

// Whether exchanging ends with another net between the same two connectors would make both match.
fn Model.is_crossed(self, from: Pin, to: Pin) -> Bool {
  from.connector != to.connector and @colors.any((near, color) => {
    color != @colors[from]
      and near.connector == from.connector
      and @matches(near, to)
      and @net(near).any(far => far.connector == to.connector and @matches(from, far))
  })
}

// Whether the leg that `pin` is on has left the leg of `other` there.
fn Model.is_apart(self, pin: Pin, other: Pin) -> Bool {
  (pairs, leg) = (@design.partners, @net(other))
  if leg.all(near => near.connector != pin.connector) { return true }
  if pairs.get(pin) is some(partner) { return not leg.has(partner) }

  home = @design.part_of(pin.connector)
  @has_signal(pin)
    and not @has_power(pin)
    and pairs.keys().any(paired => @design.part_of(paired.connector) == home)
    and @wires.any(wire => wire.0 == pin and not pairs.has(wire.1))
}

fn Model.go_different_ways(self, first: Pin, second: Pin) -> Bool {
  leaving = [(first, second), (second, first)].filter(
    ((own, other)) => @net(own).any(pin => @is_apart(pin, other))
  )
  leaving.size == 2 or leaving.any(((own, _)) => not @has_power(own))
}

// Whether a cable, an adapter or a splice has both legs on this pin's connector, twists all that
// this pin's leg has there with something else, and never twists the two together.
fn Model.is_twisted_away(self, pin: Pin, other: Pin) -> Bool {
  (pairs, own_leg, other_leg) = (@design.partners, @net(pin), @net(other))
  home = @design.part_of(pin.connector)
  here = @design.wiring.pins_of(pin.connector)
  @design.parts[home].kind is :cable | :adapter | :splice
    and here.any(near => other_leg.has(near))
    and here
      .filter(near => own_leg.has(near))
      .all(near => pairs.get(near) is some(partner) and not other_leg.has(partner))
    and not pairs.any((a, b) => {
      @design.part_of(a.connector) == home and own_leg.has(a) and other_leg.has(b)
    })
}

fn Model.is_split(self, first: Pin, second: Pin) -> Bool {
  @colors[first] != @colors[second]
    and (@go_different_ways(first, second)
      or @net(first).any(pin => @is_twisted_away(pin, second))
      or @net(second).any(pin => @is_twisted_away(pin, first)))
}

fn Model.legs(self, pin: Pin) -> (Int, Int) {
  (own, other) = (@colors[pin], @colors[@design.partners[pin]])
  (min(own, other), max(own, other))
}

fn of_kinds(found: [Problem], kinds: [Kind]) -> List<Problem> {
  found.filter(problem => kinds.has(problem.kind))
}

fn Model.check_loose_ends(self, found: [Problem]) {
  expect of_kinds(found, [:dead_end]).map(problem => problem.end()).sorted()
    == @colors.keys().filter(pin => @is_dead_end(pin)).sorted()

  // The path to where a chain stops comes from a label, if it has one.
  for problem in of_kinds(found, [:dead_end]).filter(problem => @stops_short(problem.end())) {
    expect problem.start() != problem.end()
    expect @label(problem.start()) is not none or @labeled(problem.end()).is_empty()
  }

  unfed = Set.of(@colors.filter((pin, _) => @lacks_a_supply(pin)).values())
  flagged = of_kinds(found, [:no_supply])
  expect flagged.map(problem => @colors[problem.start()]).sorted() == unfed.keys().sorted()
  expect flagged.all(problem => @label(problem.start())?.role == :load)

  undriven = @design.pins().filter(pin => {
    @with_role(pin, :input).first() == pin
      and not @carries(pin, [:output, :signal, :supply])
      and not @net(pin).any(other => @is_dead_end(other))
  })

  expect of_kinds(found, [:no_output]).map(problem => problem.start()) == undriven
}

// How many wires and contacts it takes to get from this pin to each that it's connected to.
fn Model.distances(self, from: Pin) -> Map<Pin, Int> {
  var steps = Map.of_pairs([(from, 0)])
  for step in 0..@net(from).size {
    for (near, far) in @wires + @contacts {
      if steps.get(near) == step and not steps.has(far) { steps[far] = step + 1 }
    }
  }

  steps
}

// The numbers in a word such as "24V" or "9-36V". It has none if it's only a name.
fn numbers_in(word: Str) -> List<F64> {
  if not word.ends_with("V") { return [] }
  pieces = word[..word.size - 1].split('-').list()
  are_numbers = pieces.all(piece => {
    shape = piece.bytes.map(byte => if byte.is_digit() { "0" } else { "{Char(byte)}" }).join("")
    ["0", "00", "000", "0000"].any(whole => {
      ["", ".0", ".00", ".000"].any(decimals => shape == whole + decimals)
    })
  })

  if not are_numbers or pieces.size > 2 { return [] }
  numbers = pieces.filter_map(piece => piece.to_float())
  if numbers[0] <= numbers[numbers.size - 1] { numbers } else { [] }
}

fn may_feed(supply: Str, load: Str) -> Bool {
  (given, range) = (numbers_in(supply.words().list()[0]), numbers_in(load))
  supply == load
    or (range.size == 2 and not given.is_empty() and given.all(it => range[0] <= it <= range[1]))
}

// A flag's kind, its two ends, and how many pins are on its path.
type PowerFlag = (Str, Pin, Pin, Int)

// Lists every way from a supply pin to a pin that it mustn't reach, the shortest first and then in
// the order of the tables. The first for each chain, supply name and target is the one to flag.
fn Model.power_flags(self) -> List<PowerFlag> {
  var ways = List<PowerFlag>()
  for from, supply in @design.labels.filter((_, label) => label.role is :supply) {
    steps = @distances(from)
    for to in @labeled(from) {
      label = @design.labels[to]
      if label.role is :supply {
        if supply.name < label.name { ways.push(("short", from, to, steps[to] + 1)) }
      } else if label.role is not :load or not may_feed(supply.name, label.name) {
        ways.push(("wrong_power", from, to, steps[to] + 1))
      }
    }
  }

  tables = @design.pins()
  ways.sort_by(((_, from, to, size)) => (size, tables.find(from) else 0, tables.find(to) else 0))
  var told = Set<(Int, Label?, Label?, Pin?)>()
  ways.filter(((kind, from, to, _)) => {
    told.add((@colors[from], @label(from), @label(to), if kind == "short" { none } else { to }))
  })
}

fn Model.check_power(self, found: [Problem]) {
  flagged = of_kinds(found, [:short, :wrong_power])
  expect flagged.map(flag => (flag.kind.name, flag.start(), flag.end(), flag.path.size)).sorted()
    == @power_flags().sorted()
}

// The pins that can be reached from this one without going through a plug.
fn Model.wired_group(self, from: Pin) -> Set<Pin> {
  var group = Set.of([from])
  for _ in @net(from) {
    for (near, far) in @wires {
      if group.has(near) { group.add(far) }
    }
  }

  group
}

fn Model.clash(self, a: Pin, b: Pin) -> Bool {
  @label(a) != @label(b) or not @wired_group(a).has(b)
}

// The pins with this role on a pin's chain, in the order of the tables.
fn Model.with_role(self, pin: Pin, role: Role) -> List<Pin> {
  @design.pins().filter(other => @colors[other] == @colors[pin] and @label(other)?.role == role)
}

fn Model.has_clash(self, pin: Pin) -> Bool {
  outputs = @with_role(pin, :output)
  outputs.any(a => outputs.any(b => @clash(a, b)))
}

fn Model.check_clashes(self, found: [Problem]) {
  expected = @design.pins().filter_map(first => {
    outputs = @with_role(first, :output)
    if outputs.first() != first or not @has_clash(first) { return none }
    steps = @distances(first)
    nearest = outputs.filter(other => @clash(first, other)).sorted_by(other => steps[other])[0]
    (first, nearest, steps[nearest] + 1)
  })

  expect of_kinds(found, [:outputs_clash]).map(flag => (flag.start(), flag.end(), flag.path.size))
    == expected
}

// A pin has the mark of the worst problem that passes through it. A supply pin also has that of any
// short or wrong power on its chain, and an output that of a clash.
fn Model.check_marks(self, sheet: Sheet) {
  for pin, color in @colors {
    is_supply = @label(pin)?.role == :supply
    worst = sheet.problems.first_where(problem => {
      is_power_fault = problem.kind is :short | :wrong_power and @colors[problem.start()] == color
      is_clash = problem.kind is :outputs_clash and @colors[problem.start()] == color
      (problem.path.has(pin) and problem.kind is not :pin_counts)
        or (is_supply and is_power_fault)
        or (@label(pin)?.role == :output and is_clash)
    })

    expect sheet.mark(pin) == worst?.kind
  }
}

// Tries each load's own name as the supply, and each end of a range.
fn could_share_a_supply(loads: [Text]) -> Bool {
  supplies = loads + loads.flat_map(load => numbers_in(load).map(number => "{number}V"))
  supplies.any(supply => loads.all(load => may_feed(supply, load)))
}

fn Model.disagree(self, a: Pin, b: Pin) -> Bool {
  (first, second) = (@design.labels[a], @design.labels[b])
  if first.role is :load and second.role is :load {
    return not could_share_a_supply([first.name, second.name])
  }

  if first.role == second.role and first.role is :input | :output { return false }
  first != second and not @matches(a, b)
}

// In a net with no supply or clash, each label is taken as right unless it disagrees with one that
// already is, and then it's flagged. They're taken in the order that the path was traced in.
fn Model.check_signals(self, sheet: Sheet) {
  flagged = of_kinds(sheet.problems, [:crossed_pair, :wrong_signal])
  for pin, _ in @design.labels {
    own = flagged.filter(problem => @colors[problem.start()] == @colors[pin])
    if @carries(pin, [:supply]) or @has_clash(pin) {
      expect own.is_empty()
      continue
    }

    traced = sheet.net_of(pin).pins().filter(other => @label(other) is not none)
    expect traced.sorted() == @labeled(pin).sorted()
    first_role =
      [Role.load, :output, :signal, :input, :spare].first_where(role => @carries(pin, [role]))
    expect @label(sheet.net_of(pin).start)?.role == first_role

    var right = List<Pin>(), wrong = List<Pin>()
    for other in traced {
      if right.any(taken => @disagree(taken, other)) {
        wrong.push(other)
      } else {
        right.push(other)
      }
    }

    expect own.map(problem => problem.end()).sorted() == wrong.sorted()
    for problem in of_kinds(own, [:wrong_signal]) {
      expect problem.start() == right.first_where(taken => @disagree(taken, problem.end()))
    }

    // If a chain's loads pass, there's a supply that would feed them all at once.
    if own.is_empty() and @carries(pin, [:load]) {
      expect could_share_a_supply(traced.map(load => @design.labels[load].name))
    }

    for other in @labeled(pin).filter(other => @disagree(pin, other) and @is_crossed(pin, other)) {
      expect of_kinds(own, [:crossed_pair]).any(problem => [pin, other].has(problem.end()))
      expect own.count(problem => Set.of([problem.start(), problem.end()]) == Set.of([pin, other]))
        <= 1
    }
  }

  for problem in flagged {
    expect @disagree(problem.start(), problem.end())
    expect (problem.kind is :crossed_pair) == @is_crossed(problem.start(), problem.end())
  }
}

fn Model.check_pairs(self, found: [Problem]) {
  split = @design.partners.filter((pin, partner) => @is_split(pin, partner))
  flagged = of_kinds(found, [:split_pair])
  expect flagged.map(problem => @legs(problem.start())).sorted()
    == Set.of(split.keys().map(pin => @legs(pin))).keys().sorted()

  // A path ends at the first place where the legs are apart, or else where one is twisted away.
  for problem in flagged {
    partner = @design.partners[problem.start()]
    shown_at = if @go_different_ways(problem.start(), partner) {
      problem.path.find_where(pin => @is_apart(pin, partner))
    } else {
      problem.path.find_where(pin => @is_twisted_away(pin, partner))
    }

    expect shown_at == problem.path.size - 1
  }
}

fn Model.check_plugs(self, found: [Problem]) {
  counts = @design.wiring.pin_counts
  flagged = of_kinds(found, [:pin_counts])
  expect flagged.map(problem => (problem.start().connector, problem.end().connector)).sorted()
    == rigs.matings(@design).filter(((plug, socket)) => counts[plug] > counts[socket]).sorted()
}

fn check(design: Design) {
  (model, found, sheet) = (Model.of(design), problems.find(design), Sheet.of(design))
  model.check_power(found)
  model.check_clashes(found)
  model.check_signals(sheet)
  model.check_plugs(found)
  model.check_pairs(found)
  model.check_loose_ends(found)
  model.check_marks(sheet)

  expect found.map(problem => Int(problem.kind)).is_sorted()
  joints = model.wires + model.contacts
  for problem in found {
    for at in 1..problem.path.size { expect joints.has((problem.path[at - 1], problem.path[at])) }
  }
}

test "a rig has the flags that the model gives, and no others" (seed: u64) {
  var rng = random.new(seed)
  for _ in 0..10 { check(rigs.rig(edit rng)) }
}

test "a rig whose supplies take several pins has just the model's flags" (seed: u64) {
  var rng = random.new(seed)
  for _ in 0..5 { check(rigs.power_rig(edit rng)) }
}

test "a rig that's labeled from data sheets has just the model's flags" (seed: u64) {
  var rng = random.new(seed)
  for _ in 0..10 { check(rigs.data_sheet_rig(edit rng)) }
}

test "a rig whose cables are labeled too has just the model's flags" (seed: u64) {
  var rng = random.new(seed)
  for _ in 0..5 { check(rigs.drawn_rig(edit rng)) }
}

test "a design that's edited at random has just the model's flags" (steps: List<Step>) {
  check(edited(steps))
}

test "the made-up rigs have every kind of problem, and some have none" {
  set_time_limit(120s)
  var rng = random.new(1), counts = Map<Kind?, Int>()
  for round in 0..1200 {
    design = if round < 1000 { rigs.rig(edit rng) } else { rigs.data_sheet_rig(edit rng) }
    check(design)
    kinds = Set.of(problems.find(design).map(problem => problem.kind))
    for kind in kinds { counts.increment(kind) }
    if kinds.is_empty() { counts.increment(none) }
  }

  expect counts.size == Kind.all.size + 1 and counts.all((_, count) => count >= 10)
}

test "many made-up power rigs have a pair that's only twisted away" {
  var rng = random.new(1), count = 0
  for _ in 0..300 {
    model = Model.of(rigs.power_rig(edit rng))
    count += model.design.partners.count((a, b) => {
      a < b and model.is_split(a, b) and not model.go_different_ways(a, b)
    })
  }

  expect count >= 10
}
