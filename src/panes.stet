// The parts of the main screen: the tabs, the table, the path and the problems.
import extra/term_ui as ui
import extra/tui { Run, Style }
import ./app { App, Row }
import ./outline { Line }
import ./problems { Kind }
import ./sheet { Sheet }
import ./wiring { ConnectorId, Pin }
import ./wording

const plain = Style {}
pub const muted = Style { dim: true }
pub const emphasis = Style { bold: true }
pub const alarm = Style { color: :red, bold: true }

fn style_of(kind: Kind?) -> Style {
  known = kind else return plain
  if known.is_fault { alarm } else { Style { color: :yellow } }
}

// The mark says as much as the color does, for a terminal that has none.
fn mark_of(kind: Kind?) -> Str {
  known = kind else return " "
  if known.is_fault { "!" } else { "?" }
}

const first_steps = """
  There are no parts yet.

  1. Press n for each cable, adapter, splice and piece of equipment.
  2. Press w on a pin to wire it, or = to wire a cable straight through.
  3. Press m to say which plugs mate.
  4. Label the equipment's pins: v for a supply, l for a load,
     o for an output, i for an input, s for a signal.
  """

pub fn welcome() {
  ui.panel("Pin to Pin", height: :fill, () => ui.text(first_steps))
}

// The library's tabs squeeze every title when there are many, so these scroll instead.
pub fn tabs(edit app: App) {
  parts = app.design().parts.keys()
  current = parts.find_where(part => part == app.part()) else return
  titles = app.design().parts.values().map(part => " {part.name} ")
  ui.with_size(height: :fixed(1), (width, _) => {
    first = first_tab(titles, current, width - 2)
    var runs: List<Run> = [Run { text: if first > 0 { "…" } else { "" } }]
    for at in first..min(titles.size, first + width) {
      runs.push(Run { text: titles[at], style: Style { reverse: at == current } })
    }

    ui.styled_text(runs, wraps: false)
  })

  for (key, step) in [(tui.Key.left, -1), (tui.Key.right, 1)] {
    if ui.is_pressed(key) {
      app.open_part(parts[(current + step).floor_mod(parts.size)])
      ui.focus("table")
    }
  }
}

// The earliest tab that can be shown along with the current one.
fn first_tab(titles: [Text], current: Size, width: Int) -> Size {
  var used = 0
  for at in reverse 0..current + 1 {
    used += tui.display_width(titles[at])
    if used > width { return min(at + 1, current) }
  }

  0
}

pub fn pin_table(edit app: App) {
  part = app.design().parts[app.part() else return]
  rows = app.rows()
  current = rows.find_where(row => row == app.cursor) else panic("the cursor is on a row")
  ui.panel("{part.name} ({part.kind.name})", width: :fill, () => ui.with_size((width, _) => {
    // It's fixed, so that the rows line up with the headings whether or not there's a scrollbar.
    wires_width: ui.Length = :fixed(width / 3)
    titles = Cells {
      mark: " ",
      number: "Pin",
      wires: "Wired to",
      partner: "Pair",
      label: Run { text: "Label" },
    }

    table_row(titles, muted, wires_width)
    chosen = ui.list("table", rows.size, current, at => match rows[at] {
      :heading(connector) => heading_row(app.sheet.value, connector)
      :pin(pin) =>
        table_row(cells_of(app.sheet.value, pin), style_of(app.sheet.mark(pin)), wires_width)
    })

    if chosen != current { app.move_to(rows[chosen]) }
  }))
}

data Cells { mark: Text, number: Text, wires: Text, partner: Text, label: Run }

fn table_row(cells: Cells, style: Style, wires_width: ui.Length) {
  ui.row(gap: 1, style: style, () => {
    ui.label(cells.mark, width: :fixed(1))
    ui.label(cells.number, align: :right, width: :fixed(3))
    ui.label(cells.wires, width: wires_width)
    ui.label(cells.partner, width: :fixed(4))
    ui.label(cells.label.text, style: cells.label.style, width: :fill)
  })
}

fn heading_row(sheet: Sheet, connector: ConnectorId) {
  design = sheet.design
  mate = design.wiring.mates.get(connector).map(other => "mates {design.connector_name(other)}")
  count = design.wiring.pin_counts[connector].with_noun("pin", "pins")
  title = "{design.connectors[connector].name}: {count}, {mate else "open"}"
  ui.label(title, style: Style { color: :cyan, bold: true })
}

// A pin with no label of its own shows what it carries, in parentheses.
fn cells_of(sheet: Sheet, pin: Pin) -> Cells {
  design = sheet.design
  label = if design.labels.get(pin) is some(own) {
    Run { text: own.describe() }
  } else if design.carried_by(sheet.net_of(pin)) is some(carried) {
    Run { text: "({carried})", style: muted }
  } else {
    Run { text: "" }
  }

  Cells {
    mark: mark_of(sheet.mark(pin)),
    number: "{pin.number}",
    wires: design.pin_list(design.wiring.wired_to(pin)),
    partner: design.partners.get(pin).map(other => "{other.number}") else "",
    label,
  }
}

// Shows the selected problem's path, or else the whole net of the pin at the cursor.
pub fn path(edit app: App) {
  shown = copy app.sheet
  wiring = shown.design.wiring
  if app.shows_problem and shown.problems.get(app.selected_problem) is some(problem) {
    return path_list(edit app, problem.kind.title, outline.of_path(wiring, problem.path))
  }

  match app.cursor else return {
    :heading(_) => matings(shown.value)
    :pin(pin) => {
      lines = outline.of_net(wiring, shown.net_of(pin))
      path_list(edit app, "Path of {shown.design.pin_name(pin)}", lines)
    }
  }
}

// While the path has the focus, the cursor is on its highlighted pin, so the table follows from
// part to part.
fn path_list(edit app: App, title: Str, lines: [Line]) {
  current = lines.find_where(line => app.cursor == :pin(line.pin)) else 0
  ui.panel(title, width: :fill, () => {
    chosen = ui.list("path", lines.size, current, at => path_line(app.sheet.value, lines[at]))
    if chosen != current or ui.has_focus("path") { app.walk_to(lines[chosen].pin) }
    if ui.is_pressed(:enter) { ui.focus("table") }
  })
}

fn path_line(sheet: Sheet, line: Line) {
  design = sheet.design
  var runs: List<Run> = [
    Run { text: line.lead, style: muted },
    Run { text: design.pin_name(line.pin), style: style_of(sheet.mark(line.pin)) },
  ]
  if design.labels.get(line.pin) is some(label) {
    runs.push(Run { text: " {label.describe()}", style: emphasis })
  }

  for other in line.loops {
    runs.push(Run { text: " (also to {design.pin_name(other)})", style: muted })
  }

  ui.styled_text(runs)
}

fn matings(sheet: Sheet) {
  design = sheet.design
  lines = design.plugs().filter_map(plug => {
    name = design.connector_name(plug)
    if not design.wiring.mates.has(plug) { return "{name} is open" }
    design.later_mate(plug).map(socket => "{name} mates {design.connector_name(socket)}")
  })

  ui.panel(
    "Plugs",
    width: :fill,
    () => ui.scroll_list("plugs", lines.size, at => ui.text(lines[at])),
  )
}

const most_problem_rows = 4

pub fn problem_list(edit app: App) {
  shown = copy app.sheet
  found = shown.problems
  if found.is_empty() {
    return ui.panel("Problems", () => ui.label("None found.", style: Style { color: :green }))
  }

  // The height doesn't follow the count, so that the table stays still as problems come and go.
  ui.panel("Problems: {found.size}", () => {
    current = min(app.selected_problem, found.size - 1)
    chosen = ui.list("problems", found.size, current, height: :fixed(most_problem_rows), at => {
      kind = found[at].kind
      ui.styled_text([
        Run { text: "{mark_of(kind)} {kind.title}: ", style: style_of(kind) },
        Run { text: wording.describe(shown.design, found[at]) },
      ])
    })

    app.selected_problem = chosen
    if chosen != current { app.walk_to(found[chosen].end()) }
    if ui.is_pressed(:enter) {
      app.walk_to(found[chosen].start())
      ui.focus("path")
    }
  })
}
