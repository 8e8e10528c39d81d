// The dialogs, which take every key while they're open.
import unicode
import extra/term_ui as ui
import ./app { App }
import ./design { Design, Kind, PartId }
import ./panes
import ./questions { Question }
import ./wiring { ConnectorId }

// `refused` says why the last answer wasn't taken.
pub data Prompt { question: Question, typed: Text, refused: Text = "" }

// A choice of what `plug` mates with, among the connectors whose names have `filter` in them.
pub data MateChoice { plug: ConnectorId, filter: Text = "", selected: Size = 0 }

pub type Removal = part(PartId) | connector(ConnectorId)

pub type Dialog =
  | prompt(Prompt)
  // The kind of this part, or of a new one.
  | kind(PartId?)
  | mate(MateChoice)
  | remove(Removal)
  | help

const dialog_width: ui.Length = :fixed(60)

pub fn ask(design: Design, question: Question) -> Dialog {
  :prompt(Prompt { question, typed: question.wording(design).suggested })
}

// Draws the dialog, and returns the one that's open afterward.
pub fn show(edit app: App, take dialog: Dialog) -> Dialog? {
  match take dialog {
    :prompt(prompt) => show_prompt(edit app, prompt)
    :kind(part) => show_kinds(edit app, part)
    :mate(choice) => show_mates(edit app, choice)
    :remove(removal) => show_removal(edit app, removal)
    :help => show_help()
  }
}

fn show_prompt(edit app: App, take asked: Prompt) -> Dialog? {
  wording = asked.question.wording(app.design())
  var prompt = asked, is_entered = false, is_canceled = false
  ui.dialog(wording.title, wording.title, width: dialog_width, () => {
    is_entered = ui.text_input("answer", edit prompt.typed)
    is_canceled = ui.is_pressed(:escape)
    if not prompt.refused.is_empty() { ui.text(prompt.refused, style: panes.alarm) }
    ui.text(wording.hint, style: panes.muted)
  })

  if is_canceled { return none }
  if not is_entered { return :prompt(prompt) }

  next = prompt.question.answer(edit app, prompt.typed) catch e {
    return :prompt(Prompt { ..prompt, refused: e.reason })
  }

  next.map(question => ask(app.design(), question))
}

table kind_key(kind: Kind) -> (Char, Str) {
  :cable     => ('c', "cable")
  :adapter   => ('a', "adapter")
  :splice    => ('s', "splice")
  :equipment => ('e', "equipment, which stays off the bench checklist")
}

fn show_kinds(edit app: App, changed: PartId?) -> Dialog? {
  var chosen: Kind? = none, is_canceled = false
  ui.dialog("kind", "What kind of part?", width: dialog_width, () => {
    for kind in Kind.all {
      (key, text) = kind_key(kind)
      ui.label("{key}  {text}")
      if ui.is_pressed(:char(key)) { chosen = kind }
    }

    is_canceled = ui.is_pressed(:escape)
  })

  if is_canceled { return none }
  kind = chosen else return :kind(changed)
  part = changed else return ask(app.design(), :new_part(kind))
  app.change(design => design.set_kind(part, kind))
  none
}

// Lists the open connectors that match. A plug that's mated can also be unplugged, which is none.
// One that's named in full comes first even if it's taken, so that Enter never mates another.
fn mate_options(design: Design, choice: MateChoice) -> List<ConnectorId?> {
  wanted = unicode.name_key(choice.filter)
  var named = List<ConnectorId?>(), options = List<ConnectorId?>()
  if design.wiring.mates.has(choice.plug) and wanted.is_empty() { options.push(none) }

  // A part is seldom plugged into itself, so its own connectors come last.
  own_part = design.part_of(choice.plug)
  for id in design.plugs().sorted_by(id => design.part_of(id) == own_part) {
    name = design.connector_name(id)
    key = unicode.name_key(name)
    is_open = id != choice.plug and not design.wiring.mates.has(id)

    // Names are unique by this comparison, but several may have one key, as Masse and Maße do.
    if unicode.equals_no_case(name, unicode.trim(choice.filter)) {
      named.push(id)
    } else if key == wanted {
      options.insert(0, id)
    } else if is_open and key.contains(wanted) {
      options.push(id)
    }
  }

  named + options
}

fn option_text(design: Design, option: ConnectorId?) -> Text {
  id = option else return "nothing: unplug it"
  taken = design.wiring.mates.get(id).map(other => ", mates {design.connector_name(other)}") else ""
  "{design.connector_name(id)}, {design.wiring.pin_counts[id].with_noun("pin", "pins")}{taken}"
}

fn show_mates(edit app: App, take before: MateChoice) -> Dialog? {
  var choice = before, is_entered = false, is_canceled = false
  options = mate_options(app.design(), choice)
  title = "{app.design().connector_name(choice.plug)} mates with"
  ui.dialog("mate", title, width: dialog_width, () => {
    is_entered = ui.text_input("filter", edit choice.filter, placeholder: "Type to narrow the list")
    is_canceled = ui.is_pressed(:escape)
    if ui.has_changed("filter", choice.filter) { choice.selected = 0 }
    if options.is_empty() { ui.label("No open connector matches.", style: panes.muted) }
    choice.selected = ui.list(
      "options",
      options.size,
      choice.selected,
      takes_focus: false,
      height: :fixed(8),
      at => { ui.label(option_text(app.design(), options[at])) },
    )
  })

  if is_canceled { return none }
  if not is_entered or options.is_empty() { return :mate(choice) }
  app.change(design => {
    design.unmate(choice.plug)
    if options[choice.selected] is some(socket) { design.mate(choice.plug, socket) }
  })

  none
}

fn show_removal(edit app: App, removal: Removal) -> Dialog? {
  name = match removal {
    :part(part) => app.design().parts[part].name
    :connector(connector) => app.design().connector_name(connector)
  }

  var is_confirmed = false, is_canceled = false
  ui.dialog("remove", "Delete {name} and its wires?", width: dialog_width, () => {
    ui.label("y  delete it     n  keep it")
    is_confirmed = ui.is_pressed(:char('y'))
    is_canceled = ui.is_pressed(:char('n')) or ui.is_pressed(:escape)
  })

  if not is_confirmed {
    return if is_canceled { none } else { :remove(removal) }
  }

  app.change(design => match removal {
    :part(part) => design.remove_part(part)
    :connector(connector) => design.remove_connector(connector)
  })

  none
}

const help_text = """
  THIS PIN                             THIS CONNECTOR
  w  wire it to other pins (or Enter)  m  mate or unplug it
  v  label it a supply                 =  wire it straight through
  l  label it a load                   #  change its number of pins
  o  label it an output                r  rename it
  i  label it an input                 d  delete it
  s  label it a signal (two-way)
  -  label it a spare                  THIS PART
  p  pair it with another pin          c  add a connector
  x  clear it                          k  change its kind
                                       R  rename it
  ANYWHERE                             D  delete it
  n  new part
  u  undo, and U redoes
  b  write the bench checklist
  f  read the file again
  q  quit

  ↑↓ move between pins, and ←→ between parts. Tab goes to the path
  and the problems, where Enter walks a problem's path. Esc goes back.
  A fault is marked ! and a loose end is marked ?
  """

fn show_help() -> Dialog? {
  var is_closed = false
  ui.dialog("help", "Keys", width: :fixed(74), () => {
    for line in help_text.lines() { ui.label(line) }
    is_closed = ui.is_pressed(:escape) or ui.is_pressed(:char('?')) or ui.is_pressed(:enter)
  })

  if is_closed { none } else { :help }
}
