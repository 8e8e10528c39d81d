// How the screen is put together, and what each command key does. The keys that move about are in
// panes, and each dialog has its own.
import extra/term_ui as ui
import ./app { App }
import ./design { Design, PartId, Refusal, Role }
import ./dialogs { Dialog, MateChoice }
import ./panes
import ./questions { Question }
import ./wiring { ConnectorId, Pin }

// `notice` stays until the next key, and `warning` until its cause is gone.
pub data Screen { app: App, dialog: Dialog? = none, notice: Text = "", warning: Text = "" }

// What a key asks of main, since the view touches no files.
pub type FileRequest = write_checklist | read_again

// This runs again after every key or timer.
pub fn show(edit screen: Screen) -> FileRequest? {
  ui.intercept_keys(_ => {
    screen.notice.clear()
    false
  })

  if ui.has_focus("problems") { screen.app.shows_problem = true }
  if ui.has_focus("table") { screen.app.shows_problem = false }

  if screen.app.cursor is none { panes.welcome() } else { show_panes(edit screen.app) }
  footer(screen)
  take_input(edit screen) catch e { screen.notice = e.reason }
  file_keys()
}

fn show_panes(edit app: App) {
  panes.tabs(edit app)
  ui.row(height: :fill, () => {
    panes.pin_table(edit app)
    panes.path(edit app)
  })

  panes.problem_list(edit app)
}

fn take_input(edit screen: Screen) {
  before = screen.app.revision
  handle_keys(edit screen)
  if screen.dialog.take() is some(open) { screen.dialog = dialogs.show(edit screen.app, open) }

  // An edit may move the cursor, or mend the problem that was shown, so work goes on in the table.
  if screen.app.revision != before { ui.focus("table") }
}

fn footer(screen: Screen) {
  if not screen.warning.is_empty() { ui.text(screen.warning, style: panes.alarm) }
  if not screen.notice.is_empty() { return ui.text(screen.notice, style: panes.emphasis) }
  ui.label(
    "? keys  ←→ part  Tab pane  w wire  m mate  n new  u undo  b bench  q quit",
    style: panes.muted,
  )
}

fn is_typed(char: Char) -> Bool { ui.is_pressed(:char(char)) }

fn Screen.ask(edit self, question: Question) { @dialog = dialogs.ask(@app.design(), question) }

fn handle_keys(edit screen: Screen) {
  if ui.is_pressed(:escape) { ui.focus("table") }
  if is_typed('q') { ui.quit() }
  if is_typed('u') { screen.app.undo() }
  if is_typed('U') { screen.app.redo() }
  if is_typed('n') { screen.dialog = :kind(none) }
  if is_typed('?') { screen.dialog = :help }

  row = screen.app.cursor else return
  part_keys(edit screen, screen.app.design().part_of(row.connector()))
  connector_keys(edit screen, row.connector())
  match row {
    :pin(pin) => pin_keys(edit screen, pin)
    :heading(_) => if typed_pin_key() is not none { screen.notice = "Move onto a pin first." }
  }
}

fn file_keys() -> FileRequest? {
  if is_typed('b') { return :write_checklist }
  if is_typed('f') { return :read_again }
  none
}

fn part_keys(edit screen: Screen, part: PartId) {
  if is_typed('c') { screen.ask(:new_connector(part)) }
  if is_typed('k') { screen.dialog = :kind(part) }
  if is_typed('R') { screen.ask(:rename_part(part)) }
  if is_typed('D') { screen.dialog = :remove(:part(part)) }
}

fn connector_keys(edit screen: Screen, connector: ConnectorId) {
  if is_typed('=') { screen.ask(:straight(connector)) }
  if is_typed('m') { screen.dialog = :mate(MateChoice { plug: connector }) }
  if is_typed('#') { screen.ask(:pin_count(connector)) }
  if is_typed('r') { screen.ask(:rename_connector(connector)) }
  if is_typed('d') { screen.dialog = :remove(:connector(connector)) }
}

// The keys that need the cursor to be on a pin.
table PinKey | char: Char {
  wires      | 'w'
  supply     | 'v'
  load       | 'l'
  output     | 'o'
  input      | 'i'
  signal     | 's'
  spare      | '-'
  pair       | 'p'
  clear      | 'x'
}

fn typed_pin_key() -> PinKey? { PinKey.all.first_where(key => is_typed(key.char)) }

fn pin_keys(edit screen: Screen, pin: Pin) {
  if ui.is_pressed(:enter) { screen.ask(:wires(pin)) }
  match typed_pin_key() else return {
    :wires => screen.ask(:wires(pin))
    :supply => screen.ask(:label(pin, :supply))
    :load => screen.ask(:label(pin, :load))
    :output => screen.ask(:label(pin, :output))
    :input => screen.ask(:label(pin, :input))
    :signal => screen.ask(:label(pin, :signal))
    :spare => {
      screen.app.change(design => design.set_label(pin, :spare, ""))
      screen.app.move_to_next_pin()
    }
    :pair => screen.ask(:pair(pin))
    :clear => screen.app.change(design => {
      design.set_wires(pin, [])
      design.clear_label(pin)
      design.unpair(pin)
    })
  }
}
