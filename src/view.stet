// How the screen is put together, and what each key does.
import extra/term_ui as ui
import ./app { App }
import ./design { Design, Refusal, Role }
import ./dialogs { Dialog }
import ./panes
import ./questions { Question }
import ./wiring { ConnectorId, Pin }

// `notice` stays until the next key.
pub data Screen { app: App, dialog: Dialog? = none, notice: Text = "" }

// This runs again after every key or timer.
pub fn show(edit screen: Screen) {
  ui.intercept_keys(_ => {
    screen.notice.clear()
    false
  })

  if ui.has_focus("problems") { screen.app.shows_problem = true }
  if ui.has_focus("table") { screen.app.shows_problem = false }

  panes.tabs(edit screen.app)
  ui.row(height: :fill, () => {
    panes.pin_table(edit screen.app)
    panes.path(edit screen.app)
  })

  panes.problem_list(edit screen.app)
  footer(screen)

  handle_keys(edit screen) catch e { screen.notice = e.reason }
  if screen.dialog.take() is some(open) { screen.dialog = dialogs.show(edit screen.app, open) }
}

fn footer(screen: Screen) {
  if not screen.notice.is_empty() { return ui.text(screen.notice, style: panes.emphasis) }
  ui.label("↑↓ pin  ←→ part  Tab pane  w wire  u undo  q quit", style: panes.muted)
}

fn is_typed(char: Char) -> Bool { ui.is_pressed(:char(char)) }

fn Screen.ask(edit self, question: Question) { @dialog = dialogs.ask(@app.design(), question) }

fn handle_keys(edit screen: Screen) {
  if ui.is_pressed(:escape) { ui.focus("table") }
  if is_typed('q') { ui.quit() }
  if is_typed('u') { screen.app.undo() }
  if is_typed('U') { screen.app.redo() }

  row = screen.app.cursor else return
  connector_keys(edit screen, row.connector())
  if row is :pin(pin) { pin_keys(edit screen, pin) }
}

fn connector_keys(edit screen: Screen, connector: ConnectorId) {
  if is_typed('=') { screen.ask(:straight(connector)) }
}

fn pin_keys(edit screen: Screen, pin: Pin) {
  if is_typed('w') or ui.is_pressed(:enter) { screen.ask(:wires(pin)) }
  if is_typed('s') { screen.ask(:label(pin, :signal)) }
  if is_typed('v') { screen.ask(:label(pin, :supply)) }
  if is_typed('l') { screen.ask(:label(pin, :load)) }
  if is_typed('p') { screen.ask(:pair(pin)) }
  if is_typed('-') {
    screen.app.change(design => design.set_label(pin, :spare, ""))
    screen.app.move_to_next_pin()
  }

  if is_typed('x') {
    screen.app.change(design => {
      design.set_wires(pin, [])
      design.clear_label(pin)
      design.unpair(pin)
    })
  }
}
