// How the screen is put together, and what each key does.
import extra/term_ui as ui
import ./app { App }
import ./panes

// This runs again after every key or timer.
pub fn show(edit app: App) {
  if ui.has_focus("problems") { app.shows_problem = true }
  if ui.has_focus("table") { app.shows_problem = false }

  panes.tabs(edit app)
  ui.row(height: :fill, () => {
    panes.pin_table(edit app)
    panes.path(edit app)
  })

  panes.problem_list(edit app)
  ui.label("↑↓ pin  ←→ part  Tab pane  q quit", style: panes.muted)

  if ui.is_pressed(:escape) { ui.focus("table") }
  if ui.is_pressed(:char('q')) { ui.quit() }
}
