// Runs the view with no terminal, for the tests of the screen.
import extra/term_ui as ui
import extra/tui
import ./app { App }
import ./design { Design }
import ./view { Screen }
import ./wording

pub type Desk { pub screen: Screen, pub session: ui.Session }

pub fn Desk.new(design: Design, size: (Int, Int) = (80, 24)) -> Desk {
  Desk { screen: Screen { app: App.new(design) }, session: ui.Session.new(size) }
}

pub fn Desk.frame(edit self) -> tui.Frame {
  @session.render((edit provider) => with ui.View = edit provider { _ = view.show(edit @screen) })
}

// Types the keys, and returns the screen.
pub fn Desk.press(edit self, keys: Str) -> ignorable Text {
  @session.send_keys(keys)
  @frame().text()
}

// Each problem in words, followed by every pin of its path.
pub fn Desk.problems(self) -> List<Text> {
  design = @screen.app.design()
  @screen.app.sheet.problems.map(problem => {
    path = problem.path.map(pin => design.pin_name(pin)).join(" ")
    "{problem.kind.title}: {wording.describe(design, problem)}, by {path}"
  })
}
